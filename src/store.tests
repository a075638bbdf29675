import ./keys { key_of }

test "a store goes direct when its copies don't pay, and later tries them again" {
  var store = Store(1, 80), slots = Slots()
  for page in 0..80 { store.insert(key_of(1, page), u64(page), edit slots) }
  for time in 0..1000 { expect store.use(time % 80, edit slots) == u64(time % 80) }
  expect store.use(7, edit slots) == 7
  expect store.try_guess(key_of(1, 7), edit slots) == 7
  expect slots.try_guess(key_of(1, 7)) is none

  for _ in 0..direct_rewinds { store.rewind(edit slots) }
  expect store.use(7, edit slots) == 7
  expect store.try_guess(key_of(1, 7), edit slots) is none
  expect slots.try_guess(key_of(1, 7)) == 7
}
