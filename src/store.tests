import /tests/steps { warm_up }
import ./keys { key_of }

test "a store goes direct when its copies don't pay, and later tries them again" {
  var store = Store(1, 80), slots = Slots()
  for page in 0..80 { store.insert(key_of(1, page), u64(page), edit slots) }
  for time in 0..1000 { expect store.use(time % 80, edit slots) == u64(time % 80) }
  expect store.use(7, edit slots) == 7
  expect store.try_guess(key_of(1, 7), edit slots) == 7
  expect slots.try_guess(key_of(1, 7)) is none

  for _ in 0..direct_rewinds { store.rewind(edit slots) }
  expect store.use(7, edit slots) == 7
  expect store.try_guess(key_of(1, 7), edit slots) is none
  expect slots.try_guess(key_of(1, 7)) == 7
}

test "the drawn tests' warm-up sends a store direct" {
  (mappings, sets, ways) = each((80, 1, 80), (80, 8, 10), (70, 1, 80))
  var store = Store(sets, ways), slots = Slots()
  for number in warm_up(mappings, ways) {
    key = key_of(1, number)
    if slots.try_guess(key) is not none { continue }
    if store.find(key) is some(way) {
      _ = store.use(way, edit slots)
    } else {
      store.insert(key, 7, edit slots)
    }
  }

  expect store.direct_for > 0
}
