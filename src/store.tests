import /tests/steps { warm_up }
import ./keys { key_of }
import ./mode { direct_rewinds }

test "a store goes direct when its copies don't pay, and later tries them again" {
  var store = Store(BufferShape { sets: 1, ways: 80 }), slots = Slots()
  for number in 0..80 { store.insert(key_of(1, number), u64(number), edit slots) }
  for time in 0..1000 { expect store.use(time % 80, edit slots) == u64(time % 80) }
  expect store.use(7, edit slots) == 7
  expect store.try_guess(key_of(1, 7), edit slots) == 7
  expect slots.try_guess(key_of(1, 7)) is none

  for _ in 0..direct_rewinds { store.rewind(edit slots) }
  expect store.use(7, edit slots) == 7
  expect store.try_guess(key_of(1, 7), edit slots) is none
  expect slots.try_guess(key_of(1, 7)) == 7
}

test "going direct keeps the order of uses that only the copies had seen" {
  var store = Store(BufferShape { sets: 1, ways: 80 }), slots = Slots()
  for number in 0..80 { store.insert(key_of(1, number), u64(number), edit slots) }

  // Entry 16 has the oldest copy. Using it there leaves 17 as the oldest, once 0 to 15 are used.
  expect slots.try_guess(key_of(1, 16)) == 16
  while not store.mode.is_direct() { _ = store.use(79, edit slots) }
  for way in 0..16 { _ = store.use(way, edit slots) }
  store.insert(key_of(1, 80), 80, edit slots)
  expect store.find(key_of(1, 16)) is not none and store.find(key_of(1, 17)) is none
}

test "the drawn tests' warm-up sends a store direct" {
  (mappings, sets, ways) = each((80, 1, 80), (80, 8, 10), (70, 1, 80))
  var store = Store(BufferShape { sets, ways }), slots = Slots()
  for number in warm_up(mappings, ways) {
    key = key_of(1, number)
    if slots.try_guess(key) is not none { continue }
    if store.find(key) is some(way) {
      _ = store.use(way, edit slots)
    } else {
      store.insert(key, 7, edit slots)
    }
  }

  expect store.mode.is_direct()
}
