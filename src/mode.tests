test "it goes direct once the budget is passed between two rewinds" {
  var mode = Mode()
  expect not mode.note_search(search_budget)
  mode.note_rewind()
  expect not mode.note_search(search_budget) and not mode.is_direct()
  expect mode.note_search(1) and mode.is_direct()
}

test "it stays direct for a fixed time, however much is searched" {
  var mode = Mode()
  expect mode.note_search(search_budget + 1)
  for _ in 0..direct_rewinds {
    expect mode.is_direct() and not mode.note_search(search_budget + 1)
    mode.note_rewind()
  }

  expect mode == Mode()
}
