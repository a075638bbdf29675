fn with_tag_1(ways: Size) -> Buffers {
  shape = BufferShape { sets: 1, ways }
  var buffers = Buffers(shape, shape, shape)
  buffers.select(1)
  buffers
}

test "with no tag selected, no page hits" {
  var buffers = with_tag_1(each(4, 100))
  page = each(0, page_count - 1)
  if each(false, true) {
    buffers.select(each(1, max_tag))
    buffers.insert(page, Mapping { frame: 7, size: each(PageSize.all) })
  }

  buffers.select(none)
  expect buffers.try_guess(buffers.key_for(:small, page)) is none
}

test "an entry answers for its own tag and pages, and no others" {
  var buffers = with_tag_1(each(4, 100))
  mapping = Mapping { frame: 7, size: each(PageSize.all) }
  first = 3 * mapping.size.pages
  last = first + mapping.size.pages - 1
  buffers.insert(each(first, last), mapping)
  for page in [first, last] { expect buffers.look_up(page) == mapping }
  for page in [first - 1, last + 1] { expect buffers.look_up(page) is none }
  buffers.select(2)
  expect buffers.look_up(first) is none
}

// Page 0 has an entry of each size.
fn nested(ways: Size) -> Buffers {
  var buffers = with_tag_1(ways)
  buffers.insert(0, Mapping { frame: 60, size: :small })
  buffers.insert(1, Mapping { frame: 70, size: :large })
  buffers.insert(512, Mapping { frame: 80, size: :huge })
  buffers
}

fn frames_left(first: Page, count: Size) -> List<Frame> {
  var buffers = nested(each(4, 100))
  buffers.invalidate(1, Span { first, count })
  [0, 1, 512].filter_map(page => buffers.look_up(page)?.frame)
}

test frames_left {
  0, 0       => [60, 70, 80]
  1, 0       => [60, 70, 80]
  262_144, 1 => [60, 70, 80]
  262_143, 1 => [60, 70]
  511, 1     => [60]
  0, 1       => []
}

test "a flush empties all three" {
  var buffers = nested(each(4, 100))
  buffers.flush()
  buffers.insert(1 << 18, Mapping { frame: 71, size: :large })
  for page in [0, 1, 512] { expect buffers.look_up(page) is none }
}
