import ./addresses { max_tag }

test "a full set replaces the entry that was used longest ago" {
  var buffer = Buffer(2, 2)
  for page in [0, 1, 2] { buffer.insert(1, page, u64(100 + page)) }
  expect buffer.look_up(1, 0) == 100
  buffer.insert(1, 4, 104)
  expect buffer.look_up(1, 2) is none
  for page in [0, 1, 4] { expect buffer.look_up(1, page) == u64(100 + page) }
}

test "an empty entry isn't taken for page 0" {
  var buffer = Buffer(1, 1)
  expect buffer.look_up(each(1, max_tag), 0) is none
}

test "invalidating all of a tag's pages leaves the tags next to it alone" {
  var buffer = Buffer(4, 4)
  tags = [max_tag - 2, max_tag - 1, max_tag]
  pages = [0, page_count - 1]
  for tag in tags {
    for page in pages { buffer.insert(tag, page, u64(tag)) }
  }

  dropped = tags[each(0..3)]
  buffer.invalidate(dropped, Span { first: 0, count: page_count })
  for tag in tags {
    for page in pages {
      expect buffer.look_up(tag, page) == if tag == dropped { none } else { some(u64(tag)) }
    }
  }
}

test "a span drops its own pages and no others" {
  var buffer = Buffer(4, 3)
  for page in 0..12 { buffer.insert(1, page, 7) }
  span = Span { first: each(0..6), count: each(0..7) }
  buffer.invalidate(1, span)
  for page in 0..12 { expect (buffer.look_up(1, page) is none) == span.has(page) }
}

test "a wrong guess changes no answer" {
  var buffer = Buffer(2, 2)
  for page in 0..4 { buffer.insert(1, page, u64(page)) }
  buffer.guesses.fill(u32(each(0..4)))
  for page in 0..4 {
    expect buffer.look_up(1, page) == u64(page)
    expect buffer.look_up(2, page) is none
  }

  buffer.flush()
  for page in 0..4 { expect buffer.look_up(1, page) is none }
}
