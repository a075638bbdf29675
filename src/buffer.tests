import ./addresses { max_tag, page_count }
import ./keys { key_of }

fn empty_buffer(sets: Size, ways: Size) -> Buffer { Buffer(BufferShape { sets, ways }) }

test "a full set replaces the entry that was used longest ago" {
  var buffer = empty_buffer(2, 2)
  for number in [0, 1, 2] { buffer.insert(key_of(1, number), u64(100 + number)) }
  expect buffer.look_up(key_of(1, 0)) == 100
  buffer.insert(key_of(1, 4), 104)
  expect buffer.look_up(key_of(1, 2)) is none
  for number in [0, 1, 4] {
    expect buffer.look_up(key_of(1, number)) == u64(100 + number)
  }
}

test "an empty entry isn't taken for page 0" {
  var buffer = empty_buffer(1, each(1, 100))
  expect buffer.look_up(key_of(each(1, max_tag), 0)) is none
}

test "invalidating all of a tag's pages leaves the tags next to it alone" {
  var buffer = empty_buffer(each(4, 32), 4)
  tags = [max_tag - 2, max_tag - 1, max_tag]
  numbers = [0, page_count - 1]
  for tag in tags {
    for number in numbers { buffer.insert(key_of(tag, number), u64(tag)) }
  }

  dropped = tags[each(0..3)]
  buffer.invalidate(dropped, Span { first: 0, count: page_count })
  for tag in tags {
    for number in numbers {
      expect buffer.look_up(key_of(tag, number))
        == if tag == dropped { none } else { some(u64(tag)) }
    }
  }
}

test "a span drops its own pages and no others" {
  var buffer = empty_buffer(4, each(3, 30))
  for number in 0..12 { buffer.insert(key_of(1, number), 7) }
  span = Span { first: each(0..6), count: each(0..7) }
  buffer.invalidate(1, span)
  for number in 0..12 {
    expect (buffer.look_up(key_of(1, number)) is none) == span.has(number)
  }
}

test "a span that crosses a round number drops the pages on both sides" {
  var buffer = empty_buffer(4, each(4, 30))
  low = each(1 << 16, 1 << 32) - 6
  for number in low..low + 12 { buffer.insert(key_of(1, number), 7) }
  span = Span { first: low + 3, count: each(2, 3, 4, 1 << 16, 1 << 17) }
  buffer.invalidate(1, span)
  for number in low..low + 12 {
    expect (buffer.look_up(key_of(1, number)) is none) == span.has(number)
  }
}

test "a tag's entries are all dropped, whether the buffer is nearly empty or full" {
  (sets, ways) = each((64, 4), (4, 64))
  count = each(1, 2, 8, 9, 32, 33, 128)
  var buffer = empty_buffer(sets, ways)
  for number in 0..count {
    for tag in [1, 2] { buffer.insert(key_of(tag, number), 7) }
  }

  dropped = each(1, 2)
  buffer.invalidate(dropped, Span { first: 0, count: page_count })
  for number in 0..count {
    for tag in [1, 2] {
      expect (buffer.look_up(key_of(tag, number)) is none) == (tag == dropped)
    }
  }
}

test "a flush empties every way, whether the buffer is nearly empty or full" {
  var buffer = empty_buffer(64, 4)
  count = each(0, 1, 4, 5, 256)
  for number in 0..count { buffer.insert(key_of(1, number), 7) }
  buffer.flush()
  for number in 0..count { expect buffer.look_up(key_of(1, number)) is none }
  for number in 0..256 { buffer.insert(key_of(2, number), u64(number)) }
  for number in 0..256 { expect buffer.look_up(key_of(2, number)) == u64(number) }
}
