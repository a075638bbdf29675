// An entry's key is its tag and its mapping's number, in one word.
import ./addresses { Span, Tag, max_tag, page_bits, page_count }

// A mapping's first page divided by its size. So a small mapping's number is its page.
pub type MappingNumber = Int where 0 <= it < page_count

// Tags are stored from 0, which leaves the last prefix for these two.
pub const empty_key: u64 = u64(max_tag) << page_bits
pub const idle_prefix = u64.max_value()  // With any number, this makes a key that nothing has.

// 2^64 divided by the golden ratio, which spreads consecutive keys evenly.
const hash_factor: u64 = 0x9e37_79b9_7f4a_7c15

// The tag that a key has. That of an empty entry, or of an idle core's key, is above every real
// one.
pub spec fn tag_of(key: u64) -> Int { Int(key / page_count) + 1 }

pub fn prefix_of(tag: Tag) -> u64 {
  claim result == (tag - 1) * page_count

  u64(tag - 1) << page_bits
}

pub fn with_number(prefix: u64, number: MappingNumber) -> u64 {
  claim if prefix % page_count == 0 { result == prefix + number }
  claim if prefix == idle_prefix { result == idle_prefix }

  prefix | u64(number)
}

pub fn number_of(key: u64) -> MappingNumber { Int(key % page_count) }

// The tag is on top, so the keys of a span are consecutive.
pub fn key_of(tag: Tag, number: MappingNumber) -> u64 {
  // No other tag or number has the same key, and nor has an empty entry.
  claim result / page_count == tag - 1 and result % page_count == number
  claim result != empty_key

  with_number(prefix_of(tag), number)
}

// Only the top bits are well mixed.
pub fn hash_of(key: u64) -> u64 { key *% hash_factor }

// The keys of one tag's span, not including end.
pub data KeyRange { start: u64, end: u64 }

pub fn KeyRange.new(tag: Tag, span: Span) -> KeyRange {
  claim every key: u64 {
    result.has(key) == (tag_of(key) == tag and span.has(number_of(key)))
  }

  claim result.start <= result.end <= empty_key

  start = key_of(tag, span.first)
  KeyRange { start, end: start + u64(span.count) }
}

pub fn KeyRange.has(self, key: u64) -> Bool { @start <= key < @end }
