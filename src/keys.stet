// An entry's key is its tag and its page, in one word.
import ./addresses { Page, Span, Tag, max_tag, page_bits, page_count }

// Tags are stored from 0, which leaves the last prefix for these two.
pub const empty_key: u64 = u64(max_tag) << page_bits
pub const idle_prefix = u64.max_value()  // With any page, this makes a key that nothing has.

// 2^64 divided by the golden ratio, which spreads consecutive keys evenly.
const hash_factor: u64 = 0x9e37_79b9_7f4a_7c15

pub fn prefix_of(tag: Tag) -> u64 { u64(tag - 1) << page_bits }

pub fn with_page(prefix: u64, page: Page) -> u64 { prefix | u64(page) }

pub fn page_of(key: u64) -> Page { Int(key % page_count) }

// The tag is on top, so the keys of a span are consecutive.
pub fn key_of(tag: Tag, page: Page) -> u64 {
  // No other tag or page has the same key, and nor has an empty entry.
  claim result / page_count == tag - 1 and result % page_count == page
  claim result != empty_key

  with_page(prefix_of(tag), page)
}

// Only the top bits are well mixed.
pub fn hash_of(key: u64) -> u64 { key *% hash_factor }

// The keys of one tag's span, not including end.
pub data KeyRange { start: u64, end: u64 }

pub fn KeyRange.new(tag: Tag, span: Span) -> KeyRange {
  start = key_of(tag, span.first)
  KeyRange { start, end: start + u64(span.count) }
}

pub fn KeyRange.has(self, key: u64) -> Bool { @start <= key < @end }
