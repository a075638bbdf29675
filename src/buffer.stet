// One core's translation buffer. It's set-associative, and a full set replaces its least recently
// used entry.
import ./addresses { Frame, Page, Span, Tag, page_bits, page_count }

// A guess is an entry's position as a u32.
pub const max_entries = 1 << 32

// With this many, few entries have to share a guess.
const guesses_per_entry = 8

// 2^64 divided by the golden ratio, which spreads consecutive keys evenly.
const hash_factor: u64 = 0x9e37_79b9_7f4a_7c15

data Entry { key: u64, frame: Frame, last_used: Int }

// No key is 0, and the clock has passed 0 by its first use, so this is the first to be replaced.
const empty = Entry { key: 0, frame: 0, last_used: 0 }

pub type Buffer {
  sets: Size,
  ways: Size,
  entries: List<Entry>,  // One set after another.
  clock: Int = 0,

  // Where a key with each hash was last seen. This saves a hit the search of its set, whose
  // branches are unpredictable. A guess is always checked, so a stale one is harmless.
  guesses: List<u32>,
  hash_shift: HashShift,
}

type HashShift = Int where 0 <= it < 64

pub fn Buffer.new(sets: Size, ways: Size) -> Buffer {
  require sets.is_power_of_two(), ways >= 1, sets * ways <= max_entries

  hash_bits = Int(u64(sets * ways * guesses_per_entry - 1).bit_width())
  Buffer {
    sets,
    ways,
    entries: List.filled(sets * ways, empty),
    guesses: List.filled(1 << hash_bits, u32(0)),
    hash_shift: 64 - hash_bits,
  }
}

// Returns the page's translation if it's here, and counts that as a use.
pub inline fn Buffer.look_up(edit self, tag: Tag, page: Page) -> Frame? {
  claim never allocates

  key = key_of(tag, page)
  hash = @hash_of(key)
  var at = Int(@guesses[hash])
  if @entries[at].key != key {
    at = try @search(key, page)
    @guesses[hash] = u32(at)
  }

  @clock += 1
  edit entry = @entries[at]
  entry.last_used = @clock
  entry.frame
}

// Stores a translation that look_up didn't find.
pub fn Buffer.insert(edit self, tag: Tag, page: Page, frame: Frame) {
  claim never allocates

  start = @set_start(page)
  oldest_way = @entries[start..start + @ways].find_min_by(entry => entry.last_used)
  at = start + (oldest_way else panic("a set has at least one way"))
  key = key_of(tag, page)
  @clock += 1
  @entries[at] = Entry { key, frame, last_used: @clock }
  @guesses[@hash_of(key)] = u32(at)
}

// Drops one tag's entries for these pages. However long the span, no set is visited twice.
pub fn Buffer.invalidate(edit self, tag: Tag, span: Span) {
  first_key = key_of(tag, span.first)
  for page in span.first..span.first + min(span.count, @sets) {
    start = @set_start(page)
    for edit entry in @entries[start..start + @ways] {
      if entry.key >= first_key and entry.key - first_key < u64(span.count) { entry = empty }
    }
  }
}

// Drops the entries of every tag.
pub fn Buffer.flush(edit self) { @entries.fill(empty) }

fn Buffer.search(self, key: u64, page: Page) -> Int? {
  start = @set_start(page)
  way = try @entries[start..start + @ways].find_where(entry => entry.key == key)
  start + way
}

fn Buffer.set_start(self, page: Page) -> Int { (page & (@sets - 1)) * @ways }

fn Buffer.hash_of(self, key: u64) -> Int { Int((key *% hash_factor) >> @hash_shift) }

// The tag is on top, so the keys of a span are consecutive.
fn key_of(tag: Tag, page: Page) -> u64 {
  // No other tag or page has the same key, and nor has an empty entry.
  claim result / page_count == tag and result % page_count == page
  claim result != empty.key

  (u64(tag) << page_bits) + u64(page)
}
