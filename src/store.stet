// All the entries of a buffer that's too large for its slots.
//
// It has two modes, and src/mode.stet chooses between them. While it's copying, the slots hold
// copies of the entries that were wanted lately, and only the copy's time is kept up to date. While
// it's direct, the slots are empty, and a hit finds its entry by a guess.
part proofs/store

import masks { bitmask_x16, clear_first_set_bit, first_set_bit }
import ./addresses { Frame }
import ./config { BufferShape, max_entries }
import ./keys { KeyRange, empty_key, hash_of }
import ./mode { Mode }
import ./slots { Slot, Slots, slot_count }

// Ways are numbered through the whole buffer, one set after another.
type Way = Int where 0 <= it < max_entries
type Position = Int where 0 <= it < max_entries
type HashShift = Int where 8 <= it < 64

// How many marks are compared at once.
const group = 16

// The mark of a way that holds nothing.
const vacant: u8 = 0

// With this many, few entries have to share a guess.
const guesses_per_entry = 8

// A backward pass reads this many entries ahead, since the host is slow to do so in that direction.
const prefetch_distance = 128

// Clearing one entry's mark takes about as long as clearing this many marks in a row.
const marks_per_scattered_clear = 64

// Searching one group takes about as long as passing over this many entries.
const entries_per_group_search = 4

// It has a copy if its slot still has its key. A new one is all zeros, which is cheapest to make.
data Entry { key: u64 = 0, frame: Frame = 0, last_used: Int = 0, way: u32 = 0, slot: Slot = 0 }

pub type Store {
  shape: BufferShape,
  marks: List<u8>,  // A byte of the hash of each way's key, and then a group that stays vacant.
  positions: List<u32>,  // Where each way's entry is.

  // They're packed at the front, with no gaps, so a pass over them skips every empty way. A large
  // buffer seldom fills between flushes, so most of this list also stays out of the host's cache.
  entries: List<Entry>,
  filled: Size = 0,  // The entries from here on are stale or blank.

  // These two are for copying.
  next_slot: Slot = 0,                             // Copies take the slots in turn.
  originals: [u32; slot_count] = [0; slot_count],  // The position of each slot's entry.

  mode: Mode = Mode(),

  // These two are for going direct.
  guesses: List<u32>,  // Positions. It isn't touched until the store first goes direct.
  hash_shift: HashShift,
}

// Whether it has this translation.
pub spec fn Store.holds(self, key: u64, frame: Frame) -> Bool {
  key != empty_key and any position, entry in @entries {
    position < @filled and entry.key == key and entry.frame == frame
  }
}

// Every function takes this for granted, and keeps it true.
pub spec fn Store.is_valid(self, slots: Slots) -> Bool {
  @has_its_sizes()
    and @ways_lead_to_entries()
    and @entries_are_in_their_sets()
    and @keys_are_unique()
    and @has_originals_of(slots)
}

pub spec fn Store.holds_same_as(self, other: Store) -> Bool {
  every key: u64 {
    every frame: Frame { @holds(key, frame) == other.holds(key, frame) }
  }
}

pub fn Store.new(shape: BufferShape) -> Store {
  claim every slots: Slots {
    if slots.is_empty() { result.is_valid(slots) }
  }

  claim every key: u64 {
    every frame: Frame { not result.holds(key, frame) }
  }

  capacity = shape.sets * shape.ways
  hash_bits = u64(capacity * guesses_per_entry - 1).bit_width()

  // Every list has its full size from the start, so no access allocates, even in a copy.
  entries = List.filled(capacity, Entry {})
  guesses = List.filled(1 << hash_bits, u32(0))
  marks = List.filled(capacity + group, vacant)
  positions = List.filled(capacity, u32(0))
  Store { shape, marks, positions, entries, guesses, hash_shift: 64 - hash_bits }
}

// This is all of a usual direct hit. If it returns none, nothing has changed.
pub inline fn Store.try_guess(edit self, key: u64, edit slots: Slots) -> Frame? {
  proved require @is_valid(slots)
  claim @is_valid(slots) and @holds_same_as(old self)
  claim if result is some(frame) {
    key == empty_key or @holds(key, frame)
  } else {
    self == old self and slots == old slots
  }

  if not @mode.is_direct() or slots.is_out_of_ticks() { return none }
  position = @guesses[@guess_of(key)]
  if position >= @filled { return none }
  edit entry = @entries[position]
  if entry.key != key { return none }
  slots.tick()
  entry.last_used = slots.now()
  entry.frame
}

pub inline fn Store.find(self, key: u64) -> Way? {
  proved require @has_its_sizes(), @ways_lead_to_entries(), @entries_are_in_their_sets()
  claim if result is some(way) { @is_live(way) and @entry(way).key == key }
  claim if result is none {
    every frame: Frame { not @holds(key, frame) }
  }

  mark = mark_of(key)
  start = @set_start(key)
  var at = start
  loop {
    invariant every way in start..at {
      if @is_live(way) { @entry(way).key != key }
    }

    // The last group may run into the next set, which can't have this key.
    marks = @marks[at..at + group]
    var candidates = u64(bitmask_x16(lane => marks[lane] == mark))
    while candidates != 0 {
      invariant every lane in 0..64 {
        if has_bit(candidates, lane) { lane < group and @is_live(at + lane) }
      }

      invariant every way in at..at + group {
        if @is_live(way) and @entry(way).key == key { has_bit(candidates, way - at) }
      }

      way = at + first_set_bit(candidates)
      if @entry(way).key == key { return way }
      candidates = clear_first_set_bit(candidates)
    }

    at += group
    if at >= start + @shape.ways { return none }
  }
}

pub inline fn Store.use(edit self, way: Way, edit slots: Slots) -> Frame {
  proved require @is_valid(slots), @is_live(way)
  claim @is_valid(slots) and @has_entries_of(old self)
  claim result == (old self).entry(way).frame

  if slots.is_out_of_ticks() { @rewind(edit slots) }
  has_gone_direct = @mode.note_search(@shape.ways.ceil_div(group))
  if has_gone_direct { @drop_copies(edit slots) }

  entry = @entry(way)
  if entry.has_copy(slots) { return slots.use(entry.slot) }
  @touch(@positions[way], edit slots)
  entry.frame
}

pub inline fn Store.insert(edit self, key: u64, frame: Frame, edit slots: Slots) {
  proved require @is_valid(slots),
    key != empty_key,
    every any_frame: Frame { not @holds(key, any_frame) }
  claim @is_valid(slots) and @holds(key, frame)
  claim every other: u64 {
    every found: Frame {
      if @holds(other, found) {
        if other == key { found == frame } else { (old self).holds(other, found) }
      }
    }
  }

  if slots.is_out_of_ticks() { @rewind(edit slots) }
  prove every at, entry in @entries {
    if at < @filled and entry.key == key { @holds(key, entry.frame) }
  }

  prove every at, entry in @entries { at >= @filled or entry.key != key }

  start = @set_start(key)
  way = @find_vacancy(start) else @make_room(start, edit slots)
  if @marks[way] == vacant {
    @positions[way] = u32(@filled)
    @filled += 1
  }

  @marks[way] = mark_of(key)
  position = @positions[way]
  edit entry = @entries[position]
  entry.key = key
  entry.frame = frame
  entry.way = u32(way)
  @touch(position, edit slots)
}

// However long the range, this costs about one pass over the entries at most.
pub inline fn Store.remove_range(edit self, range: KeyRange, edit slots: Slots) {
  proved require @is_valid(slots)
  claim @is_valid(slots)
  claim every key: u64 {
    every frame: Frame {
      @holds(key, frame) == ((old self).holds(key, frame) and not range.has(key))
    }
  }

  if @is_quicker_to_search(range) {
    for key in range.start..range.end {
      invariant @is_valid(slots)
      invariant every other: u64 {
        every frame: Frame {
          @holds(other, frame)
            == ((old self).holds(other, frame) and not (range.start <= other < key))
        }
      }

      if @find(key) is some(way) { @remove(@positions[way], edit slots) }
    }
  } else {
    // Going backward, the entry that moves into a gap has already been looked at.
    for position in reverse 0..@filled {
      invariant @is_valid(slots) and position <= @filled
      invariant every key: u64 {
        every frame: Frame {
          if @holds(key, frame) { (old self).holds(key, frame) }
        }
      }

      invariant every key: u64 {
        every frame: Frame {
          if (old self).holds(key, frame) and not range.has(key) { @holds(key, frame) }
        }
      }

      invariant every done, entry in @entries {
        not (position <= done < @filled and range.has(entry.key))
      }

      @entries.prefetch(position - prefetch_distance)
      if range.has(@entries[position].key) { @remove(position, edit slots) }
    }
  }
}

// The slots have to be cleared too.
pub fn Store.clear(edit self) {
  proved require @has_its_sizes(), @ways_lead_to_entries()
  claim every slots: Slots {
    if slots.is_empty() { @is_valid(slots) }
  }

  claim every key: u64 {
    every frame: Frame { not @holds(key, frame) }
  }

  if @marks.size <= @filled * marks_per_scattered_clear {
    @marks.fill(vacant)
  } else {
    for position in 0..@filled { @vacate(@entries[position].way) }
  }

  @filled = 0
}

// Counts a use of an entry that has no copy, and makes it quick to find again.
inline fn Store.touch(edit self, position: Position, edit slots: Slots) {
  proved require @has_originals_of(slots), position < @filled, @lacks_copy_of(position, slots)
  claim @has_originals_of(slots) and @has_entries_of(old self)

  if @mode.is_direct() {
    @record_guess(position, edit slots)
  } else {
    @make_copy(position, edit slots)
  }

  @entries[position].last_used = slots.now()
}

inline fn Store.record_guess(edit self, position: Position, edit slots: Slots) {
  slots.tick()
  @guesses[@guess_of(@entries[position].key)] = u32(position)
}

// The copy displaces the one in the next slot, whose time goes back to its own entry.
inline fn Store.make_copy(edit self, position: Position, edit slots: Slots) {
  slot = @next_slot
  Entry { key, frame, .. } = @entries[position]

  // To save a branch, an empty slot's time goes to this entry, which is about to get a new one.
  original = Int(@originals[slot])
  displaced = if slots.is_empty_at(slot) { position } else { original }
  @entries[displaced].last_used = slots.time_of(slot)

  @entries[position].slot = slot
  @originals[slot] = u32(position)
  @next_slot = (slot + 1) % slot_count
  slots.put(slot, key, frame)
}

// This is rare, and simd keeps it from being inlined into every hit and miss.
simd fn Store.rewind(edit self, edit slots: Slots) {
  claim @has_entries_of(old self) and slots.is_empty()

  @drop_copies(edit slots)  // Rewinding would lose their order among the other entries.
  slots.rewind()
  @mode.note_rewind()
}

// Gives each copy's time back to its entry. This is rare too, and is simd for the same reason.
simd fn Store.drop_copies(edit self, edit slots: Slots) {
  claim @has_entries_of(old self) and slots.is_empty()

  for slot in 0..slot_count {
    if not slots.is_empty_at(u8(slot)) {
      @entries[@originals[slot]].last_used = slots.time_of(u8(slot))
    }
  }

  slots.clear_all()
}

inline fn Store.find_vacancy(self, start: Way) -> Way? {
  claim if result is some(way) {
    start <= way < start + @shape.ways and way < @marks.size and not @is_live(way)
  }

  claim if result is none {
    every way in start..start + @shape.ways { @is_live(way) }
  }

  var at = start
  loop {
    marks = @marks[at..at + group]
    vacancies = bitmask_x16(lane => marks[lane] == vacant)
    at += vacancies.trailing_zeros()  // A whole group, if there are none.
    if at >= start + @shape.ways { return none }
    if vacancies != 0 { return at }
  }
}

// Makes room in a full set. Returns the way of its least recently used entry, and drops that
// entry's copy, so that it can be overwritten where it is.
// It's simd only to keep its loops from being inlined into every miss, whatever the buffer's shape.
simd fn Store.make_room(edit self, start: Way, edit slots: Slots) -> Way {
  proved require @is_valid(slots), every way in start..start + @shape.ways { @is_live(way) }
  claim @is_valid(slots) and @has_entries_of(old self)
  claim start <= result < start + @shape.ways and not @entry(result).has_copy(slots)

  // The entry that looks oldest may have been used since, through its copy. A pass that finds such
  // an entry brings its time up to date, which can happen at most once for each slot.
  for _ in 0..=slot_count {
    var oldest = 0, least = Int.max_value()
    for at, position in @positions[start..start + @shape.ways] {
      time = @entries[position].last_used
      oldest = if time < least { at } else { oldest }
      least = min(least, time)
    }

    // A copy can only make an entry newer, so only the oldest's has to be looked at.
    way = start + oldest
    edit entry = @entry(way)
    if entry.has_copy(slots) { entry.last_used = slots.time_of(entry.slot) }
    if entry.last_used == least {
      if entry.has_copy(slots) { slots.clear(entry.slot) }
      return way
    }
  }

  panic("more entries had copies than there are slots")
}

// The last entry moves into the gap. Its guess goes stale, which costs its next hit a search.
fn Store.remove(edit self, position: Position, edit slots: Slots) {
  proved require @is_valid(slots), position < @filled
  claim @is_valid(slots)
  claim @filled == old @filled - 1
  claim @entries == (old @entries).with_item_at(position, (old @entries)[@filled])
  claim every key: u64 {
    every frame: Frame {
      @holds(key, frame) == ((old self).holds(key, frame) and key != (old @entries)[position].key)
    }
  }

  entry = @entries[position]
  if entry.has_copy(slots) { slots.clear(entry.slot) }
  @vacate(entry.way)
  @filled -= 1
  if position == @filled { return }

  last = @entries[@filled]
  @entries[position] = last
  @positions.prefetch(last.way)
  @positions[last.way] = u32(position)
  if last.has_copy(slots) { @originals[last.slot] = u32(position) }
}

// In a large buffer the ways are far apart. Prefetching lets a pass wait for several at once.
inline fn Store.vacate(edit self, way: Way) {
  @marks.prefetch(way)
  @marks[way] = vacant
}

// Whether searching for each of the range's keys costs less than a pass over the entries.
inline fn Store.is_quicker_to_search(self, range: KeyRange) -> Bool {
  count = range.end - range.start
  count <= u64(@filled)
    and count * u64(@shape.ways.ceil_div(group)) * entries_per_group_search <= u64(@filled)
}

inline fn Store.entry(self, way: Way) -> edit Entry { @entries[@positions[way]] }

inline fn Store.set_start(self, key: u64) -> Way { Int(key & u64(@shape.sets - 1)) * @shape.ways }

fn Store.guess_of(self, key: u64) -> Int { Int(hash_of(key) >> @hash_shift) }

fn Entry.has_copy(self, slots: Slots) -> Bool { slots.keys[@slot] == @key }

fn mark_of(key: u64) -> u8 { max(u8(hash_of(key) >> 56), vacant + 1) }
