// All the entries of a buffer that's too large for its slots. The slots hold copies of those that
// were wanted lately, and while an entry has a copy, only the copy's time is kept up to date.
//
// When too many pages are hot for that to pay, the store goes direct for a while. It then makes no
// copies, and a hit finds its entry by a table of guesses that's large enough for all of them.
import masks { bitmask_x16, clear_first_set_bit, first_set_bit }
import ./addresses { Frame }
import ./keys { KeyRange, empty_key, hash_of }
import ./slots { Slot, Slots, slot_count }

// An entry's position is a u32.
pub const max_entries = 1 << 32

// Ways are numbered through the whole buffer, one set after another.
type Way = Int where 0 <= it < max_entries
type Position = Int where 0 <= it < max_entries
type HashShift = Int where 8 <= it < 64
type Extent = Int where 1 <= it <= max_entries

// How many marks are compared at once.
const group = 16

// The marks of ways that hold nothing. A vacant one has been used since the last flush, and keeps
// its position.
const unused: u8 = 0
const vacant: u8 = 1

// It goes direct once hits have searched this many groups between two rewinds of the slots' clock.
// With up to 16 ways, that's one use in 16. It tries copies again after this many rewinds.
const search_budget = 4096
const direct_rewinds = 32

// With this many, few entries have to share a guess.
const guesses_per_entry = 8

// It has a copy if its slot still has its key. A new one is all zeros, which is cheapest to make.
data Entry { key: u64 = 0, frame: Frame = 0, last_used: Int = 0, slot: Slot = 0 }

pub type Store {
  sets: Extent,
  ways: Extent,
  marks: List<u8>,  // A byte of the hash of each way's key, and then a group that stays unused.
  positions: List<u32>,  // Where each way's entry is.

  // In the order that their ways were first used. A large buffer seldom fills between flushes, so
  // most of this list stays out of the host's cache.
  entries: List<Entry>,
  filled: Size = 0,  // The entries from here on are stale or blank.

  next_slot: Slot = 0,                             // Copies take the slots in turn.
  originals: [u32; slot_count] = [0; slot_count],  // The position of each slot's entry.

  searched: Int = 0,    // How much of the budget is spent.
  direct_for: Int = 0,  // The rewinds until copies are tried again, or 0 if they're in use.
  guesses: List<u32>,   // Positions. It isn't touched until the store first goes direct.
  hash_shift: HashShift,
} where sets * ways <= max_entries

pub fn Store.new(sets: Size, ways: Size) -> Store {
  require sets.is_power_of_two()

  hash_bits = u64(sets * ways * guesses_per_entry - 1).bit_width()

  // Every list has its full size from the start, so no access allocates, even in a copy.
  entries = List.filled(sets * ways, Entry {})
  guesses = List.filled(1 << hash_bits, u32(0))
  marks = List.filled(sets * ways + group, unused)
  positions = List.filled(sets * ways, u32(0))
  Store { sets, ways, marks, positions, entries, guesses, hash_shift: 64 - hash_bits }
}

// This is all of a usual direct hit. If it returns none, nothing has changed.
pub inline fn Store.try_guess(edit self, key: u64, edit slots: Slots) -> Frame? {
  if @direct_for <= 0 or slots.is_out_of_ticks() { return none }
  position = @guesses[@guess_of(key)]
  if position >= @filled { return none }
  edit entry = @entries[position]
  if entry.key != key { return none }
  slots.tick()
  entry.last_used = slots.now()
  entry.frame
}

pub inline fn Store.find(self, key: u64) -> Way? {
  mark = mark_of(key)
  start = @set_start(key)
  var at = start
  loop {
    // The last group may run into the next set, which can't have this key.
    marks = @marks[at..at + group]
    var candidates = u64(bitmask_x16(lane => marks[lane] == mark))
    while candidates != 0 {
      way = at + first_set_bit(candidates)
      if @entry(way).key == key { return way }
      candidates = clear_first_set_bit(candidates)
    }

    at += group
    if at >= start + @ways { return none }
  }
}

pub inline fn Store.use(edit self, way: Way, edit slots: Slots) -> Frame {
  if slots.is_out_of_ticks() { @rewind(edit slots) }
  @searched += @ways.ceil_div(group)
  if @searched > search_budget and @direct_for == 0 { @go_direct(edit slots) }

  entry = @entry(way)
  if entry.has_copy(slots) { return slots.use(entry.slot) }
  @put(@positions[way], entry.key, entry.frame, edit slots)
  entry.frame
}

pub inline fn Store.insert(edit self, key: u64, frame: Frame, edit slots: Slots) {
  if slots.is_out_of_ticks() { @rewind(edit slots) }
  start = @set_start(key)
  way = @find_vacancy(start) else @evict(start, edit slots)
  var position = @filled
  if @marks[way] == unused {
    @positions[way] = u32(position)
    @filled += 1
  } else {
    position = @positions[way]
  }

  @marks[way] = mark_of(key)
  @put(position, key, frame, edit slots)
}

// However long the range, this costs about one pass over the buffer at most.
pub inline fn Store.remove_range(edit self, range: KeyRange, edit slots: Slots) {
  if range.end - range.start <= u64(@sets * min(@ways, group)) {
    for key in range.start..range.end {
      if @find(key) is some(way) { @remove(way, edit slots) }
    }
  } else {
    for way in 0..@sets * @ways {
      if @marks[way] > vacant and range.has(@entry(way).key) { @remove(way, edit slots) }
    }
  }
}

// The slots have to be cleared too.
pub fn Store.clear(edit self) {
  @marks.fill(unused)
  @filled = 0
}

// Writes an entry, counts a use of it, and makes it quick to find again.
inline fn Store.put(edit self, position: Position, key: u64, frame: Frame, edit slots: Slots) {
  slot = @next_slot
  if @direct_for > 0 {
    slots.tick()
    @guesses[@guess_of(key)] = u32(position)
  } else {
    // To save a branch, an empty slot's time goes to the entry that's about to be overwritten.
    original = Int(@originals[slot])
    displaced = if slots.is_empty_at(slot) { position } else { original }
    @entries[displaced].last_used = slots.time_of(slot)
    @originals[slot] = u32(position)
    @next_slot = (slot + 1) % slot_count
    slots.put(slot, key, frame)
  }

  @entries[position] = Entry { key, frame, last_used: slots.now(), slot }
}

// This and rewind are rare, and simd keeps them from being inlined.
simd fn Store.go_direct(edit self, edit slots: Slots) {
  @drop_copies(edit slots)
  @direct_for = direct_rewinds
}

simd fn Store.rewind(edit self, edit slots: Slots) {
  @drop_copies(edit slots)  // Rewinding would lose their order among the other entries.
  slots.rewind()
  @searched = 0
  if @direct_for > 0 { @direct_for -= 1 }
}

fn Store.drop_copies(edit self, edit slots: Slots) {
  for slot in 0..slot_count {
    if not slots.is_empty_at(u8(slot)) {
      @entries[@originals[slot]].last_used = slots.time_of(u8(slot))
    }
  }

  slots.clear_all()
}

inline fn Store.find_vacancy(self, start: Way) -> Way? {
  var at = start
  loop {
    marks = @marks[at..at + group]
    vacancies = bitmask_x16(lane => marks[lane] <= vacant)
    at += vacancies.trailing_zeros()  // A whole group, if there are none.
    if at >= start + @ways { return none }
    if vacancies != 0 { return at }
  }
}

// Removes a full set's least recently used entry.
simd fn Store.evict(edit self, start: Way, edit slots: Slots) -> Way {
  for _ in 0..=slot_count {
    var oldest = 0, least = Int.max_value()
    for at, position in @positions[start..start + @ways] {
      time = @entries[position].last_used
      oldest = if time < least { at } else { oldest }
      least = min(least, time)
    }

    // A copy can only make an entry newer, so only the oldest's has to be looked at.
    way = start + oldest
    edit entry = @entry(way)
    if entry.has_copy(slots) { entry.last_used = slots.time_of(entry.slot) }
    if entry.last_used == least {
      @remove(way, edit slots)
      return way
    }
  }

  panic("each pass that doesn't evict brings one more copy's entry up to date")
}

fn Store.remove(edit self, way: Way, edit slots: Slots) {
  edit entry = @entry(way)
  if entry.has_copy(slots) { slots.clear(entry.slot) }
  entry.key = empty_key  // A guess may still lead here.
  @marks[way] = vacant
}

inline fn Store.entry(self, way: Way) -> edit Entry { @entries[@positions[way]] }

inline fn Store.set_start(self, key: u64) -> Way { Int(key & u64(@sets - 1)) * @ways }

fn Store.guess_of(self, key: u64) -> Int { Int(hash_of(key) >> @hash_shift) }

fn Entry.has_copy(self, slots: Slots) -> Bool { slots.keys[@slot] == @key }

fn mark_of(key: u64) -> u8 { max(u8(hash_of(key) >> 56), vacant + 1) }
