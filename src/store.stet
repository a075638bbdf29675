// All the entries of a buffer that's too large for its slots. The slots hold copies of those that
// were wanted lately, and while an entry has a copy, only the copy's time is kept up to date.
import masks { bitmask_x16, clear_first_set_bit, first_set_bit }
import ./addresses { Frame }
import ./keys { KeyRange, empty_key, hash_of }
import ./slots { Slot, Slots, slot_count }

// An entry's position is a u32.
pub const max_entries = 1 << 32

// Ways are numbered through the whole buffer, one set after another.
type Way = Int where 0 <= it < max_entries
type Position = Int where 0 <= it < max_entries
type Extent = Int where 1 <= it <= max_entries

// How many marks are compared at once.
const group = 16

// The marks of ways that hold nothing. A vacant one has been used since the last flush, and keeps
// its position.
const unused: u8 = 0
const vacant: u8 = 1

// It has a copy if its slot still has its key.
data Entry { key: u64 = empty_key, frame: Frame = 0, last_used: Int = 0, slot: Slot = 0 }

pub type Store {
  sets: Extent,
  ways: Extent,
  marks: List<u8>,  // A byte of the hash of each way's key, and then a group that stays unused.
  positions: List<u32>,  // Where each way's entry is.

  // In the order that their ways were first used. A large buffer seldom fills between flushes, so
  // most of this list's memory is never touched.
  entries: List<Entry>,

  next_slot: Slot = 0,                             // Copies take the slots in turn.
  originals: [u32; slot_count] = [0; slot_count],  // The position of each slot's entry.
} where sets * ways <= max_entries

pub fn Store.new(sets: Size, ways: Size) -> Store {
  var entries = List<Entry>()
  entries.reserve_exact(sets * ways)
  marks = List.filled(sets * ways + group, unused)
  Store { sets, ways, marks, positions: List.filled(sets * ways, u32(0)), entries }
}

pub inline fn Store.find(self, key: u64) -> Way? {
  mark = mark_of(key)
  start = @set_start(key)
  var at = start
  loop {
    // The last group may run into the next set, which can't have this key.
    marks = @marks[at..at + group]
    var candidates = u64(bitmask_x16(lane => marks[lane] == mark))
    while candidates != 0 {
      way = at + first_set_bit(candidates)
      if @entry(way).key == key { return way }
      candidates = clear_first_set_bit(candidates)
    }

    at += group
    if at >= start + @ways { return none }
  }
}

pub inline fn Store.use(edit self, way: Way, edit slots: Slots) -> Frame {
  if slots.is_out_of_ticks() { @rewind(edit slots) }
  entry = @entry(way)
  if entry.has_copy(slots) { return slots.use(entry.slot) }
  @put(@positions[way], entry.key, entry.frame, edit slots)
  entry.frame
}

pub inline fn Store.insert(edit self, key: u64, frame: Frame, edit slots: Slots) {
  if slots.is_out_of_ticks() { @rewind(edit slots) }
  start = @set_start(key)
  way = @find_vacancy(start) else @evict(start, edit slots)
  var position = @entries.size
  if @marks[way] == unused {
    @positions[way] = u32(position)
    @entries.push(Entry {})
  } else {
    position = @positions[way]
  }

  @marks[way] = mark_of(key)
  @put(position, key, frame, edit slots)
}

// However long the range, this costs about one pass over the buffer at most.
pub inline fn Store.remove_range(edit self, range: KeyRange, edit slots: Slots) {
  if range.end - range.start <= u64(@sets * min(@ways, group)) {
    for key in range.start..range.end {
      if @find(key) is some(way) { @remove(way, edit slots) }
    }
  } else {
    for way in 0..@sets * @ways {
      if @marks[way] > vacant and range.has(@entry(way).key) { @remove(way, edit slots) }
    }
  }
}

// The slots have to be cleared too.
pub fn Store.clear(edit self) {
  @marks.fill(unused)
  @entries.clear()
}

// Writes an entry, and a copy of it in the next slot.
inline fn Store.put(edit self, position: Position, key: u64, frame: Frame, edit slots: Slots) {
  slot = @next_slot
  @next_slot = (slot + 1) % slot_count

  // To save a branch, an empty slot's time goes to the entry that's about to be overwritten.
  original = Int(@originals[slot])
  @entries[if slots.is_empty_at(slot) { position } else { original }].last_used =
    slots.time_of(slot)
  @originals[slot] = u32(position)
  slots.put(slot, key, frame)
  @entries[position] = Entry { key, frame, last_used: slots.now(), slot }
}

// Rewinding would lose the copies' order among the other entries, so they're dropped first.
fn Store.rewind(edit self, edit slots: Slots) {
  for slot in 0..slot_count {
    if not slots.is_empty_at(u8(slot)) {
      @entries[@originals[slot]].last_used = slots.time_of(u8(slot))
    }
  }

  slots.clear_all()
  slots.rewind()
}

inline fn Store.find_vacancy(self, start: Way) -> Way? {
  var at = start
  loop {
    marks = @marks[at..at + group]
    vacancies = bitmask_x16(lane => marks[lane] <= vacant)
    at += vacancies.trailing_zeros()  // A whole group, if there are none.
    if at >= start + @ways { return none }
    if vacancies != 0 { return at }
  }
}

// Removes a full set's least recently used entry.
simd fn Store.evict(edit self, start: Way, edit slots: Slots) -> Way {
  loop {
    var oldest = start, least = Int.max_value()
    for way in start..start + @ways {
      time = @entry(way).last_used
      oldest = if time < least { way } else { oldest }
      least = min(least, time)
    }

    // A copy can only make an entry newer, so only the oldest's has to be looked at.
    edit entry = @entry(oldest)
    if entry.has_copy(slots) { entry.last_used = slots.time_of(entry.slot) }
    if entry.last_used == least {
      @remove(oldest, edit slots)
      return oldest
    }
  }
}

fn Store.remove(edit self, way: Way, edit slots: Slots) {
  entry = @entry(way)
  if entry.has_copy(slots) { slots.clear(entry.slot) }
  @marks[way] = vacant
}

inline fn Store.entry(self, way: Way) -> edit Entry { @entries[@positions[way]] }

inline fn Store.set_start(self, key: u64) -> Way { Int(key & u64(@sets - 1)) * @ways }

fn Entry.has_copy(self, slots: Slots) -> Bool { slots.keys[@slot] == @key }

fn mark_of(key: u64) -> u8 { max(u8(hash_of(key) >> 56), vacant + 1) }
