// The 64 entries that a hit can reach directly. Their arrays have fixed sizes and lie inside the
// core, so a hit follows no pointer and checks no index.
import masks { bitmask_x64, clear_first_set_bit, first_set_bit }
import ./addresses { Frame }
import ./keys { KeyRange, empty_key, hash_of }

pub const slot_count = 64
pub type Slot = u8 where it < slot_count

// With 16 guesses for each slot, few entries have to share one.
const guess_bits = 10

// Keys that differ only in this many low bits are in one block.
const block_bits = 16

// Times are narrow, so that they take little cache and are quick to compare.
const last_tick = 0xffff
type Tick = Int where 0 <= it <= last_tick

pub type Slots {
  pub readonly keys: [u64; slot_count] = [empty_key; slot_count],
  pub readonly frames: [Frame; slot_count] = [0; slot_count],
  last_used: [u16; slot_count] = [0; slot_count],  // 0 if it's empty, so it's replaced first.
  marks: [u16; slot_count] = [0; slot_count],      // A search compares these before the keys.

  // Where a key with each hash was last seen. A guess is always checked, so a stale one is
  // harmless.
  guesses: [Slot; 1 << guess_bits] = [0; 1 << guess_bits],

  clock: Tick = 0,  // Ticks at each use.
  epoch: Int = 0,   // How far the clock has been turned back.
}
  // So a search by marks can't pass over an entry.
  claim every slot in 0..slot_count {
    @keys[slot] == empty_key or @marks[slot] == mark_of(@keys[slot])
  }

pub spec fn Slots.is_empty(self) -> Bool {
  every slot in 0..slot_count { @keys[slot] == empty_key }
}

// Whether only the times and the guesses differ.
pub spec fn Slots.has_entries_of(self, other: Slots) -> Bool {
  @keys == other.keys and @frames == other.frames
}

pub fn Slots.new() -> Slots {
  claim result.is_empty()

  Slots {}
}

// How many uses there have been.
pub fn Slots.now(self) -> Int { @epoch + @clock }

pub fn Slots.time_of(self, slot: Slot) -> Int { @epoch + @last_used[slot] }

pub fn Slots.is_empty_at(self, slot: Slot) -> Bool { @last_used[slot] == 0 }

// If so, rewind has to come before the next tick, use or put.
pub inline fn Slots.is_out_of_ticks(self) -> Bool { @clock == last_tick }

pub inline fn Slots.tick(edit self) { @clock += 1 }

// This is all of a usual hit. If it returns none, nothing has changed, and the key may yet be here.
pub inline fn Slots.try_guess(edit self, key: u64) -> Frame? {
  claim if result is some(frame) {
    any slot in 0..slot_count { @keys[slot] == key and @frames[slot] == frame }
  } else {
    self == old self
  }

  claim @has_entries_of(old self)

  slot = @guesses[guess_of(key)]
  if @keys[slot] == key and @clock < last_tick {
    @stamp(slot)
    return @frames[slot]
  }

  none
}

pub inline fn Slots.use(edit self, slot: Slot) -> Frame {
  claim result == @frames[slot] and @has_entries_of(old self)

  @stamp(slot)
  @guesses[guess_of(@keys[slot])] = slot
  @frames[slot]
}

pub inline fn Slots.put(edit self, slot: Slot, key: u64, frame: Frame) {
  claim @keys == (old @keys).with_item_at(slot, key)
  claim @frames == (old @frames).with_item_at(slot, frame)

  @stamp(slot)
  @keys[slot] = key
  @frames[slot] = frame
  @marks[slot] = mark_of(key)
  @guesses[guess_of(key)] = slot
}

// The key must be in the set that begins at start, or else nowhere.
pub inline fn Slots.find(self, key: u64, start: Size, ways: Size) -> Slot? {
  claim if result is some(slot) { @keys[slot] == key }
  claim if result is none and key != empty_key {
    every slot in 0..slot_count {
      if start <= slot < start + ways { @keys[slot] != key }
    }
  }

  // Four ways is the default shape, and four keys take less work to compare than all 64 marks.
  if ways == 4 {
    for way in 0..4 {
      if @keys[start + way] == key { return Slot(u8(start + way)) }
    }

    return none
  }

  mark = mark_of(key)
  var candidates = bitmask_x64(slot => @marks[slot] == mark)
  while candidates != 0 {
    invariant every slot in 0..slot_count {
      if @keys[slot] == key and key != empty_key { has_bit(candidates, slot) }
    }

    slot = Slot(u8(first_set_bit(candidates)))
    if @keys[slot] == key { return slot }
    candidates = clear_first_set_bit(candidates)
  }

  none
}

// Returns an empty slot of the set, or else its least recently used. No branch depends on the
// times.
pub inline fn Slots.oldest(self, start: Size, ways: Size) -> Slot {
  claim if ways >= 1 and start + ways <= slot_count { start <= result < start + ways }

  // With a fixed count, the default four ways need no loop, and a single set of all the slots is
  // compared as vectors.
  var least = u32.max_value()
  if ways == 4 {
    least = min(min(@rank(start), @rank(start + 1)), min(@rank(start + 2), @rank(start + 3)))
  } else if ways == slot_count {
    for slot in 0..slot_count { least = min(least, @rank(slot)) }
  } else {
    for slot in start..start + ways {
      invariant if slot == start {
        least == u32.max_value()
      } else {
        start <= least % slot_count < slot
      }

      least = min(least, @rank(slot))
    }
  }

  u8(least % slot_count)
}

pub fn Slots.clear(edit self, slot: Slot) {
  claim @keys == (old @keys).with_item_at(slot, empty_key) and @frames == old @frames

  @keys[slot] = empty_key
  @last_used[slot] = 0
}

pub inline fn Slots.clear_range(edit self, range: KeyRange) {
  claim every slot in 0..slot_count {
    @keys[slot] == if range.has((old @keys)[slot]) { empty_key } else { (old @keys)[slot] }
  }

  claim @frames == old @frames

  var candidates = u64.max_value()
  if range.start >> block_bits == range.end >> block_bits {
    first_mark = mark_of(range.start)
    count = u16(range.end - range.start)
    candidates = bitmask_x64(slot => @marks[slot] -% first_mark < count)
  }

  while candidates != 0 {
    invariant every slot in 0..slot_count {
      @keys[slot] == (old @keys)[slot]
        or (@keys[slot] == empty_key and range.has((old @keys)[slot]))
    }

    invariant every slot in 0..slot_count {
      if range.has(@keys[slot]) and @keys[slot] != empty_key { has_bit(candidates, slot) }
    }

    slot = Slot(u8(first_set_bit(candidates)))
    if range.has(@keys[slot]) { @clear(slot) }
    candidates = clear_first_set_bit(candidates)
  }
}

pub fn Slots.clear_all(edit self) {
  claim @is_empty()

  @keys.fill(empty_key)
  @last_used.fill(0)
}

// Turns the clock back. The slots' times keep their order among themselves, but not their values.
// It's simd because it compares every pair of times, and is too rare to be worth inlining.
pub simd fn Slots.rewind(edit self) {
  claim @has_entries_of(old self)

  times = @last_used
  for slot, time in times {
    if time != 0 { @last_used[slot] = u16(times.count(other => other <= time)) }
  }

  @epoch += @clock - slot_count
  @clock = slot_count
}

inline fn Slots.stamp(edit self, slot: Slot) {
  @tick()
  @last_used[slot] = u16(@clock)
}

// A slot's time above its number, so that the least of these names the oldest slot.
inline fn Slots.rank(self, slot: Size) -> u32 { u32(@last_used[slot]) * slot_count + u32(slot) }

fn guess_of(key: u64) -> Int { Int(hash_of(key) >> (64 - guess_bits)) }

// A hash that counts up through each block, wrapping around, so that one test finds a whole range.
fn mark_of(key: u64) -> u16 { u16.wrap(key) +% u16(hash_of(key >> block_bits) >> 48) }
