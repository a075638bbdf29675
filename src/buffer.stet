// One of a core's translation buffers. It's set-associative, and a full set replaces its least
// recently used entry. It knows nothing of sizes, and goes by the numbers of mappings.
import ./addresses { Frame, Span, Tag }
import ./config { BufferShape }
import ./keys { KeyRange, empty_key, number_of, tag_of }
import ./reports { SizeCounts }
import ./slots { Slots, slot_count }
import ./store { Store }

type SlotShape = BufferShape where it.sets * it.ways <= slot_count

// If they fit, the entries are the slots themselves, one set after another.
type Layout = in_slots(SlotShape) | in_store(Store)

pub type Buffer { slots: Slots = Slots(), inserted: Int = 0, layout: Layout }
  claim match @layout {
    :in_slots(shape) => has_each_in_its_set(@slots, shape)
    :in_store(store) => store.is_valid(@slots)
  }

// Whether it has this translation, in a slot or in the store.
pub spec fn Buffer.holds(self, key: u64, frame: Frame) -> Bool {
  match @layout {
    :in_slots(_) => key != empty_key
      and any slot in 0..slot_count { @slots.keys[slot] == key and @slots.frames[slot] == frame }
    :in_store(store) => store.holds(key, frame)
  }
}

pub spec fn Buffer.lacks(self, key: u64) -> Bool {
  every frame: Frame { not @holds(key, frame) }
}

pub spec fn Buffer.holds_same_as(self, other: Buffer) -> Bool {
  every key: u64 {
    every frame: Frame { @holds(key, frame) == other.holds(key, frame) }
  }
}

// So a search of a key's set can't miss it.
spec fn has_each_in_its_set(slots: Slots, shape: SlotShape) -> Bool {
  every slot, key in slots.keys {
    key == empty_key or set_start(shape, key) <= slot < set_start(shape, key) + shape.ways
  }
}

pub fn Buffer.new(shape: BufferShape) -> Buffer {
  claim every key: u64 { result.lacks(key) }

  fits = shape.sets * shape.ways <= slot_count
  Buffer { layout: if fits { :in_slots(shape) } else { :in_store(Store(shape)) } }
}

// Each use is a hit or a miss, so a hit needs no count of its own.
pub fn Buffer.counts(self) -> SizeCounts {
  SizeCounts { hits: @slots.now() - @inserted, misses: @inserted }
}

// A quicker look_up, which may return none for a key that's here.
pub inline fn Buffer.try_guess(edit self, key: u64) -> Frame? {
  claim if result is some(frame) {
    key == empty_key or @holds(key, frame)
  } else {
    self == old self
  }

  claim @holds_same_as(old self)
  claim never allocates

  if @slots.try_guess(key) is some(frame) { return frame }
  if edit @layout is :in_store(store) { return store.try_guess(key, edit @slots) }
  none
}

// Returns the key's translation if it's here, and counts that as a use.
pub inline fn Buffer.look_up(edit self, key: u64) -> Frame? {
  claim if result is some(frame) {
    key == empty_key or @holds(key, frame)
  } else {
    @lacks(key) and self == old self
  }

  claim @holds_same_as(old self)
  claim never allocates

  match edit @layout {
    :in_slots(shape) => {
      slot = try @slots.find(key, set_start(shape, key), shape.ways)
      if @slots.is_out_of_ticks() { @slots.rewind() }
      @slots.use(slot)
    }
    :in_store(store) => store.use(try store.find(key), edit @slots)
  }
}

// The same, for a caller that hasn't tried the guess. It counts a use too.
pub inline fn Buffer.guess_or_look_up(edit self, key: u64) -> Frame? {
  @try_guess(key) else @look_up(key)
}

// Stores a translation that look_up didn't find.
pub inline fn Buffer.insert(edit self, key: u64, frame: Frame) {
  proved require key != empty_key, @lacks(key)
  claim @holds(key, frame)

  // It may evict an entry, but it adds only this one.
  claim every other: u64 {
    every found: Frame {
      if @holds(other, found) {
        if other == key { found == frame } else { (old self).holds(other, found) }
      }
    }
  }

  claim never allocates

  @inserted += 1
  match edit @layout {
    :in_slots(shape) => {
      if @slots.is_out_of_ticks() { @slots.rewind() }
      @slots.put(@slots.oldest(set_start(shape, key), shape.ways), key, frame)
    }
    :in_store(store) => store.insert(key, frame, edit @slots)
  }
}

// Drops one tag's entries for the mappings that have these numbers. It's simd so that the
// slots' marks, or a group of the store's, are compared by the host's best vector instructions.
pub simd fn Buffer.invalidate(edit self, tag: Tag, numbers: Span) {
  claim every key: u64 {
    every frame: Frame {
      @holds(key, frame)
        == ((old self).holds(key, frame)
          and not (tag_of(key) == tag and numbers.has(number_of(key))))
    }
  }

  range = KeyRange(tag, numbers)
  match edit @layout {
    :in_slots(_) => @slots.clear_range(range)
    :in_store(store) => store.remove_range(range, edit @slots)
  }
}

// Drops the entries of every tag.
pub fn Buffer.flush(edit self) {
  claim every key: u64 { @lacks(key) }

  @slots.clear_all()
  if edit @layout is :in_store(store) { store.clear() }
}

inline fn set_start(shape: SlotShape, key: u64) -> Size {
  (number_of(key) & (shape.sets - 1)) * shape.ways
}
