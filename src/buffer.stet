// One core's translation buffer. It's set-associative, and a full set replaces its least recently
// used entry.
import ./addresses { Frame, Page, Span, Tag, page_count }
import ./keys { KeyRange, empty_key, idle_prefix, key_of, page_of, prefix_of, tag_of, with_page }
import ./slots { Slots, slot_count }
import ./store { Store, max_entries }

type Few = Int where 1 <= it <= slot_count
data Shape { sets: Few, ways: Few } where sets * ways <= slot_count

// A small buffer's entries are the slots themselves, one set after another.
type Layout = small(Shape) | large(Store)

pub type Buffer {
  slots: Slots = Slots(),
  pub readonly prefix: u64 = idle_prefix,  // What the running task's keys begin with.
  layout: Layout,
}
  claim match @layout {
    :small(shape) => shape.has_each_in_its_set(@slots)
    :large(store) => store.is_valid(@slots)
  }

// Whether it has this translation, in a slot or in the store.
pub spec fn Buffer.holds(self, key: u64, frame: Frame) -> Bool {
  match @layout {
    :small(_) => key != empty_key
      and any slot in 0..slot_count { @slots.keys[slot] == key and @slots.frames[slot] == frame }
    :large(store) => store.holds(key, frame)
  }
}

pub spec fn Buffer.lacks(self, key: u64) -> Bool {
  every frame: Frame { not @holds(key, frame) }
}

pub spec fn Buffer.holds_same_as(self, other: Buffer) -> Bool {
  every key: u64 {
    every frame: Frame { @holds(key, frame) == other.holds(key, frame) }
  }
}

pub spec fn Buffer.has_selected(self, tag: Tag?) -> Bool {
  if tag is some(number) { @prefix == (number - 1) * page_count } else { @prefix == idle_prefix }
}

// So a search of a key's set can't miss it.
spec fn Shape.has_each_in_its_set(self, slots: Slots) -> Bool {
  every slot, key in slots.keys {
    key == empty_key or @set_start(key) <= slot < @set_start(key) + @ways
  }
}

pub fn Buffer.new(sets: Size, ways: Size) -> Buffer {
  require sets.is_power_of_two(), ways >= 1, sets * ways <= max_entries
  claim result.has_selected(none) and every key: u64 { result.lacks(key) }

  fits = sets * ways <= slot_count
  Buffer { layout: if fits { :small(Shape { sets, ways }) } else { :large(Store(sets, ways)) } }
}

// Sets the tag that key_for uses. With none, its keys match nothing, so a hit needn't test for
// that.
pub fn Buffer.select(edit self, tag: Tag?) {
  claim @has_selected(tag) and @holds_same_as(old self)

  @prefix = tag.map(prefix_of) else idle_prefix
}

pub fn Buffer.key_for(self, page: Page) -> u64 {
  // An access makes the same key as an invalidation does, so no other tag or page has it.
  claim every tag: Tag {
    if @has_selected(tag) { result == key_of(tag, page) }
  }

  claim if @has_selected(none) { result == idle_prefix }

  with_page(@prefix, page)
}

// How many times a translation has been found or inserted.
pub fn Buffer.use_count(self) -> Int { @slots.now() }

// A quicker look_up, which may return none for a key that's here.
pub inline fn Buffer.try_guess(edit self, key: u64) -> Frame? {
  claim if result is some(frame) {
    key == empty_key or @holds(key, frame)
  } else {
    self == old self
  }

  claim @holds_same_as(old self) and @prefix == old @prefix
  claim never allocates

  if @slots.try_guess(key) is some(frame) { return frame }
  if edit @layout is :large(store) { return store.try_guess(key, edit @slots) }
  none
}

// Returns the key's translation if it's here, and counts that as a use.
pub inline fn Buffer.look_up(edit self, key: u64) -> Frame? {
  claim if result is some(frame) {
    key == empty_key or @holds(key, frame)
  } else {
    @lacks(key) and self == old self
  }

  claim @holds_same_as(old self) and @prefix == old @prefix
  claim never allocates

  match edit @layout {
    :small(shape) => {
      slot = try @slots.find(key, shape.set_start(key), shape.ways)
      if @slots.is_out_of_ticks() { @slots.rewind() }
      @slots.use(slot)
    }
    :large(store) => store.use(try store.find(key), edit @slots)
  }
}

// Stores a translation that look_up didn't find.
pub inline fn Buffer.insert(edit self, key: u64, frame: Frame) {
  proved require key != empty_key, @lacks(key)
  claim @holds(key, frame) and @prefix == old @prefix

  // It may evict an entry, but it adds only this one.
  claim every other: u64 {
    every found: Frame {
      if @holds(other, found) {
        if other == key { found == frame } else { (old self).holds(other, found) }
      }
    }
  }

  claim never allocates

  match edit @layout {
    :small(shape) => {
      if @slots.is_out_of_ticks() { @slots.rewind() }
      @slots.put(@slots.oldest(shape.set_start(key), shape.ways), key, frame)
    }
    :large(store) => store.insert(key, frame, edit @slots)
  }
}

// Drops one tag's entries for these pages.
pub simd fn Buffer.invalidate(edit self, tag: Tag, span: Span) {
  claim every key: u64 {
    every frame: Frame {
      @holds(key, frame)
        == ((old self).holds(key, frame) and not (tag_of(key) == tag and span.has(page_of(key))))
    }
  }

  claim @prefix == old @prefix

  range = KeyRange(tag, span)
  match edit @layout {
    :small(_) => @slots.clear_range(range)
    :large(store) => store.remove_range(range, edit @slots)
  }
}

// Drops the entries of every tag.
pub fn Buffer.flush(edit self) {
  claim every key: u64 { @lacks(key) }
  claim @prefix == old @prefix

  @slots.clear_all()
  if edit @layout is :large(store) { store.clear() }
}

inline fn Shape.set_start(self, key: u64) -> Size { (page_of(key) & (@sets - 1)) * @ways }
