// One core's translation buffer. It's set-associative, and a full set replaces its least recently
// used entry.
import ./addresses { Frame, Page, Span, Tag }
import ./keys { KeyRange, idle_prefix, page_of, prefix_of, with_page }
import ./slots { Slots, slot_count }
import ./store { Store, max_entries }

type Few = Int where 1 <= it <= slot_count
data Shape { sets: Few, ways: Few } where sets * ways <= slot_count

// A small buffer's entries are the slots themselves, one set after another.
type Layout = small(Shape) | large(Store)

pub type Buffer {
  slots: Slots = Slots(),
  prefix: u64 = idle_prefix,  // What the running task's keys begin with.
  layout: Layout,
}

pub fn Buffer.new(sets: Size, ways: Size) -> Buffer {
  require sets.is_power_of_two(), ways >= 1, sets * ways <= max_entries

  fits = sets * ways <= slot_count
  Buffer { layout: if fits { :small(Shape { sets, ways }) } else { :large(Store(sets, ways)) } }
}

// Sets the tag that key_for uses. With none, its keys match nothing, so a hit needn't test for
// that.
pub fn Buffer.select(edit self, tag: Tag?) { @prefix = tag.map(prefix_of) else idle_prefix }

pub fn Buffer.key_for(self, page: Page) -> u64 { with_page(@prefix, page) }

// How many times a translation has been found or inserted.
pub fn Buffer.use_count(self) -> Int { @slots.now() }

// A quicker look_up, which may return none for a key that's here.
pub inline fn Buffer.try_guess(edit self, key: u64) -> Frame? {
  claim never allocates

  if @slots.try_guess(key) is some(frame) { return frame }
  if edit @layout is :large(store) { return store.try_guess(key, edit @slots) }
  none
}

// Returns the key's translation if it's here, and counts that as a use.
pub inline fn Buffer.look_up(edit self, key: u64) -> Frame? {
  claim never allocates

  match edit @layout {
    :small(shape) => {
      slot = try @slots.find(key, shape.set_start(key), shape.ways)
      if @slots.is_out_of_ticks() { @slots.rewind() }
      @slots.use(slot)
    }
    :large(store) => store.use(try store.find(key), edit @slots)
  }
}

// Stores a translation that look_up didn't find.
pub inline fn Buffer.insert(edit self, key: u64, frame: Frame) {
  claim never allocates

  match edit @layout {
    :small(shape) => {
      if @slots.is_out_of_ticks() { @slots.rewind() }
      @slots.put(@slots.oldest(shape.set_start(key), shape.ways), key, frame)
    }
    :large(store) => store.insert(key, frame, edit @slots)
  }
}

// Drops one tag's entries for these pages.
pub simd fn Buffer.invalidate(edit self, tag: Tag, span: Span) {
  range = KeyRange(tag, span)
  match edit @layout {
    :small(_) => @slots.clear_range(range)
    :large(store) => store.remove_range(range, edit @slots)
  }
}

// Drops the entries of every tag.
pub fn Buffer.flush(edit self) {
  @slots.clear_all()
  if edit @layout is :large(store) { store.clear() }
}

inline fn Shape.set_start(self, key: u64) -> Size { (page_of(key) & (@sets - 1)) * @ways }
