// One core's three buffers, which share its tags. Each has the entries of one size, and keys them
// by their mappings' numbers.
import ./addresses { Frame, Mapping, Page, PageSize, Span, Tag, max_tag, page_count }
import ./buffer { Buffer }
import ./config { BufferShape }
import ./keys { idle_prefix, key_of, prefix_of, tag_of, with_number }
import ./reports { SizeCounts }

pub type Buffers {
  small: Buffer,
  pub readonly prefix: u64 = idle_prefix,  // What the running task's keys begin with.

  // Whether a large or huge entry has been loaded since the last flush. Until one is, those buffers
  // are skipped, so that a simulator with only small pages doesn't wait for them.
  has_larger: Bool = false,
  large: Buffer,
  huge: Buffer,
}
  claim @has_larger or every key: u64 { @large.lacks(key) and @huge.lacks(key) }
  claim @prefix == idle_prefix or (@prefix % page_count == 0 and tag_of(@prefix) <= max_tag)
  claim @small.lacks(idle_prefix)

// Whether this tag has an entry that gives this mapping for the page.
pub spec fn Buffers.holds(self, tag: Tag, page: Page, mapping: Mapping) -> Bool {
  key = key_of(tag, mapping.size.number_of(page))
  match mapping.size {
    :small => @small.holds(key, mapping.frame)
    :large => @large.holds(key, mapping.frame)
    :huge => @huge.holds(key, mapping.frame)
  }
}

pub spec fn Buffers.lacks(self, tag: Tag, page: Page) -> Bool {
  every mapping: Mapping { not @holds(tag, page, mapping) }
}

// Whether it holds the mapping, and no smaller entry has the page.
pub spec fn Buffers.answers(self, tag: Tag, page: Page, mapping: Mapping) -> Bool {
  @holds(tag, page, mapping) and every other: Mapping {
    if @holds(tag, page, other) { other.size.pages >= mapping.size.pages }
  }
}

pub spec fn Buffers.holds_same_as(self, other: Buffers) -> Bool {
  every tag: Tag {
    every page: Page {
      every mapping: Mapping {
        @holds(tag, page, mapping) == other.holds(tag, page, mapping)
      }
    }
  }
}

pub spec fn Buffers.is_empty(self) -> Bool {
  every tag: Tag {
    every page: Page { @lacks(tag, page) }
  }
}

// The tag that accesses use.
pub spec fn Buffers.selected(self) -> Tag? {
  if @prefix == idle_prefix { none } else { Tag.of(tag_of(@prefix)) }
}

pub fn Buffers.new(small: BufferShape, large: BufferShape, huge: BufferShape) -> Buffers {
  claim result.selected() is none and result.is_empty()

  Buffers { small: Buffer(small), large: Buffer(large), huge: Buffer(huge) }
}

// Sets the tag that accesses use. With none, their keys match nothing, so a hit needn't test for
// that.
pub fn Buffers.select(edit self, tag: Tag?) {
  claim @selected() == tag and @holds_same_as(old self)

  @prefix = tag.map(prefix_of) else idle_prefix
}

pub fn Buffers.counts(self, size: PageSize) -> SizeCounts {
  match size {
    :small => @small.counts()
    :large => @large.counts()
    :huge => @huge.counts()
  }
}

// A quicker look_up, which finds only small entries, and may return none for one that's here.
pub inline fn Buffers.try_guess(edit self, key: u64) -> Frame? {
  claim if result is some(frame) {
    key != idle_prefix and every tag: Tag {
      every page: Page {
        if key == key_of(tag, page) { @answers(tag, page, Mapping { frame, size: :small }) }
      }
    }
  } else {
    self == old self
  }

  claim @holds_same_as(old self) and @prefix == old @prefix

  @small.try_guess(key)
}

// Returns the smallest entry that has the page, and counts that one as used.
pub inline fn Buffers.look_up(edit self, page: Page) -> Mapping? {
  proved require @selected() is not none
  claim @selected() is some(tag)
    and if result is some(mapping) {
      @answers(tag, page, mapping)
    } else {
      @lacks(tag, page) and self == old self
    }

  claim @holds_same_as(old self) and @prefix == old @prefix

  if @small.look_up(@key_for(:small, page)) is some(frame) {
    return Mapping { frame, size: :small }
  }

  if not @has_larger { return none }
  if @large.guess_or_look_up(@key_for(:large, page)) is some(frame) {
    return Mapping { frame, size: :large }
  }

  Mapping { frame: try @huge.guess_or_look_up(@key_for(:huge, page)), size: :huge }
}

// Stores the mapping of a page that look_up didn't find.
pub inline fn Buffers.insert(edit self, page: Page, mapping: Mapping) {
  proved require @selected() is some(tag) and @lacks(tag, page)
  claim @selected() is some(tag) and @holds(tag, page, mapping) and @prefix == old @prefix

  // It may evict an entry, but it adds only this one, which answers only for its own pages.
  claim every tag: Tag {
    every other: Page {
      every found: Mapping {
        if @holds(tag, other, found) and not (old self).holds(tag, other, found) {
          @selected() == tag and found == mapping and mapping.size.joins(page, other)
        }
      }
    }
  }

  prove @selected() is some(tag)
    and every frame: Frame { not @holds(tag, page, Mapping { frame, size: mapping.size }) }

  key = @key_for(mapping.size, page)
  match mapping.size {
    :small => @small.insert(key, mapping.frame)
    :large | :huge => {
      @has_larger = true
      edit buffer = if mapping.size == :large { @large } else { @huge }
      buffer.insert(key, mapping.frame)
    }
  }
}

// Drops one tag's entries, of any size, that share a page with the span.
pub inline fn Buffers.invalidate(edit self, tag: Tag, span: Span) {
  claim every other: Tag {
    every page: Page {
      every mapping: Mapping {
        @holds(other, page, mapping)
          == ((old self).holds(other, page, mapping)
            and not (other == tag and span.meets(mapping.size, page)))
      }
    }
  }

  claim @prefix == old @prefix

  @small.invalidate(tag, span)
  if @has_larger {
    @large.invalidate(tag, span.numbers(:large))
    @huge.invalidate(tag, span.numbers(:huge))
  }
}

// Drops the entries of every tag and size.
pub fn Buffers.flush(edit self) {
  claim @is_empty() and @prefix == old @prefix

  @small.flush()
  if @has_larger {
    @large.flush()
    @huge.flush()
    @has_larger = false
  }
}

pub inline fn Buffers.key_for(self, size: PageSize, page: Page) -> u64 {
  // An access makes the same key as an invalidation does, so no other tag or mapping has it.
  claim if @selected() is some(tag) { result == key_of(tag, size.number_of(page)) }
  claim if @selected() is none { result == idle_prefix }

  with_number(@prefix, size.number_of(page))
}
