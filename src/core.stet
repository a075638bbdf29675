// One core: its buffer, and which address space has each of its tags.
//
// A core hands its tags out in order, and takes them back only by a full flush, which starts a new
// generation. So a tag has one owner between flushes, and recycling never involves another core.
import ./addresses { Frame, Page, Space, Tag }
import ./batch { Batch }
import ./buffer { Buffer }
import ./config { Config }
import ./holders { Holders }
import ./keys { empty_key, page_of }
import ./reports { Access, Counts, Switch, Work }
import ./tags { Tags }

pub type Core {
  buffer: Buffer,
  pub readonly running: Space? = none,  // None while the core is idle.
  number: Size,
  last_tag: Tag,
  tags: Tags = Tags(),        // Every space that has run here since the last full flush.
  backlog: Batch,             // The work that has been put off since the core went idle.
  tally: Counts = Counts {},  // All but the hits.
}
  claim @running is none or any tag: Tag { @buffer.has_selected(tag) }

pub fn Core.new(number: Size, config: Config) -> Core {
  Core {
    buffer: Buffer(config.sets, config.ways),
    number,
    last_tag: config.tags,
    backlog: Batch(config.max_invalidations),
  }
}

// Each use of the buffer is a hit or a miss, so a hit needs no count of its own.
pub fn Core.counts(self) -> Counts {
  Counts { ..@tally, hits: @buffer.use_count() - @tally.misses }
}

pub inline fn Core.access<E>(
  edit self,
  page: Page,
  walk: fn(Space, Page) -> Frame? fails E,
) -> Access fails E {
  key = @buffer.key_for(page)
  if @buffer.try_guess(key) is some(frame) { return :hit(frame) }
  @search_or_walk(key, walk)
}

// A simd function isn't inlined. With one call for all but the usual hit, the simulator's loop
// keeps its values in registers.
simd fn Core.search_or_walk<E>(
  edit self,
  key: u64,
  walk: fn(Space, Page) -> Frame? fails E,
) -> Access fails E {
  proved require @running is none or key != empty_key

  space = @running else panic("an idle core can't access memory")
  if @buffer.look_up(key) is some(frame) { return :hit(frame) }
  frame = walk(space, page_of(key)) else {
    @tally.faults += 1
    return :fault
  }

  @buffer.insert(key, frame)
  @tally.misses += 1
  :miss(frame)
}

pub fn Core.switch_to(edit self, space: Space, edit holders: Holders) -> Switch {
  is_out_of_tags = @tags.count == @last_tag and @tags.get(space) is none
  backlog = replace(edit @backlog, Batch(@backlog.limit))
  work: Work = if is_out_of_tags {
    @flush(edit holders)  // This drops everything that the backlog would have.
    :flush
  } else {
    @apply(backlog, edit holders)
    backlog.work
  }

  Switch { tag: @run(space, edit holders), generation: @tally.flushes, work }
}

pub fn Core.go_idle(edit self) {
  @running = none
  @buffer.select(none)
}

// An idle core can't use its entries, so the work can wait for the switch that wakes it.
pub fn Core.put_off(edit self, batch: Batch) {
  require @running is none

  @tally.deferrals += 1
  @backlog.add_all(batch)
}

pub inline fn Core.interrupt(edit self, batch: Batch, edit holders: Holders) {
  @tally.interrupts_received += 1
  @apply(batch, edit holders)
}

// The core must hold every space that the batch lists.
pub inline fn Core.apply(edit self, batch: Batch, edit holders: Holders) {
  match batch.work {
    :nothing => {}
    :invalidate(pages) => {
      for listed in batch.invalidations {
        tag = @tags.get(listed.space) else panic("only a space's holders are given its work")
        @buffer.invalidate(tag, listed.span)
      }

      @tally.invalidations += pages
    }
    :flush => {
      @flush(edit holders)

      // The task carries on and loads new entries, so later shootdowns have to find it.
      if @running is some(space) { _ = @run(space, edit holders) }
    }
  }
}

// The space must have a tag already, or one must be free.
fn Core.run(edit self, space: Space, edit holders: Holders) -> Tag {
  tag = @tags.get(space) else {
    holders.add(space, @number)
    @tags.add(space)
  }

  @running = space
  @buffer.select(tag)
  tag
}

fn Core.flush(edit self, edit holders: Holders) {
  @buffer.flush()
  @tags.clear(@number, edit holders)
  @tally.flushes += 1
}
