// One core: its buffer, and which address space has each of its tags.
//
// A core hands its tags out in order, and takes them back only by a full flush, which starts a new
// generation. So a tag has one owner between flushes, and recycling never involves another core.
import ./addresses { Frame, Page, Space, Tag }
import ./batch { Batch }
import ./buffer { Buffer }
import ./config { Config }
import ./holders { Holders }
import ./reports { Access, Counts, Switch, Work }

data Task { space: Space, tag: Tag }

pub type Core {
  buffer: Buffer,
  task: Task? = none,  // None while the core is idle.
  number: Size,
  last_tag: Tag,
  tags: Map<Space, Tag> = Map(),  // Every space that has run here since the last full flush.
  backlog: Batch,                 // The work that has been put off since the core went idle.
  pub readonly counts: Counts = Counts {},
}

pub fn Core.new(number: Size, config: Config) -> Core {
  Core {
    buffer: Buffer(config.sets, config.ways),
    number,
    last_tag: config.tags,
    backlog: Batch(config.max_invalidations),
  }
}

pub fn Core.running(self) -> Space? { @task?.space }

pub inline fn Core.access<E>(
  edit self,
  page: Page,
  walk: fn(Space, Page) -> Frame? fails E,
) -> Access fails E {
  task = @task else panic("an idle core can't access memory")
  if @buffer.look_up(task.tag, page) is some(frame) {
    @counts.hits += 1
    return :hit(frame)
  }

  frame = walk(task.space, page) else {
    @counts.faults += 1
    return :fault
  }

  @buffer.insert(task.tag, page, frame)
  @counts.misses += 1
  :miss(frame)
}

pub fn Core.switch_to(edit self, space: Space, edit holders: Holders) -> Switch {
  is_out_of_tags = @tags.size == @last_tag and not @tags.has(space)
  backlog = replace(edit @backlog, Batch(@backlog.limit))
  work: Work = if is_out_of_tags {
    @flush(edit holders)  // This drops everything that the backlog would have.
    :flush
  } else {
    @apply(backlog, edit holders)
    backlog.work
  }

  Switch { tag: @run(space, edit holders), generation: @counts.flushes, work }
}

pub fn Core.go_idle(edit self) { @task = none }

// An idle core can't use its entries, so the work can wait for the switch that wakes it.
pub fn Core.put_off(edit self, batch: Batch) {
  require @running() is none

  @counts.deferrals += 1
  @backlog.add_all(batch)
}

pub fn Core.interrupt(edit self, batch: Batch, edit holders: Holders) {
  @counts.interrupts_received += 1
  @apply(batch, edit holders)
}

// The core must hold every space that the batch lists.
pub fn Core.apply(edit self, batch: Batch, edit holders: Holders) {
  match batch.work {
    :nothing => {}
    :invalidate(pages) => {
      for listed in batch.invalidations { @buffer.invalidate(@tags[listed.space], listed.span) }
      @counts.invalidations += pages
    }
    :flush => {
      @flush(edit holders)

      // The task carries on and loads new entries, so later shootdowns have to find it.
      if @running() is some(space) { _ = @run(space, edit holders) }
    }
  }
}

// The space must have a tag already, or one must be free.
fn Core.run(edit self, space: Space, edit holders: Holders) -> Tag {
  tag = @tags.get(space) else {
    next = Tag(@tags.size + 1)
    @tags[space] = next
    holders.add(space, @number)
    next
  }

  @task = Task { space, tag }
  tag
}

fn Core.flush(edit self, edit holders: Holders) {
  @buffer.flush()
  for space, _ in @tags { holders.remove(space, @number) }
  @tags.clear()
  @counts.flushes += 1
}
