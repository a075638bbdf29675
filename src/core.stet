// One core: its buffer, and which address space has each of its tags.
//
// A core hands its tags out in order, and takes them back only by a full flush, which starts a new
// generation. So a tag has one owner between flushes, and recycling never involves another core.
import ./addresses { Frame, Page, Space, Tag }
import ./buffer { Buffer }
import ./config { Config }
import ./reports { Access, Counts, Switch, Work }

data Task { space: Space, tag: Tag }

pub type Core {
  buffer: Buffer,
  task: Task? = none,  // None while the core is idle.
  last_tag: Tag,
  tags: Map<Space, Tag> = Map(),  // Every space that has run here since the last full flush.
  pub readonly counts: Counts = Counts {},
}

pub fn Core.new(config: Config) -> Core {
  Core { buffer: Buffer(config.sets, config.ways), last_tag: config.tags }
}

pub fn Core.running(self) -> Space? { @task?.space }

pub inline fn Core.access<E>(
  edit self,
  page: Page,
  walk: fn(Space, Page) -> Frame? fails E,
) -> Access fails E {
  task = @task else panic("an idle core can't access memory")
  if @buffer.look_up(task.tag, page) is some(frame) {
    @counts.hits += 1
    return :hit(frame)
  }

  frame = walk(task.space, page) else {
    @counts.faults += 1
    return :fault
  }

  @buffer.insert(task.tag, page, frame)
  @counts.misses += 1
  :miss(frame)
}

pub fn Core.switch_to(edit self, space: Space) -> Switch {
  is_out_of_tags = @tags.size == @last_tag and not @tags.has(space)
  work: Work = if is_out_of_tags { :flush } else { :nothing }
  if is_out_of_tags { @flush() }
  Switch { tag: @run(space), generation: @counts.flushes, work }
}

pub fn Core.go_idle(edit self) { @task = none }

// The space must have a tag already, or one must be free.
fn Core.run(edit self, space: Space) -> Tag {
  tag = @tags.get(space) else {
    next = Tag(@tags.size + 1)
    @tags[space] = next
    next
  }

  @task = Task { space, tag }
  tag
}

fn Core.flush(edit self) {
  @buffer.flush()
  @tags.clear()
  @counts.flushes += 1
}
