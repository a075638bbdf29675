// Worked cases of retiring a space.
import sim
import tasks
import tlb {
  BufferShape, Config, Counts, Interrupt, Machine, Mapping, PageSize, Shootdown, Space, Switch, Tag,
  Work, page_count,
}
import ./helpers { shoot, touch }

const a = Space(1)
const b = Space(2)
const c = Space(3)
const d = Space(4)
const e = Space(5)
const f = Space(6)
const g = Space(7)

// Switches to each space in turn.
fn Machine.run(edit self, core: Int, spaces: [Space]) -> ignorable List<Switch> {
  spaces.map(space => @switch_to(core, space))
}

fn without_work(tags: [Tag], generation: Int = 0) -> List<Switch> {
  tags.map(tag => Switch { tag, generation, work: :nothing })
}

test "a tag is used again" {
  var machine = Machine(Config { cores: 1, tags: 3 })
  expect machine.run(0, [a, b, c, a]) == without_work([1, 2, 3, 1])
  expect touch(edit machine, 0, 5, 60) == :miss(60)
  expect machine.retire(b) == [0]
  expect machine.run(0, [d, a]) == without_work([2, 1])
  expect touch(edit machine, 0, 5, none) == :hit(60)
  expect machine.counts(0).flushes == 0
  expect machine.switch_to(0, e) == Switch { tag: 1, generation: 1, work: :flush }
}

test "the lowest free tag is taken first" {
  var machine = Machine(Config { cores: 1 })
  machine.run(0, [a, b, c, d])
  machine.retire(c)
  machine.retire(a)
  expect machine.run(0, [e, f, g, b]) == without_work([1, 3, 5, 2])
}

test "every holder gives its tag back, and the number's batches then pass it by" {
  var machine = Machine(Config { cores: 4 })
  machine.run(1, [b, a])
  machine.run(2, [a, b])
  machine.go_idle(2)
  machine.run(3, [a])
  machine.unmap(b, 5)
  expect machine.retire(b) == [1, 2]
  expect machine.retire(b) == [] and machine.retire(c) == []
  expect machine.complete(0, b) == Shootdown {}
  expect machine.running(2) is none
  for core in 0..4 { expect machine.counts(core) == Counts {} }

  expect machine.switch_to(3, b).tag == 2
  expect shoot(edit machine, b, 5)
    == Shootdown { interrupts: [Interrupt { from: 0, to: 3, space: b, work: :invalidate(1) }] }
}

test "a sleeping core still reports the work that it put off" {
  var machine = Machine(Config { cores: 2 })
  machine.run(1, [a])
  expect touch(edit machine, 1, 5, 60) == :miss(60) and touch(edit machine, 1, 6, 61) == :miss(61)
  machine.run(1, [b])
  machine.go_idle(1)
  expect shoot(edit machine, b, 5, 2) == Shootdown { deferred: [1] }
  expect shoot(edit machine, a, 5) == Shootdown { deferred: [1] }
  expect machine.retire(b) == [1]
  expect machine.switch_to(1, each(c, b)) == Switch { tag: 2, generation: 0, work: :invalidate(3) }
  expect machine.switch_to(1, a).work == :nothing
  expect touch(edit machine, 1, 5, 62) == :miss(62) and touch(edit machine, 1, 6, none) == :hit(61)
  expect machine.counts(1) == Counts { hits: 1, misses: 3, invalidations: 3, deferrals: 2 }
}

test "a flush afterwards frees each tag once" {
  var machine = Machine(Config { cores: 1, tags: 3 })
  machine.run(0, [a, b, c])
  machine.retire(a)
  expect shoot(edit machine, c, 0, 33) == Shootdown { local_work: :flush }
  expect machine.run(0, [d, e, c]) == without_work([2, 3, 1], generation: 1)
  expect machine.switch_to(0, f) == Switch { tag: 1, generation: 2, work: :flush }
}

fn with_core_1_still_running() -> Machine {
  var machine = Machine(Config { cores: 2, tags: 1 })
  for core in 0..2 { machine.switch_to(core, a) }
  machine.go_idle(0)
  machine
}

test "a space can be retired only once no core is running it" {
  sim.allow_panics(1)
  expect tasks.isolated(() => {
    var refusing = with_core_1_still_running()
    _ = refusing.retire(a)
  }) fails tasks.StopReport { .. }

  var machine = with_core_1_still_running()
  machine.go_idle(1)
  expect machine.retire(a) == [0, 1]
  expect machine.run(0, [b]) == without_work([1])
}

test "a thousand jobs cost a server nothing" {
  var machine = Machine(Config { cores: 1, tags: 2 })
  machine.switch_to(0, a)
  for page in 0..64 { _ = touch(edit machine, 0, page, 60) }
  for job in 100..1100 {
    expect machine.run(0, [Space(job), a]) == without_work([2, 1])
    machine.retire(Space(job))
    for page in 0..64 { _ = touch(edit machine, 0, page, 60) }
  }

  expect machine.counts(0) == Counts { misses: 64, hits: 64_000 }
}

test "neither the tag's next owner nor the number's sees an old entry" {
  shape = BufferShape { sets: 2, ways: each(4, 100) }
  tags = each(1, 9, 4095)
  var machine = Machine(Config { cores: 1, sets: 2, ways: shape.ways, tags }, shape, shape)
  for other in 1..tags { machine.switch_to(0, Space(100 + other)) }
  machine.switch_to(0, a)
  mapping = Mapping { frame: 60, size: each(PageSize.all) }
  pages = [0, page_count - 1]
  for page in pages {
    expect machine.access_sized(0, page, (_, _) => mapping) == :miss(mapping)
  }

  machine.go_idle(0)
  machine.retire(a)
  expect machine.run(0, [each(a, b)]) == without_work([tags])
  for page in pages { expect touch(edit machine, 0, page, none) == :fault }
}

test "a retired space's places are filled before a live entry is replaced" {
  ways = each(4, 100)
  var machine = Machine(Config { cores: 1, sets: 1, ways })
  machine.switch_to(0, a)
  _ = touch(edit machine, 0, 0, 60)
  machine.switch_to(0, b)
  for page in 1..ways { _ = touch(edit machine, 0, page, 70) }
  machine.switch_to(0, a)
  machine.retire(b)
  for page in 1..ways { expect touch(edit machine, 0, page, 61) == :miss(61) }
  expect touch(edit machine, 0, 0, none) == :hit(60)
}

test "an open batch stays open, and reaches the number's next owner" {
  var machine = Machine(Config { cores: 2 })
  machine.run(1, [a, b])
  machine.unmap(a, 5)
  machine.retire(a)
  machine.switch_to(1, a)
  expect touch(edit machine, 1, 5, 60) == :miss(60)
  expect machine.complete(0, a).interrupts.map(sent => sent.work) == [:invalidate(1)]
  expect touch(edit machine, 1, 5, none) == :fault
}

test "completing a batch straight after retiring disturbs no core, and spares the next owner" {
  var machine = Machine(Config { cores: 2 })
  machine.run(1, [b, a])
  expect touch(edit machine, 1, 5, 60) == :miss(60)
  machine.unmap_all(b)
  machine.retire(b)
  is_completed = each(true, false)
  if is_completed { expect machine.complete(0, b) == Shootdown {} }

  machine.run(1, [b, a])
  work: Work = if is_completed { :invalidate(1) } else { :flush }
  expect shoot(edit machine, b, 9)
    == Shootdown { interrupts: [Interrupt { from: 0, to: 1, space: b, work }] }
  expect touch(edit machine, 1, 5, 61) == if is_completed { :hit(60) } else { :miss(61) }
}

test "a flush that was put off for a retired space still happens" {
  var machine = Machine(Config { cores: 2 })
  machine.run(1, [a, b])
  machine.go_idle(1)
  expect shoot(edit machine, b, 0, 33).deferred == [1]
  machine.retire(b)
  expect machine.switch_to(1, c) == Switch { tag: 1, generation: 1, work: :flush }
}
