import sim
import ./tests/helpers { shoot, touch }

const editor = Space(1)
const shell = Space(2)
const browser = Space(3)

// Accesses some pages in order, each of which has to miss, and loads them as frame 70.
fn Machine.load(edit self, core: Int, first: Page, count: Size = 1) {
  for page in first..first + count { expect touch(edit self, core, page, 70) == :miss(70) }
}

test "a miss walks the page table, and a hit doesn't" {
  var machine = Machine(Config { cores: 1 })
  machine.switch_to(0, shell)
  expect machine.access(0, 7, (space, page) => u64(space) * 100 + u64(page)) == :miss(207)
  expect touch(edit machine, 0, 7, none) == :hit(207)
  expect touch(edit machine, 0, 7, none).frame() == 207
  expect machine.counts(0) == Counts { hits: 2, misses: 1 }
}

test "a fault isn't remembered" {
  var machine = Machine(Config { cores: 1 })
  machine.switch_to(0, editor)
  expect touch(edit machine, 0, 7, none).frame() is none
  expect touch(edit machine, 0, 7, 70) == :miss(70)
  expect machine.counts(0) == Counts { faults: 1, misses: 1 }
}

data BusError {}

test "a walk's failure passes through, and changes nothing" {
  var machine = Machine(Config { cores: 1 })
  machine.switch_to(0, editor)
  before = machine
  expect machine.access(0, 7, (_, _) => fail BusError {}) fails BusError {}
  expect machine == before
}

test "each core has a buffer of its own" {
  var machine = Machine(Config { cores: 2 })
  for core in 0..2 {
    machine.switch_to(core, editor)
    expect touch(edit machine, core, 7, 70) == :miss(70)
  }
}

test "entries outlast switches and idleness" {
  var machine = Machine(Config { cores: 1, tags: 2 })
  machine.switch_to(0, editor)
  expect touch(edit machine, 0, 7, 70) == :miss(70)
  expect machine.switch_to(0, shell) == Switch { tag: 2, generation: 0, work: :nothing }
  expect touch(edit machine, 0, 7, 71) == :miss(71)
  machine.go_idle(0)
  expect machine.running(0) is none
  expect machine.switch_to(0, editor) == Switch { tag: 1, generation: 0, work: :nothing }
  expect machine.running(0) == editor
  expect touch(edit machine, 0, 7, none) == :hit(70)
}

test "a recycled tag doesn't expose its previous owner's entries" {
  tags = each(1, 2, 4095)
  var machine = Machine(Config { cores: 1, tags })
  machine.switch_to(0, editor)
  expect touch(edit machine, 0, 7, 70) == :miss(70)
  for tag in 2..=tags { expect machine.switch_to(0, Space(100 + tag)).tag == tag }
  expect machine.switch_to(0, browser) == Switch { tag: 1, generation: 1, work: :flush }
  expect touch(edit machine, 0, 7, 72) == :miss(72)

  // Nor does the previous owner see the new one's.
  machine.switch_to(0, editor)
  expect touch(edit machine, 0, 7, 70) == :miss(70)
}

// Every core is running the editor, and has pages 0 to 7 as frame 70.
fn warm_machine(cores: Size) -> Machine {
  var machine = Machine(Config { cores, tags: 2, max_invalidations: 4 })
  for core in 0..cores {
    machine.switch_to(core, editor)
    for page in 0..8 { _ = touch(edit machine, core, page, 70) }
  }

  machine
}

fn Machine.cached_pages(edit self, core: Int) -> List<Int> {
  List.filled_by(8, page => page).filter(page => touch(edit self, core, page, none) is :hit(_))
}

fn targets(shootdown: Shootdown) -> List<Int> { shootdown.interrupts.map(sent => sent.to) }

test "a batch sends one interrupt to each other holder, and drops only its own pages" {
  var machine = warm_machine(2)
  machine.unmap(editor, 1)
  machine.unmap(editor, 4, 3)
  expect touch(edit machine, 1, 1, none) == :hit(70)
  expect machine.complete(1, editor) == Shootdown {
    local_work: :invalidate(4),
    interrupts: [Interrupt { from: 1, to: 0, space: editor, work: :invalidate(4) }],
  }

  for core in 0..2 { expect machine.cached_pages(core) == [0, 2, 3, 7] }
}

test "an empty batch interrupts nobody" {
  var machine = warm_machine(2)
  shoot(edit machine, editor, 1)
  expect machine.complete(0, editor) == Shootdown {}
  expect shoot(edit machine, editor, 2, 0) == Shootdown {}
}

test "a core that loads a page while its batch is open loses it too" {
  var machine = Machine(Config { cores: 2 })
  machine.unmap(editor, 7)
  machine.switch_to(1, editor)
  expect touch(edit machine, 1, 7, 70) == :miss(70)
  expect targets(machine.complete(0, editor)) == [1]
  expect touch(edit machine, 1, 7, 71) == :miss(71)
}

test "a flush frees a core from a space's interrupts, unless it's still running that space" {
  var machine = warm_machine(3)
  machine.switch_to(2, shell)
  expect shoot(edit machine, editor, 0, 5).interrupts.map(sent => sent.work) == [:flush, :flush]
  expect machine.cached_pages(1) == []
  expect touch(edit machine, 1, 7, 70) == :miss(70)
  expect targets(shoot(edit machine, editor, 7)) == [1]
  expect touch(edit machine, 1, 7, none) == :fault
  expect targets(shoot(edit machine, shell, 7)) == [2]
  expect shoot(edit machine, browser, 7) == Shootdown {}
}

test "running out of tags frees a core from the last generation's interrupts" {
  var machine = warm_machine(2)
  machine.switch_to(1, shell)
  machine.switch_to(1, browser)
  expect targets(shoot(edit machine, each(editor, shell), 7)) == []
}

test "a space's name can be reused once all of it has been unmapped" {
  var machine = warm_machine(2)
  expect touch(edit machine, 1, page_count - 1, 70) == :miss(70)
  machine.unmap_all(editor)
  expect machine.complete(0, editor).local_work == :flush
  expect touch(edit machine, 1, each(0, page_count - 1), 71) == :miss(71)
}

test "a reused name interrupts only the cores that were running it when its exit completed" {
  var machine = warm_machine(4)
  machine.switch_to(2, shell)
  machine.go_idle(3)
  machine.unmap_all(editor)
  machine.complete(0, editor)
  for core in 1..4 { machine.switch_to(core, shell) }

  // Core 1 ran the old space after its flush, and can't tell that from the new one.
  expect targets(shoot(edit machine, editor, 7)) == [1]
}

test "a shootdown's flush gives the running space the first tag" {
  var machine = warm_machine(2)
  expect machine.switch_to(1, shell).tag == 2
  expect targets(shoot(edit machine, editor, 0, 5)) == [1]
  expect machine.switch_to(1, shell) == Switch { tag: 1, generation: 1, work: :nothing }
}

test "a shootdown reaches more cores than a word has bits" {
  var machine = warm_machine(130)
  expect targets(shoot(edit machine, editor, 7)) == List.filled_by(129, at => at + 1)
  for core in 0..130 { expect touch(edit machine, core, 7, none) == :fault }
}

test "an idle core isn't interrupted, and catches up when it wakes" {
  var machine = warm_machine(2)
  machine.go_idle(1)
  expect shoot(edit machine, editor, 1) == Shootdown { local_work: :invalidate(1), deferred: [1] }
  machine.go_idle(1)
  shoot(edit machine, editor, 4, 3)
  expect machine.switch_to(1, each(editor, shell)).work == :invalidate(4)
  expect machine.switch_to(1, editor).work == :nothing
  expect machine.counts(1) == Counts { misses: 8, invalidations: 4, deferrals: 2 }
  expect machine.cached_pages(1) == [0, 2, 3, 7]
}

test "a backlog that passes the limit becomes one flush" {
  var machine = warm_machine(2)
  machine.switch_to(1, shell)
  machine.go_idle(1)
  shoot(edit machine, editor, 0, 3)
  shoot(edit machine, shell, 0, 2)
  expect machine.switch_to(1, editor) == Switch { tag: 1, generation: 1, work: :flush }
  expect machine.cached_pages(1) == []
}

test "a core that wakes with no tag to spare flushes once, and does nothing else" {
  var machine = warm_machine(2)
  machine.switch_to(1, shell)
  machine.go_idle(1)
  shoot(edit machine, editor, 0, each(1, 5))
  expect machine.switch_to(1, browser) == Switch { tag: 1, generation: 1, work: :flush }
  expect machine.switch_to(1, editor).work == :nothing
  expect machine.counts(1).invalidations == 0
}

test "a core that wakes while a batch is open is interrupted" {
  var machine = warm_machine(2)
  machine.go_idle(1)
  machine.unmap(editor, 7)
  machine.switch_to(1, editor)
  expect targets(machine.complete(0, editor)) == [1]
  expect touch(edit machine, 1, 7, none) == :fault
}

test "a walk may wait, use a port and edit its caller's variables" {
  var machine = Machine(Config { cores: 1 }), walked = List<Page>()
  machine.switch_to(0, editor)
  start = Clock.monotonic()
  for page in [7, 7, page_count - 1] {
    _ = machine.access(0, page, (_, wanted) => {
      walked.push(wanted)
      _ = Timer.sleep(1s)
      70
    })
  }

  expect walked == [7, page_count - 1] and Clock.monotonic() - start >= 2s
}

test "an access doesn't allocate, even in a copy of a machine" {
  (sets, ways) = each((16, 4), (1, 65), (128, 12))
  original = Machine(Config { cores: 1, sets, ways })
  var machine = if each(false, true) { copy original } else { Machine(original.config) }
  machine.switch_to(0, editor)
  for _ in 0..2 {
    allocated = sim.bytes_allocated(() => {
      for time in 0..10_000 { _ = touch(edit machine, 0, time % (sets * ways + 1), 70) }

      // These all hit, and take a large buffer direct.
      for time in 0..10_000 { _ = touch(edit machine, 0, time % (sets * ways), 70) }
    })

    expect allocated == 0
    expect shoot(edit machine, editor, 0, 512).local_work == :flush
  }
}

test "every tag keeps its own entries, up to the last" {
  tags = each(300, 4095)
  var machine = Machine(Config { cores: 1, sets: 1, ways: tags, tags })
  for space in 1..=tags {
    machine.switch_to(0, Space(space))
    expect touch(edit machine, 0, 7, u64(space)) == :miss(u64(space))
  }

  for space in 1..=tags by 2 { shoot(edit machine, Space(space), 7) }
  for space in 1..=tags {
    machine.switch_to(0, Space(space))
    expect touch(edit machine, 0, 7, none) == if space % 2 == 1 { :fault } else { :hit(u64(space)) }
  }
}

test "an idle core can complete a batch, and puts off its own share" {
  var machine = Machine(Config { cores: 2 })
  for core in 0..2 {
    machine.switch_to(core, editor)
    machine.load(core, 5)
  }

  machine.go_idle(0)
  expect shoot(edit machine, editor, 5) == Shootdown {
    interrupts: [Interrupt { from: 0, to: 1, space: editor, work: :invalidate(1) }],
    deferred: [0],
  }

  expect machine.switch_to(0, editor) == Switch { tag: 1, generation: 0, work: :invalidate(1) }
  for core in 0..2 { machine.load(core, 5) }
  expect machine.counts(0) is Counts { deferrals: 1, interrupts_received: 0, .. }
  expect machine.counts(1) is Counts { deferrals: 0, interrupts_received: 1, .. }
}

test "a page counts each time that it's unmapped, even if it was never loaded" {
  var machine = Machine(Config { cores: 1, max_invalidations: 2 })
  machine.switch_to(0, editor)
  machine.load(0, 5, 2)
  for _ in 0..2 { machine.unmap(editor, 5) }
  expect machine.complete(0, editor) == Shootdown { local_work: :invalidate(2) }
  expect touch(edit machine, 0, 6, 71) == :hit(70)
  for _ in 0..3 { machine.unmap(editor, 9) }
  expect machine.complete(0, editor) == Shootdown { local_work: :flush }
  machine.load(0, 6)
  expect machine.counts(0) == Counts { hits: 1, misses: 3, invalidations: 2, flushes: 1 }
}

test "unmapping no pages isn't a flush, even with a limit of 0" {
  var machine = Machine(Config { cores: 2, max_invalidations: 0 })
  machine.switch_to(1, editor)
  large = Mapping { frame: 70, size: :large }
  expect machine.access_sized(1, 600, (_, _) => large) == :miss(large)
  expect shoot(edit machine, editor, 600, 0) == Shootdown {}
  expect machine.access_sized(1, 600, (_, _) => large) == :hit(large)
  expect shoot(edit machine, editor, 5)
    == Shootdown { interrupts: [Interrupt { from: 0, to: 1, space: editor, work: :flush }] }
  expect machine.access_sized(1, 600, (_, _) => large) == :miss(large)
}

test "a fault replaces nothing" {
  ways = each(2, 80)
  var machine = Machine(Config { cores: 1, sets: 1, ways })
  machine.switch_to(0, editor)
  machine.load(0, 0, ways)
  expect touch(edit machine, 0, 100, none) == :fault
  expect touch(edit machine, 0, 0, 71) == :hit(70)
  machine.load(0, 101)
  expect touch(edit machine, 0, 0, 71) == :hit(70)
  expect touch(edit machine, 0, 1, 71) == :miss(71)
}

test "a flush leaves another space's batch open" {
  var machine = Machine(Config { cores: 3 })
  for space in [shell, editor] { machine.switch_to(1, space) }
  for space in [editor, shell] { machine.switch_to(2, space) }
  machine.unmap(shell, 5)
  machine.unmap_all(editor)
  flushes = [1, 2].map(to => Interrupt { from: 0, to, space: editor, work: :flush })
  expect machine.complete(0, editor) == Shootdown { interrupts: flushes }

  machine.load(2, 5)
  expect machine.complete(0, shell)
    == Shootdown { interrupts: [Interrupt { from: 0, to: 2, space: shell, work: :invalidate(1) }] }
  expect touch(edit machine, 2, 5, 71) == :miss(71)
}

test "the order of use survives an unmapping" {
  var machine = Machine(Config { cores: 1, sets: 1, ways: 80 })
  machine.switch_to(0, editor)
  machine.load(0, 0, 80)
  expect touch(edit machine, 0, 10, 71) == :hit(70)
  expect shoot(edit machine, editor, 0, 10) == Shootdown { local_work: :invalidate(10) }
  machine.load(0, 100, 11)
  for page in [10, 12, 79] { expect touch(edit machine, 0, page, 71) == :hit(70) }
  expect touch(edit machine, 0, 11, 71) == :miss(71)
  expect machine.counts(0) == Counts { hits: 4, misses: 92, invalidations: 10 }
}

test "a copy of a machine goes its own way" {
  var original = Machine(Config { cores: 1, ways: each(4, 12) })
  original.switch_to(0, editor)
  expect touch(edit original, 0, 5, 7) == :miss(7)

  var twin = copy original
  twin.go_idle(0)
  expect twin.retire(editor) == [0]
  twin.switch_to(0, editor)
  expect touch(edit twin, 0, 5, 8) == :miss(8)
  expect touch(edit original, 0, 5, 8) == :hit(7)
  expect twin.counts(0) == Counts { misses: 2 }
  expect original.counts(0) == Counts { misses: 1, hits: 1 }
}
