// Checks that a large buffer is quick while it's nearly empty, and panics if it isn't.
// test/limits.sh runs this on an optimized build.
import tlb { Config, Counts, Interrupt, Machine, Mapping, Page, Shootdown, Space }

const a = Space(1)
const b = Space(2)

fn insist(holds: Bool, rule: Str) {
  if holds { return }
  Log.line("broken: {rule}")  // An optimized build's panic wouldn't say which.
  panic("a rule was broken")
}

fn repeat_within(limit: Duration, rounds: Int, round: fn(Int)) {
  start = Clock.monotonic()
  for number in 0..rounds {
    round(number)
    insist(Clock.monotonic() - start < limit, "all the rounds end in time")
  }
}

// README.md recommends this shape for a buffer that never fills.
fn roomy_machine(cores: Size = 1) -> Machine { Machine(Config { cores, sets: 65_536, ways: 16 }) }

// Accesses a small page, and loads it if it doesn't hit.
fn hits(edit machine: Machine, core: Int, page: Page) -> Bool {
  machine.access(core, page, (_, _) => 70) is :hit(_)
}

fn load(edit machine: Machine, core: Int, first: Page, count: Size) {
  for page in first..first + count {
    insist(not hits(edit machine, core, page), "a new page misses")
  }
}

fn insist_kept(edit machine: Machine, core: Int, first: Page, count: Size) {
  for page in first..first + count {
    insist(hits(edit machine, core, page), "a page that was kept hits")
  }
}

fn one_huge_page() {
  var machine = roomy_machine(cores: 4)
  for core in 0..4 {
    machine.switch_to(core, a)
    load(edit machine, core, 1 << 30, 1536)
  }

  huge = Mapping { frame: 70, size: :huge }
  expected = Shootdown {
    local_work: :invalidate(1),
    interrupts: [1, 2, 3].map(to => Interrupt { from: 0, to, space: a, work: :invalidate(1) }),
  }

  repeat_within(2s, 20_000, _ => {
    insist(machine.access_sized(0, 0, (_, _) => huge) == :miss(huge), "the huge page is gone")
    machine.unmap(a, 0, size: :huge)
    insist(machine.complete(0, a) == expected, "each core does one invalidation")
  })

  for core in 0..4 { insist_kept(edit machine, core, 1 << 30, 1536) }
  counts = Counts { hits: 1536, misses: 1536, invalidations: 20_000 }
  insist(machine.counts(0) == Counts { ..counts, misses: 21_536 }, "core 0's counts")
  for core in 1..4 {
    insist(machine.counts(core) == Counts { ..counts, interrupts_received: 20_000 }, "the others'")
  }
}

fn edges_of_a_huge_page() {
  var machine = roomy_machine()
  machine.switch_to(0, b)
  load(edit machine, 0, 262_144, 1)
  machine.switch_to(0, a)
  pages = [262_143, 262_144, 524_287, 524_288]
  for page in pages { load(edit machine, 0, page, 1) }

  machine.unmap(a, 262_144, size: :huge)
  insist(machine.complete(0, a).local_work == :invalidate(1), "it's one invalidation")
  found = pages.map(page => hits(edit machine, 0, page))
  insist(found == [true, false, false, true], "only the pages inside it are gone")
  machine.switch_to(0, b)
  insist_kept(edit machine, 0, 262_144, 1)
}

fn main() {
  edges_of_a_huge_page()
  one_huge_page()
}
