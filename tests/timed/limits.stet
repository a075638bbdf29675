// Checks that a large buffer is quick while it's nearly empty, and panics if it isn't.
// test/limits.sh runs this on an optimized build.
import random { Rng }
import tlb { BufferShape, Config, Counts, Interrupt, Machine, Mapping, PageSize, Shootdown, Space }
import /test/support/checks { insist }
import /test/support/roomy { a, b, beside_a_large_process, c, insist_kept, load, roomy_machine }

fn repeat_within(limit: Duration, rounds: Int, round: fn(Int)) {
  start = Clock.monotonic()
  for number in 0..rounds {
    round(number)
    insist(Clock.monotonic() - start < limit, "all the rounds end in time")
  }
}

fn one_huge_page() {
  var machine = roomy_machine(cores: 4)
  for core in 0..4 {
    machine.switch_to(core, a)
    load(edit machine, core, 1 << 30, 1536)
  }

  huge = Mapping { frame: 70, size: :huge }
  expected = Shootdown {
    local_work: :invalidate(1),
    interrupts: [1, 2, 3].map(to => Interrupt { from: 0, to, space: a, work: :invalidate(1) }),
  }

  repeat_within(2s, 20_000, _ => {
    insist(machine.access_sized(0, 0, (_, _) => huge) == :miss(huge), "the huge page is gone")
    machine.unmap(a, 0, size: :huge)
    insist(machine.complete(0, a) == expected, "each core does one invalidation")
  })

  for core in 0..4 { insist_kept(edit machine, core, 1 << 30, 1536) }
  counts = Counts { hits: 1536, misses: 1536, invalidations: 20_000 }
  insist(machine.counts(0) == Counts { ..counts, misses: 21_536 }, "core 0's counts")
  for core in 1..4 {
    insist(machine.counts(core) == Counts { ..counts, interrupts_received: 20_000 }, "the others'")
  }
}

// With the default limit, unmapping 33 pages is a flush.
fn unmappings_that_flush() {
  var machine = Machine(Config { cores: 1, sets: 1 << 20, ways: 16 })
  machine.switch_to(0, a)
  repeat_within(2s, 100_000, _ => {
    load(edit machine, 0, 5, 1)
    machine.unmap(a, 0, 33)
    insist(machine.complete(0, a).local_work == :flush, "a long batch is a flush")
  })
}

fn run_jobs(edit machine: Machine, tag: Int) {
  repeat_within(2s, 100_000, number => {
    job = Space(100 + number)
    insist(machine.switch_to(0, job).tag == tag, "every job gets the same tag")
    load(edit machine, 0, 5, 1)
    machine.switch_to(0, a)
    machine.retire(job)
  })
}

fn jobs_after_a_large_process() {
  var machine = beside_a_large_process()
  load(edit machine, 0, 0, 1536)
  machine.retire(b)
  run_jobs(edit machine, tag: 2)
  insist_kept(edit machine, 0, 0, 1536)
  insist(machine.counts(0) == Counts { misses: 1_101_536, hits: 1536 }, "the counts after jobs")
}

fn jobs_after_a_large_unmapping() {
  var machine = beside_a_large_process()
  load(edit machine, 0, 0, 1536)
  machine.unmap(b, 0, 4, :huge)
  machine.complete(0, b)
  run_jobs(edit machine, tag: 3)
  insist_kept(edit machine, 0, 0, 1536)
  expected = Counts { misses: 1_101_536, hits: 1536, invalidations: 4 }
  insist(machine.counts(0) == expected, "the counts after an unmapping and jobs")
}

// Sets and ways.
const shapes: List<(Size, Size)> = [
  (16, 4),
  (128, 12),
  (2048, 1),
  (64, 1024),
  (16_384, 15),
  (16_384, 16),
  (65_536, 4),
  (65_536, 16),
  (1 << 20, 1),
  (1 << 18, 16),
]

// Whether C filled the buffer earlier, and if so, how its entries went.
type Past = new | retired | unmapped_at_once | unmapped_singly | flushed

// How one buffer is made and used. A and B share its entries, and the removals are B's.
data Setup {
  size: PageSize,
  shape: BufferShape,
  past: Past,
  entries: Size,
  percent_of_b: Size,
  spread: Size,  // Its mappings' numbers are below this.
}

data Entry { space: Space, number: Int }
type Removal = unmap(Size, PageSize) | unmap_all | retire

fn Setup.draw(size: PageSize, shape: BufferShape, past: Past, edit rng: Rng) -> Setup {
  entries = [0, 1 + rng.below(1536), 1536][rng.below(3)]
  percent_of_b = [0, rng.below(100), 100][rng.below(3)]
  Setup { size, shape, past, entries, percent_of_b, spread: 1 << (11 + rng.below(20)) }
}

// Every order of magnitude is as likely as another.
fn Removal.draw(edit rng: Rng) -> Removal {
  match rng.below(8) {
    0 => :retire
    1 => :unmap_all
    else => :unmap(1 + rng.below(1 << rng.below(33)), PageSize.all[rng.below(3)])
  }
}

fn Setup.machine(self) -> Machine {
  [small, large, huge] = PageSize.all.map(size => {
    if size == @size { @shape } else { BufferShape { sets: 1, ways: 4 } }
  }) else panic("there are three sizes")

  config = Config { cores: 1, sets: small.sets, ways: small.ways, max_invalidations: 1 << 32 }
  Machine(config, large, huge)
}

fn Setup.load(self, edit machine: Machine, entries: [Entry]) {
  for entry in entries {
    machine.switch_to(0, entry.space)
    page = entry.number * @size.pages
    _ = machine.access_sized(0, page, (_, _) => Mapping { frame: 70, size: @size })
  }

  for space in [b, a] { machine.switch_to(0, space) }
}

// A's and B's entries arrive in the middle of C's.
fn Setup.live_through_past(self, edit machine: Machine, entries: [Entry]) {
  count = if @past == :new { 0 } else { min(@shape.sets * @shape.ways, 200_000) }
  of_c = List.filled_by(count, number => Entry { space: c, number })
  @load(edit machine, of_c[..count / 2] + entries + of_c[count / 2..])
  match @past {
    :new => {}
    :retired => machine.retire(c)
    :unmapped_at_once => machine.unmap(c, 0, count, @size)
    :unmapped_singly => for number in 0..count { machine.unmap(c, number * @size.pages, 1, @size) }
    :flushed => machine.unmap_all(c)
  }

  machine.complete(0, c)
}

// Only the removals are timed. What each one drops is loaded again before the next.
fn Setup.average_time(self, edit machine: Machine, entries: [Entry], removal: Removal) -> Duration {
  rounds = 20
  var spent = 0s
  for _ in 0..rounds {
    @load(edit machine, entries)
    start = Clock.monotonic()
    match removal {
      :unmap(count, size) => machine.unmap(b, 0, count, size)
      :unmap_all => machine.unmap_all(b)
      :retire => machine.retire(b)
    }

    machine.complete(0, b)
    spent += Clock.monotonic() - start
  }

  spent / rounds
}

// With up to 1,536 entries, any unmapping or retirement averages under 20 µs, whatever came before.
fn any_removal(setup: Setup, edit rng: Rng) {
  var machine = setup.machine()
  entries = List.filled_by(setup.entries, _ => {
    space = if rng.below(100) < setup.percent_of_b { b } else { a }
    Entry { space, number: rng.below(setup.spread) }
  })

  setup.live_through_past(edit machine, entries)

  // A flush would wipe out the past, so those come last.
  removals = List.filled_by(24, _ => Removal.draw(edit rng))
  for removal in removals.sorted_by(drawn => drawn == :unmap_all) {
    // Other programs can only add to a time, so the best try counts.
    deadline = Clock.monotonic() + 5s
    var best = setup.average_time(edit machine, entries, removal)
    while best >= 20us and Clock.monotonic() < deadline {
      best = min(best, setup.average_time(edit machine, entries, removal))
    }

    insist(best < 20us, "{removal} takes under 20us, and not {best}, with {setup}")
  }
}

fn main() {
  var rng = random.new(1)
  for (sets, ways) in shapes {
    for size in PageSize.all {
      for past in Past.all {
        any_removal(Setup.draw(size, BufferShape { sets, ways }, past, edit rng), edit rng)
      }
    }
  }

  one_huge_page()
  unmappings_that_flush()
  jobs_after_a_large_process()
  jobs_after_a_large_unmapping()
}
