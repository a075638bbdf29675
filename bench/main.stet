// Times each kind of call. Pages are drawn at random, so that the host can't predict its branches.
import random
import tlb { BufferShape, Config, Frame, Machine, Mapping, Page, PageSize, Space }

fn busy_machine(config: Config) -> Machine {
  var machine = Machine(config)
  for core in 0..config.cores { machine.switch_to(core, Space(0)) }
  machine
}

// The steps' results are added up and printed, so that the compiler can't drop their work.
fn time(name: Str, calls: Int, step: fn(Int) -> Int) {
  var checksum = 0
  start = Clock.monotonic()
  for call in 0..calls { checksum += step(call) }
  report(name, calls, Clock.monotonic() - start, checksum)
}

fn report(name: Str, calls: Int, spent: Duration, checksum: Int) {
  nanoseconds = spent.float_seconds() * 1e9 / F64(calls)
  Console.print("{name.pad_end(44)} {nanoseconds.to_fixed(1).pad_start(8)} ns  ({checksum})")
}

fn time_accesses(sets: Size, ways: Size, working_set: Int) {
  var machine = busy_machine(Config { cores: 4, sets, ways }), rng = random.new(1)
  pages = List.filled_by(1 << 16, _ => Page(rng.below(working_set)))
  calls = if ways > 64 { 1_000_000 } else { 30_000_000 }
  time("access, {sets} x {ways} entries, {working_set} pages", calls, call => {
    core = (call >> 10) & 3
    match machine.access(core, pages[call & 0xffff], (_, page) => Frame(page)) {
      :hit(frame) | :miss(frame) => Int(frame)
      :fault => panic("every page is mapped")
    }
  })
}

// Every buffer has entries, and the accesses go to a full buffer's worth of this size.
fn time_sized_hits(size: PageSize, small: BufferShape, larger: BufferShape) {
  config = Config { cores: 4, sets: small.sets, ways: small.ways }
  var machine = Machine(config, larger, larger), rng = random.new(1)
  for core in 0..4 {
    machine.switch_to(core, Space(0))
    for other in PageSize.all {
      for number in 0..2000 {
        page = ((1 + Int(other)) << 40) + number * other.pages
        _ = machine.access_sized(core, page, (_, _) => Mapping { frame: 0, size: other })
      }
    }
  }

  shape = if size == :small { small } else { larger }
  pages = List.filled_by(1 << 16, _ => Page(rng.below(shape.sets * shape.ways * size.pages)))
  name = "{size} hit, {small.sets} x {small.ways} small, {larger.sets} x {larger.ways} larger"
  time(name, 30_000_000, call => {
    core = (call >> 10) & 3
    found = machine.access_sized(core, pages[call & 0xffff], (_, page) => {
      Mapping { frame: Frame(page / size.pages), size }
    })

    Int(found.mapping()?.frame else panic("every page is mapped"))
  })
}

fn time_sized_shootdowns(size: PageSize, sets: Size, ways: Size) {
  var machine = busy_machine(Config { cores: 4, sets, ways })
  for core in 0..4 {
    for page in 0..sets * ways { _ = machine.access(core, page, (_, _) => 0) }
    _ = machine.access_sized(core, sets * ways, (_, _) => Mapping { frame: 0, size: :large })
  }

  time("{size} shootdown, 4 cores, {sets} x {ways} small", 200_000, call => {
    machine.unmap(Space(0), (call + 1) * 262_144, size: size)
    machine.complete(0, Space(0)).interrupts.size
  })
}

// The small buffer is very large, and none of its pages is unmapped.
fn time_huge_unmappings(kept: Int, calls: Int) {
  var machine = busy_machine(Config { cores: 1, sets: 65_536, ways: 16 })
  for page in 0..kept { _ = machine.access(0, (1 << 40) + page, (_, _) => 0) }
  time("huge unmapping, 65536 x 16, {kept} kept", calls, call => {
    machine.unmap(Space(0), call * 262_144, size: :huge)
    if machine.complete(0, Space(0)).local_work == :flush { 0 } else { 1 }
  })
}

fn time_switches(spaces: Int) {
  var machine = busy_machine(Config { cores: 4, tags: 8 }), rng = random.new(1)
  time("switch, 8 tags, {spaces} spaces", 5_000_000, call => {
    machine.switch_to(call & 3, Space(rng.below(spaces))).tag
  })
}

fn time_shootdowns(cores: Size, holders: Int) {
  var machine = busy_machine(Config { cores })
  for core in 0..holders { machine.switch_to(core * (cores / holders), Space(1)) }
  time("shootdown, {holders} of {cores} cores", 8_000_000 / holders, call => {
    machine.unmap(Space(1), call)
    machine.complete(0, Space(1)).interrupts.size
  })
}

// Each job has loaded four pages on every core, beside a server that has loaded many. Jobs exit a
// hundred at a time, so that the clock can leave their lives out.
fn time_retirements(cores: Size, sets: Size, ways: Size, server_pages: Int) {
  jobs = 100
  rounds = 1 + 100_000 / (cores * sets)
  var machine = busy_machine(Config { cores, sets, ways, tags: jobs + 1 }), spent = 0s
  for core in 0..cores {
    for page in 0..server_pages { _ = machine.access(core, page, (_, _) => 0) }
  }

  var checksum = 0
  for _ in 0..rounds {
    for core in 0..cores {
      for job in 1..=jobs {
        machine.switch_to(core, Space(job))
        for page in 4 * job..4 * job + 4 { _ = machine.access(core, page, (_, _) => 0) }
      }

      machine.switch_to(core, Space(0))
    }

    start = Clock.monotonic()
    for job in 1..=jobs { checksum += machine.retire(Space(job)).size }
    spent += Clock.monotonic() - start
  }

  report(
    "retire, {cores} cores, {sets} x {ways}, {server_pages} kept",
    rounds * jobs,
    spent,
    checksum,
  )
}

fn main() {
  for (sets, ways) in [(16, 4), (1, 64), (128, 12), (8, 8), (1, 1024), (4096, 4)] {
    time_accesses(sets, ways, sets * ways)  // Hits
    time_accesses(sets, ways, 1_000_000)    // Misses
  }

  for working_set in [64, 128] { time_accesses(128, 12, working_set) }
  for size in PageSize.all {
    time_sized_hits(size, BufferShape { sets: 16, ways: 4 }, BufferShape { sets: 8, ways: 4 })
    time_sized_hits(size, BufferShape { sets: 128, ways: 12 }, BufferShape { sets: 128, ways: 4 })
    for (sets, ways) in [(16, 4), (128, 12)] { time_sized_shootdowns(size, sets, ways) }
  }

  for (kept, calls) in [(0, 200_000), (1536, 200_000), (1 << 20, 200)] {
    time_huge_unmappings(kept, calls)
  }

  for spaces in [8, 1_000_000] { time_switches(spaces) }
  for (cores, holders) in [(4, 4), (4096, 4), (4096, 4096)] { time_shootdowns(cores, holders) }
  for cores in [1, 4, 4096] { time_retirements(cores, 16, 4, 64) }
  for (sets, ways, kept) in [(128, 12, 1536), (65_536, 16, 1536), (65_536, 16, 1 << 20)] {
    time_retirements(1, sets, ways, kept)
  }
}
