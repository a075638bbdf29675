// Times each kind of call. Pages are drawn at random, so that the host can't predict its branches.
import random
import tlb { Config, Frame, Machine, Page, Space }

fn busy_machine(config: Config) -> Machine {
  var machine = Machine(config)
  for core in 0..config.cores { machine.switch_to(core, Space(0)) }
  machine
}

// The steps' results are added up and printed, so that the compiler can't drop their work.
fn time(name: Str, calls: Int, step: fn(Int) -> Int) {
  var checksum = 0
  start = Clock.monotonic()
  for call in 0..calls { checksum += step(call) }
  nanoseconds = (Clock.monotonic() - start).float_seconds() * 1e9 / F64(calls)
  Console.print("{name.pad_end(44)} {nanoseconds.to_fixed(1).pad_start(8)} ns  ({checksum})")
}

fn time_accesses(sets: Size, ways: Size, working_set: Int) {
  var machine = busy_machine(Config { cores: 4, sets, ways }), rng = random.new(1)
  pages = List.filled_by(1 << 16, _ => Page(rng.below(working_set)))
  calls = if ways > 64 { 1_000_000 } else { 30_000_000 }
  time("access, {sets} x {ways} entries, {working_set} pages", calls, call => {
    core = (call >> 10) & 3
    match machine.access(core, pages[call & 0xffff], (_, page) => Frame(page)) {
      :hit(frame) | :miss(frame) => Int(frame)
      :fault => panic("every page is mapped")
    }
  })
}

fn time_switches(spaces: Int) {
  var machine = busy_machine(Config { cores: 4, tags: 8 }), rng = random.new(1)
  time("switch, 8 tags, {spaces} spaces", 5_000_000, call => {
    machine.switch_to(call & 3, Space(rng.below(spaces))).tag
  })
}

fn time_shootdowns(cores: Size, holders: Int) {
  var machine = busy_machine(Config { cores })
  for core in 0..holders { machine.switch_to(core * (cores / holders), Space(1)) }
  time("shootdown, {holders} of {cores} cores", 8_000_000 / holders, call => {
    machine.unmap(Space(1), call)
    machine.complete(0, Space(1)).interrupts.size
  })
}

fn main() {
  for (sets, ways) in [(16, 4), (1, 64), (128, 12), (8, 8), (1, 1024), (4096, 4)] {
    time_accesses(sets, ways, sets * ways)  // Hits
    time_accesses(sets, ways, 1_000_000)    // Misses
  }

  for working_set in [64, 128] { time_accesses(128, 12, working_set) }
  for spaces in [8, 1_000_000] { time_switches(spaces) }
  for (cores, holders) in [(4, 4), (4096, 4), (4096, 4096)] { time_shootdowns(cores, holders) }
}
