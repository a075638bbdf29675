// Times a simulator's run of a busy server, with each of three shapes of buffer.
//
// Usage: server [MILLIONS [SETS WAYS]], where the default is 500 million accesses with each shape.
// The results go to standard output, so that two builds can be compared, and the times to the log.
import random { Rng }
import tlb { Config, Frame, Machine, Page, Space }

const cores = 64
const processes = 400
const threaded_processes = 8  // These come first, and have threads on 8 to 64 cores each.

// A trace holds places, each of which is a region's number above a page's offset in that region.
const offset_bits = 14
const region_pages = 1 << offset_bits
const trace_size = 1 << 16
const longest_turn = 100

table Region | start: Int    | hot_pages: Int | hot_spread: Int {
  code       | 0x5_5000_0000 | 4              | 32
  libraries  | 0x7_0000_0000 | 3              | 256
  heap       | 0x5_6000_0000 | 11             | 512
  stack      | 0x7_f000_0000 | 2              | 2
}

data Process { space: Space, region_starts: [Page; 4] }

type Server {
  machine: Machine,
  rng: Rng,
  trace: List<u16>,
  processes: List<Process> = [],
  started: Int = 0,
  threads: List<List<Int>> = List.filled(cores, List<Int>()),  // Each core's threaded processes.
  running: List<Int?> = List.filled(cores, none),
  until_switch: List<Int> = List.filled(cores, 0),
  checksum: u64 = 0,
}

fn Process.page(self, place: u16) -> Page {
  @region_starts[Int(place) >> offset_bits] + Int(place) % region_pages
}

// Half of the accesses repeat the last page, 1 in 100 is cold, and the rest are hot.
fn make_trace(edit rng: Rng) -> List<u16> {
  var hot = List<Int>()
  for region in Region.all {
    places = List.filled_by(region.hot_spread, offset => Int(region) * region_pages + offset)
    hot.extend(rng.sample(places, region.hot_pages))
  }

  var place = hot[0]
  List.filled_by(trace_size + longest_turn, _ => {
    roll = rng.below(1000)
    if roll < 10 {
      place = rng.below(4 * region_pages)
    } else if roll < 500 {
      place = hot[rng.below(hot.size)]
    }

    u16(place)
  })
}

fn Server.new(sets: Size, ways: Size) -> Server {
  var rng = random.new(1)
  trace = make_trace(edit rng)
  var server = Server { machine: Machine(Config { cores, sets, ways, tags: 8 }), rng, trace }
  for _ in 0..processes { server.processes.push(server.start_process()) }
  for process in 0..threaded_processes {
    for core in server.rng.sample(List.filled_by(cores, core => core), 8 * (process + 1)) {
      server.threads[core].push(process)
    }
  }

  server
}

fn Server.start_process(edit self) -> Process {
  var region_starts: [Page; 4] = [0; 4]
  for at, region in Region.all { region_starts[at] = region.start + @rng.below(1 << 27) }
  @started += 1
  Process { space: Space(@started), region_starts }
}

// Idles one time in five. Otherwise it's as likely to run a threaded process as another, and those
// others leave their own core one time in twenty.
fn Server.switch_task(edit self, core: Int) {
  @until_switch[core] = 500 + @rng.below(1000)
  if @rng.below(5) == 0 {
    @running[core] = none
    @machine.go_idle(core)
    return
  }

  others = processes - threaded_processes
  process = match @rng.below(40) {
    0..=19 => @threads[core][@rng.below(@threads[core].size)]
    20 => threaded_processes + @rng.below(others)
    else => threaded_processes + core + cores * @rng.below((others - core).ceil_div(cores))
  }

  @running[core] = process
  @checksum +%= u64(@machine.switch_to(core, @processes[process].space).tag)
}

fn Server.unmap(edit self, core: Int, process: Int) {
  space = @processes[process].space
  if process >= threaded_processes and @rng.below(100) == 0 {
    @machine.unmap_all(space)
    @processes[process] = @start_process()
    @until_switch[core] = 0
  } else {
    first = @processes[process].page(@trace[@rng.below(trace_size)])
    @machine.unmap(space, first, if @rng.below(10) == 0 { 512 } else { 1 + @rng.below(8) })
  }

  shootdown = @machine.complete(core, space)
  for sent in shootdown.interrupts { @checksum +%= u64(sent.to) }
  for idle in shootdown.deferred { @checksum +%= u64(idle) }
}

// Stands in for a page table, so that the time is the package's.
fn walk(space: Space, page: Page) -> Frame? { (u64(space) << 36) + u64(page) }

fn Server.take_turn(edit self, core: Int, process: Process, start: Size, length: Size) {
  var sum: u64 = 0
  for place in @trace[start..start + length] {
    sum +%= @machine.access(core, process.page(place), walk).frame() else panic("it's all mapped")
  }

  @checksum +%= sum
}

fn Server.run(edit self, accesses: Int) {
  var done = 0, next_unmapping = 3000
  while done < accesses {
    for core in 0..cores {
      if @until_switch[core] <= 0 { @switch_task(core) }
      length = 1 + @rng.below(longest_turn)
      @until_switch[core] -= length
      process = @running[core] else continue
      @take_turn(core, @processes[process], done % trace_size, length)
      done += length
      if done >= next_unmapping {
        next_unmapping += 1500 + @rng.below(3000)
        @unmap(core, process)
      }
    }
  }
}

fn time(millions: Int, sets: Size, ways: Size) {
  var server = Server(sets, ways)
  start = Clock.monotonic()
  server.run(millions * 1_000_000)
  Log.line("{sets} x {ways}: {(Clock.monotonic() - start).ms()} ms")

  counts = List.filled_by(cores, core => server.machine.counts(core))
  Console.print("{sets} x {ways}: checksum {server.checksum}")
  Console.print("  {counts.sum(core => core.hits)} hits, {counts.sum(core => core.misses)} misses")
  Console.print("  {counts.sum(core => core.flushes)} flushes")
  Console.print("  {counts.sum(core => core.invalidations)} invalidations")
  Console.print("  {counts.sum(core => core.interrupts_received)} interrupts")
}

fn main() -> u8 {
  arguments = Env.args()
  numbers = arguments.filter_map(argument => argument.to_int())
  if numbers.size != arguments.size or numbers.size is not 0 | 1 | 3 {
    Log.line("usage: server [MILLIONS [SETS WAYS]]")
    return 2
  }

  if numbers is [millions, sets, ways] {
    time(millions, sets, ways)
  } else {
    for (sets, ways) in [(16, 4), (128, 12), (1, 64)] { time(numbers.first() else 500, sets, ways) }
  }

  0
}
