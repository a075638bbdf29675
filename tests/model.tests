// Compares a Machine with a plain version, whose buffers are lists and whose entries have no tags.
import random { Rng }
import tlb {
  Access, BufferShape, Config, Counts, Interrupt, Machine, Mapping, PageSize, Shootdown, SizeCounts,
  SizedAccess, Space, Switch, Work, page_count,
}
import ./steps {
  LargerShape, Shape, Step, cores, long_run, retiring_run, run_at, sized_run, start_of, warm_up,
}
import ./workloads { Target, Workload, all_sizes, many_spaces, small_pages }

data Entry { space: Space, first: Int, end: Int, set: Int, mapping: Mapping }
data Unmapping { space: Space, first: Int, count: Int, size: PageSize }

// Whether it's of this space, and has a page from first up to end.
fn Entry.overlaps(self, space: Space, first: Int, end: Int) -> Bool {
  @space == space and @first < end and first < @end and first < end
}

data PlainCore {
  config: Config,
  shapes: [BufferShape; 3],  // For each size.
  running: Space? = none,
  owners: List<Space?> = [],  // Of each tag that's been used since the last flush.
  entries: List<Entry> = [],  // The least recently used is first.
  backlog: List<Unmapping> = [],
  counts: Counts = Counts {},
  size_counts: [SizeCounts; 3] = [SizeCounts {}; 3],
}

data PlainMachine { cores: List<PlainCore>, open: List<Unmapping> = [] }

fn PlainCore.access(edit self, space: Space, page: Int, mapped: Mapping?) -> SizedAccess {
  covering = @entries.filter(entry => entry.overlaps(space, page, page + 1))
  if covering.min_by(entry => entry.mapping.size.pages) is some(found) {
    @entries.remove(@entries.find(found) else panic("it came from there"))
    @entries.push(found)
    @counts.hits += 1
    @size_counts[Int(found.mapping.size)].hits += 1
    return :hit(found.mapping)
  }

  mapping = mapped else {
    @counts.faults += 1
    return :fault
  }

  size = mapping.size
  BufferShape { sets, ways } = @shapes[Int(size)]
  set = page / size.pages % sets
  rivals = @entries.filter(entry => entry.set == set and entry.mapping.size == size)
  if rivals.size == ways { @entries.retain(entry => entry != rivals[0]) }
  first = start_of(page, size)
  @entries.push(Entry { space, first, end: first + size.pages, set, mapping })
  @counts.misses += 1
  @size_counts[Int(size)].misses += 1
  :miss(mapping)
}

fn PlainCore.flush(edit self) -> Work {
  @entries.clear()
  @owners = [@running]
  @counts.flushes += 1
  :flush
}

fn PlainCore.forget(edit self, unmappings: [Unmapping]) -> Work {
  total = unmappings.sum(gone => gone.count)
  if total == 0 { return :nothing }
  if total > @config.max_invalidations { return @flush() }
  for gone in unmappings {
    end = gone.first + gone.count * gone.size.pages
    @entries.retain(entry => not entry.overlaps(gone.space, gone.first, end))
  }

  @counts.invalidations += total
  :invalidate(total)
}

fn PlainCore.switch_to(edit self, space: Space) -> Switch {
  @running = space
  if not @owners.has(space) {
    if @owners.find(none) is some(free) { @owners[free] = space } else { @owners.push(space) }
  }

  backlog = replace(edit @backlog, [])
  work = if @owners.size > @config.tags { @flush() } else { @forget(backlog) }
  position = @owners.find(space) else panic("a flush keeps the running space")
  Switch { tag: position + 1, generation: @counts.flushes, work }
}

fn PlainMachine.complete(edit self, from: Int, space: Space) -> Shootdown {
  batch = @open.filter(gone => gone.space == space and gone.count > 0)
  @open.retain(gone => gone.space != space)
  var shootdown = Shootdown {}
  for to in 0..@cores.size {
    edit core = @cores[to]
    if batch.is_empty() or not core.owners.has(space) { continue }
    if core.running is none {
      core.backlog.extend(batch)
      core.counts.deferrals += 1
      shootdown.deferred.push(to)
    } else if to == from {
      shootdown.local_work = core.forget(batch)
    } else {
      core.counts.interrupts_received += 1
      shootdown.interrupts.push(Interrupt { from, to, space, work: core.forget(batch) })
    }
  }

  shootdown
}

fn PlainMachine.retire(edit self, space: Space) -> List<Int> {
  var holders = List<Int>()
  for number in 0..@cores.size {
    edit core = @cores[number]
    position = core.owners.find(space) else continue
    core.owners[position] = none
    core.entries.retain(entry => entry.space != space)
    holders.push(number)
  }

  holders
}

// Stands in for a page table, and remembers what it was asked.
data Walk { mapped: Mapping?, calls: List<(Space, Int)> = [] }

fn Walk.find(edit self, space: Space, page: Int) -> Mapping? {
  @calls.push((space, page))
  @mapped
}

fn without_size(access: SizedAccess) -> Access {
  match access {
    :hit(mapping) => :hit(mapping.frame)
    :miss(mapping) => :miss(mapping.frame)
    :fault => :fault
  }
}

// Each method makes one call on both machines, and expects the same answer.
type Pair { machine: Machine, plain: PlainMachine, time: Int = 0 }

// Without shapes for the large and huge buffers, the machine is left to its defaults.
fn Pair.new(config: Config, larger: (BufferShape, BufferShape)? = none) -> Pair {
  (large, huge) = larger else (BufferShape { sets: 8, ways: 4 }, BufferShape { sets: 1, ways: 4 })
  shapes = [BufferShape { sets: config.sets, ways: config.ways }, large, huge]
  plain = PlainMachine { cores: List.filled(config.cores, PlainCore { config, shapes }) }
  Pair {
    machine: if larger is none { Machine(config) } else { Machine(config, large, huge) },
    plain,
  }
}

fn Pair.switch_to(edit self, core: Int, space: Space) {
  expect @machine.switch_to(core, space) == @plain.cores[core].switch_to(space)
}

fn Pair.go_idle(edit self, core: Int) {
  @machine.go_idle(core)
  @plain.cores[core].running = none
}

// Given the size that a walk would find, this calls `access_sized`. Without one it calls `access`.
fn Pair.access(edit self, core: Int, page: Int, size: PageSize? = none) {
  space = @plain.cores[core].running else return
  @time += 1
  is_mapped = @time % 7 != 6
  mapped = if is_mapped {
    some(Mapping { frame: u64(@time), size: size else :small })
  } else {
    none
  }

  expected = @plain.cores[core].access(space, page, mapped)

  var walk = Walk { mapped }
  if size is none {
    access = @machine.access(core, page, (walked, wanted) => walk.find(walked, wanted)?.frame)
    expect access == without_size(expected)
  } else {
    access = @machine.access_sized(core, page, (walked, wanted) => walk.find(walked, wanted))
    expect access == expected
  }

  // A walk may set accessed bits or count cycles, so a needless one is a wrong answer too.
  if expected is :hit(_) {
    expect walk.calls.is_empty()
  } else {
    expect walk.calls == [(space, page)]
  }
}

fn Pair.unmap(edit self, space: Space, page: Int, most: Int, size: PageSize = :small) {
  (first, count) = run_at(page, most, size)
  @machine.unmap(space, first, count, size)
  @plain.open.push(Unmapping { space, first, count, size })
}

fn Pair.unmap_all(edit self, space: Space) {
  @machine.unmap_all(space)
  @plain.open.push(Unmapping { space, first: 0, count: page_count, size: :small })
}

fn Pair.complete(edit self, core: Int, space: Space) {
  expect @machine.complete(core, space) == @plain.complete(core, space)
}

fn Pair.retire(edit self, space: Space) {
  for core in 0..@plain.cores.size {
    if @plain.cores[core].running == space { @go_idle(core) }
  }

  expect @machine.retire(space) == @plain.retire(space)
}

fn Pair.compare_core(self, number: Int) {
  core = @plain.cores[number]
  expect @machine.counts(number) == core.counts and @machine.running(number) == core.running
  for at, size in PageSize.all {
    expect @machine.counts_for(number, size) == core.size_counts[at]
  }
}

fn Pair.compare_cores(self) {
  for number in 0..@plain.cores.size { @compare_core(number) }
}

fn compare(take pair: Pair, run: [Step]) {
  for step in run {
    match step {
      :switch_to(core, space) => pair.switch_to(core, Space(space))
      :go_idle(core) => pair.go_idle(core)
      :access(core, page) => pair.access(core, page)
      :unmap(space, first, count) => pair.unmap(Space(space), first, count)
      :unmap_all(space) => pair.unmap_all(Space(space))
      :complete(core, space) => pair.complete(core, Space(space))
      :access_sized(core, place, size) => pair.access(core, place.page(), size)
      :unmap_sized(space, place, count, size) => pair.unmap(Space(space), place.page(), count, size)
      :retire(space) => pair.retire(Space(space))
    }

    pair.compare_cores()
  }
}

fn compare_under(take pair: Pair, workload: Workload, edit rng: Rng) {
  for _ in 0..2000 {
    core = rng.below(pair.plain.cores.size)
    space = workload.draw_space(edit rng)
    Target { page, size } = workload.draw_target(edit rng)
    if pair.machine.running(core) is none and rng.below(20) == 0 { pair.switch_to(core, space) }
    match workload.draw_call(edit rng) {
      :switch_to => pair.switch_to(core, space)
      :go_idle => pair.go_idle(core)
      :access => pair.access(core, page, size)
      :access_without_size => pair.access(core, page)
      :unmap(limit) => pair.unmap(space, page, rng.below(limit))
      :unmap_sized(limit) => pair.unmap(space, page, rng.below(limit), PageSize.all[rng.below(3)])
      :unmap_all => pair.unmap_all(space)
      :complete => pair.complete(core, space)
      :retire => pair.retire(space)
    }

    pair.compare_core(core)
  }

  pair.compare_cores()
}

test "it agrees with the plain version" (shape: Shape, run: List<Step>) {
  compare(Pair(shape.config()), run)
}

test "it agrees with the plain version over a long run" (shape: Shape, seed: u64) {
  compare(Pair(shape.config()), long_run(seed))
}

test "it agrees with the plain version over a long run of all three sizes" (
  shape: Shape,
  large: LargerShape,
  huge: LargerShape,
  seed: u64,
) {
  compare(Pair(shape.config(), (large.buffer(), huge.buffer())), sized_run(seed))
}

test "it agrees with the plain version over a long run that retires spaces" (
  shape: Shape,
  large: LargerShape,
  huge: LargerShape,
  seed: u64,
) {
  compare(Pair(shape.config(), (large.buffer(), huge.buffer())), retiring_run(seed))
}

// Sets and ways.
const real_shapes: List<(Size, Size)> = [
  (16, 4),
  (1, 64),
  (2, 32),
  (4, 9),
  (1, 63),
  (64, 1),
  (1, 65),
  (128, 1),
  (8, 12),
  (8, 16),
  (4, 17),
  (2, 40),
  (32, 3),
  (128, 12),
]

fn one_core(sets: Size, ways: Size, larger: (BufferShape, BufferShape)? = none) -> Pair {
  Pair(Config { cores: 1, sets, ways, tags: 3, max_invalidations: 1000 }, larger)
}

// Each of its three buffers has a different one of the real shapes.
fn one_core_of_drawn_shapes(edit rng: Rng) -> Pair {
  shapes = real_shapes.map(((sets, ways)) => BufferShape { sets, ways })
  [small, large, huge] = rng.sample(shapes, 3) else panic("there are more than three shapes")
  one_core(small.sets, small.ways, (large, huge))
}

// Sends the buffer of this size direct. It needs room for 80 entries.
fn Pair.go_direct(edit self, size: PageSize? = none) {
  mapped = size else :small
  @switch_to(0, Space(0))
  for number in warm_up(80, @plain.cores[0].shapes[Int(mapped)].ways) {
    @access(0, number * mapped.pages, size)
  }
}

test "it agrees with the plain version on buffers of real sizes" (seed: u64) {
  var rng = random.new(seed)
  for (sets, ways) in real_shapes {
    pair = one_core(sets, ways)
    compare_under(pair, small_pages(pair.machine.config, edit rng), edit rng)
  }
}

test "it agrees with the plain version once many hot pages have made a buffer go direct" (
  seed: u64,
) {
  var rng = random.new(seed)
  for (sets, ways) in [(1, 80), (8, 10)] {
    var pair = one_core(sets, ways)
    pair.go_direct()
    compare_under(pair, small_pages(pair.machine.config, edit rng), edit rng)
  }
}

test "it agrees with the plain version on all three sizes, in buffers of real sizes" (seed: u64) {
  var rng = random.new(seed)
  compare_under(one_core(16, 4), all_sizes(edit rng), edit rng)
  for _ in 0..3 {
    compare_under(one_core_of_drawn_shapes(edit rng), all_sizes(edit rng), edit rng)
  }
}

test "it agrees with the plain version once a buffer of larger entries has gone direct" (
  seed: u64,
) {
  var rng = random.new(seed)
  shape = BufferShape { sets: 1, ways: 80 }
  for size in [PageSize.large, PageSize.huge] {
    var pair = one_core(16, 4, (shape, shape))
    pair.go_direct(size)
    compare_under(pair, all_sizes(edit rng), edit rng)
  }
}

test "it agrees with the plain version as spaces are retired from buffers of real sizes" (
  seed: u64,
) {
  var rng = random.new(seed)
  var direct = one_core(1, 80)
  direct.go_direct()
  for pair in [one_core_of_drawn_shapes(edit rng), one_core_of_drawn_shapes(edit rng), direct] {
    compare_under(pair, all_sizes(edit rng).with_retirements(3), edit rng)
  }
}

test "it agrees with the plain version on many cores, tags and spaces" (seed: u64) {
  var rng = random.new(seed)
  for (core_count, tags, space_count) in [(130, 2, 4), (64, 8, 10), (5, 9, 12), (2, 40, 60)] {
    workload = many_spaces(space_count, edit rng)
    config = Config { cores: core_count, tags }
    compare_under(Pair(config), workload, edit rng)
    compare_under(Pair(config), workload.with_retirements(80), edit rng)
  }
}

// The buffer's own clock has 16 bits. It runs out on a hit, a miss or a fault, depending on the
// seed.
test "it agrees with the plain version as a full buffer passes 65,536 uses" (seed: u64) {
  var rng = random.new(seed)
  for (sets, ways) in [(16, 4), (1, 64), (1, 100), (16, 12)] {
    var pair = Pair(Config { cores: 1, sets, ways })
    pair.switch_to(0, Space(1))
    pair.access(0, 0)

    // Using the newest entry again changes only a count, so the plain version can skip these.
    repeats = 65_536 - 400 - rng.below(100)
    for _ in 0..repeats { _ = pair.machine.access(0, 0, (_, _) => none) }
    pair.plain.cores[0].counts.hits += repeats
    pair.plain.cores[0].size_counts[0].hits += repeats

    for _ in 0..1000 {
      pair.access(0, rng.below(1 + rng.below(sets * ways * 4)))
      pair.compare_cores()
    }
  }
}
