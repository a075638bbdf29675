// Checks rules 1 to 5 and 7 to 9 in NOTES.md as a simulator would, knowing nothing of how the
// machine chooses its work. So a mistake that the plain version shares is still caught here.
import random { Rng }
import tlb { Access, Config, Machine, Mapping, PageSize, SizedAccess, Space, Work, page_count }
import ./steps {
  LargerShape, Place, Shape, Step, cores, long_run, pages, retiring_run, run_at, sized_run, spaces,
  start_of, warm_up,
}

type Standing = mapped | being_unmapped | gone
data Translation { space: Space, first: Int, size: PageSize, standing: Standing = :mapped }

type Observer {
  machine: Machine,
  walks: List<Translation> = [],  // Each walk returns a new frame, which is its position here.
  has_run: List<Set<Space>> = List.filled(cores, Set<Space>()),  // Since the last reported flush.
  reported: List<Int> = List.filled(cores, 0),  // The interrupts to each core.
  has_put_off: List<Bool> = List.filled(cores, false),  // Since the core's last switch.
  places: List<Place> = [],  // Where a probe looks for larger entries.
}

fn Observer.follow(edit self, step: Step) {
  match step {
    :switch_to(core, space) => @switch_to(core, Space(space))
    :go_idle(core) => @machine.go_idle(core)
    :access(core, page) => @access(core, page)
    :unmap(space, first, count) => @unmap(Space(space), first, count)
    :unmap_all(space) => @unmap_all(Space(space))
    :complete(core, space) => @complete(core, Space(space))
    :access_sized(core, place, size) => @access(core, place.page(), size)
    :unmap_sized(space, place, count, size) => @unmap(Space(space), place.page(), count, size)
    :retire(space) => @retire(Space(space))
  }
}

fn Observer.switch_to(edit self, core: Int, space: Space) {
  work = @machine.switch_to(core, space).work
  if work == :flush and not @has_put_off[core] {
    expect not @has_run[core].has(space) and @has_run[core].size == @machine.config.tags  // Rule 9
  }

  @note_work(core, work)
  @has_run[core].add(space)
  @has_put_off[core] = false
}

fn Observer.retire(edit self, space: Space) {
  for core in 0..cores {
    if @machine.running(core) == space { @machine.go_idle(core) }
  }

  before = copy self
  holders = @machine.retire(space)
  for core in 0..cores {
    expect holders.has(core) == @has_run[core].has(space)
    @has_run[core].swap_remove(space)

    // Rule 8
    expect @machine.counts(core) == before.machine.counts(core)
    expect @machine.running(core) == before.machine.running(core)
    for other in @has_run[core] { expect @hits(core, other) == before.hits(core, other) }
  }

  for edit walk in @walks {
    if walk.space == space { walk.standing = :gone }
  }
}

// What the core would hit on, of all that the space has ever loaded.
fn Observer.hits(self, core: Int, space: Space) -> List<Mapping?> {
  var trial = copy @machine
  trial.switch_to(core, space)
  @walks
    .filter(walk => walk.space == space)
    .map(walk => trial.access_sized(core, walk.first, (_, _) => none).mapping())
}

fn Observer.unmap(edit self, space: Space, page: Int, most: Int, size: PageSize = :small) {
  (first, count) = run_at(page, most, size)
  @machine.unmap(space, first, count, size)
  @note_unmapping(space, first, count * size.pages)
}

fn Observer.unmap_all(edit self, space: Space) {
  @machine.unmap_all(space)
  @note_unmapping(space, 0, page_count)
}

fn Observer.note_work(edit self, core: Int, work: Work) {
  running = @machine.running(core)
  if work == :flush { @has_run[core].retain(space => space == running) }
}

fn Observer.note_unmapping(edit self, space: Space, first: Int, count: Int) {
  for edit walk in @walks {
    shares_a_page = max(first, walk.first) < min(first + count, walk.first + walk.size.pages)
    if walk.space == space and shares_a_page and walk.standing == :mapped {
      walk.standing = :being_unmapped
    }
  }
}

// Given the size that a walk would find, this calls `access_sized`. Without one it calls `access`.
fn Observer.access(edit self, core: Int, page: Int, size: PageSize? = none) {
  space = @machine.running(core) else return
  mapped = Mapping { frame: u64(@walks.size), size: size else :small }
  access = if size is none {
    @with_size(@machine.access(core, page, (_, _) => mapped.frame))
  } else {
    @machine.access_sized(core, page, (_, _) => mapped)
  }

  match access {
    :hit(found) => @check_hit(space, page, found)
    :miss(found) =>
      @walks.push(Translation { space, first: start_of(page, found.size), size: found.size })
    :fault => panic("every walk finds a frame")
  }
}

// `access` doesn't say how large an entry is, so a hit is given the size that its frame came with.
fn Observer.with_size(self, access: Access) -> SizedAccess {
  match access {
    :hit(frame) => :hit(Mapping { frame, size: @walks[Int(frame)].size })
    :miss(frame) => :miss(Mapping { frame, size: :small })
    :fault => :fault
  }
}

// Tries a page that isn't mapped, so that nothing is loaded.
fn Observer.peek(edit self, core: Int, page: Int) {
  space = @machine.running(core) else return
  access = @machine.access_sized(core, page, (_, _) => none)
  if access is :hit(found) { @check_hit(space, page, found) } else { expect access == :fault }
}

fn Observer.check_hit(self, space: Space, page: Int, found: Mapping) {
  walk = @walks[Int(found.frame)]
  expect walk.standing != :gone                             // Rule 1
  expect walk.space == space                                // Rule 2
  expect walk.first <= page < walk.first + walk.size.pages  // Rule 7
  expect walk.size == found.size
}

fn Observer.complete(edit self, core: Int, space: Space) {
  shootdown = @machine.complete(core, space)
  @note_work(core, shootdown.local_work)
  for sent in shootdown.interrupts {
    expect sent.from == core and sent.to != core and sent.space == space
    expect @has_run[sent.to].has(space)           // Rule 3
    expect @machine.running(sent.to) is not none  // Rule 4
    expect shootdown.interrupts.count(other => other.to == sent.to) == 1
    @reported[sent.to] += 1
    @note_work(sent.to, sent.work)
  }

  for idle in shootdown.deferred { @has_put_off[idle] = true }
  for edit walk in @walks {
    if walk.space == space and walk.standing == :being_unmapped { walk.standing = :gone }
  }
}

// A stale entry does harm only when it's used, so this tries every page of every space everywhere.
fn Observer.probe(self) {
  for space in 0..spaces {
    var trial = copy self
    for core in 0..cores {
      trial.follow(:switch_to(core, space))
      for place in @places { trial.peek(core, place.page()) }
      for page in 0..pages { trial.access(core, page) }
      expect trial.machine.counts(core).interrupts_received == trial.reported[core]  // Rule 5
    }
  }
}

fn check_rules(take machine: Machine, run: [Step]) {
  var observer = Observer { machine }
  for step in run {
    observer.follow(step)
    if step is :access_sized(_, place, _) { observer.places.push_unique(place) }
    if step is :complete(_, _) | :retire(_) { observer.probe() }
  }

  observer.probe()
}

test "the rules hold" (shape: Shape, run: List<Step>) { check_rules(Machine(shape.config()), run) }

test "the rules hold over a long run" (shape: Shape, seed: u64) {
  check_rules(Machine(shape.config()), long_run(seed))
}

test "the rules hold over a long run of all three sizes" (
  shape: Shape,
  large: LargerShape,
  huge: LargerShape,
  seed: u64,
) {
  check_rules(Machine(shape.config(), large.buffer(), huge.buffer()), sized_run(seed))
}

test "the rules hold over a long run that retires spaces" (
  shape: Shape,
  large: LargerShape,
  huge: LargerShape,
  seed: u64,
) {
  check_rules(Machine(shape.config(), large.buffer(), huge.buffer()), retiring_run(seed))
}

// More than a large buffer has slots, so that some entries are only in its store, and some are in
// both.
const crowded_pages = 70

// Has every core try these pages first, before other uses can displace a stale copy.
fn Observer.probe_span(self, space: Space, first: Int, count: Int) {
  var trial = copy self
  for core in 0..cores {
    trial.switch_to(core, space)
    for page in first..first + count { trial.access(core, page) }
  }
}

fn Observer.run_crowded(edit self, edit rng: Rng) {
  for _ in 0..1500 {
    core = rng.below(cores)
    space = Space(rng.below(1 + rng.below(spaces)))
    page = rng.below(crowded_pages)
    match rng.below(300) {
      0 => @machine.go_idle(core)
      1..=8 => @switch_to(core, space)
      9..=14 => {
        // A long span is removed by a pass over the store, and a short one by a search for each
        // page.
        count = if rng.below(8) == 0 { 100 } else { 1 + rng.below(4) }
        @unmap(space, page, count)
        @complete(core, space)
        @probe_span(space, page, count)
      }
      else => @access(core, page)
    }
  }

  @probe()
}

test "the rules hold in large buffers, whether they make copies or go direct" (seed: u64) {
  var rng = random.new(seed)
  once = List.filled_by(crowded_pages, page => page)
  until_direct = warm_up(crowded_pages, ways: 80)
  cases = [(1, 65, once), (32, 3, once), (128, 12, once), (1, 80, until_direct)]
  for (sets, ways, first_pages) in cases {
    config = Config { cores, sets, ways, tags: 3, max_invalidations: 150 }
    var observer = Observer { machine: Machine(config) }
    for core in 0..cores {
      observer.switch_to(core, Space(0))
      for page in first_pages { observer.access(core, page) }
    }

    observer.run_crowded(edit rng)
    observer.retire(Space(0))
    observer.probe_span(Space(0), 0, crowded_pages)
  }
}

// Core 1 runs tasks, while core 0 unmaps their pages.
const small_world: List<Step> = [
  :switch_to(1, 0),
  :switch_to(1, 1),
  :go_idle(1),
  :access(1, 0),
  :unmap(0, 0, 1),
  :unmap(1, 0, 1),
  :complete(0, 0),
  :complete(0, 1),
]

fn Observer.explore(self, world: [Step], depth: Int) {
  @probe()
  if depth == 0 { return }
  for step in world {
    var next = copy self
    next.follow(step)

    // A step that changes nothing leads only to runs that are tried without it.
    if next != self { next.explore(world, depth - 1) }
  }
}

test "the rules hold in every run of six steps in a small world" {
  set_time_limit(120s)
  config = Config { cores, sets: 1, ways: 2, tags: each(1, 2), max_invalidations: each(0, 1) }
  Observer { machine: Machine(config) }.explore(small_world, 6)
}

test "the rules hold in every run of six steps in which a space is retired" {
  set_time_limit(120s)
  world: List<Step> = [
    :switch_to(1, 0),
    :switch_to(1, 1),
    :go_idle(1),
    :access(1, 0),
    :unmap(0, 0, 1),
    :complete(0, 0),
    :retire(0),
  ]

  config = Config { cores, sets: 1, ways: 2, tags: each(1, 2), max_invalidations: each(0, 1) }
  Observer { machine: Machine(config) }.explore(world, 6)
}

test "the rules hold in every run of six steps in which a larger page is split" {
  set_time_limit(120s)
  size = each(PageSize.large, PageSize.huge)
  start = Place { huge: 1, large: 1, small: 1 }
  end = Place { huge: 1, large: if size == :large { 1 } else { 4 }, small: 4 }
  world: List<Step> = [
    :switch_to(1, 0),
    :switch_to(1, 1),
    :go_idle(1),
    :access_sized(1, start, size),
    :unmap_sized(0, end, 1, :small),
    :complete(0, 0),
  ]

  config = Config { cores, tags: each(1, 2), max_invalidations: each(0, 1) }
  Observer { machine: Machine(config), places: [start, end] }.explore(world, 6)
}
