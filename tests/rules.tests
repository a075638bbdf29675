// Checks rules 1 to 5 in NOTES.md as a simulator would, knowing nothing of how the machine chooses
// its work. So a mistake that the plain version shares is still caught here.
import random { Rng }
import tlb { Config, Machine, Space, Work, page_count }
import ./steps { Shape, Step, cores, long_run, pages, spaces }

type Standing = mapped | being_unmapped | gone
data Translation { space: Space, page: Int, standing: Standing = :mapped }

type Observer {
  machine: Machine,
  walks: List<Translation> = [],  // Each walk returns a new frame, which is its position here.
  has_run: List<Set<Space>> = List.filled(cores, Set<Space>()),  // Since the last reported flush.
  reported: List<Int> = List.filled(cores, 0),  // The interrupts to each core.
}

fn Observer.follow(edit self, step: Step) {
  match step {
    :switch_to(core, space) => @switch_to(core, Space(space))
    :go_idle(core) => @machine.go_idle(core)
    :access(core, page) => @access(core, page)
    :unmap(space, first, count) => @unmap(Space(space), first, count)
    :unmap_all(space) => {
      @machine.unmap_all(Space(space))
      @note_unmapping(Space(space), 0, page_count)
    }
    :complete(core, space) => @complete(core, Space(space))
  }
}

fn Observer.switch_to(edit self, core: Int, space: Space) {
  @note_work(core, @machine.switch_to(core, space).work)
  @has_run[core].add(space)
}

fn Observer.unmap(edit self, space: Space, first: Int, count: Int) {
  @machine.unmap(space, first, count)
  @note_unmapping(space, first, count)
}

fn Observer.note_work(edit self, core: Int, work: Work) {
  running = @machine.running(core)
  if work == :flush { @has_run[core].retain(space => space == running) }
}

fn Observer.note_unmapping(edit self, space: Space, first: Int, count: Int) {
  for edit walk in @walks {
    if walk.space == space and first <= walk.page < first + count and walk.standing == :mapped {
      walk.standing = :being_unmapped
    }
  }
}

fn Observer.access(edit self, core: Int, page: Int) {
  space = @machine.running(core) else return
  match @machine.access(core, page, (_, _) => u64(@walks.size)) {
    :hit(frame) => {
      used = @walks[Int(frame)]
      expect used.standing != :gone                     // Rule 1
      expect used.space == space and used.page == page  // Rule 2
    }
    :miss(_) => @walks.push(Translation { space, page })
    :fault => panic("every walk finds a frame")
  }
}

fn Observer.complete(edit self, core: Int, space: Space) {
  shootdown = @machine.complete(core, space)
  @note_work(core, shootdown.local_work)
  for sent in shootdown.interrupts {
    expect sent.from == core and sent.to != core and sent.space == space
    expect @has_run[sent.to].has(space)           // Rule 3
    expect @machine.running(sent.to) is not none  // Rule 4
    expect shootdown.interrupts.count(other => other.to == sent.to) == 1
    @reported[sent.to] += 1
    @note_work(sent.to, sent.work)
  }

  for edit walk in @walks {
    if walk.space == space and walk.standing == :being_unmapped { walk.standing = :gone }
  }
}

// A stale entry does harm only when it's used, so this tries every page of every space everywhere.
fn Observer.probe(self) {
  for space in 0..spaces {
    var trial = copy self
    for core in 0..cores {
      trial.follow(:switch_to(core, space))
      for page in 0..pages { trial.access(core, page) }
      expect trial.machine.counts(core).interrupts_received == trial.reported[core]  // Rule 5
    }
  }
}

fn check_rules(config: Config, run: [Step]) {
  var observer = Observer { machine: Machine(config) }
  for step in run {
    observer.follow(step)
    if step is :complete(_, _) { observer.probe() }
  }

  observer.probe()
}

test "the rules hold" (shape: Shape, run: List<Step>) { check_rules(shape.config(), run) }

test "the rules hold over a long run" (shape: Shape, seed: u64) {
  check_rules(shape.config(), long_run(seed))
}

// More than a large buffer has slots, so that some entries are only in its store, and some are in
// both.
const crowded_pages = 70

// Has every core try these pages first, before other uses can displace a stale copy.
fn Observer.probe_span(self, space: Space, first: Int, count: Int) {
  var trial = copy self
  for core in 0..cores {
    trial.switch_to(core, space)
    for page in first..first + count { trial.access(core, page) }
  }
}

fn Observer.run_crowded(edit self, edit rng: Rng) {
  for _ in 0..1500 {
    core = rng.below(cores)
    space = Space(rng.below(1 + rng.below(spaces)))
    page = rng.below(crowded_pages)
    match rng.below(300) {
      0 => @machine.go_idle(core)
      1..=8 => @switch_to(core, space)
      9..=14 => {
        // A long span is removed by a pass over the store, and a short one by a search for each
        // page.
        count = if rng.below(8) == 0 { 100 } else { 1 + rng.below(4) }
        @unmap(space, page, count)
        @complete(core, space)
        @probe_span(space, page, count)
      }
      else => @access(core, page)
    }
  }

  @probe()
}

test "the rules hold in large buffers, whether they make copies or go direct" (seed: u64) {
  var rng = random.new(seed)
  for (sets, ways, hot_uses) in [(1, 65, 0), (32, 3, 0), (128, 12, 0), (1, 80, 1200)] {
    config = Config { cores, sets, ways, tags: 3, max_invalidations: 150 }
    var observer = Observer { machine: Machine(config) }
    for core in 0..cores {
      observer.switch_to(core, Space(0))
      for time in 0..crowded_pages + hot_uses { observer.access(core, time % crowded_pages) }
    }

    observer.run_crowded(edit rng)
  }
}

// Core 1 runs tasks, while core 0 unmaps their pages.
const small_world: List<Step> = [
  :switch_to(1, 0),
  :switch_to(1, 1),
  :go_idle(1),
  :access(1, 0),
  :unmap(0, 0, 1),
  :unmap(1, 0, 1),
  :complete(0, 0),
  :complete(0, 1),
]

fn Observer.explore(self, depth: Int) {
  @probe()
  if depth == 0 { return }
  for step in small_world {
    var next = copy self
    next.follow(step)

    // A step that changes nothing leads only to runs that are tried without it.
    if next != self { next.explore(depth - 1) }
  }
}

test "the rules hold in every run of six steps in a small world" {
  set_time_limit(120s)
  config = Config { cores, sets: 1, ways: 2, tags: each(1, 2), max_invalidations: each(0, 1) }
  Observer { machine: Machine(config) }.explore(6)
}
