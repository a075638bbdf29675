// Runs the package at sizes that are too slow for an ordinary test.
import random
import tlb { Config, Frame, Machine, Space, page_count }

fn insist(holds: Bool, rule: Str) {
  if not holds { panic("broken: {rule}") }
}

fn many_cores() {
  cores = 16_384
  var machine = Machine(Config { cores })
  for core in 0..cores {
    machine.switch_to(core, Space(1))
    _ = machine.access(core, 7, (_, _) => 70)
    if core % 2 == 1 { machine.go_idle(core) }
  }

  machine.unmap(Space(1), 7)
  shootdown = machine.complete(0, Space(1))
  insist(shootdown.interrupts.size == cores / 2 - 1, "only the other busy cores are interrupted")
  for core in 0..cores {
    machine.switch_to(core, Space(1))
    insist(machine.access(core, 7, (_, _) => none) == :fault, "the old translation is gone")
  }
}

fn many_spaces() {
  var machine = Machine(Config { cores: 1, sets: 4096, ways: 2, tags: 4095 })
  for space in 0..2_000_000 {
    tag = machine.switch_to(0, Space(space)).tag

    // Each of a tag's owners reads the same page, which nothing else evicts.
    insist(machine.access(0, tag, (_, _) => 70) == :miss(70), "a recycled tag starts empty")
    machine.unmap(Space(space), 0)
    machine.complete(0, Space(space))
  }
}

fn large_buffer_and_batch() {
  size = 1 << 20
  var machine = Machine(Config { cores: 1, sets: size / 4, ways: 4, max_invalidations: size })
  machine.switch_to(0, Space(1))
  for page in page_count - size..page_count {
    _ = machine.access(0, page, (_, _) => Frame(page))
    if page % 2 == 1 { machine.unmap(Space(1), page) }
  }

  machine.go_idle(0)
  machine.complete(0, Space(1))
  machine.switch_to(0, Space(1))
  for page in page_count - size..page_count {
    is_gone = machine.access(0, page, (_, _) => none) == :fault
    insist(is_gone == (page % 2 == 1), "exactly the unmapped pages are gone")
  }
}

// The hot pages grow and shrink, so that a large buffer goes direct and back, over many rewinds.
fn long_run(sets: Size, ways: Size) {
  var machine = Machine(Config { cores: 1, sets, ways }), rng = random.new(1), hits = 0
  var plain = List.filled(sets, List<(Int, Frame)>())  // The least recently used is first.
  machine.switch_to(0, Space(1))
  for time in 0..8_000_000 {
    hot_pages = if time % 3_000_000 < 300_000 { sets * ways } else { 20 }
    page = rng.below(if rng.below(30) == 0 { 4 * sets * ways } else { hot_pages })
    edit set = plain[page % sets]
    found = set.find_where(entry => entry.0 == page).map(at => set.remove(at))
    if rng.below(500) == 0 {
      machine.unmap(Space(1), page)
      machine.complete(0, Space(1))
    } else if found is some((_, frame)) {
      insist(machine.access(0, page, (_, _) => none) == :hit(frame), "a recent page hits")
      set.push((page, frame))
      hits += 1
    } else {
      frame = Frame(time)
      insist(machine.access(0, page, (_, _) => frame) == :miss(frame), "any other page misses")
      if set.size == ways { set.remove(0) }
      set.push((page, frame))
    }
  }

  insist(machine.counts(0).hits == hits, "every hit is counted")
}

fn main() {
  for (sets, ways) in [(16, 4), (8, 7), (1, 64), (2, 40), (128, 12)] { long_run(sets, ways) }
  many_cores()
  many_spaces()
  large_buffer_and_batch()
}
