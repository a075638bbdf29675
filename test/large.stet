// Runs the package at sizes that are too slow for an ordinary test.
import random
import tlb { BufferShape, Config, Frame, Machine, Mapping, PageSize, Space, page_count }
import ./support/checks { insist }

fn many_cores() {
  cores = 16_384
  var machine = Machine(Config { cores })
  for core in 0..cores {
    machine.switch_to(core, Space(1))
    _ = machine.access(core, 7, (_, _) => 70)
    if core % 2 == 1 { machine.go_idle(core) }
  }

  machine.unmap(Space(1), 7)
  shootdown = machine.complete(0, Space(1))
  insist(shootdown.interrupts.size == cores / 2 - 1, "only the other busy cores are interrupted")
  for core in 0..cores {
    machine.switch_to(core, Space(1))
    insist(machine.access(core, 7, (_, _) => none) == :fault, "the old translation is gone")
    machine.go_idle(core)
  }

  insist(machine.retire(Space(1)) == List.filled_by(cores, core => core), "every core is listed")
}

fn many_spaces() {
  var machine = Machine(Config { cores: 1, sets: 4096, ways: 2, tags: 4095 })
  for space in 0..2_000_000 {
    tag = machine.switch_to(0, Space(space)).tag

    // Each of a tag's owners reads the same page, which nothing else evicts.
    insist(machine.access(0, tag, (_, _) => 70) == :miss(70), "a recycled tag starts empty")
    machine.unmap(Space(space), 0)
    machine.complete(0, Space(space))
  }
}

// Every tag is in use, and each newcomer takes that of a space that has just been retired.
fn many_retirements() {
  tags = 4095
  var machine = Machine(Config { cores: 1, sets: 16, ways: 4, tags }), rng = random.new(1)
  var owners = List.filled_by(tags, at => Space(at))
  for space in owners { machine.switch_to(0, space) }
  for number in tags..2_000_000 {
    at = rng.below(if number % 2 == 0 { tags } else { 12 })
    machine.go_idle(0)
    insist(machine.retire(owners[at]) == [0], "the space had a tag")
    owners[at] = Space(number)
    insist(machine.switch_to(0, owners[at]).tag == at + 1, "the only free tag is taken")
    insist(machine.access(0, at, (_, _) => 70) == :miss(70), "a tag that's given back is empty")
  }

  insist(machine.counts(0).flushes == 0, "a tag was always free")
}

// Two spaces share a million entries of one size, and one of them is retired.
fn large_retirement(size: PageSize) {
  count = 1 << 19
  shape = BufferShape { sets: count / 2, ways: 4 }
  var machine = Machine(Config { cores: 1, sets: shape.sets, ways: 4 }, shape, shape)
  mapping = Mapping { frame: 70, size }
  for space in [Space(1), Space(2)] {
    machine.switch_to(0, space)
    for number in 0..count {
      _ = machine.access_sized(0, number * size.pages, (_, _) => mapping)
    }
  }

  machine.retire(Space(1))
  for space in [Space(1), Space(2)] {
    machine.switch_to(0, space)
    for number in 0..count {
      is_gone = machine.access(0, number * size.pages, (_, _) => none) == :fault
      insist(is_gone == (space == Space(1)), "exactly the retired space's entries are gone")
    }
  }
}

fn large_buffer_and_batch() {
  size = 1 << 20
  var machine = Machine(Config { cores: 1, sets: size / 4, ways: 4, max_invalidations: size })
  machine.switch_to(0, Space(1))
  for page in page_count - size..page_count {
    _ = machine.access(0, page, (_, _) => Frame(page))
    if page % 2 == 1 { machine.unmap(Space(1), page) }
  }

  machine.go_idle(0)
  machine.complete(0, Space(1))
  machine.switch_to(0, Space(1))
  for page in page_count - size..page_count {
    is_gone = machine.access(0, page, (_, _) => none) == :fault
    insist(is_gone == (page % 2 == 1), "exactly the unmapped pages are gone")
  }
}

// A million entries of one size, every other one of which loses a single page.
fn many_larger_entries(size: PageSize) {
  count = 1 << 20
  shape = BufferShape { sets: count / 4, ways: 4 }
  var machine = Machine(Config { cores: 1, max_invalidations: count }, shape, shape)
  machine.switch_to(0, Space(1))
  start = page_count - count * size.pages
  for number in 0..count {
    first = start + number * size.pages
    _ = machine.access_sized(0, first, (_, _) => Mapping { frame: Frame(number), size })
    if number % 2 == 1 { machine.unmap(Space(1), first + number % size.pages) }
  }

  machine.go_idle(0)
  machine.complete(0, Space(1))
  machine.switch_to(0, Space(1))
  for number in 0..count {
    access = machine.access_sized(0, start + (number + 1) * size.pages - 1, (_, _) => none)
    kept = Mapping { frame: Frame(number), size }
    insist(access == if number % 2 == 1 { :fault } else { :hit(kept) }, "only split ones are gone")
  }
}

// The most single invalidations that a batch can have, each of a huge page.
fn longest_unmapping(ways: Size) {
  count = 1 << 32
  shape = BufferShape { sets: 8, ways }
  var machine = Machine(Config { cores: 1, sets: 8, ways, max_invalidations: count }, shape, shape)
  machine.switch_to(0, Space(1))
  first = page_count - count * 262_144
  for size in PageSize.all {
    for page in [first - size.pages, first + size.pages - 1, page_count - size.pages] {
      _ = machine.access_sized(0, page, (_, _) => Mapping { frame: 70, size })
    }
  }

  machine.unmap(Space(1), first, count, :huge)
  insist(machine.complete(0, Space(1)).local_work == :invalidate(count), "it isn't a flush")
  for size in PageSize.all {
    before = machine.access_sized(0, first - size.pages, (_, _) => none)
    insist(before == :hit(Mapping { frame: 70, size }), "the entries before the run are kept")
    for page in [first + size.pages - 1, page_count - size.pages] {
      insist(machine.access(0, page, (_, _) => none) == :fault, "those inside it are gone")
    }
  }
}

// The hot pages grow and shrink, so that a large buffer goes direct and back, over many rewinds.
fn compare_with_plain_buffer(sets: Size, ways: Size) {
  var machine = Machine(Config { cores: 1, sets, ways }), rng = random.new(1), hits = 0
  var plain = List.filled(sets, List<(Int, Frame)>())  // The least recently used is first.
  machine.switch_to(0, Space(1))
  for time in 0..8_000_000 {
    hot_pages = if time % 3_000_000 < 300_000 { sets * ways } else { 20 }
    page = rng.below(if rng.below(30) == 0 { 4 * sets * ways } else { hot_pages })
    edit set = plain[page % sets]
    found = set.find_where(entry => entry.0 == page).map(at => set.remove(at))
    if rng.below(500) == 0 {
      machine.unmap(Space(1), page)
      machine.complete(0, Space(1))
    } else if found is some((_, frame)) {
      insist(machine.access(0, page, (_, _) => none) == :hit(frame), "a recent page hits")
      set.push((page, frame))
      hits += 1
    } else {
      frame = Frame(time)
      insist(machine.access(0, page, (_, _) => frame) == :miss(frame), "any other page misses")
      if set.size == ways { set.remove(0) }
      set.push((page, frame))
    }
  }

  insist(machine.counts(0).hits == hits, "every hit is counted")
}

fn main() {
  for (sets, ways) in [(16, 4), (8, 7), (1, 64), (2, 40), (128, 12)] {
    compare_with_plain_buffer(sets, ways)
  }

  many_cores()
  many_spaces()
  many_retirements()
  for size in PageSize.all { large_retirement(size) }
  large_buffer_and_batch()
  for size in [PageSize.large, PageSize.huge] { many_larger_entries(size) }
  for ways in [4, 100] { longest_unmapping(ways) }
}
