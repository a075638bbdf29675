// Large and huge pages, as a simulator with a page table sees them.
import tlb {
  BufferShape, Config, Counts, Frame, Interrupt, Machine, Mapping, Page, PageSize, Shootdown,
  SizeCounts, SizedAccess, Space, Work, page_count,
}

const a = Space(1)
const b = Space(2)

fn small(frame: Frame) -> Mapping { Mapping { frame, size: :small } }
fn large(frame: Frame) -> Mapping { Mapping { frame, size: :large } }
fn huge(frame: Frame) -> Mapping { Mapping { frame, size: :huge } }

type Host {
  machine: Machine,
  page_table: Map<(Space, Page), Mapping> = Map(),  // By each mapping's first page.
  walked: List<Page> = [],
}

// A has these mappings, and the given core is running it.
fn Host.new(take machine: Machine, mappings: [(Page, Mapping)], core: Int = 0) -> Host {
  machine.switch_to(core, a)
  Host { machine, page_table: Map.of(mappings, ((first, mapping)) => ((a, first), mapping)) }
}

fn Host.read(edit self, core: Int, page: Page) -> SizedAccess {
  @machine.access_sized(core, page, (space, wanted) => {
    @walked.push(wanted)
    for size in PageSize.all {
      found = @page_table.get((space, wanted - wanted % size.pages)) else continue
      if found.size == size { return found }
    }

    none
  })
}

fn Host.load(edit self, core: Int, pages: [Page]) {
  for page in pages { expect @read(core, page) is :miss(_) }
}

test "each size answers for its own pages" {
  mappings: List<(Page, Mapping)> = [(5, small(60)), (512, large(70)), (262_144, huge(80))]
  var host = Host(Machine(Config { cores: 1 }), mappings)
  expect host.read(0, 700) == :miss(large(70))
  for page in [512, 1023] { expect host.read(0, page) == :hit(large(70)) }
  for page in [511, 1024] { expect host.read(0, page) == :fault }
  expect host.read(0, 300_000) == :miss(huge(80))
  expect host.read(0, 524_287) == :hit(huge(80))
  expect host.read(0, 5) == :miss(small(60))
  expect host.read(0, 5) == :hit(small(60))
  expect host.walked == [700, 511, 1024, 300_000, 5]
  expect host.machine.counts(0) == Counts { hits: 4, misses: 3, faults: 2 }
  expect host.machine.counts_for(0, :small) == SizeCounts { hits: 1, misses: 1 }
  expect host.machine.counts_for(0, :large) == SizeCounts { hits: 2, misses: 1 }
  expect host.machine.counts_for(0, :huge) == SizeCounts { hits: 1, misses: 1 }
}

test "each buffer replaces its own entries, in the set of the mapping's number" {
  machine = Machine(Config { cores: 1, sets: 1, ways: 1 }, large: BufferShape { sets: 2, ways: 2 })
  var host = Host(machine, [(5000, small(60)), (5001, small(61))])
  for first in [0, 512, 1024, 2048] { host.page_table[(a, first)] = large(70) }
  host.load(0, [0, 1024, 512])
  expect host.read(0, 1) is :hit(_)
  host.load(0, [5000, 5001, 2048])
  for page in [2, 513] { expect host.read(0, page) is :hit(_) }
  host.load(0, [1025])
}

test "only the entry that answers counts as used" {
  shape = BufferShape { sets: 1, ways: 2 }
  var machine = Machine(Config { cores: 1 }, shape, shape)
  machine.switch_to(0, a)
  (inner, outer) = each((small(60), large(70)), (small(60), huge(80)), (large(70), huge(80)))
  step = outer.size.pages
  _ = machine.access_sized(0, 0, (_, _) => inner)
  for page in [step - 1, step] { _ = machine.access_sized(0, page, (_, _) => outer) }
  expect machine.access_sized(0, 0, (_, _) => none) == :hit(inner)
  expect machine.access_sized(0, 2 * step, (_, _) => outer) == :miss(outer)
  expect machine.access_sized(0, step - 1, (_, _) => none) == :fault
  expect machine.access_sized(0, step, (_, _) => none).mapping() == outer
}

test "unmapping one page splits a large mapping, even on a core that sleeps through it" {
  var host = Host(Machine(Config { cores: 4 }), [(512, large(70)), (1024, large(71))], core: 1)
  host.machine.switch_to(2, a)
  for core in [1, 2] { host.load(core, [512, 1024]) }
  host.machine.go_idle(2)
  host.page_table[(b, 512)] = large(90)
  host.machine.switch_to(3, b)
  host.load(3, [512])

  host.page_table.swap_remove((a, 512))
  host.page_table[(a, 601)] = small(61)
  host.machine.unmap(a, 600)
  expect host.read(1, 601) == :hit(large(70))
  expect host.machine.complete(0, a) == Shootdown {
    interrupts: [Interrupt { from: 0, to: 1, space: a, work: :invalidate(1) }],
    deferred: [2],
  }

  for core in [1, 2] {
    if core == 2 { expect host.machine.switch_to(2, a).work == :invalidate(1) }
    expect host.read(core, 601) == :miss(small(61))
    expect host.read(core, 1023) == :fault
    expect host.read(core, 1024) == :hit(large(71))
  }

  expect host.read(3, 600) == :hit(large(90))
}

test "unmapping a large page drops the small entries inside it" {
  var host = Host(Machine(Config { cores: 1 }), [(513, small(61)), (1024, small(62))])
  host.load(0, [513, 1024])
  host.page_table.swap_remove((a, 513))
  host.page_table[(a, 512)] = large(70)
  expect host.read(0, 514) == :miss(large(70))
  expect host.read(0, 513) == :hit(small(61))
  host.machine.unmap(a, 512, size: :large)
  expect host.machine.complete(0, a) == Shootdown { local_work: :invalidate(1) }
  expect host.read(0, 513) == :miss(large(70))
  expect host.read(0, 1024) == :hit(small(62))
}

test "a mapping of any size is one invalidation, in a batch and in a backlog" {
  mappings: List<(Page, Mapping)> = [(20_000, small(60)), (20_480, large(70)), (262_144, huge(80))]
  pages = mappings.map(mapping => mapping.0)
  var host = Host(Machine(Config { cores: 2 }), mappings, core: 1)
  host.load(1, pages)

  host.machine.unmap(a, 0, 32, :large)
  expect host.machine.complete(0, a).interrupts
    == [Interrupt { from: 0, to: 1, space: a, work: :invalidate(32) }]
  for (page, mapping) in mappings { expect host.read(1, page) == :hit(mapping) }

  host.machine.unmap(a, 0, 31, :large)
  host.machine.unmap(a, 524_288, size: :huge)
  host.machine.unmap(a, 7)
  expect host.machine.complete(0, a).interrupts
    == [Interrupt { from: 0, to: 1, space: a, work: :flush }]
  host.load(1, pages)
  expect host.machine.counts(1) is Counts { invalidations: 32, flushes: 1, .. }

  for (second, work) in [(16, Work.invalidate(32)), (17, Work.flush)] {
    host.machine.go_idle(1)
    for count in [16, second] {
      host.machine.unmap(a, 0, count, :large)
      expect host.machine.complete(0, a) == Shootdown { deferred: [1] }
    }

    expect host.machine.switch_to(1, a).work == work
  }
}

test "the last huge page can be loaded and unmapped" {
  first = page_count - 262_144
  var host = Host(Machine(Config { cores: 1 }), [(first, huge(80))])
  expect host.read(0, page_count - 1) == :miss(huge(80))
  host.machine.unmap(a, first, size: :huge)
  expect host.machine.complete(0, a) == Shootdown { local_work: :invalidate(1) }
  expect host.read(0, page_count - 1) == :miss(huge(80))
}

test "a huge entry belongs to its tag" {
  (tags, work, last) =
    each((2, Work.nothing, SizedAccess.hit(huge(80))), (1, :flush, :miss(huge(80))))
  var host = Host(Machine(Config { cores: 1, tags }), [(0, huge(80))])
  expect host.read(0, 9) == :miss(huge(80))
  expect host.machine.switch_to(0, b).work == work
  expect host.read(0, 9) == :fault
  expect host.machine.switch_to(0, a).work == work
  expect host.read(0, 9) == last
}

test "a plain access hits on a larger entry too" {
  mapping = each(large(70), huge(70))
  var host = Host(Machine(Config { cores: 1 }), [(0, mapping)])
  host.load(0, [9])
  expect host.machine.access(0, 10, (_, _) => 60) == :hit(70)
  expect host.machine.counts_for(0, mapping.size) == SizeCounts { hits: 1, misses: 1 }
}

test "512 large entries cover a 1 GiB heap" {
  var machine = Machine(Config { cores: 1 }, large: BufferShape { sets: 128, ways: 4 })
  machine.switch_to(0, a)
  for _ in 0..2 {
    for page in 0..262_144 {
      access = machine.access_sized(0, page, (_, wanted) => large(Frame(wanted / 512)))
      expect access.mapping() == large(Frame(page / 512))
    }
  }

  expect machine.counts(0) == Counts { hits: 523_776, misses: 512 }
  expect machine.counts_for(0, :large) == SizeCounts { hits: 523_776, misses: 512 }
}
