// This file is only here for its proofs, which use a Machine as a simulator would. It has no
// "pub module" line, so the package's users can't import it.
import ./tlb {
  Access, BufferShape, Config, Frame, Machine, Mapping, Page, PageSize, Shootdown, SizedAccess,
  Space, Translation, has_flush, has_interrupt, page_count,
}

// The pages of one mapping.
pub data Region { space: Space, first: Page, size: PageSize }
pub data Entry { region: Region, frame: Frame }

// Its count is of pages.
data Unmapping { space: Space, first: Page, count: Size }

// A simulator with a page table, which may make any calls in any order. It keeps its own records,
// from nothing but the calls that it made and what they reported. Its methods' claims are rules 1
// to 4 and 7 in NOTES.md, in terms of those records. Its own claims say why they hold after every
// run.
pub type Simulator {
  machine: Machine,
  page_table: Map<Region, Frame> = Map(),  // Its mappings may overlap.
  open: List<Unmapping> = [],  // The unmappings that haven't been completed.
  lingering: Set<Entry> = Set(),  // Gone from the table, and not unmapped or retired since.
  running: Map<Int, Space> = Map(),  // The busy cores.
  has_run: Set<(Int, Space)> = Set(),  // Since the core's last flush and the space's retirement.
}
  claim every used: Translation {
    every size: PageSize {
      if @machine.can_use_as(used, size) { @may_use(used.space, used.page, size, used.frame) }
    }
  }
  claim every unmapping in @open {
    every page in unmapping.first..unmapping.first + unmapping.count {
      @machine.is_unmapping(unmapping.space, page)
    }
  }
  claim every core: Int {
    if @machine.has_core(core) { @machine.running(core) == @running.get(core) }
  }
  claim every core: Int {
    every space: Space {
      if @machine.has_run(core, space) { @has_run.has((core, space)) }
    }
  }

pub fn Simulator.new(config: Config, large: BufferShape, huge: BufferShape) -> Simulator {
  Simulator { machine: Machine(config, large, huge) }
}

// Adds, changes or removes the mapping of this size around a page. The machine isn't told.
pub fn Simulator.set_mapping(edit self, space: Space, page: Page, size: PageSize, mapped: Frame?) {
  region = region_of(space, page, size)
  if @page_table.swap_remove(region) is some(frame) { @lingering.add(Entry { region, frame }) }
  if mapped is some(frame) { @page_table[region] = frame }
}

pub fn Simulator.switch_to(edit self, core: Int, space: Space) {
  if @machine.switch_to(core, space).work == :flush {
    @has_run.retain(((runner, _)) => runner != core)
  }

  @has_run.add((core, space))
  @running[core] = space
}

pub fn Simulator.go_idle(edit self, core: Int) {
  @machine.go_idle(core)
  @running.swap_remove(core)
}

pub fn Simulator.access_sized(edit self, core: Int, page: Page) -> SizedAccess {
  // Rules 1, 2 and 7: it gives what a walk of the running space's table gives. A hit may instead
  // give another mapping around this page that the table has, or that it had, if no unmapping of
  // any of that mapping's pages has been completed since.
  claim @running.get(core) is some(space)
    and if result is :hit(Mapping { frame, size }) {
      @may_use(space, page, size, frame)
    } else {
      result.mapping() == walk(@page_table, space, page)
    }

  @machine.access_sized(core, page, (space, wanted) => walk(@page_table, space, wanted))
}

pub fn Simulator.access(edit self, core: Int, page: Page) -> Access {
  // The same, with a walk that sees only the small mappings.
  claim @running.get(core) is some(space)
    and if result is :hit(frame) {
      any size: PageSize { @may_use(space, page, size, frame) }
    } else {
      result.frame() == @page_table.get(region_of(space, page, :small))
    }

  @machine.access(core, page, (space, wanted) => @page_table.get(region_of(space, wanted, :small)))
}

pub fn Simulator.unmap(edit self, space: Space, first: Page, count: Size, size: PageSize) {
  @machine.unmap(space, first, count, size)
  @open.push(Unmapping { space, first, count: count * size.pages })
}

pub fn Simulator.unmap_all(edit self, space: Space) {
  @machine.unmap_all(space)
  @open.push(Unmapping { space, first: 0, count: page_count })
}

pub fn Simulator.complete(edit self, core: Int, space: Space) -> Shootdown {
  // Rule 1: an old translation stops lingering if any one of its pages was unmapped.
  claim every unmapping in old @open {
    every entry in @lingering {
      not (unmapping.space == space and unmapping.meets(entry.region))
    }
  }

  // Rule 3: only a core that has run the space since its last full flush is interrupted.
  claim every sent in result.interrupts { (old @has_run).has((sent.to, space)) }

  // Rule 4: it's a busy core, and it's interrupted once.
  claim every at, sent in result.interrupts {
    @running.has(sent.to) and every earlier in 0..at { result.interrupts[earlier].to != sent.to }
  }

  spec before = @machine
  shootdown = @machine.complete(core, space)
  prove every used: Translation {
    every size: PageSize {
      every unmapping in @open {
        if @machine.can_use_as(used, size) and used.space == space {
          not unmapping.meets(region_of(space, used.page, size))
        }
      }
    }
  } by {
    // If they met, this would be a page of both.
    spec shared = max(unmapping.first, region_of(space, used.page, size).first)
    prove if unmapping.meets(region_of(space, used.page, size)) {
      size.joins(used.page, shared) and before.is_unmapping(space, shared)
    }
  }

  prove every runner: Int {
    every ran: Space {
      if @machine.has_run(runner, ran) {
        @has_run.has((runner, ran))
          and (@running.get(runner) == ran or not has_flush(shootdown, core, runner))
      }
    }
  }

  forget_unmapped(edit @lingering, @open, space)
  @open.retain(unmapping => unmapping.space != space)
  @has_run.retain(
    ((runner, ran)) => @running.get(runner) == ran or not did_flush(shootdown, core, runner)
  )
  shootdown
}

pub fn Simulator.retire(edit self, space: Space) -> List<Int> {
  // Rules 2 and 3: none of its old translations lingers, and no core counts as having run it.
  claim every entry in @lingering { entry.region.space != space }
  claim every core: Int { not @has_run.has((core, space)) }

  cores = @machine.retire(space)
  spec before = @lingering
  @lingering.retain(entry => entry.region.space != space)
  prove every entry: Entry {
    @lingering.has(entry) == (before.has(entry) and entry.region.space != space)
  }

  @has_run.retain(((_, ran)) => ran != space)
  cores
}

// Whether the space's mapping of this size around the page has this frame, or lingers with it.
spec fn Simulator.may_use(self, space: Space, page: Page, size: PageSize, frame: Frame) -> Bool {
  region = region_of(space, page, size)
  @page_table.get(region) == frame or @lingering.has(Entry { region, frame })
}

// The sizes are written out here, so that the claims don't depend on the package's arithmetic.
fn region_of(space: Space, page: Page, size: PageSize) -> Region {
  first = match size {
    :small => page
    :large => page - page % 512
    :huge => page - page % 262_144
  }

  Region { space, first, size }
}

// Finds the smallest mapping that has the page.
fn walk(page_table: Map<Region, Frame>, space: Space, page: Page) -> Mapping? {
  mapping_of(page_table, region_of(space, page, :small))
    else mapping_of(page_table, region_of(space, page, :large))
    else mapping_of(page_table, region_of(space, page, :huge))
}

fn mapping_of(page_table: Map<Region, Frame>, region: Region) -> Mapping? {
  Mapping { frame: try page_table.get(region), size: region.size }
}

fn forget_unmapped(edit lingering: Set<Entry>, open: [Unmapping], space: Space) {
  claim every entry: Entry {
    lingering.has(entry)
      == ((old lingering).has(entry)
        and (entry.region.space != space
          or every unmapping in open { not unmapping.meets(entry.region) }))
  }

  lingering.retain(
    entry => entry.region.space != space or not open.any(unmapping => unmapping.meets(entry.region))
  )
}

// Whether they share a page.
fn Unmapping.meets(self, region: Region) -> Bool {
  region.space == @space
    and max(@first, region.first) < min(@first + @count, region.first + region.size.pages)
}

fn did_flush(shootdown: Shootdown, from: Int, core: Int) -> Bool {
  claim result == has_flush(shootdown, from, core)

  (core == from and shootdown.local_work == :flush)
    or shootdown.interrupts.any(sent => sent.to == core and sent.work == :flush)
}

// Machine.complete speaks of the entries of each size. This shows what a caller can draw from that.
pub fn complete_for_any_size(edit machine: Machine, core: Int, space: Space) {
  // No core gains a translation, or can use one of a page that was unmapped.
  claim every used: Translation {
    if machine.can_use(used) {
      (old machine).can_use(used)
        and not (used.space == space and (old machine).is_unmapping(space, used.page))
    }
  }

  machine.complete(core, space)
}

// This is how README.md ends a process.
pub fn end_process(edit machine: Machine, core: Int, space: Space) -> Shootdown {
  // No batch is left open, and no core works, is interrupted or puts work off.
  claim machine.pending_work(space) == :nothing and result == Shootdown {}

  machine.retire(space)
  machine.complete(core, space)
}

pub data BusError {}

// The claim can't go on Machine.access, where it would forbid a caller's walk to allocate. This
// walk may also fail, so that the claims of Machine.access are proved for one that does.
pub fn access_in_place(
  edit machine: Machine,
  core: Int,
  page: Page,
  mapped: Frame?,
  is_broken: Bool,
) -> Access {
  // An access allocates and frees nothing, unless its walk does.
  claim never allocates
  claim never frees

  machine.access(core, page, (_, _) => if is_broken { fail BusError {} } else { mapped })
}

pub fn access_sized_in_place(
  edit machine: Machine,
  core: Int,
  page: Page,
  mapped: Mapping?,
  is_broken: Bool,
) -> SizedAccess {
  // Nor does one that loads or finds a larger entry.
  claim never allocates
  claim never frees

  machine.access_sized(core, page, (_, _) => if is_broken { fail BusError {} } else { mapped })
}
