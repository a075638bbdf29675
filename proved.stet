// This file is only here for its proofs, which use a Machine as a simulator would. It has no
// "pub module" line, so the package's users can't import it.
import ./tlb {
  Access, Config, Frame, Machine, Page, Shootdown, Space, Translation, has_flush, has_interrupt,
  page_count,
}

pub data Mapping { space: Space, page: Page, frame: Frame }
data Unmapping { space: Space, first: Page, count: Size }

// A simulator with a page table, which may make any calls in any order. It keeps its own records,
// from nothing but the calls that it made and what they reported. Its methods' claims are rules 1
// to 4 in NOTES.md, in terms of those records. Its own claims say why they hold after every run.
pub type Simulator {
  machine: Machine,
  page_table: Map<(Space, Page), Frame> = Map(),
  open: List<Unmapping> = [],          // The unmappings that haven't been completed.
  lingering: Set<Mapping> = Set(),     // Gone from the table, with no unmapping completed since.
  running: Map<Int, Space> = Map(),    // The busy cores.
  has_run: Set<(Int, Space)> = Set(),  // Since each core's last reported flush.
}
  claim every used: Translation {
    if @machine.can_use(used) {
      @page_table.get((used.space, used.page)) == used.frame
        or @lingering.has(Mapping { space: used.space, page: used.page, frame: used.frame })
    }
  }
  claim every unmapping in @open {
    every page in unmapping.first..unmapping.first + unmapping.count {
      @machine.is_unmapping(unmapping.space, page)
    }
  }
  claim every core: Int {
    if @machine.has_core(core) { @machine.running(core) == @running.get(core) }
  }
  claim every core: Int {
    every space: Space {
      if @machine.has_run(core, space) { @has_run.has((core, space)) }
    }
  }

pub fn Simulator.new(config: Config) -> Simulator { Simulator { machine: Machine(config) } }

// Maps a page, changes its mapping or removes it. The machine isn't told.
pub fn Simulator.set_mapping(edit self, space: Space, page: Page, mapped: Frame?) {
  if @page_table.swap_remove((space, page)) is some(frame) {
    @lingering.add(Mapping { space, page, frame })
  }

  if mapped is some(frame) { @page_table[(space, page)] = frame }
}

pub fn Simulator.switch_to(edit self, core: Int, space: Space) {
  if @machine.switch_to(core, space).work == :flush {
    @has_run.retain(((runner, _)) => runner != core)
  }

  @has_run.add((core, space))
  @running[core] = space
}

pub fn Simulator.go_idle(edit self, core: Int) {
  @machine.go_idle(core)
  @running.swap_remove(core)
}

pub fn Simulator.access(edit self, core: Int, page: Page) -> Access {
  // Rules 1 and 2: it gives what the running space's table has, or else what that table had for
  // this page, if no unmapping of it has been completed since.
  claim @running.get(core) is some(space)
    and (result.frame() == @page_table.get((space, page))
      or (result is :hit(frame) and @lingering.has(Mapping { space, page, frame })))

  @machine.access(core, page, (space, wanted) => @page_table.get((space, wanted)))
}

pub fn Simulator.unmap(edit self, space: Space, first: Page, count: Size) {
  @machine.unmap(space, first, count)
  @open.push(Unmapping { space, first, count })
}

pub fn Simulator.unmap_all(edit self, space: Space) {
  @machine.unmap_all(space)
  @open.push(Unmapping { space, first: 0, count: page_count })
}

pub fn Simulator.complete(edit self, core: Int, space: Space) -> Shootdown {
  // Rule 1: an unmapped page's old translations stop lingering.
  claim every unmapping in old @open {
    every mapping in @lingering { not (unmapping.space == space and unmapping.covers(mapping)) }
  }

  // Rule 3: only a core that has run the space since its last full flush is interrupted.
  claim every sent in result.interrupts { (old @has_run).has((sent.to, space)) }

  // Rule 4: it's a busy core, and it's interrupted once.
  claim every at, sent in result.interrupts {
    @running.has(sent.to) and every earlier in 0..at { result.interrupts[earlier].to != sent.to }
  }

  shootdown = @machine.complete(core, space)
  prove every runner: Int {
    every ran: Space {
      if @machine.has_run(runner, ran) {
        @has_run.has((runner, ran))
          and (@running.get(runner) == ran or not has_flush(shootdown, core, runner))
      }
    }
  }

  @lingering.retain(
    mapping => mapping.space != space or not @open.any(unmapping => unmapping.covers(mapping))
  )
  @open.retain(unmapping => unmapping.space != space)
  @has_run.retain(
    ((runner, ran)) => @running.get(runner) == ran or not did_flush(shootdown, core, runner)
  )
  shootdown
}

fn Unmapping.covers(self, mapping: Mapping) -> Bool {
  mapping.space == @space and @first <= mapping.page < @first + @count
}

fn did_flush(shootdown: Shootdown, from: Int, core: Int) -> Bool {
  claim result == has_flush(shootdown, from, core)

  (core == from and shootdown.local_work == :flush)
    or shootdown.interrupts.any(sent => sent.to == core and sent.work == :flush)
}

pub data BusError {}

// The claim can't go on Machine.access, where it would forbid a caller's walk to allocate. This
// walk may also fail, so that the claims of Machine.access are proved for one that does.
pub fn access_in_place(
  edit machine: Machine,
  core: Int,
  page: Page,
  mapped: Frame?,
  is_broken: Bool,
) -> Access {
  // An access allocates and frees nothing, unless its walk does.
  claim never allocates
  claim never frees

  machine.access(core, page, (_, _) => if is_broken { fail BusError {} } else { mapped })
}
