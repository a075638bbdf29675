// Models the translation buffers (TLBs) of a multiprocessor, for simulators.
//
// The simulator keeps the page tables, and tells a Machine of each task switch, access and
// unmapping. Cores are numbered from 0, and start out idle.

pub module

import ./src/addresses { Span }
import ./src/batch { Batch }
import ./src/config as configs
import ./src/core { Core }
import ./src/holders { Holders }
import ./src/reports

pub type Config = configs.Config
pub type Space = addresses.Space
pub type Page = addresses.Page
pub type Frame = addresses.Frame
pub type Tag = addresses.Tag
pub type Access = reports.Access
pub type Work = reports.Work
pub type Switch = reports.Switch
pub type Interrupt = reports.Interrupt
pub type Shootdown = reports.Shootdown
pub type Counts = reports.Counts

// The number of pages in an address space.
pub const page_count = addresses.page_count

pub type Machine {
  pub readonly config: Config,
  cores: List<Core>,
  holders: Holders = Holders(),
  batches: Map<Space, Batch> = Map(),  // The unmappings that haven't been completed.
}
  claim are_in_step(@cores, @holders)

spec fn are_in_step(cores: [Core], holders: Holders) -> Bool {
  every number, core in cores {
    core.number == number and core.is_valid() and core.is_listed_in(holders)
  }
}

pub fn Machine.new(config: Config) -> Machine {
  Machine { config, cores: List.filled_by(config.cores, number => Core(number, config)) }
}

// Has a core run an address space. If the space has no tag there and none is free, the core flushes
// its buffer and starts a new generation of tags. An idle core first does the work that it put off.
pub fn Machine.switch_to(edit self, core: Int, space: Space) -> ignorable Switch {
  require @has_core(core)

  @cores[core].switch_to(space, edit @holders)
}

// Makes a core idle until its next switch. It keeps its entries, and isn't interrupted.
pub fn Machine.go_idle(edit self, core: Int) {
  require @has_core(core)

  @cores[core].go_idle()
}

// Translates a page of the space that a core is running. The core mustn't be idle.
//
// Unless the buffer has the page, this calls walk, which looks in the simulator's page table and
// returns none if the page isn't mapped. If walk fails, so does the access, and nothing changes.
pub inline fn Machine.access<E>(
  edit self,
  core: Int,
  page: Page,
  walk: fn(Space, Page) -> Frame? fails E,
) -> Access fails E {
  require @has_core(core)

  @cores[core].access(page, walk)
}

// Adds pages to the space's batch, because their mappings are being removed or changed. Cores can
// go on using the old translations until the batch is completed.
pub fn Machine.unmap(edit self, space: Space, first: Page, count: Size = 1) {
  require first + count <= page_count

  @batches.get_or_insert(space, Batch(@config.max_invalidations)).add(space, Span { first, count })
}

// Unmaps every page, as when a process exits. Once that's completed, its Space can be reused.
pub fn Machine.unmap_all(edit self, space: Space) { @unmap(space, 0, page_count) }

// Has a core complete all of the space's unmappings, after which no core can use their old
// translations. Change the page table first, or the next walk will load them again.
pub simd fn Machine.complete(edit self, core: Int, space: Space) -> ignorable Shootdown {
  require @has_core(core)

  var shootdown = Shootdown {}
  batch = @batches.swap_remove(space) else return shootdown
  if batch.work == :nothing { return shootdown }

  targets = @holders.of(space)
  count = targets.count()
  var next = 0
  while targets.first_from(next) is some(holder) {
    invariant are_in_step(@cores, @holders)

    next = holder + 1
    edit target = @cores[holder]
    if target.running is none {
      target.put_off(batch)
      if shootdown.deferred.is_empty() { shootdown.deferred.reserve(count) }
      shootdown.deferred.push(holder)
    } else if holder == core {
      target.apply(batch, edit @holders)
      shootdown.local_work = batch.work
    } else {
      target.interrupt(batch, edit @holders)
      if shootdown.interrupts.is_empty() { shootdown.interrupts.reserve(count) }
      shootdown.interrupts.push(Interrupt { from: core, to: holder, space, work: batch.work })
    }
  }

  shootdown
}

pub fn Machine.has_core(self, core: Int) -> Bool { 0 <= core < @cores.size }

// Returns the space that a core is running, or none if it's idle.
pub fn Machine.running(self, core: Int) -> Space? {
  require @has_core(core)

  @cores[core].running
}

pub fn Machine.counts(self, core: Int) -> Counts {
  require @has_core(core)

  @cores[core].counts()
}
