// Models the translation buffers (TLBs) of a multiprocessor, for simulators.
//
// The simulator keeps the page tables, and tells a Machine of each task switch, access and
// unmapping. Cores are numbered from 0, and start out idle.

pub module

import ./src/addresses
import ./src/config as configs
import ./src/core as cores { Core }
import ./src/reports

pub type Config = configs.Config
pub type Space = addresses.Space
pub type Page = addresses.Page
pub type Frame = addresses.Frame
pub type Tag = addresses.Tag
pub type Access = reports.Access
pub type Work = reports.Work
pub type Switch = reports.Switch
pub type Counts = reports.Counts

pub type Machine { cores: List<Core> }

pub fn Machine.new(config: Config) -> Machine {
  Machine { cores: List.filled_by(config.cores, _ => Core(config)) }
}

// Has a core run an address space. If the space has no tag there and none is free, the core flushes
// its buffer and starts a new generation of tags.
pub fn Machine.switch_to(edit self, core: Int, space: Space) -> ignorable Switch {
  require @has_core(core)

  @cores[core].switch_to(space)
}

// Makes a core idle until its next switch. It keeps its entries.
pub fn Machine.go_idle(edit self, core: Int) {
  require @has_core(core)

  @cores[core].go_idle()
}

// Translates a page of the space that a core is running. The core mustn't be idle.
//
// Unless the buffer has the page, this calls walk, which looks in the simulator's page table and
// returns none if the page isn't mapped. If walk fails, so does the access, and nothing changes.
pub inline fn Machine.access<E>(
  edit self,
  core: Int,
  page: Page,
  walk: fn(Space, Page) -> Frame? fails E,
) -> Access fails E {
  require @has_core(core)

  @cores[core].access(page, walk)
}

pub fn Machine.has_core(self, core: Int) -> Bool { 0 <= core < @cores.size }

// Returns the space that a core is running, or none if it's idle.
pub fn Machine.running(self, core: Int) -> Space? {
  require @has_core(core)

  @cores[core].running()
}

pub fn Machine.counts(self, core: Int) -> Counts {
  require @has_core(core)

  @cores[core].counts
}
