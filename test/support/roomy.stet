// Sets up and tries a machine whose small buffer has a million places.
import tlb { Config, Machine, Page, Space }
import ./checks { insist }

pub const a = Space(1)
pub const b = Space(2)
pub const c = Space(3)

// README.md recommends this shape for a buffer that never fills.
pub fn roomy_machine(cores: Size = 1) -> Machine {
  Machine(Config { cores, sets: 65_536, ways: 16 })
}

// Accesses a small page, and loads it if it doesn't hit.
pub fn hits(edit machine: Machine, core: Int, page: Page) -> Bool {
  machine.access(core, page, (_, _) => 70) is :hit(_)
}

pub fn load(edit machine: Machine, core: Int, first: Page, count: Size) {
  for page in first..first + count {
    insist(not hits(edit machine, core, page), "a new page misses")
  }
}

pub fn insist_kept(edit machine: Machine, core: Int, first: Page, count: Size) {
  for page in first..first + count {
    insist(hits(edit machine, core, page), "a page that was kept hits")
  }
}

// A has tag 1 and is running. B has tag 2 and a million entries.
pub fn beside_a_large_process() -> Machine {
  var machine = roomy_machine()
  for space in [a, b] { machine.switch_to(0, space) }
  load(edit machine, 0, 0, 1_000_000)
  machine.switch_to(0, a)
  machine
}
