const editor = Space(1)
const shell = Space(2)
const browser = Space(3)

// Accesses a page, which the page table now maps to this frame.
fn Machine.touch(edit self, core: Int, page: Page, frame: Frame?) -> Access {
  @access(core, page, (_, _) => frame)
}

test "a miss walks the page table, and a hit doesn't" {
  var machine = Machine(Config { cores: 1 })
  machine.switch_to(0, shell)
  expect machine.access(0, 7, (space, page) => u64(space) * 100 + u64(page)) == :miss(207)
  expect machine.touch(0, 7, none) == :hit(207)
  expect machine.touch(0, 7, none).frame() == 207
  expect machine.counts(0) == Counts { hits: 2, misses: 1 }
}

test "a fault isn't remembered" {
  var machine = Machine(Config { cores: 1 })
  machine.switch_to(0, editor)
  expect machine.touch(0, 7, none).frame() is none
  expect machine.touch(0, 7, 70) == :miss(70)
  expect machine.counts(0) == Counts { faults: 1, misses: 1 }
}

data BusError {}

test "a walk's failure passes through, and changes nothing" {
  var machine = Machine(Config { cores: 1 })
  machine.switch_to(0, editor)
  before = machine
  expect machine.access(0, 7, (_, _) => fail BusError {}) fails BusError {}
  expect machine == before
}

test "each core has a buffer of its own" {
  var machine = Machine(Config { cores: 2 })
  for core in 0..2 {
    machine.switch_to(core, editor)
    expect machine.touch(core, 7, 70) == :miss(70)
  }
}

test "entries outlast switches and idleness" {
  var machine = Machine(Config { cores: 1, tags: 2 })
  machine.switch_to(0, editor)
  expect machine.touch(0, 7, 70) == :miss(70)
  expect machine.switch_to(0, shell) == Switch { tag: 2, generation: 0, work: :nothing }
  expect machine.touch(0, 7, 71) == :miss(71)
  machine.go_idle(0)
  expect machine.running(0) is none
  expect machine.switch_to(0, editor) == Switch { tag: 1, generation: 0, work: :nothing }
  expect machine.running(0) == editor
  expect machine.touch(0, 7, none) == :hit(70)
}

test "a recycled tag doesn't expose its previous owner's entries" {
  tags = each(1, 2, 4095)
  var machine = Machine(Config { cores: 1, tags })
  machine.switch_to(0, editor)
  expect machine.touch(0, 7, 70) == :miss(70)
  for tag in 2..=tags { expect machine.switch_to(0, Space(100 + tag)).tag == tag }
  expect machine.switch_to(0, browser) == Switch { tag: 1, generation: 1, work: :flush }
  expect machine.touch(0, 7, 72) == :miss(72)

  // Nor does the previous owner see the new one's.
  machine.switch_to(0, editor)
  expect machine.touch(0, 7, 70) == :miss(70)
}
