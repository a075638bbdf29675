// Runs the package at sizes that are too slow for an ordinary test.
import tlb { Config, Frame, Machine, Space, page_count }

fn insist(holds: Bool, rule: Str) {
  if not holds { panic("broken: {rule}") }
}

fn many_cores() {
  cores = 16_384
  var machine = Machine(Config { cores })
  for core in 0..cores {
    machine.switch_to(core, Space(1))
    _ = machine.access(core, 7, (_, _) => 70)
    if core % 2 == 1 { machine.go_idle(core) }
  }

  machine.unmap(Space(1), 7)
  shootdown = machine.complete(0, Space(1))
  insist(shootdown.interrupts.size == cores / 2 - 1, "only the other busy cores are interrupted")
  for core in 0..cores {
    machine.switch_to(core, Space(1))
    insist(machine.access(core, 7, (_, _) => none) == :fault, "the old translation is gone")
  }
}

fn many_spaces() {
  var machine = Machine(Config { cores: 1, sets: 4096, ways: 2, tags: 4095 })
  for space in 0..2_000_000 {
    tag = machine.switch_to(0, Space(space)).tag

    // Each of a tag's owners reads the same page, which nothing else evicts.
    insist(machine.access(0, tag, (_, _) => 70) == :miss(70), "a recycled tag starts empty")
    machine.unmap(Space(space), 0)
    machine.complete(0, Space(space))
  }
}

fn large_buffer_and_batch() {
  size = 1 << 20
  var machine = Machine(Config { cores: 1, sets: size / 4, ways: 4, max_invalidations: size })
  machine.switch_to(0, Space(1))
  for page in page_count - size..page_count {
    _ = machine.access(0, page, (_, _) => Frame(page))
    if page % 2 == 1 { machine.unmap(Space(1), page) }
  }

  machine.go_idle(0)
  machine.complete(0, Space(1))
  machine.switch_to(0, Space(1))
  for page in page_count - size..page_count {
    is_gone = machine.access(0, page, (_, _) => none) == :fault
    insist(is_gone == (page % 2 == 1), "exactly the unmapped pages are gone")
  }
}

fn main() {
  many_cores()
  many_spaces()
  large_buffer_and_batch()
}
