// A tiny simulator. A database unmaps some pages while one core runs it, one has gone idle after
// running it, and one has only ever run a shell.
import tlb { Config, Frame, Machine, Page, Space }

const database = Space(1)
const shell = Space(2)

type Simulator { machine: Machine, page_table: Map<(Space, Page), Frame> = Map() }

fn Simulator.run(edit self, core: Int, space: Space) {
  switch = @machine.switch_to(core, space)
  Console.print("core {core} runs space {space}: tag {switch.tag}, generation {switch.generation}")
  if switch.work != :nothing { Console.print("  first: {switch.work}") }
}

fn Simulator.load(edit self, core: Int, page: Page) {
  access = @machine.access(core, page, (space, missed) => @page_table.get((space, missed)))
  Console.print("core {core} reads page {page}: {access}")
}

fn Simulator.unmap(edit self, core: Int, space: Space, pages: [Page]) {
  for page in pages {
    @page_table.swap_remove((space, page))  // The table has to change before the batch completes.
    @machine.unmap(space, page)
  }

  shootdown = @machine.complete(core, space)
  Console.print("core {core} unmaps pages {pages} of space {space}: {shootdown.local_work}")
  for sent in shootdown.interrupts { Console.print("  interrupts core {sent.to}: {sent.work}") }
  for idle in shootdown.deferred { Console.print("  lets core {idle} sleep") }
}

fn main() {
  config = Config { cores: 4, tags: 2, max_invalidations: 2 }
  var simulator = Simulator { machine: Machine(config) }
  for page in 0..8 { simulator.page_table[(database, page)] = Frame(100 + page) }
  for core in 0..3 {
    simulator.run(core, database)
    simulator.load(core, 1)
  }

  simulator.load(2, 1)
  simulator.machine.go_idle(2)
  simulator.run(3, shell)

  Console.print("\nA small batch is invalidated page by page.")
  simulator.unmap(0, database, [0, 1])
  simulator.load(1, 1)

  Console.print("\nThe idle core catches up as it wakes.")
  simulator.run(2, database)
  simulator.load(2, 1)

  Console.print("\nA large batch is flushed.")
  simulator.unmap(0, database, [2, 3, 4])

  Console.print("\nCore 1 recycles the database's tag, and is left alone from then on.")
  simulator.load(1, 7)
  simulator.run(1, shell)
  simulator.run(1, Space(3))
  simulator.load(1, 7)
  simulator.unmap(0, database, [7])
}
