// A caller's mistake panics, and never gives a wrong answer.
import sim
import tasks
import tlb { BufferShape, Config, Machine, Mapping, PageSize, Space, page_count }

type Mistake =
  | idle_access
  | retiring_a_running_space
  | no_such_core
  | past_the_last_page
  | past_the_last_large_page
  | past_the_last_huge_page
  | misaligned_large_page
  | misaligned_huge_page
  | misaligned_empty_run
  | uneven_sets
  | uneven_large_sets
  | uneven_huge_sets
  | no_large_ways
  | no_huge_ways
  | too_many_tags

fn make(mistake: Mistake, excess: Int) {
  var machine = Machine(Config { cores: 2 })
  machine.switch_to(0, Space(1))
  match mistake {
    :idle_access => _ = machine.access(excess, 7, (_, _) => 70)
    :retiring_a_running_space => _ = machine.retire(Space(excess))
    :no_such_core => _ = machine.complete(1 + excess, Space(1))
    :past_the_last_page => machine.unmap(Space(1), page_count - 1, 1 + excess)
    :past_the_last_large_page => machine.unmap(Space(1), page_count - 512, 1 + excess, :large)
    :past_the_last_huge_page => machine.unmap(Space(1), page_count - 262_144, 1 + excess, :huge)
    :misaligned_large_page => machine.unmap(Space(1), 512 + excess, size: :large)
    :misaligned_huge_page => machine.unmap(Space(1), 512 * excess, size: :huge)
    :misaligned_empty_run => machine.unmap(Space(1), excess, 0, :large)
    :uneven_sets => _ = Machine(Config { cores: 1, sets: 16 + excess })
    :uneven_large_sets =>
      _ = Machine(machine.config, large: BufferShape { sets: 2 + excess, ways: 4 })
    :uneven_huge_sets =>
      _ = Machine(machine.config, huge: BufferShape { sets: 2 + excess, ways: 4 })
    :no_large_ways => _ = Machine(machine.config, large: BufferShape { sets: 8, ways: 1 - excess })
    :no_huge_ways => _ = Machine(machine.config, huge: BufferShape { sets: 1, ways: 1 - excess })
    :too_many_tags => _ = Machine(Config { cores: 1, tags: 4095 + excess })
  }
}

test "a call works at its limit, and panics past it" {
  sim.allow_panics(1)
  mistake = each(Mistake.all)
  make(mistake, 0)
  expect tasks.isolated(() => make(mistake, 1)) fails tasks.StopReport { .. }
}

test "an idle core's access panics, even if its buffer has the page" {
  sim.allow_panics(1)
  ways = each(4, 100)
  mapping = Mapping { frame: 70, size: each(PageSize.all) }
  expect tasks.isolated(() => {
    var machine = Machine(Config { cores: 1, ways })
    machine.switch_to(0, Space(1))
    _ = machine.access_sized(0, 7, (_, _) => mapping)
    machine.go_idle(0)
    _ = machine.access(0, 7, (_, _) => 70)
  }) fails tasks.StopReport { .. }
}
