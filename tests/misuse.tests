// A caller's mistake panics, and never gives a wrong answer.
import sim
import tasks
import tlb { Config, Machine, Space, page_count }

type Mistake = idle_access | no_such_core | past_the_last_page | uneven_sets | too_many_tags

fn make(mistake: Mistake, excess: Int) {
  var machine = Machine(Config { cores: 2 })
  machine.switch_to(0, Space(1))
  match mistake {
    :idle_access => _ = machine.access(excess, 7, (_, _) => 70)
    :no_such_core => _ = machine.complete(1 + excess, Space(1))
    :past_the_last_page => machine.unmap(Space(1), page_count - 1, 1 + excess)
    :uneven_sets => _ = Machine(Config { cores: 1, sets: 16 + excess })
    :too_many_tags => _ = Machine(Config { cores: 1, tags: 4095 + excess })
  }
}

test "a call works at its limit, and panics past it" {
  sim.allow_panics(1)
  mistake = each(Mistake.all)
  make(mistake, 0)
  expect tasks.isolated(() => make(mistake, 1)) fails tasks.StopReport { .. }
}

test "an idle core's access panics, even if its buffer has the page" {
  sim.allow_panics(1)
  ways = each(4, 100)
  expect tasks.isolated(() => {
    var machine = Machine(Config { cores: 1, ways })
    machine.switch_to(0, Space(1))
    _ = machine.access(0, 7, (_, _) => 70)
    machine.go_idle(0)
    _ = machine.access(0, 7, (_, _) => 70)
  }) fails tasks.StopReport { .. }
}
