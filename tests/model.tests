// Compares a Machine with a plain version, whose buffers are lists and whose entries have no tags.
import tlb { Access, Config, Counts, Frame, Interrupt, Machine, Shootdown, Space, Switch, Work }
import ./steps { Shape, Step, cores, long_run }

data Entry { space: Space, page: Int, frame: Frame }
data Unmapping { space: Space, first: Int, count: Int }

data PlainCore {
  config: Config,
  running: Space? = none,
  has_run: List<Space> = [],  // Since the last flush.
  entries: List<Entry> = [],  // The least recently used is first.
  backlog: List<Unmapping> = [],
  counts: Counts = Counts {},
}

data PlainMachine { cores: List<PlainCore>, open: List<Unmapping> = [] }

fn PlainCore.access(edit self, space: Space, page: Int, mapped: Frame?) -> Access {
  if @entries.find_where(entry => entry.space == space and entry.page == page) is some(at) {
    found = @entries.remove(at)
    @entries.push(found)
    @counts.hits += 1
    return :hit(found.frame)
  }

  frame = mapped else {
    @counts.faults += 1
    return :fault
  }

  rivals = @entries.filter(entry => entry.page % @config.sets == page % @config.sets)
  if rivals.size == @config.ways { @entries.retain(entry => entry != rivals[0]) }
  @entries.push(Entry { space, page, frame })
  @counts.misses += 1
  :miss(frame)
}

fn PlainCore.flush(edit self) -> Work {
  @entries.clear()
  @has_run.retain(space => space == @running)
  @counts.flushes += 1
  :flush
}

fn PlainCore.forget(edit self, unmappings: [Unmapping]) -> Work {
  total = unmappings.sum(gone => gone.count)
  if total == 0 { return :nothing }
  if total > @config.max_invalidations { return @flush() }
  for gone in unmappings {
    for page in gone.first..gone.first + gone.count {
      @entries.retain(entry => entry.space != gone.space or entry.page != page)
    }
  }

  @counts.invalidations += total
  :invalidate(total)
}

fn PlainCore.switch_to(edit self, space: Space) -> Switch {
  @running = space
  @has_run.push_unique(space)
  backlog = replace(edit @backlog, [])
  work = if @has_run.size > @config.tags { @flush() } else { @forget(backlog) }
  position = @has_run.find(space) else panic("a flush keeps the running space")
  Switch { tag: position + 1, generation: @counts.flushes, work }
}

fn PlainMachine.complete(edit self, from: Int, space: Space) -> Shootdown {
  batch = @open.filter(gone => gone.space == space and gone.count > 0)
  @open.retain(gone => gone.space != space)
  var shootdown = Shootdown {}
  for to in 0..@cores.size {
    edit core = @cores[to]
    if batch.is_empty() or not core.has_run.has(space) { continue }
    if core.running is none {
      core.backlog.extend(batch)
      core.counts.deferrals += 1
      shootdown.deferred.push(to)
    } else if to == from {
      shootdown.local_work = core.forget(batch)
    } else {
      core.counts.interrupts_received += 1
      shootdown.interrupts.push(Interrupt { from, to, space, work: core.forget(batch) })
    }
  }

  shootdown
}

fn compare(config: Config, run: [Step]) {
  var machine = Machine(config)
  var plain = PlainMachine { cores: List.filled(cores, PlainCore { config }) }
  for time, step in run {
    match step {
      :switch_to(core, space) => {
        expect machine.switch_to(core, Space(space)) == plain.cores[core].switch_to(Space(space))
      }
      :go_idle(core) => {
        machine.go_idle(core)
        plain.cores[core].running = none
      }
      :access(core, page) => if plain.cores[core].running is some(space) {
        mapped = if time % 7 == 6 { none } else { some(u64(time)) }
        expected = plain.cores[core].access(space, page, mapped)
        expect machine.access(core, page, (_, _) => mapped) == expected
      }
      :unmap(space, first, count) => {
        machine.unmap(Space(space), first, count)
        plain.open.push(Unmapping { space: Space(space), first, count })
      }
      :unmap_all(space) => {
        machine.unmap_all(Space(space))
        plain.open.push(Unmapping { space: Space(space), first: 0, count: 1000 })
      }
      :complete(core, space) => {
        expect machine.complete(core, Space(space)) == plain.complete(core, Space(space))
      }
    }

    for number, core in plain.cores {
      expect machine.counts(number) == core.counts and machine.running(number) == core.running
    }
  }
}

test "it agrees with the plain version" (shape: Shape, run: List<Step>) {
  compare(shape.config(), run)
}

test "it agrees with the plain version over a long run" (shape: Shape, seed: u64) {
  compare(shape.config(), long_run(seed))
}
