// Models the translation buffers (TLBs) of a multiprocessor, for simulators.
//
// The simulator keeps the page tables, and tells a Machine of each task switch, access and
// unmapping. Cores are numbered from 0, and start out idle.

pub module

import ./src/addresses { Run }
import ./src/batch { Batch }
import ./src/config as configs
import ./src/core { Core, are_in_step }
import ./src/holders { Holders, is_ascending }
import ./src/reports
import ./src/shootdown { shoot_down }

pub type Config = configs.Config
pub type BufferShape = configs.BufferShape
pub type Space = addresses.Space
pub type Page = addresses.Page
pub type PageSize = addresses.PageSize
pub type Frame = addresses.Frame
pub type Mapping = addresses.Mapping
pub type Tag = addresses.Tag
pub type Access = reports.Access
pub type SizedAccess = reports.SizedAccess
pub type Work = reports.Work
pub type Switch = reports.Switch
pub type Interrupt = reports.Interrupt
pub type Shootdown = reports.Shootdown
pub type Counts = reports.Counts
pub type SizeCounts = reports.SizeCounts

// The number of pages in an address space.
pub const page_count = addresses.page_count

pub type Machine {
  pub readonly config: Config,
  cores: List<Core>,
  holders: Holders = Holders(),
  batches: Map<Space, Batch> = Map(),  // The unmappings that haven't been completed.
}
  claim are_in_step(@cores, @holders)
  claim every core in @cores { core.last_tag == @config.tags }
  claim every _, batch in @batches { batch.limit == @config.max_invalidations }
  claim every method { @config == old @config and @cores.size == old @cores.size }
  // Nothing but `complete` interrupts a core.
  claim every method except [complete] {
    every core in 0..@cores.size { @interrupts_to(core) == (old self).interrupts_to(core) }
  }

// Each core gets three buffers. The Config shapes the one for small entries.
pub fn Machine.new(
  config: Config,
  large: BufferShape = BufferShape { sets: 8, ways: 4 },
  huge: BufferShape = BufferShape { sets: 1, ways: 4 },
) -> Machine {
  claim result.config == config and every space: Space { result.pending_work(space) == :nothing }
  claim every core: Int { result.has_core(core) == (0 <= core < config.cores) }
  claim every core in 0..config.cores {
    result.running(core) is none and result.interrupts_to(core) == 0
  }

  claim every core: Int {
    every space: Space { not result.has_run(core, space) }
  }

  claim every translation: Translation { not result.can_use(translation) }

  Machine {
    config,
    cores: List.filled_by(config.cores, number => Core(number, config, large, huge)),
  }
}

// Has a core run an address space. If the space has no tag there and none is free, the core flushes
// its buffers and starts a new generation of tags. An idle core first does the work that it put
// off.
pub fn Machine.switch_to(edit self, core: Int, space: Space) -> ignorable Switch {
  require @has_core(core)
  claim @running(core) == space and @differs_only_at(core, old self)

  // It brings nothing back, whether the tag is recycled or the core slept through an unmapping.
  claim @has_no_more_than(old self)
  claim every other: Space {
    @has_run(core, other)
      == (other == space or ((old self).has_run(core, other) and result.work != :flush))
  }

  // It flushes for want of a tag only when none is free.
  claim if result.work == :flush and not (old self).has_put_off_a_flush(core) {
    not (old self).has_run(core, space)
      and every tag in 1..=@config.tags { not (old self).is_free(core, tag) }
  }

  // Without a flush, a space keeps its tag, and a newcomer gets the lowest free one.
  claim @tag_for(core, space) == result.tag
  claim if result.work != :flush and (old self).has_run(core, space) {
    (old self).tag_for(core, space) == result.tag
  }

  claim if result.work != :flush and not (old self).has_run(core, space) {
    result.tag <= @config.tags
      and (old self).is_free(core, result.tag)
      and every tag in 1..result.tag { not (old self).is_free(core, tag) }
  }

  @cores[core].switch_to(space, edit @holders)
}

// Makes a core idle until its next switch. It keeps its entries, and isn't interrupted.
pub fn Machine.go_idle(edit self, core: Int) {
  require @has_core(core)
  claim @running(core) is none and @differs_only_at(core, old self) and @has_no_more_than(old self)
  claim every space: Space { @has_run(core, space) == (old self).has_run(core, space) }

  @cores[core].go_idle()
}

// Translates a page of the space that a core is running. The core mustn't be idle.
//
// Unless a buffer has the page, this calls walk, which looks in the simulator's page table and
// returns none if the page isn't mapped. If walk fails, so does the access, and nothing changes.
pub inline fn Machine.access_sized<E>(
  edit self,
  core: Int,
  page: Page,
  walk: fn(Space, Page) -> Mapping? fails E,
) -> SizedAccess fails E {
  require @has_core(core)
  claim @running(core) == (old self).running(core) and @differs_only_at(core, old self)
  claim every space: Space { @has_run(core, space) == (old self).has_run(core, space) }

  // It hits exactly when the core can use a translation of this page of the running space, and then
  // the smallest answers.
  claim if succeeds {
    @running(core) is some(space) and match result {
      :hit(Mapping { frame, size }) => {
        (old self).can_use_as(Translation { core, space, page, frame }, size)
          and every rival: Mapping {
            if (old self).can_use_as(
              Translation { core, space, page, frame: rival.frame },
              rival.size,
            ) {
              rival.size.pages >= size.pages
            }
          }
      }
      :miss(_) | :fault => every frame: Frame {
        not (old self).can_use(Translation { core, space, page, frame })
      }
    }
  } else {
    identical(self, old self)
  }

  // A miss loads its own mapping, for that mapping's pages alone, and nothing else is ever loaded.
  claim if succeeds and result is :miss(Mapping { frame, size }) and @running(core) is some(space) {
    every other: Page {
      if size.joins(page, other) {
        @can_use_as(Translation { core, space, page: other, frame }, size)
      }
    }
  }

  claim every loaded: Translation {
    every size: PageSize {
      if succeeds and @can_use_as(loaded, size) and not (old self).can_use_as(loaded, size) {
        loaded.core == core
          and @running(core) == loaded.space
          and size.joins(page, loaded.page)
          and result == :miss(Mapping { frame: loaded.frame, size })
      }
    }
  }

  @cores[core].access(page, walk)
}

// The same, for a walk that finds only small mappings. It still hits on an entry of any size.
pub inline fn Machine.access<E>(
  edit self,
  core: Int,
  page: Page,
  walk: fn(Space, Page) -> Frame? fails E,
) -> Access fails E {
  require @has_core(core)
  claim @running(core) == (old self).running(core) and @differs_only_at(core, old self)
  claim every space: Space { @has_run(core, space) == (old self).has_run(core, space) }

  // It hits exactly when the core can use a translation of this page of the running space.
  claim if succeeds {
    @running(core) is some(space) and match result {
      :hit(frame) => (old self).can_use(Translation { core, space, page, frame })
      :miss(_) | :fault => every frame: Frame {
        not (old self).can_use(Translation { core, space, page, frame })
      }
    }
  } else {
    identical(self, old self)
  }

  // A miss loads its own translation, and nothing else is ever loaded.
  claim if succeeds and result is :miss(frame) and @running(core) is some(space) {
    @can_use(Translation { core, space, page, frame })
  }

  claim every loaded: Translation {
    if succeeds and @can_use(loaded) and not (old self).can_use(loaded) {
      loaded.core == core
        and @running(core) == loaded.space
        and loaded.page == page
        and result == :miss(loaded.frame)
    }
  }

  spec before = self
  access = @access_sized(core, page, (space, wanted) => {
    walk(space, wanted).map(frame => Mapping { frame, size: :small })
  })

  // A caller's proofs check these claims again for each walk. These steps keep that quick.
  prove if access is :miss(mapping) and @running(core) is some(space) {
    mapping.size == :small
      and @can_use_as(Translation { core, space, page, frame: mapping.frame }, :small)
  }

  // Whatever a hit's size, it's one of can_use's three.
  prove if access is :hit(mapping) and @running(core) is some(space) {
    before.can_use(Translation { core, space, page, frame: mapping.frame })
  } by {
    cases (access.mapping()?.size else :small)
  }

  match access {
    :hit(mapping) => :hit(mapping.frame)
    :miss(mapping) => :miss(mapping.frame)
    :fault => :fault
  }
}

// Adds count mappings of this size to the space's batch, because they're being removed or changed.
// Cores can go on using the old translations until the batch is completed, which drops every entry
// of any size that shares a page with them.
pub fn Machine.unmap(
  edit self,
  space: Space,
  first: Page,
  count: Size = 1,
  size: PageSize = :small,
) {
  spec end = first + count * size.pages

  require first % size.pages == 0, first + count * size.pages <= page_count
  claim identical(@cores, old @cores) and @has_every_unmapping_of(old self)
  claim every page in first..end { @is_unmapping(space, page) }

  // A batch counts the mappings that it's given, and becomes a flush exactly when they pass the
  // limit.
  claim has_grown_by(count, (old self).pending_work(space), @pending_work(space), @config)
  claim every other: Space {
    other == space or @pending_work(other) == (old self).pending_work(other)
  }

  // Until then, it has no page that it wasn't given.
  claim every other: Space {
    every page: Int {
      if @is_unmapping(other, page) and not (old self).is_unmapping(other, page) {
        other == space and (first <= page < end or @pending_work(space) == :flush)
      }
    }
  }

  @batches.get_or_insert(space, Batch(@config.max_invalidations))
    .add(space, Run { first, count, size })
}

// Unmaps every page. Once that's completed, its Space can be reused. An exit needs only retire.
pub fn Machine.unmap_all(edit self, space: Space) {
  claim identical(@cores, old @cores) and @has_every_unmapping_of(old self)
  claim every page: Page { @is_unmapping(space, page) }
  claim every other: Space {
    @pending_work(other) == if other == space { :flush } else { (old self).pending_work(other) }
  }

  @unmap(space, 0, page_count)
}

// Has a core complete all of the space's unmappings, after which no core can use their old
// translations. Change the page table first, or the next walk will load them again.
pub simd fn Machine.complete(edit self, core: Int, space: Space) -> ignorable Shootdown {
  spec work = (old self).pending_work(space)

  require @has_core(core)

  // No core can use an entry that has an unmapped page, for any of its pages, even if it's idle.
  claim every used: Translation {
    every size: PageSize {
      if @can_use_as(used, size) {
        (old self).can_use_as(used, size) and every page: Page {
          not (used.space == space
            and size.joins(used.page, page)
            and (old self).is_unmapping(space, page))
        }
      }
    }
  }

  // This space's batch is closed, and other spaces' batches stay open as they were.
  claim every other: Space {
    @pending_work(other) == if other == space { :nothing } else { (old self).pending_work(other) }
  }

  claim every other: Space {
    every page: Int {
      @is_unmapping(other, page) == (other != space and (old self).is_unmapping(other, page))
    }
  }

  // An empty batch disturbs nobody. Nor does that of a space that no core has run, such as one that
  // has just been retired.
  claim if work == :nothing
      or every other in 0..@cores.size { not (old self).has_run(other, space) } {
    result == Shootdown {} and identical(@cores, old @cores)
  }

  // The work that's reported is the batch's.
  claim result.local_work == :nothing or result.local_work == work
  claim every sent in result.interrupts {
    sent == Interrupt { from: core, to: sent.to, space, work }
  }

  // Only another core that's busy and has run the space is interrupted, and only once.
  claim every sent in result.interrupts {
    sent.to != core and (old self).is_busy(sent.to) and (old self).has_run(sent.to, space)
  }

  claim is_ascending(result.interrupts.map(sent => sent.to))

  // The report agrees with the counts, and no busy core is disturbed without being reported.
  claim every other in 0..@cores.size {
    @interrupts_to(other)
      == (old self).interrupts_to(other) + if has_interrupt(result, other) { 1 } else { 0 }
  }

  claim every other in 0..@cores.size {
    if other != core and (old self).is_busy(other) and not has_interrupt(result, other) {
      identical(@cores[other], (old @cores)[other])
    }
  }

  // Each core goes on as it was, and forgets what it has run exactly when a flush is reported.
  claim every other: Int {
    if @has_core(other) { @running(other) == (old self).running(other) }
  }

  claim every other: Int {
    every ran: Space {
      @has_run(other, ran)
        == ((old self).has_run(other, ran)
          and (not has_flush(result, core, other) or @running(other) == ran))
    }
  }

  batch = @batches.swap_remove(space) else return Shootdown {}
  if batch.work == :nothing { return Shootdown {} }

  // This function is simd so that the loop, which is inlined here, can call Buffer.invalidate for
  // each core without testing the host's processor again.
  shootdown = shoot_down(edit @cores, edit @holders, core, space, batch)

  prove every used: Translation {
    every size: PageSize {
      if @can_use_as(used, size) and used.space == space { not batch.drops(space, size, used.page) }
    }
  }

  shootdown
}

// Ends a space that no core is running, as when a process exits. It needs no unmapping first, and
// its number can be reused at once. Every core that has a tag for it gives that back, without being
// interrupted, woken or flushed. Returns those cores, in order.
//
// An open batch stays open and keeps its memory. Completing it straight after disturbs no core.
pub fn Machine.retire(edit self, space: Space) -> ignorable List<Int> {
  claim is_ascending(result)
  claim every core: Int { result.has(core) == (old self).has_run(core, space) }

  // The space loses every tag and entry, and no other space loses any.
  claim every core in 0..@cores.size {
    every other: Space {
      @tag_for(core, other) == if other == space { none } else { (old self).tag_for(core, other) }
    }
  }

  claim every used: Translation {
    every size: PageSize {
      @can_use_as(used, size) == (used.space != space and (old self).can_use_as(used, size))
    }
  }

  // No core was running it, and none is woken. Open batches stay open.
  claim every core in 0..@cores.size {
    @running(core) == (old self).running(core) and @running(core) != space
  }

  claim identical(@batches, old @batches)

  // No core is interrupted or flushed, or does any other work that's counted.
  claim every core in 0..@cores.size { @counts(core) == (old self).counts(core) }

  cores = @holders.of(space).list()
  if cores.any(core => @cores[core].running == space) { panic("a running space can't be retired") }
  for at, core in cores {
    invariant are_in_step(@cores, @holders) and @cores.size == old @cores.size
    invariant every other, now in @cores {
      if cores[..at].has(other) {
        now.has_retired(space, (old @cores)[other])
      } else {
        identical(now, (old @cores)[other])
      }
    }

    @cores[core].retire(space, edit @holders)
  }

  cores
}

pub fn Machine.has_core(self, core: Int) -> Bool { 0 <= core < @cores.size }

// Returns the space that a core is running, or none if it's idle.
pub fn Machine.running(self, core: Int) -> Space? {
  require @has_core(core)

  @cores[core].running
}

pub fn Machine.counts(self, core: Int) -> Counts {
  require @has_core(core)
  claim result.interrupts_received == @interrupts_to(core)

  @cores[core].counts()
}

pub fn Machine.counts_for(self, core: Int, size: PageSize) -> SizeCounts {
  require @has_core(core)

  @cores[core].counts_for(size)
}

// The claims above are written in terms of these definitions, which are never compiled.

pub spec data Translation { core: Int, space: Space, page: Page, frame: Frame }

// Whether the core could hit on it, now or after switching to the space, unless it's evicted or
// flushed first.
pub spec fn Machine.can_use(self, translation: Translation) -> Bool {
  @can_use_as(translation, :small)
    or @can_use_as(translation, :large)
    or @can_use_as(translation, :huge)
}

// The same, of an entry of this size. A smaller entry may answer in its place.
pub spec fn Machine.can_use_as(self, translation: Translation, size: PageSize) -> Bool {
  Translation { core, space, page, frame } = translation
  0 <= core < @cores.size and @cores[core].can_use(space, page, Mapping { frame, size })
}

// Whether the core has run the space since its last full flush, and since it was last retired.
pub spec fn Machine.has_run(self, core: Int, space: Space) -> Bool {
  0 <= core < @cores.size and @cores[core].has_run(space)
}

// The space's tag on the core, which it has exactly when has_run says so.
pub spec fn Machine.tag_for(self, core: Int, space: Space) -> Tag? {
  if 0 <= core < @cores.size { @cores[core].tag_for(space) } else { none }
}

// Whether no space has this tag on the core.
pub spec fn Machine.is_free(self, core: Int, tag: Int) -> Bool {
  0 <= core < @cores.size and @cores[core].is_free(tag)
}

// Whether the core is idle, and its backlog has become a flush.
pub spec fn Machine.has_put_off_a_flush(self, core: Int) -> Bool {
  0 <= core < @cores.size and @cores[core].has_put_off_a_flush()
}

// Whether completing the space's batch would drop the page.
pub spec fn Machine.is_unmapping(self, space: Space, page: Int) -> Bool {
  @batches.get(space) is some(batch) and batch.covers(space, page)
}

// What completing the space's batch would ask of each core that might hold its entries.
pub spec fn Machine.pending_work(self, space: Space) -> Work {
  if @batches.get(space) is some(batch) { batch.work } else { :nothing }
}

pub spec fn Machine.interrupts_to(self, core: Int) -> Int {
  if 0 <= core < @cores.size { @cores[core].interrupts_received() } else { 0 }
}

pub spec fn has_interrupt(shootdown: Shootdown, core: Int) -> Bool {
  any sent in shootdown.interrupts { sent.to == core }
}

// Whether a shootdown that `from` completed says that this core flushed.
pub spec fn has_flush(shootdown: Shootdown, from: Int, core: Int) -> Bool {
  (core == from and shootdown.local_work == :flush)
    or any sent in shootdown.interrupts { sent.to == core and sent.work == :flush }
}

spec fn has_grown_by(count: Int, before: Work, after: Work, config: Config) -> Bool {
  total = count + if before is :invalidate(earlier) { earlier } else { 0 }
  if before == :flush or total > config.max_invalidations { return after == :flush }
  if total == 0 { after == :nothing } else { after is :invalidate(listed) and listed == total }
}

spec fn Machine.is_busy(self, core: Int) -> Bool {
  0 <= core < @cores.size and @cores[core].is_busy()
}

spec fn Machine.has_no_more_than(self, other: Machine) -> Bool {
  every used: Translation {
    every size: PageSize {
      if @can_use_as(used, size) { other.can_use_as(used, size) }
    }
  }
}

spec fn Machine.has_every_unmapping_of(self, other: Machine) -> Bool {
  every space: Space {
    every page: Int {
      if other.is_unmapping(space, page) { @is_unmapping(space, page) }
    }
  }
}

spec fn Machine.differs_only_at(self, core: Int, other: Machine) -> Bool {
  identical(@batches, other.batches)
    and @cores.size == other.cores.size
    and every number in 0..@cores.size {
      number == core or identical(@cores[number], other.cores[number])
    }
}
