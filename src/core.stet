// One core: its buffers, and which address space has each of its tags.
//
// A core takes all of its tags back by a full flush, which starts a new generation, or one of them
// when its space is retired. Either way the entries go with the tag, so a free tag has none, and
// recycling never involves another core.
import ./addresses { Mapping, Page, PageSize, Space, Span, Tag, page_count }
import ./batch { Batch }
import ./buffers { Buffers }
import ./config { BufferShape, Config }
import ./holders { Holders }
import ./keys { number_of }
import ./reports { Counts, SizeCounts, SizedAccess, Switch, Work }
import ./tags { Tags }

// What a core counts for itself. Its buffers count the hits and misses.
data Tally {
  faults: Int = 0,
  flushes: Int = 0,
  invalidations: Int = 0,
  interrupts_received: Int = 0,
  deferrals: Int = 0,
}

pub type Core {
  buffers: Buffers,
  pub readonly running: Space? = none,  // None while the core is idle.
  pub readonly number: Size,
  pub readonly last_tag: Tag,
  tags: Tags = Tags(),  // The unretired spaces that have run here since the last full flush.
  backlog: Batch,       // The work that has been put off since the core went idle.
  tally: Tally = Tally {},
}

pub fn Core.new(number: Size, config: Config, large: BufferShape, huge: BufferShape) -> Core {
  claim result.is_valid() and result.number == number and result.running is none
  claim every space: Space { not result.has_run(space) }
  claim result.interrupts_received() == 0 and result.last_tag == config.tags

  Core {
    buffers: Buffers(config.small_shape(), large, huge),
    number,
    last_tag: config.tags,
    backlog: Batch(config.max_invalidations),
  }
}

pub inline fn Core.is_busy(self) -> Bool { @running is not none }

pub fn Core.counts(self) -> Counts {
  claim result.interrupts_received == @interrupts_received()

  hits = PageSize.all.sum(size => @counts_for(size).hits)
  misses = PageSize.all.sum(size => @counts_for(size).misses)
  Tally { faults, flushes, invalidations, interrupts_received, deferrals } = @tally
  Counts { hits, misses, faults, flushes, invalidations, interrupts_received, deferrals }
}

pub fn Core.counts_for(self, size: PageSize) -> SizeCounts { @buffers.counts(size) }

pub inline fn Core.access<E>(
  edit self,
  page: Page,
  walk: fn(Space, Page) -> Mapping? fails E,
) -> SizedAccess fails E {
  proved require @is_valid()
  claim @is_valid() and @has_accessed(old self)
  claim if succeeds {
    @running is some(space) and @has_answered(old self, space, page, result)
  } else {
    identical(self, old self)
  }

  key = @buffers.key_for(:small, page)
  if @buffers.try_guess(key) is some(frame) { return :hit(Mapping { frame, size: :small }) }
  @search_or_walk(key, walk)
}

// A simd function isn't inlined. With one call for all but the usual hit, the simulator's loop
// keeps its values in registers. It takes the small key, so that a hit needn't keep the page too.
simd fn Core.search_or_walk<E>(
  edit self,
  key: u64,
  walk: fn(Space, Page) -> Mapping? fails E,
) -> SizedAccess fails E {
  proved require @is_valid()
  claim @is_valid() and @has_accessed(old self)
  claim if succeeds {
    @running is some(space) and @has_answered(old self, space, number_of(key), result)
  } else {
    identical(self, old self)
  }

  space = @running else panic("an idle core can't access memory")
  page = number_of(key)  // A small mapping's number is its page.
  if @buffers.look_up(page) is some(mapping) { return :hit(mapping) }
  mapping = walk(space, page) else {
    @tally.faults += 1
    return :fault
  }

  @buffers.insert(page, mapping)
  :miss(mapping)
}

pub fn Core.switch_to(edit self, space: Space, edit holders: Holders) -> Switch {
  proved require @is_valid(), @is_listed_in(holders)
  claim @is_valid() and @is_listed_in(holders) and holders.differs_only_at(@number, old holders)
  claim @running == space and @has_no_more_than(old self)
  claim every other: Space {
    @has_run(other) == (other == space or ((old self).has_run(other) and result.work != :flush))
  }

  claim @interrupts_received() == (old self).interrupts_received()

  claim @tag_for(space) == result.tag and (old self).may_choose(space, result)

  // Every tag below the lowest free one really has an owner.
  prove every tag in 1..@tags.lowest_free { not @is_free(tag) }
  is_out_of_tags = @tags.lowest_free > @last_tag and @tags.get(space) is none
  backlog = replace(edit @backlog, Batch(@backlog.limit))
  work: Work = if is_out_of_tags {
    @flush(edit holders)  // This drops everything that the backlog would have.
    :flush
  } else {
    @apply(backlog, edit holders)
    backlog.work
  }

  Switch { tag: @run(space, edit holders), generation: @tally.flushes, work }
}

pub fn Core.go_idle(edit self) {
  proved require @is_valid()
  claim @is_valid() and @running is none and @has_no_more_than(old self)

  @running = none
  @buffers.select(none)
}

// Gives the space's tag back. Its entries go now, or they'd keep places that live ones could use.
pub fn Core.retire(edit self, space: Space, edit holders: Holders) {
  proved require @is_valid(), @is_listed_in(holders), @running != space
  claim @is_valid() and @is_listed_in(holders) and holders.differs_only_at(@number, old holders)
  claim @has_retired(space, old self)

  proof @tags.have_one_owner_each()
  tag = @tags.remove(space)
  @buffers.invalidate(tag, Span { first: 0, count: page_count })
  holders.remove(space, @number)
}

// An idle core can't use its entries, so the work can wait for the switch that wakes it.
pub fn Core.put_off(edit self, batch: Batch) {
  require not @is_busy()
  claim @has_no_more_than(old self) and @is_clear_of(batch)

  @tally.deferrals += 1
  @backlog.add_all(batch)
}

pub inline fn Core.interrupt(edit self, batch: Batch, edit holders: Holders) {
  proved require @is_valid(), @is_listed_in(holders)
  claim @is_valid() and @is_listed_in(holders) and holders.differs_only_at(@number, old holders)
  claim @running == old @running and @has_run_as(old self, batch.work == :flush)
  claim @has_no_more_than(old self) and @is_clear_of(batch)
  claim @interrupts_received() == (old self).interrupts_received() + 1

  @tally.interrupts_received += 1
  @apply(batch, edit holders)
}

pub inline fn Core.apply(edit self, batch: Batch, edit holders: Holders) {
  proved require @is_valid(), @is_listed_in(holders)
  claim @is_valid() and @is_listed_in(holders) and holders.differs_only_at(@number, old holders)
  claim @running == old @running and @has_run_as(old self, batch.work == :flush)
  claim @has_no_more_than(old self) and @is_clear_of(batch)
  claim @interrupts_received() == (old self).interrupts_received()

  match batch.work {
    :nothing => {}
    :invalidate(count) => {
      for at, listed in batch.invalidations {
        // No entry is left that shares a page with a run that has been done.
        invariant every done in batch.invalidations[..at] {
          every page: Page {
            every mapping: Mapping {
              if done.run.span().meets(mapping.size, page) { not @holds(done.space, page, mapping) }
            }
          }
        }

        // A backlog may list a space that has since been retired, and has no entries left.
        tag = @tags.get(listed.space) else continue
        @buffers.invalidate(tag, listed.run.span())
      }

      @tally.invalidations += count
    }
    :flush => {
      @flush(edit holders)

      // The task carries on and loads new entries, so later shootdowns have to find it.
      if @running is some(space) { _ = @run(space, edit holders) }
    }
  }
}

// The space must have a tag already, or one must be free.
fn Core.run(edit self, space: Space, edit holders: Holders) -> Tag {
  proved require @has_clean_free_tags(), @is_listed_in(holders), @backlog.work == :nothing
  claim @is_valid() and @is_listed_in(holders) and holders.differs_only_at(@number, old holders)
  claim @running == space and @has_no_more_than(old self)
  claim every other: Space {
    @has_run(other) == (other == space or (old self).has_run(other))
  }

  claim @tag_for(space) == result
    and result == ((old self).tag_for(space) else old @tags.lowest_free)

  tag = @tags.get(space) else {
    holders.add(space, @number)
    @tags.add(space)
  }

  @running = space
  @buffers.select(tag)
  tag
}

fn Core.flush(edit self, edit holders: Holders) {
  proved require @is_listed_in(holders)
  claim @has_clean_free_tags()
    and @is_listed_in(holders)
    and holders.differs_only_at(@number, old holders)
  claim every space: Space { not @has_run(space) }
  claim @buffers.prefix == old @buffers.prefix
    and @interrupts_received() == (old self).interrupts_received()

  @buffers.flush()
  @tags.clear(@number, edit holders)
  @tally.flushes += 1
}

// The claims above are written in terms of these definitions, which are never compiled.

// Whether it has run the space since its last full flush, and since the space was last retired.
pub spec fn Core.has_run(self, space: Space) -> Bool { @tags.tag_for(space) is not none }

pub spec fn Core.tag_for(self, space: Space) -> Tag? { @tags.tag_for(space) }

pub spec fn Core.is_free(self, tag: Int) -> Bool {
  every space: Space { @tag_for(space) != tag }
}

pub spec fn Core.has_put_off_a_flush(self) -> Bool { @backlog.work == :flush }

// Whether an access could hit on it, now or once the core has woken and switched to the space.
pub spec fn Core.can_use(self, space: Space, page: Page, mapping: Mapping) -> Bool {
  @holds(space, page, mapping) and not @backlog.drops(space, mapping.size, page)
}

spec fn Core.holds(self, space: Space, page: Page, mapping: Mapping) -> Bool {
  @tags.tag_for(space) is some(tag) and @buffers.holds(tag, page, mapping)
}

pub spec fn Core.interrupts_received(self) -> Int { @tally.interrupts_received }

// Every public function takes this for granted, and keeps it true.
pub spec fn Core.is_valid(self) -> Bool {
  @has_clean_free_tags()
    and if @running is some(space) {
      @has_run(space) and @buffers.selected() == @tags.tag_for(space) and @backlog.work == :nothing
    } else {
      @buffers.selected() is none
    }
}

// No entry has a tag that's free, so a tag's next owner starts with nothing.
spec fn Core.has_clean_free_tags(self) -> Bool {
  every tag: Tag {
    every page: Page { @tags.is_taken(tag) or @buffers.lacks(tag, page) }
  }
}

pub spec fn Core.is_listed_in(self, holders: Holders) -> Bool {
  every space: Space { holders.has(space, @number) == @has_run(space) }
}

// A space's holders are exactly the cores that have a tag for it.
pub spec fn are_in_step(cores: [Core], holders: Holders) -> Bool {
  every number, core in cores {
    core.number == number and core.is_valid() and core.is_listed_in(holders)
  }
}

// Whether it can use only what the other core could.
pub spec fn Core.has_no_more_than(self, other: Core) -> Bool {
  every space: Space {
    every page: Page {
      every mapping: Mapping {
        if @can_use(space, page, mapping) { other.can_use(space, page, mapping) }
      }
    }
  }
}

// Whether it can use nothing that the batch covers.
pub spec fn Core.is_clear_of(self, batch: Batch) -> Bool {
  every space: Space {
    every page: Page {
      every mapping: Mapping {
        if @can_use(space, page, mapping) { not batch.drops(space, mapping.size, page) }
      }
    }
  }
}

// Whether it has run what the other core had, or after a flush, just the space that it's running.
pub spec fn Core.has_run_as(self, other: Core, was_flushed: Bool) -> Bool {
  every space: Space {
    @has_run(space) == if was_flushed { @running == space } else { other.has_run(space) }
  }
}

// Whether it's what the other core could become by an access with this result.
pub spec fn Core.has_answered(
  self,
  other: Core,
  space: Space,
  page: Page,
  access: SizedAccess,
) -> Bool {
  was_absent = every mapping: Mapping { not other.can_use(space, page, mapping) }
  is_right = match access {
    :hit(mapping) => other.can_use(space, page, mapping) and every rival: Mapping {
      if other.can_use(space, page, rival) { rival.size.pages >= mapping.size.pages }
    }
    :miss(mapping) => was_absent and @can_use(space, page, mapping)
    :fault => was_absent
  }

  is_right and every used_space: Space {
    every used_page: Page {
      every mapping: Mapping {
        if @can_use(used_space, used_page, mapping) {
          other.can_use(used_space, used_page, mapping)
            or (used_space == space
              and mapping.size.joins(page, used_page)
              and access == :miss(mapping))
        }
      }
    }
  }
}

// Whether a switch to the space may give this tag and this work.
pub spec fn Core.may_choose(self, space: Space, switch: Switch) -> Bool {
  if switch.work == :flush {
    @has_put_off_a_flush()
      or (not @has_run(space) and every tag in 1..=@last_tag { not @is_free(tag) })
  } else if @has_run(space) {
    @tag_for(space) == switch.tag
  } else {
    switch.tag <= @last_tag
      and @is_free(switch.tag)
      and every tag in 1..switch.tag { not @is_free(tag) }
  }
}

// Whether it's the other core, without the space's tag and entries.
pub spec fn Core.has_retired(self, space: Space, other: Core) -> Bool {
  identical(self, Core { ..other, buffers: @buffers, tags: @tags })
    and (every ran: Space {
      @tag_for(ran) == if ran == space { none } else { other.tag_for(ran) }
    })
    and every used: Space {
      every page: Page {
        every mapping: Mapping {
          @can_use(used, page, mapping) == (used != space and other.can_use(used, page, mapping))
        }
      }
    }
}

// An access changes nothing but the buffers and its own counts.
spec fn Core.has_accessed(self, other: Core) -> Bool {
  identical(self, Core { ..other, buffers: @buffers, tally: @tally })
    and @interrupts_received() == other.interrupts_received()
}

// Whether it's what the other core becomes by doing its share of a shootdown, or putting that off.
pub spec fn Core.has_taken(self, batch: Batch, other: Core, is_completing: Bool) -> Bool {
  interrupts = if other.is_busy() and not is_completing { 1 } else { 0 }
  @has_no_more_than(other)
    and @is_clear_of(batch)
    and @running == other.running
    and @has_run_as(other, other.is_busy() and batch.work == :flush)
    and @interrupts_received() == other.interrupts_received() + interrupts
}
