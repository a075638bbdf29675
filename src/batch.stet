// Invalidations that are waiting to be done, and the choice between doing them singly and flushing.
import ./addresses { Page, PageSize, Run, Space }
import ./reports { Work }

pub data Invalidation { space: Space, run: Run }

pub type Batch {
  pub readonly limit: Size,  // The most mappings that are worth invalidating singly.
  pub readonly invalidations: List<Invalidation> = [],
  pub readonly work: Work = :nothing,
}
  // The work that's reported is the work that's listed.
  claim match @work {
    :nothing | :flush => @invalidations.is_empty()
    :invalidate(count) => 1 <= count <= @limit and count == @listed_count()
  }

pub fn Batch.new(limit: Size) -> Batch {
  claim result.work == :nothing and result.limit == limit

  Batch { limit }
}

pub fn Batch.add(edit self, space: Space, run: Run) {
  // No page is ever left out, whether it's added now or was added before.
  claim every page: Int {
    if run.span().has(page) { @covers(space, page) }
  }

  claim every other: Space {
    every page: Int {
      if (old self).covers(other, page) { @covers(other, page) }
    }
  }

  // A flush is chosen exactly when the limit has been passed.
  claim (@work == :flush) == (old @work == :flush or (old self).listed_count() + run.count > @limit)
  claim @limit == old @limit

  if run.count == 0 { return }
  count = match @work {
    :nothing => run.count
    :invalidate(earlier) => earlier + run.count
    :flush => return
  }

  if count > @limit {
    @add_flush()
  } else {
    @invalidations.push(Invalidation { space, run })
    @work = :invalidate(count)
  }
}

pub fn Batch.add_all(edit self, other: Batch) {
  claim every space: Space {
    every page: Int {
      if (old self).covers(space, page) or other.covers(space, page) { @covers(space, page) }
    }
  }

  if other.work == :flush {
    @add_flush()
    return
  }

  for listed in other.invalidations { @add(listed.space, listed.run) }
}

fn Batch.add_flush(edit self) {
  @invalidations.clear()
  @work = :flush
}

// Whether doing this batch drops the page's entries.
pub spec fn Batch.covers(self, space: Space, page: Int) -> Bool {
  @work == :flush
    or any listed in @invalidations { listed.space == space and listed.run.span().has(page) }
}

// Whether it covers any page of the mapping of this size that has the given page.
pub spec fn Batch.drops(self, space: Space, size: PageSize, page: Page) -> Bool {
  any other: Page { size.joins(page, other) and @covers(space, other) }
}

pub spec fn Batch.listed_count(self) -> Int { @invalidations.sum(listed => listed.run.count) }
