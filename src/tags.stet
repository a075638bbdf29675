// Which address space has each of one core's tags. They're handed out in order, from 1.
import ./addresses { Space, Tag, max_tag }
import ./holders { Holders }

// This many owners are quicker to compare than to hash.
const few = 8

type Count = Int where 0 <= it <= max_tag

pub type Tags {
  pub readonly count: Count = 0,
  first_owners: [Space; few] = [Space(0); few],  // Those from count on are stale.
  others: Map<Space, Tag> = Map(),
}
  claim every _, tag in @others { few < tag <= @count }
  claim every space, tag in @others {
    every other, other_tag in @others { other == space or other_tag != tag }
  }

pub spec fn Tags.tag_for(self, space: Space) -> Tag? {
  claim if result is some(tag) { tag <= @count }

  if @first_owners.find(space) is some(at) and at < @count { return at + 1 }
  @others.get(space)
}

pub proof fn Tags.have_one_owner_each(self) {
  claim every space: Space {
    every other: Space {
      if @tag_for(space) is not none and @tag_for(space) == @tag_for(other) { space == other }
    }
  }
}

pub fn Tags.new() -> Tags {
  claim result.count == 0

  Tags {}
}

pub inline fn Tags.get(self, space: Space) -> Tag? {
  claim result == @tag_for(space)

  // Stopping at the owner would take a branch that can't be predicted.
  var found = few
  for at in reverse 0..few {
    found = if @first_owners[at] == space { at } else { found }
  }

  if found < min(@count, few) { return found + 1 }
  if @count <= few { return none }
  @others.get(space)
}

pub fn Tags.add(edit self, space: Space) -> Tag {
  proved require @tag_for(space) is none
  claim result == old @count + 1 and @count == result and @tag_for(space) == result
  claim every other: Space {
    other == space or @tag_for(other) == (old self).tag_for(other)
  }

  if @count < few { @first_owners[@count] = space } else { @others[space] = @count + 1 }
  @count += 1
  @count
}

// Frees every tag, and takes their core out of each owner's holders.
pub fn Tags.clear(edit self, core: Size, edit holders: Holders) {
  claim @count == 0
  claim holders.differs_only_at(core, old holders)
  claim every space: Space {
    holders.has(space, core)
      == ((old holders).has(space, core) and (old self).tag_for(space) is none)
  }

  for at, space in @first_owners.first_items(@count) {
    invariant every held: Space {
      holders.has(held, core)
        == ((old holders).has(held, core) and not @first_owners[..at].has(held))
    }

    holders.remove(space, core)
  }

  spec midway = holders
  for space, _ in @others {
    invariant every held: Space {
      holders.has(held, core)
        == (midway.has(held, core) and (_rest.has(held) or not @others.has(held)))
    }

    holders.remove(space, core)
  }

  @others.clear()
  @count = 0
}
