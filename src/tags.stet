// Which address space has each of one core's tags. A newcomer gets the lowest that's free.
import bitset { BitSet }
import ./addresses { Space, Tag, max_tag }
import ./holders { Holders }

// This many owners are quicker to compare than to hash.
const few = 8

type Count = Int where 0 <= it <= max_tag

pub type Tags {
  pub readonly lowest_free: Size = 1,            // It may be one more than the core has.
  highest: Count = 0,                            // No tag above this has been handed out.
  given_back: BitSet = BitSet(),                 // The free ones among the rest.
  first_owners: [Space; few] = [Space(0); few],  // Those of free tags are stale.
  others: Map<Space, Tag> = Map(),
}
  claim every tag: Int { not @given_back.has(tag) or 1 <= tag <= @highest }
  claim 1 <= @lowest_free <= @highest + 1 and not @is_taken(@lowest_free)
  claim every tag in 1..@lowest_free { @is_taken(tag) }
  claim every _, tag in @others { few < tag and @is_taken(tag) }
  claim every space, tag in @others {
    every other, other_tag in @others { other == space or other_tag != tag }
  }
  // No tag is lost: one that isn't free has an owner.
  claim every tag in few + 1..=@highest {
    @given_back.has(tag) or any _, other_tag in @others { other_tag == tag }
  }
  // A space that comes back gets the lowest free tag, so a stale owner never hides a real one.
  claim every at, space in @first_owners {
    not @is_taken(at + 1)
      or (not @others.has(space) and every earlier in 0..at { @first_owners[earlier] != space })
  }

pub inline fn Tags.is_taken(self, tag: Int) -> Bool {
  1 <= tag <= @highest and not @given_back.has(tag)
}

pub spec fn Tags.tag_for(self, space: Space) -> Tag? {
  claim if result is some(tag) { @is_taken(tag) }

  if @first_owners.find(space) is some(at) and @is_taken(at + 1) { return at + 1 }
  @others.get(space)
}

pub proof fn Tags.have_one_owner_each(self) {
  claim every space: Space {
    every other: Space {
      if @tag_for(space) is not none and @tag_for(space) == @tag_for(other) { space == other }
    }
  }
}

pub fn Tags.new() -> Tags {
  claim every tag: Int { not result.is_taken(tag) }

  Tags {}
}

pub inline fn Tags.get(self, space: Space) -> Tag? {
  claim result == @tag_for(space)

  // Stopping at the owner would take a branch that can't be predicted.
  var found = few
  for at in reverse 0..few {
    found = if @first_owners[at] == space { at } else { found }
  }

  if found < few and @is_taken(found + 1) { return found + 1 }
  if @highest <= few { return none }
  @others.get(space)
}

pub fn Tags.add(edit self, space: Space) -> Tag {
  proved require @tag_for(space) is none
  claim result == old @lowest_free and @tag_for(space) == result
  claim every tag: Int {
    @is_taken(tag) == (tag == result or (old self).is_taken(tag))
  }

  claim every other: Space {
    other == space or @tag_for(other) == (old self).tag_for(other)
  }

  tag = @lowest_free
  if tag <= few { @first_owners[tag - 1] = space } else { @others[space] = tag }
  if tag > @highest {
    @highest = tag
    @lowest_free = tag + 1
  } else {
    @given_back.remove(tag)
    @lowest_free = @given_back.first_from(tag) else @highest + 1
  }

  tag
}

// Frees the space's tag, and returns it.
pub fn Tags.remove(edit self, space: Space) -> Tag {
  claim result == (old self).tag_for(space) and @tag_for(space) is none
  claim every tag: Int {
    @is_taken(tag) == (tag != result and (old self).is_taken(tag))
  }

  claim every other: Space {
    other == space or @tag_for(other) == (old self).tag_for(other)
  }

  tag = @get(space) else panic("only a space's holders give a tag back")
  if tag > few { @others.swap_remove(space) }
  @given_back.add(tag)
  @lowest_free = min(@lowest_free, tag)
  tag
}

// Frees every tag, and takes their core out of each owner's holders.
pub fn Tags.clear(edit self, core: Size, edit holders: Holders) {
  claim every tag: Int { not @is_taken(tag) }
  claim holders.differs_only_at(core, old holders)
  claim every space: Space {
    holders.has(space, core)
      == ((old holders).has(space, core) and (old self).tag_for(space) is none)
  }

  for at, space in @first_owners.first_items(@highest) {
    invariant every held: Space {
      holders.has(held, core)
        == ((old holders).has(held, core) and not (@tag_for(held) is some(tag) and tag <= at))
    }

    if @is_taken(at + 1) { holders.remove(space, core) }
  }

  for space, _ in @others { holders.remove(space, core) }

  @others.clear()
  @given_back.clear()
  @highest = 0
  @lowest_free = 1
}
