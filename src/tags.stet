// Which address space has each of one core's tags. They're handed out in order, from 1.
import ./addresses { Space, Tag, max_tag }

// This many owners are quicker to compare than to hash.
const few = 8

type Count = Int where 0 <= it <= max_tag

pub type Tags {
  pub readonly count: Count = 0,
  first_owners: [Space; few] = [Space(0); few],  // Those from count on are stale.
  others: Map<Space, Tag> = Map(),
}

pub fn Tags.new() -> Tags { Tags {} }

pub inline fn Tags.get(self, space: Space) -> Tag? {
  // Stopping at the owner would take a branch that can't be predicted.
  var found = few
  for at in reverse 0..few {
    found = if @first_owners[at] == space { at } else { found }
  }

  if found < min(@count, few) { return found + 1 }
  if @count <= few { return none }
  @others.get(space)
}

// The space mustn't have a tag already.
pub fn Tags.add(edit self, space: Space) -> Tag {
  if @count < few { @first_owners[@count] = space } else { @others[space] = @count + 1 }
  @count += 1
  @count
}

// Frees every tag, and calls release with each one's owner.
pub fn Tags.clear(edit self, release: fn(Space)) {
  for space in @first_owners.first_items(@count) { release(space) }
  for space, _ in @others { release(space) }
  @others.clear()
  @count = 0
}
