// What keeps a store's ways, entries and copies in step. None of this is compiled.
part of store

spec fn Store.has_its_sizes(self) -> Bool {
  @positions.size == @shape.sets * @shape.ways
    and @marks.size == @positions.size + group
    and @entries.size == @positions.size
    and @filled <= @entries.size
}

// Each live way has an entry of its own, and its mark says what's there.
spec fn Store.ways_lead_to_entries(self) -> Bool {
  require @has_its_sizes()

  every way, mark in @marks {
    if mark != vacant {
      way < @positions.size
        and @positions[way] < @filled
        and @entry(way).way == way
        and mark == mark_of(@entry(way).key)
    }
  }
}

// There are no gaps: each entry has a live way. That's in its key's set, so a search can't miss it.
spec fn Store.entries_are_in_their_sets(self) -> Bool {
  require @has_its_sizes()

  every position, entry in @entries {
    if position < @filled {
      entry.key != empty_key
        and entry.way < @positions.size
        and @is_live(entry.way)
        and @positions[entry.way] == position
        and @set_start(entry.key) <= entry.way < @set_start(entry.key) + @shape.ways
    }
  }
}

// So removing the first entry that's found removes the key.
spec fn Store.keys_are_unique(self) -> Bool {
  every position, entry in @entries {
    every other in 0..position {
      if position < @filled { @entries[other].key != entry.key }
    }
  }
}

// No copy outlives its entry, and each entry knows where its copy is.
spec fn Store.has_originals_of(self, slots: Slots) -> Bool {
  every slot in 0..slot_count {
    if slots.keys[slot] != empty_key {
      @originals[slot] < min(@filled, @entries.size)
        and @entries[@originals[slot]].key == slots.keys[slot]
        and @entries[@originals[slot]].frame == slots.frames[slot]
        and @entries[@originals[slot]].slot == slot
    }
  }
}

spec fn Store.lacks_copy_of(self, position: Int, slots: Slots) -> Bool {
  every slot in 0..slot_count {
    slots.keys[slot] == empty_key or @originals[slot] != position
  }
}

// Whether only times, copies and guesses differ.
spec fn Store.has_entries_of(self, other: Store) -> Bool {
  @has_ways_of(other)
    and every position, entry in @entries { entry.is_same_as(other.entries[position]) }
}

spec fn Entry.is_same_as(self, other: Entry) -> Bool {
  @key == other.key and @frame == other.frame and @way == other.way
}

spec fn Store.has_ways_of(self, other: Store) -> Bool {
  @shape == other.shape
    and @marks == other.marks
    and @positions == other.positions
    and @filled == other.filled
    and @entries.size == other.entries.size
}

spec fn Store.is_live(self, way: Int) -> Bool { 0 <= way < @marks.size and @marks[way] != vacant }
