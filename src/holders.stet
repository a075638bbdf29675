// Which cores might hold each address space's entries, so that a shootdown needn't ask every core.
import bitset { BitSet }
import masks { first_set_bit }
import ./addresses { Space }

const word_bits = 64

// Most machines' cores fit in the first word, which needs no allocation.
pub type CoreSet { first: u64 = 0, others: BitSet = BitSet() }

pub spec fn CoreSet.has(self, core: Int) -> Bool {
  if core < word_bits { has_bit(@first, core) } else { @others.has(core) }
}

pub fn CoreSet.count(self) -> Size { @first.count_ones() + @others.count() }

// Returns the lowest core that's start or above.
pub inline fn CoreSet.first_from(self, start: Size) -> Size? {
  claim if result is some(core) { core >= start and @has(core) }
  claim every core: Int {
    if core >= start and @has(core) { result is some(lowest) and lowest <= core }
  }

  if start < word_bits {
    left = @first & (u64.max_value() <<% start)
    if left != 0 { return first_set_bit(left) }
  }

  @others.first_from(max(start, word_bits))
}

// Returns the cores in order.
pub fn CoreSet.list(self) -> List<Int> {
  claim is_ascending(result) and every core: Int { result.has(core) == @has(core) }

  var cores = List<Int>(), next = 0
  while @first_from(next) is some(core) {
    invariant every other: Int { cores.has(other) == (other < next and @has(other)) }

    cores.push(core)
    next = core + 1
  }

  cores
}

pub spec fn is_ascending(cores: [Int]) -> Bool {
  every at, core in cores {
    every earlier in 0..at { cores[earlier] < core }
  }
}

// A space that no core holds is left out, so this doesn't grow as spaces come and go.
pub type Holders { cores: Map<Space, CoreSet> }

pub spec fn Holders.has(self, space: Space, core: Int) -> Bool {
  @cores.get(space) is some(cores) and cores.has(core)
}

pub spec fn Holders.differs_only_at(self, core: Int, other: Holders) -> Bool {
  every space: Space {
    every holder: Int {
      holder == core or @has(space, holder) == other.has(space, holder)
    }
  }
}

pub fn Holders.new() -> Holders {
  claim every space: Space {
    every core: Int { not result.has(space, core) }
  }

  Holders { cores: Map() }
}

pub fn Holders.of(self, space: Space) -> CoreSet {
  claim every core: Int { result.has(core) == @has(space, core) }

  @cores.get(space) else CoreSet {}
}

pub fn Holders.add(edit self, space: Space, core: Size) {
  claim every held: Space {
    every holder: Int {
      @has(held, holder) == ((old self).has(held, holder) or (held == space and holder == core))
    }
  }

  edit cores = @cores.get_or_insert(space, CoreSet {})
  if core < word_bits { cores.first |= u64(1) << core } else { cores.others.add(core) }
}

pub fn Holders.remove(edit self, space: Space, core: Size) {
  claim every held: Space {
    every holder: Int {
      @has(held, holder)
        == ((old self).has(held, holder) and not (held == space and holder == core))
    }
  }

  edit cores = @cores.get(space) else panic("a core is only removed after it was added")
  if core < word_bits { cores.first &= ~(u64(1) << core) } else { cores.others.remove(core) }
  if cores.first == 0 and cores.others.is_empty() { @cores.swap_remove(space) }
}
