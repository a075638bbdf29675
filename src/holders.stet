// Which cores might hold each address space's entries, so that a shootdown needn't ask every core.
import bitset { BitSet }
import masks { clear_first_set_bit, first_set_bit }
import ./addresses { Space }

const word_bits = 64

// Most machines' cores fit in the first word, which needs no allocation.
pub type CoreSet { first: u64 = 0, others: BitSet = BitSet() }

pub fn CoreSet.count(self) -> Size { @first.count_ones() + @others.count() }

// Visits the cores in ascending order.
pub inline fn CoreSet.each(self, visit: fn(Size)) {
  var left = @first
  while left != 0 {
    visit(first_set_bit(left))
    left = clear_first_set_bit(left)
  }

  for core in @others.iter() { visit(core) }
}

// A space that no core holds is left out, so this doesn't grow as spaces come and go.
pub type Holders { cores: Map<Space, CoreSet> }

pub fn Holders.new() -> Holders { Holders { cores: Map() } }

pub fn Holders.of(self, space: Space) -> CoreSet { @cores.get(space) else CoreSet {} }

pub fn Holders.add(edit self, space: Space, core: Size) {
  edit cores = @cores.get_or_insert(space, CoreSet {})
  if core < word_bits { cores.first |= u64(1) << core } else { cores.others.add(core) }
}

pub fn Holders.remove(edit self, space: Space, core: Size) {
  edit cores = @cores.get(space) else panic("a core is only removed after it was added")
  if core < word_bits { cores.first &= ~(u64(1) << core) } else { cores.others.remove(core) }
  if cores.first == 0 and cores.others.is_empty() { @cores.swap_remove(space) }
}
