// Which cores might hold each address space's entries, so that a shootdown needn't ask every core.
import bitset { BitSet }
import ./addresses { Space }

// A space that no core holds is left out, so this doesn't grow as spaces come and go.
pub type Holders { cores: Map<Space, BitSet> }

pub fn Holders.new() -> Holders { Holders { cores: Map() } }

// Returns the cores in ascending order.
pub fn Holders.list(self, space: Space) -> List<Size> {
  cores = @cores.get(space) else return []
  cores.list()
}

pub fn Holders.add(edit self, space: Space, core: Size) {
  @cores.get_or_insert(space, BitSet()).add(core)
}

pub fn Holders.remove(edit self, space: Space, core: Size) {
  edit cores = @cores.get(space) else panic("a core is only removed after it was added")
  cores.remove(core)
  if cores.is_empty() { @cores.swap_remove(space) }
}
