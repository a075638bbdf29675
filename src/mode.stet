// How a store makes its entries quick to find, and when it changes from one way to the other.
//
// It starts out copying the entries that are wanted into the slots. When more mappings are hot than
// there are slots, hits keep having to search the store, and copies don't pay. It then goes direct
// for a while: it makes no copies, and a hit finds its entry by a table of guesses that's large
// enough for all of them. Time is counted in rewinds of the slots' clock.

// It goes direct once hits have searched more groups of ways than this between two rewinds. With up
// to 16 ways, that's one use in 16.
const search_budget = 4096

// It tries copies again after this many rewinds.
pub const direct_rewinds = 32

pub type Mode =
  | copying(Int)  // How many groups have been searched since the last rewind.
  | direct(Int)   // How many rewinds are left.

pub fn Mode.new() -> Mode { :copying(0) }

pub inline fn Mode.is_direct(self) -> Bool { self is :direct(_) }

// Counts a hit that had to search this many groups. Returns true if that sends the store direct.
pub inline fn Mode.note_search(edit self, groups: Size) -> Bool {
  :copying(earlier) = self else return false
  searched = earlier + groups
  self = if searched > search_budget { :direct(direct_rewinds) } else { :copying(searched) }
  @is_direct()
}

pub fn Mode.note_rewind(edit self) {
  self = if self is :direct(left) and left > 1 { :direct(left - 1) } else { :copying(0) }
}
