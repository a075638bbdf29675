// How a store makes its entries quick to find, and when it changes from one way to the other.
//
// It starts out copying the entries that are wanted into the slots. When more mappings are hot than
// there are slots, hits keep having to search the store, and copies don't pay. It then goes direct
// for a while: it makes no copies, and a hit finds its entry by a table of guesses that's large
// enough for all of them. Time is counted in rewinds of the slots' clock.

// It goes direct once hits have searched more groups of ways than this between two rewinds. With up
// to 16 ways, that's one use in 16.
const search_budget = 4096

// It tries copies again after this many rewinds.
pub const direct_rewinds = 32

// As a variant, this would cost each hit an instruction or two.
pub type Mode {
  searched: Int = 0,      // The groups that have been searched since the last rewind.
  rewinds_left: Int = 0,  // Until copies are tried again, or 0 while they're in use.
}

pub fn Mode.new() -> Mode { Mode {} }

pub inline fn Mode.is_direct(self) -> Bool { @rewinds_left > 0 }

// Counts a hit that had to search this many groups. Returns true if that sends the store direct.
pub inline fn Mode.note_search(edit self, groups: Size) -> Bool {
  @searched += groups
  if @searched <= search_budget or @is_direct() { return false }
  @rewinds_left = direct_rewinds
  true
}

pub fn Mode.note_rewind(edit self) {
  @searched = 0
  if @is_direct() { @rewinds_left -= 1 }
}
