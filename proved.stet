// This file is only here for its proofs, which use a Machine as a simulator would. It has no
// "pub module" line, so the package's users can't import it.
import ./tlb { Access, Frame, Machine, Page }

// The claim can't go on Machine.access, where it would forbid a caller's walk to allocate.
pub fn access_in_place(edit machine: Machine, core: Int, page: Page, mapped: Frame?) -> Access {
  // An access allocates and frees nothing, unless its walk does.
  claim never allocates
  claim never frees

  machine.access(core, page, (_, _) => mapped)
}
