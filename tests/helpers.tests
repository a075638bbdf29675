// Shorthands for the worked tests.
import tlb { Access, Frame, Machine, Page, Shootdown, Space }

// Accesses a page, which the page table now maps to this frame.
pub fn touch(edit machine: Machine, core: Int, page: Page, frame: Frame?) -> Access {
  machine.access(core, page, (_, _) => frame)
}

// Has core 0 unmap some pages and complete that.
pub fn shoot(
  edit machine: Machine,
  space: Space,
  first: Page,
  count: Size = 1,
) -> ignorable Shootdown {
  machine.unmap(space, first, count)
  machine.complete(0, space)
}
