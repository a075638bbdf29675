// The numbers that a translation is made of.

// A page number and a tag share one 64-bit word. With 4 KiB pages, 52 bits cover every address.
pub const page_bits = 52
pub const page_count = 1 << page_bits
pub const max_tag = 4095

// A virtual page number.
pub type Page = Int where 0 <= it < page_count

// What a page translates to. It's never looked into, so it can carry permission bits too.
pub type Frame = u64

// The simulator's own name for an address space, such as a process id or a page table's address.
pub type Space = distinct u64

// Marks the entries of one address space in one core's buffer. 0 is kept for empty entries.
pub type Tag = Int where 1 <= it <= max_tag

// Consecutive pages.
pub data Span { first: Page, count: Size } where first + count <= page_count

pub fn Span.has(self, page: Int) -> Bool { @first <= page < @first + @count }
