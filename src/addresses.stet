// The numbers that a translation is made of.

// A page number and a tag share one 64-bit word. With 4 KiB pages, 52 bits cover every address.
pub const page_bits = 52
pub const page_count = 1 << page_bits
pub const max_tag = 4095

// A virtual page number.
pub type Page = Int where 0 <= it < page_count

// How many pages a mapping has. It starts at a multiple of that.
pub table PageSize | pages: Size {
  small            | 1
  large            | 512
  huge             | 262_144
}

// The number of the mapping of this size that has the page.
pub inline fn PageSize.number_of(self, page: Page) -> Page {
  claim result * @pages <= page < (result + 1) * @pages

  match self {
    :small => page
    :large => page / PageSize.large.pages
    :huge => page / PageSize.huge.pages
  }
}

// Whether one mapping of this size has both pages.
pub spec fn PageSize.joins(self, page: Page, other: Page) -> Bool {
  @number_of(page) == @number_of(other)
}

// What a page translates to. It's never looked into, so it can carry permission bits too.
pub type Frame = u64

// What a walk found. Every page of a mapping gives the same frame.
pub data Mapping { frame: Frame, size: PageSize }

// The simulator's own name for an address space, such as a process id or a page table's address.
pub type Space = distinct u64

// Marks the entries of one address space in one core's buffers. A key has room for one more than
// max_tag, which src/keys.stet keeps for empty entries and idle cores.
pub type Tag = Int where 1 <= it <= max_tag

// Consecutive pages, or the numbers of consecutive mappings.
pub data Span { first: Page, count: Size } where first + count <= page_count

pub fn Span.has(self, number: Int) -> Bool { @first <= number < @first + @count }

// The numbers of the mappings of this size that share a page with a span of pages.
pub inline fn Span.numbers(self, size: PageSize) -> Span {
  claim every page: Page { result.has(size.number_of(page)) == @meets(size, page) }

  first = size.number_of(@first)
  if @count == 0 { return Span { first, count: 0 } }
  Span { first, count: size.number_of(@first + @count - 1) + 1 - first }
}

// Whether it shares a page with the mapping of this size that has the given page.
pub spec fn Span.meets(self, size: PageSize, page: Page) -> Bool {
  start = size.number_of(page) * size.pages
  max(@first, start) < min(@first + @count, start + size.pages)
}

// Consecutive mappings of one size.
pub data Run { first: Page, count: Size, size: PageSize }
  where first % size.pages == 0 and first + count * size.pages <= page_count

// Its pages.
pub inline fn Run.span(self) -> Span { Span { first: @first, count: @count * @size.pages } }
