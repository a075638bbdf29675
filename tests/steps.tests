// Small machines, and things to do to them. The ranges are narrow so that steps often collide.
import random
import tlb { BufferShape, Config, Page, PageSize, page_count }

pub const cores = 3
pub const spaces = 4
pub const pages = 8

pub type CoreNumber = Int where 0 <= it < cores
pub type SpaceNumber = Int where 0 <= it < spaces
pub type PageNumber = Int where 0 <= it < pages
pub type Few = Int where 1 <= it <= 4

// A page at the start, near the start or at the end of a large and a huge mapping.
pub data Place { huge: Few, large: Few, small: Few }

pub fn Place.page(self) -> Page {
  [0, 262_144, 524_288, page_count - 262_144][@huge - 1]
    + [0, 512, 1024, 261_632][@large - 1]
    + [0, 1, 2, 511][@small - 1]
}

// The first page of the mapping of this size that has the page.
pub fn start_of(page: Page, size: PageSize) -> Page { page - page % size.pages }

// The first page and the count of a run around the page, which stops at the last page.
pub fn run_at(page: Page, count: Size, size: PageSize) -> (Page, Size) {
  first = start_of(page, size)
  (first, min(count, (page_count - first) / size.pages))
}

pub type Step =
  | switch_to(CoreNumber, SpaceNumber)
  | go_idle(CoreNumber)
  | access(CoreNumber, PageNumber)
  | unmap(SpaceNumber, PageNumber, PageNumber)  // The first page, and how many.
  | unmap_all(SpaceNumber)
  | complete(CoreNumber, SpaceNumber)
  | access_sized(CoreNumber, Place, PageSize)  // The size that a walk would find.
  | unmap_sized(SpaceNumber, Place, PageNumber, PageSize)
  | retire(SpaceNumber)  // The cores that are running it go idle first.

pub data Shape { set_bits: Few, ways: Few, tags: Few, max_invalidations: PageNumber }

pub fn Shape.config(self) -> Config {
  Shape { set_bits, ways, tags, max_invalidations } = self
  Config { cores, sets: 1 << (set_bits - 1), ways, tags, max_invalidations }
}

pub data LargerShape { set_bits: Few, ways: Few }

pub fn LargerShape.buffer(self) -> BufferShape {
  BufferShape { sets: 1 << (@set_bits - 1), ways: @ways }
}

// Generated lists are short and flush often. This run has enough accesses to fill the buffers.
pub fn long_run(seed: u64) -> List<Step> {
  var rng = random.new(seed)
  List.filled_by(600, _ => {
    core = CoreNumber(rng.below(cores))
    space = SpaceNumber(rng.below(spaces))
    page = PageNumber(rng.below(pages))
    match rng.below(100) {
      0 => Step.unmap_all(space)
      1..=4 => Step.go_idle(core)
      5..=15 => Step.switch_to(core, space)
      16..=25 => Step.unmap(space, page, rng.below(4))
      26..=35 => Step.complete(core, space)
      else => Step.access(core, page)
    }
  })
}

// The same, with most of its accesses and unmappings given a size.
pub fn sized_run(seed: u64) -> List<Step> {
  var rng = random.new(~seed)
  long_run(seed).map(step => {
    place = Place { huge: 1 + rng.below(4), large: 1 + rng.below(4), small: 1 + rng.below(4) }
    size = PageSize.all[rng.below(1 + rng.below(3))]
    match step {
      :access(core, page) if page > 0 => Step.access_sized(core, place, size)
      :unmap(space, first, count) if first > 0 => Step.unmap_sized(space, place, count, size)
      else => step
    }
  })
}

// A run of all three sizes, in which spaces are retired and their numbers used again.
pub fn retiring_run(seed: u64) -> List<Step> {
  var rng = random.new(seed +% 1), run = List<Step>()
  for step in sized_run(seed) {
    run.push(step)
    if rng.below(25) == 0 { run.push(:retire(rng.below(spaces))) }
  }

  run
}

// The mappings' numbers to access, in order, so that a buffer with this many ways goes direct (see
// src/mode.stet). They go round more mappings than it has slots, so each hit has to search a set.
// src/store.tests checks that this is enough.
pub fn warm_up(mappings: Size, ways: Size) -> List<Int> {
  require mappings > 64

  // It goes direct after searching 4,096 groups of 16 ways. The spare rounds load the mappings,
  // even if some walks fault, and then use the buffer while it's direct.
  searches = 4096 / ways.ceil_div(16)
  spare_rounds = 8
  List.filled_by(searches + spare_rounds * mappings, time => time % mappings)
}
