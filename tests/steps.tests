// Small machines, and things to do to them. The ranges are narrow so that steps often collide.
import random
import tlb { Config }

pub const cores = 3
pub const spaces = 4
pub const pages = 8

pub type CoreNumber = Int where 0 <= it < cores
pub type SpaceNumber = Int where 0 <= it < spaces
pub type PageNumber = Int where 0 <= it < pages
pub type Few = Int where 1 <= it <= 4

pub type Step =
  | switch_to(CoreNumber, SpaceNumber)
  | go_idle(CoreNumber)
  | access(CoreNumber, PageNumber)
  | unmap(SpaceNumber, PageNumber, PageNumber)  // The first page, and how many.
  | unmap_all(SpaceNumber)
  | complete(CoreNumber, SpaceNumber)

pub data Shape { set_bits: Few, ways: Few, tags: Few, max_invalidations: PageNumber }

pub fn Shape.config(self) -> Config {
  Shape { set_bits, ways, tags, max_invalidations } = self
  Config { cores, sets: 1 << (set_bits - 1), ways, tags, max_invalidations }
}

// Generated lists are short and flush often. This run has enough accesses to fill the buffers.
pub fn long_run(seed: u64) -> List<Step> {
  var rng = random.new(seed)
  List.filled_by(600, _ => {
    core = CoreNumber(rng.below(cores))
    space = SpaceNumber(rng.below(spaces))
    page = PageNumber(rng.below(pages))
    match rng.below(100) {
      0 => Step.unmap_all(space)
      1..=4 => Step.go_idle(core)
      5..=15 => Step.switch_to(core, space)
      16..=25 => Step.unmap(space, page, rng.below(4))
      26..=35 => Step.complete(core, space)
      else => Step.access(core, page)
    }
  })
}
