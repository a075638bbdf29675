// Long runs of calls for machines of real sizes. Each is drawn from a workload, which says how
// often each call is made, and with which spaces and pages.
import random { Rng }
import tlb { Config, Page, PageSize, Space, page_count }

// A page, and the size that a walk would find there. One without a size is reached by `access`.
pub data Target { page: Page, size: PageSize? = none }

pub type Call =
  | switch_to
  | go_idle
  | access
  | access_without_size
  | unmap(Size)        // Fewer than this many small pages.
  | unmap_sized(Size)  // Fewer than this many mappings of any one size.
  | unmap_all
  | complete
  | retire

// A call, and how many times in 1,000 it's made. The rest are accesses.
pub type Share = (Call, Size)

pub data Workload { spaces: List<Space>, targets: List<Target>, shares: List<Share> }

pub fn Workload.draw_call(self, edit rng: Rng) -> Call {
  var roll = rng.below(1000)
  for (call, times) in @shares {
    if roll < times { return call }
    roll -= times
  }

  :access
}

pub fn Workload.draw_space(self, edit rng: Rng) -> Space { @spaces[rng.below(@spaces.size)] }

// The earlier targets are the hotter ones.
pub fn Workload.draw_target(self, edit rng: Rng) -> Target {
  @targets[rng.below(1 + rng.below(@targets.size))]
}

// The same workload, with this many of each 1,000 calls retiring a space instead of accessing.
pub fn Workload.with_retirements(self, times: Size) -> Workload {
  Workload { ..self, shares: @shares + [(:retire, times)] }
}

// Fills a buffer several times over, from far-apart regions that include the first and last pages.
pub fn small_pages(config: Config, edit rng: Rng) -> Workload {
  Config { sets, ways, .. } = config
  pages = List.filled_by(20 + rng.below(150), _ => {
    (rng.below(4) << 50) + rng.below(100) * sets + rng.below(min(sets, 128 / ways))
  })

  Workload {
    spaces: [Space(0), Space(1), Space(2)],
    targets: ([0, page_count - 1].list() + pages).map(page => Target { page }),
    shares: [
      (:switch_to, 14),
      (:go_idle, 3),
      (:unmap(9), 25),
      (:unmap(400), 3),
      (:unmap_all, 1),
      (:complete, 45),
    ],
  }
}

// Each size has more mappings than most buffers have entries, in three regions that overlap a
// little.
pub fn all_sizes(edit rng: Rng) -> Workload {
  targets = List.filled_by(60 + rng.below(400), _ => {
    size = PageSize.all[rng.below(3)]
    number = rng.below(150) + if size == :small { 0 } else { rng.below(2) * 512 }
    page = number * size.pages + rng.below(size.pages)
    Target { page: if rng.below(8) == 0 { page_count - 1 - page } else { page }, size }
  })

  Workload {
    spaces: [Space(0), Space(1)],
    targets,
    shares: [
      (:switch_to, 9),
      (:go_idle, 3),
      (:access_without_size, 40),
      (:unmap_sized(3), 25),
      (:unmap_sized(600), 3),
      (:unmap_all, 1),
      (:complete, 40),
    ],
  }
}

// Switches often among this many spaces, which all use the same four pages.
pub fn many_spaces(count: Size, edit rng: Rng) -> Workload {
  Workload {
    spaces: List.filled_by(count, at => Space(if at == 0 { 0 } else { rng.next() })),
    targets: List.filled_by(4, page => Target { page }),
    shares: [(:switch_to, 340), (:go_idle, 60), (:unmap(3), 80), (:unmap_all, 2), (:complete, 80)],
  }
}
