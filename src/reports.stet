// What a machine tells its simulator.
import ./addresses { Frame, Mapping, Space, Tag }

// How an access ended. A miss and a fault both walked the page table, and a fault found nothing.
pub type Access = hit(Frame) | miss(Frame) | fault

pub fn Access.frame(self) -> Frame? {
  match self {
    :hit(frame) | :miss(frame) => frame
    :fault => none
  }
}

// The same, with the size of the mapping as well as its frame.
pub type SizedAccess = hit(Mapping) | miss(Mapping) | fault

pub fn SizedAccess.mapping(self) -> Mapping? {
  match self {
    :hit(mapping) | :miss(mapping) => mapping
    :fault => none
  }
}

// What a core does to its buffers: nothing, this many single invalidations, or a full flush.
pub type Work = nothing | invalidate(Size) | flush

// The tag that a switch gave its address space, and what the core had to do first.
pub data Switch { tag: Tag, generation: Int, work: Work }

// One core interrupted another on a space's behalf, and had it do this work.
pub data Interrupt { from: Int, to: Int, space: Space, work: Work }

// What it took to complete a space's unmappings.
pub data Shootdown {
  local_work: Work = :nothing,       // What the completing core did to its own buffers.
  interrupts: List<Interrupt> = [],  // Every one that was sent, in the order of the cores.
  deferred: List<Int> = [],          // The idle cores, which will do the work when they wake.
}

// One core's totals, since the machine was made.
pub data Counts {
  hits: Int = 0,
  misses: Int = 0,
  faults: Int = 0,
  flushes: Int = 0,
  invalidations: Int = 0,
  interrupts_received: Int = 0,
  deferrals: Int = 0,
}

// One core's hits and misses on mappings of one size. Its Counts include them.
pub data SizeCounts { hits: Int = 0, misses: Int = 0 }
