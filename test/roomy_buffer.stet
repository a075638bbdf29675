// Worked cases of a 65,536 × 16 buffer, which is too large for an ordinary test. Those that have a
// time limit are in tests/timed/limits.stet.
import tlb { Counts }
import ./support/checks { insist }
import ./support/roomy { a, b, beside_a_large_process, c, hits, insist_kept, load, roomy_machine }

fn edges_of_a_huge_page() {
  var machine = roomy_machine()
  machine.switch_to(0, b)
  load(edit machine, 0, 262_144, 1)
  machine.switch_to(0, a)
  pages = [262_143, 262_144, 524_287, 524_288]
  for page in pages { load(edit machine, 0, page, 1) }

  machine.unmap(a, 262_144, size: :huge)
  insist(machine.complete(0, a).local_work == :invalidate(1), "it's one invalidation")
  found = pages.map(page => hits(edit machine, 0, page))
  insist(found == [true, false, false, true], "only the pages inside it are gone")
  machine.switch_to(0, b)
  insist_kept(edit machine, 0, 262_144, 1)
}

fn order_of_use_survives() {
  var machine = beside_a_large_process()
  for way in 0..16 { load(edit machine, 0, way * 65_536, 1) }
  insist_kept(edit machine, 0, 0, 1)
  machine.retire(b)
  load(edit machine, 0, 1_048_576, 1)
  found = [0, 131_072, 65_536].map(page => hits(edit machine, 0, page))
  insist(found == [true, true, false], "the least recently used page is replaced")
}

fn buffer_fills_again() {
  var machine = beside_a_large_process()
  load(edit machine, 0, 0, 1536)
  machine.retire(b)
  machine.switch_to(0, c)
  load(edit machine, 0, 0, 1_048_576)
  insist_kept(edit machine, 0, 0, 1_048_576)
  insist(machine.counts(0) == Counts { misses: 2_050_112, hits: 1_048_576 }, "the counts when full")
  machine.switch_to(0, a)
  insist(not hits(edit machine, 0, 0), "a full buffer has replaced the older space's page")
}

fn main() {
  edges_of_a_huge_page()
  order_of_use_survives()
  buffer_fills_again()
}
