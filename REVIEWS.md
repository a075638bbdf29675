# Reviews

## 2027-01-07, of f83595c
**No bug found.**

### What I tried
Each of these was a program that added the package with `stet add`.
- About 160 million random calls in 400 optimized runs, with every result compared with a model of my own. They had 1 to 200 cores, 1 to 4,095 tags, 18 shapes for each of the three buffers, and `max_invalidations` from 0 to 2^32. They used the first and last pages, strided pages, spaces 0 and 2^64 - 1, overlapping sizes, empty unmappings, retired numbers that came back, copies of the machine, and up to 3 million calls on one core. Nothing differed or panicked.
- README.md's three examples, which release and print what it says, and the demo, which prints demo/output.txt.
- Walks that loop, edit the page table, fail, print or access a second machine, and a caller that claims `never allocates`. That program releases and gives the right answers. A caller can also prove that a retired number's first access doesn't hit.
- Timing hits, switches, flushes, long unmappings and retirements, while changing the shape, tags, cores or stride. Hits took 2 to 43 ns.

### For the owner to decide
README.md or NOTES.md names each of these, so none counts as a bug. None gives a stale translation.
1. **A batch that's open when its space is retired stays until someone completes it.** Two million jobs that each call `unmap` once and are then retired took 264 MB, against 13 MB if each batch is completed. The number's next owner inherits it too: after `unmap_all(B)` and `retire(B)`, a new B's unmapping of one page flushed another core, and a server there lost its entry. The ticket asks for the batch to stay. README.md's example of ending a process doesn't complete one, and its text warns of the inheriting but not of the memory.
2. **Retiring stays slow in a very large buffer that was once full.** With 65,536 × 16, a job that touches one page took 0.2 µs from its switch to its retirement. After another space had loaded a million entries and been retired (10 ms), each such job took 1.4 ms, though the buffer was empty. That lasts until a flush, which a program that retires its spaces may never have. With 128 × 12, a retirement took 2 to 4 µs.
3. **A retired space's put-off work can still flush a core.** An idle core puts off 32 pages of B, B is retired, and the core puts off one page of A. It wakes with a flush, and A's other page misses. The ticket asks for that work to be reported as before.
4. **`unmap_all` doesn't free a number on a core that's running it.** The core moved on to another space, and was still interrupted for the number's next owner. `retire` avoids that.
