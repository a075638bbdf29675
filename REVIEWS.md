# Reviews

## 2027-01-07, of f83595c
**No bug found.**

### What I tried
Each of these was a program that added the package with `stet add`.
- About 160 million random calls in 400 optimized runs, with every result compared with a model of my own. They had 1 to 200 cores, 1 to 4,095 tags, 18 shapes for each of the three buffers, and `max_invalidations` from 0 to 2^32. They used the first and last pages, strided pages, spaces 0 and 2^64 - 1, overlapping sizes, empty unmappings, retired numbers that came back, copies of the machine, and up to 3 million calls on one core. Nothing differed or panicked.
- README.md's three examples, which release and print what it says, and the demo, which prints demo/output.txt.
- Walks that loop, edit the page table, fail, print or access a second machine, and a caller that claims `never allocates`. That program releases and gives the right answers. A caller can also prove that a retired number's first access doesn't hit.
- Timing hits, switches, flushes, long unmappings and retirements, while changing the shape, tags, cores or stride. Hits took 2 to 43 ns.

### For the owner to decide
README.md or NOTES.md names each of these, so none counts as a bug. None gives a stale translation.
1. **A batch that's open when its space is retired stays until someone completes it.** Two million jobs that each call `unmap` once and are then retired took 264 MB, against 13 MB if each batch is completed. The number's next owner inherits it too: after `unmap_all(B)` and `retire(B)`, a new B's unmapping of one page flushed another core, and a server there lost its entry. The ticket asks for the batch to stay. README.md's example of ending a process doesn't complete one, and its text warns of the inheriting but not of the memory.
2. **Retiring stays slow in a very large buffer that was once full.** With 65,536 × 16, a job that touches one page took 0.2 µs from its switch to its retirement. After another space had loaded a million entries and been retired (10 ms), each such job took 1.4 ms, though the buffer was empty. That lasts until a flush, which a program that retires its spaces may never have. With 128 × 12, a retirement took 2 to 4 µs.
3. **A retired space's put-off work can still flush a core.** An idle core puts off 32 pages of B, B is retired, and the core puts off one page of A. It wakes with a flush, and A's other page misses. The ticket asks for that work to be reported as before.
4. **`unmap_all` doesn't free a number on a core that's running it.** The core moved on to another space, and was still interrupted for the number's next owner. `retire` avoids that.

## 2027-01-07, of 1847dc1
**One bug, of speed.** I saw no wrong answer, and no panic on a valid call.

### The bug
**Unmapping one huge page takes over a millisecond on each core, with the shape that README.md recommends for a buffer that never fills.**

Input, in a program made by `stet build`:
```stet
var machine = Machine(Config { cores: 64, sets: 65_536, ways: 16 })
for core in 0..64 { machine.switch_to(core, Space(1)) }
for _ in 0..2000 {
  _ = machine.access_sized(0, 0, (_, _) => Mapping { frame: 1, size: :huge })
  machine.unmap(Space(1), 0, count: 1, size: :huge)
  machine.complete(0, Space(1))
}
```

It should take well under a second. No small page is ever loaded, and the same loop takes 0.04 s with `count: 5`, which unmaps those pages and more. README.md offers 65,536 × 16 as the way to avoid a slow setting, doesn't list `sets` among the costly ones, and gives 2,400 ns as its longest time for a huge page.

It took **2 min 47 s**, with the right counts. With 1,536 small entries on each core it took the same, against 0.5 s for `count: 5`. On one core, with an empty small buffer:

| Small buffer | 1 huge page | 4 | 5 |
|-|-|-|-|
| 16,384 × 15 | 0.2 µs | 0.2 µs | 0.3 µs |
| 16,384 × 16 | 1,200 µs | 0.2 µs | 0.2 µs |
| 65,536 × 16 | 1,100 µs | 4,100 µs | 0.2 µs |

NOTES.md says that only the sizes of real hardware need to be cheap, and the ones that I tried are. I count this anyway, because a user gets here by following README.md's advice, and nothing warns of it.

### What else I tried
Each of these was a program that added the package with `stet add`, and none found anything.
- Long runs: 1.5 billion accesses, 40 million to a core, each compared with a model of my own. The hot pages changed in phases, from one to twice a buffer's entries, with all three sizes, sleeps, unmappings, retirements and copies of the machine. After 4.4 billion hits on one core, the counts and the next entry to be replaced were right.
- Other builds: 27 million of those accesses agreed with the model as JavaScript, as Wasm and with `--dev`.
- The ticket's promise to programs that never retire. The benchmarks from before it, and the server benchmark from before large pages, build unchanged, print the same results and are as fast, within this machine's noise.
- Walks that are recursive, generic or stored, or that sleep or panic in a task, and four tasks that share one machine. That program releases and gives the right answers.
- 26 misuses in an optimized build, such as a misaligned page, a count that overflows, a bad shape or an idle core's access to a cached page. Each panics. A buffer of 2^26 entries works, and one of 2^32 stops at once for lack of memory on this machine.
- Times with a million open batches, a million spaces numbered like aligned addresses, and a million unmappings in one batch or one backlog. No call took more than 2 µs for each space or unmapping.

### For the owner to decide
Nothing new. The four points of the last review still stand, since no code has changed.
