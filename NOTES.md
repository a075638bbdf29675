# Notes

## Open questions
- **Should a core that has moved on to another address space be interrupted?** SPEC.md puts work off only for idle cores. So a busy core that has run the space since its last full flush is interrupted, though its work could safely wait for its next switch.
- **Is a reused number a new address space, for rule 3?** Here a space is its number, and an exit looks like an exec, which carries on. So a core that's running a space when its `unmap_all` completes is interrupted for the number's next owner too, until its next full flush. A call that ends a space could prevent that.
- **Who keeps the page tables?** SPEC.md's inputs have no mappings, so the simulator does, and a miss calls its walk. It has to change its table before it completes an unmapping, or the walk brings the old translation back.
- **Does a shootdown take time?** Here it's one step, in which every interruption is sent and handled. The window for stale translations lies between `unmap` and `complete`.
- **Should very wide sets, or tens of thousands of cores, be cheap?** SPEC.md gives no sizes, so the package is built for those of real hardware, and README.md says what larger ones cost. An index for each set and sparse sets of cores would cut those costs, for more code and proof.

## Rules that must always hold
1. Once an unmapping completes, no core can use the old translation, even one that slept through it.
2. A recycled tag never exposes its previous owner's entries.
3. A core that hasn't run an address space since its last full flush is never interrupted on that space's behalf.
4. An idle core is never interrupted, and a batch interrupts a busy one at most once.
5. Every interruption sent is reported.
6. An access never allocates, unless its walk does.

## Other rules
- Tags belong to a core, so a space may have a different one on each. A space that has exited keeps its tag until that core's next full flush.
- A core "might hold" a space's entries if it has run the space since its last full flush, which is all that a kernel could know. Its buffer isn't searched first.
- A core that flushes while it's running a space has run that space since the flush. The space's tag becomes 1, which isn't reported until the next switch to it.
- A page that's unmapped twice in a batch counts as two invalidations, and one that no buffer has still counts.
- A fault isn't cached, so mapping a new page needs no call.
- An idle core may complete a batch, and then puts off its own share of the work.
- A waking core does all of its backlog, whichever space it wakes to run.
