# Notes

## Open questions
None.

## Rules that must always hold
Each holds for small, large and huge pages.
1. Once an unmapping completes, no core can use the old translation, even one that slept through it. Unmapping any one page of a mapping ends the old translation for all of its pages.
2. A recycled tag never exposes its previous owner's entries, whether a flush or a retirement freed it. Nor does a retired number show its next owner the old ones.
3. A core that hasn't run an address space since its last full flush is never interrupted on that space's behalf. Nor is one that hasn't run the number since it was retired.
4. An idle core is never interrupted, and a batch interrupts a busy one at most once.
5. Every interruption sent is reported.
6. An access never allocates, unless its walk does.
7. An entry answers only for its own space, and only for the pages of its own mapping.
8. Retiring a space interrupts no core, and costs no other space an entry.
9. A core flushes for want of a tag only when none is free.
10. A long unmapping or a retirement takes time for what a buffer holds now, and not for its empty places or what it once held. That includes an unmapping that becomes a flush.

## Other rules
- A space is its number. So a core that's running a space when its `unmap_all` completes is interrupted for the number's next owner too, until its next full flush or the number's retirement.
- A busy core that has run the space since its last full flush is interrupted, even if it has moved on to another.
- A shootdown is one step, in which every interruption is sent and handled. The window for stale translations lies between `unmap` and `complete`.
- Only the sizes of real hardware need to be cheap, and a buffer of up to 16 ways and any number of sets while it's nearly empty. With 1,536 entries or fewer, an unmapping or a retirement averages under 20 µs in it.
- Tags belong to a core, so a space may have a different one on each. A space that has exited keeps its tag until it's retired, or until that core's next full flush.
- A core "might hold" a space's entries if it has run the space since its last full flush and the space's last retirement, which is all that a kernel could know. Its buffers aren't searched first.
- A core that flushes while it's running a space has run that space since the flush. The space's tag becomes 1, which isn't reported until the next switch to it.
- A mapping that's unmapped twice in a batch counts as two invalidations, and one that no buffer has still counts. An invalidation counts once, however many entries it drops.
- An unmapping with a count of 0 drops nothing, not even the larger entry around its first page. That page must still be a multiple of the size.
- A fault isn't cached, so mapping a new page needs no call. It has no size, and is counted only in the totals.
- An idle core may complete a batch, and then puts off its own share of the work.
- A waking core does all of its backlog, whichever space it wakes to run.
- A retired space's entries go at once, even from an idle core. So a miss fills their places before it replaces a live entry.
- Retiring a space that a core is running panics, before any core has given its tag back.
- A batch that's open when its space is retired belongs to the number. If the next owner runs before it's completed, it drops that owner's pages and interrupts its cores.
- Work that was put off for a retired space still counts toward the backlog's limit, so it can still become a flush when the core wakes. It drops nothing of the tag's next owner.
- A program that uses only small pages builds unchanged and gets the same answers, even if it lists every field of a `Config` or a `Counts`, or prints one. So sizes have calls and types of their own.
