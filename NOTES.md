# Notes

## Open questions
None.

## Rules that must always hold
Each holds for small, large and huge pages.
1. Once an unmapping completes, no core can use the old translation, even one that slept through it. Unmapping any one page of a mapping ends the old translation for all of its pages.
2. A recycled tag never exposes its previous owner's entries, whether a flush or a retirement freed it. Nor does a retired number show its next owner the old ones.
3. A core that hasn't run an address space since its last full flush is never interrupted on that space's behalf. Nor is one that hasn't run the number since it was retired.
4. An idle core is never interrupted, and a batch interrupts a busy one at most once.
5. Every interruption sent is reported.
6. An access never allocates, unless its walk does.
7. An entry answers only for its own space, and only for the pages of its own mapping.
8. Retiring a space interrupts no core, and costs no other space an entry.
9. A core flushes for want of a tag only when none is free.
10. A long unmapping or a retirement takes time for what a buffer holds now, and not for its empty places or what it once held. That includes an unmapping that becomes a flush. With up to 16 ways, any number of sets and at most 1,536 entries, each averages under 20 µs. Apart from that, only the sizes of real hardware need to be cheap.

## Other rules
- A shootdown is one step, in which every interruption is sent and handled.
- A core's buffers aren't searched before it's interrupted, since a kernel couldn't know what they hold. Having run the space is enough, even if the core has moved on to another.
- A space that has exited keeps its tag on a core until it's retired, or until that core's next full flush.
- A core that flushes while it's running a space has run that space since the flush. The space's tag becomes 1, which isn't reported until the next switch to it.
- An invalidation counts once, whether it drops many entries or none.
- An unmapping with a count of 0 drops nothing, not even the larger entry around its first page. That page must still be a multiple of the size.
- A fault isn't cached, so mapping a new page needs no call. It has no size, and is counted only in the totals.
- An idle core may complete a batch, and then puts off its own share of the work.
- A waking core does all of its backlog, whichever space it wakes to run.
- Work that was put off for a retired space still counts toward the backlog's limit, so it can still become a flush when the core wakes. It drops nothing of the tag's next owner.
