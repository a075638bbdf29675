core 0 runs space 1: tag 1, generation 0
core 0 reads page 1: miss(101)
core 1 runs space 1: tag 1, generation 0
core 1 reads page 1: miss(101)
core 2 runs space 1: tag 1, generation 0
core 2 reads page 1: miss(101)
core 2 reads page 1: hit(101)
core 3 runs space 2: tag 1, generation 0

A small batch is invalidated page by page.
core 0 unmaps pages [0, 1] of space 1: invalidate(2)
  interrupts core 1: invalidate(2)
  lets core 2 sleep
core 1 reads page 1: fault

The idle core catches up as it wakes.
core 2 runs space 1: tag 1, generation 0
  first: invalidate(2)
core 2 reads page 1: fault

A large batch is flushed.
core 0 unmaps pages [2, 3, 4] of space 1: flush
  interrupts core 1: flush
  interrupts core 2: flush

Core 1 recycles the database's tag, and is left alone from then on.
core 1 reads page 7: miss(107)
core 1 runs space 2: tag 2, generation 1
core 1 runs space 3: tag 1, generation 2
  first: flush
core 1 reads page 7: fault
core 0 unmaps pages [7] of space 1: invalidate(1)
  interrupts core 2: invalidate(1)
