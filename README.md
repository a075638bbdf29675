# tlb
This Stet package models the translation buffers of a multiprocessor, for people who write simulators. A translation buffer, or TLB, is where a core remembers which frame of memory each recently used page maps to. Its entries go stale when a mapping changes, and the package works out what every core has to do about that.

Your simulator keeps the page tables, and tells the package of each task switch, memory access and unmapping. The package tells you which accesses hit, what work each core did, and which cores were interrupted.

## The words it uses
- A **space** is an address space, such as a process's. You name it with any u64.
- A **walk** is your own function that looks a page up in your page table. An access **hits** if the core's buffer has the page. Otherwise the package calls your walk, and the access is a **miss** if that finds the page, or a **fault** if it doesn't.
- A **tag** is a small number that marks one space's entries in one core's buffers, so that they can stay there while other spaces run. Each core has only a few tags, and recycles them.
- An **invalidation** drops a core's entries for one mapping. A **flush** drops all of its entries, and frees all of its tags.
- A **generation** is the time from one of a core's flushes to the next. They're numbered from 0.
- A **batch** holds the unmappings of one space that you've announced, but that the cores haven't yet carried out. Until you **complete** it, they can still use the old translations.
- A **shootdown** is what completing a batch does. One core interrupts the others that might hold stale entries, and has them drop those. An idle core isn't interrupted, and keeps the work in a **backlog** until it wakes.
- To **retire** a space is to end it, as when its process exits, and so free its tags.

## A first program
These commands make a project, and add the package to it.

```sh
stet new simulator tool empty
cd simulator
stet add PATH/TO/THIS/FOLDER local/tlb
```

Put this program in src/main.stet, and run it with `stet run src/main.stet`. Core 1 loads a page, and core 0 then unmaps it.

```stet
import local/tlb { Config, Frame, Machine, Page, Space }

fn main() {
  var machine = Machine(Config { cores: 4 })
  var page_table = Map<(Space, Page), Frame>()
  editor = Space(1)  // Any u64, such as a process id.
  page_table[(editor, 7)] = 42

  machine.switch_to(1, editor)
  before = machine.access(1, 7, (space, page) => page_table.get((space, page)))
  Console.print("{before}")

  page_table.swap_remove((editor, 7))  // Change your table before you complete.
  machine.unmap(editor, 7)
  for sent in machine.complete(0, editor).interrupts {
    Console.print("{sent.from} interrupts {sent.to}: {sent.work}")
  }

  after = machine.access(1, 7, (space, page) => page_table.get((space, page)))
  Console.print("{after}")
}
```

It prints this.

```text
miss(42)
0 interrupts 1: invalidate(1)
fault
```

demo/main.stet goes on to idle cores, flushes and recycled tags. In this folder, `stet build demo/main.stet -o tmp/demo && tmp/demo` prints demo/output.txt.

## Large and huge pages
A mapping is `:small` (1 page), `:large` (512 pages) or `:huge` (262,144 pages), and starts at a multiple of its size. Page numbers always count small pages. To use the larger sizes, call `access_sized`, whose walk says which size it found.

```stet
import local/tlb { BufferShape, Config, Machine, Mapping, Page, PageSize, Space }

// The table has each mapping under its first page.
fn walk(page_table: Map<(Space, Page), Mapping>, space: Space, page: Page) -> Mapping? {
  for size in PageSize.all {
    mapping = page_table.get((space, page - page % size.pages)) else continue
    if mapping.size == size { return mapping }
  }

  none
}

fn main() {
  var machine = Machine(Config { cores: 4 }, large: BufferShape { sets: 128, ways: 4 })
  var page_table = Map<(Space, Page), Mapping>()
  server = Space(1)
  page_table[(server, 512)] = Mapping { frame: 70, size: :large }  // Pages 512 to 1,023.

  machine.switch_to(1, server)
  for page in [700, 1023] {
    access = machine.access_sized(1, page, (space, wanted) => walk(page_table, space, wanted))
    Console.print("{access}")  // A miss and then a hit, each with frame 70 and size large.
  }

  page_table.swap_remove((server, 512))
  machine.unmap(server, 512, size: :large)
  Console.print("{machine.complete(0, server).interrupts[0].work}")  // invalidate(1)

  after = machine.access_sized(1, 700, (space, wanted) => walk(page_table, space, wanted))
  Console.print("{after}")  // fault
}
```

Every page of a mapping gives the same frame, so add `page % size.pages` yourself if you need it.

Each core has a buffer for each size. The three share its tags, and a full flush empties them all. An access hits if any of them has an entry around its page. If several do, as they may while a mapping changes size, the smallest answers, and only that one counts as used.

## Ending a process
Take the process off every core that's running it, `retire` its space, and then `complete` any batch that it left open. There's no need to unmap anything.

```stet
import local/tlb { Config, Machine, Space }

fn main() {
  var machine = Machine(Config { cores: 2, tags: 2 })
  server = Space(1)
  job = Space(2)
  machine.switch_to(0, server)
  for core in 0..2 { machine.switch_to(core, job) }
  machine.unmap(job, 7)  // It never gets to complete this.

  // The job exits. Retiring it while a core still runs it would panic.
  machine.switch_to(0, server)
  machine.go_idle(1)
  Console.print("{machine.retire(job)}")  // [0, 1]
  machine.complete(0, job)  // This frees its batch, if it has one, and disturbs no core.

  next = machine.switch_to(0, Space(3))
  Console.print("tag {next.tag}, {next.work}")  // tag 2, nothing
}
```

Each core that has a tag for the space gives it back, and drops that space's entries alone, at once, even if it's idle. No core is interrupted, woken or flushed, and no count changes. It takes about 100 ns for each of those cores, or longer if their buffers hold many entries (see [Speed and memory](#speed-and-memory)).

The number can be used again at once, and its batches pass a core by until that core runs it again. Work that an idle core has already put off is still reported and counted when it wakes.

An open batch stays open, and **keeps its memory until it's completed,** even if you never use the number again. Two million jobs that each leave one page unmapped hold about 260 MB. If you do use the number again, its next owner inherits the batch, which then drops that owner's pages and interrupts its cores. Completing it straight after retiring avoids both, and disturbs no core: none does any work, is interrupted or puts work off.

## Calls
Cores are numbered from 0, and start out idle. Page numbers are below 2^52, and a frame is any u64.

| Call | What it does |
|-|-|
| `switch_to(core, space)` | Runs a space. Returns its tag, the core's generation, and the work that the core did first. |
| `go_idle(core)` | Makes a core idle until its next switch. |
| `access(core, page, walk)` | Returns `:hit(frame)`, `:miss(frame)` or `:fault`. Calls your `walk` unless it's a hit. What that finds is small, but an entry of any size can hit. |
| `access_sized(core, page, walk)` | The same, with a `Mapping { frame, size }` in place of each frame. |
| `unmap(space, first, count = 1, size = :small)` | Adds `count` mappings of that size to the space's batch. `first` is a multiple of the size. Use it for a changed mapping too. Cores can still use the old translations. |
| `unmap_all(space)` | Adds every page. Once that's completed, the number can be reused, though `retire` is the cheaper way to end a process. Switch cores away from the space first, or they'll be interrupted for the number's next owner, until their next full flush or the number's retirement. |
| `complete(core, space)` | Carries out the batch. Returns the core's `local_work`, the `interrupts` sent and the cores that `deferred`. |
| `retire(space)` | Ends a space that no core is running. Returns the cores that gave a tag back, in order. |
| `running(core)`, `counts(core)`, `has_core(core)` | Return a core's space, its totals, and whether it exists. |
| `counts_for(core, size)` | Returns a core's `hits` and `misses` of one size, which its totals include. |

| Config | Default | Meaning |
|-|-|-|
| `cores` | | The number of cores, which is at least 1. |
| `sets`, `ways` | 16, 4 | The small buffer has `sets` sets, each of `ways` entries. `sets` is a power of two, `ways` is at least 1, and there are at most 2^32 entries. A full set replaces its least recently used entry. |
| `tags` | 8 | The tags on each core, from 1 to 4095. A space may have a different tag on each core. |
| `max_invalidations` | 32 | The most mappings to invalidate singly, up to 2^32. With 0, every batch is a flush. |

`Machine(config, large, huge)` also takes a `BufferShape { sets, ways }` for each of the other buffers, under the same limits. They default to 8 × 4 and 1 × 4. The low bits of a mapping's number, which is its first page divided by its size, choose its set.

A number outside these ranges panics, and so does an access by an idle core, or retiring a space that a core is running. That last panic comes before any core has given its tag back.

## How it chooses
A space that needs a tag gets the core's lowest free one, whether it was given back or never used. When none is free, the core flushes its buffers and starts a new generation, without involving any other core. Every other full flush starts a generation too.

A batch is done as single invalidations, or as a full flush if it has more than `max_invalidations` mappings, whatever their sizes. An invalidation drops each of the space's entries that shares a page with it. So unmapping one small page drops the large entry around it, and unmapping a large page drops the small entries inside it. The first row that fits says what each core does.

| The core | What happens |
|-|-|
| hasn't run the space since its last full flush, or since the space was retired | Nothing. |
| is idle | The work waits until it wakes. A backlog that passes the limit becomes one flush. |
| is completing the batch | It does the work. |
| is any other | It's interrupted once, and does the work. |

## Speed and memory
A simulated server with 64 cores and 400 spaces, in which 97 in 100 accesses hit, gets through 500 million accesses in about 2.5 s. These are rough times for single calls, from an optimized build on a shared x86-64 machine. A shape such as 16 × 4 is the small buffer's sets and ways.

| Call | With the default 16 × 4 | With a full 128 × 12 |
|-|-|-|
| A small hit | 3 ns | 5 ns |
| A large or a huge hit | 8 or 12 ns | 15 or 21 ns, with 512 such mappings in use |
| A miss, without your walk | 11 ns | 38 ns |
| Unmapping and completing a small page, for each core that might hold it | 25 to 50 ns | 25 to 50 ns |
| The same for a large or a huge page | 45 or 90 ns | 1,300 ns |
| Retiring a space, for each core that has a tag for it | 100 ns, or 270 ns with 4,096 cores | 1,300 ns |

A switch takes 27 ns, or 45 ns if it needs a new tag.

A core takes about 9 KB, and a buffer of over 64 entries adds 69 to 101 bytes for each entry. All of that is allocated at the start, so that an access never has to allocate.

Three settings cost much more when they're far beyond real hardware's:
- **`ways`.** A miss, a fault and a hit on a larger size each search a whole set, even an empty one. A miss in a full set takes 23 ns with 64 ways and 1,700 ns with 1,024, and searching 1 × 2^20 takes 100 µs. So model a buffer that never fills with many sets, such as 65,536 × 16. [Very large buffers](#very-large-buffers) has its times for huge pages and for retiring.
- **`cores`.** Each space that has a tag takes a bit for every core up to the highest that has run it. With eight spaces of their own each, 4,096 cores take 49 MB in all, 16,384 take 320 MB and 65,536 take 2.8 GB. At 16,384, a shootdown or a switch that needs a tag takes up to 400 ns more.
- **`max_invalidations`.** An idle core keeps 24 bytes for each `unmap` that it sleeps through, until its backlog passes this limit. With 2^32, a million of them and 63 idle cores take 1.5 GB.

### Very large buffers
A long unmapping, a retirement or a flush takes time for the entries that a buffer holds now, of every space. Its empty places and what it once held cost nothing. With up to 16 ways and up to 1,536 entries, each of them averages under 20 µs in each buffer, however many sets that has. These times are for one core, with a 65,536 × 16 small buffer:

| Call | Empty | With 1,536 entries | Full |
|-|-|-|-|
| Unmapping one huge page | 0.05 µs | 1.5 µs | 1 ms |
| Unmapping five or more huge pages | 0.05 µs | 1.5 µs | 2 ms |
| Retiring a space | 0.1 µs | 1.6 µs | 2 ms |
| An unmapping or a retirement that drops every entry | | 4 µs | 7 ms |
| An unmapping that becomes a flush | 0.1 µs | 1 to 3 µs | 0.1 to 0.4 ms |

Dropping many of 1,536 entries can take up to 15 µs if their pages are a power of two apart, such as 256, since their sets then collide in the host's cache.

## What's proved and what's tested
A test tries some inputs, but a proof covers them all, within the limits that the end of this section gives. The rules below are proved for every `Config`, every shape of buffer and all three sizes. The first four are proved of a simulator with a page table (proved.stet), which may make any calls in any order.
- **Once an unmapping completes, no core can use the old translation,** even one that slept through it. After you change or remove a mapping, it's enough to unmap **any one of its pages** and complete that, or to retire its space. Until then a hit may give the old mapping. A miss or a fault always gives what your walk finds.
- **A recycled tag never exposes its previous owner's entries,** whether a flush or a retirement freed it. An access gives only a frame that its own space has, or had, for that page.
- **A core that hasn't run a space since its last full flush is never interrupted on that space's behalf.** Nor is one that hasn't run it since it was retired.
- An idle core is never interrupted, and a batch interrupts a busy one at most once.

The rest are proved of single calls. Your own proofs can use the claims in tlb.stet too.
- **Retiring a space interrupts no core, and costs no other space an entry.** The space loses every tag and entry, and every other space keeps its own. The call returns exactly the cores that had a tag for it, in order. No core is woken, `counts` gives the same totals, and open batches stay as they were. It never returns if a core is running the space.
- **A core flushes for want of a tag only when none is free.** A switch reports a flush only if the core had put one off, or if the space has no tag and every tag has an owner. Any other switch gives the tag that the space has at that moment, or the lowest free one if it has none.
- Every interruption is reported. A core's `interrupts_received` goes up exactly when `complete` lists it in `interrupts`. A busy core that's neither listed nor completing the batch is left exactly as it was.
- An access hits exactly when the core has an entry for the page in the running space. If it has several, the smallest answers. A miss loads an entry for its own mapping's pages alone. If your walk fails, nothing changes.
- A batch becomes a flush exactly when it's given more than `max_invalidations` mappings. Each counts as one whatever its size, and counts again if you unmap it again. Until then the batch has only the pages that you gave it. Each interruption reports the batch's work, and completing an empty batch disturbs no core.
- Completing a space's batch straight after retiring it leaves no batch open, and reports no work, interruption or deferral. No core changes.
- An access never allocates or frees unless your walk does, even in a copy of a machine. You can claim `never allocates` over it.

### Where the proofs stop
- The proofs cover calls that return. That a valid call doesn't panic is only tested. A call's arguments, and the indexes that aren't proved, are checked at run time.
- The rules about `access` and `access_sized` are proved for the walks in this package, which include a page table and one that fails. Your program's proofs check those calls' claims again for your walks.
- The proofs say what a core mustn't use, and little about what it keeps or reports. So your hit rates and most counts rest on tests. These are **only tested**:
  - that a buffer has the shape that you asked for
  - that a long unmapping, a retirement or a flush takes time only for what a buffer holds now, and meets the 20 µs limit
  - that an entry stays until one of its pages is unmapped, a flush is reported, its space is retired, or a miss replaces it. (It's proved that an invalidation drops only its own space's entries that share a page with it. That a core does only the invalidations you asked for is tested.)
  - that a miss replaces only a full set's least recently used entry, where only the entry that answers an access counts as used, and a retired space's places count as empty
  - that a space's tag stays the same from one switch to the next, unless the core flushes or the space is retired
  - that your walk is called once for a miss or a fault, and never for a hit
  - when an idle core's backlog becomes a flush, and how many invalidations it reports on waking
  - a switch's generation, its tag after a flush, the `deferred` list, that `local_work` reports single invalidations, and how each count but `interrupts_received` goes up

## Working on the package
`stet prove --thorough` checks the proofs, and `stet test --thorough --scripts` runs all of the tests. NOTES.md lists the rules that a change has to keep.

| Where | What it checks |
|-|-|
| tlb.tests, tests/sizes.tests and tests/retire.tests | They have worked cases of the main calls, of large and huge pages, and of retiring. |
| tests/misuse.tests | It checks that a caller's mistake panics. |
| tests/model.tests | It compares every result, count and call of the walk with a plain version of the package, for all three sizes and buffers of many shapes. |
| tests/rules.tests | It watches as a simulator would for a stale or foreign translation, a needless or unreported interruption, a needless flush for a tag, and a retirement that disturbs others. It tries random runs, and every run of six steps in three small worlds. |
| test/large.stet | It tries the largest sizes: 16,384 cores, two million spaces, a million entries of each size, an unmapping of 2^32 huge pages, and runs of eight million steps. |
| test/roomy_buffer.stet | It has worked cases of a 65,536 × 16 buffer. |
| tests/timed/limits.stet | It checks the 20 µs limit in buffers of many shapes and pasts. test/limits.sh runs it on an optimized build, against a real clock. |

The times above come from bench/main.stet, which times each call, and bench/server.stet, which is the simulated server.

package.counts tells the compiler which branches are usual, which saves a caller about a tenth of its time. After changing the code, take it again with `stet build bench/server.stet --profile --for-package -- tmp/server 30`.
