# Reviews
Each review describes the commit that it names. Both bugs below have since been fixed, and the owner has answered the questions.

## 2027-01-07, at 6131755
One bug was found. No list lost or changed a value, and no valid call panicked.

### Bug: a pool whose lists are all cleared refuses a growing list that a new pool takes
**The right answer.** Every call below should work, as it does in a new pool with the same limit. Rule 7 in NOTES.md is "Once I've cleared every list, a pool takes any list that a new one would", and README.md says the same. Neither limits that to a list that's made in one call. It matters to anyone who reuses a limited pool between batches.

**The same list twice.** The first round works. In the second, the 2,049th append fails with `Full`.

```stet
var pool = Pool.new(max_bytes: 7 * 4096), list = Handle.empty()
for _ in 0..2 {
  for value in 0..3000 { pool.append(edit list, u32(value)) }
  pool.clear(edit list)
}
```

**Reserving, in a large pool.** In a new pool of 100 MiB, the last two lines report room for 16,777,214. Here `reserve` fails with `Full`, with 8 bytes in use. So does an `extend` by as many, though `list_of` takes all 10,000,002 entries once that list is cleared.

```stet
var pool = Pool.new(max_bytes: 100 << 20)
var lists = List.filled_by(1_000_000, _ => pool.list_of(List.filled(10, u32(1))))
for edit list in lists { pool.clear(edit list) }
var list = pool.list_of([1, 2])
room = pool.reserve(edit list, 10_000_000)
```

**Appending, in a pool of 64 KiB.** A new one takes 5,000 appends. After one list of 5,000 has been made by `list_of` and cleared, it refuses the 4,097th.

### For the owner to decide
README.md or NOTES.md names each of these gaps, so they aren't counted as bugs.
1. **Should a pool refuse a call while most of its pages are wholly free?** Fill 64 MiB with lists of two entries, and clear all but every 512th. `list_of([1, 2, 3])` is refused, fairly, since each page has a list. Now clear 16,000 of the 16,384 that are left. It's refused again, with 3,072 bytes in use and 16,000 free pages. NOTES.md allows that (one block back for every 512 that are free), but README.md's "It first tries the pages that other lists have freed" has no exception.
2. **Should an empty list be able to reserve room?** This is the open question in NOTES.md. In a pool whose limit is 0, reserving 1,000 in an empty list succeeds and reports 0, and the second append is refused. So a caller who treats success as room is left with half a node, which the ticket wanted to prevent.
3. **Is a full pool's search for pages quick enough?** Fill a pool with lists of 1,024 entries, and clear the first half and every other one of the rest. Then make lists of 2,048 until one is refused. That took 10 s in 1 GiB, 37 s in 2 GiB and 163 s in 4 GiB, where a new pool makes the same 262,144 lists in 0.5 s. It's within README.md's 0.2 ms a call on 1 GiB, but the time for each call grows with the pool.
4. **Should reserving between turns move a list every time?** With [1, 2, 3], 1,000 rounds of reserving 100, appending and popping moved it at every pop. README.md warns of this, and the ticket keeps the rule for removals, but SPEC.md says that alternating never causes repeated moves.

Two gaps that the owner has already settled behave as NOTES.md says. Another pool's handle silently overwrote a list. A 64 MiB pool whose only list had been cut from 32 MiB to two entries kept that whole block, and refused a list of 36 MiB.

### What was tried
- 12 million random calls of every kind, in a built program, against plain lists. They used 6,000 pools, with and without limits, values around 2^31 and 2^32, and functions for `filter` and `rewrite` that keep state. About 810,000 were refused. Values, `used_bytes`, the limit and reserved room were right after each call, and so was the freeze.
- Clearing such a pool and making its longest list in one call, which always worked.
- Freezes of 0 to 3 million lists and up to 420 MB, including counts on either side of 32,768.
- Sorting and dropping repeats on 10 million equal, reversed, alternating and scattered entries, which took under 0.3 s each, and using full pools of up to 2 GiB as a cache.
- The README's examples and extending a list by itself, in another project that added the package, and the ticket's cases, by their tests.
- Not tried: regions over 4 GiB, and a list of 2^30 entries.

## 2027-01-07, second review, at 3019456
This one looked where the first didn't. One more bug was found, and it's about time. No list lost or changed a value, and no valid call panicked. The code hasn't changed, so the bug above is still open.

### Bug: making room for one long list in a full pool takes minutes
**The input.** Use a full pool as a cache, as test/evicting.stet does: clear one list after each refusal, and try again. `try_list` is that file's.

```stet
var pool = Pool.new(max_bytes: 1 << 30), lists = List<Handle>(), rng = random.new(1)
(short, long) = (List.filled(1000, u32(1)), List.filled(100_000, u32(2)))
while try_list(edit pool, short) is some(list) { lists.push(list) }
while try_list(edit pool, long) is none {
  var list = lists.swap_remove(rng.below(lists.size))
  pool.clear(edit list)
}
```

**The right answer.** It should take seconds at most. Clearing the same lists, but trying again only after every 1,000th, takes 0.1 s. test/evicting.stet says that this use "mustn't take time for all of the free space at each try", and allows it 60 s.

**What it did.** Adding that one list took 89 s. The time goes up fourfold when the pool doubles: 5.5 s in 256 MiB, 21 s in 512 MiB, and 574 s in 2 GiB (that one beside two other runs). With lists of random lengths from 1 to 1,000, 1 GiB took 72 s. Given `evict(1 << 30, 1000, 100_000)`, test/evicting.stet itself panics with "too slow".

README.md does warn of a search of all the free pages, and question 3 above asks about it. This is counted as a bug because the whole wait is for one list, in a use that the project's own test says must be quick. It's also 0.36 ms a call on 1 GiB, where README.md's worst load has 0.2 ms.

### For the owner to decide
README.md names both of these gaps, so they aren't counted as bugs.
1. **Should a pool with no limit take 17 times the memory that its lists use?** Make 2^22 lists of 16 entries (256 MiB), and `join` them in pairs, round after round, until one is left. The region ends at 4,352 MiB, all of it resident, with 256 MiB in use. Plain Lists peak at 483 MiB. That's because each class of long lists "keeps all that it ever needed". The same joins work with `max_bytes` at 768 MiB, but README.md doesn't suggest a limit as the way to save memory.
2. **Should clearing lists take a process well past `max_bytes`?** Fill a pool of 1,025 MiB with lists of two entries, and clear them all. Clearing adds 514 MiB to the peak, which is half of the limit again, since the tables aren't counted. Someone who sets the limit by the machine's memory could run out while freeing lists.

### What was tried
All of it was from another project that added the package.
- Regions over 4 GiB: 14.5 million random calls against plain lists, in 13 pools that first took from 16 MiB to nearly 8 GiB for other lists. Three reached the highest address, where about 8,700 calls were refused. Values, `used_bytes` and each freeze were right, with frozen regions just over each power of two from 16 MiB to 4 GiB, and one of nearly 8 GiB.
- A freeze of 2.2 billion lists, which is more than 2^31, and freezes inside `parallel.map` and `tasks.map`.
- Random calls and a freeze of 70,000 lists, as JavaScript and as Wasm.
- 30 small programs, most of which copy a handle, keep a slice across a change, combine a list with itself or give a bad position. Each such misuse failed to build, or panicked.
- Sorting 20 million entries in six patterns, such as organ pipe and sawtooth, which took under 0.6 s each. Appending to one list until it's refused, which stopped at 2^29, as README.md says it can.
- Not tried: running out of memory, and callers in C, Python or Rust.
