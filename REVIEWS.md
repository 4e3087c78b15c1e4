# Reviews

## 2027-01-07, at 6131755
One bug was found. No list lost or changed a value, and no valid call panicked.

### Bug: a pool whose lists are all cleared refuses a growing list that a new pool takes
**The right answer.** Every call below should work, as it does in a new pool with the same limit. Rule 7 in NOTES.md is "Once I've cleared every list, a pool takes any list that a new one would", and README.md says the same. Neither limits that to a list that's made in one call. It matters to anyone who reuses a limited pool between batches.

**The same list twice.** The first round works. In the second, the 2,049th append fails with `Full`.

```stet
var pool = Pool.new(max_bytes: 7 * 4096), list = Handle.empty()
for _ in 0..2 {
  for value in 0..3000 { pool.append(edit list, u32(value)) }
  pool.clear(edit list)
}
```

**Reserving, in a large pool.** In a new pool of 100 MiB, the last two lines report room for 16,777,214. Here `reserve` fails with `Full`, with 8 bytes in use. So does an `extend` by as many, though `list_of` takes all 10,000,002 entries once that list is cleared.

```stet
var pool = Pool.new(max_bytes: 100 << 20)
var lists = List.filled_by(1_000_000, _ => pool.list_of(List.filled(10, u32(1))))
for edit list in lists { pool.clear(edit list) }
var list = pool.list_of([1, 2])
room = pool.reserve(edit list, 10_000_000)
```

**Appending, in a pool of 64 KiB.** A new one takes 5,000 appends. After one list of 5,000 has been made by `list_of` and cleared, it refuses the 4,097th.

### For the owner to decide
README.md or NOTES.md names each of these gaps, so they aren't counted as bugs.
1. **Should a pool refuse a call while most of its pages are wholly free?** Fill 64 MiB with lists of two entries, and clear all but every 512th. `list_of([1, 2, 3])` is refused, fairly, since each page has a list. Now clear 16,000 of the 16,384 that are left. It's refused again, with 3,072 bytes in use and 16,000 free pages. NOTES.md allows that (one block back for every 512 that are free), but README.md's "It first tries the pages that other lists have freed" has no exception.
2. **Should an empty list be able to reserve room?** This is the open question in NOTES.md. In a pool whose limit is 0, reserving 1,000 in an empty list succeeds and reports 0, and the second append is refused. So a caller who treats success as room is left with half a node, which the ticket wanted to prevent.
3. **Is a full pool's search for pages quick enough?** Fill a pool with lists of 1,024 entries, and clear the first half and every other one of the rest. Then make lists of 2,048 until one is refused. That took 10 s in 1 GiB, 37 s in 2 GiB and 163 s in 4 GiB, where a new pool makes the same 262,144 lists in 0.5 s. It's within README.md's 0.2 ms a call on 1 GiB, but the time for each call grows with the pool.
4. **Should reserving between turns move a list every time?** With [1, 2, 3], 1,000 rounds of reserving 100, appending and popping moved it at every pop. README.md warns of this, and the ticket keeps the rule for removals, but SPEC.md says that alternating never causes repeated moves.

Two gaps that the owner has already settled behave as NOTES.md says. Another pool's handle silently overwrote a list. A 64 MiB pool whose only list had been cut from 32 MiB to two entries kept that whole block, and refused a list of 36 MiB.

### What was tried
- 12 million random calls of every kind, in a built program, against plain lists. They used 6,000 pools, with and without limits, values around 2^31 and 2^32, and functions for `filter` and `rewrite` that keep state. About 810,000 were refused. Values, `used_bytes`, the limit and reserved room were right after each call, and so was the freeze.
- Clearing such a pool and making its longest list in one call, which always worked.
- Freezes of 0 to 3 million lists and up to 420 MB, including counts on either side of 32,768.
- Sorting and dropping repeats on 10 million equal, reversed, alternating and scattered entries, which took under 0.3 s each, and using full pools of up to 2 GiB as a cache.
- The README's examples and extending a list by itself, in another project that added the package, and the ticket's cases, by their tests.
- Not tried: regions over 4 GiB, and a list of 2^30 entries.
