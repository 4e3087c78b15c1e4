# listpool
This package holds millions of short, growable lists of `u32`, such as a graph's edges or a compiler's operands, in about half the memory that plain Lists take. Each list is a four-byte *handle*. An empty list, or a single *small* value (one below 2^31), lives in the handle itself. Any other list has a power-of-two *block* in the pool's one *region* of memory. When you've finished changing the lists, you can *freeze* the pool, which packs them end to end.

## An example
Add this folder to your project with `stet add DIR local/listpool`. This program builds, edits, reads and freezes three lists:

```stet
import local/listpool { Handle, Pool }

fn main() {
  var pool = Pool.new()
  var edges: List<Handle> = [pool.list_of([2, 1]), Handle.empty(), Handle.empty()]

  // A call that changes a list updates its handle in place.
  pool.append(edit edges[0], 3)
  pool.sort(edit edges[0])
  pool.extend(edit edges[2], [0, 1])
  pool.remove(edit edges[2], 0)
  Console.print("node 0 leads to {pool.values(edges[0])}")

  // Freezing ends the pool. It returns a read-only one, and new handles in the same order.
  (graph, handles) = pool.freeze(edges)
  for node, list in handles { Console.print("{node}: {graph.values(list)}") }
}
```

It prints:

```text
node 0 leads to [1, 2, 3]
0: [1, 2, 3]
1: []
2: [1]
```

demo/main.stet also splits and joins lists, and demo/dataflow.stet merges sets until none changes. Run either one with `stet run FILE`.

## The calls
| Call | What it does |
|-|-|
| `Pool.new()`, `Pool.new(max_bytes: n)` | Makes a pool, with or without a limit on its region |
| `Handle.empty()`, `pool.list_of(values)` | Makes a list |
| `pool.values(list)` | Lends the entries as a slice |
| `pool.append(edit list, value)`, `pool.extend(edit list, values)` | Adds to the end |
| `pool.insert(edit list, at, value)`, `pool.set(edit list, at, value)` | Adds or replaces an entry |
| `pool.remove(edit list, at)`, `pool.pop(edit list)` | Removes an entry and returns it |
| `pool.truncate(edit list, size)`, `pool.clear(edit list)` | Cuts a list down |
| `pool.replace_range(edit list, from, to, values)` | Puts any number of values in place of the entries in `from..to` |
| `pool.split(edit list, at)` | Moves the entries from `at` on to a new list, and returns it |
| `pool.join(edit list, edit other)` | Moves all of `other` to the end of `list` |
| `pool.filter(edit list, value => …)` | Keeps the entries that pass your test, and returns how many went |
| `pool.rewrite(edit list, value => …)` | Replaces each entry by what your function gives for it |
| `pool.sort(edit list)` | Puts the entries in ascending order |
| `pool.drop_repeats(edit list)` | Keeps one of each run of equal neighbors, and returns how many went |
| `pool.union(edit list, other)`, and `intersection` and `difference` likewise | Changes a set by another, and returns whether it changed |
| `pool.reserve(edit list, more)` | Makes room for that many more entries, and returns how many it has room for |
| `list.is_empty()`, `list.take()` | Tests a handle, or moves it out and leaves an empty one |
| `pool.capacity(list)`, `pool.used_bytes()`, `pool.region_bytes()` | Reports the room in a list's block, the size of all lists' blocks, or the size of the region |
| `pool.freeze(lists)` | Keeps just these lists, in a pool that has only `values` and `region_bytes` |

## What to watch for
- **Use a handle only with its own pool.** Nothing checks that, and with another pool it can panic, or read or overwrite other lists.
- **Clear a list before you drop or overwrite its handle,** or its block stays in use until the freeze.
- **Handles can't be copied.** To duplicate a list, write `pool.list_of(copy pool.values(list))`. You need the same `copy` to change the pool while you loop over one of its lists. To pass two handles from one List, use its `edit_two`, as the demos do.
- **A bad argument panics.** That means a position or a range outside the list, a backward range, or reserving a negative number.
- **A set is a strictly ascending list,** which `sort` and then `drop_repeats` make. The calls on sets panic if either list isn't one, even when the other is empty.
- **The function that you give `filter` or `rewrite` can't fail or use the pool,** though it can change your own variables.
- **An empty list can't reserve room,** so `reserve` returns 0 for it. Add the first entry, and then reserve for the rest.
- **Reserved room can be lost as soon as the list gets shorter,** even by one `pop`. Reserve again after a removal, but not around each append and pop, which could move the list every time.

## Limits
A region holds just under 8 GiB, and a list 2^30 entries. A list that moves needs both blocks at once, so one that grows by `append` can stop at 2^29.

A call that needs more room than the pool has fails with `Full`. `remove`, `pop`, `truncate`, `clear`, `filter`, `sort`, `drop_repeats`, `intersection`, `difference` and `freeze` never fail.

- **`max_bytes` doesn't count the pool's tables, which at worst take about 102% of the limit on top of it.** Clearing a full pool of two-entry lists takes about 50%, of four-entry lists 25%, and so on. Those add up, since the tables keep their memory. During a freeze, both the old region and the new one are in memory.
- **A pool can be `Full` while it has free space.** The region grows in pages of 4 KiB, so the limit is rounded down to whole pages, and each page has blocks of just one size. A list of up to 1,024 entries can be refused while as many as a sixteenth of the pages are wholly free. A longer one needs free pages side by side, and lists aren't moved to make room.
- **The region never shrinks, and a list that's cut down in a full pool may keep its large block.** To get that space back, copy the lists into a new pool, as `compact` does in demo/dataflow.stet. Both pools are in memory meanwhile.
- **Making room by clearing lists at random is slow if they're short.** In 1 GiB, room for a list of 100,000 took 0.2 s among lists of 1,000 entries, and 7 s among lists of 10.

## Memory and speed
The pool saves memory, but plain Lists are faster at most things. These figures are for 30 million random edges in 10 million lists, on a shared Xeon server. To repeat them, run `stet build bench/main.stet -o tmp/bench`, and then `tmp/bench pool` and `tmp/bench plain`.

| | `List<List<u32>>` | Pool | Frozen |
|-|-:|-:|-:|
| Memory, with the handles | 492 MB | 260 MB | 156 MB |
| Append to a random list | 60 ns | 79 ns | |
| Sum each list in order | 42 ns | 50 ns | 25 ns |
| Sum a random list | 84 ns | 107 ns | 106 ns |
| Append and then pop | 66 ns | 52 ns | |
| Insert and then remove | 32 ns | 90 ns | |

The freeze took 0.2 s, with a peak of 374 MB. It shares a large pool among the cores, and the runtime for threads adds about 1 MB to a program.

## What's proved, and what's only tested
These are proved for any number of lists of any length, and any `max_bytes`:
- **Each list reads as a plain list would** after the same calls, and a call leaves the values and blocks of all other lists alone. `remove`, `pop`, `filter`, `drop_repeats` and the calls on sets return the right answers.
- **The freeze keeps each list's values and order,** and its region has just the entries that don't fit in a handle.
- **A call that's refused changes no list.** It's only refused if it needs a new block and the region is near its limit, or if a list would pass 2^30 entries.
- **The region never grows past `max_bytes`,** blocks in use never overlap, and an empty list has no block.
- **A list only moves if it outgrows its block, reserves more room, or is cut down to a quarter of its block or less.** One that grows gets the smallest block that will do. One that's cut down gets the smallest with room for another entry, though it may stay if the region is near its limit. One that's split off whole, or joined to an empty one, keeps its block.
- **Adding and removing one entry by turns moves a list at most once,** unless you reserve between the turns. Going between no entry and one doesn't count as a move.
- **`reserve` reports at least the room that you asked for** in a list that isn't empty. Until that list gets shorter, adding within that room never moves it and is never refused.
- **`filter` and `rewrite` ask once for each entry, first to last,** even in a rewrite that's refused.
- **Reading a list never panics or hangs,** before or after the freeze.

The proofs stop here:
- "Near its limit" only means that the region can't grow by a page, or by eight bytes for each entry that the list needs. So once it has reached its limit, the proofs let the pool refuse any new block, however many lists you've cleared.
- They're about calls that return or are refused, on handles that are used with their own pool.
- The results of `filter` and `rewrite` are only proved for a function whose answer depends on the value alone.
- They assume that the standard library keeps its claims, that work which is shared among the cores has a plain loop's result, and that memory doesn't run out.

These are only tested:
- A valid change or a freeze doesn't panic or run forever.
- Free space is used again, no more of it goes unused than Limits says, and repeating the same work doesn't make the region keep growing.
- Once every list is empty, a pool takes and refuses just the calls that a new one would. Only that its records are reset is proved.
- `used_bytes` and `region_bytes` are exact, and a handle takes four bytes.
- A program doesn't build if it uses a stale handle, combines a list with itself, or gives `filter` a test that can fail or reads the pool.
- One call moves a list at most once. The proofs only say which block it ends in.
- Finding room and the calls on a whole list are quick, and none of those calls but `sort` makes a temporary copy.

## Working on the package
NOTES.md has the rules that a change has to keep. Start reading at listpool.stet for the calls, region.stet for the allocator, and proved.stet for a map of the proofs.

Run `stet prove --thorough` and `stet test --thorough --scripts` after a change. A source file's tests are beside it, tests/ has those that see only what a user does, and test/ has scripts that run built programs at full size. Neither command runs slow/largest.stet, which fills the whole 8 GiB. To time a change, build and run bench/life.stet.
