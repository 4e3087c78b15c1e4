# listpool
A pool for programs that hold millions of short, growable lists of `u32`, such as a graph's edges or a compiler's operands. Each list is a four-byte handle. An empty list, or a single value below 2^31, lives in the handle itself. Any other list has a power-of-two block in the pool's one region, with no header. When you've finished changing them, `freeze` packs the lists end to end.

## Using it
Add this folder to your project with `stet add DIR local/listpool`, and then:

```stet
import local/listpool { Handle, Pool }

fn main() {
  var pool = Pool.new()
  var edges = List.filled_by(3, _ => Handle.empty())
  pool.append(edit edges[0], 2)
  pool.insert(edit edges[0], 0, 1)
  pool.append(edit edges[2], 0)
  Console.print("{pool.values(edges[0])}")  // [1, 2]

  (graph, handles) = pool.freeze(edges)
  for target in graph.values(handles[2]) { Console.print("2 -> {target}") }  // 2 -> 0
}
```

demo/main.stet also removes, splits and joins. Build and run it with `stet build demo/main.stet -o tmp/demo && tmp/demo`.

| Call | What it does |
|-|-|
| `Pool.new()`, `Pool.new(max_bytes: n)` | Makes a pool. Its region grows in pages of 4 KiB, up to the limit. Its tables can take as much again (see below) |
| `Handle.empty()`, `pool.list_of(values)` | Makes a list |
| `pool.values(list)` | Lends the entries as a slice, which gives their size, indexing, loops and searches |
| `pool.append(edit list, value)`, `pool.extend(edit list, values)` | Adds to the end |
| `pool.reserve(edit list, more)` | Makes room for that many more entries in a list that isn't empty, and returns how many can now be added without a move or a refusal |
| `pool.insert(edit list, at, value)`, `pool.set(edit list, at, value)` | Adds or replaces an entry |
| `pool.remove(edit list, at)`, `pool.pop(edit list)` | Removes an entry and returns it |
| `pool.truncate(edit list, size)`, `pool.clear(edit list)` | Cuts a list down |
| `pool.split(edit list, at)` | Returns a new list with the entries from `at` on |
| `pool.join(edit list, edit other)` | Moves all of `other` to the end of `list`. For two handles in one List, use `edit_two`, as the demo does |
| `pool.filter(edit list, value => …)` | Keeps the entries that pass your test, in order, and returns how many went |
| `pool.rewrite(edit list, value => …)` | Replaces each entry by what your function gives for it |
| `pool.sort(edit list)` | Puts the entries in ascending order |
| `pool.drop_repeats(edit list)` | Keeps one of each run of equal neighbors, and returns how many went |
| `pool.replace_range(edit list, from, to, values)` | Puts any number of values in place of the entries from `from` up to, but not including, `to` |
| `pool.union(edit list, other)`, `pool.intersection(edit list, other)`, `pool.difference(edit list, other)` | Changes a set by another, which stays as it is, and returns whether it changed |
| `list.is_empty()`, `list.take()` | Tests a handle, or moves it out of a field and leaves an empty one |
| `pool.capacity(list)`, `pool.used_bytes()`, `pool.region_bytes()` | Reports the room in a list's block, the size of all lists' blocks, and the size of the region |
| `pool.freeze(lists)` | Ends the pool. Returns a read-only one, which has `values` and `region_bytes`, and the lists' new handles in the same order |

- **A call updates the handle in place.** Handles can't be copied, so a program that would use a stale one doesn't build. To duplicate a list, write `pool.list_of(copy pool.values(list))`. You need the same `copy` to change the pool while you loop over one of its lists.
- **Use a handle only with its own pool.** Four bytes leave no room to check that, and with another pool it can panic, or read or overwrite other lists.
- **Clear a list before you drop its handle,** or its block stays in use until the freeze. `freeze` keeps only the lists that you pass to it.
- **A call that needs more room than the pool has fails with `Full`,** and changes no list. It first tries the pages that other lists have freed, as "At the limit" describes. `remove`, `pop`, `truncate`, `clear`, `filter`, `sort`, `drop_repeats`, `intersection`, `difference` and `freeze` never fail. A position outside the list panics, and so does a backward range.
- **Once every list is cleared, a pool accepts any run of calls that a new one with the same limit would.** So you can keep one from batch to batch.
- **`max_bytes` is in effect rounded down to whole pages,** and each size class in use takes at least one page.
- **`max_bytes` limits the region, and not the tables beside it, which at worst take about 102% of the limit on top of it.** Clearing a full pool of two-entry lists takes about 50%, of four-entry lists 25%, and so on. Those add up if you fill and clear the pool with each size in turn, since the tables keep their memory.
- **`filter` and `rewrite` ask your function once for each entry,** first to last. It can change your own variables, but it can't fail or use the pool.
- **A set is a list that's strictly ascending.** `union`, `intersection` and `difference` panic if either list isn't one, even when the other is empty. `sort` and then `drop_repeats` make one.
- **Handles set two limits:** a region of just under 8 GiB, and 2^30 entries in one list. A list that moves needs both blocks at once, so one that grows by `append` can stop at 2^29.

### Reserving room
If the list's block is too small for `more` further entries, `reserve` moves it once, to the smallest block that's large enough. That includes a single small value, which leaves its handle. Otherwise, or if `more` is 0, nothing changes. The room counts in `capacity` and `used_bytes`. The call fails with `Full` if the pool has no room for the block, or if the list would pass 2^30 entries, and a negative number panics.

Rely on the figure that it returns, which may be more than you asked for. Adding up to that many entries, by any calls, never moves the list and is never refused, whatever happens to other lists.

**An empty list gets no room, and `reserve` returns 0 for it,** because an empty list never occupies region bytes. So add the first entry, and then reserve for the rest:

```stet
fn load_node(edit pool: Pool, count: Size, next_edge: fn() -> u32) -> Handle {
  if count == 0 { return Handle.empty() }
  var edges = pool.list_of([next_edge()])
  _ = pool.reserve(edit edges, count - 1) catch full {
    pool.clear(edit edges)
    fail full
  }

  for _ in 1..count { pool.append(edit edges, next_edge()) }
  edges
}
```

**The room can be lost as soon as the list gets shorter.** Any call that removes entries follows the usual rule, so if it leaves the block a quarter full or less, the list moves to a smaller one. Even one `pop` can do that. So reserve again after a removal, but not around each append and pop, which could move the list every time. Calls that remove nothing keep the room, such as `sort`, or a `filter` that every entry passes. A copy of the list doesn't have the room, and `freeze` drops it.

### A dataflow pass
This runs until nothing changes. All of its handles are in one collection, so it takes them out two at a time with `edit_two`:

```stet
// Each node's set takes in those of the nodes that lead to it, until none changes.
fn propagate(edit pool: Pool, edit sets: [Handle], edges: [(Int, Int)]) {
  var has_changed = true
  while has_changed {
    has_changed = false
    for (from, to) in edges {
      if from == to { continue }  // A set has nothing to add to itself, and edit_two would panic.
      sets.edit_two(to, from, (edit target, edit source) => {
        if pool.union(edit target, source) { has_changed = true }
      })
    }
  }
}
```

### Getting out of a wasteful pool
A region never shrinks, and a list that was cut down in a full pool may still have its large block. The way out is to copy the lists into a new pool, where each gets the smallest block that holds it. **Both pools are in memory meanwhile.** Pass every list that you still need, since the old handles don't work with the new pool.

```stet
// Nothing is replaced until every list is copied, so a refusal leaves the old pool intact.
fn compact(edit pool: Pool, edit lists: List<Handle>, max_bytes: listpool.ByteLimit) {
  var fresh = Pool.new(max_bytes)
  lists = lists.map(list => fresh.list_of(pool.values(list)))
  pool = fresh
}
```

demo/dataflow.stet runs both of these.

## Memory and speed
A list moves to a larger block when it outgrows its own or you reserve more room, and to a smaller one only when a removal leaves it a quarter full or less. A freed block is reused by lists of the same size class, and a page whose blocks are all free can go to another class. Blocks of several pages, which lists of over 1,024 entries have, are broken up and made from free pages before the region grows, whatever its limit. So joining 256 MiB of lists in pairs, until one is left, takes a region of 767 MiB. The region never shrinks until it's frozen.

When its last block is freed, a pool starts afresh in the memory that it has. Each size class then has to set up a page again, so making and clearing a pool's only list takes about 150 ns, against 15 ns beside another list that has a block.

A call on a whole list moves it at most once, and only the result decides where. So a union of sets that mostly overlap needs no more room than its result, and a call that leaves the length as it was leaves the list in its block. These calls take time in proportion to the entries involved and make no temporary copy, except for `sort`, which takes n log n time at worst and may use as much memory again as the list, outside the region. A call on two sets reads all of both, to check that they're sets.

Each 4 KiB page holds blocks of one class, and a handle is the address of its list's last entry. So a table of one byte a page gives a short list's start, length and capacity. Outside the region, a pool keeps 11 bytes for each page, up to 26 more once a class has given pages up, and four for each free block, counting the most that each class has had at once.

A frozen pool has four bytes for each entry that isn't in a handle. A frozen handle holds its list's length too, if that fits beside the address. For longer lists there's an index of half a bit for each entry, or a bit and a half from 128 MiB up. While it freezes, both regions are in memory. A freeze of more than 32,768 lists is shared among the cores, and the runtime for threads adds about 1 MB to the program.

bench/life.stet takes ten million lists through the life of a graph, and then two million through that of a compiler's lists. Run it with `stet build bench/life.stet -o tmp/life && tmp/life`. On four cores of a shared Xeon server, where times vary by a fifth, it takes about 8 s and peaks at 365 MB, during the graph's freeze. Most of that time is spent waiting for memory.

bench/main.stet compares the pool with plain Lists, on 30 million random edges in 10 million lists. Build it with `stet build bench/main.stet -o tmp/bench`, and run `tmp/bench pool` and `tmp/bench plain`. On the same server, the pool took half the memory, and was slower at most things:

| | `List<List<u32>>` | Pool | Frozen |
|-|-:|-:|-:|
| Memory, with the handles | 492 MB | 260 MB | 156 MB |
| Append to a random list | 60 ns | 79 ns | |
| Sum each list in order | 42 ns | 50 ns | 25 ns |
| Sum a random list | 84 ns | 107 ns | 106 ns |
| Append and then pop | 66 ns | 52 ns | |
| Insert and then remove | 32 ns | 90 ns | |

The first two memory figures are measured peaks, and the third adds up what the frozen pool holds. The freeze itself took 0.2 s, with a peak of 374 MB.

### At the limit
A block of a page or less, for up to 1,024 entries, is never refused while over a sixteenth of the region's pages are wholly free. **Fewer free pages than that can still go unused,** since a class with many free blocks only looks through them now and then. A longer list needs a row of free pages, and lists aren't moved to make one, so it can be refused with much more free.

You can use a full pool as a cache, and clear a list after each refusal. The time that takes is roughly in proportion to the lists that you clear. In 1 GiB, making room for a list of 100,000 by clearing others at random took 0.2 s among lists of 1,000 entries, 2 s among lists of 100 and 7 s among lists of 10.

## What's proved, and what's tested
These are proved of the pool's own calls, for any number of lists of any length, and any `max_bytes`:
- **Lists keep their values and order.** After any calls on a new pool, including `reserve` and the calls on a whole list, each list reads as a plain list would that was given the same calls. `remove` and `pop` return the right entry, `filter` and `drop_repeats` return how many went, and a call leaves the other lists' values and blocks alone.
- **`filter` and `rewrite` ask once for each entry, first to last,** even in a rewrite that's refused.
- **A union, intersection or difference reports a change just when the entries changed,** and otherwise the list stays where it is. It only returns if both lists are sets, and the result is one. A union has just the values that were in either.
- **`reserve` returns the room that's left in the list's block.** That's at least what you asked for, unless the list is empty. It only moves a list that lacks the room, and then to the smallest block that has it. Reserving past 2^30 entries is always refused.
- **Reserved room is there when you need it.** Adding within the reported room is never refused and never moves the list, whatever happens to other lists, so long as this one hasn't got shorter.
- **Blocks in use never overlap,** even when pages go from one size class to another. Every page has a valid class, and the pool's records of it agree.
- **When the last block in use is freed, the pool's records become those of a new one.** Only the region's size and its old contents are kept.
- **A call that's refused changes no list.** A call is only refused if a list needs a new block and the region is near its limit (see below), or if the list would pass 2^30 entries.
- **The region never grows past `max_bytes`.** The tables beside it aren't counted.
- **An empty list has no block,** and nor does a single small value, unless its list already had one or you've reserved room in it. A block that a list leaves is no longer in use.
- **A list only moves if it outgrows its block, is cut down to a quarter of it or less, or reserves more room.** One that outgrows its block gets the smallest that holds it. One that's cut down that far gets the smallest with room for another entry, though it may stay if the region is near its limit. A call on a whole list goes by its result alone. A list that's split off whole, or joined to an empty one, keeps its block. Every block's capacity is a power of two, from two entries up.
- **Adding and removing one entry by turns moves a list at most once,** at any positions, by `replace_range` too, and whether or not the pool refuses some turns. That covers a list with reserved room, but not reserving between the turns. Going between no entry and one large one takes and frees a block each time, but copies nothing, and isn't counted.
- **Reading a list never panics or hangs,** before or after the freeze.
- **The freeze keeps each list's values and order,** and each frozen handle leads to its own list, however long that is. The frozen region has just the entries that don't fit in a handle, end to end.

The claims are on the calls in listpool.stet and whole_lists.stet, in the terms that proofs/terms defines, and proved.stet has those about several calls.

The proofs stop here:
- **"Near its limit" doesn't mean that the pool is full.** It means that the region can't grow by another page, or by eight bytes for each entry that the list would have or reserve room for. The region includes its free blocks, and never shrinks. So once it has reached its limit, the proofs let the pool refuse any new block, or leave a short list in a large one, however many lists you've cleared.
- They're about handles that are used with their own pool. Once a pool has been given another's, nothing is promised of its lists.
- They're about calls that return or are refused. That a valid change or a freeze doesn't panic or run forever is only tested. Positions and addresses are checked at run time.
- The results of `filter` and `rewrite` are proved for a function whose answer depends only on the value. For one that changes your variables, what's proved is what it's asked, and that no other list changes.
- They assume that the standard library keeps its claims, that work which is shared among the cores has a plain loop's result, and that memory doesn't run out.

These are only tested:
- That a free block is used again, that none is lost, and that free pages go to another class before the region grows or a call is refused. A class can hold on to a few of its free pages, as NOTES.md describes. Among the pages that have been given up, the search is proved to find the lowest row that's long enough.
- That a block of a page or less is never refused while over a sixteenth of the pages are wholly free.
- That a pool whose lists are all cleared then takes and refuses just the calls that a new one would.
- That finding room is quick, and that repeating the same work doesn't make the region keep growing.
- That the figures from `used_bytes` and `region_bytes` are exact.
- That a handle takes four bytes, and that a program doesn't build if it uses a stale one, combines a list with itself, or gives `filter` a test that can fail or reads the pool.
- That `reserve`, or a call on a whole list, moves the list at most once. The proofs only say which block it ends in.
- That the calls on a whole list are quick, and that those other than `sort` make no temporary copy.

tests/model.tests compares the pool with plain lists on generated steps, on sets that overlap, and in a full pool whose pages change class. tests/whole_lists.tests has examples of the calls on a whole list, and test/long_lists.stet checks their time and memory on millions of entries. tests/reserving.tests has examples of reserving. region.tests checks a small region's refusals and growth against the blocks in use. tests/free_space.tests and test/free_space.stet have examples of using free space again, and test/making_room.stet checks that clearing lists quickly makes room in a large pool. test/life.sh checks the benchmark's answers at full size, test/millions.stet checks five million lists, and slow/largest.stet reserves the longest list, and fills and freezes the whole 8 GiB.
