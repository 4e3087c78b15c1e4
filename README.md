# listpool
A pool for programs that hold millions of short, growable lists of `u32`, such as a graph's edges or a compiler's operands. Each list is a four-byte handle. An empty list, or a single value below 2^31, lives in the handle itself. Any other list has a power-of-two block in the pool's one region, with no header. When you've finished changing them, `freeze` packs the lists end to end.

## Using it
Add this folder to your project with `stet add DIR local/listpool`, and then:

```stet
import local/listpool { Handle, Pool }

fn main() {
  var pool = Pool.new()
  var edges = List.filled_by(3, _ => Handle.empty())
  pool.append(edit edges[0], 2)
  pool.insert(edit edges[0], 0, 1)
  pool.append(edit edges[2], 0)
  Console.print("{pool.values(edges[0])}")  // [1, 2]

  (graph, handles) = pool.freeze(edges)
  for target in graph.values(handles[2]) { Console.print("2 -> {target}") }  // 2 -> 0
}
```

demo/main.stet also removes, splits and joins. Build and run it with `stet build demo/main.stet -o tmp/demo && tmp/demo`.

| Call | What it does |
|-|-|
| `Pool.new()`, `Pool.new(max_bytes: n)` | Makes a pool. Its region grows in pages of 4 KiB, up to the limit |
| `Handle.empty()`, `pool.list_of(values)` | Makes a list |
| `pool.values(list)` | Lends the entries as a slice, which gives their size, indexing, loops and searches |
| `pool.append(edit list, value)`, `pool.extend(edit list, values)` | Adds to the end |
| `pool.insert(edit list, at, value)`, `pool.set(edit list, at, value)` | Adds or replaces an entry |
| `pool.remove(edit list, at)`, `pool.pop(edit list)` | Removes an entry and returns it |
| `pool.truncate(edit list, size)`, `pool.clear(edit list)` | Cuts a list down |
| `pool.split(edit list, at)` | Returns a new list with the entries from `at` on |
| `pool.join(edit list, edit other)` | Moves all of `other` to the end of `list`. For two handles in one List, use `edit_two`, as the demo does |
| `list.is_empty()`, `list.take()` | Tests a handle, or moves it out of a field and leaves an empty one |
| `pool.capacity(list)`, `pool.used_bytes()`, `pool.region_bytes()` | Reports the room in a list's block, the size of all lists' blocks, and the size of the region |
| `pool.freeze(lists)` | Ends the pool. Returns a read-only one, which has `values` and `region_bytes`, and the lists' new handles in the same order |

- **A call updates the handle in place.** Handles can't be copied, so a program that would use a stale one doesn't build. To duplicate a list, write `pool.list_of(copy pool.values(list))`. You need the same `copy` to change the pool while you loop over one of its lists.
- **Use a handle only with its own pool.** Four bytes leave no room to check that, and with another pool it can panic, or read or overwrite other lists.
- **Clear a list before you drop its handle,** or its block stays in use until the freeze. `freeze` keeps only the lists that you pass to it.
- **A call that needs more room than the pool has fails with `Full`,** and changes nothing. `remove`, `pop`, `truncate`, `clear` and `freeze` never fail. A position outside the list panics.
- **Handles set two limits:** a region of just under 8 GiB, and 2^30 entries in one list.

## Memory and speed
A list moves to a larger block when it outgrows its own, and to a smaller one only when it's down to a quarter full. A freed block is reused by lists of the same size class, and the region never shrinks until it's frozen.

Each 4 KiB page holds blocks of one class, and a handle is the address of its list's last entry. So a table of five bytes a page gives every list's start, length and capacity. A frozen pool has four bytes for each entry that isn't in a handle, and an index of a bit and a half for each. While it freezes, both regions are in memory.

bench/main.stet adds 30 million random edges to 10 million lists. Build it with `stet build bench/main.stet -o tmp/bench`, and run `tmp/bench pool` and `tmp/bench plain`. On one Xeon server, the pool took half the memory of plain Lists, and was slower to change. These are the best of four runs:

| | `List<List<u32>>` | Pool | Frozen |
|-|-:|-:|-:|
| Memory, with the handles | 492 MB | 256 MB | 160 MB |
| Append to a random list | 43 ns | 76 ns | |
| Sum each list in order | 27 ns | 34 ns | 18 ns |
| Sum a random list | 52 ns | 68 ns | 95 ns |
| Append and then pop | 38 ns | 51 ns | |
| Insert and then remove | 21 ns | 60 ns | |

The first two memory figures are measured peaks, and the third adds up what the frozen pool holds. The freeze itself took half a second, with a peak of 413 MB.

## What's proved, and what's tested
These are proved of the rules that choose block sizes and encode handles:
- The size chosen for a list is a power of two that holds it. It changes on growth only if the list no longer fits, and on removal exactly when the block is down to a quarter full.
- From any length and any block that holds it, appending and removing one entry by turns changes that size at most once.
- A handle gives back the small value or the address that was put in it, and neither is mistaken for the other or for the empty list.

That the pool follows those rules is only tested, and so is everything about the region: that every call and the freeze keep each list's values and order, that blocks never overlap, that empty lists occupy nothing, that a list is moved at most once by alternating, and that a refused call changes nothing. tests/model.tests compares the pool with plain lists on generated steps, test/millions.stet checks five million lists, and slow/largest.stet fills and freezes the whole 8 GiB. Positions and addresses are checked at run time.
