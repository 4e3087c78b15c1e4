# Notes

## Open questions about the spec
- **How wide is an integer?** The spec doesn't say. Entries are `u32`, which suits the ids that compilers and graph programs keep, and a value is "small" if it's below 2^31.
- **Is a single small value always in the handle?** It can't be, or a list that went between one entry and two would move every time. So a list that has a block keeps one until it's empty or frozen.
- **Is freeing an empty list's block a move?** Empty lists occupy no region bytes, so a list that goes between no entry and one large one takes a block and frees it each time. No entry is copied, so that isn't counted as a move.
- **How do callers receive the updated handle?** In place: they pass it with `edit`. A handle can't be copied, so no stale one is left behind.
- **Should long lists' free blocks be shared before the limit?** They're kept whole, which is quick, and suits lists that are mostly small. But twelve waves of 16 MiB, each of longer lists than the last, leave a region of 192 MiB. Sharing them all the time would need an allocator that keeps its free pages in order.
- **Should a list shrink inside its own block when the pool is full?** It doesn't, so a 1 MiB pool whose only list was cut from 1 MiB to two entries is `Full` until that list is cleared. The alternative is to give up the block's other pages.
- **Should a misused handle be caught?** One from another pool can silently read or overwrite that pool's lists, and one that's dropped or assigned over keeps its block until the freeze. Catching the first would take bits from the address and the small value. The second could be refused at build time, if callers had to clear or freeze every handle.

## Rules that must always hold
1. Every list has just the values that I put in it, in my order, however it has grown, shrunk, been split or joined, and whatever I've done to other lists.
2. Freezing changes no list's values or order, and leaves no slack between or inside lists.
3. An empty list occupies no region bytes.
4. Appending and removing one entry by turns moves a list at most once.
5. A list costs me a four-byte handle and its block, and it shrinks only once that block is down to a quarter full.
6. A call that's refused changes no list.
7. Once I've cleared every list, a pool takes any list that a new one would.

## Other rules
- In a pool that has no room for a smaller block, a list that's cut down keeps its larger one, and tries again at its next removal. It doesn't get the extra search for room that comes before a refusal.
- `max_bytes` is in effect rounded down to whole pages, and each size class in use takes at least one page.
- While the region can grow, a size class gives up its wholly free pages only once it has at least 64 KiB free, and has had one block back for every two that are free since it last did so.
- Before a call is refused, each class gives up its wholly free pages. One with 64 KiB or more free waits until it has had one block back for every 512 that are free, which it always has by the time that its last list is cleared.
- Free blocks of several pages are broken up, and free pages are merged into such blocks, only for a call that would otherwise be refused.
- Lists aren't moved to make room. So a pool can be `Full` while its free space is in partly used pages, or has no row of pages that's long enough.
- `max_bytes` limits the region, and not the tables beside it.
- The region's bytes are held as 32-bit words, so that a list can be lent as a slice.
