# Notes

## Open questions about the spec
None.

## Rules that must always hold
1. Every list has just the values that I put in it, in my order, however it has grown, shrunk, been split or joined, and whatever I've done to other lists.
2. Freezing changes no list's values or order, and leaves no slack between or inside lists.
3. An empty list occupies no region bytes.
4. Appending and removing one entry by turns moves a list at most once.
5. A list costs me a four-byte handle and its block, and it shrinks only once that block is down to a quarter full.
6. A call that's refused changes no list.
7. Once I've cleared every list, a pool accepts any run of calls that a new one with the same limit would.
8. Filter, rewrite, sort, drop repeats, replace a range, union, intersection and difference each leave my list as the same operation would leave a plain list, and change no other list.
9. A call whose result fits where the list already is never gets refused. So filter, sort, drop repeats, intersection and difference never fail.
10. A union, intersection or difference reports a change just when the entries changed, and one that changes nothing moves nothing.
11. Reserving changes no list's values or order, whether or not it's refused.
12. Once reserving has reported room for some entries, adding up to that many never moves the list and is never refused, whatever happens to other lists, so long as this one hasn't got shorter meanwhile.
13. A block of a page or less is never refused while over a sixteenth of the region's pages are wholly free.
14. However free space is used again, no list's values or order change, and reserved room stays reserved.

## Other rules
- Entries are 32 bits, and a value is small if it's below 2^31.
- A list that shrinks to one entry keeps a block, until it's empty or frozen. Otherwise one that went between one entry and two would move every time.
- Freeing an empty list's block isn't a move, since no entry is copied.
- Handles are updated in place, and can't be copied.
- Misused handles aren't caught. Another pool's can read or overwrite this one's lists, and one that's dropped or assigned over keeps its block until the freeze.
- A list doesn't shrink inside its own block. So a 1 MiB pool whose only list was cut from 1 MiB to two entries is `Full` until that list is cleared.
- A call on a whole list moves it at most once, and only the result decides where. A list that outgrows its block gets the smallest that holds it, and one that gets shorter follows the rule for a removal. One that had no block takes none if it ends empty or as a single small value, and otherwise the smallest that holds it. Any other keeps its block.
- Filter and rewrite ask once for each entry, first to last, even in a rewrite that's then refused. The function that they ask can't fail, since the list would be left half changed.
- A range that's backward or outside the list panics, and so does a union, intersection or difference if either list isn't strictly ascending, even when the other is empty.
- Sorting takes n log n time at worst, and may take memory outside the region while it runs. The other calls on a whole list take time in proportion to the entries involved, and make no temporary copy of a list.
- For rule 9, the result of reserving includes the room that was asked for.
- An empty list can't reserve room. The call is refused only for more than the longest list's 2^30 entries, and otherwise reports 0, however full the pool is.
- Rule 4 doesn't cover reserving between the turns, which may move the list each time.
- In a pool that has no room for a smaller block, a list that's cut down keeps its larger one, and tries again at the next call that makes it shorter. That isn't a refusal, so it doesn't get the extra search for room that comes before one, and no long list's free block is broken up for it.
- Rule 7 applies however the lists were emptied. The pool keeps its memory, so `region_bytes` doesn't fall.
- `max_bytes` is in effect rounded down to whole pages, and each size class in use takes at least one page.
- While the region can grow, a size class gives up its wholly free pages only once it has at least 64 KiB free. It also waits until those pages are a sixteenth of its free space, or it has had one block back for every two that are free since it last did so.
- Before a call is refused, each class gives up its wholly free pages if they're a sixteenth of its free space, or if it has had one block back for every 512 that are free since it last did so.
- A class that needs pages gets the lowest row of free ones that's long enough. Finding it takes time for the logarithm of the region's size.
- Long lists' free blocks are shared whatever the limit. They're broken up into pages when another class of long lists needs a block, or a short list needs a page and no other is free. So a short list can take a page of one, and the next long list then has to go elsewhere.
- Lists aren't moved to make room. So a pool can be `Full` while its free space is in partly used pages, or has no row of pages that's long enough.
- The region's bytes are held as 32-bit words, so that a list can be lent as a slice.
