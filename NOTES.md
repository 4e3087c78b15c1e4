# Notes

## Open questions about the spec
None.

## Rules that must always hold
1. Every list has just the values that I put in it, in my order. Each call leaves my list as the same operation would leave a plain list, and changes no other. Moving a list, reserving room and using free space again change no list's values or order.
2. Freezing changes no list's values or order, and leaves no slack between or inside lists.
3. An empty list occupies no region bytes. So reserving in one reports no room, however full the pool is, and is only refused for more than the longest list's 2^30 entries.
4. Appending and removing one entry by turns moves a list at most once, unless I reserve room between the turns. Freeing an empty list's block isn't a move, since no entry is copied.
5. A list costs me a four-byte handle and its block, and it shrinks only once that block is down to a quarter full.
6. A call that's refused changes no list.
7. Once every list is empty, however I emptied them, a pool accepts any run of calls that a new one with the same limit would. It keeps its memory, so `region_bytes` doesn't fall.
8. A call whose result fits where the list already is never gets refused. So filter, sort, drop repeats, intersection and difference never fail. The result of reserving includes the room that I asked for.
9. A union, intersection or difference reports a change just when the entries changed, and one that changes nothing moves nothing.
10. Once reserving has reported room for some entries, adding up to that many never moves the list and is never refused, so long as it hasn't got shorter meanwhile. That holds whatever happens to other lists, and however free space is used again.
11. A block of a page or less is never refused while over a sixteenth of the region's pages are wholly free.

## Other rules
- For a call on a whole list, only the result decides where the list goes. One that had no block takes none if it ends empty or as a single small value, and one that's as long as before keeps its block.
- Sorting takes n log n time at worst, and may take as much memory again as the list, outside the region. The other calls on a whole list take time in proportion to the entries involved, and a call on two sets reads all of both.
- Reserving changes nothing if the list is empty or already has the room, or if it's asked for none. Otherwise even a single small value leaves its handle for a block. The room counts in `capacity` and `used_bytes`, and goes with the block to a new handle, but a copy of the list doesn't have it.
- A list that shrinks to one entry keeps a block, until it's empty or frozen. Otherwise one that went between one entry and two would move every time.
- A list that's cut down when the pool has no room for a smaller block stays where it is, and holds all of its block. It tries again at the next call that makes it shorter. Staying isn't a refusal, so it doesn't get the extra search for room that comes before one, and no long list's free block is broken up for it.
- A freed block is used again by its own size class first. Making and clearing a pool's only list sets up a page each time, so it's about ten times as slow as beside another list that has a block.
- While the region can grow, a size class gives up its wholly free pages only once it has at least 64 KiB free. It also waits until those pages are a sixteenth of its free space, or it has had one block back for every two that are free since it last did so.
- Before a call is refused, each class gives up its wholly free pages if they're a sixteenth of its free space, or if it has had one block back for every 512 that are free since it last did so.
- A class that needs pages gets the lowest row of free ones that's long enough. Finding it takes time for the logarithm of the region's size.
- Long lists' free blocks are shared whatever the limit. They're broken up into pages when another class of long lists needs a block, or a short list needs a page and no other is free. So a short list can take a page of one, and the next long list then has to go elsewhere.
- Outside the region, a pool keeps 11 bytes for each page, up to 26 more once a class has given pages up, and four for each free block, counting the most that each class has had at once. A frozen pool keeps an index of half a bit for each entry, or a bit and a half from 128 MiB up.
