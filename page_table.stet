// What a region knows of each of its pages.
part of region

// Each list has an item for every page. They aren't one list of records, because most calls only
// read `masks`, which is small enough to stay in the cache.
type PageTable {
  // The first block of the run that the page is part of.
  runs: List<Block> = [],

  // The mask of the page's blocks, or `large_mask` if that doesn't fit in a byte.
  masks: List<u8> = [],

  // How many of the blocks in use start on the page.
  lent_counts: List<u16> = [],
}
  claim @masks.size == @runs.size and @lent_counts.size == @runs.size
  // Every page has a valid class, as every Block does, and the two lists agree on it.
  claim every page in 0..@runs.size { @masks[page] == min(@runs[page].mask, large_mask) }

fn PageTable.size(self) -> Size { @runs.size }

// Whether the run that has a block at this address has none in use.
inline fn PageTable.is_idle(self, start: u32) -> Bool { @lent_counts[start / page_words] == 0 }

inline fn PageTable.count_lending(edit self, start: u32) { @lent_counts[start / page_words] += 1 }

inline fn PageTable.count_release(edit self, start: u32) { @lent_counts[start / page_words] -= 1 }

// Makes these pages one run. The table grows if they go past its end.
fn PageTable.assign(edit self, first: Size, end: Size, run: Block) {
  @runs.grow_to(end, run)
  @masks.grow_to(end, run.short_mask())
  @lent_counts.grow_to(end, 0)
  @runs[first..end].fill(run)
  @masks[first..end].fill(run.short_mask())
}

// Makes each of these pages a run by itself.
fn PageTable.separate(edit self, first: Size, end: Size) {
  runs = List.filled_by(end - first, i => Block.of(u32((first + i) * page_words), page_class))
  @runs[first..end].copy_from(runs)
  @masks[first..end].fill(large_mask)
}

// Forgets every page, and keeps the memory.
fn PageTable.clear(edit self) {
  @runs.clear()
  @masks.clear()
  @lent_counts.clear()
}
