// One size class's free blocks, and the counts that say when to reclaim its idle runs.
part of region

type Stock {
  // Where the free blocks start. If they were chained through the blocks themselves, taking one
  // would often have to wait for memory.
  free: List<u32> = [],

  // How many of the class's runs are idle, which is what a sweep would gain.
  idle_count: Int = 0,

  // How many blocks have been given back since the last sweep. They pay for the next one.
  release_count: Int = 0,
}

// Returns the start of a block that was free, or none if there isn't one.
inline fn Stock.lend(edit self, edit pages: PageTable) -> u32? {
  start = try @free.pop()
  if pages.is_idle(start) { @idle_count -= 1 }
  pages.count_lending(start)
  start
}

inline fn Stock.take_back(edit self, start: u32, edit pages: PageTable) {
  @free.push(start)
  @release_count += 1
  pages.count_release(start)
  if pages.is_idle(start) { @idle_count += 1 }
}

// Adds all the blocks of a new run.
fn Stock.add_run(edit self, run: Block) {
  stack_blocks(edit @free, run)
  @idle_count += 1
}

// Gives up the blocks of every idle run. It's inline so that `sweep`, which has just looked up the
// same pages, needs no guards here.
inline fn Stock.remove_idle_runs(edit self, pages: PageTable) {
  @free.retain(start => not pages.is_idle(start))
  @idle_count = 0
  @release_count = 0
}

// Gives up the last free block, of a class in which each is a whole run, and returns its start.
fn Stock.remove_last_run(edit self) -> u32 {
  @idle_count -= 1
  @free.remove(@free.size - 1)
}

// Forgets every block, and keeps the memory.
fn Stock.clear(edit self) {
  @free.clear()
  @idle_count = 0
  @release_count = 0
}

// Stacks a run's blocks last to first, so that lists made one after another lie side by side.
simd fn stack_blocks(edit starts: List<u32>, run: Block) {
  claim starts.size > old starts.size and starts[..old starts.size] == old starts
  claim if run.start % page_words == 0 { are_blocks_of(starts[old starts.size..], run) }

  count = run.run_words() >> run.class()
  starts.grow_by(count, 0)
  step = u32(run.capacity())
  last = run.start + u32(run.run_words()) - step
  for done, edit slot in starts.last_items(count) {
    // The blocks get lower, so none is stacked twice.
    invariant every at in old starts.size..old starts.size + done {
      starts[at] > last - done * step
    }

    invariant if run.start % page_words == 0 {
      are_blocks_of(starts[old starts.size..old starts.size + done], run)
    }

    // Nothing wraps here, as the claim shows, but a guard would stop the loop being vectorized.
    slot = last -% u32.wrap(done) *% step
    proof nth_starts_block(run, count - done - 1, slot)
  }
}
