// The memory that all of a pool's lists share, and the allocator that divides it into blocks.
//
// The region grows by a run of pages at a time, and a run has blocks of just one class: a page of
// small blocks, or one block of several pages. So any address leads, by its page, to the block that
// it's in. That is why a block needs no header. The address of a list's last entry says where the
// list starts, how long it is and how much room it has.
import ./size_class { SizeClass }

// The region is addressed in words of four bytes, each of which can hold an entry.
pub const word_bytes = 4
pub const page_words = 1024

// A handle has 31 bits for an address, and the highest of them stands for the empty list.
pub const max_words = (1 << 31) - page_words

pub type Address = Int where 0 <= it < (1 << 31) - 1

// The mask is the block's capacity less one, so it picks the offset out of an address.
pub data Block { start: u32, mask: u32 }

pub fn Block.of(start: u32, class: SizeClass) -> Block {
  Block { start, mask: u32(size_class.capacity(class) - 1) }
}

pub fn Block.capacity(self) -> Int { Int(@mask) + 1 }

pub fn Block.class(self) -> SizeClass { @capacity().trailing_zeros() }

// Stands for this mask and all the larger ones, which don't fit in a byte.
pub const large_mask = 255

pub type Region {
  pub words: List<u32> = [],

  // For each page, the first block of the run that it's part of.
  runs: List<Block> = [],

  // For each page, its blocks' mask. That's all that most calls need, and it stays in the cache.
  masks: List<u8> = [],

  // The starts of each class's free blocks. If they were chained through the blocks themselves,
  // taking one would often have to wait for memory.
  free: [List<u32>; size_class.max_class + 1] = [[]; size_class.max_class + 1],
  word_limit: Size,
} where words.size <= max_words

pub fn Region.new(word_limit: Size) -> Region {
  require word_limit <= max_words

  Region { word_limit }
}

// The words in blocks that aren't free.
pub fn Region.used_words(self) -> Size {
  var used = @words.size
  for class, starts in @free { used -= starts.size << class }
  used
}

// Returns the low byte of the mask of the block that has this address, or none if it's outside the
// region. No block starts at an address that has any of those bits.
pub inline fn Region.short_mask_at(self, address: u32) -> u32? {
  u32(try @masks.get(address / page_words))
}

// Returns none if the address is outside the region.
pub inline fn Region.block_at(self, address: u32) -> Block? {
  mask = try @short_mask_at(address)
  if mask != large_mask { return Block { start: address & ~mask, mask } }

  run = @runs[address / page_words]
  Block { start: address - ((address - run.start) & run.mask), mask: run.mask }
}

// Returns none, and changes nothing, if no such block is free and the region can't grow enough.
pub inline fn Region.allocate(edit self, class: SizeClass) -> Block? {
  if @free[class].is_empty() and not @add_run(class) { return none }
  @take_free(class)
}

// Returns a block that was free, if there's one to be had without growing.
pub inline fn Region.take_free(edit self, class: SizeClass) -> Block? {
  Block.of(try @free[class].pop(), class)
}

pub inline fn Region.release(edit self, block: Block) { @free[block.class()].push(block.start) }

// Moves a block's first words to a new one, and returns where that starts. If there's no room for
// it, it returns none and they stay where they are.
pub inline fn Region.move(edit self, block: Block, count: Size, class: SizeClass) -> u32? {
  start = (try @allocate(class)).start
  @copy_words(block.start, start, count)
  @release(block)
  start
}

// A quicker `move` for the commonest case, where a block of two or four words is doubled. It
// returns none, and changes nothing, for a larger block or if it would have to do any more than
// that.
pub inline fn Region.double_quickly(edit self, block: Block) -> u32? {
  // Four words are copied from either size, since a branch between them would be hard to predict.
  if block.mask > 3 or Int(block.start) + 4 > @words.size { return none }
  class = block.mask / 2 + 1
  start = try @free[class + 1].pop()
  @words.copy_items(block.start, start, 4)
  @free[class].push(block.start)
  start
}

// Copies words within the region. The two ranges may overlap.
pub inline fn Region.copy_words(edit self, from: Size, to: Size, count: Size) {
  if count == 0 { return }
  if count > 3 { return @copy_many(from, to, count) }

  // The first, middle and last words cover any count from one to three, with no branch on which.
  (middle, last) = (count / 2, count - 1)
  moved = (@words[from], @words[from + middle], @words[from + last])
  @words[to + last] = moved.2
  @words[to + middle] = moved.1
  @words[to] = moved.0
}

fn Region.copy_many(edit self, from: Size, to: Size, count: Size) {
  @words.copy_items(from, to, count)
}

// Grows the region by a run of free blocks, or returns false if that would pass its limit.
fn Region.add_run(edit self, class: SizeClass) -> Bool {
  capacity = size_class.capacity(class)
  run_words = max(capacity, page_words)
  run_start = @words.size
  if run_start + run_words > @word_limit { return false }

  @words.grow_by(run_words, 0)
  @runs.grow_by(run_words / page_words, Block.of(u32(run_start), class))
  @masks.grow_by(run_words / page_words, u8(min(capacity - 1, large_mask)))

  // They're stacked last to first, so that lists made one after another lie side by side.
  for number in reverse 0..run_words / capacity {
    @free[class].push(u32(run_start + number * capacity))
  }

  true
}
