// The memory that all of a pool's lists share, and the allocator that divides it into blocks.
//
// The region grows by a run of pages at a time, and a run has blocks of just one class: a page of
// small blocks, or one block of several pages. So any address leads, by its page, to the block that
// it's in. That is why a block needs no header. The address of a list's last entry says where the
// list starts, how long it is and how much room it has.
import ./size_class { SizeClass }

// The region is addressed in words of four bytes, each of which can hold an entry.
pub const word_bytes = 4
pub const page_words = 1024

// A handle has 31 bits for an address, and the highest of them stands for the empty list.
pub const max_words = (1 << 31) - page_words

pub type Address = Int where 0 <= it < (1 << 31) - 1

// Ends a chain of free blocks.
const no_block: u32 = 0xffff_ffff

pub data Block { start: Int, class: SizeClass }

// What each page knows about the run that it's part of. Every call reads one, so it's kept small.
type Page { run_start: u32, class: PageClass }
type PageClass = u8 where 1 <= it <= size_class.max_class

pub type Region {
  pub words: List<u32> = [],
  pages: List<Page> = [],

  // The first free block of each class. A free block's first word is the address of the next.
  first_free: [u32; size_class.max_class + 1] = [no_block; size_class.max_class + 1],
  word_limit: Size,

  // The words in blocks that aren't free.
  pub readonly used_words: Size = 0,
}

pub fn Region.new(word_limit: Size) -> Region {
  require word_limit <= max_words

  Region { word_limit }
}

pub inline fn Region.block_at(self, address: Address) -> Block {
  page = @pages[address / page_words]
  offset_in_block = (address - page.run_start) & (size_class.capacity(page.class) - 1)
  Block { start: address - offset_in_block, class: page.class }
}

// Returns none, and changes nothing, if no such block is free and the region can't grow enough.
pub fn Region.allocate(edit self, class: SizeClass) -> Block? {
  if @first_free[class] == no_block and not @add_run(class) { return none }
  start = @first_free[class]
  @first_free[class] = @words[start]
  @used_words += size_class.capacity(class)
  Block { start, class }
}

pub fn Region.release(edit self, block: Block) {
  @link_as_free(block)
  @used_words -= size_class.capacity(block.class)
}

// Grows the region by a run of free blocks, or returns false if that would pass its limit.
fn Region.add_run(edit self, class: SizeClass) -> Bool {
  capacity = size_class.capacity(class)
  run_words = max(capacity, page_words)
  run_start = @words.size
  if run_start + run_words > @word_limit { return false }

  @words.grow_by(run_words, 0)
  @pages.grow_by(run_words / page_words, Page { run_start: u32(run_start), class: u8(class) })

  // They're linked last to first, so that lists made one after another lie side by side.
  for number in reverse 0..run_words / capacity {
    @link_as_free(Block { start: run_start + number * capacity, class })
  }

  true
}

fn Region.link_as_free(edit self, block: Block) {
  @words[block.start] = @first_free[block.class]
  @first_free[block.class] = u32(block.start)
}
