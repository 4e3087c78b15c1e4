// The memory that all of a pool's lists share, and the allocator that divides it into blocks.
//
// The region is made of pages. A *run* is the pages that a size class takes at one time: a page of
// small blocks, or one block of several pages. So any address leads, by its page, to the block that
// it's in. That is why a block needs no header. The address of a list's last entry says where the
// list starts, how long it is and how much room it has.
//
// Space that no list has goes by these names:
// - A block is *free* if it isn't *lent*, which means in use. Only its own class can have it.
// - A run is *idle* if all of its blocks are free. It still belongs to its class.
// - A page is *spare* if no class has it, so that any can. Reclaiming makes an idle run's pages
//   spare, and so are the pages that the region hasn't grown to yet.
// - A *gap* is a spare page below the highest one that some class has. Only spare_pages.stet tells
//   those from the rest.
// - A *row* is any spare pages that lie side by side. It becomes a run when a class takes it.

part page_table, reclaiming, stock
part proofs/terms/region, proofs/lemmas/reclaiming, proofs/lemmas/region

import ./size_class { SizeClass }
import ./spare_pages { SparePages }

// The region is addressed in words of four bytes, each of which can hold an entry.
pub const word_bytes = 4
const page_class = 10
pub const page_words = 1 << page_class

// A handle has 31 bits for an address, and the highest of them stands for the empty list.
pub const max_words = (1 << 31) - page_words

pub type Address = Int where 0 <= it < (1 << 31) - 1

// The mask is the block's capacity less one, so it picks the offset out of an address.
pub type Block { pub readonly start: u32, pub readonly mask: u32 }
  claim is_mask(@mask)

// Whether this is one less than the capacity of some size class.
pub spec fn is_mask(mask: u32) -> Bool {
  1 <= mask < 1 << size_class.max_class and (Int(mask) + 1).is_power_of_two()
}

pub fn Block.of(start: u32, class: SizeClass) -> Block {
  claim result.start == start and result.capacity() == size_class.capacity(class)
  claim result.class() == class

  Block { start, mask: u32(size_class.capacity(class) - 1) }
}

// Returns the block that has this address, if blocks start at multiples of their capacity.
pub inline fn Block.around(address: u32, mask: u32) -> Block {
  proved require is_mask(mask)

  Block { start: address & ~mask, mask }
}

pub fn Block.capacity(self) -> Int { Int(@mask) + 1 }

pub fn Block.class(self) -> SizeClass {
  claim size_class.capacity(result) == @capacity()
  claim never panics

  @capacity().trailing_zeros()
}

// The size of a run of blocks like this one.
fn Block.run_words(self) -> Int { max(@capacity(), page_words) }

// How many pages a run of this class has.
fn run_pages(class: SizeClass) -> Int { max(size_class.capacity(class) / page_words, 1) }

fn Block.short_mask(self) -> u8 { u8(min(@mask, large_mask)) }

// Stands for this mask and all the larger ones, which don't fit in a byte.
pub const large_mask = 255

pub type Region {
  // These are kept when the region starts afresh, so they can run on past the last page.
  pub words: List<u32> = [],
  pages: PageTable = PageTable {},

  // Each class's free blocks.
  stocks: [Stock; size_class.max_class + 1] = [Stock {}; size_class.max_class + 1],
  spare: SparePages = SparePages.new(),

  // How many blocks are in use.
  lent_count: Int = 0,
  pub readonly word_limit: Size,
  pub readonly loans: ProofOnly<Loans> = proof_only(Loans.new()),
} where words.size <= max_words
  claim @word_limit <= max_words

pub fn Region.new(word_limit: Size) -> Region {
  require word_limit <= max_words

  claim result.is_sound() and result.words.is_empty()
  claim every address: Int { result.lent_at(address) is none }

  Region { word_limit }
}

// The words that have been divided into pages.
pub fn Region.mapped_words(self) -> Int { @pages.size() * page_words }

// The words in blocks that aren't free.
pub fn Region.used_words(self) -> Size {
  var used = @spare.taken_count * page_words
  for class, stock in @stocks { used -= stock.free.size << class }
  used
}

// Returns the low byte of the mask of the block that has this address, or none if it's outside the
// region. No block starts at an address that has any of those bits.
pub inline fn Region.short_mask_at(self, address: u32) -> u32? {
  claim if result is some(mask) { is_mask(mask) }
  claim (result is none) == (address >= @mapped_words())
  claim if @has_sound_tables() and @lent_at(address) is some(block) {
    result is some(mask) and block.is_found_by(address, mask)
  }

  proof if @has_sound_tables() and @lent_at(address) is some(block) {
    short_mask_fits(self, address)
    offset_is_masked(block, u32(block.short_mask()), address)
  }

  u32(try @pages.masks.get(address / page_words))
}

// Returns none if the address is outside the region.
pub inline fn Region.block_at(self, address: u32) -> Block? {
  claim (result is none) == (address >= @mapped_words())
  claim if are_whole(@pages.runs) and result is some(block) {
    block.has(address) and is_block(@pages.runs, block.start, block.mask)
  }

  claim if @has_sound_tables() and @lent_at(address) is some(block) { result == block } by {
    short_mask_fits(self, address)
    if @lent_at(address) is some(lent) and result is some(found) {
      blocks_are_apart(@pages.runs, lent, found)
    }
  }

  mask = try @short_mask_at(address)
  if mask != large_mask { return Block.around(address, mask) }

  run = @pages.runs[address / page_words]
  Block { start: address - ((address - run.start) & run.mask), mask: run.mask }
}

// A block is essential if a call would be refused without it, and optional if its list could stay
// where it is. A region that can't grow looks harder for an essential one.
pub type Need = essential | optional

// Lends a block of this class, or returns none if there's no room for one. It tries the class's
// free blocks, then pages that are spare or can be reclaimed, and then growing the region.
pub inline fn Region.allocate(edit self, class: SizeClass, need: Need = :essential) -> Block? {
  claim if (old self).is_sound() { @is_sound() }
  claim if (old self).is_sound() {
    if result is some(block) {
      block.capacity() == size_class.capacity(class)
        and @has_lent(block)
        and @has_swapped(old self, none, block)
    } else {
      @is_like(old self) and @lacks_room(size_class.capacity(class))
    }
  }

  if @stocks[class].free.is_empty() {
    @reclaim(class, need)
    if not @add_run(class) { return none }
  }

  @take_free(class)
}

// Returns a block that was free, if there's one to be had without growing.
pub inline fn Region.take_free(edit self, class: SizeClass) -> Block? {
  claim if (old self).is_sound() { @is_sound() }
  claim (result is none) == (old @stocks[class].free).is_empty()
  claim if result is none { @is_like(old self) }
  claim @words == old @words
  claim if (old self).is_sound() and result is some(block) {
    block.capacity() == size_class.capacity(class)
      and @has_lent(block)
      and @has_swapped(old self, none, block)
  }

  block = Block.of(try @stocks[class].lend(edit @pages), class)
  @lent_count += 1
  @loans = proof_only(@loans.marked(block, block))
  proof if (old self).is_sound() { lending_is_sound(old self, self, class, block) }
  block
}

// Frees a block. If it was the last one in use, the region starts afresh.
pub inline fn Region.release(edit self, block: Block) {
  spec is_fair = (old self).is_sound() and (old self).has_lent(block)

  claim @words == old @words
  claim if is_fair { @is_sound() and @has_swapped(old self, block, none) }

  // Whatever it held before, a region with no block in use is like a new one.
  claim if is_fair and every address: Int { @lent_at(address) is none } { @is_fresh() }

  @take_back(block.class(), block)
  proof if is_fair { count_tells_if_unused(self) }
  if @lent_count == 0 { @start_afresh() }
}

// Only returns a block to its class's stock.
inline fn Region.take_back(edit self, class: SizeClass, block: Block) {
  proved require size_class.capacity(class) == block.capacity()

  claim @words == old @words
  claim if (old self).is_sound() and (old self).has_lent(block) {
    @is_sound() and @has_swapped(old self, block, none)
  }

  @stocks[class].take_back(block.start, edit @pages)
  @lent_count -= 1
  @loans = proof_only(@loans.marked(block, none))
  proof if (old self).is_sound() and (old self).has_lent(block) {
    releasing_is_sound(old self, self, class, block)
  }
}

// Forgets every page, so that later blocks go just where they would in a new region. The memory is
// kept, since a caller may empty the region again and again.
fn Region.start_afresh(edit self) {
  proved require @lent_count == 0

  claim @is_like(old self) and @is_fresh()
  claim if (old self).is_sound() { @is_sound() }

  proof if @is_sound() { count_tells_if_unused(self) }
  @pages.clear()
  for edit stock in @stocks { stock.clear() }
  @spare.reset()
}

// Copies a block's first `count` words to a new block of this class, frees the old one, and returns
// where the new one starts. If there's no room for it, this returns none and the old one is kept.
pub inline fn Region.move(edit self, block: Block, count: Size, class: SizeClass) -> u32? {
  spec is_fair = (old self).is_sound()
    and (old self).has_lent(block)
    and count <= min(block.capacity(), size_class.capacity(class))

  claim if is_fair { @is_sound() }
  claim if is_fair {
    if result is some(start) {
      @has_moved(old self, block, count, start, size_class.capacity(class))
    } else {
      @is_like(old self) and @lacks_room(size_class.capacity(class))
    }
  }

  // A smaller block only saves space, since the words already fit where they are.
  need: Need = if class > block.class() { :essential } else { :optional }
  start = (try @allocate(class, need)).start
  @copy_words(block.start, start, count)
  @release(block)
  start
}

// A quicker `move` for the commonest case, where a block of two or four words is doubled. It
// returns none, and changes nothing, for a larger block or if it would have to do any more than
// that.
pub inline fn Region.double_quickly(edit self, block: Block) -> u32? {
  spec is_fair = (old self).is_sound() and (old self).has_lent(block)

  claim if (old self).is_sound() and result is none { @is_sound() and @is_like(old self) }
  claim if result is not none { block.mask <= 3 }
  claim if is_fair and result is some(start) {
    @is_sound() and @has_moved(old self, block, block.capacity(), start, 2 * block.capacity())
  }

  if block.mask > 3 or Int(block.start) + 4 > @words.size { return none }

  // The mask is 1 or 3, so this is the block's class, in fewer instructions than `block.class()`.
  class = block.mask / 2 + 1
  start = (try @take_free(class + 1)).start

  // Four words are copied from either size, since a branch between them would be hard to predict.
  @words.copy_items(block.start, start, 4)

  // The new block is in use, so the region can't start afresh. Having `release` test for that, and
  // work out the class again, would add about 5% to the instructions of a short list's appends.
  @take_back(class, block)
  start
}

// Copies words within the region. The two ranges may overlap.
pub inline fn Region.copy_words(edit self, from: Size, to: Size, count: Size) {
  claim identical(self, Region { ..old self, words: @words }) and @words.size == old @words.size
  claim every at in 0..@words.size {
    @words.get(at) == (old @words).get(if to <= at < to + count { at - to + from } else { at })
  }

  if count == 0 { return }
  if count > 3 { return @words.copy_items(from, to, count) }

  // The first, middle and last words cover any count from one to three, with no branch on which.
  (middle, last) = (count / 2, count - 1)
  moved = (@words[from], @words[from + middle], @words[from + last])
  @words[to + last] = moved.2
  @words[to + middle] = moved.1
  @words[to] = moved.0
}

// Gives a class a run of free blocks, or returns false if there's no room for one.
fn Region.add_run(edit self, class: SizeClass) -> Bool {
  claim if (old self).is_sound() { @is_sound() }
  claim if (old self).is_sound() {
    if result {
      not @stocks[class].free.is_empty() and @has_swapped(old self, none, none)
    } else {
      @is_like(old self) and @lacks_room(size_class.capacity(class))
    }
  }

  run = @take_row(class) else return false
  spec before = self
  @stocks[class].add_run(run)
  proof if (old self).is_sound() { stacking_is_sound(before, self, class, run) }
  true
}

// Makes a run of the first row of spare pages that's long enough, and returns its first block. The
// region grows if the row runs on past its end, unless that would pass its limit.
fn Region.take_row(edit self, class: SizeClass) -> Block? {
  claim if (old self).is_sound() { @is_sound() }
  claim if (old self).is_sound() {
    if result is some(run) {
      run.mask == mask_of(class) and @is_vacant(run) and @has_swapped(old self, none, none)
    } else {
      @is_like(old self) and @lacks_room(size_class.capacity(class))
    }
  }

  prove if @is_sound() { @spare.is_valid() and @spare.top <= @pages.size() }
  first = try @spare.take_row(run_pages(class), @word_limit / page_words)
  run = Block.of(u32(first * page_words), class)
  end = first + run_pages(class)
  @words.grow_to(end * page_words, 0)
  @pages.assign(first, end, run)
  proof if (old self).is_sound() { taking_is_sound(old self, self, run) }
  run
}
