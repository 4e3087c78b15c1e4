// What it means for a region to be sound, in the terms that the allocator's claims use. None of
// this is compiled.
part of region

// For each address, the block in use that has it. So two blocks in use can't overlap.
pub spec type Loans { blocks: List<Block?> }

pub spec fn Loans.at(self, address: Int) -> Block? {
  opaque
  if 0 <= address < @blocks.size { @blocks[address] } else { none }
}

spec fn Loans.new() -> Loans {
  opaque

  claim every address: Int { result.at(address) is none }

  Loans { blocks: [] }
}

// Returns these loans, with `owner` at each of the block's addresses.
spec fn Loans.marked(self, block: Block, owner: Block?) -> Loans {
  opaque

  claim every address: Int {
    result.at(address) == if block.has(address) { owner } else { @at(address) }
  }

  addresses = range_list(0, max(@blocks.size, block.end()))
  Loans { blocks: addresses.map(address => if block.has(address) { owner } else { @at(address) }) }
}

pub spec fn Block.end(self) -> Int { Int(@start) + @mask + 1 }

pub spec fn Block.has(self, address: Int) -> Bool { @start <= address < @end() }

// What a short mask tells of the block that has this address.
pub spec fn Block.is_found_by(self, address: u32, mask: u32) -> Bool {
  is_last = Int(address) + 1 == @end()
  ends_at_mask = (Int(address) + 1) & mask == 0
  mask == min(@mask, large_mask)
    and if mask == large_mask {
      ends_at_mask or not is_last
    } else {
      ends_at_mask == is_last and address & ~mask == @start and address & mask == address - @start
    }
}

// The block that has this address, if it has been allocated and not released.
pub spec fn Region.lent_at(self, address: Int) -> Block? { @loans.at(address) }

pub spec fn Region.has_lent(self, block: Block) -> Bool {
  block.end() <= @words.size
    and every address in Int(block.start)..block.end() { @lent_at(address) == block }
}

// Whether all of these hold. Only releasing a block that isn't in use can make one false.
// - The region has the words for all of its pages, and is within its limit.
// - The page table is made of whole runs, and describes every block that's in use or free.
// - No block is both free and in use, or free twice.
// - A spare page has no block that's in use or free, and the tree of spare pages is up to date.
// - The counts of the blocks in use are right, in all and for each page.
//
// It says nothing of a Stock's two counts, which only decide when to sweep.
pub spec fn Region.is_sound(self) -> Bool {
  @mapped_words() <= @words.size <= @word_limit and @has_sound_tables()
}

// The part of that which doesn't need the words, since a freeze goes on without them.
pub spec fn Region.has_sound_tables(self) -> Bool {
  @mapped_words() <= max_words
    and are_whole(@pages.runs)
    and are_lent(@loans, @pages.runs)
    and are_spare(@spare, @pages.runs, @loans)
    and are_all_free(@stocks, @pages.runs, @loans, @spare)
    and are_counted(@lent_count, @pages.lent_counts, @loans)
}

// Whether the region is just like a new one, but for the words that it has kept.
pub spec fn Region.is_fresh(self) -> Bool {
  identical(self, Region { words: @words, word_limit: @word_limit, loans: @loans })
}

// Whether the limit leaves too little room for the region to grow by a block of this capacity.
pub spec fn Region.lacks_room(self, capacity: Int) -> Bool {
  @words.size + max(capacity, page_words) > @word_limit
}

// Whether the same blocks are in use, with the same words in them, under the same limit.
pub spec fn Region.is_like(self, before: Region) -> Bool {
  @loans == before.loans and @words == before.words and @word_limit == before.word_limit
}

// The block in use that has this address, unless it's this one.
pub spec fn Region.other_at(self, address: Int, block: Block?) -> Block? {
  if @lent_at(address) == block { none } else { @lent_at(address) }
}

// Whether `come` is in use in place of `gone`, and every other block in use is just as it was.
pub spec fn Region.has_swapped(self, before: Region, gone: Block?, come: Block?) -> Bool {
  @word_limit == before.word_limit and every address: Int {
    @other_at(address, come) == before.other_at(address, gone)
      and (@other_at(address, come) is none or @words.get(address) == before.words.get(address))
  }
}

// Whether the block's first words have gone to a new block, which starts here.
pub spec fn Region.has_moved(
  self,
  before: Region,
  block: Block,
  count: Int,
  start: u32,
  capacity: Int,
) -> Bool {
  @lent_at(start) is some(moved)
    and @has_lent(moved)
    and moved.start == start
    and moved.capacity() == capacity
    and @has_swapped(before, block, moved)
    and every at in 0..count { @words.get(start + at) == before.words.get(block.start + at) }
}

// Whether each page is one of its run's, and all of that run's pages say so.
spec fn are_whole(runs: [Block]) -> Bool {
  opaque
  every page in 0..runs.size { is_in_run(runs, page) }
}

spec fn is_in_run(runs: [Block], page: Int) -> Bool {
  require 0 <= page < runs.size

  run = runs[page]
  first = Int(run.start) / page_words
  end = first + pages_in(run)
  run.start % page_words == 0
    and first <= page < end <= runs.size
    and every other in first..end { runs[other] == run }
}

spec fn pages_in(run: Block) -> Int { max((Int(run.mask) + 1) / page_words, 1) }

// Whether the page tables have a block with this start and mask.
spec fn is_block(runs: [Block], start: u32, mask: Int) -> Bool {
  page = start / page_words
  page < runs.size and runs[page].mask == mask and starts_block(runs[page], start)
}

spec fn starts_block(run: Block, start: u32) -> Bool {
  opaque
  if run.mask < page_words { start & run.mask == 0 } else { start == run.start }
}

// Whether each block in use is one that the page tables have, and is in use as a whole.
spec fn are_lent(loans: Loans, runs: [Block]) -> Bool {
  opaque
  every address: Int {
    if loans.at(address) is some(block) {
      block.has(address) and is_block(runs, block.start, block.mask) and is_lent(loans, block)
    }
  }
}

spec fn is_lent(loans: Loans, block: Block) -> Bool {
  opaque
  every address in Int(block.start)..block.end() { loans.at(address) == block }
}

// Whether the pages past the last are spare, and any other spare one is a run by itself with no
// block in use.
spec fn are_spare(spare: SparePages, runs: [Block], loans: Loans) -> Bool {
  opaque
  spare.is_valid() and spare.top <= runs.size and every page, run in runs {
    if spare.has(page) {
      run.mask < page_words and is_unused(loans, page * page_words, (page + 1) * page_words)
    }
  }
}

spec fn is_unused(loans: Loans, start: Int, end: Int) -> Bool {
  every address in start..end { loans.at(address) is none }
}

spec fn are_all_free(stocks: [Stock], runs: [Block], loans: Loans, spare: SparePages) -> Bool {
  opaque
  every class in 0..stocks.size { are_free(stocks[class].free, class, runs, loans, spare) }
}

spec fn are_free(
  starts: [u32],
  class: Int,
  runs: [Block],
  loans: Loans,
  spare: SparePages,
) -> Bool {
  opaque
  are_distinct(starts) and every start in starts { is_free(start, class, runs, loans, spare) }
}

spec fn is_free(start: u32, class: Int, runs: [Block], loans: Loans, spare: SparePages) -> Bool {
  is_block(runs, start, mask_of(class))
    and loans.at(start) is none
    and not spare.has(start / page_words)
}

spec fn mask_of(class: Int) -> Int {
  if class < 0 { 0 } else { (1 << class) - 1 }
}

spec fn are_distinct(starts: [u32]) -> Bool {
  every j in 0..starts.size {
    every i in 0..j { starts[i] != starts[j] }
  }
}

// Whether these are how many blocks are in use, in all and starting on each page.
spec fn are_counted(total: Int, counts: [u16], loans: Loans) -> Bool {
  opaque
  total == count_lent(loans, 0, max_words) and every page, count in counts {
    count == count_lent(loans, page * page_words, (page + 1) * page_words)
  }
}

// How many of the blocks in use start in this range.
spec fn count_lent(loans: Loans, start: Int, end: Int) -> Int {
  opaque

  decreases end - start

  claim result >= 0
  claim (result == 0) == every address in start..end { not starts_loan(loans, address) }

  if end <= start { return 0 }
  count_lent(loans, start, end - 1) + Int(starts_loan(loans, end - 1))
}

spec fn starts_loan(loans: Loans, address: Int) -> Bool {
  loans.at(address) is some(block) and block.start == address
}

// Whether a run has its pages, but none of its blocks is in use or free yet.
spec fn Region.is_vacant(self, run: Block) -> Bool {
  first = Int(run.start) / page_words
  first < @pages.size()
    and @pages.runs[first] == run
    and is_unused(@loans, run.start, (first + pages_in(run)) * page_words)
    and is_unlisted(@stocks, @spare, first, first + pages_in(run))
}

// Whether no free block or spare page is in these pages.
spec fn is_unlisted(stocks: [Stock], spare: SparePages, first: Int, end: Int) -> Bool {
  (every page in first..end { not spare.has(page) })
    and every stock in stocks { avoids(stock.free, first, end) }
}

spec fn avoids(starts: [u32], first: Int, end: Int) -> Bool {
  every start in starts { not (first <= start / page_words < end) }
}

// Whether these are different blocks of the run.
spec fn are_blocks_of(starts: [u32], run: Block) -> Bool {
  are_distinct(starts) and every start in starts {
    run.start <= start < run.start + page_words and starts_block(run, start)
  }
}
