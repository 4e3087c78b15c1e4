// Lemmas for the allocator's claims.
part of region

// A block lies inside its run.
proof fn block_is_in_run(runs: [Block], block: Block) {
  require are_whole(runs), is_block(runs, block.start, block.mask)

  spec page = block.start / page_words

  claim block.end() <= runs.size * page_words
  claim if block.mask < page_words {
    block.end() <= (page + 1) * page_words
  } else {
    runs[page] == block and block.end() == (page + pages_in(block)) * page_words
  }

  mask_facts(block.mask, block.start)
}

// What a sound region's user can rely on, at any address in a block that's in use.
pub proof fn lent_block_is_whole(region: Region, address: Int) {
  require region.is_sound()

  claim if region.lent_at(address) is some(block) { block.has(address) and region.has_lent(block) }

  if region.lent_at(address) is some(block) { block_is_in_run(region.pages.runs, block) }
}

proof fn mask_facts(mask: u32, start: u32) {
  require is_mask(mask)

  claim if mask >= page_words - 1 { (Int(mask) + 1) % page_words == 0 }
  claim if mask < page_words and start & mask == 0 { start % page_words + mask < page_words }
  claim if mask < page_words and start % page_words == 0 { start & mask == 0 }
}

// The page tables have just one block at each address.
proof fn blocks_are_apart(runs: [Block], a: Block, b: Block) {
  require are_whole(runs), is_block(runs, a.start, a.mask), is_block(runs, b.start, b.mask)

  claim a == b or a.end() <= b.start or b.end() <= a.start

  block_is_in_run(runs, b)
}

spec fn has_same_size(before: Region, after: Region) -> Bool {
  after.words.size == before.words.size and after.word_limit == before.word_limit
}

// Whether a change left the runs, the region's size and the spare pages as they were.
spec fn has_same_pages(before: Region, after: Region) -> Bool {
  after.pages.runs == before.pages.runs
    and has_same_size(before, after)
    and identical(after.spare, before.spare)
}

spec fn has_same_loans(before: Region, after: Region) -> Bool {
  after.loans == before.loans
    and after.lent_count == before.lent_count
    and after.pages.lent_counts == before.pages.lent_counts
}

// Whether the counts have changed by this much for one block.
spec fn has_counted(before: Region, after: Region, block: Block, change: Int) -> Bool {
  after.lent_count == before.lent_count + change
    and after.pages.lent_counts.size == before.pages.lent_counts.size
    and every page, count in after.pages.lent_counts {
      count
        == before.pages.lent_counts[page]
          + if page == block.start / page_words { change } else { 0 }
    }
}

proof fn count_changes_at(before: Loans, after: Loans, at: Int, start: Int, end: Int) {
  spec change = Int(starts_loan(after, at)) - Int(starts_loan(before, at))

  require every address: Int {
    address == at or starts_loan(after, address) == starts_loan(before, address)
  }

  decreases end - start

  claim count_lent(after, start, end)
    == count_lent(before, start, end) + if start <= at < end { change } else { 0 }

  if start < end { count_changes_at(before, after, at, start, end - 1) }
}

// Lending or releasing a block only changes the counts that its start is in.
proof fn counting_is_right(before: Region, after: Region, block: Block, change: Int) {
  spec at = Int(block.start)

  require are_counted(before.lent_count, before.pages.lent_counts, before.loans), at < max_words
  require has_counted(before, after, block, change)
  require change == Int(starts_loan(after.loans, at)) - Int(starts_loan(before.loans, at))
  require every address: Int {
    address == at or starts_loan(after.loans, address) == starts_loan(before.loans, address)
  }

  claim are_counted(after.lent_count, after.pages.lent_counts, after.loans)

  count_changes_at(before.loans, after.loans, at, 0, max_words)

  // The same goes for each page's count.
  prove every page, count in after.pages.lent_counts {
    count == count_lent(after.loans, page * page_words, (page + 1) * page_words)
  } by {
    // Only the page that has the block's start counts a change.
    count_changes_at(before.loans, after.loans, at, page * page_words, (page + 1) * page_words)
  }
}

// The count is 0 just when no block is in use.
proof fn count_tells_if_unused(region: Region) {
  require region.is_sound()

  claim (region.lent_count == 0) == every address: Int { region.lent_at(address) is none }

  if region.lent_count != 0 { return }

  prove every address: Int { region.lent_at(address) is none } by {
    if region.lent_at(address) is some(block) { prove starts_loan(region.loans, block.start) }
  }
}

spec fn has_same_free(before: Region, after: Region, but: Int) -> Bool {
  every class in 0..size_class.max_class + 1 {
    class == but or after.stocks[class].free == before.stocks[class].free
  }
}

// Each of the allocator's changes keeps a region sound. This one takes the last free block.
proof fn lending_is_sound(before: Region, after: Region, class: SizeClass, block: Block) {
  require before.is_sound(), has_same_pages(before, after), has_same_free(before, after, class)
  require before.stocks[class].free == after.stocks[class].free + [block.start],
    block.mask == mask_of(class)
  require after.loans == before.loans.marked(block, block), has_counted(before, after, block, 1)

  claim after.is_sound()
  claim block.end() <= after.words.size and is_unused(before.loans, block.start, block.end())
  claim every address: Int { before.lent_at(address) != block }

  (runs, spare) = (before.pages.runs, before.spare)
  prove is_free(
    before.stocks[class].free[after.stocks[class].free.size],
    class,
    runs,
    before.loans,
    spare,
  )
  block_is_in_run(runs, block)
  prove every address in Int(block.start)..block.end() { before.loans.at(address) is none } by {
    if before.loans.at(address) is some(other) { blocks_are_apart(runs, block, other) }
  }

  counting_is_right(before, after, block, 1)
  prove are_lent(after.loans, runs)
  prove are_spare(spare, runs, after.loans)
  prove every other in 0..size_class.max_class + 1 {
    are_free(after.stocks[other].free, other, runs, after.loans, spare)
  } by {
    prove are_free(before.stocks[other].free, other, runs, before.loans, spare)
    prove every start in after.stocks[other].free { not block.has(start) } by {
      blocks_are_apart(runs, block, Block { start, mask: runs[start / page_words].mask })
    }
  }
}

proof fn releasing_is_sound(before: Region, after: Region, class: SizeClass, block: Block) {
  require before.is_sound(), has_same_pages(before, after), has_same_free(before, after, class)
  require after.stocks[class].free == before.stocks[class].free + [block.start],
    block.mask == mask_of(class)
  require before.has_lent(block), after.loans == before.loans.marked(block, none)
  require has_counted(before, after, block, -1)

  claim after.is_sound()
  claim every address: Int { (before.lent_at(address) == block) == block.has(address) }

  (runs, spare) = (before.pages.runs, before.spare)
  prove is_block(runs, block.start, block.mask) and is_lent(before.loans, block)
  counting_is_right(before, after, block, -1)
  prove are_lent(after.loans, runs)
  prove is_free(block.start, class, runs, after.loans, spare)
  prove every other in 0..size_class.max_class + 1 {
    are_free(after.stocks[other].free, other, runs, after.loans, spare)
  }
}

proof fn stacking_is_sound(before: Region, after: Region, class: SizeClass, run: Block) {
  require before.is_sound(), has_same_pages(before, after), has_same_free(before, after, class)
  require has_same_loans(before, after), before.is_vacant(run), run.mask == mask_of(class)
  require before.stocks[class].free.is_prefix_of(after.stocks[class].free)
  require if run.start % page_words == 0 {
    are_blocks_of(after.stocks[class].free[before.stocks[class].free.size..], run)
  }

  claim after.is_sound()
}

// A row of spare pages, including any that the region grows by, can be one run.
proof fn taking_is_sound(before: Region, after: Region, run: Block) {
  spec first = Int(run.start) / page_words
  spec end = first + pages_in(run)

  require before.is_sound(), run.start % page_words == 0, first <= before.pages.size()
  require every page in first..end { before.spare.has(page) }
  require every page: Int {
    after.spare.has(page) == (before.spare.has(page) and not (first <= page < end))
  }

  require after.pages.size() == max(before.pages.size(), end)
  require every page, other in after.pages.runs {
    if first <= page < end { other == run } else { other == before.pages.runs.get(page) }
  }

  require after.mapped_words() <= after.words.size <= after.word_limit
  require identical(after.stocks, before.stocks),
    after.loans == before.loans,
    after.spare.is_valid()
  require after.lent_count == before.lent_count
  require every page, count in after.pages.lent_counts {
    count == (before.pages.lent_counts.get(page) else 0)
  }

  claim after.is_sound() and after.is_vacant(run)
  claim every address: Int {
    before.lent_at(address) is none or 0 <= address < before.words.size
  }

  (runs, loans) = (before.pages.runs, before.loans)
  prove every address: Int {
    before.lent_at(address) is none or 0 <= address < before.mapped_words()
  } by {
    if loans.at(address) is some(block) { block_is_in_run(runs, block) }
  }

  prove every page in 0..after.pages.size() { is_in_run(after.pages.runs, page) } by {
    if page < runs.size { prove is_in_run(runs, page) }
  }

  prove are_whole(after.pages.runs)
  prove are_lent(loans, after.pages.runs)

  prove are_counted(after.lent_count, after.pages.lent_counts, loans)
  spare_pages.top_is_lowest(after.spare)
  prove are_spare(after.spare, after.pages.runs, loans)
  prove every class in 0..size_class.max_class + 1 {
    are_free(after.stocks[class].free, class, after.pages.runs, loans, after.spare)
      and avoids(after.stocks[class].free, first, end)
  } by {
    prove are_free(before.stocks[class].free, class, runs, loans, before.spare)
  }
}

// A run's blocks start at the multiples of their capacity.
proof fn nth_starts_block(run: Block, n: Int, start: u32) {
  require 0 <= n, n * run.capacity() < run.run_words(), start == run.start + n * run.capacity()

  claim if run.start % page_words == 0 {
    start < run.start + page_words and starts_block(run, start)
  }

  unfold starts_block(run, start)
  cases run.class()
}

// Each page of a block in use has its mask, and its start has none of the short mask's bits.
proof fn short_mask_fits(region: Region, address: u32) {
  require region.has_sound_tables()

  claim if region.lent_at(address) is some(block) {
    address / page_words < region.pages.size()
      and is_block(region.pages.runs, block.start, block.mask)
      and block.has(address)
      and region.pages.runs[address / page_words].mask == block.mask
      and block.start & u32(block.short_mask()) == 0
  }

  if region.lent_at(address) is some(block) {
    prove is_block(region.pages.runs, block.start, block.mask) and block.has(address)
    block_is_in_run(region.pages.runs, block)
    prove is_in_run(region.pages.runs, block.start / page_words)
  }
}

proof fn offset_is_masked(block: Block, mask: u32, address: u32) {
  require mask == min(block.mask, large_mask), block.start & mask == 0, block.has(address)

  claim block.is_found_by(address, mask)
}
