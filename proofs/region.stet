// Lemmas for the allocator's claims.
part of region

// A block lies inside its run.
proof fn block_is_in_run(runs: [Block], block: Block) {
  require are_whole(runs), is_block(runs, block.start, block.mask)

  spec page = block.start / page_words

  claim block.end() <= runs.size * page_words
  claim if block.mask < page_words {
    block.end() <= (page + 1) * page_words
  } else {
    runs[page] == block and block.end() == (page + pages_in(block)) * page_words
  }

  mask_facts(block.mask, block.start)
}

proof fn mask_facts(mask: u32, start: u32) {
  require is_mask(mask)

  claim if mask >= page_words - 1 { (Int(mask) + 1) % page_words == 0 }
  claim if mask < page_words and start & mask == 0 { start % page_words + mask < page_words }
  claim if mask < page_words and start % page_words == 0 { start & mask == 0 }
}

// The page tables have just one block at each address.
proof fn blocks_are_apart(runs: [Block], a: Block, b: Block) {
  require are_whole(runs), is_block(runs, a.start, a.mask), is_block(runs, b.start, b.mask)

  claim a == b or a.end() <= b.start or b.end() <= a.start

  block_is_in_run(runs, b)
}

spec fn has_same_size(before: Region, after: Region) -> Bool {
  after.words.size == before.words.size and after.word_limit == before.word_limit
}

// Whether a change left all but these parts of the region alone.
spec fn has_same_pages(before: Region, after: Region) -> Bool {
  after.runs == before.runs
    and has_same_size(before, after)
    and after.spare_pages == before.spare_pages
    and after.tallies == before.tallies
}

spec fn has_same_free(before: Region, after: Region, but: Int) -> Bool {
  every class in 0..size_class.max_class + 1 {
    class == but or after.free[class] == before.free[class]
  }
}

// Each of the allocator's changes keeps a region sound. This one takes the last free block.
proof fn lending_is_sound(before: Region, after: Region, class: SizeClass, block: Block) {
  require before.is_sound(), has_same_pages(before, after), has_same_free(before, after, class)
  require before.free[class] == after.free[class] + [block.start], block.mask == mask_of(class)
  require after.loans == before.loans.marked(block, block)

  claim after.is_sound()
  claim block.end() <= after.words.size and is_unused(before.loans, block.start, block.end())
  claim every address: Int { before.lent_at(address) != block }

  (runs, spare) = (before.runs, before.spare_pages)
  prove is_free(before.free[class][after.free[class].size], class, runs, before.loans, spare)
  block_is_in_run(runs, block)
  prove every address in Int(block.start)..block.end() { before.loans.at(address) is none } by {
    if before.loans.at(address) is some(other) { blocks_are_apart(runs, block, other) }
  }

  prove are_lent(after.loans, runs)
  prove are_spare(spare, runs, after.loans)
  prove every other in 0..size_class.max_class + 1 {
    are_free(after.free[other], other, runs, after.loans, spare)
  } by {
    prove are_free(before.free[other], other, runs, before.loans, spare)
    prove every start in after.free[other] { not block.has(start) } by {
      blocks_are_apart(runs, block, Block { start, mask: runs[start / page_words].mask })
    }
  }
}

proof fn releasing_is_sound(before: Region, after: Region, class: SizeClass, block: Block) {
  require before.is_sound(), has_same_pages(before, after), has_same_free(before, after, class)
  require after.free[class] == before.free[class] + [block.start], block.mask == mask_of(class)
  require before.has_lent(block), after.loans == before.loans.marked(block, none)

  claim after.is_sound()
  claim every address: Int { (before.lent_at(address) == block) == block.has(address) }

  (runs, spare) = (before.runs, before.spare_pages)
  prove is_block(runs, block.start, block.mask) and is_lent(before.loans, block)
  prove are_lent(after.loans, runs)
  prove is_free(block.start, class, runs, after.loans, spare)
  prove every other in 0..size_class.max_class + 1 {
    are_free(after.free[other], other, runs, after.loans, spare)
  } by {
    prove are_free(before.free[other], other, runs, before.loans, spare)
  }
}

proof fn stacking_is_sound(before: Region, after: Region, class: SizeClass, run: Block) {
  require before.is_sound(), has_same_pages(before, after), has_same_free(before, after, class)
  require after.loans == before.loans, before.is_vacant(run), run.mask == mask_of(class)
  require before.free[class].is_prefix_of(after.free[class])
  require if run.start % page_words == 0 {
    are_blocks_of(after.free[class][before.free[class].size..], run)
  }

  claim after.is_sound()
}

// A page that was spare can be given any class of up to a page.
proof fn relabeling_is_sound(before: Region, after: Region, run: Block) {
  spec page = run.start / page_words

  require before.is_sound(), is_idle(run.start, before.runs, before.loans), run.mask < page_words
  require is_unlisted(before.free, before.spare_pages, page, page + 1)
  require after.runs == before.runs.with_item_at(page, run)
  require has_same_size(before, after), after.free == before.free
  require after.loans == before.loans, after.spare_pages == before.spare_pages
  require after.tallies == before.tallies

  claim after.is_sound() and after.is_vacant(run)

  prove are_lent(after.loans, after.runs)
  prove every class in 0..size_class.max_class + 1 {
    are_free(after.free[class], class, after.runs, after.loans, after.spare_pages)
  } by {
    prove are_free(before.free[class], class, before.runs, before.loans, before.spare_pages)
  }
}

proof fn growing_is_sound(before: Region, after: Region, run: Block) {
  require before.is_sound(), run.start == before.words.size, before.runs.is_prefix_of(after.runs)
  require after.runs.size == before.runs.size + pages_in(run), after.words.size <= after.word_limit
  require every page in before.runs.size..after.runs.size { after.runs[page] == run }
  require after.words.size == after.runs.size * page_words, after.free == before.free
  require after.loans == before.loans, after.spare_pages == before.spare_pages
  require after.tallies == before.tallies

  claim after.is_sound() and after.is_vacant(run)
  claim every address: Int {
    before.lent_at(address) is none or 0 <= address < before.words.size
  }

  prove every address: Int {
    before.lent_at(address) is none or 0 <= address < before.words.size
  } by {
    lent_block_is_whole(before, address)
  }

  prove every class in 0..size_class.max_class + 1 {
    are_free(after.free[class], class, after.runs, after.loans, after.spare_pages)
      and avoids(after.free[class], before.runs.size, after.runs.size)
  } by {
    prove are_free(before.free[class], class, before.runs, before.loans, before.spare_pages)
  }
}

// A run's blocks start at the multiples of their capacity.
proof fn nth_starts_block(run: Block, n: Int, start: u32) {
  require 0 <= n, n * run.capacity() < run.run_words(), start == run.start + n * run.capacity()

  claim if run.start % page_words == 0 {
    start < run.start + page_words and starts_block(run, start)
  }

  unfold starts_block(run, start)
  cases run.class()
}

// A block's position among those of its page.
spec fn slot_of(start: u32, class: SizeClass) -> Int {
  opaque
  (Int(start) % page_words) >> class
}

proof fn slots_differ(class: SizeClass, run: Block, a: u32, b: u32) {
  require class <= page_class, run.mask == mask_of(class), a / page_words == b / page_words
  require starts_block(run, a), starts_block(run, b)

  claim 0 <= slot_of(a, class) < page_words >> class
  claim a == b or slot_of(a, class) != slot_of(b, class)
}

// A page has only so many blocks, so if that many are free, none of them is in use.
proof fn page_is_counted(region: Region, class: SizeClass, page: Int) {
  require region.is_sound(), class <= page_class

  spec count = count_in(region.free[class], page)

  claim count <= page_words >> class
  claim if count >= page_words >> class {
    0 <= page < region.runs.size
      and region.runs[page].mask == mask_of(class)
      and avoids(region.spare_pages, page, page + 1)
      and is_unused(region.loans, page * page_words, (page + 1) * page_words)
  }

  (runs, loans, spare) = (region.runs, region.loans, region.spare_pages)
  here = region.free[class].filter(start => start / page_words == page)
  prove here.size == count and are_distinct(here)
  prove every start in here {
    start / page_words == page and is_free(start, class, runs, loans, spare)
  }

  if count == 0 { return }

  run = runs[here[0] / page_words]

  prove every j in 0..here.size {
    every i in 0..j { slot_of(here[i], class) != slot_of(here[j], class) }
  } by {
    slots_differ(class, run, here[i], here[j])
  }

  pigeonhole_in_range(here, start => slot_of(start, class), 0, page_words >> class)
  if count < page_words >> class { return }

  prove every address in page * page_words..(page + 1) * page_words {
    loans.at(address) is none
  } by {
    if loans.at(address) is some(block) {
      prove is_block(runs, block.start, block.mask) and is_lent(loans, block) and block.has(address)
      block_is_in_run(runs, block)
      prove is_in_run(runs, block.start / page_words)
      slots_differ(class, run, block.start, block.start)
      if here.first_where(start => slot_of(start, class) == slot_of(block.start, class))
          is some(start) {
        slots_differ(class, run, start, block.start)
      }
    }
  }
}

proof fn sweeping_is_sound(before: Region, after: Region, class: SizeClass) {
  spec blocks_in_page = page_words >> class
  spec swept = before.free[class]

  require before.is_sound(), class <= page_class, has_same_free(before, after, class)
  require after.runs == before.runs, has_same_size(before, after)
  require after.loans == before.loans,
    are_zero(after.tallies),
    after.tallies.size >= after.runs.size
  require before.spare_pages.is_prefix_of(after.spare_pages)
  require are_pages_with(
    after.spare_pages[before.spare_pages.size..],
    blocks_in_page,
    swept,
    after.tallies.size,
  )
  require every start in after.free[class] {
    swept.has(start) and count_in(swept, start / page_words) < blocks_in_page
  }

  require if are_distinct(swept) { are_distinct(after.free[class]) }

  claim after.is_sound()

  (runs, loans, spare) = (before.runs, before.loans, before.spare_pages)
  added = after.spare_pages[spare.size..]
  prove every start in added {
    is_idle(start, runs, loans)
      and runs[start / page_words].mask == mask_of(class)
      and avoids(spare, start / page_words, start / page_words + 1)
  } by {
    page_is_counted(before, class, start / page_words)
  }

  prove every other in 0..size_class.max_class + 1 {
    are_free(after.free[other], other, runs, loans, after.spare_pages)
  } by {
    prove are_free(before.free[other], other, runs, loans, spare)
  }
}

// Each page of a block in use has its mask, and its start has none of the short mask's bits.
proof fn short_mask_fits(region: Region, address: u32) {
  require region.has_sound_tables()

  claim if region.lent_at(address) is some(block) {
    address / page_words < region.runs.size
      and is_block(region.runs, block.start, block.mask)
      and block.has(address)
      and region.runs[address / page_words].mask == block.mask
      and block.start & u32(block.short_mask()) == 0
  }

  if region.lent_at(address) is some(block) {
    prove is_block(region.runs, block.start, block.mask) and block.has(address)
    block_is_in_run(region.runs, block)
    prove is_in_run(region.runs, block.start / page_words)
  }
}

proof fn offset_is_masked(block: Block, mask: u32, address: u32) {
  require mask == min(block.mask, large_mask), block.start & mask == 0, block.has(address)

  claim block.is_found_by(address, mask)
}

// Once the last spare page is taken, nothing else leads to it.
proof fn last_spare_is_unlisted(region: Region) {
  spec spare = region.spare_pages

  require region.is_sound()

  claim if spare.last() is some(start) {
    is_idle(start, region.runs, region.loans)
      and is_unlisted(
        region.free,
        spare[..spare.size - 1],
        start / page_words,
        start / page_words + 1,
      )
      and are_spare(spare[..spare.size - 1], region.runs, region.loans)
      and are_all_free(region.free, region.runs, region.loans, spare[..spare.size - 1])
  }

  if spare.is_empty() { return }

  page = spare[spare.size - 1] / page_words
  prove every class in 0..size_class.max_class + 1 {
    avoids(region.free[class], page, page + 1)
      and are_free(region.free[class], class, region.runs, region.loans, spare[..spare.size - 1])
  }
}
