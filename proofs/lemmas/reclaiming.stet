// Lemmas for the claims on reclaiming pages.
part of region

// Nothing else has a page of a free block that has several.
proof fn free_block_is_alone(region: Region, class: SizeClass, block: Block) {
  spec first = Int(block.start) / page_words
  spec end = first + pages_in(block)

  require region.is_sound(), class > page_class, block.mask == mask_of(class)
  require region.stocks[class].free.has(block.start)

  claim block.start % page_words == 0 and end <= region.pages.size()
  claim block.end() == end * page_words
  claim every page in first..end { region.pages.runs[page] == block }
  claim is_unused(region.loans, block.start, block.end())
  claim every page in first..end { not region.spare.has(page) }

  (runs, loans, spare) = (region.pages.runs, region.loans, region.spare)
  prove is_free(block.start, class, runs, loans, spare)
  block_is_in_run(runs, block)
  prove is_in_run(runs, first)
  prove every address in Int(block.start)..block.end() { loans.at(address) is none } by {
    if loans.at(address) is some(other) { blocks_are_apart(runs, block, other) }
  }
}

// The pages of the last free block of a class can be spare ones.
proof fn breaking_is_sound(before: Region, after: Region, class: SizeClass, block: Block) {
  spec first = Int(block.start) / page_words
  spec end = first + pages_in(block)

  require before.is_sound(), class > page_class, block.mask == mask_of(class)
  require has_same_size(before, after), has_same_free(before, after, class)
  require before.stocks[class].free == after.stocks[class].free + [block.start]
  require has_same_loans(before, after), after.spare.is_valid()
  require after.pages.size() == before.pages.size()
  require every page, run in after.pages.runs {
    if first <= page < end {
      run.start == page * page_words and run.mask == page_words - 1
    } else {
      run == before.pages.runs[page]
    }
  }

  require every page: Int {
    after.spare.has(page) == (before.spare.has(page) or first <= page < end)
  }

  claim after.is_sound()

  (runs, loans, spare) = (before.pages.runs, before.loans, before.spare)
  prove before.stocks[class].free[after.stocks[class].free.size] == block.start
  free_block_is_alone(before, class, block)
  prove are_lent(loans, after.pages.runs)
  spare_pages.top_is_lowest(after.spare)
  prove are_spare(after.spare, after.pages.runs, loans)
  prove every other in 0..size_class.max_class + 1 {
    are_free(after.stocks[other].free, other, after.pages.runs, loans, after.spare)
  } by {
    prove are_free(before.stocks[other].free, other, runs, loans, spare)
    prove avoids(after.stocks[other].free, first, end)
  }
}

// Whether a sweep that has seen these free blocks has made this page spare.
spec fn is_swept(starts: [u32], lent_counts: [u16], page: Int) -> Bool {
  lent_counts.get(page) == 0 and any start in starts { start == page * page_words }
}

// A short class's page has no block in use if none starts there.
proof fn idle_page_is_unused(region: Region, page: Int) {
  require region.is_sound(),
    0 <= page < region.pages.size(),
    region.pages.runs[page].mask < page_words
  require region.pages.lent_counts[page] == 0

  claim is_unused(region.loans, page * page_words, (page + 1) * page_words)

  (runs, loans) = (region.pages.runs, region.loans)
  prove every address in page * page_words..(page + 1) * page_words {
    loans.at(address) is none
  } by {
    if loans.at(address) is some(block) {
      prove is_block(runs, block.start, block.mask) and is_lent(loans, block) and block.has(address)
      block_is_in_run(runs, block)
      prove starts_loan(loans, block.start)
    }
  }
}

proof fn sweeping_is_sound(before: Region, after: Region, class: SizeClass) {
  spec swept = before.stocks[class].free

  require before.is_sound(), class <= page_class, has_same_free(before, after, class)
  require after.pages.runs == before.pages.runs,
    has_same_size(before, after),
    has_same_loans(before, after)
  require after.spare.is_valid()
  require every page: Int {
    after.spare.has(page)
      == (before.spare.has(page) or is_swept(swept, before.pages.lent_counts, page))
  }

  require if are_distinct(swept) { are_distinct(after.stocks[class].free) }
  require every start in after.stocks[class].free {
    swept.has(start) and before.pages.lent_counts.get(start / page_words) != 0
  }

  claim after.is_sound()

  (runs, loans, spare) = (before.pages.runs, before.loans, before.spare)
  prove are_free(swept, class, runs, loans, spare)
  prove every page, run in runs {
    if is_swept(swept, before.pages.lent_counts, page) {
      run.mask == mask_of(class) and is_unused(loans, page * page_words, (page + 1) * page_words)
    }
  } by {
    idle_page_is_unused(before, page)
  }

  spare_pages.top_is_lowest(after.spare)
  prove every other in 0..size_class.max_class + 1 {
    are_free(after.stocks[other].free, other, runs, loans, after.spare)
  }
}
