// Lemmas for the claims on reclaiming pages.
part of region

// Nothing else has a page of a free block that has several.
proof fn free_block_is_alone(region: Region, class: SizeClass, block: Block) {
  spec first = Int(block.start) / page_words
  spec end = first + pages_in(block)

  require region.is_sound(), class > page_class, block.mask == mask_of(class)
  require region.free[class].has(block.start)

  claim block.start % page_words == 0 and end <= region.runs.size
  claim block.end() == end * page_words
  claim every page in first..end { region.runs[page] == block }
  claim is_unused(region.loans, block.start, block.end())
  claim every page in first..end { not region.spare.has(page) }

  (runs, loans, spare) = (region.runs, region.loans, region.spare)
  prove is_free(block.start, class, runs, loans, spare)
  block_is_in_run(runs, block)
  prove is_in_run(runs, first)
  prove every address in Int(block.start)..block.end() { loans.at(address) is none } by {
    if loans.at(address) is some(other) { blocks_are_apart(runs, block, other) }
  }
}

// The pages of the last free block of a class can be spare ones.
proof fn breaking_is_sound(before: Region, after: Region, class: SizeClass, block: Block) {
  spec first = Int(block.start) / page_words
  spec end = first + pages_in(block)

  require before.is_sound(), class > page_class, block.mask == mask_of(class)
  require has_same_size(before, after), has_same_free(before, after, class)
  require before.free[class] == after.free[class] + [block.start]
  require has_same_loans(before, after), after.spare.is_valid()
  require after.runs.size == before.runs.size
  require every page, run in after.runs {
    if first <= page < end {
      run.start == page * page_words and run.mask == page_words - 1
    } else {
      run == before.runs[page]
    }
  }

  require every page: Int {
    after.spare.has(page) == (before.spare.has(page) or first <= page < end)
  }

  claim after.is_sound()

  (runs, loans, spare) = (before.runs, before.loans, before.spare)
  prove before.free[class][after.free[class].size] == block.start
  free_block_is_alone(before, class, block)
  prove are_lent(loans, after.runs)
  spare_pages.top_is_lowest(after.spare)
  prove are_spare(after.spare, after.runs, loans)
  prove every other in 0..size_class.max_class + 1 {
    are_free(after.free[other], other, after.runs, loans, after.spare)
  } by {
    prove are_free(before.free[other], other, runs, loans, spare)
    prove avoids(after.free[other], first, end)
  }
}

// Whether a sweep that has seen these free blocks has made this page spare.
spec fn is_swept(starts: [u32], lent_counts: [u16], page: Int) -> Bool {
  lent_counts.get(page) == 0 and any start in starts { start == page * page_words }
}

// A short class's page has no block in use if none starts there.
proof fn idle_page_is_unused(region: Region, page: Int) {
  require region.is_sound(), 0 <= page < region.runs.size, region.runs[page].mask < page_words
  require region.lent_counts[page] == 0

  claim is_unused(region.loans, page * page_words, (page + 1) * page_words)

  (runs, loans) = (region.runs, region.loans)
  prove every address in page * page_words..(page + 1) * page_words {
    loans.at(address) is none
  } by {
    if loans.at(address) is some(block) {
      prove is_block(runs, block.start, block.mask) and is_lent(loans, block) and block.has(address)
      block_is_in_run(runs, block)
      prove starts_loan(loans, block.start)
    }
  }
}

proof fn sweeping_is_sound(before: Region, after: Region, class: SizeClass) {
  spec swept = before.free[class]

  require before.is_sound(), class <= page_class, has_same_free(before, after, class)
  require after.runs == before.runs, has_same_size(before, after), has_same_loans(before, after)
  require after.spare.is_valid()
  require every page: Int {
    after.spare.has(page) == (before.spare.has(page) or is_swept(swept, before.lent_counts, page))
  }

  require if are_distinct(swept) { are_distinct(after.free[class]) }
  require every start in after.free[class] {
    swept.has(start) and before.lent_counts.get(start / page_words) != 0
  }

  claim after.is_sound()

  (runs, loans, spare) = (before.runs, before.loans, before.spare)
  prove are_free(swept, class, runs, loans, spare)
  prove every page, run in runs {
    if is_swept(swept, before.lent_counts, page) {
      run.mask == mask_of(class) and is_unused(loans, page * page_words, (page + 1) * page_words)
    }
  } by {
    idle_page_is_unused(before, page)
  }

  spare_pages.top_is_lowest(after.spare)
  prove every other in 0..size_class.max_class + 1 {
    are_free(after.free[other], other, runs, loans, after.spare)
  }
}
