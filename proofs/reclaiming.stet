// Terms and lemmas for the claims on reclaiming pages.
part of region

// Whether this many pages in a row are listed as spare from this position on, or else those that
// are listed reach the region's end, and it can grow by the rest.
spec fn Region.has_row(self, at: Int, count: Int) -> Bool {
  spare = @spare_pages
  0 <= at < spare.size
    and (every i in at..min(at + count, spare.size) {
      spare[i] == spare[at] + (i - at) * page_words
    })
    and (at + count <= spare.size
      or (spare[at] + (spare.size - at) * page_words == @mapped_words()
        and spare[at] + count * page_words <= @word_limit))
}

// Nothing else has a page of a free block that has several.
proof fn free_block_is_alone(region: Region, class: SizeClass, block: Block) {
  spec first = Int(block.start) / page_words
  spec end = first + pages_in(block)

  require region.is_sound(), class > page_class, block.mask == mask_of(class)
  require region.free[class].has(block.start)

  claim block.start % page_words == 0 and end <= region.runs.size
  claim block.end() == end * page_words
  claim every page in first..end { region.runs[page] == block }
  claim is_unused(region.loans, block.start, block.end())
  claim avoids(region.spare_pages, first, end)

  (runs, loans, spare) = (region.runs, region.loans, region.spare_pages)
  prove is_free(block.start, class, runs, loans, spare)
  block_is_in_run(runs, block)
  prove is_in_run(runs, first)
  prove every address in Int(block.start)..block.end() { loans.at(address) is none } by {
    if loans.at(address) is some(other) { blocks_are_apart(runs, block, other) }
  }
}

// The pages of the last free block of a class can be spare ones.
proof fn breaking_is_sound(before: Region, after: Region, class: SizeClass, block: Block) {
  spec first = Int(block.start) / page_words
  spec end = first + pages_in(block)

  require before.is_sound(), class > page_class, block.mask == mask_of(class)
  require has_same_size(before, after), has_same_free(before, after, class)
  require before.free[class] == after.free[class] + [block.start]
  require after.loans == before.loans, after.tallies == before.tallies
  require after.runs.size == before.runs.size
  require every page, run in after.runs {
    if first <= page < end {
      run.start == page * page_words and run.mask == page_words - 1
    } else {
      run == before.runs[page]
    }
  }

  require before.spare_pages.is_prefix_of(after.spare_pages)
  require after.spare_pages.size == before.spare_pages.size + pages_in(block)
  require every i in before.spare_pages.size..after.spare_pages.size {
    after.spare_pages[i] == (first + i - before.spare_pages.size) * page_words
  }

  claim after.is_sound()

  (runs, loans, spare) = (before.runs, before.loans, before.spare_pages)
  prove before.free[class][after.free[class].size] == block.start
  free_block_is_alone(before, class, block)
  prove are_lent(loans, after.runs)
  prove every other in 0..size_class.max_class + 1 {
    are_free(after.free[other], other, after.runs, loans, after.spare_pages)
  } by {
    prove are_free(before.free[other], other, runs, loans, spare)
    prove avoids(after.free[other], first, end)
  }
}

// The order of the spare pages doesn't matter.
proof fn sorting_is_sound(before: Region, after: Region) {
  require before.is_sound(), has_same_size(before, after), after.free == before.free
  require after.runs == before.runs, after.loans == before.loans, after.tallies == before.tallies
  require is_permutation(after.spare_pages, before.spare_pages)

  claim after.is_sound()
}

// A row of spare pages, and any that the region grows by, can be one run.
proof fn merging_is_sound(before: Region, after: Region, at: Int, run: Block) {
  spec first = Int(run.start) / page_words
  spec end = first + pages_in(run)
  spec spare = before.spare_pages

  require before.is_sound(), before.has_row(at, pages_in(run)), run.start == spare[at]
  require after.spare_pages == spare[..at] + spare[min(at + pages_in(run), spare.size)..]
  require after.runs.size == max(before.runs.size, end)
  require every page, other in after.runs {
    if first <= page < end { other == run } else { other == before.runs.get(page) }
  }

  require after.words.size == after.runs.size * page_words, after.word_limit == before.word_limit
  require after.free == before.free, after.loans == before.loans, after.tallies == before.tallies

  claim after.is_sound() and after.is_vacant(run)
  claim every address: Int {
    before.lent_at(address) is none or 0 <= address < before.words.size
  }

  (runs, loans) = (before.runs, before.loans)
  prove every address: Int {
    before.lent_at(address) is none or 0 <= address < before.words.size
  } by {
    lent_block_is_whole(before, address)
  }

  prove is_idle(spare[at], runs, loans)
  prove every page in first..min(end, runs.size) {
    at + page - first < spare.size
      and spare[at + page - first] == page * page_words
      and is_idle(spare[at + page - first], runs, loans)
  }

  prove is_unused(loans, run.start, end * page_words) by {
    prove every address in Int(run.start)..end * page_words { loans.at(address) is none } by {
      if address < before.words.size {
        prove is_idle(spare[at + address / page_words - first], runs, loans)
      }
    }
  }

  prove every page in 0..after.runs.size { is_in_run(after.runs, page) } by {
    if page < runs.size { prove is_in_run(runs, page) }
  }

  prove are_whole(after.runs)
  prove are_lent(loans, after.runs)

  // No page is listed twice, so the row's pages are gone from the list.
  prove every i, start in spare {
    at <= i < at + pages_in(run) or not (first <= start / page_words < end)
  } by {
    if first <= start / page_words < end { prove spare[at + start / page_words - first] == start }
  }

  prove avoids(after.spare_pages, first, end)
  prove are_spare(after.spare_pages, after.runs, loans)
  prove every class in 0..size_class.max_class + 1 {
    are_free(after.free[class], class, after.runs, loans, after.spare_pages)
      and avoids(after.free[class], first, end)
  } by {
    prove are_free(before.free[class], class, runs, loans, spare)
    prove every start in before.free[class] { not (first <= start / page_words < end) } by {
      if first <= start / page_words < end {
        prove spare[at + start / page_words - first] / page_words == start / page_words
      }
    }
  }
}
