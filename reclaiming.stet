// What a region does when it can't grow, before it refuses a block.
part of region

// How many free blocks a release pays for a sweep to look at, once the region can't grow. No page
// has more, so a class that has no block in use has always paid.
const blocks_per_release = page_words / 2

// Takes back the pages that have no block in use, and returns the first block of a run among them.
fn Region.reclaim(edit self, class: SizeClass) -> Block? {
  claim if result is none { @is_like(old self) }
  claim if (old self).is_sound() { @is_sound() }
  claim if (old self).is_sound() and result is some(run) {
    run.mask == mask_of(class) and @is_vacant(run) and @has_swapped(old self, none, none)
  }

  // Nothing is broken up for a block that couldn't fit anyway.
  if @used_words() + max(size_class.capacity(class), page_words) > @word_limit { return none }

  @break_up_all()
  @sweep_all()
  if class <= page_class { @reuse_page(class) } else { @merge_pages(class) }
}

// Makes spare pages of every free block that has several.
fn Region.break_up_all(edit self) {
  claim @is_like(old self)
  claim if (old self).is_sound() { @is_sound() }

  for class in page_class + 1..=size_class.max_class {
    while not @free[class].is_empty() { @break_up_last(class) }
  }
}

fn Region.break_up_last(edit self, class: SizeClass) {
  proved require class > page_class and not @free[class].is_empty()

  claim @is_like(old self)
  claim if (old self).is_sound() { @is_sound() }

  block = Block.of(@free[class].remove(@free[class].size - 1), class)
  first = Int(block.start) / page_words
  count = block.capacity() / page_words
  pages = List.filled_by(count, i => Block.of(u32((first + i) * page_words), page_class))
  @runs[first..first + count].copy_from(pages)
  @masks[first..first + count].fill(large_mask)
  @spare_pages.extend(pages.map(page => page.start))
  @rowless_class = none
  proof if (old self).is_sound() { breaking_is_sound(old self, self, class, block) }
}

// A caller may clear one list after each refusal, so a class with many free blocks can't be swept
// every time.
fn Region.sweep_all(edit self) {
  claim @is_like(old self)
  claim if (old self).is_sound() { @is_sound() }

  for class in 1..=page_class {
    (count, releases) = (@free[class].size, @release_counts[class])
    is_cheap = count < sweep_words >> class or count <= blocks_per_release * releases
    if releases > 0 and is_cheap { @sweep(class) }
  }
}

// Makes one block of a row of spare pages, which may run on into the room that the region has left.
fn Region.merge_pages(edit self, class: SizeClass) -> Block? {
  proved require class > page_class

  claim if result is none { @is_like(old self) }
  claim if (old self).is_sound() { @is_sound() }
  claim if (old self).is_sound() and result is some(run) {
    run.mask == mask_of(class) and @is_vacant(run) and @has_swapped(old self, none, none)
  }

  if @rowless_class is some(rowless) and class >= rowless { return none }

  // The pages stay sorted from one merge to the next, unless more are added.
  count = size_class.capacity(class) / page_words
  if @find_row(count) is none { @sort_spare_pages() }
  at = @find_row(count) else {
    @rowless_class = class
    return none
  }

  @take_row(at, class)
}

fn Region.sort_spare_pages(edit self) {
  claim @is_like(old self)
  claim if (old self).is_sound() { @is_sound() }

  @spare_pages.sort()
  proof if (old self).is_sound() { sorting_is_sound(old self, self) }
}

// Returns where a row of this many pages starts among the spare ones. It only sees pages that are
// listed in order.
fn Region.find_row(self, count: Int) -> Int? {
  proved require count >= 1

  claim if result is some(at) { @has_row(at, count) }

  // The row so far is from `next` to `end`.
  var next = @mapped_words(), end = @word_limit
  spec var row_end = @spare_pages.size
  for at, start in reverse @spare_pages {
    invariant every i in at..row_end { @spare_pages[i] == next + (i - at) * page_words }
    invariant end == next + (row_end - at) * page_words
      or (row_end == @spare_pages.size
        and next + (row_end - at) * page_words == @mapped_words()
        and end == @word_limit)

    if Int(start) + page_words != next {
      end = Int(start) + page_words
      spec row_end = at + 1
    }

    if end - start >= count * page_words { return at }
    next = start
  }

  none
}

fn Region.take_row(edit self, at: Int, class: SizeClass) -> Block {
  proved require class > page_class and @has_row(at, size_class.capacity(class) / page_words)

  claim result.mask == mask_of(class)
  claim if (old self).is_sound() {
    @is_sound() and @is_vacant(result) and @has_swapped(old self, none, none)
  }

  run = Block.of(@spare_pages[at], class)
  first = Int(run.start) / page_words
  count = run.capacity() / page_words
  @spare_pages.remove_range(at, min(at + count, @spare_pages.size))
  @words.grow_to((first + count) * page_words, 0)
  @runs.grow_to(first + count, run)
  @masks.grow_to(first + count, run.short_mask())
  @runs[first..first + count].fill(run)
  @masks[first..first + count].fill(run.short_mask())
  proof if (old self).is_sound() { merging_is_sound(old self, self, at, run) }
  run
}
