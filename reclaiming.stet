// How a region takes back the pages that have no block in use, before it grows or refuses a block.
part of region

// While the region can grow, a class isn't swept for less than this many free words.
const sweep_words = 16 * page_words

// How many free blocks a release pays for a sweep to look at, once the region can't grow. No page
// has more, so a class that has no block in use has always paid.
const blocks_per_release = page_words / 2

// Makes spare pages for a class that needs a run.
fn Region.reclaim(edit self, class: SizeClass, is_needed: Bool) {
  claim @is_like(old self)
  claim if (old self).is_sound() { @is_sound() }

  if @has_page_for(class) { return }

  is_full = @mapped_words() + run_pages(class) * page_words > @word_limit
  for other in 1..=page_class {
    if @should_sweep(other, is_last_resort: is_full and is_needed) { @sweep(other) }
  }

  // Long lists' blocks stay whole if another page will do, or if room is short and needn't be used.
  if not @has_page_for(class) and (is_needed or not is_full) { @break_up_all() }
}

// Whether a run of this class is a single page, and the region has one that's spare.
fn Region.has_page_for(self, class: SizeClass) -> Bool {
  class <= page_class and @spare.taken_count < @runs.size
}

// A sweep looks at all of a class's free blocks, so it has to be paid for. Even at the limit, a
// caller may clear one list after each refusal.
fn Region.should_sweep(self, class: SizeClass, is_last_resort: Bool) -> Bool {
  (count, releases) = (@free[class].size, @release_counts[class])
  if count < sweep_words >> class { return is_last_resort and releases > 0 }
  count <= releases * if is_last_resort { blocks_per_release } else { 2 }
}

// Makes spare pages of every free block that has several.
fn Region.break_up_all(edit self) {
  claim @is_like(old self)
  claim if (old self).is_sound() { @is_sound() }

  for class in page_class + 1..=size_class.max_class {
    while not @free[class].is_empty() { @break_up_last(class) }
  }
}

fn Region.break_up_last(edit self, class: SizeClass) {
  proved require class > page_class and not @free[class].is_empty()

  claim @is_like(old self)
  claim if (old self).is_sound() { @is_sound() }

  block = Block.of(@free[class].remove(@free[class].size - 1), class)
  first = Int(block.start) / page_words
  count = block.capacity() / page_words
  pages = List.filled_by(count, i => Block.of(u32((first + i) * page_words), page_class))
  @runs[first..first + count].copy_from(pages)
  @masks[first..first + count].fill(large_mask)
  @spare.add(first, first + count)
  proof if (old self).is_sound() { breaking_is_sound(old self, self, class, block) }
}
