// What a region does when it can't grow, before it refuses a block.
part of region

// How many free blocks a release pays for a sweep to look at, once the region can't grow. No page
// has more, so a class that has no block in use has always paid.
const blocks_per_release = page_words / 2

// Takes back the pages that have no block in use.
fn Region.reclaim(edit self) {
  claim @is_like(old self)
  claim if (old self).is_sound() { @is_sound() }

  @break_up_all()
  @sweep_all()
}

// Makes spare pages of every free block that has several.
fn Region.break_up_all(edit self) {
  claim @is_like(old self)
  claim if (old self).is_sound() { @is_sound() }

  for class in page_class + 1..=size_class.max_class {
    while not @free[class].is_empty() { @break_up_last(class) }
  }
}

fn Region.break_up_last(edit self, class: SizeClass) {
  proved require class > page_class and not @free[class].is_empty()

  claim @is_like(old self)
  claim if (old self).is_sound() { @is_sound() }

  block = Block.of(@free[class].remove(@free[class].size - 1), class)
  first = Int(block.start) / page_words
  count = block.capacity() / page_words
  pages = List.filled_by(count, i => Block.of(u32((first + i) * page_words), page_class))
  @runs[first..first + count].copy_from(pages)
  @masks[first..first + count].fill(large_mask)
  @spare.add(first, first + count)
  proof if (old self).is_sound() { breaking_is_sound(old self, self, class, block) }
}

// A caller may clear one list after each refusal, so a class with many free blocks can't be swept
// every time.
fn Region.sweep_all(edit self) {
  claim @is_like(old self)
  claim if (old self).is_sound() { @is_sound() }

  for class in 1..=page_class {
    (count, releases) = (@free[class].size, @release_counts[class])
    is_cheap = count < sweep_words >> class or count <= blocks_per_release * releases
    if releases > 0 and is_cheap { @sweep(class) }
  }
}
