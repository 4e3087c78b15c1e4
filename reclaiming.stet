// What a region does when it can't grow, before it refuses a block.
part of region

// How many free blocks a release pays for a sweep to look at, once the region can't grow. No page
// has more, so a class that has no block in use has always paid.
const blocks_per_release = page_words / 2

// Takes back the pages that have no block in use, and returns the first block of a run among them.
fn Region.reclaim(edit self, class: SizeClass) -> Block? {
  claim @is_like(old self)
  claim if (old self).is_sound() { @is_sound() }
  claim if (old self).is_sound() and result is some(run) {
    run.mask == mask_of(class) and @is_vacant(run)
  }

  @sweep_all()
  @reuse_page(class)
}

// A caller may clear one list after each refusal, so a class with many free blocks can't be swept
// every time.
fn Region.sweep_all(edit self) {
  claim @is_like(old self)
  claim if (old self).is_sound() { @is_sound() }

  for class in 1..=page_class {
    (count, releases) = (@free[class].size, @release_counts[class])
    is_cheap = count < sweep_words >> class or count <= blocks_per_release * releases
    if releases > 0 and is_cheap { @sweep(class) }
  }
}
