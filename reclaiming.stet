// How a region takes back the pages that have no block in use, before it grows or refuses a block.
part of region

// While the region can grow, a class isn't swept for less than this many free words.
const sweep_words = 16 * page_words

// How many free blocks a release pays for a sweep to look at, once the region can't grow.
const blocks_per_release = page_words / 2

// How many pages' worth of free blocks each idle page pays for. So a class that isn't swept before
// a refusal has under a sixteenth of its pages idle.
const pages_per_idle_page = 16

// Makes spare pages for a class that needs a run.
fn Region.reclaim(edit self, class: SizeClass, is_needed: Bool) {
  claim @is_like(old self)
  claim if (old self).is_sound() { @is_sound() }

  if @has_page_for(class) { return }

  is_full = @mapped_words() + run_pages(class) * page_words > @word_limit
  for other in 1..=page_class {
    if @should_sweep(other, is_last_resort: is_full and is_needed) { @sweep(other) }
  }

  // Long lists' blocks stay whole if another page will do, or if room is short and needn't be used.
  if not @has_page_for(class) and (is_needed or not is_full) { @break_up_all() }
}

// Whether a run of this class is a single page, and the region has one that's spare.
fn Region.has_page_for(self, class: SizeClass) -> Bool {
  class <= page_class and @spare.taken_count < @pages.size()
}

// A sweep looks at all of a class's free blocks, so it has to be paid for. Even at the limit, a
// caller may clear one list after each refusal.
fn Region.should_sweep(self, class: SizeClass, is_last_resort: Bool) -> Bool {
  (count, idle_count) = (@stocks[class].free.size, @stocks[class].idle_count)
  if idle_count == 0 or (count < sweep_words >> class and not is_last_resort) { return false }

  count <= (pages_per_idle_page * idle_count * page_words) >> class
    or count <= @stocks[class].release_count * if is_last_resort { blocks_per_release } else { 2 }
}

// Takes each page that has no block in use away from its class, and makes it a spare one.
fn Region.sweep(edit self, class: SizeClass) {
  proved require class <= page_class

  claim @is_like(old self)
  claim if (old self).is_sound() { @is_sound() }

  spec is_fair = (old self).is_sound()
  prove if is_fair {
    @spare.is_valid() and are_free(@stocks[class].free, class, @pages.runs, @loans, @spare)
  }

  for done, start in @stocks[class].free {
    invariant if is_fair {
      @spare.is_valid() and every page: Int {
        @spare.has(page)
          == ((old @spare).has(page)
            or is_swept(@stocks[class].free[..done], @pages.lent_counts, page))
      }
    }

    page = start / page_words
    if @pages.is_idle(start) and start % page_words == 0 { @spare.add(page, page + 1) }
  }

  @stocks[class].remove_idle_runs(@pages)
  proof if is_fair { sweeping_is_sound(old self, self, class) }
}

// Makes spare pages of every free block that has several.
fn Region.break_up_all(edit self) {
  claim @is_like(old self)
  claim if (old self).is_sound() { @is_sound() }

  for class in page_class + 1..=size_class.max_class {
    while not @stocks[class].free.is_empty() { @break_up_last(class) }
  }
}

fn Region.break_up_last(edit self, class: SizeClass) {
  proved require class > page_class and not @stocks[class].free.is_empty()

  claim @is_like(old self)
  claim if (old self).is_sound() { @is_sound() }

  block = Block.of(@stocks[class].remove_last_run(), class)
  first = Int(block.start) / page_words
  end = first + run_pages(class)
  @pages.separate(first, end)
  @spare.add(first, end)
  proof if (old self).is_sound() { breaking_is_sound(old self, self, class, block) }
}
