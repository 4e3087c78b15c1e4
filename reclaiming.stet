// How a region makes spare pages of idle runs, before it grows or goes without a block. A class of
// small blocks is *swept* for its idle pages, and free blocks of several pages are *broken up*.
part of region

// How hard the region looks for pages depends on what comes next if it finds none: it grows, a
// call is refused, or a list stays in a block that's too large. The columns are:
// - min_free_pages: a class with less free space than this isn't swept.
// - blocks_per_release: how many free blocks each release pays for a sweep to look at.
// - breaks_up: whether long lists' free blocks may be broken up.
table Effort      | min_free_pages: Int | blocks_per_release: Int | breaks_up: Bool {
  before_growing  | 16                  | 2                       | true
  before_refusing | 0                   | 512                     | true
  before_staying  | 16                  | 2                       | false
}

// How many pages' worth of free blocks each idle page pays for a sweep to look at. So a class that
// isn't swept before a refusal has under a sixteenth of its pages idle.
const pages_per_idle_page = 16

// Makes spare pages for a class that has no free block.
fn Region.reclaim(edit self, class: SizeClass, need: Need) {
  claim @is_like(old self)
  claim if (old self).is_sound() { @is_sound() }

  if @has_page_for(class) { return }

  effort = @effort_for(class, need)
  for other in 1..=page_class {
    if @stocks[other].should_sweep(other, effort) { @sweep(other) }
  }

  // Long lists' blocks stay whole if a page that was just swept will do.
  if effort.breaks_up and not @has_page_for(class) { @break_up_all() }
}

fn Region.effort_for(self, class: SizeClass, need: Need) -> Effort {
  can_grow = @mapped_words() + run_pages(class) * page_words <= @word_limit
  if can_grow { return :before_growing }
  match need {
    :essential => :before_refusing
    :optional => :before_staying
  }
}

// Whether a run of this class is a single page, and the region has one that's spare.
fn Region.has_page_for(self, class: SizeClass) -> Bool {
  class <= page_class and @spare.taken_count < @pages.size()
}

// A sweep looks at all of a class's free blocks, so it has to be paid for, by the pages that it
// gains or by the releases since the last one. That goes for a full region too, since a caller may
// clear one list after each refusal.
fn Stock.should_sweep(self, class: SizeClass, effort: Effort) -> Bool {
  if @idle_count == 0 { return false }

  blocks_per_page = page_words >> class
  if @free.size < effort.min_free_pages * blocks_per_page { return false }

  is_paid_by_pages = @free.size <= @idle_count * pages_per_idle_page * blocks_per_page
  is_paid_by_pages or @free.size <= @release_count * effort.blocks_per_release
}

// Takes each page that has no block in use away from its class, and makes it a spare one.
fn Region.sweep(edit self, class: SizeClass) {
  proved require class <= page_class

  claim @is_like(old self)
  claim if (old self).is_sound() { @is_sound() }

  spec is_fair = (old self).is_sound()
  prove if is_fair {
    @spare.is_valid() and are_free(@stocks[class].free, class, @pages.runs, @loans, @spare)
  }

  for done, start in @stocks[class].free {
    invariant if is_fair {
      @spare.is_valid() and every page: Int {
        @spare.has(page)
          == ((old @spare).has(page)
            or is_swept(@stocks[class].free[..done], @pages.lent_counts, page))
      }
    }

    page = start / page_words

    // Few pages are idle, so testing that first gives a branch that's easy to predict.
    if @pages.is_idle(start) and start % page_words == 0 { @spare.add(page, page + 1) }
  }

  @stocks[class].remove_idle_runs(@pages)
  proof if is_fair { sweeping_is_sound(old self, self, class) }
}

// Makes spare pages of every free block that has several.
fn Region.break_up_all(edit self) {
  claim @is_like(old self)
  claim if (old self).is_sound() { @is_sound() }

  first = page_class + 1
  while @stocks[first..].find_where(stock => not stock.free.is_empty()) is some(at) {
    @break_up_last(first + at)
  }
}

fn Region.break_up_last(edit self, class: SizeClass) {
  proved require class > page_class and not @stocks[class].free.is_empty()

  claim @is_like(old self)
  claim if (old self).is_sound() { @is_sound() }

  block = Block.of(@stocks[class].remove_last_run(), class)
  first = Int(block.start) / page_words
  end = first + run_pages(class)
  @pages.separate(first, end)
  @spare.add(first, end)
  proof if (old self).is_sound() { breaking_is_sound(old self, self, class, block) }
}
