// Keeps track of the pages that no size class has, and finds the first row of them that's long
// enough. That takes time for the logarithm of the number of pages, however they're scattered.

part proofs/lemmas/spare_pages

// Every page is spare until it's taken, including those that the region hasn't grown to yet.
pub type SparePages {
  pub readonly taken_count: Int = 0,

  // The page after the last one that's taken.
  pub readonly top: Size = 0,

  // Which pages below that are spare. Those past the end of this list aren't, so a region that only
  // grows needs no tables here.
  is_gap: List<Bool> = [false],

  // A binary tree, laid out in order. Its middle item describes all of those pages, and the items
  // on either side are the trees of their two halves. A single page needs no item.
  tree: List<Rows> = [],
}

// The lengths of the rows of gaps in some range: at its start, at its end, and anywhere.
data Rows { leading: u32, trailing: u32, longest: u32 }

pub fn SparePages.new() -> SparePages {
  claim result.is_valid() and result.top == 0

  SparePages {}
}

// Whether the tree is up to date, and no row of gaps reaches the top.
pub spec fn SparePages.is_valid(self) -> Bool {
  opaque
  is_tree(@tree, @is_gap) and every page, is_gap in @is_gap { not is_gap or page < @top - 1 }
}

pub spec fn SparePages.has(self, page: Int) -> Bool { page >= @top or @has_gap(page) }

spec fn SparePages.has_gap(self, page: Int) -> Bool { 0 <= page < @is_gap.size and @is_gap[page] }

pub spec fn SparePages.has_row(self, first: Int, end: Int) -> Bool {
  every page in first..end { @has(page) }
}

// The top is as low as it can be.
pub proof fn top_is_lowest(spare: SparePages) {
  require spare.is_valid()

  claim not spare.has(spare.top - 1)
}

// Takes the first row of this many pages and returns its start, unless it would pass the limit.
pub fn SparePages.take_row(edit self, count: Int, page_limit: Int) -> Size? {
  proved require count >= 1

  claim if (old self).is_valid() { @is_valid() }
  claim if (old self).is_valid() and result is some(first) {
    first <= old @top
      and first + count <= page_limit
      and (old self).has_row(first, first + count)
      and every page: Int {
        @has(page) == ((old self).has(page) and not (first <= page < first + count))
      }
  }

  claim if (old self).is_valid() and result is none {
    identical(self, old self) and @top + count > page_limit
  }

  // No row is passed over, so there's only a refusal if there's none within the limit.
  claim if (old self).is_valid() {
    every first in 0..(result else page_limit - count + 1) {
      not (old self).has_row(first, first + count)
    }
  }

  proof if @is_valid() { rows_are_of_gaps(self, count) }
  first = find_row(@tree, @is_gap, count) else @top
  if first + count > page_limit { return none }

  if first == @top { @top += count } else { @mark(first, first + count, false) }
  @taken_count += count
  first
}

// Gives back a row of pages that were all taken.
pub fn SparePages.add(edit self, first: Size, end: Size) {
  proved require first < end

  claim if (old self).is_valid() and every page in first..end { not (old self).has(page) } {
    @is_valid() and every page: Int { @has(page) == ((old self).has(page) or first <= page < end) }
  }

  @taken_count -= end - first
  if end < @top { return @mark(first, end, true) }

  var top = first
  while 0 < top <= @is_gap.size and @is_gap[top - 1] {
    invariant top <= first and every page in top..first { @has_gap(page) }

    top -= 1
  }

  if top < first { @mark(top, first, false) }
  @top = top
}

// Makes every page spare, and keeps the tables' memory.
pub fn SparePages.reset(edit self) {
  claim identical(self, SparePages.new())

  @taken_count = 0
  @top = 0
  @is_gap.truncate(1)
  @is_gap[0] = false
  @tree.clear()
}

fn SparePages.mark(edit self, first: Size, end: Size, value: Bool) {
  proved require first < end

  claim @top == old @top
  claim if is_tree(old @tree, old @is_gap) {
    is_tree(@tree, @is_gap) and every page: Int {
      @has_gap(page) == if first <= page < end { value } else { (old self).has_gap(page) }
    }
  }

  // The old tree becomes the first half of a new one.
  while @is_gap.size < end {
    invariant if is_tree(old @tree, old @is_gap) { is_tree(@tree, @is_gap) }
    invariant every page: Int { @has_gap(page) == (old self).has_gap(page) }

    spec before = self
    half = @is_gap.size
    @is_gap.grow_by(half, false)
    @tree.grow_by(half, Rows { leading: 0, trailing: 0, longest: 0 })
    proof if is_tree(before.tree, before.is_gap) { blank_is_tree(@tree[half..], @is_gap[half..]) }

    join_halves(edit @tree, @is_gap)
  }

  mark_range(edit @tree, edit @is_gap, first, end, value)
}

inline fn rows_in(tree: [Rows], is_gap: [Bool]) -> Rows {
  claim if is_tree(tree, is_gap) { describes(result, is_gap) }

  if is_gap.size > 1 { return tree[is_gap.size / 2 - 1] }

  length = u32(is_gap[0])
  Rows { leading: length, trailing: length, longest: length }
}

// Returns where the first row of this many gaps starts.
fn find_row(tree: [Rows], is_gap: [Bool], count: Int) -> Size? {
  proved require count >= 1
  decreases is_gap.size

  claim if is_tree(tree, is_gap) and result is some(first) { is_row(is_gap, first, first + count) }
  claim if is_tree(tree, is_gap) {
    every first in 0..(result else is_gap.size) { not is_row(is_gap, first, first + count) }
  }

  if rows_in(tree, is_gap).longest < count { return none }
  if is_gap.size == 1 { return 0 }

  half = is_gap.size / 2
  low = rows_in(tree[..half - 1], is_gap[..half])
  high = rows_in(tree[half..], is_gap[half..])
  proof if is_tree(tree, is_gap) { rows_are_placed(is_gap, half, low, high, count) }
  if find_row(tree[..half - 1], is_gap[..half], count) is some(first) { return first }
  if low.trailing + high.leading >= count { return half - low.trailing }

  half + try find_row(tree[half..], is_gap[half..], count)
}

// Sets whether the pages from `first` to `end` are gaps. That range may run past either end.
fn mark_range(edit tree: [Rows], edit is_gap: [Bool], first: Int, end: Int, value: Bool) {
  proved require first < end and first < is_gap.size and end > 0
  decreases is_gap.size

  claim if is_tree(old tree, old is_gap) { is_tree(tree, is_gap) }
  claim every page in 0..is_gap.size {
    is_gap[page] == if first <= page < end { value } else { (old is_gap)[page] }
  }

  if is_gap.size <= 1 {
    is_gap[0] = value
    return
  }

  half = is_gap.size / 2
  if first < half {
    mark_range(edit tree[..half - 1], edit is_gap[..half], first, end, value)
  }

  if end > half {
    mark_range(edit tree[half..], edit is_gap[half..], first - half, end - half, value)
  }

  join_halves(edit tree, is_gap)
}

// Works out a tree's middle item from its two halves.
inline fn join_halves(edit tree: [Rows], is_gap: [Bool]) {
  claim if has_halves(old tree, is_gap) { is_tree(tree, is_gap) }

  half = is_gap.size / 2
  low = rows_in(tree[..half - 1], is_gap[..half])
  high = rows_in(tree[half..], is_gap[half..])
  across = low.trailing + high.leading
  tree[half - 1] = Rows {
    leading: if low.leading == half { across } else { low.leading },
    trailing: if high.trailing == is_gap.size - half { across } else { high.trailing },
    longest: max(max(low.longest, high.longest), across),
  }

  proof if has_halves(old tree, is_gap) {
    joining_describes(is_gap, half, low, high, tree[half - 1])
  }
}
