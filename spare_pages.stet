// Keeps track of the pages that no size class has, and finds the first row of them that's long
// enough. That takes time for the logarithm of the number of pages, however they're scattered.

// Every page is spare until it's taken, including those that the region hasn't grown to yet.
pub type SparePages {
  pub readonly taken_count: Int = 0,

  // The page after the last one that's taken.
  top: Size = 0,

  // Which pages below that are spare. Those past the end of this list aren't, so a region that only
  // grows needs no tables here.
  is_gap: List<Bool> = [false],

  // A binary tree, laid out in order. Its middle item describes all of those pages, and the items
  // on either side are the trees of their two halves. A single page needs no item.
  tree: List<Rows> = [],
}

// The lengths of the rows of gaps in some range: at its start, at its end, and anywhere.
data Rows { leading: u32, trailing: u32, longest: u32 }

pub fn SparePages.new() -> SparePages { SparePages {} }

pub spec fn SparePages.has(self, page: Int) -> Bool {
  page >= @top or (0 <= page < @is_gap.size and @is_gap[page])
}

// Takes the first row of this many pages and returns its start, unless it would pass the limit.
pub fn SparePages.take_row(edit self, count: Int, page_limit: Int) -> Size? {
  proved require count >= 1

  first = find_row(@tree, @is_gap, count) else @top
  if first + count > page_limit { return none }

  if first == @top { @top += count } else { @mark(first, first + count, false) }
  @taken_count += count
  first
}

// Gives back a row of pages that were all taken.
pub fn SparePages.add(edit self, first: Size, end: Size) {
  @taken_count -= end - first
  if end < @top { return @mark(first, end, true) }

  var top = first
  while 0 < top <= @is_gap.size and @is_gap[top - 1] { top -= 1 }
  if top < first { @mark(top, first, false) }
  @top = top
}

// Makes every page spare, and keeps the tables' memory.
pub fn SparePages.reset(edit self) {
  @taken_count = 0
  @top = 0
  @is_gap.truncate(1)
  @is_gap[0] = false
  @tree.clear()
}

fn SparePages.mark(edit self, first: Size, end: Size, value: Bool) {
  // The old tree becomes the first half of a new one.
  while @is_gap.size < end {
    half = @is_gap.size
    @is_gap.grow_by(half, false)
    @tree.grow_by(half, Rows { leading: 0, trailing: 0, longest: 0 })
    join_halves(edit @tree, @is_gap)
  }

  mark_range(edit @tree, edit @is_gap, first, end, value)
}

inline fn rows_in(tree: [Rows], is_gap: [Bool]) -> Rows {
  if is_gap.size > 1 { return tree[is_gap.size / 2 - 1] }

  length = u32(is_gap[0])
  Rows { leading: length, trailing: length, longest: length }
}

// Returns where the first row of this many gaps starts.
fn find_row(tree: [Rows], is_gap: [Bool], count: Int) -> Size? {
  decreases is_gap.size

  if rows_in(tree, is_gap).longest < count { return none }
  if is_gap.size == 1 { return 0 }

  half = is_gap.size / 2
  if find_row(tree[..half - 1], is_gap[..half], count) is some(first) { return first }

  before = Int(rows_in(tree[..half - 1], is_gap[..half]).trailing)
  if before + rows_in(tree[half..], is_gap[half..]).leading >= count { return half - before }

  half + try find_row(tree[half..], is_gap[half..], count)
}

// Sets whether the pages from `first` to `end` are gaps. That range may run past either end.
fn mark_range(edit tree: [Rows], edit is_gap: [Bool], first: Int, end: Int, value: Bool) {
  decreases is_gap.size

  if is_gap.size <= 1 {
    is_gap[0] = value
    return
  }

  half = is_gap.size / 2
  if first < half {
    mark_range(edit tree[..half - 1], edit is_gap[..half], first, end, value)
  }

  if end > half {
    mark_range(edit tree[half..], edit is_gap[half..], first - half, end - half, value)
  }

  join_halves(edit tree, is_gap)
}

// Works out a tree's middle item from its two halves.
inline fn join_halves(edit tree: [Rows], is_gap: [Bool]) {
  half = is_gap.size / 2
  low = rows_in(tree[..half - 1], is_gap[..half])
  high = rows_in(tree[half..], is_gap[half..])
  across = low.trailing + high.leading
  tree[half - 1] = Rows {
    leading: if low.leading == half { across } else { low.leading },
    trailing: if high.trailing == is_gap.size - half { across } else { high.trailing },
    longest: max(max(low.longest, high.longest), across),
  }
}
