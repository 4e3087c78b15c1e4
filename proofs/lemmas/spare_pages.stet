// Terms and lemmas for the claims on the tree of spare pages.
part of spare_pages

spec fn is_row(is_gap: [Bool], first: Int, end: Int) -> Bool {
  0 <= first <= end <= is_gap.size and every page in first..end { is_gap[page] }
}

// Whether the first two lengths are exact, and no row is longer than the third.
spec fn describes(rows: Rows, is_gap: [Bool]) -> Bool {
  size = is_gap.size
  is_row(is_gap, 0, rows.leading)
    and (rows.leading == size or not is_gap[rows.leading])
    and is_row(is_gap, size - rows.trailing, size)
    and (rows.trailing == size or not is_gap[size - rows.trailing - 1])
    and has_no_row_over(is_gap, rows.longest)
}

spec fn has_no_row_over(is_gap: [Bool], length: Int) -> Bool {
  every first in 0..is_gap.size { not is_row(is_gap, first, first + length + 1) }
}

spec fn is_tree(tree: [Rows], is_gap: [Bool]) -> Bool {
  decreases is_gap.size

  half = is_gap.size / 2
  if tree.size != is_gap.size - 1 { return false }
  if half == 0 { return true }

  describes(tree[half - 1], is_gap)
    and is_tree(tree[..half - 1], is_gap[..half])
    and is_tree(tree[half..], is_gap[half..])
}

// Whether all but the middle item is up to date.
spec fn has_halves(tree: [Rows], is_gap: [Bool]) -> Bool {
  half = is_gap.size / 2
  tree.size == is_gap.size - 1
    and half > 0
    and is_tree(tree[..half - 1], is_gap[..half])
    and is_tree(tree[half..], is_gap[half..])
}

proof fn blank_is_tree(tree: [Rows], is_gap: [Bool]) {
  require tree.size == is_gap.size - 1, every gap in is_gap { not gap }
  require every rows in tree { rows.leading == 0 and rows.trailing == 0 }
  decreases is_gap.size

  claim is_tree(tree, is_gap)

  half = is_gap.size / 2
  if half == 0 { return }

  blank_is_tree(tree[..half - 1], is_gap[..half])
  blank_is_tree(tree[half..], is_gap[half..])
}

// A row is in one half, or else it's part of the one that runs across the middle.
proof fn row_is_placed(is_gap: [Bool], half: Int, low: Rows, high: Rows, first: Int, end: Int) {
  require 0 < half < is_gap.size, describes(low, is_gap[..half]), describes(high, is_gap[half..])

  claim if is_row(is_gap, first, end) and first < end {
    if end <= half {
      is_row(is_gap[..half], first, end) and end - first <= low.longest
    } else if first >= half {
      is_row(is_gap[half..], first - half, end - half) and end - first <= high.longest
    } else {
      half - low.trailing <= first and end <= half + high.leading
    }
  }

  if not is_row(is_gap, first, end) or first >= end { return }

  // Each half knows its own longest row.
  if end <= half {
    row_is_short(is_gap[..half], low.longest, first, end)
  } else if first >= half {
    row_is_short(is_gap[half..], high.longest, first - half, end - half)
  }
}

proof fn row_is_short(is_gap: [Bool], length: Int, first: Int, end: Int) {
  require length >= 0, has_no_row_over(is_gap, length), is_row(is_gap, first, end)

  claim end - first <= length
}

proof fn joining_describes(is_gap: [Bool], half: Int, low: Rows, high: Rows, whole: Rows) {
  spec across = low.trailing + high.leading

  require 0 < half < is_gap.size, describes(low, is_gap[..half]), describes(high, is_gap[half..])
  require whole.leading == if low.leading == half { across } else { low.leading }
  require whole.trailing == if high.trailing == is_gap.size - half { across } else { high.trailing }
  require whole.longest >= max(max(low.longest, high.longest), across)

  claim describes(whole, is_gap)

  prove every first in 0..is_gap.size { not is_row(is_gap, first, first + whole.longest + 1) } by {
    row_is_placed(is_gap, half, low, high, first, first + whole.longest + 1)
  }
}

proof fn rows_are_placed(is_gap: [Bool], half: Int, low: Rows, high: Rows, count: Int) {
  require 0 < half < is_gap.size, describes(low, is_gap[..half]), describes(high, is_gap[half..])
  require count >= 1

  claim every first in 0..is_gap.size {
    not is_row(is_gap, first, first + count)
      or is_row(is_gap[..half], first, first + count)
      or is_row(is_gap[half..], first - half, first - half + count)
      or (half - low.trailing <= first and first + count <= half + high.leading)
  }
}

// The page before the top is taken, so a row that starts below the top has only gaps.
proof fn rows_are_of_gaps(spare: SparePages, count: Int) {
  require spare.is_valid(), count >= 1

  claim every first in 0..spare.top {
    if spare.has_row(first, first + count) { is_row(spare.is_gap, first, first + count) }
  }
}
