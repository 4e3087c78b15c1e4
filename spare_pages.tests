import random

test "a row may run on past the last page that was ever taken, up to the limit" {
  var spare = SparePages.new()
  expect spare.take_row(8, 10) == 0
  spare.add(1, 3)
  spare.add(6, 7)
  spare.add(7, 8)
  expect spare.take_row(5, 10) is none and spare.taken_count == 4
  expect spare.take_row(4, 10) == 6 and spare.take_row(2, 10) == 1
}

test "the first row is the one that a plain search finds" (seed: u32) {
  var rng = random.new(seed), spare = SparePages.new(), taken = Set<Int>()
  page_limit = 1 + rng.below(200)
  for _ in 0..200 {
    count = 1 + rng.below(1 << rng.below(5))
    var first = 0
    for page in 0..page_limit {
      if taken.has(page) { first = page + 1 } else if page + 1 - first == count { break }
    }

    if first + count <= page_limit {
      expect spare.take_row(count, page_limit) == first
      for page in first..first + count { taken.add(page) }
    } else {
      expect spare.take_row(count, page_limit) is none
    }

    for _ in 0..rng.below(8) {
      (start, most) = (rng.below(page_limit), 1 + rng.below(4))
      var end = start
      while end < start + most and taken.swap_remove(end) { end += 1 }
      if end > start { spare.add(start, end) }
    }

    if rng.below(100) == 0 {
      spare.reset()
      taken.clear()
    }

    expect spare.taken_count == taken.size
  }
}
