// Examples of a pool using its free space again, as a user sees them. First come those in which
// some list keeps a block, and then those in which the pool starts afresh. test/free_space.stet has
// the large ones.
import listpool { Full, Handle, Pool }
import random
import /test/support/lists { fill, join_in_pairs, numbers }

// A pool starts afresh when its last block is freed, which would make room whatever else worked.
// This list prevents that. It takes the first page of a new pool.
fn keep_a_list(edit pool: Pool) -> Handle { pool.list_of([1, 2]) }

test "a steady turnover of lists needs no more memory" {
  var pool = Pool.new(), kept = keep_a_list(edit pool), list = Handle.empty()
  for _ in 0..1000 {
    for value in numbers(8) { pool.append(edit list, value) }
    pool.clear(edit list)
  }

  expect pool.region_bytes() == 3 * 4096  // That's a page each for blocks of 2, 4 and 8.
  expect pool.used_bytes() == 8 and pool.values(kept) == [1, 2]
}

test "clearing the rest of a full pool's lists makes room, after clearing most of them didn't" {
  var pool = Pool.new(max_bytes: 65 * 4096), kept = keep_a_list(edit pool)
  var lists = List.filled_by(64 * 4, _ => pool.list_of(numbers(256)))
  for i, edit list in lists {
    if i % 4 != 0 { pool.clear(edit list) }
  }

  expect pool.list_of([1, 2, 3]) fails Full {}
  for edit list in lists { pool.clear(edit list) }
  pool.extend(edit lists[0], [1, 2, 3])
  expect pool.values(lists[0]) == [1, 2, 3] and pool.values(kept) == [1, 2]
}

test "clearing a list of several pages makes room for shorter ones" {
  var pool = Pool.new(max_bytes: 5 * 4096), kept = keep_a_list(edit pool)
  var list = pool.list_of(numbers(4000))
  pool.clear(edit list)
  values = numbers(each(3, 2000))
  pool.extend(edit list, values)
  expect pool.values(list) == values and pool.values(kept) == [1, 2]
}

test "clearing shorter lists makes room for one of several pages" {
  (count, size) = each((1, 3), (4, 1000), (1, 2000), (2, 2000))
  var pool = Pool.new(max_bytes: 5 * 4096), kept = keep_a_list(edit pool)
  var lists = List.filled_by(count, _ => pool.list_of(numbers(size)))
  for edit list in lists { pool.clear(edit list) }
  pool.extend(edit lists[0], numbers(4000))
  expect pool.values(lists[0]) == numbers(4000) and pool.values(kept) == [1, 2]
}

test "pages go from a long list to shorter ones, and back" {
  var pool = Pool.new(max_bytes: 20_480), kept = keep_a_list(edit pool)
  var long = pool.list_of(numbers(4000))
  pool.clear(edit long)
  var shorter = fill(edit pool, 1000)
  expect shorter.size == 4

  for edit list in shorter { pool.clear(edit list) }
  pool.extend(edit long, numbers(4000))
  expect pool.used_bytes() == 16_392 and pool.values(kept) == [1, 2]
}

test "a short list takes a page of a long one's free block, even if the region could grow" {
  var pool = Pool.new(), kept = keep_a_list(edit pool), long = pool.list_of(numbers(2048))
  pool.clear(edit long)
  _ = pool.list_of([1, 2, 3])
  expect pool.region_bytes() == 12_288

  pool.extend(edit long, numbers(2048))
  expect pool.region_bytes() == 16_384 and pool.used_bytes() == 8216
  expect pool.values(kept) == [1, 2]
}

test "a list that outgrows its block can have the pages of one that was cleared" {
  var pool = Pool.new(max_bytes: 3 * 4096), list = pool.list_of([1, 2])
  var cleared = pool.list_of(numbers(2048))
  pool.clear(edit cleared)
  pool.append(edit list, 3)
  expect pool.values(list) == [1, 2, 3]
}

test "a long list that found no free pages in a row fits once the list between them is cleared" {
  var pool = Pool.new(max_bytes: 7 * 4096), kept = keep_a_list(edit pool)
  var lists = List.filled_by(3, _ => pool.list_of(numbers(2048)))
  pool.clear(edit lists[0])
  pool.clear(edit lists[2])
  expect pool.list_of(numbers(4096)) fails Full {}
  pool.clear(edit lists[1])
  pool.extend(edit lists[0], numbers(4096))
  expect pool.values(lists[0]) == numbers(4096) and pool.values(kept) == [1, 2]
}

test "cutting a list down doesn't break up a free block that a long list could have" {
  var pool = Pool.new(max_bytes: 3 * 4096), long = pool.list_of(numbers(2048))
  var list = pool.list_of(numbers(1024))
  pool.clear(edit long)
  pool.truncate(edit list, 2)
  expect pool.capacity(list) == 1024
  pool.extend(edit long, numbers(2048))
  expect pool.values(list) == numbers(2) and pool.values(long) == numbers(2048)
}

test "joining lists in pairs takes at most four times their memory" {
  var pool = Pool.new(), list = join_in_pairs(edit pool, 65_536)
  expect pool.values(list) == numbers(1_048_576, from: 0) and pool.used_bytes() == 4_194_304
  expect pool.region_bytes() <= 16 << 20
}

test "joining them again and again doesn't make the region keep growing" {
  set_time_limit(120s)
  var pool = Pool.new()
  (kept, expected) = (pool.list_of([1, 2]), numbers(1_048_576, from: 0))
  for _ in 0..20 {
    var list = join_in_pairs(edit pool, 65_536)
    expect pool.values(list) == expected and pool.region_bytes() <= 24 << 20
    pool.clear(edit list)
  }

  expect pool.values(kept) == [1, 2]
}

test "short lists that break up a long one's block don't make the region keep growing" {
  (short_size, long_size) = (each(2, 1000, 3000), each(5000, 100_000))
  var pool = Pool.new(), short = pool.list_of([1, 2]), early_bytes = 0
  for round in 0..200 {
    var long = pool.list_of([1])
    _ = pool.reserve(edit long, long_size)
    pool.clear(edit long)

    var last = replace(edit short, pool.list_of(numbers(short_size, from: round)))
    pool.clear(edit last)
    if round == 10 { early_bytes = pool.region_bytes() }
  }

  expect pool.region_bytes() == early_bytes
}

test "clearing a small pool's only list makes room for one of another size" {
  var pool = Pool.new(max_bytes: 4096), list = pool.list_of([1, 2])
  pool.clear(edit list)
  pool.extend(edit list, [1, 2, 3])
  expect pool.values(list) == [1, 2, 3]
}

test "a pool that took a list one entry at a time takes it again after each clear" {
  var pool = Pool.new(max_bytes: 28_672), list = Handle.empty()
  for _ in 0..10 {
    for value in numbers(3000) { pool.append(edit list, value) }
    expect pool.values(list) == numbers(3000)
    pool.clear(edit list)
  }
}

test "a pool starts afresh when an intersection empties its only list" {
  var pool = Pool.new(max_bytes: 28_672), list = Handle.empty()
  for value in numbers(3000, from: 0) { pool.append(edit list, value) }
  expect pool.intersection(edit list, Handle.empty())
  expect pool.used_bytes() == 0 and pool.region_bytes() == 28_672

  for value in numbers(3000, from: 0) { pool.append(edit list, value) }
  expect pool.values(list) == numbers(3000, from: 0)
}

test "a list that's down to one entry stops a pool starting afresh, but one in a handle doesn't" {
  var pool = Pool.new(max_bytes: 16_384), single = pool.list_of([5]), pair = pool.list_of([6, 7])
  expect pool.pop(edit pair) == 7
  expect pool.list_of(numbers(4096)) fails Full {}

  expect pool.pop(edit pair) == 6
  long = pool.list_of(numbers(4096))
  expect pool.values(long) == numbers(4096) and pool.used_bytes() == 16_384
  expect pool.values(single) == [5]
}

test "a list that was made in one call and cleared can be made again by appending" {
  var pool = Pool.new(max_bytes: 64 << 10), list = pool.list_of(numbers(5000))
  pool.clear(edit list)
  for value in numbers(5000) { pool.append(edit list, value) }
  expect pool.values(list) == numbers(5000)
}

test "a pool that has started afresh still has the lists in its handles, and can be frozen" {
  var pool = Pool.new(), long = pool.list_of(numbers(5000))
  single = pool.list_of([7])
  pool.clear(edit long)
  expect pool.values(single) == [7] and pool.used_bytes() == 0

  (frozen, handles) = pool.freeze([long, single])
  expect handles.map(list => copy frozen.values(list)) == [[], [7]] and frozen.region_bytes() == 0
}

test "once every list is cleared, a pool has all the room of a new one" (seed: u32) {
  var rng = random.new(seed), lists = List<Handle>()
  limit = 4096 * (1 + rng.below(48))
  var pool = Pool.new(limit)
  for _ in 0..4 {
    lists.append(fill(edit pool, 2 << rng.below(15)))
    kept_share = 2 + rng.below(20)
    for edit list in lists {
      if rng.below(kept_share) != 0 { pool.clear(edit list) }
    }
  }

  for edit list in lists { pool.clear(edit list) }
  if rng.below(2) == 0 {
    longest = 1 << ((limit / 4).bit_width() - 1)
    var list = pool.list_of(List.filled(longest, u32(7)))
    pool.clear(edit list)
  }

  size = 2 << rng.below(10)
  expect fill(edit pool, size).size == limit / (4 * size)
}
