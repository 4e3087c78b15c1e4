// Examples of a pool using its free space again, as a user sees them. test/free_space.stet has the
// large ones.
import listpool { Handle, Pool }
import /test/support/lists { join_in_pairs, numbers }

test "a pool that took a list one entry at a time takes it again after each clear" {
  var pool = Pool.new(max_bytes: 28_672), list = Handle.empty()
  for _ in 0..10 {
    for value in numbers(3000) { pool.append(edit list, value) }
    expect pool.values(list) == numbers(3000)
    pool.clear(edit list)
  }
}

test "a list that was made in one call and cleared can be made again by appending" {
  var pool = Pool.new(max_bytes: 64 << 10), list = pool.list_of(numbers(5000))
  pool.clear(edit list)
  for value in numbers(5000) { pool.append(edit list, value) }
  expect pool.values(list) == numbers(5000)
}

test "joining lists in pairs takes at most four times their memory" {
  var pool = Pool.new(), list = join_in_pairs(edit pool, 65_536)
  expect pool.values(list) == numbers(1_048_576, from: 0) and pool.used_bytes() == 4_194_304
  expect pool.region_bytes() <= 16 << 20
}

test "joining them again and again doesn't make the region keep growing" {
  set_time_limit(120s)
  var pool = Pool.new()
  (kept, expected) = (pool.list_of([1, 2]), numbers(1_048_576, from: 0))
  for _ in 0..20 {
    var list = join_in_pairs(edit pool, 65_536)
    expect pool.values(list) == expected and pool.region_bytes() <= 24 << 20
    pool.clear(edit list)
  }

  expect pool.values(kept) == [1, 2]
}

test "short lists that break up a long one's block don't make the region keep growing" {
  (short_size, long_size) = (each(2, 1000, 3000), each(5000, 100_000))
  var pool = Pool.new(), short = pool.list_of([1, 2]), early_bytes = 0
  for round in 0..200 {
    var long = pool.list_of([1])
    _ = pool.reserve(edit long, long_size)
    pool.clear(edit long)

    var last = replace(edit short, pool.list_of(numbers(short_size, from: round)))
    pool.clear(edit last)
    if round == 10 { early_bytes = pool.region_bytes() }
  }

  expect pool.region_bytes() == early_bytes
}

test "a pool that has started afresh still has the lists in its handles, and can be frozen" {
  var pool = Pool.new(), long = pool.list_of(numbers(5000))
  single = pool.list_of([7])
  pool.clear(edit long)
  expect pool.values(single) == [7] and pool.used_bytes() == 0

  (frozen, handles) = pool.freeze([long, single])
  expect handles.map(list => copy frozen.values(list)) == [[], [7]] and frozen.region_bytes() == 0
}
