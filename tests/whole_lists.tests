// Examples of the calls that change a whole list, as a user sees them.
import listpool { Full, Handle, Pool }
import sim
import tasks
import /test/support/lists { large, numbers }

test "filtering asks about each entry in order, and shrinks the list as a removal does" {
  var pool = Pool.new(), list = pool.list_of(numbers(16, from: 1)), asked = List<u32>()
  gone = pool.filter(edit list, value => {
    asked.push(value)
    value > 8
  })

  expect asked == numbers(16, from: 1) and gone == 8
  expect pool.values(list) == numbers(8, from: 9) and pool.capacity(list) == 16

  expect pool.filter(edit list, value => value % 4 == 0) == 6
  expect pool.values(list) == [12, 16] and pool.capacity(list) == 4

  expect pool.filter(edit list, _ => false) == 2
  expect list.is_empty() and pool.used_bytes() == 0
}

test "filtering asks once about a single value, and never about an empty list" {
  values: List<u32> = each([], [5], [large])
  is_kept = each(true, false)
  var pool = Pool.new(), list = pool.list_of(values), asked = List<u32>()
  capacity = pool.capacity(list)
  gone = pool.filter(edit list, value => {
    asked.push(value)
    is_kept
  })

  expect asked == values
  if is_kept {
    expect gone == 0 and pool.values(list) == values and pool.capacity(list) == capacity
  } else {
    expect gone == values.size and list.is_empty() and pool.used_bytes() == 0
  }
}

test "a list that kept its block in a full pool only leaves it by getting shorter" {
  var pool = Pool.new(max_bytes: 2 * 4096), list = pool.list_of(numbers(16, from: 1))
  var neighbor = pool.list_of(numbers(1024, from: 1))
  expect pool.filter(edit list, value => value <= 3) == 13
  expect pool.values(list) == [1, 2, 3] and pool.capacity(list) == 16

  pool.clear(edit neighbor)
  _ = pool.list_of([7, 8, 9])  // Now there are free blocks of four.
  pool.filter(edit list, _ => true)
  expect pool.values(list) == [1, 2, 3] and pool.capacity(list) == 16

  pool.filter(edit list, value => value != 2)
  expect pool.values(list) == [1, 3] and pool.capacity(list) == 4
}

test "rewriting takes a block for a single large value, and keeps it for a small one" {
  var pool = Pool.new(), list = pool.list_of([5])
  pool.rewrite(edit list, value => value + 1)
  expect pool.values(list) == [6] and pool.capacity(list) == 0

  pool.rewrite(edit list, value => value + large)
  expect pool.values(list) == [2_147_483_654] and pool.capacity(list) == 2

  pool.rewrite(edit list, value => value - large)
  expect pool.values(list) == [6] and pool.capacity(list) == 2
}

test "a rewrite that's refused asks once, and leaves the list as it was" {
  var pool = Pool.new(max_bytes: 0), list = pool.list_of([5]), asked = List<u32>()
  pool.rewrite(edit list, value => value + 1)
  expect pool.rewrite(edit list, value => {
    asked.push(value)
    value + large
  }) fails Full {}

  expect asked == [6] and pool.values(list) == [6]
}

test "sorting and then dropping repeats makes a set, with large values last" {
  var pool = Pool.new(), list = pool.list_of([5, 4_294_967_295, 3, 5, large, 0, 3])
  pool.sort(edit list)
  expect pool.values(list) == [0, 3, 3, 5, 5, large, 4_294_967_295]

  expect pool.drop_repeats(edit list) == 2
  expect pool.values(list) == [0, 3, 5, large, 4_294_967_295] and pool.capacity(list) == 8
}

test "only repeats that are neighbors are dropped" {
  var pool = Pool.new(), list = pool.list_of([7, 7, 1, 7])
  expect pool.drop_repeats(edit list) == 1 and pool.values(list) == [7, 1, 7]
}

test "a list of one repeated value shrinks to the smallest block" {
  var pool = Pool.new(), list = pool.list_of(List.filled(8, u32(9)))
  expect pool.drop_repeats(edit list) == 7
  expect pool.values(list) == [9] and pool.capacity(list) == 2
}

test "replacing a range grows and shrinks the list by its result" {
  var pool = Pool.new(), list = pool.list_of([1, 2, 3, 4])
  pool.replace_range(edit list, 1, 3, [7, 8, 9])
  expect pool.values(list) == [1, 7, 8, 9, 4] and pool.capacity(list) == 8

  pool.replace_range(edit list, 0, 4, [])
  expect pool.values(list) == [4] and pool.capacity(list) == 2
}

test "an empty list that's given one small value takes no block" {
  var pool = Pool.new(max_bytes: 0), list = Handle.empty()
  pool.replace_range(edit list, 0, 0, [3])
  expect pool.values(list) == [3] and pool.capacity(list) == 0
}

test "any range can be replaced by any number of values" {
  had = numbers(each(0..=5), from: 1)
  from = each(0..=had.size)
  to = each(from..=had.size)
  values: List<u32> = each([], [7], [large], [7, 8], numbers(9, from: 7))
  var pool = Pool.new(), list = pool.list_of(had)
  pool.replace_range(edit list, from, to, values)

  wanted = had[..from] + values + had[to..]
  expect pool.values(list) == wanted and pool.used_bytes() == 4 * pool.capacity(list)
  takes_none = wanted.is_empty() or (had.size <= 1 and wanted.size == 1 and wanted[0] < large)
  expect (pool.capacity(list) == 0) == takes_none
}

test "a full pool only refuses a replacement that outgrows the list's block" {
  var pool = Pool.new(max_bytes: 4096), list = pool.list_of(numbers(7, from: 1))
  pool.replace_range(edit list, 0, 7, numbers(8, from: 11))
  expect pool.replace_range(edit list, 2, 3, [1, 2]) fails Full {}
  expect pool.values(list) == numbers(8, from: 11)

  pool.replace_range(edit list, 0, 8, [1, 2])
  expect pool.values(list) == [1, 2] and pool.capacity(list) == 8
}

test "a range that's backward or outside the list panics" {
  sim.allow_panics(1)
  (from, to) = each((1, 0), (0, 2), (2, 2), (-1, 0))
  has_block = each(true, false)
  expect tasks.isolated(() => {
    var pool = Pool.new()
    var list = pool.list_of(numbers(if has_block { 2 } else { 1 }))
    pool.truncate(edit list, 1)
    pool.replace_range(edit list, from, to, [])
  }) fails tasks.StopReport { .. }
}

type SetCall = union | intersection | difference

fn combine(edit pool: Pool, call: SetCall, edit list: Handle, other: Handle) -> Bool {
  match call {
    :union => pool.union(edit list, other)
    :intersection => pool.intersection(edit list, other)
    :difference => pool.difference(edit list, other)
  }
}

test "a call on two sets reports a change the first time, and leaves the other set alone" {
  (call, wanted, capacity): (SetCall, List<u32>, Int) =
    each((:union, [1, 3, 4, 5, 7, 9], 8), (:intersection, [3, 7], 4), (:difference, [1, 5], 4))

  var pool = Pool.new(), list = pool.list_of([1, 3, 5, 7])
  other = pool.list_of([3, 4, 7, 9])
  for is_first in [true, false] {
    expect combine(edit pool, call, edit list, other) == is_first
    expect pool.values(list) == wanted and pool.capacity(list) == capacity
    expect pool.values(other) == [3, 4, 7, 9]
  }
}

test "a call on two sets panics if either isn't one, even if the other is empty" {
  sim.allow_panics(1)
  call = each(SetCall.all)
  bad: List<u32> = each([1, 1], [2, 1], [1, 2, 9, 9])
  good: List<u32> = each([], [1], [1, 3, 5, 7])
  (values, others) = each((bad, good), (good, bad))
  expect tasks.isolated(() => {
    var pool = Pool.new(), list = pool.list_of(values)
    other = pool.list_of(others)
    _ = combine(edit pool, call, edit list, other)
  }) fails tasks.StopReport { .. }
}

test "a union that's a single value only takes a block if that's large" {
  value = each(7, large)
  var pool = Pool.new(), list = Handle.empty(), other = pool.list_of([value, value + 1])
  pool.pop(edit other)
  expect pool.union(edit list, other) and pool.values(list) == [value]
  expect pool.capacity(list) == if value < large { 0 } else { 2 }
  expect pool.values(other) == [value] and pool.capacity(other) == 2
}

test "a full pool only refuses a union whose result outgrows the list's block" {
  var pool = Pool.new(max_bytes: 4096), a = pool.list_of(numbers(8, from: 1))
  b = pool.list_of([2, 4, 6, 8, 9])
  var c = pool.list_of(numbers(5, from: 1))
  expect not pool.union(edit a, c)

  expect pool.union(edit a, b) fails Full {}
  expect pool.values(a) == numbers(8, from: 1) and pool.values(b) == [2, 4, 6, 8, 9]
  expect pool.values(c) == numbers(5, from: 1)

  expect pool.union(edit c, b)
  expect pool.values(c) == [1, 2, 3, 4, 5, 6, 8, 9] and pool.capacity(c) == 8

  expect pool.filter(edit a, value => value == 1) == 7
  expect pool.values(a) == [1] and pool.capacity(a) == 8
}

// A block of any size in between would have added a page of its own.
test "a list goes straight to the block that its result needs" {
  var pool = Pool.new(), list = pool.list_of([1, 2])
  pool.replace_range(edit list, 1, 2, numbers(99, from: 2))
  expect pool.capacity(list) == 128 and pool.region_bytes() == 2 * 4096

  other = pool.list_of(numbers(450, from: 51))
  pool.union(edit list, other)
  expect pool.capacity(list) == 512 and pool.region_bytes() == 3 * 4096

  pool.filter(edit list, value => value <= 5)
  expect pool.capacity(list) == 8 and pool.region_bytes() == 4 * 4096
}
