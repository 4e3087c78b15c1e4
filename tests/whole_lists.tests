// Examples of the calls that change a whole list, as a user sees them.
import listpool { Full, Handle, Pool }

// The first value that's too large for a handle.
const large: u32 = 1 << 31

fn from_to(first: Int, last: Int) -> List<u32> {
  List.filled_by(last - first + 1, i => u32(first + i))
}

test "filtering asks about each entry in order, and shrinks the list as a removal does" {
  var pool = Pool.new(), list = pool.list_of(from_to(1, 16)), asked = List<u32>()
  gone = pool.filter(edit list, value => {
    asked.push(value)
    value > 8
  })

  expect asked == from_to(1, 16) and gone == 8
  expect pool.values(list) == from_to(9, 16) and pool.capacity(list) == 16

  expect pool.filter(edit list, value => value % 4 == 0) == 6
  expect pool.values(list) == [12, 16] and pool.capacity(list) == 4

  expect pool.filter(edit list, _ => false) == 2
  expect list.is_empty() and pool.used_bytes() == 0
}

test "filtering asks once about a single value, and never about an empty list" {
  values: List<u32> = each([], [5], [large])
  is_kept = each(true, false)
  var pool = Pool.new(), list = pool.list_of(values), asked = List<u32>()
  capacity = pool.capacity(list)
  gone = pool.filter(edit list, value => {
    asked.push(value)
    is_kept
  })

  expect asked == values
  if is_kept {
    expect gone == 0 and pool.values(list) == values and pool.capacity(list) == capacity
  } else {
    expect gone == values.size and list.is_empty() and pool.used_bytes() == 0
  }
}

test "a list that kept its block in a full pool only leaves it by getting shorter" {
  var pool = Pool.new(max_bytes: 2 * 4096), list = pool.list_of(from_to(1, 16))
  var neighbor = pool.list_of(from_to(1, 1024))
  expect pool.filter(edit list, value => value <= 3) == 13
  expect pool.values(list) == [1, 2, 3] and pool.capacity(list) == 16

  pool.clear(edit neighbor)
  _ = pool.list_of([7, 8, 9])  // Now there are free blocks of four.
  pool.filter(edit list, _ => true)
  expect pool.values(list) == [1, 2, 3] and pool.capacity(list) == 16

  pool.filter(edit list, value => value != 2)
  expect pool.values(list) == [1, 3] and pool.capacity(list) == 4
}

test "rewriting takes a block for a single large value, and keeps it for a small one" {
  var pool = Pool.new(), list = pool.list_of([5])
  pool.rewrite(edit list, value => value + 1)
  expect pool.values(list) == [6] and pool.capacity(list) == 0

  pool.rewrite(edit list, value => value + large)
  expect pool.values(list) == [2_147_483_654] and pool.capacity(list) == 2

  pool.rewrite(edit list, value => value - large)
  expect pool.values(list) == [6] and pool.capacity(list) == 2
}

test "a rewrite that's refused asks once, and leaves the list as it was" {
  var pool = Pool.new(max_bytes: 0), list = pool.list_of([5]), asked = List<u32>()
  pool.rewrite(edit list, value => value + 1)
  expect pool.rewrite(edit list, value => {
    asked.push(value)
    value + large
  }) fails Full {}

  expect asked == [6] and pool.values(list) == [6]
}

test "sorting and then dropping repeats makes a set, with large values last" {
  var pool = Pool.new(), list = pool.list_of([5, 4_294_967_295, 3, 5, large, 0, 3])
  pool.sort(edit list)
  expect pool.values(list) == [0, 3, 3, 5, 5, large, 4_294_967_295]

  expect pool.drop_repeats(edit list) == 2
  expect pool.values(list) == [0, 3, 5, large, 4_294_967_295] and pool.capacity(list) == 8
}

test "only repeats that are neighbors are dropped" {
  var pool = Pool.new(), list = pool.list_of([7, 7, 1, 7])
  expect pool.drop_repeats(edit list) == 1 and pool.values(list) == [7, 1, 7]
}

test "a list of one repeated value shrinks to the smallest block" {
  var pool = Pool.new(), list = pool.list_of(List.filled(8, u32(9)))
  expect pool.drop_repeats(edit list) == 7
  expect pool.values(list) == [9] and pool.capacity(list) == 2
}
