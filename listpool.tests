// The first value that's too large for a handle.
const large: u32 = 1 << 31

// Returns 100, 101 and so on.
fn numbers(count: Size) -> List<u32> { List.filled_by(count, i => u32(100 + i)) }

test "an empty list and a single small value take nothing from the region" {
  var pool = Pool.new(), list = Handle.empty()
  pool.extend(edit list, [])
  expect list.is_empty() and pool.values(list).is_empty()

  value = each(0, large - 1)
  pool.append(edit list, value)
  expect not list.is_empty() and pool.values(list) == [value]
  expect pool.region_bytes() == 0 and pool.capacity(list) == 0
}

test "a single large value gets the smallest block" {
  var pool = Pool.new(), list = Handle.empty()
  value = each(large, u32.max_value())
  pool.append(edit list, value)
  expect pool.values(list) == [value] and pool.used_bytes() == 8
}

test "a growing list has the smallest power of two that fits, and no header" {
  var pool = Pool.new(), list = Handle.empty(), capacities = List<Int>()
  for value in numbers(9) {
    pool.append(edit list, value)
    capacities.push(pool.capacity(list))
    expect pool.used_bytes() == 4 * pool.capacity(list)
  }

  expect capacities == [0, 2, 4, 4, 8, 8, 8, 8, 16]
  expect pool.values(list) == numbers(9)
}

test "lists that grow side by side, over several pages, keep their values" {
  var pool = Pool.new(), first = Handle.empty(), second = Handle.empty()
  for value in numbers(5000) {
    pool.append(edit first, value)
    pool.extend(edit second, [value, value])
  }

  expect pool.values(first) == numbers(5000)
  expect pool.values(second) == numbers(5000).flat_map(value => [value, value])
}

test "a full pool refuses a list that needs a new block, and takes one that doesn't" {
  var pool = Pool.new(max_bytes: 4096), stored = Handle.empty(), single = Handle.empty()
  pool.extend(edit stored, numbers(3))
  pool.append(edit single, 1)
  expect pool.append(edit single, 2) fails Full {}
  expect pool.extend(edit stored, [1, 2]) fails Full {}
  pool.append(edit stored, 103)
  expect pool.append(edit stored, 104) fails Full {}
  expect pool.values(stored) == numbers(4) and pool.values(single) == [1]
  expect pool.region_bytes() == 4096 and pool.used_bytes() == 16
}
