import sim
import tasks
import ./test/support/lists { fill, large, numbers }

test "an empty list and a single small value take nothing from the region" {
  var pool = Pool.new(), list = Handle.empty()
  pool.extend(edit list, [])
  expect list.is_empty() and pool.values(list).is_empty()

  value = each(0, large - 1)
  pool.append(edit list, value)
  expect not list.is_empty() and pool.values(list) == [value]
  expect pool.region_bytes() == 0 and pool.capacity(list) == 0
}

test "a single large value gets the smallest block" {
  var pool = Pool.new(), list = Handle.empty()
  value = each(large, u32.max_value())
  pool.append(edit list, value)
  expect pool.values(list) == [value] and pool.used_bytes() == 8
}

test "a growing list has the smallest power of two that fits, and no header" {
  var pool = Pool.new(), list = Handle.empty(), capacities = List<Int>()
  for value in numbers(9) {
    pool.append(edit list, value)
    capacities.push(pool.capacity(list))
    expect pool.used_bytes() == 4 * pool.capacity(list)
  }

  expect capacities == [0, 2, 4, 4, 8, 8, 8, 8, 16]
  expect pool.values(list) == numbers(9)
}

test "a list in the region's very last block can grow" {
  var pool = Pool.new()
  _ = pool.list_of(numbers(4))
  var lists = List.filled_by(512, _ => pool.list_of(numbers(2)))
  pool.append(edit lists[511], 102)
  expect pool.values(lists[511]) == numbers(3) and pool.region_bytes() == 2 * 4096
}

test "lists that grow side by side, over several pages, keep their values" {
  var pool = Pool.new(), first = Handle.empty(), second = Handle.empty()
  for value in numbers(5000) {
    pool.append(edit first, value)
    pool.extend(edit second, [value, value])
  }

  expect pool.values(first) == numbers(5000)
  expect pool.values(second) == numbers(5000).flat_map(value => [value, value])
}

test "a full pool refuses a list that needs a new block, and takes one that doesn't" {
  var pool = Pool.new(max_bytes: 4096), stored = Handle.empty(), single = Handle.empty()
  pool.extend(edit stored, numbers(3))
  pool.append(edit single, 1)
  expect pool.append(edit single, 2) fails Full {}
  expect pool.extend(edit stored, [1, 2]) fails Full {}
  pool.append(edit stored, 103)
  expect pool.append(edit stored, 104) fails Full {}
  expect pool.values(stored) == numbers(4) and pool.values(single) == [1]
  expect pool.region_bytes() == 4096 and pool.used_bytes() == 16
}

test "a limit is rounded down to whole pages" {
  var no_page = Pool.new(max_bytes: 4095), single = no_page.list_of([7])
  expect no_page.list_of([1, 2]) fails Full {}
  expect no_page.list_of([large]) fails Full {}
  expect no_page.values(single) == [7] and no_page.region_bytes() == 0

  var one_page = Pool.new(max_bytes: 8191)
  expect fill(edit one_page, 2).size == 512 and one_page.region_bytes() == 4096
}

test "a list shrinks when its block is a quarter full, and has no block once it's empty" {
  var pool = Pool.new(), list = Handle.empty(), capacities = List<Int>()
  pool.extend(edit list, numbers(9))
  for size in reverse 0..9 {
    expect pool.pop(edit list) == u32(100 + size)
    expect pool.values(list) == numbers(size)
    capacities.push(pool.capacity(list))
  }

  expect capacities == [16, 16, 16, 16, 8, 8, 4, 2, 0]
  expect pool.pop(edit list) is none and pool.used_bytes() == 0
}

test "truncating goes straight to a block that fits, and never lengthens a list" {
  var pool = Pool.new(), list = Handle.empty()
  pool.extend(edit list, numbers(3000))
  pool.truncate(edit list, 3)
  pool.truncate(edit list, each(3, 4))
  expect pool.values(list) == numbers(3) and pool.used_bytes() == 16
}

test "a full pool still lets a list be cut down" {
  var pool = Pool.new(max_bytes: 4096), list = Handle.empty()
  pool.extend(edit list, numbers(1024))
  pool.truncate(edit list, 2)
  expect pool.values(list) == numbers(2) and pool.capacity(list) == 1024
  pool.clear(edit list)
  expect list.is_empty() and pool.used_bytes() == 0
}

test "an entry can be inserted and removed at any position" {
  size = each(0..=18)
  at = each(0..=size)
  value = each(1, large)
  var pool = Pool.new(), list = pool.list_of(numbers(size))
  pool.insert(edit list, at, value)
  expect pool.values(list) == numbers(at) + [value] + numbers(size)[at..]
  expect pool.remove(edit list, at) == value
  expect pool.values(list) == numbers(size)
}

test "setting a single small value to a large one moves it out of the handle" {
  var pool = Pool.new(), list = pool.list_of([1])
  pool.set(edit list, 0, 2)
  expect pool.values(list) == [2] and pool.used_bytes() == 0
  pool.set(edit list, 0, large)
  expect pool.values(list) == [large] and pool.used_bytes() == 8
}

type Misuse = insert | set | remove | split

// The next list's block is right behind this one's, so the region's own bounds wouldn't stop these.
test "a position outside the list panics" {
  sim.allow_panics(1)
  misuse = each(Misuse.all)
  size = each(0..=4)
  at = each(-1, if misuse is :insert | :split { size + 1 } else { size })
  expect tasks.isolated(() => {
    var pool = Pool.new(), lists = List.filled_by(3, _ => pool.list_of(numbers(size)))
    match misuse {
      :insert => pool.insert(edit lists[1], at, 0)
      :set => pool.set(edit lists[1], at, 0)
      :remove => _ = pool.remove(edit lists[1], at)
      :split => _ = pool.split(edit lists[1], at)
    }
  }) fails tasks.StopReport { .. }
}

test "a handle that's past the end of the pool panics, and isn't taken for an empty list" {
  sim.allow_panics(1)
  is_read = each(true, false)
  expect tasks.isolated(() => {
    var owner = Pool.new(), other = Pool.new(), list = owner.list_of([1, 2, 3])
    if is_read { _ = other.values(list) } else { other.append(edit list, 4) }
  }) fails tasks.StopReport { .. }
}

test "a list can be split at any position, and joined again" {
  values = List.filled_by(each(0..=9), i => u32(i))
  at = each(0..=values.size)
  var pool = Pool.new(), list = pool.list_of(values), tail = pool.split(edit list, at)
  expect pool.values(list) == values[..at] and pool.values(tail) == values[at..]
  pool.join(edit list, edit tail)
  expect pool.values(list) == values and tail.is_empty()
  expect pool.used_bytes() == 4 * pool.capacity(list)
}

test "one value that's split off goes in its handle, if it's small" {
  var pool = Pool.new(), list = pool.list_of([1, 2, 3, large])
  large_tail = pool.split(edit list, 3)
  small_tail = pool.split(edit list, 2)
  expect pool.values(large_tail) == [large] and pool.capacity(large_tail) == 2
  expect pool.values(small_tail) == [3] and pool.capacity(small_tail) == 0
}

test "a split or a join that's refused leaves both lists as they were" {
  var pool = Pool.new(max_bytes: 4096), list = pool.list_of([1, 2, 3, 4])
  var other = pool.list_of([5, 6, 7])
  expect pool.split(edit list, 2) fails Full {}
  expect pool.join(edit list, edit other) fails Full {}
  expect pool.values(list) == [1, 2, 3, 4] and pool.values(other) == [5, 6, 7]
}
