// Examples of reserving room, as a user sees them.
import listpool { Full, Handle, Pool }
import sim
import tasks
import /test/support/lists { fill, large, numbers }

const longest = 1 << 30

test "reserving only moves a list whose block is too small, and reports all of the room" {
  var pool = Pool.new(), list = pool.list_of([1, 2, 3])
  expect pool.capacity(list) == 4
  for (more, room, capacity) in [(0, 1, 4), (1, 1, 4), (2, 5, 8), (1, 5, 8)] {
    expect pool.reserve(edit list, more) == room
    expect pool.capacity(list) == capacity and pool.used_bytes() == 4 * capacity
    expect pool.values(list) == [1, 2, 3]
  }
}

test "a single small value leaves its handle for a block, unless no room is asked for" {
  var pool = Pool.new(), list = pool.list_of([5])
  expect pool.reserve(edit list, 0) == 0
  expect pool.capacity(list) == 0 and pool.region_bytes() == 0
  expect pool.reserve(edit list, 1) == 1 and pool.capacity(list) == 2
  expect pool.reserve(edit list, 999) == 1023 and pool.capacity(list) == 1024

  region_bytes = pool.region_bytes()
  for value in 6..6 + 1023 { pool.append(edit list, u32(value)) }
  expect pool.capacity(list) == 1024 and pool.region_bytes() == region_bytes
  expect pool.values(list) == numbers(1024, from: 5)
}

test "a list goes straight to its block, so the pool needs no room for the sizes between" {
  var pool = Pool.new(max_bytes: 2 * 4096), list = pool.list_of([1, 2])
  expect pool.reserve(edit list, 998) == 1022
}

test "reserved room is still there once other lists have filled the pool" {
  var pool = Pool.new(max_bytes: 8192), list = pool.list_of([1, 2, 3])
  expect pool.reserve(edit list, 13) == 13 and pool.capacity(list) == 16
  _ = fill(edit pool, 16)

  for value in 4..=16 { pool.append(edit list, u32(value)) }
  expect pool.append(edit list, 17) fails Full {}
  expect pool.values(list) == numbers(16, from: 1)
}

test "a full pool refuses room that needs a new block, and reports room that doesn't" {
  var pool = Pool.new(max_bytes: 4096), list = pool.list_of([1, 2, 3])
  expect pool.reserve(edit list, 2) fails Full {}
  expect pool.values(list) == [1, 2, 3] and pool.capacity(list) == 4
  expect pool.reserve(edit list, 1) == 1
}

test "a single small value stays in its handle if there's no block for it" {
  var pool = Pool.new(max_bytes: 0), list = pool.list_of([5])
  expect pool.reserve(edit list, 1) fails Full {}
  expect pool.reserve(edit list, 0) == 0 and pool.values(list) == [5]
}

test "reserving tries the pages that other lists have freed before it's refused" {
  values: List<u32> = each([5], [5, 6])
  var pool = Pool.new(max_bytes: 3 * 4096), list = pool.list_of(values)
  var cleared = pool.list_of(List.filled(2048, u32(7)))
  pool.clear(edit cleared)
  expect pool.reserve(edit list, 2000) == 2048 - values.size and pool.values(list) == values
}

test "reserved room outlasts calls that remove nothing, and a removal gives it back" {
  var pool = Pool.new(), list = pool.list_of([5, 4, 3, 2, 1])
  expect pool.reserve(edit list, 59) == 59 and pool.capacity(list) == 64
  pool.sort(edit list)
  pool.filter(edit list, _ => true)
  expect pool.capacity(list) == 64
  pool.pop(edit list)
  expect pool.values(list) == [1, 2, 3, 4] and pool.capacity(list) == 8
}

test "reserved room goes with a list that's joined to an empty one, and a split gives it back" {
  var pool = Pool.new(), reserved = pool.list_of([1, 2, 3]), list = Handle.empty()
  _ = pool.reserve(edit reserved, 13)
  pool.join(edit list, edit reserved)
  expect pool.values(list) == [1, 2, 3] and pool.capacity(list) == 16

  tail = pool.split(edit list, 1)
  expect pool.values(list) == [1] and pool.values(tail) == [2, 3]
  expect pool.capacity(list) == 2 and pool.capacity(tail) == 2 and pool.used_bytes() == 16
}

test "room past the longest list is refused, however large the number" {
  values: List<u32> = each([], [5], [1, 2])
  more = each(longest + 1 - values.size, 1 << 32, Int.max_value())
  var pool = Pool.new(), list = pool.list_of(values)
  expect pool.reserve(edit list, more) fails Full {}
  expect pool.values(list) == values and pool.capacity(list) == if values.size == 2 { 2 } else { 0 }
}

test "reserving a negative number panics" {
  sim.allow_panics(1)
  values: List<u32> = each([], [5], [1, 2])
  more = each(-1, Int.min_value())
  expect tasks.isolated(() => {
    var pool = Pool.new(), list = pool.list_of(values)
    _ = pool.reserve(edit list, more)
  }) fails tasks.StopReport { .. }
}

test "an empty list gets no room, and still occupies no region bytes" {
  var pool = Pool.new(max_bytes: each(0, listpool.max_region_bytes)), list = Handle.empty()
  expect pool.reserve(edit list, each(0, 1, 2, 1000, longest)) == 0
  expect list.is_empty() and pool.capacity(list) == 0 and pool.region_bytes() == 0
}

test "freezing leaves none of the reserved room" {
  model: List<List<u32>> = [[5], [large], [], [1, 2, 3]]
  more = each(1, 200, 5000)
  var pool = Pool.new(), lists = model.map(values => pool.list_of(values))
  for edit list in lists { _ = pool.reserve(edit list, more) }
  (frozen, handles) = pool.freeze(lists)
  expect handles.map(list => copy frozen.values(list)) == model and frozen.region_bytes() == 16
}

// Loads a whole list or none of it. An empty list gets no room, so one entry goes in first.
fn load_node(edit pool: Pool, count: Size, next_edge: fn() -> u32) -> Handle {
  if count == 0 { return Handle.empty() }
  var edges = pool.list_of([next_edge()])
  _ = pool.reserve(edit edges, count - 1) catch full {
    pool.clear(edit edges)
    fail full
  }

  for _ in 1..count { pool.append(edit edges, next_edge()) }
  edges
}

test "a node is loaded whole, or leaves nothing in the pool" {
  first: u32 = each(5, large)
  count = each(0, 1, 2, 1000)
  var pool = Pool.new(max_bytes: 2 * 4096), next = first
  expect load_node(edit pool, 5000, () => first) fails Full {}
  expect pool.used_bytes() == 0

  edges = load_node(edit pool, count, () => replace(edit next, next + 1))
  expect pool.values(edges) == numbers(count, from: first)
}
