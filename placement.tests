// Tests of when a list moves, which a user can't see directly.
import ./test/support/lists { fill, large, numbers }

// Returns where a list's entries start, or none if they're in its handle.
fn Pool.start_of(self, list: Handle) -> Int? { (try @span_of(list)).start() }

// Appends and pops by turns, and counts the calls after which a remaining entry is somewhere else.
fn Pool.count_moves(edit self, edit list: Handle, value: u32, append_first: Bool) -> Int {
  var moves = 0
  for turn in 0..8 {
    start = @start_of(list)
    was_empty = list.is_empty()
    if (turn % 2 == 0) == append_first { @append(edit list, value) } else { @pop(edit list) }
    if not was_empty and not list.is_empty() and @start_of(list) != start { moves += 1 }
  }

  moves
}

test "appending and removing by turns moves a list at most once, from any size and block" {
  var pool = Pool.new(), list = Handle.empty()
  value = each(1, large)
  append_first = each(true, false)
  for peak in 0..=70 {
    for size in 0..=peak {
      pool.extend(edit list, List.filled(peak, value))
      pool.truncate(edit list, size)
      expect pool.count_moves(edit list, value, append_first) <= 1
      pool.clear(edit list)
    }
  }
}

test "appending and removing by turns moves a list at most once after a reservation too" {
  var pool = Pool.new(), list = pool.list_of(numbers(each(1..=9)))
  _ = pool.reserve(edit list, each(0..=40))
  expect pool.count_moves(edit list, 1, each(true, false)) <= 1
}

test "a call that changes nothing doesn't move a list, even out of a block that's too large" {
  var pool = Pool.new(max_bytes: 2 * 4096), list = pool.list_of(numbers(16))
  var neighbor = pool.list_of(numbers(1024))
  pool.truncate(edit list, 3)
  pool.clear(edit neighbor)
  (same, apart) = (pool.list_of(numbers(3)), pool.list_of([1, 2, 3]))
  start = pool.start_of(list)

  expect not pool.union(edit list, same) and not pool.intersection(edit list, same)
  expect not pool.difference(edit list, apart)
  expect pool.filter(edit list, _ => true) == 0 and pool.drop_repeats(edit list) == 0
  pool.rewrite(edit list, value => value)
  pool.sort(edit list)
  pool.replace_range(edit list, 0, 3, numbers(3))
  expect pool.values(list) == numbers(3)
  expect pool.start_of(list) == start and pool.capacity(list) == 16
}

type Addition = append | extend | insert | join | replace_range | union

test "every way of adding can use all of the room that was reserved, in a pool that's full" {
  addition = each(Addition.all)
  (size, more) = (each(1, 2, 3), each(1, 13, 600, 1500))
  var pool = Pool.new(max_bytes: 4 * 4096), list = pool.list_of(numbers(size))
  room = pool.reserve(edit list, more)
  start = pool.start_of(list)
  for filler in [1024, 2, 4, 16] { _ = fill(edit pool, filler) }

  for at in size..size + room {
    value = u32(100 + at)
    var single = pool.list_of([value])
    match addition {
      :append => pool.append(edit list, value)
      :extend => pool.extend(edit list, [value])
      :insert => pool.insert(edit list, at, value)
      :join => pool.join(edit list, edit single)
      :replace_range => pool.replace_range(edit list, at - 1, at, [value - 1, value])
      :union => _ = pool.union(edit list, single)
    }

    expect pool.start_of(list) == start
  }

  expect pool.values(list) == numbers(size + room)
  expect pool.append(edit list, 0) fails Full {}
}
