// Examples of a pool using its free space again, as a user sees them. test/free_space.stet has the
// large ones.
import listpool { Handle, Pool }

fn numbers(from: Size, count: Size) -> List<u32> { List.filled_by(count, i => u32(from + i)) }

test "a pool that took a list one entry at a time takes it again after each clear" {
  var pool = Pool.new(max_bytes: 28_672), list = Handle.empty()
  for _ in 0..10 {
    for value in numbers(0, 3000) { pool.append(edit list, value) }
    expect pool.values(list) == numbers(0, 3000)
    pool.clear(edit list)
  }
}

test "a list that was made in one call and cleared can be made again by appending" {
  var pool = Pool.new(max_bytes: 64 << 10), list = pool.list_of(numbers(0, 5000))
  pool.clear(edit list)
  for value in numbers(0, 5000) { pool.append(edit list, value) }
  expect pool.values(list) == numbers(0, 5000)
}
