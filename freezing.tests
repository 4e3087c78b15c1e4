import ./test/support/lists { large, numbers }

test "freezing leaves just the entries, in the order of the handles" {
  var pool = Pool.new(), shrunk = pool.list_of([5, 6])
  pool.pop(edit shrunk)
  _ = pool.list_of([9, 9, 9])  // Its handle is dropped.
  long = pool.list_of(numbers(5))
  lists: List<Handle> = [pool.list_of([1, 2]), Handle.empty(), shrunk, pool.list_of([large]), long]

  (frozen, handles) = pool.freeze(lists)
  expect handles.map(list => copy frozen.values(list)) == [[1, 2], [], [5], [large], numbers(5)]
  expect frozen.region.words == [1, 2, large] + numbers(5)
  expect frozen.region_bytes() == 32
}

test "a pool with no lists can be frozen" {
  (frozen, handles) = Pool.new().freeze([])
  expect frozen.region_bytes() == 0 and handles.is_empty()
}

test "lists in several batches are frozen, even if one batch has no entries to pack" {
  model = List.filled_by(2 * batch_size + 100, i => {
    size = if i / batch_size == 1 { i % 2 } else if i % 5000 == 0 { 3000 } else { i % 11 }
    List.filled_by(size, at => u32(i + at))
  })

  var pool = Pool.new()
  lists = model.map(values => pool.list_of(values))
  (frozen, handles) = pool.freeze(lists)
  for i, values in model { expect frozen.values(handles[i]) == values }
}
