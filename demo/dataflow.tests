import system { FakeLog, FakeStdout }

test "definitions go round the loop, and the copy has a smaller region" {
  var stdout = FakeStdout.new()
  code = with Console = edit stdout, Log = FakeLog.new() { main() }
  expect code == 0
  expect stdout.out.utf8_lossy().lines() == [
    "12288 bytes before copying",
    "4096 bytes after",
    "node 0: [10]",
    "node 1: [10, 20, 21, 30, 31]",
    "node 2: [10, 20, 21, 30, 31]",
    "node 3: [10, 20, 21, 30, 31]",
    "node 4: [10, 20, 21, 30, 31, 40]",
  ]
}

test "copying makes room in a pool that's full of a block that's too large" {
  var pool = Pool.new(max_bytes: 4096)
  var lists: List<Handle> = [pool.list_of(List.filled(1024, u32(7)))]
  pool.truncate(edit lists[0], 2)
  expect pool.list_of([1, 2]) fails listpool.Full {}

  compact(edit pool, edit lists, 4096)
  lists.push(pool.list_of([1, 2]))
  expect lists.map(list => copy pool.values(list)) == [[7, 7], [1, 2]]
}

test "a copy that's refused partway leaves the old pool and its handles" {
  var pool = Pool.new()
  var lists: List<Handle> = [pool.list_of([1, 2]), pool.list_of([3, 4, 5])]
  expect compact(edit pool, edit lists, 4096) fails listpool.Full {}
  expect lists.map(list => copy pool.values(list)) == [[1, 2], [3, 4, 5]]
}
