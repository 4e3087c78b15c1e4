// Times starting a cleared pool afresh, and checks its room. test/cleared_pool.sh runs it.
import listpool { Pool }
import /test/support/checks { check, check_time }

fn main() {
  var pool = Pool.new(max_bytes: 100 << 20)
  var lists = List.filled_by(1_000_000, _ => pool.list_of([0, 1, 2, 3, 4, 5, 6, 7, 8, 9]))
  for edit list in lists { pool.clear(edit list) }
  check_time("making and clearing the only list a million times", 1s, _ => {
    for _ in 0..1_000_000 {
      var list = pool.list_of([1, 2])
      pool.clear(edit list)
    }
  })

  var list = pool.list_of([1, 2])
  check(pool.reserve(edit list, 10_000_000) == 16_777_214, "a cleared pool has a new one's room")
  check(pool.used_bytes() == 67_108_864, "only that room is in use")
}
