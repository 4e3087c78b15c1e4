// Checks that large pools use their free space again, and how long that takes.
import listpool { Handle, Pool }
import unix { Process }

fn check(holds: Bool, what: Str) {
  if not holds { panic("expected that {what}") }
}

// Other scripts run beside this one, so the clock would count their time too.
fn cpu_time() -> Duration {
  :ok(user, system, _) = Process.resource_usage() else panic("the system reports CPU time")
  Duration.from_ms((user + system) / 1000)
}

fn check_time<E>(what: Str, limit: Duration, work: fn() fails E) fails E {
  start = cpu_time()
  work()
  taken = cpu_time() - start
  Console.print("{what}: {taken}")
  check(taken < limit, "{what} takes under {limit}")
}

fn reuse_a_cleared_pool() {
  var pool = Pool.new(max_bytes: 100 << 20)
  var lists = List.filled_by(1_000_000, _ => pool.list_of([0, 1, 2, 3, 4, 5, 6, 7, 8, 9]))
  for edit list in lists { pool.clear(edit list) }
  check_time("making and clearing the only list a million times", 1s, () => {
    for _ in 0..1_000_000 {
      var list = pool.list_of([1, 2])
      pool.clear(edit list)
    }
  })

  var list = pool.list_of([1, 2])
  check(pool.reserve(edit list, 10_000_000) == 16_777_214, "a cleared pool has a new one's room")
  check(pool.used_bytes() == 67_108_864, "only that room is in use")
}

fn main() { reuse_a_cleared_pool() }
