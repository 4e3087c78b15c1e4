// Times the life of a large graph, and then of a compiler's lists. It prints a checksum of each
// stage, and logs its time. `life SCALE` divides every count by SCALE.
import listpool { FrozenHandle, FrozenPool, Handle, Pool }
import unix { Process }

const rounds = 17

// SplitMix64.
type Dice { state: u64 }

fn Dice.below(edit self, count: Int) -> Int {
  @state = @state +% 0x9e37_79b9_7f4a_7c15
  first = (@state ^ (@state >> 30)) *% 0xbf58_476d_1ce4_e5b9
  second = (first ^ (first >> 27)) *% 0x94d0_49bb_1331_11eb
  Int((second ^ (second >> 31)).mul_high(u64(count)))
}

// Squaring makes a few nodes into hubs, and the multiplier scatters those among the others.
fn Dice.uneven_below(edit self, count: Int) -> Int {
  even = u64(@below(1 << 32))
  rank = (even * even).mul_high(u64(count))
  Int(rank) * 7_368_787 % count
}

// Depends on the order of the values, as well as on what they are.
fn digest(sum: u64, values: [u32]) -> u64 {
  var mixed = sum +% 1
  for value in values { mixed = mixed *% 31 +% u64(value) }
  mixed
}

fn stage<E>(name: Str, work: fn() -> u64 fails E) fails E {
  start = Clock.monotonic()
  checksum = work()
  report(name, start)
  Console.print("{name}: {checksum}")
}

fn report(name: Str, start: MonotonicTime) {
  elapsed = (Clock.monotonic() - start).ms()
  :ok(_, _, peak) = Process.resource_usage() else panic("the system reports peak memory")
  Log.line("{elapsed} ms, with a peak so far of {peak / 1_000_000} MB: {name}")
}

fn edit_at_random(edit pool: Pool, edit lists: [Handle], edit dice: Dice) -> u64 {
  var removed: u64 = 0
  for _ in 0..lists.size {
    node = dice.below(lists.size)
    kind = dice.below(10)
    size = pool.values(lists[node]).size
    if kind < 4 {
      pool.insert(edit lists[node], dice.below(size + 1), u32(dice.below(lists.size)))
    } else if kind < 8 {
      at = dice.below(size)
      if size > 0 { removed += pool.remove(edit lists[node], at) }
    } else {
      var tail = pool.split(edit lists[node], dice.below(size + 1))
      pool.join(edit lists[dice.below(lists.size)], edit tail)
    }
  }

  removed
}

fn read_frozen(frozen: FrozenPool, handles: [FrozenHandle]) -> u64 {
  var sum: u64 = 0
  for list in handles { sum = digest(sum, frozen.values(list)) }
  sum
}

fn run_graph(node_count: Int) {
  var dice = Dice { state: 1 }
  var pool = Pool.new(), lists = List.filled_by(node_count, _ => Handle.empty())
  stage("append", () => {
    for _ in 0..3 * node_count {
      pool.append(edit lists[dice.uneven_below(node_count)], u32(dice.below(node_count)))
    }

    u64(pool.used_bytes())
  })

  stage("edit", () => edit_at_random(edit pool, edit lists, edit dice))
  stage("append and pop", () => {
    var sum: u64 = 0
    for node, edit list in lists {
      pool.append(edit list, u32(node))
      sum += pool.pop(edit list) else panic("a value was just appended")
    }

    sum +% u64(pool.used_bytes())
  })

  stage("read in order", () => {
    var sum: u64 = 0
    for list in lists { sum = digest(sum, pool.values(list)) }
    sum
  })

  stage("read at random", () => {
    var sum: u64 = 0
    for _ in 0..node_count {
      sum = digest(sum, pool.values(lists[dice.below(node_count)]))
    }

    sum
  })

  Log.line("{pool.used_bytes() / 1_000_000} MB in use, of {pool.region_bytes() / 1_000_000}")
  start = Clock.monotonic()
  (frozen, handles) = pool.freeze(lists)
  report("freeze", start)
  stage("read frozen in order", () => read_frozen(frozen, handles))
  stage("read frozen at random", () => {
    var sum: u64 = 0
    for _ in 0..node_count {
      sum = digest(sum, frozen.values(handles[dice.below(node_count)]))
    }

    sum
  })
}

fn run_compiler(list_count: Int) {
  var dice = Dice { state: 2 }
  var pool = Pool.new(), lists = List.filled_by(list_count, _ => Handle.empty())
  stage("grow in rounds", () => {
    for _ in 0..rounds {
      for edit list in lists { pool.append(edit list, u32(dice.below(5 * list_count))) }
    }

    u64(pool.used_bytes())
  })

  stage("cut down", () => {
    for edit list in lists { pool.truncate(edit list, dice.below(5)) }
    u64(pool.used_bytes())
  })

  Log.line("{pool.used_bytes() / 1_000_000} MB in use, of {pool.region_bytes() / 1_000_000}")
  start = Clock.monotonic()
  (frozen, handles) = pool.freeze(lists)
  report("freeze the short lists", start)
  stage("read the short lists", () => read_frozen(frozen, handles))
}

fn main() -> u8 {
  scale = match Env.args() {
    [] => 1
    [word] if word.to_int() is some(number) and number >= 1 => number
    else => {
      Log.line("usage: life [SCALE]")
      return 2
    }
  }

  start = Clock.monotonic()
  run_graph(10_000_000 / scale)
  run_compiler(2_000_000 / scale)
  report("in all", start)
  0
}
