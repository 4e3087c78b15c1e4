// Checks that large pools use their free space again, and how long that takes.
import listpool { Handle, Pool }
import random
import unix { Process }
import ./support/checks { check, reads }
import ./support/lists { fill, join_in_pairs, try_list }

// Other scripts run beside this one, so the clock would count their time too.
fn cpu_time() -> Duration {
  :ok(user, system, _) = Process.resource_usage() else panic("the system reports CPU time")
  Duration.from_ms((user + system) / 1000)
}

fn check_time<E>(what: Str, limit: Duration, work: fn() fails E) fails E {
  start = cpu_time()
  work()
  taken = cpu_time() - start
  Console.print("{what}: {taken}")
  check(taken < limit, "{what} takes under {limit}")
}

fn check_kept(pool: Pool, lists: [Handle], size: Size) {
  for number, list in lists {
    is_intact = list.is_empty() or reads(pool.values(list), size, _ => number)
    check(is_intact, "a list that wasn't cleared reads as before")
  }
}

fn reuse_a_cleared_pool() {
  var pool = Pool.new(max_bytes: 100 << 20)
  var lists = List.filled_by(1_000_000, _ => pool.list_of([0, 1, 2, 3, 4, 5, 6, 7, 8, 9]))
  for edit list in lists { pool.clear(edit list) }
  check_time("making and clearing the only list a million times", 1s, () => {
    for _ in 0..1_000_000 {
      var list = pool.list_of([1, 2])
      pool.clear(edit list)
    }
  })

  var list = pool.list_of([1, 2])
  check(pool.reserve(edit list, 10_000_000) == 16_777_214, "a cleared pool has a new one's room")
  check(pool.used_bytes() == 67_108_864, "only that room is in use")
}

fn evict_for_a_long_list() {
  var pool = Pool.new(max_bytes: 1 << 30), lists = fill(edit pool, 1000), rng = random.new(1)
  check(lists.size == 262_144, "each page has a list")
  var uncleared = List.filled_by(lists.size, number => number)
  values = List.filled(100_000, u32.max_value())
  check_time("clearing a list after each refusal of a long one", 5s, () => {
    while try_list(edit pool, values) is none {
      pool.clear(edit lists[uncleared.swap_remove(rng.below(uncleared.size))])
    }
  })

  check_kept(pool, lists, 1000)
}

fn fill_among_scattered_pages() {
  var pool = Pool.new(max_bytes: 1 << 30), lists = fill(edit pool, 1024)
  for number, edit list in lists {
    if number < 131_072 or number % 2 == 0 { pool.clear(edit list) }
  }

  check_time("making long lists among scattered free pages", 2s, () => {
    check(fill(edit pool, 2048).size == 65_536, "every two free pages in a row take a list")
  })

  check_kept(pool, lists, 1024)
}

fn join_256_mib() {
  count = 4_194_304
  var pool = Pool.new(), list = join_in_pairs(edit pool, count)
  check(reads(pool.values(list), 16 * count, at => at), "one list has every entry, in order")
  Console.print("the region after joining 256 MiB in pairs: {pool.region_bytes() >> 20} MiB")
  check(pool.region_bytes() <= 1 << 30, "that's at most four times the list")
}

fn clear_after_a_refusal(cleared_count: Size) {
  var pool = Pool.new(max_bytes: 64 << 20), lists = fill(edit pool, 2)
  check(lists.size == 8_388_608, "each page has 512 lists")
  for number, edit list in lists {
    if number % 512 != 0 { pool.clear(edit list) }
  }

  check(try_list(edit pool, [1, 2, 3]) is none, "a list is refused while every page has another")
  for page in 0..cleared_count { pool.clear(edit lists[512 * page]) }
  list = try_list(edit pool, [1, 2, 3]) else panic("a short list was refused among free pages")
  check(pool.values(list) == [1, 2, 3], "the new list has its entries")
  check(pool.used_bytes() == 8 * (16_384 - cleared_count) + 16, "only the lists' blocks are in use")
  check_kept(pool, lists, 2)
}

fn main() {
  reuse_a_cleared_pool()
  fill_among_scattered_pages()
  evict_for_a_long_list()
  join_256_mib()
  clear_after_a_refusal(16_000)
  clear_after_a_refusal(2000)
}
