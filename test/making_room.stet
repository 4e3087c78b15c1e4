// Times making room in a full pool. Whatever the lists' sizes, and wherever clearing them leaves
// the free pages, a try for a new list mustn't take time for all of the free space.
import listpool { ByteLimit, Pool }
import random
import ./support/checks { check, check_time }
import ./support/lists { are_intact, fill, try_list }

const gib = 1 << 30

// Reading the CPU time takes longer than clearing a list, so it's only done once for this many.
const clears_per_check = 1024

type Order = first_to_last | last_to_first | evens_first | shuffled

fn in_order(order: Order, count: Size) -> List<Int> {
  var numbers = List.filled_by(count, number => number), rng = random.new(1)
  match order {
    :first_to_last => {}
    :last_to_first => numbers.reverse()
    :evens_first => numbers.sort_by_int(number => number % 2)
    :shuffled => rng.shuffle(edit numbers)
  }

  numbers
}

// Uses a full pool as a cache does, which clears a list at random after each refusal.
fn evict(max_bytes: ByteLimit, old_size: Size, new_size: Size, limit: Duration) {
  var pool = Pool.new(max_bytes), lists = fill(edit pool, old_size)
  block_bytes = 4 << (old_size - 1).bit_width()
  check(lists.size == max_bytes / block_bytes, "every block has a list")
  (numbers, values) = (in_order(:shuffled, lists.size), List.filled(new_size, u32.max_value()))
  check_time("evicting lists of {old_size} for one of {new_size}", limit, budget => {
    var cleared = 0
    while try_list(edit pool, values) is none {
      // A pool with no lists starts afresh, which would make room with no search.
      check(cleared + 1 < lists.size, "there's room before the last list is cleared")
      pool.clear(edit lists[numbers[cleared]])
      cleared += 1
      if cleared % clears_per_check == 0 { budget.check() }
    }
  })

  check(are_intact(pool, lists, old_size), "the other lists read as before")
}

fn fill_among_scattered_pages() {
  var pool = Pool.new(gib), lists = fill(edit pool, 1024)
  for number, edit list in lists {
    if number < 131_072 or number % 2 == 0 { pool.clear(edit list) }
  }

  check_time("making long lists among scattered free pages", 2s, _ => {
    check(fill(edit pool, 2048).size == 65_536, "every two free pages in a row take a list")
  })

  check(are_intact(pool, lists, 1024), "the other lists read as before")
}

// Replaces all the lists in a full pool by lists of another size, trying for more after each clear.
// It leaves the pool empty. The slowest of these take one or two seconds.
fn turn_over(edit pool: Pool, old_size: Size, new_size: Size, order: Order) {
  var lists = fill(edit pool, old_size, only_reserves: true)
  check_time("going from lists of {old_size} to lists of {new_size}, {order}", 5s, budget => {
    for cleared, number in in_order(order, lists.size) {
      pool.clear(edit lists[number])
      lists.append(fill(edit pool, new_size, only_reserves: true))
      if cleared % clears_per_check == 0 { budget.check() }
    }
  })

  for edit list in lists { pool.clear(edit list) }
}

fn main() {
  // These two would take over ten minutes if each refusal swept the pool.
  evict(8 << 20, 2, 3, 60s)
  evict(256 << 20, 64, 1 << 20, 60s)

  evict(gib, 1000, 100_000, 5s)
  fill_among_scattered_pages()

  var pool = Pool.new(gib)
  for old_size in [300, 1000, 3000] {
    for new_size in [1000, 2000, 100_000, 100_000_000] {
      for order in Order.all { turn_over(edit pool, old_size, new_size, order) }
    }
  }
}
