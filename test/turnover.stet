// Replaces all the lists in a full pool by lists of another size, and tries for more after each
// clear. Whatever the sizes, and wherever that leaves the free pages, a try mustn't take time for
// all of them.
import listpool { Pool }
import random
import ./support/lists { fill }

const max_bytes = 1 << 30

// Each turnover takes under a second.
const time_limit = 5s

type Order = first_to_last | last_to_first | evens_first | shuffled

fn in_order(order: Order, count: Size) -> List<Int> {
  var numbers = List.filled_by(count, number => number), rng = random.new(1)
  match order {
    :first_to_last => {}
    :last_to_first => numbers.reverse()
    :evens_first => numbers.sort_by_int(number => number % 2)
    :shuffled => rng.shuffle(edit numbers)
  }

  numbers
}

// Returns whether it was done in time.
fn turn_over(edit pool: Pool, old_size: Size, new_size: Size, order: Order) -> Bool {
  var lists = fill(edit pool, old_size, only_reserves: true), is_in_time = true
  start = Clock.monotonic()
  for number in in_order(order, lists.size) {
    pool.clear(edit lists[number])
    lists.append(fill(edit pool, new_size, only_reserves: true))
    is_in_time = Clock.monotonic() - start < time_limit
    if not is_in_time { break }
  }

  for edit list in lists { pool.clear(edit list) }
  is_in_time
}

fn main() -> u8 {
  var pool = Pool.new(max_bytes)
  for old_size in [300, 1000, 3000] {
    for new_size in [1000, 2000, 100_000, 100_000_000] {
      for order in Order.all {
        if not turn_over(edit pool, old_size, new_size, order) {
          Log.line("going from lists of {old_size} to lists of {new_size}, {order}, is too slow")
          return 1
        }
      }
    }
  }

  0
}
