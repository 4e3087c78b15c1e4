// Uses a full pool as a cache does, which clears one list after each refusal and tries again. That
// has to make room in the end, and mustn't take time for all of the free space at each try.
import listpool { Pool }
import random
import ./support/lists { fill, try_list }

// It takes a few seconds, and would take over ten minutes if each refusal swept the pool.
const time_limit = 60s

// Fills a pool with lists of one size, and clears them at random until one of another size fits.
fn evict(max_bytes: listpool.ByteLimit, old_size: Size, new_size: Size) {
  var pool = Pool.new(max_bytes), lists = fill(edit pool, old_size), rng = random.new(1)
  new_values = List.filled(new_size, u32(2))

  start = Clock.monotonic()
  while try_list(edit pool, new_values) is none {
    if lists.is_empty() { panic("an empty pool refused a list of {new_size}") }
    if Clock.monotonic() - start > time_limit { panic("refusing a list of {new_size} is too slow") }

    var list = lists.swap_remove(rng.below(lists.size))
    pool.clear(edit list)
  }
}

fn main() {
  evict(8 << 20, 2, 3)
  evict(256 << 20, 64, 1 << 20)
}
