// Takes five million lists through every kind of change and a freeze, and checks values and memory.
import listpool { Handle, Pool }
import ./support/checks { check, peak_bytes, reads }

const list_count = 5_000_000

// Most lists have up to five entries, and a few span several pages.
fn size_of(number: Int) -> Int {
  if number % 100_000 == 7 { 3000 } else { number % 6 }
}

// About half of these are too large for a handle.
fn value_of(number: Int, at: Int) -> u32 { u32.wrap(number * 2_654_435_761 + at) }

fn is_right(number: Int, values: [u32]) -> Bool {
  reads(values, size_of(number), at => value_of(number, at))
}

fn main() {
  var pool = Pool.new()
  peak_at_start = peak_bytes()
  var lists = List.filled_by(list_count, _ => Handle.empty())
  check(peak_bytes() - peak_at_start < 5 * list_count, "a handle takes four bytes")

  // The lists grow in step, so each size class is filled before any of its blocks is freed.
  for at in 0..5 {
    for number, edit list in lists {
      if at < size_of(number) { pool.append(edit list, value_of(number, at)) }
    }
  }

  var entry_count = 0, small_singles = 0
  for number, edit list in lists {
    size = size_of(number)
    for at in 5..size { pool.append(edit list, value_of(number, at)) }
    entry_count += size
    if size == 1 and value_of(number, 0) < 1 << 31 { small_singles += 1 }
  }

  check(pool.used_bytes() < 6 * entry_count, "blocks are over two thirds full on average")
  check(pool.region_bytes() < 2 * pool.used_bytes(), "outgrown blocks are under half of the region")

  for number, edit list in lists {
    middle = size_of(number) / 2
    pool.insert(edit list, middle, 1)
    var tail = pool.split(edit list, middle)
    check(pool.remove(edit tail, 0) == 1, "the inserted value starts the tail")
    pool.join(edit list, edit tail)
  }

  for number, list in lists {
    check(is_right(number, pool.values(list)), "each list is intact")
  }

  (frozen, handles) = pool.freeze(lists)
  check(handles.size == list_count, "each list has a new handle")
  for number, list in handles {
    check(is_right(number, frozen.values(list)), "freezing kept it")
  }

  check(frozen.region_bytes() == 4 * (entry_count - small_singles), "the frozen region is tight")
}
