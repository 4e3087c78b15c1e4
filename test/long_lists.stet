// Makes each call on a whole list of a million entries or more, and checks its time and memory.
import listpool { Handle, Pool }
import ./support/checks { check, check_time, peak_bytes, reads }

const million = 1_000_000

// Each takes some milliseconds. Filtering by removing entries one at a time took 25 s.
const time_limit = 1s

fn check_quickly<E>(what: Str, holds: fn() -> Bool fails E) fails E {
  check_time("the check that {what}", time_limit, _ => check(holds(), what))
}

// It appends, since a plain list of the values would raise the peak and hide a later copy.
fn new_list(edit pool: Pool, size: Size, value_at: fn(Int) -> Int) -> Handle {
  var list = Handle.empty()
  for at in 0..size { pool.append(edit list, u32(value_at(at))) }
  list
}

// None of these needs a new block, so any memory that they take would be for a copy.
fn change_without_copying() {
  var pool = Pool.new(), list = new_list(edit pool, 4 * million, at => at)
  odds = new_list(edit pool, 2 * million, at => 2 * at + 1)
  peak = peak_bytes()

  check_quickly("the odd numbers go", () => pool.difference(edit list, odds))
  check(reads(pool.values(list), 2 * million, at => 2 * at), "the even ones are left")
  check_quickly("the odd numbers come back", () => pool.union(edit list, odds))
  check(reads(pool.values(list), 4 * million, at => at), "every number is there")
  check_quickly("the even numbers go", () => pool.intersection(edit list, odds))
  check_quickly("pairs of entries become repeats", () => {
    pool.rewrite(edit list, value => if value < million { value / 4 } else { value })
    pool.drop_repeats(edit list) == million / 4
  })

  check_quickly("the low numbers go", () => {
    pool.filter(edit list, value => value >= million) == million / 4
  })

  check_quickly("the later entries shift up, and are then replaced where they are", () => {
    pool.replace_range(edit list, 0, 0, [0, 0])
    for at in 0..million { pool.replace_range(edit list, at, at + 1, [7]) }
    reads(pool.values(list), 3 * million / 2 + 2, at => {
      if at < million { 7 } else { million + 2 * (at - 2) + 1 }
    })
  })

  check(peak_bytes() - peak < million, "no list was copied")
}

fn filter_a_million() {
  var pool = Pool.new(), list = pool.list_of(List.filled_by(million, at => u32(at)))
  check_quickly("a third of a million go", () => {
    pool.filter(edit list, value => value % 3 != 0) == 333_334
  })

  check(reads(pool.values(list), 666_666, at => at + at / 2 + 1), "no multiple of 3 is left")
}

fn merge_two_million() {
  var pool = Pool.new(), evens = pool.list_of(List.filled_by(million, at => u32(2 * at)))
  odds = pool.list_of(List.filled_by(million, at => u32(2 * at + 1)))
  check_quickly("the evens and the odds merge", () => pool.union(edit evens, odds))
  check(reads(pool.values(evens), 2 * million, at => at), "the union has every number")
}

fn sort_a_million(order: Str, value_at: fn(Int) -> Int) {
  var pool = Pool.new(), list = new_list(edit pool, million, value_at)
  check_quickly("a list that's {order} is sorted", () => {
    pool.sort(edit list)
    reads(pool.values(list), million, at => at)
  })
}

fn main() {
  change_without_copying()  // This is first, before anything else has raised the peak.
  filter_a_million()
  merge_two_million()
  sort_a_million("in order", at => at)
  sort_a_million("backward", at => million - 1 - at)
  sort_a_million("scattered", at => at * 618_033 % million)
  sort_a_million("highest in the middle", at => min(2 * at, 2 * (million - at) - 1))
}
