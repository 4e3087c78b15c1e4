// Reserves room for the longest list, and uses it. Then it fills the largest region that handles
// can address, with the longest list and then short ones, and freezes it. It needs about 18 GB of
// memory.
import listpool { Full, Handle, Pool }
import /test/support/checks { check, reads }
import /test/support/lists { numbers, try_list }

const longest = 1 << 30

fn can_append(edit pool: Pool, edit list: Handle) -> Bool {
  pool.append(edit list, 0) catch Full(_) { return false }
  true
}

// The first list is the longest one, and each of the others has eight entries.
fn size_of(number: Int) -> Size {
  if number == 0 { longest } else { 8 }
}

fn is_right(number: Int, values: [u32]) -> Bool {
  reads(values, size_of(number), at => number + at)
}

// Appends alone could stop at half of this length, since a list that moves needs both blocks.
fn reserve_the_longest() {
  var pool = Pool.new(), list = pool.list_of([0, 1])
  check(pool.reserve(edit list, longest - 2) == longest - 2, "the longest list can be reserved")
  region_bytes = pool.region_bytes()
  for at in 2..longest { pool.append(edit list, u32(at)) }
  check(is_right(0, pool.values(list)), "the room takes every entry")
  check(pool.region_bytes() == region_bytes, "the appends needed no other block")
  check(pool.reserve(edit list, 0) == 0 and not can_append(edit pool, edit list), "no room is left")
}

fn main() {
  reserve_the_longest()

  var pool = Pool.new(), lists = List<Handle>()
  while try_list(edit pool, numbers(size_of(lists.size), from: lists.size)) is some(list) {
    lists.push(list)
  }

  check(pool.used_bytes() == listpool.max_region_bytes, "every byte of the region is used")
  check(not can_append(edit pool, edit lists[0]), "the longest list can't grow")
  check(not can_append(edit pool, edit lists[lists.size - 1]), "the last list can't move")
  for number, list in lists {
    check(is_right(number, pool.values(list)), "each list is intact")
  }

  (frozen, handles) = pool.freeze(lists)
  for number, list in handles {
    check(is_right(number, frozen.values(list)), "freezing kept it")
  }

  Console.print("{handles.size.with_commas()} lists in {frozen.region_bytes().with_commas()} bytes")
}
