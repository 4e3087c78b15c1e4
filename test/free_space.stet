// Checks that large pools use their free space again. making_room.stet times that in a full pool.
import listpool { Pool }
import ./support/checks { check, reads }
import ./support/lists { are_intact, fill, join_in_pairs, try_list }

fn join_256_mib() {
  count = 4_194_304
  var pool = Pool.new(), list = join_in_pairs(edit pool, count)
  check(reads(pool.values(list), 16 * count, at => at), "one list has every entry, in order")
  Console.print("the region after joining 256 MiB in pairs: {pool.region_bytes() >> 20} MiB")
  check(pool.region_bytes() <= 1 << 30, "that's at most four times the list")
}

fn clear_after_a_refusal(cleared_count: Size) {
  var pool = Pool.new(max_bytes: 64 << 20), lists = fill(edit pool, 2)
  check(lists.size == 8_388_608, "each page has 512 lists")
  for number, edit list in lists {
    if number % 512 != 0 { pool.clear(edit list) }
  }

  check(try_list(edit pool, [1, 2, 3]) is none, "a list is refused while every page has another")
  for page in 0..cleared_count { pool.clear(edit lists[512 * page]) }
  list = try_list(edit pool, [1, 2, 3]) else panic("a short list was refused among free pages")
  check(pool.values(list) == [1, 2, 3], "the new list has its entries")
  check(pool.used_bytes() == 8 * (16_384 - cleared_count) + 16, "only the lists' blocks are in use")
  check(are_intact(pool, lists, 2), "the other lists read as before")
}

fn main() {
  join_256_mib()
  clear_after_a_refusal(16_000)
  clear_after_a_refusal(2000)
}
