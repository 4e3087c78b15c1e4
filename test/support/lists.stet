// Ways to make lists, which the tests and the scripts share.
import listpool { Full, Handle, Pool }
import ./checks { reads }

// The first value that's too large for a handle.
pub const large: u32 = 1 << 31

// Returns 100, 101 and so on, unless it's told where to start.
pub fn numbers(count: Size, from: Size = 100) -> List<u32> {
  List.filled_by(count, i => u32(from + i))
}

// Returns none if the list is refused.
pub fn try_list(edit pool: Pool, values: [u32]) -> Handle? {
  pool.list_of(values) catch Full(_) { none }
}

// Makes lists of one size until the pool refuses. Every entry of a list is that list's number. With
// `only_reserves`, a list gets its first entry and room for the rest, so no time goes on entries.
pub fn fill(edit pool: Pool, size: Size, only_reserves: Bool = false) -> List<Handle> {
  var lists = List<Handle>()
  written = if only_reserves { 1 } else { size }
  while try_list(edit pool, List.filled(written, u32(lists.size))) is some(made) {
    var list = made
    _ = pool.reserve(edit list, size - written) catch Full(_) { break }
    lists.push(list)
  }

  lists
}

// Whether each of the lists that `fill` made has been cleared, or else reads as it did.
pub fn are_intact(pool: Pool, lists: [Handle], size: Size) -> Bool {
  for number, list in lists {
    if not list.is_empty() and not reads(pool.values(list), size, _ => number) { return false }
  }

  true
}

// Makes lists of 16 entries, and joins them in pairs, round after round, until one is left. That
// one counts up from 0.
pub fn join_in_pairs(edit pool: Pool, count: Size) -> Handle {
  var lists = List.filled_by(count, i => pool.list_of(numbers(16, from: 16 * i))), step = 1
  while step < count {
    for i in 0..count by 2 * step {
      lists.edit_two(i, i + step, (edit list, edit other) => pool.join(edit list, edit other))
    }

    step *= 2
  }

  lists[0].take()
}
