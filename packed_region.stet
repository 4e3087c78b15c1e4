// A read-only region in which lists lie end to end, with no headers and no gaps.
//
// A list is known by the address of its first entry, and a bitmap marks where each one ends.
// Finding that takes constant time, and the index costs a bit and a half for each entry.
import ./region { Address }

// The addresses that one word of the bitmap covers.
const group_words = 64

pub type PackedRegion {
  pub readonly words: List<u32>,

  // For each group, a bit for each address that holds the last entry of a list.
  last_marks: List<u64>,

  // For each group, the end of the last list that starts in it. No other can run on into the next
  // group, so this saves searching the bitmap for the end of a long list.
  last_ends: List<u32>,
}

// Returns an empty region that has room for exactly this many entries.
pub fn PackedRegion.new(total_words: Size) -> PackedRegion {
  groups = total_words.ceil_div(group_words)
  var words = List<u32>()
  words.reserve_exact(total_words)
  PackedRegion { words, last_marks: List.filled(groups, 0), last_ends: List.filled(groups, 0) }
}

// Puts a list behind the others, and returns its address.
pub fn PackedRegion.add(edit self, values: [u32]) -> Address {
  require not values.is_empty()

  start = @words.size
  @words.extend(values)
  last = @words.size - 1
  @last_marks[last / group_words] |= u64(1) << (last % group_words)
  @last_ends[start / group_words] = u32(@words.size)
  start
}

pub inline fn PackedRegion.list_at(self, start: Address) -> [u32] {
  group = start / group_words
  marks = @last_marks[group] >> (start % group_words)
  end = if marks == 0 { Int(@last_ends[group]) } else { start + marks.trailing_zeros() + 1 }
  @words[start..end]
}
