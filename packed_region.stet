// A read-only region in which lists lie end to end, with no headers and no gaps.
//
// A list is known by its place, which has 31 bits. The low ones are the address of its first entry,
// and those that the region is too small to need hold its length. So most lists are found with no
// lookup. One that's too long for those bits has 0 there, and an index says where it ends.
import ./region { Address }

pub type Place = Address

const place_bits = 31
type AddressBits = Int where 0 <= it <= place_bits

// The addresses that one entry of the index covers.
const group_words = 64

pub type PackedRegion {
  pub readonly words: List<u32>,
  address_bits: AddressBits,
  address_mask: u32,

  // For each group, the end of the last long list that starts in it. No other can run on into the
  // next group.
  last_ends: List<u32>,

  // For each group, a bit for each address that holds the last entry of a long list. It's left
  // empty if every long list is sure to reach the end of its group, as in a region of under 128
  // MiB.
  last_marks: List<u64>,
}

// Returns a region with these entries. Each list among them still has to be given to `mark`. Tests
// pass `at_least_bits`, to see how a large region behaves.
pub fn PackedRegion.new(take words: List<u32>, at_least_bits: AddressBits = 0) -> PackedRegion {
  address_bits = max(words.size.bit_width(), at_least_bits)
  groups = words.size.ceil_div(group_words)
  needs_marks = (1 << (place_bits - address_bits)) < group_words
  PackedRegion {
    words,
    address_bits,
    address_mask: u32((1 << address_bits) - 1),
    last_ends: List.filled(groups, 0),
    last_marks: List.filled(if needs_marks { groups } else { 0 }, 0),
  }
}

// Whether a list's length is too large to go in its place.
pub fn PackedRegion.is_long(self, length: Size) -> Bool {
  length >> (place_bits - @address_bits) != 0
}

pub inline fn PackedRegion.place_of(self, start: Size, length: Size) -> Place {
  if @is_long(length) { start } else { start + (length << @address_bits) }
}

// Records where a list ends, if it's a long one. Lists have to be marked in the order that they
// lie.
pub fn PackedRegion.mark(edit self, start: Size, length: Size) {
  if not @is_long(length) { return }

  last = start + length - 1
  @last_ends[start / group_words] = u32(last + 1)
  if not @last_marks.is_empty() {
    @last_marks[last / group_words] |= u64(1) << (last % group_words)
  }
}

pub inline fn PackedRegion.list_at(self, place: Place) -> [u32] {
  start = Int(u32(place) & @address_mask)
  length = place >> @address_bits
  @words[start..if length != 0 { start + length } else { @end_of_long(start) }]
}

inline fn PackedRegion.end_of_long(self, start: Size) -> Int {
  group = start / group_words
  marks = if @last_marks.is_empty() { 0 } else { @last_marks[group] >> (start % group_words) }
  if marks == 0 { @last_ends[group] } else { start + marks.trailing_zeros() + 1 }
}
