// A read-only region in which lists lie end to end, with no headers and no gaps.
//
// A list is known by its place, which has 31 bits. The low ones are the address of its first entry,
// and those that the region is too small to need hold its length. So most lists are found with no
// lookup. One that's too long for those bits has 0 there, and an index says where it ends.
import ./region { Address }

pub type Place = Address

const place_bits = 31
type AddressBits = Int where 0 <= it <= place_bits

// The addresses that one entry of the index covers.
const group_words = 64

pub type PackedRegion {
  pub readonly words: List<u32>,
  address_bits: AddressBits,
  address_mask: u32,

  // For each group, the end of the last long list that starts in it. No other can run on into the
  // next group.
  last_ends: List<u32>,

  // For each group, a bit for each address that holds the last entry of a long list. It's left
  // empty if every long list is sure to reach the end of its group, as in a region of under 128
  // MiB.
  last_marks: List<u64>,
}
  claim @words.size < 1 << @address_bits and @address_mask == (1 << @address_bits) - 1
  claim @last_ends.size == @words.size.ceil_div(group_words)
  claim if @last_marks.is_empty() {
    @words.is_empty() or 1 << (place_bits - @address_bits) >= group_words
  } else {
    @last_marks.size == @last_ends.size
  }

// Returns a region with these entries. Each list among them still has to be given to `mark`. Tests
// pass `at_least_bits`, to see how a large region behaves.
pub fn PackedRegion.new(take words: List<u32>, at_least_bits: AddressBits = 0) -> PackedRegion {
  claim result.words == words and result.is_unmarked_from(0)

  address_bits = max(words.size.bit_width(), at_least_bits)
  groups = words.size.ceil_div(group_words)
  needs_marks = (1 << (place_bits - address_bits)) < group_words
  PackedRegion {
    words,
    address_bits,
    address_mask: u32((1 << address_bits) - 1),
    last_ends: List.filled(groups, 0),
    last_marks: List.filled(if needs_marks { groups } else { 0 }, 0),
  }
}

// Whether a list's length is too large to go in its place.
pub fn PackedRegion.is_long(self, length: Size) -> Bool {
  claim result == @is_too_long(length)

  length >> (place_bits - @address_bits) != 0
}

pub inline fn PackedRegion.place_of(self, start: Size, length: Size) -> Place {
  claim if length > 0 and start + length <= @words.size { @is_place_of(result, start, length) }

  if @is_long(length) { start } else { start + (length << @address_bits) }
}

// Records where a list ends, if it's a long one. Lists have to be marked in the order that they
// lie.
pub fn PackedRegion.mark(edit self, start: Size, length: Size) {
  spec is_next = (old self).is_unmarked_from(start) and start + length <= (old @words).size

  claim @has_same_places(old self)
  claim if is_next {
    @is_unmarked_from(start + length) and @finds_end(start, length)
  }

  claim if is_next {
    every first in 0..start {
      every count in 0..=start - first {
        if (old self).finds_end(first, count) { @finds_end(first, count) }
      }
    }
  }

  if not @is_long(length) { return }

  last = start + length - 1
  @last_ends[start / group_words] = u32(last + 1)
  if not @last_marks.is_empty() {
    @last_marks[last / group_words] |= u64(1) << (last % group_words)
  }
}

pub inline fn PackedRegion.list_at(self, place: Place) -> [u32] {
  claim every count in 1..=@words.size - @start_in(place) {
    if @is_place_of(place, @start_in(place), count) and @finds_end(@start_in(place), count) {
      result == @words[@start_in(place)..@start_in(place) + count]
    }
  }

  start = Int(u32(place) & @address_mask)
  length = place >> @address_bits
  @words[start..if length != 0 { start + length } else { @end_of_long(start) }]
}

inline fn PackedRegion.end_of_long(self, start: Size) -> Int {
  claim every count in 1..=@words.size - start {
    if @is_long(count) and @finds_end(start, count) { result == start + count }
  }

  group = start / group_words
  marks = if @last_marks.is_empty() { 0 } else { @last_marks[group] >> (start % group_words) }
  if marks == 0 { @last_ends[group] } else { start + marks.trailing_zeros() + 1 }
}

pub spec fn PackedRegion.start_in(self, place: Place) -> Int { u32(place) & @address_mask }

// Whether the place has this start, and this length unless that's too long for it.
pub spec fn PackedRegion.is_place_of(self, place: Place, start: Int, length: Int) -> Bool {
  @start_in(place) == start
    and place >> @address_bits == if @is_too_long(length) { 0 } else { length }
}

pub spec fn PackedRegion.is_too_long(self, length: Int) -> Bool {
  length >= 1 << (place_bits - @address_bits)
}

// Whether this list's end can be found, from its place or else from the index.
pub spec fn PackedRegion.finds_end(self, start: Int, length: Int) -> Bool {
  if not @is_too_long(length) { return true }

  last = start + length - 1
  is_groups_last = @last_ends.get(start / group_words) is some(end) and end == last + 1
  if @last_marks.is_empty() { return is_groups_last }

  (is_groups_last or last / group_words == start / group_words)
    and every address in start..last + 1 { @has_mark(address) == (address == last) }
}

spec fn PackedRegion.has_mark(self, address: Int) -> Bool {
  address >= 0
    and @last_marks.get(address / group_words) is some(marks)
    and has_bit(marks, address % group_words)
}

pub spec fn PackedRegion.is_unmarked_from(self, start: Int) -> Bool {
  every address in start..@words.size { not @has_mark(address) }
}

// Whether at most the index has changed.
pub spec fn PackedRegion.has_same_places(self, before: PackedRegion) -> Bool {
  @words == before.words
    and @address_bits == before.address_bits
    and @address_mask == before.address_mask
}
