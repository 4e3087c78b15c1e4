// The three passes of a freeze. Lists of all kinds are mixed at random, so they don't branch on the
// kind. They treat a list that has no block as having no entries at address 0.
part of listpool

// The lists that one core takes at a time.
const batch_size = 1 << 15

// How many lists ahead a block is asked for, so that it has come by the time that it's copied.
const prefetch_distance = 24

// A list of up to this many entries is copied in one step.
const row_words = 8

// The address of the list's last entry, or 0 if it has no block.
fn Handle.last_or_zero(self) -> u32 { @word.possible_address() & all_ones_if(@word.is_stored()) }

// Returns 0 if the list has no block. It doesn't read the region's words.
inline fn Pool.length_in_block(self, list: Handle) -> Int {
  last = list.last_or_zero()
  if @region.short_mask_at(last) is some(mask) and mask != region.large_mask {
    (Int(last & mask) + 1) & all_ones_if(list.word.is_stored())
  } else {
    (@span_of(list) else return 0).length()
  }
}

// Moves each single small value from its block to its handle, and counts the entries left in
// blocks.
fn Pool.take_in_singles(self, edit lists: [Handle]) -> Int {
  if @region.words.is_empty() { return lists.sum(list => @length_in_block(list)) }

  var total = 0
  for edit list in lists {
    length = @length_in_block(list)
    value = @region.words[list.last_or_zero() & all_ones_if(length == 1)]
    list.word = list.word.holding_if(length == 1, value)
    total += length & all_ones_if(list.word.is_stored())
  }

  total
}

// Copies the entries that are in blocks end to end.
fn Pool.gather(self, lists: [Handle], edit packed: [u32]) {
  words = @region.words[..]
  var at = 0
  for i, list in lists {
    if lists.get(i + prefetch_distance) is some(later) { words.prefetch(later.last_or_zero()) }

    length = @length_in_block(list)
    start = Int(list.last_or_zero()) + Int(length > 0) - length
    if length <= row_words and start + row_words <= words.size and at + row_words <= packed.size {
      // The lists that follow overwrite the excess.
      packed[at..at + row_words].copy_from(words[start..start + row_words])
    } else {
      packed[at..at + length].copy_from(words[start..start + length])
    }

    at += length
  }
}

// Makes the new handles of lists that were packed from `first` on. It returns the start and the
// length of each one that's still to be marked in the index, which the cores can't share.
fn Pool.fill_handles(
  self,
  lists: [Handle],
  packed: PackedRegion,
  first: Int,
  edit handles: [FrozenHandle],
) -> List<(u32, u32)> {
  var start = first, long_lists = List<(u32, u32)>()
  for i, list in lists {
    length = @length_in_block(list)
    if packed.is_long(length) { long_lists.push((u32(start), u32(length))) }
    stored = Word.of(:stored(packed.place_of(start, length)))
    handles[i] = FrozenHandle { word: list.word.replaced_if(length > 0, stored) }
    start += length
  }

  long_lists
}
