// The freeze, and the read-only pool that it makes.
//
// It divides the lists into batches, and makes four passes over those:
// 1. `measure_batches` moves single small values to their handles, and counts the other entries.
// 2. `pack_batches` copies those entries end to end.
// 3. `make_handles` makes the new handles, and collects the lists that are too long for one.
// 4. `mark_batches` records where those end. The cores share the other passes, but not this one.
//
// Batch k is always `lists[bounds[k]..bounds[k + 1]]`, and its entries are packed from `starts[k]`
// up to `starts[k + 1]`.
//
// Lists of all kinds are mixed at random, so the passes don't branch on the kind. They treat a list
// that has no block as having no entries at address 0.
part of listpool

// Stands for one list in the FrozenPool that it came with. Nothing changes there, so it's a plain
// value that can be copied.
pub type FrozenHandle { word: Word }

pub type FrozenPool { region: PackedRegion }

// Ends the pool, and packs these lists end to end in a read-only one. It returns their new handles
// in the same order. Pass every list that you still need, since the others go with the old pool.
pub fn Pool.freeze(take self, take lists: List<Handle>) -> (FrozenPool, List<FrozenHandle>) {
  spec pool = old self
  spec is_fair = pool.owns_all(old lists)

  claim result.1.size == (old lists).size
  claim if is_fair {
    every i, list in old lists { result.0.holds(result.1[i], pool.entries(list)) }
  }

  claim if is_fair {
    result.0.region.words == (old lists).flat_map(list => unless_small(pool.entries(list)))
  }

  bounds = List.filled_by(lists.size.ceil_div(batch_size) + 1, k => min(k * batch_size, lists.size))
  starts = @measure_batches(edit lists, bounds)
  words = @pack_batches(lists, bounds, starts)
  proof if is_fair { packing_is_tight(pool, lists, old lists) }

  // The blocks' sizes are all that's needed now, so the new handles can have this memory.
  @region.words = []

  var packed = PackedRegion.new(words)
  proof if is_fair { starts_are_inside(pool, lists, starts) }
  (handles, long_lists) = @make_handles(lists, bounds, starts, packed)
  spec unmarked = packed
  mark_batches(edit packed, long_lists, proof_only(starts))
  frozen = FrozenPool { region: packed }
  proof if is_fair {
    handles_are_right(pool, lists, starts, handles, long_lists, unmarked, frozen)
  }

  (frozen, handles)
}

// Lends a list's entries in order, without copying them.
pub inline fn FrozenPool.values(self, list: FrozenHandle) -> [u32] {
  claim every values: List<u32> {
    if @holds(list, values) { result == values }
  }

  place = list.word.address() else return list.word.own_values()
  @region.list_at(place)
}

// The size of the region, which is four bytes for each entry that isn't in a handle.
pub fn FrozenPool.region_bytes(self) -> Size { @region.words.size * region.word_bytes }

// The lists that one core takes at a time.
const batch_size = 1 << 15

// How many lists ahead a block is asked for, so that it has come by the time that it's copied.
const prefetch_distance = 24

// A list of up to this many entries is copied in one step.
const step_words = 8

// Where a list was packed, if it's too long for its frozen handle to hold its length.
data LongList { start: u32, length: u32 }

// Returns where each batch's entries will start, and then where the last one's will end.
fn Pool.measure_batches(self, edit lists: [Handle], bounds: [Int]) -> List<Int> {
  spec is_fair = @owns_all(old lists)

  proved require are_bounds(bounds, lists.size)

  claim result.size == bounds.size
  claim if is_fair {
    @are_taken_in(lists, old lists) and are_starts(result, @region.loans, lists)
  }

  sizes = parallel.map_parts(edit lists, bounds, (_, edit batch) => @take_in_singles(edit batch))
  prove if is_fair { @are_taken_in(lists, old lists) }
  prove if is_fair {
    every k, size in sizes {
      size == total_size(@region.loans, lists[bounds[k]..bounds[k + 1]])
    }
  }

  var starts: List<Int> = [0]
  for k, size in sizes {
    invariant starts.size == k + 1

    starts.push(starts[k] + size)
  }

  starts
}

// Returns the entries that are in blocks, end to end.
fn Pool.pack_batches(self, lists: [Handle], bounds: [Int], starts: [Int]) -> List<u32> {
  spec is_fair = @owns_all(lists) and are_starts(starts, @region.loans, lists)

  proved require are_bounds(bounds, lists.size)

  claim if is_fair { result == @end_to_end(lists) }

  var words = List.filled(starts[starts.size - 1], u32(0))
  parallel.parts(edit words, starts, (k, edit part) => {
    invariant if is_fair and k < starts.size {
      words[..starts[k]] == @end_to_end(lists[..bounds[k]])
    }

    proof if is_fair { packing_splits(self, lists, bounds[k], bounds[k + 1]) }
    @gather(lists[bounds[k]..bounds[k + 1]], edit part)
  })

  words
}

// Returns the lists' new handles, and each batch's long lists.
fn Pool.make_handles(
  self,
  lists: [Handle],
  bounds: [Int],
  starts: [Int],
  packed: PackedRegion,
) -> (List<FrozenHandle>, List<List<LongList>>) {
  spec loans = @region.loans
  spec is_fair = (every list in lists { @can_locate(list) })
    and are_starts(starts, loans, lists)
    and total_size(loans, lists) <= packed.words.size

  proved require are_bounds(bounds, lists.size)

  claim result.0.size == lists.size and result.1.size == bounds.size - 1
  claim if is_fair {
    are_batches_replaced(loans, lists, starts, result.0, result.1, packed)
  }

  // This word is all zeros, so the memory isn't touched until it's filled in.
  var handles = List.filled(lists.size, FrozenHandle { word: Word.of(:single(0)) })
  long_lists = parallel.map_parts(edit handles, bounds, (k, edit batch) => {
    proof total_splits(loans, lists, bounds[k], bounds[k + 1])
    @fill_handles(lists[bounds[k]..bounds[k + 1]], packed, starts[k], edit batch)
  })

  (handles, long_lists)
}

// Records in the index where each batch's long lists end. Only the proof needs `starts`, to see
// that they're marked in the order that they lie, as `mark` asks.
fn mark_batches(
  edit packed: PackedRegion,
  batches: [List<LongList>],
  starts: ProofOnly<List<Int>>,
) {
  spec is_fair = (old packed).is_unmarked_from(0)
    and starts.size == batches.size + 1
    and (every start in starts { 0 <= start <= (old packed).words.size })
    and every k, batch in batches { are_in_order(batch, starts[k], starts[k + 1]) }

  claim packed.has_same_places(old packed)
  claim if is_fair {
    every batch in batches { are_marked(batch, packed, packed.words.size) }
  }

  for k, batch in batches {
    // The earlier batches' long lists can be found, and nothing after them is marked yet.
    invariant if is_fair {
      packed.is_unmarked_from(starts[k])
        and every j in 0..k { are_marked(batches[j], packed, starts[k]) }
    }

    spec var end = starts.get(k) else 0
    for done, list in batch {
      invariant if is_fair {
        end == (if done == 0 { starts[k] } else { batch[done - 1].end() })
          and starts[k] <= end <= starts[k + 1]
      }

      invariant if is_fair {
        packed.is_unmarked_from(end) and are_marked(batch[..done], packed, end)
      }

      invariant if is_fair {
        every j in 0..k { are_marked(batches[j], packed, starts[k]) }
      }

      packed.mark(list.start, list.length)
      spec end = list.end()
    }
  }
}

// The address of the list's last entry, or 0 if it has no block.
fn Handle.last_or_zero(self) -> u32 { @word.possible_address() & all_ones_if(@word.is_stored()) }

// Returns 0 if the list has no block. It doesn't read the region's words.
inline fn Pool.length_in_block(self, list: Handle) -> Int {
  claim if @can_locate(list) { result == packed_size(@region.loans, list) }

  last = list.last_or_zero()
  if @region.short_mask_at(last) is some(mask) and mask != region.large_mask {
    (Int(last & mask) + 1) & all_ones_if(list.word.is_stored())
  } else {
    (@span_of(list) else return 0).length()
  }
}

// Moves each single small value from its block to its handle, and counts the entries left in
// blocks.
fn Pool.take_in_singles(self, edit lists: [Handle]) -> Int {
  spec is_fair = @owns_all(old lists)

  claim if is_fair {
    @are_taken_in(lists, old lists) and result == total_size(@region.loans, lists)
  }

  // The loop reads address 0 for any list that isn't a single in a block, and an empty region has
  // no such address. None of its lists has a block, so this sum is 0, or panics at another pool's.
  if @region.words.is_empty() { return lists.sum(list => @length_in_block(list)) }

  var total = 0
  for done, edit list in lists {
    invariant identical(lists[done..], (old lists)[done..])
    invariant if is_fair { @are_taken_in(lists[..done], (old lists)[..done]) }
    invariant if is_fair { total == total_size(@region.loans, lists[..done]) }

    spec before = lists
    length = @length_in_block(list)
    value = @region.words[list.last_or_zero() & all_ones_if(length == 1)]
    list.word = list.word.holding_if(length == 1, value)
    total += length & all_ones_if(list.word.is_stored())
    prove identical(lists[..done + 1], before[..done] + [list])

    // This list is taken in, and counted if it's still in a block. Saying so saves a long search.
    prove if is_fair { @is_taken_in(list, (old lists)[done]) }
    prove if is_fair {
      length & all_ones_if(list.word.is_stored()) == packed_size(@region.loans, list)
    } by {
      prove packed_size(@region.loans, list) == if list.word.is_stored() { length } else { 0 }
      masking_chooses(length, all_ones_if(list.word.is_stored()))
    }
  }

  total
}

// Copies the entries that are in blocks end to end.
fn Pool.gather(self, lists: [Handle], edit packed: [u32]) {
  spec is_fair = @owns_all(lists) and (old packed).size == total_size(@region.loans, lists)

  claim if is_fair { packed == @end_to_end(lists) }

  words = @region.words[..]
  var at = 0
  for i, list in lists {
    invariant if is_fair {
      at == total_size(@region.loans, lists[..i]) and packed[..at] == @end_to_end(lists[..i])
    }

    if lists.get(i + prefetch_distance) is some(later) { words.prefetch(later.last_or_zero()) }

    length = @length_in_block(list)
    start = Int(list.last_or_zero()) + Int(length > 0) - length
    if length <= step_words
        and start + step_words <= words.size
        and at + step_words <= packed.size {
      // The lists that follow overwrite the excess.
      packed[at..at + step_words].copy_from(words[start..start + step_words])
    } else {
      packed[at..at + length].copy_from(words[start..start + length])
    }

    at += length
  }
}

// Makes the new handles of lists that were packed from `first` on. It returns the long ones, which
// are still to be marked in the index, since the cores can't share that.
fn Pool.fill_handles(
  self,
  lists: [Handle],
  packed: PackedRegion,
  first: Int,
  edit handles: [FrozenHandle],
) -> List<LongList> {
  spec loans = @region.loans
  spec is_fair = (every list in lists { @can_locate(list) })
    and 0 <= first
    and first + total_size(loans, lists) <= packed.words.size

  claim if is_fair {
    are_in_order(result, first, first + total_size(loans, lists))
  }

  claim if is_fair { are_replaced(loans, lists, handles, first, packed, result) }

  var start = first, long_lists = List<LongList>()
  for i, list in lists {
    invariant if is_fair {
      start == first + total_size(loans, lists[..i]) and are_in_order(long_lists, first, start)
    }

    invariant if is_fair {
      every j in 0..i {
        is_replaced(
          lists[j],
          handles.get(j),
          first + total_size(loans, lists[..j]),
          packed_size(loans, lists[j]),
          packed,
          long_lists,
        )
      }
    }

    length = @length_in_block(list)
    if packed.is_long(length) {
      long_lists.push(LongList { start: u32(start), length: u32(length) })
    }

    stored = Word.of(:stored(packed.place_of(start, length)))
    handles[i] = FrozenHandle { word: list.word.replaced_if(length > 0, stored) }
    start += length
  }

  long_lists
}
