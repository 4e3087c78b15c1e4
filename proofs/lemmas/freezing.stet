// Terms and lemmas for the claims on the passes of a freeze.
part of listpool

// The number of entries that a list has in its block.
spec fn packed_size(loans: Loans, list: Handle) -> Int {
  claim result >= 0

  :stored(last) = list.word.content() else return 0
  block = loans.at(last) else return 0
  max(last + 1 - block.start, 0)
}

spec fn total_size(loans: Loans, lists: [Handle]) -> Int {
  lists.sum(list => packed_size(loans, list))
}

spec fn Pool.entries_in_block(self, list: Handle) -> [u32] {
  if list.word.content() is :stored(_) { @entries(list) } else { [] }
}

spec fn Pool.end_to_end(self, lists: [Handle]) -> [u32] {
  lists.flat_map(list => @entries_in_block(list))
}

spec fn Pool.owns_all(self, lists: [Handle]) -> Bool {
  every list in lists { @owns(list) }
}

// Whether the lists have the values that they had, in their handles wherever those fit.
spec fn Pool.are_taken_in(self, lists: [Handle], originals: [Handle]) -> Bool {
  lists.size == originals.size and every i, list in lists { @is_taken_in(list, originals[i]) }
}

spec fn Pool.is_taken_in(self, list: Handle, original: Handle) -> Bool {
  @owns(list)
    and @entries(list) == @entries(original)
    and (list.word.content() is :stored(_)) != fits_in_handle(@entries(list))
}

// The position of a batch's first list.
spec fn batch_start(k: Int, count: Int) -> Int { max(min(k * batch_size, count), 0) }

spec fn are_bounds(bounds: [Int], count: Int) -> Bool {
  bounds.size == count.ceil_div(batch_size) + 1
    and every k, bound in bounds { bound == batch_start(k, count) }
}

// Whether each start is the number of entries in the batches before it.
spec fn are_starts(starts: [Int], loans: Loans, lists: [Handle]) -> Bool {
  starts.size == lists.size.ceil_div(batch_size) + 1 and every k, start in starts {
    start == total_size(loans, lists[..batch_start(k, lists.size)])
  }
}

spec fn LongList.end(self) -> Int { Int(@start) + @length }

// Whether these lists lie one after another, from `first` up to `end`.
spec fn are_in_order(long_lists: [LongList], first: Int, end: Int) -> Bool {
  first <= end and every j, list in long_lists {
    first <= list.start
      and list.end() <= end
      and every i in 0..j { long_lists[i].end() <= list.start }
  }
}

spec fn are_batches_replaced(
  loans: Loans,
  lists: [Handle],
  starts: [Int],
  handles: [FrozenHandle],
  long_lists: [List<LongList>],
  packed: PackedRegion,
) -> Bool {
  handles.size == lists.size
    and starts.size == long_lists.size + 1
    and every k, batch in long_lists {
      (from, to) = (batch_start(k, lists.size), batch_start(k + 1, lists.size))
      are_in_order(batch, starts[k], starts[k + 1])
        and are_replaced(loans, lists[from..to], handles[from..to], starts[k], packed, batch)
    }
}

spec fn are_replaced(
  loans: Loans,
  lists: [Handle],
  handles: [FrozenHandle],
  first: Int,
  packed: PackedRegion,
  long_lists: [LongList],
) -> Bool {
  every i, list in lists {
    is_replaced(
      list,
      handles.get(i),
      first + total_size(loans, lists[..i]),
      packed_size(loans, list),
      packed,
      long_lists,
    )
  }
}

// Whether the ends of these lists can be found, and none is past `end`.
spec fn are_marked(long_lists: [LongList], packed: PackedRegion, end: Int) -> Bool {
  every list in long_lists {
    list.end() <= end and packed.finds_end(list.start, list.length)
  }
}

// Whether the handle leads to where its list was packed, once the long lists have been marked.
spec fn is_replaced(
  list: Handle,
  handle: FrozenHandle?,
  start: Int,
  length: Int,
  packed: PackedRegion,
  long_lists: [LongList],
) -> Bool {
  word = (handle else FrozenHandle { word: Word.of(:empty) }).word
  if handle is none { return false }
  if length == 0 { return word == list.word }

  word.content() is :stored(place)
    and packed.is_place_of(place, start, length)
    and (not packed.is_too_long(length)
      or any long in long_lists { long.start == start and long.length == length })
}

proof fn total_splits(loans: Loans, lists: [Handle], from: Int, to: Int) {
  require 0 <= from <= to <= lists.size

  claim total_size(loans, lists[..to])
    == total_size(loans, lists[..from]) + total_size(loans, lists[from..to])
  claim 0
    <= total_size(loans, lists[..from])
    <= total_size(loans, lists[..to])
    <= total_size(loans, lists)
}

proof fn packing_has_size(pool: Pool, lists: [Handle]) {
  require pool.owns_all(lists)

  claim pool.end_to_end(lists).size == total_size(pool.region.loans, lists)

  if not lists.is_empty() { packing_has_size(pool, lists[..lists.size - 1]) }
}

// The lists in a range are packed right after those before it.
proof fn packing_splits(pool: Pool, lists: [Handle], from: Int, to: Int) {
  spec start = total_size(pool.region.loans, lists[..from])
  spec end = total_size(pool.region.loans, lists[..to])

  require 0 <= from <= to <= lists.size, pool.owns_all(lists)

  claim end == start + total_size(pool.region.loans, lists[from..to])
  claim 0 <= start <= end <= total_size(pool.region.loans, lists) == pool.end_to_end(lists).size
  claim pool.end_to_end(lists[..to])
    == pool.end_to_end(lists[..from]) + pool.end_to_end(lists[from..to])
  claim pool.end_to_end(lists)[start..end] == pool.end_to_end(lists[from..to])

  packing_has_size(pool, lists[..from])
  packing_has_size(pool, lists[..to])
  prove lists[..to] == lists[..from] + lists[from..to]
  prove lists == lists[..to] + lists[to..]
}

proof fn starts_are_inside(pool: Pool, lists: [Handle], starts: [Int]) {
  require pool.owns_all(lists), are_starts(starts, pool.region.loans, lists)

  claim total_size(pool.region.loans, lists) == pool.end_to_end(lists).size
  claim every start in starts { 0 <= start <= total_size(pool.region.loans, lists) }

  packing_has_size(pool, lists)
}

// Once the small values are in their handles, just the other lists' entries are packed.
proof fn packing_is_tight(pool: Pool, lists: [Handle], originals: [Handle]) {
  require pool.are_taken_in(lists, originals)

  claim pool.end_to_end(lists) == originals.flat_map(list => unless_small(pool.entries(list)))

  if not lists.is_empty() {
    last = lists.size - 1
    packing_is_tight(pool, lists[..last], originals[..last])
  }
}

// One new handle leads to its list, once its batch's long lists have been marked.
proof fn handle_is_right(
  pool: Pool,
  lists: [Handle],
  i: Int,
  handle: FrozenHandle,
  unmarked: PackedRegion,
  frozen: FrozenPool,
  long_lists: [LongList],
) {
  spec loans = pool.region.loans

  require 0 <= i < lists.size, pool.owns_all(lists), unmarked.words == pool.end_to_end(lists)
  require is_replaced(
    lists[i],
    handle,
    total_size(loans, lists[..i]),
    packed_size(loans, lists[i]),
    unmarked,
    long_lists,
  )
  require frozen.region.has_same_places(unmarked),
    are_marked(long_lists, frozen.region, unmarked.words.size)

  claim frozen.holds(handle, pool.entries(lists[i]))

  packing_splits(pool, lists, i, i + 1)
  prove identical(lists[i..i + 1], [lists[i]])
  prove pool.end_to_end(lists[i..i + 1]) == pool.entries_in_block(lists[i])
  prove total_size(loans, lists[i..i + 1]) == packed_size(loans, lists[i])
}

proof fn handles_are_right(
  pool: Pool,
  lists: [Handle],
  starts: [Int],
  handles: [FrozenHandle],
  long_lists: [List<LongList>],
  unmarked: PackedRegion,
  frozen: FrozenPool,
) {
  spec loans = pool.region.loans

  require pool.owns_all(lists),
    are_starts(starts, loans, lists),
    unmarked.words == pool.end_to_end(lists)
  require are_batches_replaced(loans, lists, starts, handles, long_lists, unmarked)
  require frozen.region.has_same_places(unmarked)
  require every batch in long_lists { are_marked(batch, frozen.region, unmarked.words.size) }

  claim every i, list in lists { frozen.holds(handles[i], pool.entries(list)) }

  prove every i in 0..lists.size { frozen.holds(handles[i], pool.entries(lists[i])) } by {
    k = i / batch_size
    (from, to) = (batch_start(k, lists.size), batch_start(k + 1, lists.size))
    (batch, replacements) = (lists[from..to], handles[from..to])
    prove are_replaced(loans, batch, replacements, starts[k], unmarked, long_lists[k])
    handle_is_right(pool, lists, i, handles[i], unmarked, frozen, long_lists[k])
  }
}

// A mask of all ones keeps a length, and one of all zeros drops it.
proof fn masking_chooses(length: Int, mask: u32) {
  require 0 <= length < 1 << 32

  claim if mask == 0xffff_ffff { length & mask == length }
  claim if mask == 0 { length & mask == 0 }
}
