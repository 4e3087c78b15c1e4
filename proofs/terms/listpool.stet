// The terms in which a pool's claims are stated. None of this is compiled.
part of listpool

// Whether the list is one of this pool's, and no other pool's handle has damaged the pool. Every
// promise about a list depends on this, and every call keeps it true.
pub spec fn Pool.owns(self, list: Handle) -> Bool {
  @region.is_sound() and (list.word.content() is not :stored(_) or @block_of(list) is not none)
}

// What's left of that once a freeze has dropped the region's words.
spec fn Pool.can_locate(self, list: Handle) -> Bool {
  @region.has_sound_tables()
    and if list.word.content() is :stored(last) {
      @region.lent_at(last) is some(block) and block.has(last)
    } else {
      true
    }
}

// The pool's max_bytes, rounded down to whole words. No call changes it.
pub spec fn Pool.byte_limit(self) -> Int { 4 * @region.word_limit }

// Whether two lists don't share a block.
pub spec fn Pool.are_apart(self, list: Handle, other: Handle) -> Bool {
  @block_of(list) is none or @block_of(list) != @block_of(other)
}

// Whether these are two of this pool's lists, and not the same one twice.
pub spec fn Pool.owns_two(self, list: Handle, other: Handle) -> Bool {
  @owns(list) and @owns(other) and @are_apart(list, other)
}

// A list's values in order, which is what `values` returns.
pub spec fn Pool.entries(self, list: Handle) -> [u32] {
  match list.word.content() {
    :empty => []
    :single(value) => [value]
    :stored(last) => {
      block = @block_of(list) else return []
      @region.words[block.start..last + 1]
    }
  }
}

// The block in use that a handle points into.
internal spec fn Pool.block_of(self, list: Handle) -> Block? {
  :stored(last) = list.word.content() else return none
  block = try @region.lent_at(last)
  if block.has(last) and @region.has_lent(block) { block } else { none }
}

pub spec fn Pool.room_of(self, list: Handle) -> Int {
  if @block_of(list) is some(block) { block.capacity() } else { 0 }
}

// Whether `now` has taken the place of `was`. No other block was written to, taken or freed.
pub spec fn Pool.has_changed_only(self, before: Pool, was: Handle, now: Handle) -> Bool {
  @owns(now) and @region.has_swapped(before.region, before.block_of(was), @block_of(now))
}

// The same, for a call that changes two lists. Afterward they don't share a block either.
pub spec fn Pool.has_changed_two(
  self,
  before: Pool,
  was: Handle,
  other_was: Handle,
  now: Handle,
  other_now: Handle,
) -> Bool {
  @owns(now)
    and @owns(other_now)
    and @are_apart(now, other_now)
    and @region.word_limit == before.region.word_limit
    and every address: Int {
      block = @third_at(address, now, other_now)
      block == before.third_at(address, was, other_was)
        and (block is none or @region.words.get(address) == before.region.words.get(address))
    }
}

// The block in use that has this address, unless it belongs to one of these lists.
spec fn Pool.third_at(self, address: Int, first: Handle, second: Handle) -> Block? {
  block = @region.other_at(address, @block_of(first))
  if block == @block_of(second) { none } else { block }
}

// Whether the list still has the values and the block that it had.
pub spec fn Pool.has_kept(self, before: Pool, list: Handle) -> Bool {
  @owns(list)
    and @entries(list) == before.entries(list)
    and @block_of(list) == before.block_of(list)
}

// Whether every list is just as it was.
pub spec fn Pool.is_unchanged(self, before: Pool) -> Bool {
  @region.is_sound() and @region.is_like(before.region)
}

// Whether a list of this length may be refused a block, since one that's twice as long, or a page,
// would take the region past its limit.
pub spec fn Pool.is_too_full_for(self, length: Int) -> Bool { @region.lacks_room(2 * length) }

// The rule for a list that's no shorter than it was. It only moves if it doesn't fit, and then to
// the smallest block that holds it.
pub spec fn Pool.has_grown(self, before: Pool, was: Handle, now: Handle) -> Bool {
  values = @entries(now)
  if values.size <= before.room_of(was) { return @block_of(now) == before.block_of(was) }
  if fits_in_handle(values) { return @block_of(now) is none }
  values.size <= @room_of(now) < max(2 * values.size, 3)
}

// The rule for a list that has been cut down. It only moves once its block is down to a quarter
// full, and then to the smallest one with room for another entry, if the pool has room for that.
pub spec fn Pool.has_shrunk(self, before: Pool, was: Handle, now: Handle) -> Bool {
  length = @entries(now).size
  has_stayed = @block_of(now) == before.block_of(was)
  if length == 0 { return @block_of(now) is none }
  if before.room_of(was) < 4 * length { return has_stayed }
  length < @room_of(now) <= 2 * length or (has_stayed and @is_too_full_for(length))
}

spec fn fits_in_handle(values: [u32]) -> Bool {
  values.size == 0 or (values.size == 1 and values[0] < 1 << 31)
}

// What a call that lengthens a list to these values promises, if it succeeds.
pub spec fn Pool.has_grown_to(self, before: Pool, was: Handle, now: Handle, values: [u32]) -> Bool {
  @entries(now) == values and @has_changed_only(before, was, now) and @has_grown(before, was, now)
}

// What a call that cuts a list down to these values promises.
pub spec fn Pool.has_shrunk_to(
  self,
  before: Pool,
  was: Handle,
  now: Handle,
  values: [u32],
) -> Bool {
  @entries(now) == values and @has_changed_only(before, was, now) and @has_shrunk(before, was, now)
}

// What a call on a whole list promises, if it succeeds. Only the result decides the list's block.
pub spec fn Pool.has_become(self, before: Pool, was: Handle, now: Handle, values: [u32]) -> Bool {
  if values.size < before.entries(was).size {
    @has_shrunk_to(before, was, now, values)
  } else {
    @has_grown_to(before, was, now, values)
  }
}

// What a call on two sets promises, if it succeeds. It only returns if both are sets, and it
// reports a change just when the entries changed. If they didn't, the list is where it was.
pub spec fn Pool.has_combined(
  self,
  before: Pool,
  was: Handle,
  now: Handle,
  other: Handle,
  values: [u32],
  reports_change: Bool,
) -> Bool {
  @has_become(before, was, now, values)
    and sets.is_set(before.entries(was))
    and sets.is_set(before.entries(other))
    and sets.is_set(values)
    and reports_change == (values != before.entries(was))
    and (reports_change or identical(now, was))
}

// What a call that would have given a list these values promises, if it fails. Nothing has changed,
// and the values needed a new block that the pool may have no room for.
pub spec fn Pool.has_refused(self, before: Pool, was: Handle, now: Handle, values: [u32]) -> Bool {
  not fits_in_handle(values) and @has_refused_block(before, was, now, values.size)
}

spec fn Pool.has_refused_block(self, before: Pool, was: Handle, now: Handle, length: Int) -> Bool {
  identical(now, was)
    and @is_unchanged(before)
    and length > before.room_of(was)
    and before.is_too_full_for(length)
}

// Whether a frozen handle leads to these values, which is what `values` then returns.
pub spec fn FrozenPool.holds(self, list: FrozenHandle, values: [u32]) -> Bool {
  match list.word.content() {
    :empty => values.is_empty()
    :single(value) => values == [value]
    :stored(place) => {
      start = @region.start_in(place)
      0 < values.size <= @region.words.size - start
        and @region.is_place_of(place, start, values.size)
        and @region.finds_end(start, values.size)
        and @region.words[start..start + values.size] == values
    }
  }
}

// What a frozen region has of a list with these values.
spec fn unless_small(values: [u32]) -> [u32] {
  if fits_in_handle(values) { [] } else { values }
}
