// Laws about several calls, and about reading. This file is only here for its proofs, and users
// can't import it.
import ./listpool { ByteLimit, FrozenHandle, FrozenPool, Full, Handle, Pool }
import ./proofs/terms/sets

// The pool's other claims are about calls that return. Reading one of its own lists always does.
pub fn read_list(pool: Pool, list: Handle) -> (Size, Size) {
  proved require pool.owns(list)

  claim never panics
  claim terminates

  (pool.values(list).size, pool.capacity(list))
}

// So does reading a handle that came from the freeze.
pub fn read_frozen_list(frozen: FrozenPool, list: FrozenHandle, _values: [u32]) -> Size {
  proved require frozen.holds(list, _values)

  claim never panics
  claim terminates

  frozen.values(list).size
}

// One turn adds or removes an entry at this position, or at the end if there's none. At a position,
// it may do that by replacing a range.
pub data Turn { at: Int?, value: u32, replaces_range: Bool }

// Adds and removes one entry by turns, starting with either, and counts the calls after which the
// entries that stay are somewhere else. If the pool refuses to add one, the next turn tries again.
pub fn moves_when_alternating(
  edit pool: Pool,
  edit list: Handle,
  removes_first: Bool,
  turns: [Turn],
) -> ProofOnly<Int> {
  proved require pool.owns(list) and not (removes_first and list.is_empty())

  claim result <= 1

  spec shorter = pool.entries(list).size - Int(removes_first)
  spec var moves = 0
  var has_extra = removes_first
  for turn in turns {
    invariant pool.owns(list) and pool.entries(list).size == shorter + Int(has_extra)
    invariant moves == 0 or (moves == 1 and shorter < pool.room_of(list) < 4 * shorter)

    spec block = pool.block_of(list)
    if turn.replaces_range and turn.at is some(at) {
      values: List<u32> = if has_extra { [] } else { [turn.value] }
      pool.replace_range(edit list, at, at + Int(has_extra), values) catch Full(_) { continue }
    } else if has_extra {
      if turn.at is some(at) { pool.remove(edit list, at) } else { pool.pop(edit list) }
    } else if turn.at is some(at) {
      pool.insert(edit list, at, turn.value) catch Full(_) { continue }
    } else {
      pool.append(edit list, turn.value) catch Full(_) { continue }
    }

    spec moves += Int(shorter > 0 and pool.block_of(list) != block)
    has_extra = not has_extra
  }

  proof_only(moves)
}

// The claims on a filter's result are for a test that changes nothing. This one keeps a record, and
// may answer differently for the same value.
pub fn asked_by_filter(edit pool: Pool, edit list: Handle, answers: [Bool]) -> List<u32> {
  spec had = (old pool).entries(old list)

  proved require pool.owns(list)

  claim result == had
  claim pool.has_changed_only(old pool, old list, list)

  var asked = List<u32>()
  pool.filter(edit list, value => {
    invariant asked.is_prefix_of((old pool).entries(old list))

    asked.push(value)
    answers[asked.size - 1]
  })

  asked
}

// The same, for a rewrite, even if it's refused.
pub fn asked_by_rewrite(edit pool: Pool, edit list: Handle, answers: [u32]) -> List<u32> {
  spec had = (old pool).entries(old list)

  proved require pool.owns(list)

  claim result == had
  claim pool.has_changed_only(old pool, old list, list)

  var asked = List<u32>()
  pool.rewrite(edit list, value => {
    invariant asked.is_prefix_of((old pool).entries(old list))

    asked.push(value)
    answers[asked.size - 1]
  }) catch Full(_) {}

  asked
}

// A filter's test is given by the values that pass it, and a rewrite's function by a table of the
// values that it changes. Any function of a u32 can be given in that way.
pub type Change =
  | append(u32)
  | extend(List<u32>)
  | insert(Size, u32)
  | set(Size, u32)
  | remove(Size)
  | pop
  | truncate(Size)
  | clear
  | filter(Set<u32>)
  | rewrite(Map<u32, u32>)
  | sort
  | drop_repeats
  | replace_range(Size, Size, List<u32>)
  | reserve(Int)

pub type SetCall = union | intersection | difference

// Lists are numbered in the order that they're made.
pub type Call =
  | list_of(List<u32>)
  | change(Size, Change)
  | split(Size, Size)
  | join(Size, Size)
  | combine(Size, SetCall, Size)

// Makes any calls on a new pool, and then freezes it. Before and after the freeze, each list reads
// as a plain list does that was given the calls that weren't refused, and those calls leave the
// region within max_bytes. So a program that only uses a pool's own handles always meets the
// conditions in the pool's claims.
pub fn agrees_with_plain_lists(max_bytes: ByteLimit, calls: [Call]) -> ProofOnly<Bool> {
  claim result

  var pool = Pool.new(max_bytes), lists = List<Handle>()
  spec var plain: List<List<u32>> = []
  for call in calls {
    // This is what each call needs, and what it leaves for the next.
    invariant are_tracked(pool, lists, plain) and pool.byte_limit() <= max_bytes

    make_call(edit pool, edit lists, call, proof_only(plain)) catch Full(_) { continue }
    spec plain = after_call(plain, call)
  }

  spec did_fit = pool.region_bytes() <= max_bytes
  spec did_agree = lists.size == plain.size
    and every i, list in lists { pool.values(list) == plain[i] }

  (frozen, handles) = pool.freeze(lists)
  proof_only(
    did_fit
      and did_agree
      and handles.size == plain.size
      and every i, list in handles { frozen.values(list) == plain[i] },
  )
}

// Reserves room in one list, and then makes any calls on any of the lists. Until that one gets
// shorter or outgrows the room that was reported, no call that would add to it within that room is
// refused, and only a further reservation in it can move it.
pub fn keeps_reserved_room(
  edit pool: Pool,
  edit lists: List<Handle>,
  at_first: ProofOnly<List<List<u32>>>,
  i: Size,
  more: Int,
  calls: [Call],
) -> ProofOnly<Bool> fails Full {
  proved require are_tracked(pool, lists, at_first) and i < lists.size

  claim if succeeds { result }

  spec before = pool
  spec were = lists
  room = pool.reserve(edit lists[i], more)
  prove every k, list in were {
    k == i or (pool.has_kept(before, list) and pool.are_apart(list, lists[i]))
  } by {
    listpool.others_are_kept(before, pool, were[i], lists[i], list)
  }

  spec var plain: List<List<u32>> = at_first
  spec longest = plain[i].size + room
  spec var is_promised = room > 0
  spec var is_kept = true
  for call in calls {
    invariant are_tracked(pool, lists, plain) and i < lists.size and is_kept
    invariant if is_promised { longest <= pool.room_of(lists[i]) }

    spec block = pool.block_of(lists[i])
    spec wanted = after_call(plain, call)[i].size
    make_call(edit pool, edit lists, call, proof_only(plain)) catch Full(_) {
      spec is_kept = is_kept and not (is_promised and plain[i].size < wanted <= longest)
      continue
    }

    spec is_promised = is_promised and plain[i].size <= wanted <= longest
    spec is_kept =
      is_kept and (not is_promised or reserves_in(call, i) or pool.block_of(lists[i]) == block)
    spec plain = after_call(plain, call)
  }

  proof_only(is_kept)
}

spec fn reserves_in(call: Call, i: Int) -> Bool { call is :change(k, :reserve(_)) and k == i }

// Whether a list that has a block still has it, if it's no shorter and still fits. Reserving may
// give it a larger one.
spec fn has_kept_room(
  before: Pool,
  after: Pool,
  was: Handle,
  now: Handle,
  is_reserving: Bool,
) -> Bool {
  room = before.room_of(was)
  if room == 0 or not (before.entries(was).size <= after.entries(now).size <= room) { return true }
  if is_reserving {
    after.room_of(now) >= room
  } else {
    after.block_of(now) == before.block_of(was)
  }
}

// Whether a list would get longer, and still fit in its block.
spec fn adds_within_room(pool: Pool, list: Handle, length: Int) -> Bool {
  pool.entries(list).size < length <= pool.room_of(list)
}

// A call that names a missing list or position panics, so it doesn't matter what these give for it.
spec fn after_call(plain: [List<u32>], call: Call) -> List<List<u32>> {
  match call {
    :list_of(values) => plain + [values]
    :change(i, change) if i < plain.size => plain.with_item_at(i, after_change(plain[i], change))
    :split(i, at) if i < plain.size and at <= plain[i].size => {
      plain.with_item_at(i, plain[i][..at]) + [plain[i][at..]]
    }
    :join(i, j) if i < plain.size and j < plain.size => {
      plain.with_item_at(i, plain[i] + plain[j]).with_item_at(j, [])
    }
    :combine(i, set_call, j) if i < plain.size and j < plain.size => {
      plain.with_item_at(i, after_set_call(plain[i], set_call, plain[j]))
    }
    else => plain
  }
}

spec fn after_change(values: [u32], change: Change) -> List<u32> {
  match change {
    :append(value) => values + [value]
    :extend(more) => values + more
    :insert(at, value) if at <= values.size => values[..at] + [value] + values[at..]
    :set(at, value) if at < values.size => values.with_item_at(at, value)
    :remove(at) if at < values.size => values.without(at)
    :pop if values.size > 0 => values[..values.size - 1]
    :truncate(size) if size < values.size => values[..size]
    :clear => []
    :filter(passing) => values.filter(value => passing.has(value))
    :rewrite(changed) => values.map(value => changed.get(value) else value)
    :sort => values.sorted()
    :drop_repeats => values.deduped()
    :replace_range(from, to, more) if from <= to <= values.size =>
      values[..from] + more + values[to..]
    :reserve(_) => values
    else => values
  }
}

spec fn after_set_call(values: [u32], call: SetCall, others: [u32]) -> List<u32> {
  match call {
    :union => sets.union(values, others)
    :intersection => values.filter(value => others.has(value))
    :difference => values.filter(value => not others.has(value))
  }
}

// Whether the pool has these lists, with these values, and no two of them share a block.
spec fn are_tracked(pool: Pool, lists: [Handle], plain: [List<u32>]) -> Bool {
  pool.owns(Handle.empty())
    and lists.size == plain.size
    and (every i, list in lists { pool.owns(list) and pool.entries(list) == plain[i] })
    and every i, list in lists {
      every j, other in lists { i == j or pool.are_apart(list, other) }
    }
}

fn make_call(
  edit pool: Pool,
  edit lists: List<Handle>,
  call: Call,
  plain: ProofOnly<List<List<u32>>>,
) fails Full {
  proved require are_tracked(pool, lists, plain)

  claim are_tracked(pool, lists, if succeeds { after_call(plain, call) } else { plain })
  claim pool.byte_limit() == (old pool).byte_limit()
  claim every k, was in old lists {
    has_kept_room(old pool, pool, was, lists[k], reserves_in(call, k))
  }

  claim if fails {
    every k, was in old lists {
      not adds_within_room(old pool, was, after_call(plain, call)[k].size)
    }
  }

  spec before = pool
  spec were = lists
  match call {
    :list_of(values) => {
      lists.push(pool.list_of(values))
      prove every list in were {
        pool.has_kept(before, list) and pool.are_apart(list, lists[were.size])
      } by {
        listpool.others_are_kept(before, pool, Handle.empty(), lists[were.size], list)
      }
    }
    :change(i, change) => {
      make_change(edit pool, edit lists[i], change)
      prove every k, list in were {
        k == i or (pool.has_kept(before, list) and pool.are_apart(list, lists[i]))
      } by {
        listpool.others_are_kept(before, pool, were[i], lists[i], list)
      }
    }
    :split(i, at) => {
      tail = pool.split(edit lists[i], at)
      prove every k, list in were {
        k == i
          or (pool.has_kept(before, list)
            and pool.are_apart(list, lists[i])
            and pool.are_apart(list, tail))
      } by {
        listpool.thirds_are_kept(before, pool, were[i], Handle.empty(), lists[i], tail, list)
      }

      lists.push(tail)
    }
    :join(i, j) => {
      lists.edit_two(i, j, (edit list, edit other) => pool.join(edit list, edit other))
      prove every k, list in were {
        k == i or k == j or (pool.has_kept(before, list) and pool.are_apart(list, lists[i]))
      } by {
        listpool.thirds_are_kept(before, pool, were[i], were[j], lists[i], lists[j], list)
      }
    }
    :combine(i, set_call, j) => {
      lists.edit_two(
        i,
        j,
        (edit list, edit other) => make_set_call(edit pool, edit list, set_call, other),
      )
      prove every k, list in were {
        k == i or (pool.has_kept(before, list) and pool.are_apart(list, lists[i]))
      } by {
        listpool.others_are_kept(before, pool, were[i], lists[i], list)
      }
    }
  }
}

fn make_change(edit pool: Pool, edit list: Handle, change: Change) fails Full {
  proved require pool.owns(list)

  claim if succeeds {
    pool.entries(list) == after_change((old pool).entries(old list), change)
      and pool.has_changed_only(old pool, old list, list)
  } else {
    identical(list, old list) and pool.is_unchanged(old pool)
  }

  claim has_kept_room(old pool, pool, old list, list, change is :reserve(_))
  claim if fails {
    not adds_within_room(
      old pool,
      old list,
      after_change((old pool).entries(old list), change).size,
    )
  }

  match change {
    :append(value) => pool.append(edit list, value)
    :extend(values) => pool.extend(edit list, values)
    :insert(at, value) => pool.insert(edit list, at, value)
    :set(at, value) => pool.set(edit list, at, value)
    :remove(at) => _ = pool.remove(edit list, at)
    :pop => _ = pool.pop(edit list)
    :truncate(size) => pool.truncate(edit list, size)
    :clear => pool.clear(edit list)
    :filter(passing) => _ = pool.filter(edit list, value => passing.has(value))
    :rewrite(changed) => pool.rewrite(edit list, value => changed.get(value) else value)
    :sort => pool.sort(edit list)
    :drop_repeats => _ = pool.drop_repeats(edit list)
    :replace_range(from, to, values) => pool.replace_range(edit list, from, to, values)
    :reserve(more) => _ = pool.reserve(edit list, more)
  }
}

fn make_set_call(edit pool: Pool, edit list: Handle, call: SetCall, other: Handle) fails Full {
  proved require pool.owns_two(list, other)

  claim if succeeds {
    pool.entries(list)
        == after_set_call((old pool).entries(old list), call, (old pool).entries(other))
      and pool.has_changed_only(old pool, old list, list)
  } else {
    identical(list, old list) and pool.is_unchanged(old pool)
  }

  claim has_kept_room(old pool, pool, old list, list, false)
  claim if fails {
    not adds_within_room(
      old pool,
      old list,
      after_set_call((old pool).entries(old list), call, (old pool).entries(other)).size,
    )
  }

  match call {
    :union => _ = pool.union(edit list, other)
    :intersection => _ = pool.intersection(edit list, other)
    :difference => _ = pool.difference(edit list, other)
  }
}
