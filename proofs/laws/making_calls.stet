// Makes the model's calls on a real pool. The laws on any calls and on reserved room both rest on
// what's claimed here of one call.
part of proved

// Whether the pool has these lists, with these values, and no two of them share a block.
spec fn are_tracked(pool: Pool, lists: [Handle], plain: [List<u32>]) -> Bool {
  pool.owns(Handle.empty())
    and lists.size == plain.size
    and (every i, list in lists { pool.owns(list) and pool.entries(list) == plain[i] })
    and every i, list in lists {
      every j, other in lists { i == j or pool.are_apart(list, other) }
    }
}

// A call that changes one list keeps each of these that didn't share its block.
proof fn all_others_are_kept(before: Pool, after: Pool, was: Handle, now: Handle, lists: [Handle]) {
  require after.has_changed_only(before, was, now), every list in lists { before.owns(list) }

  claim every list in lists {
    if before.are_apart(list, was) { after.has_kept(before, list) and after.are_apart(list, now) }
  } by {
    listpool.others_are_kept(before, after, was, now, list)
  }
}

// So does a call that changes two.
proof fn all_thirds_are_kept(
  before: Pool,
  after: Pool,
  was: Handle,
  other_was: Handle,
  now: Handle,
  other_now: Handle,
  lists: [Handle],
) {
  require after.has_changed_two(before, was, other_was, now, other_now)
  require every list in lists { before.owns(list) }

  claim every list in lists {
    if before.are_apart(list, was) and before.are_apart(list, other_was) {
      after.has_kept(before, list)
        and after.are_apart(list, now)
        and after.are_apart(list, other_now)
    }
  } by {
    listpool.thirds_are_kept(before, after, was, other_was, now, other_now, list)
  }
}

fn make_call(
  edit pool: Pool,
  edit lists: List<Handle>,
  call: Call,
  plain: ProofOnly<List<List<u32>>>,
) fails Full {
  proved require are_tracked(pool, lists, plain)

  claim are_tracked(pool, lists, if succeeds { after_call(plain, call) } else { plain })
  claim pool.byte_limit() == (old pool).byte_limit()
  claim every k, was in old lists {
    has_kept_room(old pool, pool, was, lists[k], reserves_in(call, k))
  }

  claim if fails {
    every k, was in old lists {
      not adds_within_room(old pool, was, after_call(plain, call)[k].size)
    }
  }

  spec before = pool
  spec were = lists
  match call {
    :list_of(values) => {
      lists.push(pool.list_of(values))
      proof all_others_are_kept(before, pool, Handle.empty(), lists[were.size], were)
    }
    :change(i, change) => {
      make_change(edit pool, edit lists[i], change)
      proof all_others_are_kept(before, pool, were[i], lists[i], were)
    }
    :split(i, at) => {
      tail = pool.split(edit lists[i], at)
      proof all_thirds_are_kept(before, pool, were[i], Handle.empty(), lists[i], tail, were)
      lists.push(tail)
    }
    :join(i, j) => {
      lists.edit_two(i, j, (edit list, edit other) => pool.join(edit list, edit other))
      proof all_thirds_are_kept(before, pool, were[i], were[j], lists[i], lists[j], were)
    }
    :combine(i, set_call, j) => {
      lists.edit_two(
        i,
        j,
        (edit list, edit other) => make_set_call(edit pool, edit list, set_call, other),
      )
      proof all_others_are_kept(before, pool, were[i], lists[i], were)
    }
  }
}

fn make_change(edit pool: Pool, edit list: Handle, change: Change) fails Full {
  proved require pool.owns(list)

  claim if succeeds {
    pool.entries(list) == after_change((old pool).entries(old list), change)
      and pool.has_changed_only(old pool, old list, list)
  } else {
    identical(list, old list) and pool.is_unchanged(old pool)
  }

  claim has_kept_room(old pool, pool, old list, list, change is :reserve(_))
  claim if fails {
    not adds_within_room(
      old pool,
      old list,
      after_change((old pool).entries(old list), change).size,
    )
  }

  match change {
    :append(value) => pool.append(edit list, value)
    :extend(values) => pool.extend(edit list, values)
    :insert(at, value) => pool.insert(edit list, at, value)
    :set(at, value) => pool.set(edit list, at, value)
    :remove(at) => _ = pool.remove(edit list, at)
    :pop => _ = pool.pop(edit list)
    :truncate(size) => pool.truncate(edit list, size)
    :clear => pool.clear(edit list)
    :filter(passing) => _ = pool.filter(edit list, value => passing.has(value))
    :rewrite(changed) => pool.rewrite(edit list, value => changed.get(value) else value)
    :sort => pool.sort(edit list)
    :drop_repeats => _ = pool.drop_repeats(edit list)
    :replace_range(from, to, values) => pool.replace_range(edit list, from, to, values)
    :reserve(more) => _ = pool.reserve(edit list, more)
  }
}

fn make_set_call(edit pool: Pool, edit list: Handle, call: SetCall, other: Handle) fails Full {
  proved require pool.owns_two(list, other)

  claim if succeeds {
    pool.entries(list)
        == after_set_call((old pool).entries(old list), call, (old pool).entries(other))
      and pool.has_changed_only(old pool, old list, list)
  } else {
    identical(list, old list) and pool.is_unchanged(old pool)
  }

  claim has_kept_room(old pool, pool, old list, list, false)
  claim if fails {
    not adds_within_room(
      old pool,
      old list,
      after_set_call((old pool).entries(old list), call, (old pool).entries(other)).size,
    )
  }

  match call {
    :union => _ = pool.union(edit list, other)
    :intersection => _ = pool.intersection(edit list, other)
    :difference => _ = pool.difference(edit list, other)
  }
}
