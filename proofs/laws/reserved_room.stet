// Reserved room lasts through any calls, until its list gets shorter.
part of proved

// Reserves room in one list, and then makes any calls on any of the lists. Until that one gets
// shorter or outgrows the room that was reported, no call that would add to it within that room is
// refused, and only a further reservation in it can move it.
pub fn keeps_reserved_room(
  edit pool: Pool,
  edit lists: List<Handle>,
  at_first: ProofOnly<List<List<u32>>>,
  i: Size,
  more: Int,
  calls: [Call],
) -> ProofOnly<Bool> fails Full {
  proved require are_tracked(pool, lists, at_first) and i < lists.size

  claim if succeeds { result }

  spec before = pool
  spec were = lists
  room = pool.reserve(edit lists[i], more)
  proof all_others_are_kept(before, pool, were[i], lists[i], were)

  spec var plain: List<List<u32>> = at_first
  spec longest = plain[i].size + room
  spec var is_promised = room > 0
  spec var is_kept = true
  for call in calls {
    invariant are_tracked(pool, lists, plain) and i < lists.size and is_kept
    invariant if is_promised { longest <= pool.room_of(lists[i]) }

    spec block = pool.block_of(lists[i])
    spec wanted = after_call(plain, call)[i].size
    make_call(edit pool, edit lists, call, proof_only(plain)) catch Full(_) {
      spec is_kept = is_kept and not (is_promised and plain[i].size < wanted <= longest)
      continue
    }

    spec is_promised = is_promised and plain[i].size <= wanted <= longest
    spec is_kept =
      is_kept and (not is_promised or reserves_in(call, i) or pool.block_of(lists[i]) == block)
    spec plain = after_call(plain, call)
  }

  proof_only(is_kept)
}

spec fn reserves_in(call: Call, i: Int) -> Bool { call is :change(k, :reserve(_)) and k == i }

// Whether a list that has a block still has it, if it's no shorter and still fits. Reserving may
// give it a larger one.
spec fn has_kept_room(
  before: Pool,
  after: Pool,
  was: Handle,
  now: Handle,
  is_reserving: Bool,
) -> Bool {
  room = before.room_of(was)
  if room == 0 or not (before.entries(was).size <= after.entries(now).size <= room) { return true }
  if is_reserving {
    after.room_of(now) >= room
  } else {
    after.block_of(now) == before.block_of(was)
  }
}

// Whether a list would get longer, and still fit in its block.
spec fn adds_within_room(pool: Pool, list: Handle, length: Int) -> Bool {
  pool.entries(list).size < length <= pool.room_of(list)
}
