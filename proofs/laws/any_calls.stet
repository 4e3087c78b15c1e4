// After any calls, and after a freeze, the lists read as plain ones would.
part of proved

// Makes any calls on a new pool, and then freezes it. Before and after the freeze, each list reads
// as a plain list does that was given the calls that weren't refused, and those calls leave the
// region within max_bytes. So a program that only uses a pool's own handles always meets the
// conditions in the pool's claims.
pub fn agrees_with_plain_lists(max_bytes: ByteLimit, calls: [Call]) -> ProofOnly<Bool> {
  claim result

  var pool = Pool.new(max_bytes), lists = List<Handle>()
  spec var plain: List<List<u32>> = []
  for call in calls {
    // This is what each call needs, and what it leaves for the next.
    invariant are_tracked(pool, lists, plain) and pool.byte_limit() <= max_bytes

    make_call(edit pool, edit lists, call, proof_only(plain)) catch Full(_) { continue }
    spec plain = after_call(plain, call)
  }

  spec did_fit = pool.region_bytes() <= max_bytes
  spec did_agree = lists.size == plain.size
    and every i, list in lists { pool.values(list) == plain[i] }

  (frozen, handles) = pool.freeze(lists)
  proof_only(
    did_fit
      and did_agree
      and handles.size == plain.size
      and every i, list in handles { frozen.values(list) == plain[i] },
  )
}
