// Adding and removing one entry by turns moves a list at most once.
part of proved

// One turn adds or removes an entry at this position, or at the end if there's none. At a position,
// it may do that by replacing a range.
pub data Turn { at: Int?, value: u32, replaces_range: Bool }

// Adds and removes one entry by turns, starting with either, and counts the calls after which the
// entries that stay are somewhere else. If the pool refuses to add one, the next turn tries again.
pub fn moves_when_alternating(
  edit pool: Pool,
  edit list: Handle,
  removes_first: Bool,
  turns: [Turn],
) -> ProofOnly<Int> {
  proved require pool.owns(list) and not (removes_first and list.is_empty())

  claim result <= 1

  spec shorter = pool.entries(list).size - Int(removes_first)
  spec var moves = 0
  var has_extra = removes_first
  for turn in turns {
    invariant pool.owns(list) and pool.entries(list).size == shorter + Int(has_extra)
    invariant moves == 0 or (moves == 1 and shorter < pool.room_of(list) < 4 * shorter)

    spec block = pool.block_of(list)
    if turn.replaces_range and turn.at is some(at) {
      values: List<u32> = if has_extra { [] } else { [turn.value] }
      pool.replace_range(edit list, at, at + Int(has_extra), values) catch Full(_) { continue }
    } else if has_extra {
      if turn.at is some(at) { pool.remove(edit list, at) } else { pool.pop(edit list) }
    } else if turn.at is some(at) {
      pool.insert(edit list, at, turn.value) catch Full(_) { continue }
    } else {
      pool.append(edit list, turn.value) catch Full(_) { continue }
    }

    spec moves += Int(shorter > 0 and pool.block_of(list) != block)
    has_extra = not has_extra
  }

  proof_only(moves)
}
