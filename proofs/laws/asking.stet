// A filter or a rewrite asks about each entry once, first to last.
part of proved

// The claims on a filter's result are for a test that changes nothing. This one keeps a record, and
// may answer differently for the same value.
pub fn asked_by_filter(edit pool: Pool, edit list: Handle, answers: [Bool]) -> List<u32> {
  spec had = (old pool).entries(old list)

  proved require pool.owns(list)

  claim result == had
  claim pool.has_changed_only(old pool, old list, list)

  var asked = List<u32>()
  pool.filter(edit list, value => {
    invariant asked.is_prefix_of((old pool).entries(old list))

    asked.push(value)
    answers[asked.size - 1]
  })

  asked
}

// The same, for a rewrite, even if it's refused.
pub fn asked_by_rewrite(edit pool: Pool, edit list: Handle, answers: [u32]) -> List<u32> {
  spec had = (old pool).entries(old list)

  proved require pool.owns(list)

  claim result == had
  claim pool.has_changed_only(old pool, old list, list)

  var asked = List<u32>()
  pool.rewrite(edit list, value => {
    invariant asked.is_prefix_of((old pool).entries(old list))

    asked.push(value)
    answers[asked.size - 1]
  }) catch Full(_) {}

  asked
}
