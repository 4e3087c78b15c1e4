// Changes a list's entries where they are. These know nothing of blocks, so one that drops entries
// moves the rest to the front and returns how many those are.
import ./proofs/terms/sets

// Asks about each value once, first to last.
pub fn filter(edit values: [u32], keep: fn(u32) -> Bool) -> Size {
  claim result <= values.size
  claim values[..result] == (old values).filter(keep)

  var kept = 0
  for at in 0..values.size {
    // So the test is asked about the values that the list had.
    invariant values[at..] == (old values)[at..]

    value = values[at]
    if keep(value) {
      values[kept] = value
      kept += 1
    }
  }

  kept
}

// Asks about each value once, first to last.
pub fn rewrite(edit values: [u32], replacement: fn(u32) -> u32) {
  claim values == (old values).map(replacement)

  for edit value in values { value = replacement(value) }
}

pub fn drop_repeats(edit values: [u32]) -> Size {
  claim result <= values.size and values[..result] == (old values).deduped()

  var kept = 0
  for at in 0..values.size {
    // The front is the answer for the values so far, and the rest are still to be read.
    invariant kept <= at and values[..kept] == (old values)[..at].deduped()
    invariant values[at..] == (old values)[at..]

    if kept == 0 or values[at] != values[kept - 1] {
      values[kept] = values[at]
      kept += 1
    }
  }

  kept
}

// The list is the first `size` of these, and the rest are room for it to grow into.
pub fn replace_range(edit room: [u32], size: Size, from: Size, to: Size, values: [u32]) {
  spec length = size - (to - from) + values.size

  claim if from <= to <= size <= room.size and length <= room.size {
    room[..length] == (old room)[..from] + values + (old room)[to..size]
  }

  end = from + values.size

  // The later entries aren't touched unless they have to shift.
  if end != to { room.copy_items(to, end, size - to) }
  room[from..end].copy_from(values)
}

// Whether the values are strictly ascending.
pub fn is_set(values: [u32]) -> Bool {
  claim result == sets.is_set(values)

  for at in 1..values.size {
    if values[at - 1] >= values[at] { return false }
  }

  true
}

// Keeps either the values that `others` has, or those that it doesn't. Both are sets.
pub fn filter_by_set(edit values: [u32], others: [u32], keeps_shared: Bool) -> Size {
  spec is_fair = sets.is_set(old values) and sets.is_set(others)

  claim result <= values.size
  claim if is_fair {
    values[..result] == (old values).filter(value => others.has(value) == keeps_shared)
  }

  var kept = 0, next = 0
  for at in 0..values.size {
    invariant kept <= at and values[at..] == (old values)[at..]
    invariant if is_fair and at < values.size {
      every other in others[..next] { other < values[at] }
    }

    invariant if is_fair {
      values[..kept] == (old values)[..at].filter(value => others.has(value) == keeps_shared)
    }

    value = values[at]
    while next < others.size and others[next] < value { next += 1 }
    is_shared = next < others.size and others[next] == value
    if is_shared == keeps_shared {
      values[kept] = value
      kept += 1
    }
  }

  kept
}

// Returns how many different values two sets have between them.
pub fn union_size(values: [u32], others: [u32]) -> Size {
  claim result == sets.union(values, others).size

  var left = values.size, others_left = others.size, counted = 0
  while left > 0 and others_left > 0 {
    invariant counted + sets.union(values[..left], others[..others_left]).size
      == sets.union(values, others).size

    (value, other) = (values[left - 1], others[others_left - 1])
    if value >= other { left -= 1 }
    if other >= value { others_left -= 1 }
    counted += 1
  }

  counted + left + others_left
}

// Adds `others` to the set that's the first `size` of `room`, which their union has to fill
// exactly. It works from the end, so that no value is overwritten before it's read.
pub fn merge(edit room: [u32], size: Size, others: [u32]) {
  spec had = (old room).first_items(size)

  require size <= room.size

  claim if room.size == sets.union(had, others).size { room == sets.union(had, others) }

  var left = size, others_left = others.size, place = room.size
  while others_left > 0 {
    invariant if room.size == sets.union(had, others).size {
      place == sets.union(had[..left], others[..others_left]).size
        and room[..left] == had[..left]
        and sets.union(had[..left], others[..others_left]) + room[place..]
          == sets.union(had, others)
    }

    other = others[others_left - 1]
    place -= 1
    if left > 0 and room[left - 1] >= other {
      left -= 1
      if room[left] == other { others_left -= 1 }
      room[place] = room[left]
    } else {
      others_left -= 1
      room[place] = other
    }
  }
}
