// What sets and their union are, for the claims. None of this is compiled.

pub spec fn is_set(values: [u32]) -> Bool {
  every j in 0..values.size {
    every i in 0..j { values[i] < values[j] }
  }
}

// The union of two sets. `union_is_right` says that it's the set of the values that are in either.
pub spec fn union(first: [u32], second: [u32]) -> List<u32> {
  decreases first.size + second.size

  claim result.size >= max(first.size, second.size)
  claim result.size > first.size or result == first

  a = first.last() else return second
  b = second.last() else return first
  union(first[..first.size - Int(a >= b)], second[..second.size - Int(b >= a)]) + [max(a, b)]
}

pub proof fn union_is_right(first: [u32], second: [u32]) {
  require is_set(first), is_set(second)

  claim is_set(union(first, second))
  claim every value: u32 {
    union(first, second).has(value) == (first.has(value) or second.has(value))
  }
}
