// The calls that a program can make, and what each does to plain lists. It uses none of the pool's
// code, so that a slip there can't change both.
part of proved

// A filter's test is given by the values that pass it, and a rewrite's function by a table of the
// values that it changes. Any function of a u32 can be given in that way.
pub type Change =
  | append(u32)
  | extend(List<u32>)
  | insert(Size, u32)
  | set(Size, u32)
  | remove(Size)
  | pop
  | truncate(Size)
  | clear
  | filter(Set<u32>)
  | rewrite(Map<u32, u32>)
  | sort
  | drop_repeats
  | replace_range(Size, Size, List<u32>)
  | reserve(Int)

pub type SetCall = union | intersection | difference

// Lists are numbered in the order that they're made.
pub type Call =
  | list_of(List<u32>)
  | change(Size, Change)
  | split(Size, Size)
  | join(Size, Size)
  | combine(Size, SetCall, Size)

// A call that names a missing list or position panics, so it doesn't matter what these give for it.
spec fn after_call(plain: [List<u32>], call: Call) -> List<List<u32>> {
  match call {
    :list_of(values) => plain + [values]
    :change(i, change) if i < plain.size => plain.with_item_at(i, after_change(plain[i], change))
    :split(i, at) if i < plain.size and at <= plain[i].size => {
      plain.with_item_at(i, plain[i][..at]) + [plain[i][at..]]
    }
    :join(i, j) if i < plain.size and j < plain.size => {
      plain.with_item_at(i, plain[i] + plain[j]).with_item_at(j, [])
    }
    :combine(i, set_call, j) if i < plain.size and j < plain.size => {
      plain.with_item_at(i, after_set_call(plain[i], set_call, plain[j]))
    }
    else => plain
  }
}

spec fn after_change(values: [u32], change: Change) -> List<u32> {
  match change {
    :append(value) => values + [value]
    :extend(more) => values + more
    :insert(at, value) if at <= values.size => values[..at] + [value] + values[at..]
    :set(at, value) if at < values.size => values.with_item_at(at, value)
    :remove(at) if at < values.size => values.without(at)
    :pop if values.size > 0 => values[..values.size - 1]
    :truncate(size) if size < values.size => values[..size]
    :clear => []
    :filter(passing) => values.filter(value => passing.has(value))
    :rewrite(changed) => values.map(value => changed.get(value) else value)
    :sort => values.sorted()
    :drop_repeats => values.deduped()
    :replace_range(from, to, more) if from <= to <= values.size =>
      values[..from] + more + values[to..]
    :reserve(_) => values
    else => values
  }
}

spec fn after_set_call(values: [u32], call: SetCall, others: [u32]) -> List<u32> {
  match call {
    :union => sets.union(values, others)
    :intersection => values.filter(value => others.has(value))
    :difference => values.filter(value => not others.has(value))
  }
}
