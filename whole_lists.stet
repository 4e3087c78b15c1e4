// The calls that change a whole list where it is. Each moves the list at most once, by `lengthen`
// before it writes or by `truncate` afterward, so only the result decides the block.
part of listpool

// Keeps the entries that pass the test, in order, and returns how many went. It asks about each
// entry once, first to last.
pub fn Pool.filter(edit self, edit list: Handle, keep: fn(u32) -> Bool) -> ignorable Size {
  spec had = (old self).entries(old list)

  claim if (old self).owns(old list) {
    @has_become(old self, old list, list, had.filter(keep))
      and result == had.size - @entries(list).size
  }

  // This much also holds if the test changes variables of its own, so that no claim can call it.
  claim if (old self).owns(old list) { @has_become(old self, old list, list, @entries(list)) }

  size = @values(list).size
  kept = if @span_of(list) is some(span) {
    in_place.filter(edit @region.words[span.start()..span.end()], keep)
  } else {
    list.word.own_values().count(keep)
  }

  @truncate(edit list, kept)
  size - kept
}

// Replaces each entry by what the function gives for it, asking once for each, first to last. It
// only needs a new block if a large value replaces a list's single small one.
pub fn Pool.rewrite(edit self, edit list: Handle, replacement: fn(u32) -> u32) fails Full {
  spec wanted = (old self).entries(old list).map(replacement)

  claim if (old self).owns(old list) and succeeds { @has_become(old self, old list, list, wanted) }
  claim if (old self).owns(old list) and fails { @has_refused(old self, old list, list, wanted) }

  if @span_of(list) is some(span) {
    in_place.rewrite(edit @region.words[span.start()..span.end()], replacement)
  } else if list.word.content() is :single(value) {
    @set(edit list, 0, replacement(value))
  }
}

// Puts the entries in ascending order.
pub fn Pool.sort(edit self, edit list: Handle) {
  claim if (old self).owns(old list) {
    @has_become(old self, old list, list, (old self).entries(old list).sorted())
  }

  span = @span_of(list) else return
  @region.words[span.start()..span.end()].sort()
}

// Keeps one of each run of equal neighbors, and returns how many entries went.
pub fn Pool.drop_repeats(edit self, edit list: Handle) -> ignorable Size {
  spec had = (old self).entries(old list)

  claim if (old self).owns(old list) {
    @has_become(old self, old list, list, had.deduped())
      and result == had.size - @entries(list).size
  }

  span = @span_of(list) else return 0
  kept = in_place.drop_repeats(edit @region.words[span.start()..span.end()])
  @truncate(edit list, kept)
  span.length() - kept
}

// Puts any number of values in place of the entries from `from` up to, but not including, `to`.
pub fn Pool.replace_range(edit self, edit list: Handle, from: Int, to: Int, values: [u32])
    fails Full {
  spec had = (old self).entries(old list)

  require 0 <= from <= to <= @values(list).size

  claim if (old self).owns(old list) and succeeds {
    @has_become(old self, old list, list, had[..from] + values + had[to..])
  }

  claim if (old self).owns(old list) and fails {
    @has_refused(old self, old list, list, had[..from] + values + had[to..])
  }

  size = @values(list).size
  if @span_of(list) is none and to - from == size {
    list = @list_of(values)
    return
  }

  length = size - (to - from) + values.size
  if length > size { _ = @lengthen(edit list, length - size) }

  // If it still has no block, then nothing was put beside its single value.
  span = @span_of(list) else return
  in_place.replace_range(edit @region.words[span.start()..span.end()], size, from, to, values)
  @truncate(edit list, length)
}

// Adds the entries of `other` that the list lacks, and returns whether it changed. Both lists have
// to be sets, which means strictly ascending, and so is the result.
pub fn Pool.union(edit self, edit list: Handle, other: Handle) -> ignorable Bool fails Full {
  spec wanted = sets.union((old self).entries(old list), (old self).entries(other))

  claim if (old self).owns_two(old list, other) and succeeds {
    @has_combined(old self, old list, list, other, wanted, result)
  }

  claim if (old self).owns_two(old list, other) and fails {
    @has_refused(old self, old list, list, wanted)
  }

  @check_sets(list, other)
  proof if @owns_two(list, other) { sets.union_is_right(@entries(list), @entries(other)) }
  size = @values(list).size
  other_values = @values(other)
  length = in_place.union_size(@values(list), other_values)
  if length == size { return false }
  if list.hold_if_empty(other_values) { return true }

  _ = @lengthen(edit list, length - size)
  proof if (old self).owns_two(old list, other) {
    others_are_kept(old self, self, old list, list, other)
  }

  span = @span_of(list) else panic("a list that was lengthened has a block")
  @edit_beside(span, other, (edit room, others) => in_place.merge(edit room, size, others))
  true
}

// Keeps the entries that `other` has too, and returns whether the list changed. Both have to be
// sets.
pub fn Pool.intersection(edit self, edit list: Handle, other: Handle) -> ignorable Bool {
  spec wanted = (old self).entries(old list).filter(value => (old self).entries(other).has(value))

  claim if (old self).owns_two(old list, other) {
    @has_combined(old self, old list, list, other, wanted, result)
  }

  @filter_by_set(edit list, other, keeps_shared: true)
}

// Keeps the entries that `other` lacks, and returns whether the list changed. Both have to be sets.
pub fn Pool.difference(edit self, edit list: Handle, other: Handle) -> ignorable Bool {
  spec wanted =
    (old self).entries(old list).filter(value => not (old self).entries(other).has(value))

  claim if (old self).owns_two(old list, other) {
    @has_combined(old self, old list, list, other, wanted, result)
  }

  @filter_by_set(edit list, other, keeps_shared: false)
}

// Keeps either the entries that `other` has or those that it doesn't, and returns whether any went.
// Both lists have to be sets.
fn Pool.filter_by_set(edit self, edit list: Handle, other: Handle, keeps_shared: Bool) -> Bool {
  spec is_fair = (old self).owns_two(old list, other)
  spec had = (old self).entries(old list)
  spec other_had = (old self).entries(other)
  spec wanted = had.filter(value => other_had.has(value) == keeps_shared)

  claim if is_fair {
    @has_combined(old self, old list, list, other, wanted, result)
  }

  @check_sets(list, other)
  size = @values(list).size
  kept = if @span_of(list) is some(span) {
    @edit_beside(span, other, (edit values, others) => {
      prove if is_fair { values == had and others == other_had }
      in_place.filter_by_set(edit values, others, keeps_shared)
    })
  } else {
    list.word.own_values().count(value => @values(other).has(value) == keeps_shared)
  }

  prove if is_fair { @has_changed_only(old self, list, list) }
  prove if is_fair { @entries(list)[..kept] == wanted }
  prove if is_fair { sets.is_set(wanted) }
  @truncate(edit list, kept)
  kept < size
}

// This isn't a `require`, or every caller would be warned that testing it takes a loop.
fn Pool.check_sets(self, list: Handle, other: Handle) {
  if not in_place.is_set(@values(list)) or not in_place.is_set(@values(other)) {
    panic("a list that has to be a set isn't strictly ascending")
  }
}

// Lends one list's entries to change and another's to read. The region is split between the two,
// since otherwise the compiler would copy the second.
inline fn Pool.edit_beside<R: Owned>(
  edit self,
  span: Span,
  other: Handle,
  change: fn(edit [u32], [u32]) -> R,
) -> R {
  source = @span_of(other)
    else return change(edit @region.words[span.start()..span.end()], other.word.own_values())

  @region.words.edit_split(max(span.start(), source.start()), (edit front, edit back) => {
    if source.start() < span.start() {
      change(edit back[..span.length()], front[source.start()..source.end()])
    } else {
      change(edit front[span.start()..span.end()], back[..source.length()])
    }
  })
}
