// The calls that change a whole list where it is. Each moves the list at most once, by `lengthen`
// before it writes or by `shorten` afterward, so only the result's length decides the block.
part of listpool

// Keeps the entries that pass the test, in order, and returns how many went. It asks about each
// entry once, first to last.
pub fn Pool.filter(edit self, edit list: Handle, keep: fn(u32) -> Bool) -> ignorable Size {
  size = @values(list).size
  kept = if @span_of(list) is some(span) {
    in_place.filter(edit @region.words[span.start()..span.end()], keep)
  } else {
    list.word.own_values().count(keep)
  }

  @truncate(edit list, kept)
  size - kept
}

// Replaces each entry by what the function gives for it, asking once for each, first to last. It
// only needs a new block if a large value replaces a list's single small one.
pub fn Pool.rewrite(edit self, edit list: Handle, replacement: fn(u32) -> u32) fails Full {
  if @span_of(list) is some(span) {
    in_place.rewrite(edit @region.words[span.start()..span.end()], replacement)
  } else if list.word.content() is :single(value) {
    @set(edit list, 0, replacement(value))
  }
}

// Puts the entries in ascending order.
pub fn Pool.sort(edit self, edit list: Handle) {
  span = @span_of(list) else return
  @region.words[span.start()..span.end()].sort()
}

// Keeps one of each run of equal neighbors, and returns how many entries went.
pub fn Pool.drop_repeats(edit self, edit list: Handle) -> ignorable Size {
  span = @span_of(list) else return 0
  kept = in_place.drop_repeats(edit @region.words[span.start()..span.end()])
  @truncate(edit list, kept)
  span.length() - kept
}

// Puts any number of values in place of the entries from `from` up to, but not including, `to`.
pub fn Pool.replace_range(edit self, edit list: Handle, from: Int, to: Int, values: [u32])
    fails Full {
  require 0 <= from <= to <= @values(list).size

  size = @values(list).size
  if @span_of(list) is none and to - from == size {
    list = @list_of(values)
    return
  }

  length = size - (to - from) + values.size
  if length > size { _ = @lengthen(edit list, length - size) }

  // If it still has no block, then nothing was put beside its single value.
  span = @span_of(list) else return
  in_place.replace_range(edit @region.words[span.start()..span.end()], size, from, to, values)
  @truncate(edit list, length)
}
