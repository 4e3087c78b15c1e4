// The calls that change a whole list where it is. Each moves the list at most once, by `lengthen`
// before it writes or by `shorten` afterward, so only the result's length decides the block.
part of listpool

// Keeps the entries that pass the test, in order, and returns how many went. It asks about each
// entry once, first to last.
pub fn Pool.filter(edit self, edit list: Handle, keep: fn(u32) -> Bool) -> ignorable Size {
  size = @values(list).size
  kept = if @span_of(list) is some(span) {
    in_place.filter(edit @region.words[span.start()..span.end()], keep)
  } else {
    list.word.own_values().count(keep)
  }

  @truncate(edit list, kept)
  size - kept
}
