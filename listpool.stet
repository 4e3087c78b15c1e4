// Holds millions of small, growable lists of u32 in one region, behind four-byte handles.
//
//     var pool = Pool.new(), edges = Handle.empty()
//     pool.append(edit edges, 7)
//     pool.append(edit edges, 9)
//     for target in pool.values(edges) { Console.print("{target}") }

pub module

import ./handle_word { Word }
import ./packed_region { PackedRegion }
import ./region { Block, Region }
import ./size_class { Length, SizeClass }

// The most that a handle can address, which is 4 KiB short of 8 GiB.
pub const max_region_bytes = region.max_words * region.word_bytes

pub type ByteLimit = Int where 0 <= it <= max_region_bytes

// Stands for one list. A call that changes the list updates its handle, and a handle can't be
// copied, so it's never out of date. Use it only with the pool that filled it. If you drop it
// without clearing the list, its block stays in use.
pub unique type Handle { word: Word }

// A pool can't be copied either, since a handle could only follow one of the copies.
pub unique type Pool { region: Region }

// Stands for one list in the FrozenPool that it came with. Nothing changes there, so it's a plain
// value that can be copied.
pub type FrozenHandle { word: Word }

pub type FrozenPool { region: PackedRegion }

// A list needed a new block, and the region couldn't grow by that much. No list was changed.
pub data Full {}

Full is Shown {
  fn text(self) -> Text { "the list pool's region would grow past its max_bytes" }
}

// Returns a new list with no entries, which can be used with any pool.
pub fn Handle.empty() -> Handle { Handle { word: Word.of(:empty) } }

pub fn Handle.is_empty(self) -> Bool { @word.content() is :empty }

// Moves the list to a new handle, and leaves this one empty.
pub fn Handle.take(edit self) -> Handle { replace(edit self, Handle.empty()) }

// The region starts empty. It grows in pages of 4 KiB, and never past max_bytes.
pub fn Pool.new(max_bytes: ByteLimit = max_region_bytes) -> Pool {
  Pool { region: Region.new(max_bytes / region.word_bytes) }
}

// The size of the region, including its free blocks.
pub fn Pool.region_bytes(self) -> Size { @region.words.size * region.word_bytes }

// The size of all the blocks that lists have, including the room that's left in them.
pub fn Pool.used_bytes(self) -> Size { @region.used_words * region.word_bytes }

// Returns a new list with these values.
pub fn Pool.list_of(edit self, values: [u32]) -> Handle fails Full {
  var list = Handle.empty()
  @extend(edit list, values)
  list
}

// Lends a list's entries in order, without copying them.
pub inline fn Pool.values(self, list: Handle) -> [u32] {
  last = list.word.address() else return list.word.own_values()
  @region.words[@region.block_at(last).start..last + 1]
}

// Returns how many entries the list's block has room for, or 0 if it has no block.
pub fn Pool.capacity(self, list: Handle) -> Size {
  last = list.word.address() else return 0
  size_class.capacity(@region.block_at(last).class)
}

pub inline fn Pool.append(edit self, edit list: Handle, value: u32) fails Full {
  if list.word.address() is some(last) and @span_ending_at(last).has_room() {
    @region.words[last + 1] = value
    list.word = Word.of(:stored(last + 1))
  } else {
    @extend(edit list, [value])
  }
}

// Appends several values, and moves the list at most once.
pub fn Pool.extend(edit self, edit list: Handle, values: [u32]) fails Full {
  if values.is_empty() { return }
  if list.is_empty() and Word.holding(values) is some(word) {
    list.word = word
    return
  }

  end = @lengthen(edit list, values.size).end()
  @region.words[end - values.size..end].copy_from(values)
}

// Puts a value at this position, and shifts the later entries up.
pub fn Pool.insert(edit self, edit list: Handle, at: Int, value: u32) fails Full {
  require 0 <= at <= @values(list).size

  later_count = @values(list).size - at
  @append(edit list, value)
  last = list.word.address() else return  // Otherwise the value is all that the list has.
  edit entries = @region.words[last - later_count..last + 1]
  shift_up(edit entries)
  entries[0] = value
}

// Replaces the entry at this position. It only needs a new block if a large value replaces a list's
// single small one.
pub fn Pool.set(edit self, edit list: Handle, at: Int, value: u32) fails Full {
  require 0 <= at < @values(list).size

  if list.word.address() is some(last) {
    @region.words[@region.block_at(last).start + at] = value
  } else {
    list = @list_of([value])
  }
}

// Removes the entry at this position and returns it, and shifts the later entries down.
pub fn Pool.remove(edit self, edit list: Handle, at: Int) -> ignorable u32 {
  require 0 <= at < @values(list).size

  last = list.word.address() else return list.take().word.own_values()[at]
  span = @span_ending_at(last)
  edit entries = @region.words[span.block.start + at..span.end()]
  value = entries[0]
  shift_down(edit entries)
  @drop_last(edit list, span)
  value
}

// Removes the last entry and returns it, or returns none if the list is empty.
pub inline fn Pool.pop(edit self, edit list: Handle) -> ignorable u32? {
  last = list.word.address() else return list.take().word.own_values().first()
  value = @region.words[last]
  @drop_last(edit list, @span_ending_at(last))
  value
}

// Keeps at most the first `size` entries.
pub fn Pool.truncate(edit self, edit list: Handle, size: Size) {
  if size == 0 {
    @clear(edit list)
  } else if list.word.address() is some(last) {
    span = @span_ending_at(last)
    if size < span.length { @shorten(edit list, span.block, size) }
  }
}

// Empties the list, and frees its block for another list to use.
pub fn Pool.clear(edit self, edit list: Handle) {
  if list.word.address() is some(last) { @region.release(@region.block_at(last)) }
  list = Handle.empty()
}

// Leaves the first `at` entries in the list, and returns a new list with the rest.
pub fn Pool.split(edit self, edit list: Handle, at: Int) -> Handle fails Full {
  require 0 <= at <= @values(list).size

  if at == 0 { return list.take() }
  rest = @values(list)[at..]
  var tail = Handle.empty()
  if Word.holding(rest) is some(word) {
    tail.word = word
  } else {
    @copy_to_end(list, rest.size, edit tail)
  }

  @truncate(edit list, at)
  tail
}

// Moves all of other's entries to the end of the list, and leaves other empty.
pub fn Pool.join(edit self, edit list: Handle, edit other: Handle) fails Full {
  if list.is_empty() {
    list = other.take()
    return
  }

  match other.word.content() {
    :empty => {}
    :single(value) => @append(edit list, value)
    :stored(_) => @copy_to_end(other, @values(other).size, edit list)
  }

  @clear(edit other)
}

// Ends the pool, and packs these lists end to end in a read-only one. It returns their new handles
// in the same order. Pass every list that you still need, since the others go with the old pool.
pub fn Pool.freeze(take self, take lists: List<Handle>) -> (FrozenPool, List<FrozenHandle>) {
  var total_words = 0
  for list in lists {
    values = @values(list)
    if Word.holding(values) is none { total_words += values.size }
  }

  var packed = PackedRegion.new(total_words)
  handles = lists.map(list => {
    values = @values(list)
    FrozenHandle { word: Word.holding(values) else Word.of(:stored(packed.add(values))) }
  })

  (FrozenPool { region: packed }, handles)
}

// Lends a list's entries in order, without copying them.
pub inline fn FrozenPool.values(self, list: FrozenHandle) -> [u32] {
  start = list.word.address() else return list.word.own_values()
  @region.list_at(start)
}

// The size of the region, which is four bytes for each entry that isn't in a handle.
pub fn FrozenPool.region_bytes(self) -> Size { @region.words.size * region.word_bytes }

// Where a list's entries are in the region.
type Span { block: Block, length: Length }

fn Span.end(self) -> Int { @block.start + @length }

fn Span.last(self) -> Int { @end() - 1 }

fn Span.has_room(self) -> Bool { size_class.fits(@block.class, @length + 1) }

fn Span.word(self) -> Word { Word.of(:stored(@last())) }

inline fn Pool.span_ending_at(self, last: region.Address) -> Span {
  block = @region.block_at(last)
  Span { block, length: last - block.start + 1 }
}

// Adds entries to the end of a list, for the caller to fill in. Afterward the list has a block.
fn Pool.lengthen(edit self, edit list: Handle, more: Size) -> Span fails Full {
  span = if list.word.address() is some(last) {
    before = @span_ending_at(last)
    length = Length.of(before.length + more) else fail Full {}
    class = size_class.after_growth(before.block.class, length)
    Span { block: @move_to_class(before, class) else fail Full {}, length }
  } else {
    own = list.word.own_values()
    length = Length.of(own.size + more) else fail Full {}
    block = @region.allocate(size_class.smallest_for(length)) else fail Full {}
    if own is [value] { @region.words[block.start] = value }
    Span { block, length }
  }

  list.word = span.word()
  span
}

// Copies the last entries of a list that has a block to the end of another list.
fn Pool.copy_to_end(edit self, source: Handle, count: Size, edit list: Handle) fails Full {
  last = source.word.address() else panic("the source has a block")
  end = @lengthen(edit list, count).end()
  @region.words.copy_items(last + 1 - count, end - count, count)
}

// Takes the last entry off a list. Most calls only have to change the handle.
inline fn Pool.drop_last(edit self, edit list: Handle, span: Span) {
  if size_class.is_sparse(span.block.class, span.length - 1) {
    @truncate(edit list, span.length - 1)
  } else {
    list.word = Word.of(:stored(span.last() - 1))
  }
}

// Cuts a list down to the first entries of its block.
fn Pool.shorten(edit self, edit list: Handle, block: Block, length: Length) {
  class = size_class.after_removal(block.class, length)

  // Removing is how a caller makes room, so in a full pool the list keeps the block that it has.
  new_block = @move_to_class(Span { block, length }, class) else block
  list.word = Span { block: new_block, length }.word()
}

// Returns a block of this class that has the span's entries, which is their own block if that will
// do. If there's no room for a new one, it returns none and they stay where they are.
fn Pool.move_to_class(edit self, span: Span, class: SizeClass) -> Block? {
  if class == span.block.class { return span.block }
  block = try @region.allocate(class)
  @region.words.copy_items(span.block.start, block.start, span.length)
  @region.release(span.block)
  block
}

// Up to this many entries, a loop shifts them faster than a bulk copy does.
const short_shift = 16

// Moves each entry up by one, over the last.
inline fn shift_up(edit entries: [u32]) {
  if entries.size > short_shift {
    entries.copy_items(0, 1, entries.size - 1)
  } else {
    for i in reverse 1..entries.size { entries[i] = entries[i - 1] }
  }
}

// Moves each entry down by one, over the first.
inline fn shift_down(edit entries: [u32]) {
  if entries.size > short_shift {
    entries.copy_items(1, 0, entries.size - 1)
  } else {
    for i in 1..entries.size { entries[i - 1] = entries[i] }
  }
}
