// Holds millions of small, growable lists of u32 in one region, behind four-byte handles.
//
//     var pool = Pool.new(), edges = Handle.empty()
//     pool.append(edit edges, 7)
//     pool.append(edit edges, 9)
//     for target in pool.values(edges) { Console.print("{target}") }
//
// This file has the public types, and the calls that read a list or change some of its entries. The
// other calls are in whole_lists.stet and freezing.stet.

pub module

part freezing, placement, whole_lists
part proofs/terms/listpool, proofs/lemmas/freezing, proofs/lemmas/listpool

import parallel
import ./handle_word { Word, all_ones_if }
import ./in_place
import ./packed_region { PackedRegion }
import ./proofs/terms/sets
import ./region { Block, Loans, Region }
import ./size_class { Length }

// The most that a handle can address, which is 4 KiB short of 8 GiB.
pub const max_region_bytes = region.max_words * region.word_bytes

pub type ByteLimit = Int where 0 <= it <= max_region_bytes

// Stands for one list. A call that changes the list updates its handle, and a handle can't be
// copied, so it's never out of date. Use it only with the pool that filled it. If you drop it
// without clearing the list, its block stays in use.
pub unique type Handle { word: Word }

// A pool can't be copied either, since a handle could only follow one of the copies.
pub unique type Pool { region: Region }

// A list needed a new block, and the region couldn't grow by that much. No list was changed.
pub data Full {}

Full is Shown {
  fn text(self) -> Text { "the list pool's region would grow past its max_bytes" }
}

// Returns a new list with no entries, which can be used with any pool.
pub fn Handle.empty() -> Handle {
  claim result.is_empty()

  Handle { word: Word.of(:empty) }
}

pub fn Handle.is_empty(self) -> Bool { @word.content() is :empty }

// Moves the list to a new handle, and leaves this one empty.
pub fn Handle.take(edit self) -> Handle {
  claim identical(result, old self) and @is_empty()

  replace(edit self, Handle.empty())
}

// The region starts empty. It grows in pages of 4 KiB, and never past max_bytes. The tables beside
// it aren't counted, and at worst take a little over max_bytes again.
pub fn Pool.new(max_bytes: ByteLimit = max_region_bytes) -> Pool {
  claim result.owns(Handle.empty()) and result.region_bytes() == 0
  claim result.region.word_limit == max_bytes / 4

  Pool { region: Region.new(max_bytes / region.word_bytes) }
}

// The size of the region, including its free blocks.
pub fn Pool.region_bytes(self) -> Size { @region.words.size * region.word_bytes }

// The size of all the blocks that lists have, including the room that's left in them.
pub fn Pool.used_bytes(self) -> Size { @region.used_words() * region.word_bytes }

// Returns a new list with these values.
pub fn Pool.list_of(edit self, values: [u32]) -> Handle fails Full {
  spec nothing = Handle.empty()

  claim if (old self).owns(nothing) and succeeds {
    @has_grown_to(old self, nothing, result, values)
  }

  claim if (old self).owns(nothing) and fails { @has_refused(old self, nothing, nothing, values) }

  var list = Handle.empty()
  @extend(edit list, values)
  list
}

// Lends a list's entries in order, without copying them.
pub inline fn Pool.values(self, list: Handle) -> [u32] {
  claim if @owns(list) {
    result == @entries(list) and result.is_empty() == list.is_empty()
  }

  span = @span_of(list) else return list.word.own_values()
  @region.words[span.start()..span.end()]
}

// Returns how many entries the list's block has room for, or 0 if it has no block.
pub fn Pool.capacity(self, list: Handle) -> Size {
  claim if @owns(list) { result == @room_of(list) }

  // An empty list has no block, and any block is a power of two that holds its list.
  claim if @owns(list) and @entries(list).is_empty() { result == 0 }
  claim if @owns(list) and result > 0 { result.is_power_of_two() and @entries(list).size <= result }

  span = @span_of(list) else return 0
  span.block.capacity()
}

// Makes room for `more` entries, and returns how many can now be added without a move or a refusal.
// That lasts until the list gets shorter. An empty list can't have a block, so it gets no room and
// this returns 0: add the first entry, and then reserve for the rest.
pub fn Pool.reserve(edit self, edit list: Handle, more: Int) -> Size fails Full {
  spec had = (old self).entries(old list)
  spec wanted = had.size + more

  require more >= 0

  claim if (old self).owns(old list) and succeeds {
    @entries(list) == had and @has_changed_only(old self, old list, list) and wanted <= 1 << 30
  }

  claim if (old self).owns(old list) and succeeds {
    result == max(@room_of(list) - had.size, 0)
      and if had.is_empty() { result == 0 } else { result >= more }
  }

  claim if (old self).owns(old list) and succeeds {
    if more == 0 or had.is_empty() or wanted <= (old self).room_of(old list) {
      identical(list, old list) and @is_unchanged(old self)
    } else {
      wanted <= @room_of(list) < 2 * wanted
    }
  }

  claim if (old self).owns(old list) and fails {
    more > 0
      and if wanted > 1 << 30 {
        identical(list, old list) and @is_unchanged(old self)
      } else {
        not had.is_empty() and @has_refused_block(old self, old list, list, wanted)
      }
  }

  size = @values(list).size
  if more > size_class.max_length - size { fail Full {} }
  if size > 0 and more > 0 {
    // The list keeps the block that it would have with those entries, and goes back to its length.
    end = @lengthen(edit list, more)
    list.word = ending_before(end - more)
  }

  span = @span_of(list) else return 0
  span.block.capacity() - size
}

pub inline fn Pool.append(edit self, edit list: Handle, value: u32) fails Full {
  spec wanted = (old self).entries(old list) + [value]

  claim if (old self).owns(old list) and succeeds {
    @has_grown_to(old self, old list, list, wanted)
  }

  claim if (old self).owns(old list) and fails { @has_refused(old self, old list, list, wanted) }

  if not @append_quickly(edit list, value) { @append_slowly(edit list, value) }
}

// Appends several values, and moves the list at most once.
pub fn Pool.extend(edit self, edit list: Handle, values: [u32]) fails Full {
  spec wanted = (old self).entries(old list) + values

  claim if (old self).owns(old list) and succeeds {
    @has_grown_to(old self, old list, list, wanted)
  }

  claim if (old self).owns(old list) and fails { @has_refused(old self, old list, list, wanted) }

  if values.is_empty() or list.hold_if_empty(values) { return }

  end = @lengthen(edit list, values.size)
  @region.words[end - values.size..end].copy_from(values)
}

// Puts a value at this position, and shifts the later entries up.
pub inline fn Pool.insert(edit self, edit list: Handle, at: Int, value: u32) fails Full {
  spec had = (old self).entries(old list)

  require 0 <= at <= @values(list).size

  claim if (old self).owns(old list) and succeeds {
    @has_grown_to(old self, old list, list, had[..at] + [value] + had[at..])
  }

  claim if (old self).owns(old list) and fails {
    @has_refused(old self, old list, list, had[..at] + [value] + had[at..])
  }

  later_count = @values(list).size - at
  if list.hold_if_empty([value]) { return }

  place = @lengthen(edit list, 1) - 1 - later_count
  @region.copy_words(place, place + 1, later_count)
  @region.words[place] = value
}

// Replaces the entry at this position. It only needs a new block if a large value replaces a list's
// single small one.
pub fn Pool.set(edit self, edit list: Handle, at: Int, value: u32) fails Full {
  spec had = (old self).entries(old list)

  require 0 <= at < @values(list).size

  claim if (old self).owns(old list) and succeeds {
    @has_grown_to(old self, old list, list, had.with_item_at(at, value))
  }

  claim if (old self).owns(old list) and fails {
    @has_refused(old self, old list, list, had.with_item_at(at, value))
  }

  if @span_of(list) is some(span) {
    @region.words[span.start() + at] = value
  } else {
    list = @list_of([value])
  }
}

// Removes the entry at this position and returns it, and shifts the later entries down.
pub inline fn Pool.remove(edit self, edit list: Handle, at: Int) -> ignorable u32 {
  spec had = (old self).entries(old list)

  require 0 <= at < @values(list).size

  claim if (old self).owns(old list) {
    result == had[at] and @has_shrunk_to(old self, old list, list, had.without(at))
  }

  span = @span_of(list) else return list.take().word.own_values()[at]
  place = span.start() + at
  value = @region.words[place]
  @region.copy_words(place + 1, place, span.last - place)
  @shorten(edit list, span.block, span.length() - 1)
  value
}

// Removes the last entry and returns it, or returns none if the list is empty.
pub inline fn Pool.pop(edit self, edit list: Handle) -> ignorable u32? {
  spec had = (old self).entries(old list)

  claim if (old self).owns(old list) {
    result == had.last() and @has_shrunk_to(old self, old list, list, had[..max(had.size - 1, 0)])
  }

  span = @span_of(list) else return list.take().word.own_values().first()
  value = @region.words[span.last]
  @shorten(edit list, span.block, span.length() - 1)
  value
}

// Keeps at most the first `size` entries.
pub inline fn Pool.truncate(edit self, edit list: Handle, size: Size) {
  spec had = (old self).entries(old list)

  claim if (old self).owns(old list) {
    if size < had.size {
      @has_shrunk_to(old self, old list, list, had[..size])
    } else {
      identical(list, old list) and @is_unchanged(old self)
    }
  }

  if @span_of(list) is some(span) {
    if size < span.length() { @shorten(edit list, span.block, size) }
  } else if size == 0 {
    list = Handle.empty()
  }
}

// Empties the list, and frees its block for another list to use.
pub inline fn Pool.clear(edit self, edit list: Handle) {
  claim list.is_empty()
  claim if (old self).owns(old list) { @has_changed_only(old self, old list, list) }

  if @span_of(list) is some(span) { @region.release(span.block) }
  list = Handle.empty()
}

// Leaves the first `at` entries in the list, and returns a new list with the rest.
pub inline fn Pool.split(edit self, edit list: Handle, at: Int) -> Handle fails Full {
  spec had = (old self).entries(old list)
  spec nothing = Handle.empty()

  require 0 <= at <= @values(list).size

  claim if (old self).owns(old list) and succeeds {
    @entries(list) == had[..at]
      and @entries(result) == had[at..]
      and @has_changed_two(old self, old list, nothing, list, result)
  }

  claim if (old self).owns(old list) and succeeds {
    if at == 0 {
      identical(result, old list)
    } else if at == had.size {
      identical(list, old list)
    } else {
      @has_shrunk(old self, old list, list) and @has_grown(old self, nothing, result)
    }
  }

  claim if (old self).owns(old list) and fails {
    identical(list, old list) and 0 < at and @has_refused(old self, nothing, nothing, had[at..])
  }

  if at == 0 { return list.take() }
  span = @span_of(list) else return Handle.empty()
  rest = span.length() - at
  if rest == 0 { return Handle.empty() }

  word = Word.holding(@region.words[span.start() + at..span.end()]) else {
    block = @region.allocate(size_class.smallest_for(rest)) else fail Full {}
    @region.copy_words(span.start() + at, block.start, rest)
    ending_before(Int(block.start) + rest)
  }

  spec tail = Handle { word }
  spec copied = self
  spec whole = list
  prove if (old self).owns(list) {
    @has_grown_to(old self, Handle.empty(), tail, (old self).entries(list)[at..])
  }

  proof if (old self).owns(list) { others_are_kept(old self, self, Handle.empty(), tail, list) }
  @shorten(edit list, span.block, at)
  proof if (old self).owns(whole) { others_are_kept(copied, self, whole, list, tail) }
  Handle { word }
}

// Moves all of other's entries to the end of the list, and leaves other empty.
pub inline fn Pool.join(edit self, edit list: Handle, edit other: Handle) fails Full {
  spec wanted = (old self).entries(old list) + (old self).entries(old other)
  spec is_fair = (old self).owns(old list)
    and (old self).owns(old other)
    and (old self).are_apart(old list, old other)

  claim if is_fair and succeeds {
    @entries(list) == wanted
      and other.is_empty()
      and @has_changed_two(old self, old list, old other, list, other)
  }

  claim if is_fair and succeeds {
    if (old list).is_empty() {
      identical(list, old other)
    } else {
      @has_grown(old self, old list, list)
    }
  }

  claim if is_fair and fails {
    identical(other, old other) and @has_refused(old self, old list, list, wanted)
  }

  if @span_of(other) is some(source) {
    if list.is_empty() {
      list = other.take()
      return
    }

    end = @lengthen(edit list, source.length())
    @region.copy_words(source.start(), end - source.length(), source.length())
    @region.release(source.block)
  } else if other.word.content() is :single(value) {
    @append(edit list, value)
  }

  other = Handle.empty()
}
