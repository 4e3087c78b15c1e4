// The private work behind a pool's calls: finding a list's block, and moving the list to another as
// it gets longer or shorter.
part of listpool

// Where a list's entries are in the region.
type Span { block: Block, last: u32 }

fn Span.start(self) -> Int { @block.start }

fn Span.end(self) -> Int { Int(@last) + 1 }

fn Span.length(self) -> Int { @end() - @start() }

// A list that has a block is known by the address of its last entry.
fn ending_before(end: Int) -> Word { Word.of(:stored(end - 1)) }

// Returns none if the list has no block.
inline fn Pool.span_of(self, list: Handle) -> Span? {
  claim if @can_locate(list) {
    if result is some(span) {
      list.word.content() is :stored(last)
        and span.last == last
        and span.block == @region.lent_at(last)
    } else {
      list.word.content() is not :stored(_)
    }
  }

  last = list.word.possible_address()
  if @region.block_at(last) is some(block) { return Span { block, last } }
  if list.word.content() is :stored(_) { panic("a handle was used with the wrong pool") }
  none
}

// Does the appends that take only a few instructions, or returns false and changes nothing. In a
// large pool each one waits for memory, and the shorter they are, the more of those waits overlap.
inline fn Pool.append_quickly(edit self, edit list: Handle, value: u32) -> Bool {
  spec wanted = (old self).entries(old list) + [value]

  claim if (old self).owns(old list) and result { @has_grown_to(old self, old list, list, wanted) }
  claim if (old self).owns(old list) and fits_in_handle(wanted) { result }
  claim result or identical(list, old list)
  claim if (old self).owns(old list) and not result { @is_unchanged(old self) }

  last = list.word.possible_address()
  if @region.short_mask_at(last) is some(mask) {
    var place = Int(last) + 1
    if place & mask == 0 {
      full = Block.around(last, mask)
      place = Int(@region.double_quickly(full) else return false) + full.capacity()
    }

    @region.words[place] = value
    list.word = ending_before(place + 1)
    return true
  }

  match list.word.content() {
    :empty => list.word = Word.holding([value]) else return false
    :single(first) => {
      start = Int((@region.take_free(1) else return false).start)
      @region.words[start + 1] = value
      @region.words[start] = first
      list.word = ending_before(start + 2)
    }
    :stored(_) => return false
  }

  true
}

fn Pool.append_slowly(edit self, edit list: Handle, value: u32) fails Full {
  spec wanted = (old self).entries(old list) + [value]

  proved require not (@owns(list) and fits_in_handle(wanted))

  claim if (old self).owns(old list) and succeeds {
    @has_grown_to(old self, old list, list, wanted)
  }

  claim if (old self).owns(old list) and fails { @has_refused(old self, old list, list, wanted) }

  end = @lengthen(edit list, 1)
  @region.words[end - 1] = value
}

// Gives an empty list these values if its handle can hold them, and returns whether it did. A call
// that adds to a list tries this before `lengthen`, which would give it a block.
inline fn Handle.hold_if_empty(edit self, values: [u32]) -> Bool {
  if not @is_empty() { return false }
  @word = Word.holding(values) else return false
  true
}

// Adds entries to the end of a list, for the caller to fill in, and returns the address after them.
// Afterward the list has a block.
inline fn Pool.lengthen(edit self, edit list: Handle, more: Size) -> Int fails Full {
  spec kept = (old self).entries(old list)
  spec wanted = kept.size + more

  claim if (old self).owns(old list) and succeeds {
    @has_changed_only(old self, old list, list)
      and @block_of(list) is some(block)
      and result == block.start + wanted
      and list.word.content() is :stored(last)
      and last == result - 1
      and (every at in 0..kept.size { @region.words.get(block.start + at) == kept[at] })
      and if wanted <= (old self).room_of(old list) {
        block == (old self).block_of(old list)
      } else {
        block.capacity() < max(2 * wanted, 3)
      }
  }

  claim if (old self).owns(old list) and fails and more > 0 {
    @has_refused_block(old self, old list, list, wanted)
  }

  end = if @span_of(list) is some(span) {
    length = span.length() + more
    if size_class.fits(span.block.capacity(), length) {
      span.end() + more
    } else {
      class = size_class.smallest_for(Length.of(length) else fail Full {})
      Int(@region.move(span.block, span.length(), class) else fail Full {}) + length
    }
  } else {
    own = list.word.own_values()
    length = Length.of(own.size + more) else fail Full {}
    block = @region.allocate(size_class.smallest_for(length)) else fail Full {}
    if own is [value] { @region.words[block.start] = value }
    Int(block.start) + length
  }

  list.word = ending_before(end)
  end
}

// Cuts a list down to the first entries of its block.
inline fn Pool.shorten(edit self, edit list: Handle, block: Block, length: Size) {
  spec had = (old self).entries(old list)

  claim if (old self).owns(old list)
      and (old self).block_of(old list) == block
      and length <= had.size {
    @has_shrunk_to(old self, old list, list, had[..length])
  }

  if not size_class.is_sparse(block.capacity(), length) {
    list.word = ending_before(Int(block.start) + length)
  } else if length == 0 {
    @region.release(block)
    list = Handle.empty()
  } else {
    // Removing is how a caller makes room, so in a full pool the list keeps the block that it has.
    start = @region.move(block, length, size_class.after_removal(length)) else block.start
    list.word = ending_before(Int(start) + length)
  }
}
