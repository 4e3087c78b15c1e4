import random

test "small blocks lie side by side, with a page for each class" {
  var region = Region.new(max_words)
  starts = [1, 1, 3, 1, 3].map(class => region.allocate(class)?.start)
  expect starts == [0, 2, 1024, 4, 1032]
  expect region.words.size == 2048 and region.used_words() == 22
}

test "a block that was released is used again" (class: TestClass) {
  var region = Region.new(max_words)
  _ = region.allocate(1)  // This stays in use, so that the region doesn't start afresh.
  block = try region.allocate(class)
  region.release(block)
  expect region.used_words() == 2
  expect region.allocate(class) == block
}

test "the region grows right up to its limit, and no further" {
  var region = Region.new(3 * page_words)
  expect region.allocate(12) is none
  expect region.allocate(11) is not none
  for _ in 0..4 { expect region.allocate(8) is not none }
  expect region.allocate(8) is none and region.allocate(1) is none
  expect region.words.size == 3 * page_words and region.used_words() == 3 * page_words
}

test "a copy of any short length moves just its own words, however the ranges overlap" {
  var region = Region.new(max_words)
  _ = region.allocate(4)
  for i in 0..16 { region.words[i] = u32(100 + i) }
  (from, to, count) = (each(0..6), each(0..6), each(0..10))
  var expected = copy region.words
  expected.copy_items(from, to, count)
  region.copy_words(from, to, count)
  expect region.words == expected
}

// This has blocks that are smaller than a page, the same size, and larger.
type TestClass = Int where 1 <= it <= 12
type Step = allocate(TestClass) | release(u8)

test "blocks never overlap, and every address leads to its own block" (steps: List<Step>) {
  var region = Region.new(max_words), held = List<Block>()
  for step in steps {
    match step {
      :allocate(class) => {
        block = try region.allocate(class)
        expect block.class() == class and end_of(block) <= region.words.size
        expect held.all(other => end_of(other) <= block.start or end_of(block) <= other.start)

        // Its owner may write anything there.
        region.words[block.start..end_of(block)].fill(7)
        held.push(block)
      }
      :release(pick) => if not held.is_empty() {
        region.release(held.remove(Int(pick) % held.size))
      }
    }

    expect region.used_words() == held.sum(block => block.capacity())
  }

  for block in held {
    for address in block.start..end_of(block) {
      expect region.block_at(u32(address)) == block and region.words[address] == 7
    }
  }
}

fn end_of(block: Block) -> Int { Int(block.start) + block.capacity() }

test "a page goes to another class once all of its blocks are free, and not before" {
  var region = Region.new(max_words)
  blocks = List.filled_by(20 * 4, _ => region.allocate(8) else panic("there's room"))
  for block in blocks[1..] { region.release(block) }
  for _ in 0..19 { expect (try region.allocate(10)).start >= page_words }
  expect region.words.size == 20 * page_words and region.used_words() == 19 * page_words + 256
  expect (try region.allocate(10)).start == 20 * page_words
  expect (try region.allocate(8)).start < page_words
}

// Returns a region with room for this many pages, after a first one that stays in use. Otherwise it
// would start afresh when the others' blocks were released, and reclaim nothing.
fn region_with_kept_page(page_count: Size) -> Region {
  var region = Region.new((1 + page_count) * page_words)
  _ = region.allocate(page_class)
  region
}

test "a full region with no free page refuses, and loses no block" {
  var region = region_with_kept_page(40)
  blocks = List.filled_by(40 * 2, _ => region.allocate(9) else panic("there's room"))
  for i in 0..blocks.size by 2 { region.release(blocks[i]) }
  expect region.allocate(3) is none
  expect region.stocks[9].free.size == 40 and region.stocks[9].idle_count == 0
  expect region.used_words() == 21 * page_words

  for i in 1..blocks.size by 2 { region.release(blocks[i]) }
  starts = List.filled_by(40, _ => (region.allocate(10) else panic("a page is free")).start)
  expect starts.sorted() == List.filled_by(40, i => u32((1 + i) * page_words))
  expect region.allocate(9) is none
}

test "a class gives up all of its pages once the last block on each is released" {
  class = each(1..page_class)
  var region = region_with_kept_page(20), blocks = List<Block>()
  while region.allocate(class) is some(block) { blocks.push(block) }
  for block in blocks.filter(block => block.start % page_words != 0) { region.release(block) }
  expect region.allocate(page_class) is none

  for block in blocks.filter(block => block.start % page_words == 0) { region.release(block) }
  for _ in 0..20 { expect region.allocate(page_class) is not none }
}

test "the blocks of any small class fill a limited region, and then give it to any other" {
  (first, second) = (each(1..=page_class), each(1, 7, 8, page_class))
  var region = Region.new(17 * page_words), blocks = List<Block>()
  while region.allocate(first) is some(block) { blocks.push(block) }
  expect blocks.size == (17 * page_words) >> first

  kept = blocks.swap_remove(blocks.size / 2)
  for block in blocks { region.release(block) }
  var given = 0
  while region.allocate(second) is some(block) {
    expect end_of(block) <= kept.start or end_of(kept) <= block.start
    expect region.block_at(block.start + block.mask) == block
    given += block.capacity()
  }

  expect region.block_at(kept.start) == kept
  expect given == 17 * page_words - if first == second { kept.capacity() } else { page_words }
}

// Whether a region of this many pages has a place for a block, judging only by the blocks in use.
fn has_place(page_count: Int, held: [Block], capacity: Int) -> Bool {
  var used = List.filled(page_count, 0), sizes = List.filled(page_count, 0)
  for block in held {
    for page in block.start / page_words..end_of(block).ceil_div(page_words) {
      used[page] += min(block.capacity(), page_words)
      sizes[page] = block.capacity()
    }
  }

  var unused_pages = 0
  for page in 0..page_count {
    unused_pages = if used[page] == 0 { unused_pages + 1 } else { 0 }
    if unused_pages * page_words >= capacity { return true }
    if sizes[page] == capacity and used[page] < page_words { return true }
  }

  false
}

test "a block is only refused if the blocks in use leave no place for it" (seed: u32) {
  var rng = random.new(seed), held = List<Block>()
  page_count = 1 + rng.below(16)
  var region = Region.new(page_count * page_words + rng.below(page_words))
  for _ in 0..60 {
    class = 1 + rng.below(page_class + 4)
    for _ in 0..=rng.below(1 + ((3 * page_words) >> class)) {
      block = region.allocate(class) else {
        expect not has_place(page_count, held, 1 << class)
        break
      }

      held.push(block)
    }

    // The latest blocks tend to free whole pages, and others tend to leave holes.
    is_scattered = rng.below(2) == 0
    for _ in 0..rng.below(1 + (held.size >> rng.below(6))) {
      region.release(held.remove(if is_scattered { rng.below(held.size) } else { held.size - 1 }))
    }

    expect region.used_words() == held.sum(block => block.capacity())
  }
}

test "the room that any class has finished with goes to any other before the region grows" {
  (first, second) = (each(3, 9, 10, 11, 14), each(3, 9, 10, 11, 14))
  var region = Region.new(max_words)
  _ = region.allocate(1)
  blocks = List.filled_by((32 * page_words) >> first, _ => region.allocate(first))
  for block in blocks { region.release(try block) }
  for _ in 0..(32 * page_words) >> second { _ = region.allocate(second) }
  expect region.words.size == 33 * page_words
}

// Smaller classes can keep a few free pages, so a block of theirs is never released here.
test "the region only grows if the blocks in use leave no place for the new one" (seed: u32) {
  var rng = random.new(seed), region = Region.new(max_words), held = List<Block>()
  for _ in 0..150 {
    class = page_class - 2 + rng.below(8)
    page_count = region.words.size / page_words
    block = try region.allocate(class)
    expect region.words.size == page_count * page_words
      or not has_place(page_count, held, 1 << class)
    held.push(block)

    for _ in 0..min(rng.below(4), held.size) {
      at = rng.below(held.size)
      if held[at].class() > page_class { region.release(held.remove(at)) }
    }
  }
}

// The region is large enough for a class to put off its sweeps. One block is left on each page, so
// that a few releases can then empty many pages.
test "a short block is only refused if at most a sixteenth of the pages are unused" (seed: u32) {
  set_time_limit(120s)
  var rng = random.new(seed), held = List<Block>()
  page_count = 17 + rng.below(48)
  var region = Region.new(page_count * page_words)
  for _ in 0..3 {
    classes = List.filled_by(1 + rng.below(3), _ => 1 + rng.below(1 + rng.below(page_class + 2)))
    while region.allocate(classes[rng.below(classes.size)]) is some(block) { held.push(block) }
    for block in held.filter(block => block.start % page_words != 0) { region.release(block) }
    held.retain(block => block.start % page_words == 0)

    for _ in 0..20 {
      class = 1 + rng.below(page_class)
      while region.allocate(class) is some(block) { held.push(block) }

      var used_pages = Set<Int>()
      for block in held {
        for page in block.start / page_words..end_of(block).ceil_div(page_words) {
          used_pages.add(page)
        }
      }

      expect 16 * (page_count - used_pages.size) <= page_count
      for block in held.filter(block => block.start % page_words != 0) { region.release(block) }
      held.retain(block => block.start % page_words == 0)
      for _ in 0..min(rng.below(10), held.size) {
        region.release(held.remove(rng.below(held.size)))
      }
    }
  }
}
