// Compares the pool, as a user sees it, with a plain list of lists.
import listpool { Handle, Pool }
import random

// With so few lists, steps often meet the same one. A position is scaled to fit its list.
const list_count = 4
type Pick = Int where 0 <= it < list_count
type Position = u16
type Count = Int where 0 <= it <= 1500

type Change =
  | append(u32)
  | extend(u32, Count)
  | insert(Position, u32)
  | set(Position, u32)
  | remove(Position)
  | pop
  | truncate(Position)
  | clear
  | split_into(Pick, Position)
  | join_from(Pick)
  | filter(u8)
  | rewrite(u32, u32)
  | sort
  | drop_repeats
  | replace_range(Position, Position, u32, Count)
  | combine(SetCall, Pick)
  | reserve(Count)

type SetCall = union | intersection | difference

data Step { pick: Pick, change: Change }

type Trial {
  pool: Pool,
  lists: List<Handle>,
  model: List<List<u32>>,
  max_bytes: Int,

  // For each list, the length that room was reserved for, or 0 if it has got shorter since.
  reserved: List<Int>,
}

fn Trial.new(max_bytes: listpool.ByteLimit, count: Size = list_count) -> Trial {
  lists = List.filled_by(count, _ => Handle.empty())
  (model, reserved) = (List.filled(count, List<u32>()), List.filled(count, 0))
  Trial { pool: Pool.new(max_bytes), lists, model, max_bytes, reserved }
}

// Each of the bits stands for one remainder by eight.
fn has_remainder(value: u32, remainders: u8) -> Bool { (remainders >> (value % 8)) & 1 == 1 }

// Each change goes to the pool first, so the model is left as it was if the pool refuses.
fn Trial.apply(edit self, pick: Size, change: Change) {
  size = @model[pick].size
  match change {
    :append(value) => {
      @pool.append(edit @lists[pick], value)
      @model[pick].push(value)
    }
    :extend(first, count) => {
      values = List.filled_by(count, i => first +% u32(i))
      @pool.extend(edit @lists[pick], values)
      @model[pick].extend(values)
    }
    :insert(position, value) => {
      @pool.insert(edit @lists[pick], position % (size + 1), value)
      @model[pick].insert(position % (size + 1), value)
    }
    :set(position, value) => if size > 0 {
      @pool.set(edit @lists[pick], position % size, value)
      @model[pick][position % size] = value
    }
    :remove(position) => if size > 0 {
      expect @pool.remove(edit @lists[pick], position % size)
        == @model[pick].remove(position % size)
    }
    :pop => expect @pool.pop(edit @lists[pick]) == @model[pick].pop()
    :truncate(position) => {
      @pool.truncate(edit @lists[pick], position % (size + 2))
      @model[pick].truncate(position % (size + 2))
    }
    :clear => {
      @pool.clear(edit @lists[pick])
      @model[pick].clear()
    }
    :split_into(other, position) => {
      tail = @pool.split(edit @lists[pick], position % (size + 1))
      @pool.clear(edit @lists[other])
      @lists[other] = tail
      model_tail = @model[pick].split_off(position % (size + 1))
      @model[other] = model_tail
    }
    :join_from(other) => if other != pick {
      @lists.edit_two(pick, other, (edit list, edit rest) => @pool.join(edit list, edit rest))
      @model.edit_two(pick, other, (edit list, edit rest) => list.append(rest.take()))
    }
    :filter(remainders) => {
      var asked = List<u32>()
      gone = @pool.filter(edit @lists[pick], value => {
        asked.push(value)
        has_remainder(value, remainders)
      })

      expect asked == @model[pick]
      @model[pick].retain(value => has_remainder(value, remainders))
      expect gone == size - @model[pick].size
    }
    :rewrite(kept_bits, flipped_bits) => {
      var asked = List<u32>()
      @pool.rewrite(edit @lists[pick], value => {
        asked.push(value)
        (value & kept_bits) ^ flipped_bits
      })

      expect asked == @model[pick]
      @model[pick] = @model[pick].map(value => (value & kept_bits) ^ flipped_bits)
    }
    :sort => {
      @pool.sort(edit @lists[pick])
      @model[pick].sort()
    }
    :drop_repeats => {
      gone = @pool.drop_repeats(edit @lists[pick])
      @model[pick].dedup()
      expect gone == size - @model[pick].size
    }
    :replace_range(position, width, first, count) => {
      from = position % (size + 1)
      to = from + width % (size - from + 1)
      values = List.filled_by(count, i => first +% u32(i))
      @pool.replace_range(edit @lists[pick], from, to, values)
      @model[pick] = @model[pick][..from] + values + @model[pick][to..]
    }
    :combine(call, other) => if other != pick and is_set(@model[pick]) and is_set(@model[other]) {
      @combine(call, pick, other)
    }
    :reserve(count) => {
      room = @pool.reserve(edit @lists[pick], count)
      expect room == max(@pool.capacity(@lists[pick]) - size, 0)
      expect room >= count or size == 0
    }
  }
}

fn is_set(values: [u32]) -> Bool { values.is_sorted() and Set.of(values).size == values.size }

fn Trial.combine(edit self, call: SetCall, pick: Size, other: Size) {
  has_changed = @lists.edit_two(pick, other, (edit list, edit rest) => match call {
    :union => @pool.union(edit list, rest)
    :intersection => @pool.intersection(edit list, rest)
    :difference => @pool.difference(edit list, rest)
  })

  (first, second) = (Set.of(@model[pick]), Set.of(@model[other]))
  wanted = match call {
    :union => first.union(second)
    :intersection => first.intersection(second)
    :difference => first.difference(second)
  }

  expect has_changed == (wanted != first)
  @model[pick] = wanted.keys().sorted()
}

// Returns false if the pool refused the change.
fn Trial.attempt(edit self, pick: Size, change: Change) -> Bool {
  @apply(pick, change) catch listpool.Full(_) { return false }
  true
}

// Takes a step and checks every list. It returns false if the pool refused the step.
fn Trial.run(edit self, step: Step) -> Bool {
  was_taken = @attempt(step.pick, step.change)
  @check_lists()
  was_taken
}

fn Trial.check_lists(self) {
  for i, list in @lists {
    expect @pool.values(list) == @model[i] and list.is_empty() == @model[i].is_empty()
    expect not list.is_empty() or @pool.capacity(list) == 0
  }

  // No block is lost, and none has anything in it but entries and room for more.
  expect @pool.used_bytes() == 4 * @lists.sum(list => Int(@pool.capacity(list)))
  expect @pool.used_bytes() <= @pool.region_bytes() <= @max_bytes
}

// The plain rule for a list's capacity, from what that was before the list came to these values,
// and the length that it has room reserved for.
fn plain_capacity(before: Int, values: [u32], reserved: Int) -> Int {
  if values.is_empty() { return 0 }
  length = max(values.size, reserved)
  if before == 0 and length == 1 and values[0] < 1 << 31 { return 0 }
  if length <= before < 4 * length { return before }

  needed = if length > before { length } else { length + 1 }
  var capacity = 2
  while capacity < needed { capacity *= 2 }
  capacity
}

// Takes a step for which there's room, and checks that each list has the block that it should.
fn Trial.run_with_room(edit self, step: Step) {
  var before = @lists.map(list => Int(@pool.capacity(list)))
  sizes = @model.map(values => Int(values.size))
  (pick, size) = (step.pick, sizes[step.pick])

  // A list that changes hands whole keeps its block, and any room that's reserved in it.
  match step.change {
    :split_into(other, position) => {
      is_whole = position % (size + 1) == 0
      before[other] = if is_whole { before[pick] } else { 0 }
      @reserved[other] = if is_whole { @reserved[pick] } else { 0 }
    }
    :join_from(other) => if size == 0 {
      before[pick] = before[other]
      @reserved[pick] = @reserved[other]
    }
    :reserve(count) => if size > 0 { @reserved[pick] = max(@reserved[pick], size + count) }
    else => {}
  }

  expect @run(step)
  for i, list in @lists {
    is_new = step.change is :split_into(other, _) and other == i
    if @model[i].size < sizes[i] and not is_new { @reserved[i] = 0 }
    expect @pool.capacity(list) == plain_capacity(before[i], @model[i], @reserved[i])
  }

  expect @has_no_sparse_block()
}

// Whether every block is a power of two, and more than a quarter full or reserved.
fn Trial.has_no_sparse_block(self) -> Bool {
  for i, list in @lists {
    capacity = @pool.capacity(list)
    length = max(@pool.values(list).size, @reserved[i])
    if capacity != 0 and not (capacity.is_power_of_two() and capacity < 4 * length) { return false }
  }

  true
}

fn Trial.check_freeze(take self) {
  Trial { pool, lists, model, .. } = take self
  (frozen, handles) = pool.freeze(lists)
  expect handles.map(handle => copy frozen.values(handle)) == model

  in_region = model.filter(list => list.size > 1 or list.any(value => value >= 1 << 31))
  expect frozen.region_bytes() == 4 * in_region.sum(list => Int(list.size))
}

test "a pool agrees with plain lists" (steps: List<Step>) {
  var trial = Trial.new(listpool.max_region_bytes)
  for step in steps { trial.run_with_room(step) }
  trial.check_freeze()
}

test "a pool that runs out of room changes nothing when it refuses" (
  limit: u16,
  steps: List<Step>,
) {
  var trial = Trial.new(limit / 2)
  for step in steps { _ = trial.run(step) }
  trial.check_freeze()
}

// Half of the values fit in a handle, and the lists stay short, so they often change class.
fn random_step(edit rng: random.Rng) -> Step {
  value = u32(rng.below(1 << 32))
  position = u16(rng.below(1 << 16))
  other = rng.below(list_count)
  change: Change = match rng.below(22) {
    0..=2 => :append(value)
    3 => :extend(value, rng.below(20))
    4 => :insert(position, value)
    5 => :set(position, value)
    6 | 7 => :remove(position)
    8 | 9 => :pop
    10 => :truncate(position)
    11 => :clear
    12 => :split_into(other, position)
    13 => :join_from(other)
    14 => :filter(u8(rng.below(256)))
    15 => :rewrite(if rng.below(2) == 0 { u32.max_value() } else { 6 }, value)  // 6 makes repeats.
    16 => :sort
    17 => :drop_repeats
    18 => :replace_range(position, u16(rng.below(1 << 16)), value, rng.below(6))
    19 => :reserve(rng.below(40))
    else => :combine(SetCall.all[rng.below(SetCall.all.size)], other)
  }

  Step { pick: rng.below(list_count), change }
}

test "a long run agrees with plain lists, with and without enough room" (seed: u32) {
  var rng = random.new(seed), refusals = 0
  var roomy = Trial.new(listpool.max_region_bytes), cramped = Trial.new(3 * 4096)
  for _ in 0..2000 {
    step = random_step(edit rng)
    roomy.run_with_room(step)
    if not cramped.run(step) { refusals += 1 }
  }

  expect refusals > 0
  roomy.check_freeze()
  cramped.check_freeze()
}

// Most lists in the other tests aren't sets, or have no value in common.
test "calls on sets that overlap agree with plain sets, with and without enough room" (seed: u32) {
  var rng = random.new(seed)
  var roomy = Trial.new(listpool.max_region_bytes), cramped = Trial.new(2 * 4096)
  range = 2 << rng.below(6)
  lowest = (1 << 31) - rng.below(range)
  for _ in 0..200 {
    pick = rng.below(list_count)
    changes: List<Change> = if rng.below(3) == 0 {
      [:extend(u32(lowest + rng.below(range)), rng.below(range / 2 + 1)), :sort, :drop_repeats]
    } else {
      [:combine(SetCall.all[rng.below(SetCall.all.size)], rng.below(list_count))]
    }

    for change in changes {
      roomy.run_with_room(Step { pick, change })
      _ = cramped.run(Step { pick, change })
    }
  }

  roomy.check_freeze()
  cramped.check_freeze()
}

// This frees enough blocks for their pages to go to other classes, again and again.
test "lists that grow and shrink in waves agree with plain lists" {
  var rng = random.new(each(1, 2)), pool = Pool.new(), most_used = 0
  var lists = List.filled_by(3000, _ => Handle.empty()), model = List.filled(3000, List<u32>())
  for _ in 0..3 {
    for _ in 0..17 {
      for i, edit list in lists {
        value = u32(rng.below(1 << 32))
        pool.append(edit list, value)
        model[i].push(value)
      }
    }

    most_used = max(most_used, pool.used_bytes())
    for i, edit list in lists {
      expect pool.values(list) == model[i]
      size = if rng.below(200) == 0 { 17 } else { rng.below(5) }
      pool.truncate(edit list, size)
      model[i].truncate(size)
    }

    for i, list in lists { expect pool.values(list) == model[i] }
    expect pool.used_bytes() == 4 * lists.sum(list => Int(pool.capacity(list)))
  }

  // If each class kept its pages, the region would be nearly twice what was used.
  expect 2 * pool.region_bytes() < 3 * most_used
}

// Each wave fills the pool with lists of one size until it refuses, edits them at random while it's
// full, and then clears most of them. The region can't grow after the first, so the later waves
// only get far if pages change class.
test "a full pool agrees with plain lists while its pages change class" (seed: u32) {
  set_time_limit(120s)
  limit = 40 * 4096
  var rng = random.new(seed), trial = Trial.new(limit, 3000), sizes = [16, 32, 64, 256, 1024]
  rng.shuffle(edit sizes)
  for size in sizes {
    var filled = 0
    while trial.attempt(filled, :extend(u32(rng.below(1 << 32)), size - trial.model[filled].size)) {
      filled += 1
    }

    trial.check_lists()
    expect trial.pool.region_bytes() == limit and 4 * size * filled > limit / 3

    var refusals = 0
    for _ in 0..300 {
      (pick, change) = (rng.below(filled), random_step(edit rng).change)
      used = trial.pool.used_bytes()
      if not trial.attempt(pick, change) {
        refusals += 1
        expect trial.pool.used_bytes() == used
      }

      expect trial.pool.values(trial.lists[pick]) == trial.model[pick]
    }

    expect refusals > 0
    trial.check_lists()

    // The few that are left keep their pages from being given up.
    for pick in 0..trial.lists.size {
      is_kept = pick % max(filled / 3, 1) == 1 and trial.model[pick].size <= 16
      if not is_kept { trial.apply(pick, :clear) }
    }

    trial.check_lists()
  }

  trial.check_freeze()
}

// These lists soon take several pages, so it matters where the free ones are.
fn long_step(edit rng: random.Rng) -> Step {
  if rng.below(2) == 0 { return random_step(edit rng) }

  count = rng.below(1 + (1500 >> rng.below(4)))
  change: Change = if rng.below(3) == 0 { :reserve(count) } else { :extend(7, count) }
  Step { pick: rng.below(list_count), change }
}

test "once every list is empty, a pool takes and refuses just what a new one does" (seed: u32) {
  set_time_limit(120s)
  var rng = random.new(seed)
  limit = 4096 * (1 + rng.below(24))
  var used = Trial.new(limit)
  endings: List<Change> = [:clear, :truncate(0), :filter(0)]
  for _ in 0..4 {
    var fresh = Trial.new(limit)
    for _ in 0..rng.below(100) {
      step = long_step(edit rng)
      expect used.attempt(step.pick, step.change) == fresh.attempt(step.pick, step.change)
      expect used.pool.used_bytes() == fresh.pool.used_bytes()
    }

    used.check_lists()
    for pick in 0..list_count { used.apply(pick, endings[rng.below(endings.size)]) }
  }
}
