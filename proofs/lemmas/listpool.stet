// Lemmas on what a pool's call leaves alone.
part of listpool

// A call that changes one list leaves each of the others with its values and its block.
pub proof fn others_are_kept(before: Pool, after: Pool, was: Handle, now: Handle, other: Handle) {
  require after.has_changed_only(before, was, now), before.owns(other), before.are_apart(other, was)

  claim after.has_kept(before, other) and after.are_apart(other, now)

  // Each word of the other list's block is as it was. Saying so saves a long search.
  if before.block_of(other) is some(block) {
    prove every address in Int(block.start)..block.end() {
      before.region.other_at(address, before.block_of(was)) == block
        and after.region.other_at(address, after.block_of(now)) == block
        and after.region.words.get(address) == before.region.words.get(address)
    }

    prove after.region.other_at(block.end() - 1, after.block_of(now)) == block
    prove after.region.has_lent(block)
  }
}

// So does a call that changes two.
pub proof fn thirds_are_kept(
  before: Pool,
  after: Pool,
  was: Handle,
  other_was: Handle,
  now: Handle,
  other_now: Handle,
  third: Handle,
) {
  require after.has_changed_two(before, was, other_was, now, other_now), before.owns(third)
  require before.are_apart(third, was), before.are_apart(third, other_was)

  claim after.has_kept(before, third)
  claim after.are_apart(third, now) and after.are_apart(third, other_now)

  if before.block_of(third) is some(block) {
    prove every address in Int(block.start)..block.end() {
      before.third_at(address, was, other_was) == block
        and after.third_at(address, now, other_now) == block
        and after.region.words.get(address) == before.region.words.get(address)
    }

    prove after.third_at(block.end() - 1, now, other_now) == block
    prove after.region.has_lent(block)
  }
}
