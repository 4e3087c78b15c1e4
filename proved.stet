// Laws about several calls. This file is only here for its proofs, and users can't import it.
import ./size_class { Length, SizeClass }

// Appends and removes one entry by turns, starting with either, and counts the changes of class.
pub fn moves_when_alternating(
  start: SizeClass,
  shorter: Length,
  is_long: Bool,
  turns: Size,
) -> Int {
  require shorter < 1 << size_class.max_class
  require shorter + Int(is_long) <= size_class.capacity(start)

  claim result <= 1

  var class = start, has_extra = is_long, moves = 0
  for _ in 0..turns {
    invariant shorter + Int(has_extra) <= size_class.capacity(class)
    invariant moves == 0 or (moves == 1 and shorter < size_class.capacity(class) < 4 * shorter)

    next = if has_extra {
      size_class.after_removal(class, shorter)
    } else {
      size_class.after_growth(class, shorter + 1)
    }

    if next != class { moves += 1 }
    class = next
    has_extra = not has_extra
  }

  moves
}
