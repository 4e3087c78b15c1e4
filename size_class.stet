// Decides how large a block each list gets, and when the list moves to another.

// A block of class n has room for 2^n entries. There's no block for just one entry, since a list
// that shrank into it would have to move again at its next append.
pub type SizeClass = Int where 1 <= it <= max_class

// The number of entries in a list that has a block.
pub type Length = Int where 1 <= it <= max_length

// A handle can address just under 2^31 entries, so a block of the next class would never fit.
pub const max_class = 30
pub const max_length = 1 << max_class

pub fn capacity(class: SizeClass) -> Int {
  claim result >= 2 and result.is_power_of_two()

  1 << class
}

pub fn smallest_for(length: Length) -> SizeClass {
  claim length <= capacity(result)
  claim result == 1 or capacity(result) < 2 * length

  max((length - 1).bit_width(), 1)
}

// A list that gets longer stays in its block while it fits.
pub fn fits(room: Size, length: Size) -> Bool { length <= room }

// A list that gets shorter leaves a block that's no more than a quarter full.
pub fn is_sparse(room: Size, length: Size) -> Bool { 4 * length <= room }

// Returns the class for a list that's leaving a sparse block. It has room for another entry, so
// that the next append doesn't move the list back.
pub fn after_removal(length: Length) -> SizeClass {
  require length < max_length

  claim length < capacity(result) < 4 * length

  smallest_for(length + 1)
}
