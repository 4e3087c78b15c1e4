// The four bytes of a handle.
//
//     0xxxxxxx …   a list of one small value, which is the word itself
//     1xxxxxxx …   the address of one of the list's entries in a region
//     11111111 …   the empty list
import ./region { Address }

const address_flag: u32 = 1 << 31
const empty_bits: u32 = 0xffff_ffff

pub type SmallValue = u32 where it < address_flag
pub type Content = empty | single(SmallValue) | stored(Address)

// This is an array so that a single value can be lent as a slice, like any other list.
pub type Word { bits: [u32; 1] }

pub fn Word.of(content: Content) -> Word {
  claim result.content() == content

  bits = match content {
    :empty => empty_bits
    :single(value) => value
    :stored(address) => address_flag + u32(address)
  }

  Word { bits: [bits] }
}

// Returns a word that holds all of these values by itself, if one can.
pub fn Word.holding(values: [u32]) -> Word? {
  claim (result is not none) == (values.size == 0 or (values.size == 1 and values[0] < 1 << 31))
  claim if result is some(word) {
    word.content() is not :stored(_) and word.own_values() == values
  }

  match values {
    [] => Word.of(:empty)
    [value] if value < address_flag => Word.of(:single(value))
    else => none
  }
}

pub fn Word.content(self) -> Content {
  bits = @bits[0]
  if bits < address_flag { return :single(bits) }
  if bits == empty_bits { :empty } else { :stored(bits - address_flag) }
}

pub fn Word.address(self) -> Address? {
  claim if result is some(address) {
    @content() == :stored(address)
  } else {
    @content() is not :stored(_)
  }

  Address.of(Int(@bits[0]) - address_flag)
}

// The address, or a number past the end of every region if there's none. So the comparison that
// checks it against a region also tells whether the list has a block.
pub fn Word.possible_address(self) -> u32 {
  claim if @content() is :stored(address) { result == address } else { result >= region.max_words }

  @bits[0] ^ address_flag
}

// The values that the word itself holds, which is one or none.
pub fn Word.own_values(self) -> [u32] {
  claim if @content() is :single(value) { result == [value] } else { result.is_empty() }

  @bits[..Int(@bits[0] < address_flag)]
}

// Chooses without a branch, for a condition that's hard to predict.
pub fn Word.replaced_if(self, condition: Bool, other: Word) -> Word {
  claim result == if condition { other } else { self }

  Word { bits: [@bits[0] ^ ((@bits[0] ^ other.bits[0]) & all_ones_if(condition))] }
}

// Returns a word that holds just this value if the condition is true and the value is small.
// Otherwise it returns this word. It has no branch either.
pub fn Word.holding_if(self, condition: Bool, value: u32) -> Word {
  claim if condition and value < 1 << 31 {
    result.content() is :single(held) and held == value
  } else {
    result == self
  }

  @replaced_if(condition & (value < address_flag), Word { bits: [value] })
}

pub fn Word.is_stored(self) -> Bool {
  claim result == (@content() is :stored(_))

  @possible_address() < empty_bits - address_flag
}

pub fn all_ones_if(condition: Bool) -> u32 {
  claim result == if condition { 0xffff_ffff } else { 0 }

  0 -% u32(condition)
}
