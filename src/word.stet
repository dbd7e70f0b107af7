// One 32-bit word of the heap:
//
//     | value: 29 bits | is_address: 1 bit | tag: 2 bits |

pub const address_count = 1 << 29

pub type Address = u32 where it < address_count

// Says where the rest of a cell's list is.
pub type Tag =
  | next    // The list continues in the next word.
  | end     // The list ends here.
  | linked  // The next word is a link, which has the address where the list continues.
  | moved   // This word is a forwarder, which has the address of the cell's linked pair.

pub type Word { pub readonly bits: u32 }

pub const tag_mask: u32 = 0b11
const address_flag: u32 = 0b100
const value_shift = 3

pub const blank = Word { bits: 0 }

pub fn of_atom(tag: Tag, atom: u8) -> Word {
  claim result.tag() == tag and not result.is_address() and result.value() == atom

  Word { bits: (u32(atom) << value_shift) | tag_bits(tag) }
}

pub fn of_address(tag: Tag, address: Address) -> Word {
  claim result.tag() == tag and result.is_address() and result.value() == address

  Word { bits: (address << value_shift) | address_flag | tag_bits(tag) }
}

fn tag_bits(tag: Tag) -> u32 {
  match tag {
    :next => 0
    :end => 1
    :linked => 2
    :moved => 3
  }
}

pub fn Word.tag(self) -> Tag {
  match @bits & tag_mask {
    0 => :next
    1 => :end
    2 => :linked
    else => :moved
  }
}

pub fn Word.is_address(self) -> Bool { (@bits & address_flag) != 0 }

// Returns the address or the atom.
pub fn Word.value(self) -> Address { @bits >> value_shift }

pub fn Word.retagged(self, tag: Tag) -> Word {
  claim result.tag() == tag and result.is_address() == @is_address() and result.value() == @value()

  Word { bits: (@bits & ~tag_mask) | tag_bits(tag) }
}

// Returns the word as it would be if all that it refers to were `offset` words further on.
pub fn Word.relocated(self, offset: Address) -> Word {
  claim result.tag() == @tag() and result.is_address() == @is_address()
  claim result.value() == @value() + if @is_address() { offset } else { 0 }

  if @is_address() { Word { bits: @bits + (offset << value_shift) } } else { self }
}

test "a word gives back its tag and its atom" (tag: Tag, atom: u8) {
  word = of_atom(tag, atom)
  expect word.tag() == tag and not word.is_address() and word.value() == atom
}

test "a word gives back its tag and its address" (tag: Tag, address: Address) {
  word = of_address(tag, address)
  expect word.tag() == tag and word.is_address() and word.value() == address
}

expect of_address(:moved, address_count - 1).bits == 0xffff_ffff
