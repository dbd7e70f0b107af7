// One 32-bit word of the heap:
//
//     | value: 29 bits | is_address: 1 bit | tag: 2 bits |

pub const address_count = 1 << 29

pub type Address = u32 where it < address_count

// Says where the rest of a cell's list is.
pub type Tag =
  | next    // The list continues in the next word.
  | end     // The list ends here.
  | linked  // The next word is a link, which has the address where the list continues.
  | moved   // This word is a forwarder, which has the address of the cell's linked pair.

pub type Word { pub readonly bits: u32 }

pub const tag_mask: u32 = 0b11
const address_flag: u32 = 0b100
const value_shift = 3

pub const blank = Word { bits: 0 }

pub fn of_atom(tag: Tag, atom: u8) -> Word {
  claim result.tag() == tag and not result.is_address() and result.value() == atom

  Word { bits: (u32(atom) << value_shift) | tag_bits(tag) }
}

pub fn of_address(tag: Tag, address: Address) -> Word {
  claim result.tag() == tag and result.is_address() and result.value() == address

  Word { bits: (address << value_shift) | address_flag | tag_bits(tag) }
}

fn tag_bits(tag: Tag) -> u32 {
  match tag {
    :next => 0
    :end => 1
    :linked => 2
    :moved => 3
  }
}

pub fn Word.tag(self) -> Tag {
  match @bits & tag_mask {
    0 => :next
    1 => :end
    2 => :linked
    else => :moved
  }
}

pub fn Word.is_address(self) -> Bool { (@bits & address_flag) != 0 }

pub fn Word.is_ascii_atom(self) -> Bool { (@bits & ~((0x7f << value_shift) | tag_mask)) == 0 }

// Returns the address or the atom.
pub fn Word.value(self) -> Address { @bits >> value_shift }

// Returns the word as it would be if all that it refers to were `offset` words further on.
pub fn Word.relocated(self, offset: Address) -> Word {
  claim result.is_relocated(self, offset)

  if @is_address() { Word { bits: @bits + (offset << value_shift) } } else { self }
}

pub spec fn Word.is_relocated(self, original: Word, offset: Int) -> Bool {
  @tag() == original.tag()
    and @is_address() == original.is_address()
    and @value() == original.value() + if original.is_address() { offset } else { 0 }
}

pub spec fn Word.has_address(self, tag: Tag, address: Int) -> Bool {
  @tag() == tag and @is_address() and @value() == address
}

pub spec fn Word.has_atom(self, tag: Tag, atom: u8) -> Bool {
  @tag() == tag and not @is_address() and @value() == atom
}

pub spec fn Word.is_packed_atom(self, atom: u8) -> Bool {
  @has_atom(:next, atom) or @has_atom(:end, atom)
}

// A set of words whose bits are consecutive numbers, so that one comparison tests for any of them.
pub type WordSet { first: u32, count: Size }

pub inline fn WordSet.has(self, held: Word) -> Bool { (held.bits -% @first) < @count }

pub fn WordSet.only(one: Word) -> WordSet {
  claim every held: Word { result.has(held) == (held == one) }

  WordSet { first: one.bits, count: 1 }
}

pub fn WordSet.packed(atom: u8) -> WordSet {
  claim every held: Word { result.has(held) == held.is_packed_atom(atom) }

  WordSet { first: of_atom(:next, atom).bits, count: 2 }
}

pub fn WordSet.below(limit: Size) -> WordSet {
  require limit <= address_count
  claim every held: Word { result.has(held) == (held.value() < limit) }

  WordSet { first: 0, count: limit << value_shift }
}

// Gives a word an address, and either keeps its tag or replaces it, with no branch.
pub type Retagger { kept: TagBits, added: TagBits }

type TagBits = u32 where it <= tag_mask

// With no tag, it keeps the word's own.
pub fn Retagger.new(tag: Tag?) -> Retagger {
  claim every held: Word { result.tag_for(held) == (tag else held.tag()) }

  replacement = tag else return Retagger { kept: tag_mask, added: 0 }
  Retagger { kept: 0, added: tag_bits(replacement) }
}

pub spec fn Retagger.tag_for(self, held: Word) -> Tag {
  Word { bits: (held.bits & @kept) | @added }.tag()
}

pub inline fn Retagger.pointed(self, held: Word, address: Address) -> Word {
  claim result.has_address(@tag_for(held), address)

  Word { bits: (address << value_shift) | address_flag | (held.bits & @kept) | @added }
}

// This many words fill a few vectors.
pub const row_words = 24

// An address that leaves room for any of a row's own to be added to it.
pub type RowOffset = u32 where it < address_count - 256

// Words whose addresses are all small, kept in a form that vector code can relocate. Blanks pad it.
pub type Row {
  bits: [SmallBits; row_words],
  address_masks: [u32; row_words],
  pub readonly size: RowSize,
}
  claim every at in 0..row_words { @address_masks[at] == address_mask(Word { bits: @bits[at] }) }

fn address_mask(held: Word) -> u32 {
  if held.is_address() { u32.max_value() } else { 0 }
}

pub type SmallBits = u32 where it < 256 << value_shift
pub type RowSize = Int where 0 <= it <= row_words

pub fn Row.new(words: [Word]) -> Row {
  claim result.size == words.size and every at, held in words { result.word(at) == held }

  var row = Row { bits: [0; row_words], address_masks: [0; row_words], size: words.size }
  for at, held in words {
    row.bits[at] = held.bits
    row.address_masks[at] = address_mask(held)
  }

  row
}

pub inline fn Row.word(self, at: Int) -> Word { Word { bits: @bits[at] } }

pub inline fn Row.relocated(self, at: Int, offset: RowOffset) -> Word {
  claim result.is_relocated(@word(at), offset)

  Word { bits: @bits[at] + ((offset << value_shift) & @address_masks[at]) }
}

test "a row relocates as its words do" (tag: Tag, value: u8, offset: RowOffset) {
  words = [of_atom(tag, value), of_address(tag, value)]
  for at, held in words {
    expect Row(words).relocated(at, offset) == held.relocated(offset)
  }
}

test "a word gives back its tag and its atom" (tag: Tag, atom: u8) {
  word = of_atom(tag, atom)
  expect word.tag() == tag and not word.is_address() and word.value() == atom
}

test "a word gives back its tag and its address" (tag: Tag, address: Address) {
  word = of_address(tag, address)
  expect word.tag() == tag and word.is_address() and word.value() == address
}

expect of_address(:moved, address_count - 1).bits == 0xffff_ffff
