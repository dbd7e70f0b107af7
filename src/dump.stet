// Shows the heap word by word.
import ./heap { Heap }
import ./pages { Page }
import ./word { Address, Tag, Word }

// The addresses on a page differ only in their last four digits.
const page_words = 10_000

// Calls `add` with the lines for the words in use, many at a time.
pub fn write<E>(store: Heap, add: nonblocking fn([u8]) fails E) {
  words = store.words()
  digits = "{words.size}".size
  pages.write(words.size.ceil_div(page_words), 32, (number, edit page) => {
    if number == 0 {
      write_plainly(words.first_items(page_words), digits, edit page)
    } else {
      write_page(words, number, digits - 4, edit page)
    }
  }, add)
}

// Writes the lines from address 0, which needn't have four digits.
fn write_plainly(words: [Word], digits: Size, edit page: Page) {
  var previous: Tag = :end
  for address, held in words {
    (tag, contents) = if previous == :linked {
      ("", "link to {held.value()}")
    } else if held.tag() == :moved {
      ("moved", "to {held.value()}")
    } else if held.is_address() {
      (held.tag().name, "list at {held.value()}")
    } else {
      (held.tag().name, "{Char(u8(held.value()))}")
    }

    page.add("{"{address}".pad_start(digits)}  {tag.pad_end(6)}  {contents}\n")
    previous = held.tag()
  }
}

// A line from just after its address, up to any address that the word holds.
type Tail { bytes: [u8; 31], size: u8 }

fn Tail.new(tag: Str, contents: Str) -> Tail {
  text = "  {tag.pad_end(6)}  {contents}"
  var tail = Tail { bytes: [0; 31], size: u8(text.size) }
  tail.bytes[..text.size].copy_from(text.bytes)
  tail
}

// These are by the bits of the word's tag.
const tags: [Tag; 4] = [:next, :end, :linked, :moved]

const address_tails =
  tags.map(tag => Tail(tag.name, if tag == :moved { "to " } else { "list at " }))

const link_tail = Tail("", "link to ")

// These are by all the bits of a word that holds an ASCII atom. Each starts with room for four
// digits.
const atom_tails = List.filled_by(1024, bits => {
  var bytes = [u8(0); 16]
  bytes[4..].copy_from(Tail(tags[bits % 4].name, "{Char(u8(bits / 8))}\n").bytes[..atom_tail_size])
  bytes
})

const atom_tail_size = 12

const four_digits = List.filled_by(10_000, n => n.zero_pad(4).bytes.load_le32(0))

// The most bytes that writing a line touches.
const line_room = 48

type PrefixWidth = Int where 1 <= it <= 5

// The stores are of fixed sizes, and each overwrites any bytes too many from the one before.
simd fn write_page(words: [Word], number: Size, width: PrefixWidth, edit page: Page) {
  prefix = "{number}".pad_start(width).pad_end(8).bytes.load_le64(0)
  first = number * page_words
  own = words[first..min(first + page_words, words.size)]
  var at = 0, k = 0
  while k < own.size {
    // This is enough if all but one of the rest are atoms.
    page.make_room(at + (own.size - k) * (width + 4 + atom_tail_size) + line_room)
    edit bytes = page.bytes[..]
    own.prefetch(k + 256)
    (k, at) = write_atoms(own, k, prefix, width, edit bytes, at)
    if k == own.size { break }

    held = own[k]
    if not held.is_address() { panic("plants are made of ASCII symbols") }
    is_link = words[first + k - 1].tag() == :linked
    tail = if is_link { link_tail } else { address_tails[held.bits & word.tag_mask] }
    edit line = bytes[at..at + line_room]
    line.store_le64(0, prefix)
    line.store_le32(width, four_digits[k])
    line[width + 4..width + 28].copy_from(tail.bytes[..24])
    end = width + 4 + tail.size
    at += end + write_address(held.value(), edit line[end..])
    k += 1
  }

  page.size = at
}

// Writes lines from the word `first` and the byte `start`, until a word isn't an atom. Returns
// where it stopped in each.
inline fn write_atoms(
  own: [Word],
  first: Size,
  prefix: u64,
  width: PrefixWidth,
  edit bytes: [u8],
  start: Size,
) -> (Int, Int) {
  require own.size <= page_words

  var at = start
  for k in first..own.size {
    held = own[k]
    if not held.is_ascii_atom() { return (k, at) }
    edit line = bytes[at..at + line_room]
    line.store_le64(0, prefix)
    line[width..width + 16].copy_from(atom_tails[held.bits])
    line.store_le32(width, four_digits[k])
    at += width + 4 + atom_tail_size
  }

  (own.size, at)
}

// Writes the address and ends the line. Returns how many bytes that took.
inline fn write_address(address: Address, edit out: [u8]) -> Size {
  (ninth, rest) = (address / 100_000_000, address % 100_000_000)
  eight = u64(four_digits[rest / 10_000]) | (u64(four_digits[rest % 10_000]) << 32)
  if ninth > 0 {
    out[0] = '0' + u8(ninth)
    out.store_le64(1, eight)
    out[9] = '\n'
    return 10
  }

  zeros = min((eight ^ 0x3030_3030_3030_3030).trailing_zeros() / 8, 7)
  out.store_le64(0, eight >> (8 * zeros))
  out[8 - zeros] = '\n'
  9 - zeros
}

test "each kind of word has its line" {
  var store = Heap.new(99), out = List<u8>()
  root = store.pack([:atom('F'), :list(store.pack([:atom('A')]))])
  _ = store.graft(root, :atom('*'))
  write(store, line => out.extend(line))
  expect out.utf8_lossy().lines() == [
    "0  end     A",
    "1  moved   to 5",
    "2  end     list at 0",
    "3  linked  *",
    "4          link to 2",
    "5  linked  F",
    "6          link to 3",
  ]
}

test "an address of any length is written in full" (address: Address, shift: u8) {
  value = each(address >> (shift % 30), 0, 99_999_999, 100_000_000, word.address_count - 1)
  var out = [u8(0); 16]
  size = write_address(value, edit out)
  expect out[..size] == "{value}\n".bytes
}
