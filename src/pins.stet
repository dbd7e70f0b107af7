// Lists of labeled addresses, which grow a vector at a time.
import ./word { Address, RowOffset, SmallBits }

pub const label_count = 8

pub type Label = Int where 0 <= it < label_count

// An address with a small label, in 32 bits.
pub type Pin = distinct u32

pub fn Pin.at(address: Address, label: Label) -> Pin {
  claim result.address() == address and result.label() == label

  Pin((address << 3) | u32(label))
}

pub fn Pin.address(self) -> Address { u32(self) >> 3 }

pub fn Pin.label(self) -> Label { Int(u32(self) & 7) }

const row_pins = 8

// A few pins in a small list, which can be added all at once for any copy of that list.
pub type PinRow { bits: [SmallBits; row_pins] = [0; row_pins], root: u8, size: RowSize = 0 }

type RowSize = u8 where it <= row_pins

pub fn PinRow.new(root: Address) -> PinRow { PinRow { root: u8(root) } }

pub fn PinRow.add(edit self, pin: Pin) {
  claim @all() == (old self).all() + [pin] and @root == old @root

  @bits[@size] = u32(pin)
  @size += 1
}

spec fn PinRow.all(self) -> [Pin] { @bits[..@size].map(bits => Pin(bits)) }

pub type Pins {
  slots: List<Pin>,  // Those in use, and then room for more.
  size: Size = 0,
}
  claim @size <= @slots.size

// Returns an empty list, to which at most `most` pins may be added.
pub fn Pins.new(most: Size) -> Pins { Pins { slots: List.filled(most + row_pins, Pin(0)) } }

pub fn Pins.clear(edit self) { @size = 0 }

pub fn Pins.all(self) -> [Pin] { @slots[..@size] }

pub inline fn Pins.add(edit self, pin: Pin) {
  @slots[@size] = pin
  @size += 1
}

// Adds a row's pins, for the copy of its list that has this root.
pub inline fn Pins.add_row(edit self, row: PinRow, root: Address) {
  claim @size == old @size + row.all().size and (old self).all().is_prefix_of(@all())
  claim every k, pin in row.all() {
    added = @all()[old @size + k]
    added.label() == pin.label() and added.address() + row.root == pin.address() + root
  }

  start = Int(root) - row.root
  edit slots = @slots[@size..@size + row_pins]
  if RowOffset.of(start) is some(offset) {
    // As one loop, this isn't vectorized.
    var moved = [u32(0); row_pins]
    for k in 0..row_pins { moved[k] = row.bits[k] + (offset << 3) }
    for k in 0..row_pins { slots[k] = Pin(moved[k]) }
  } else {
    for k in 0..Int(row.size) { slots[k] = Pin(row.bits[k] + (Address(start) << 3)) }
  }

  @size += row.size
}

pub fn Pins.pop(edit self) -> Pin {
  claim (old self).all() == @all() + [result]

  @size -= 1
  @slots[@size]
}

// How many of the pins have this label.
pub spec fn with_label(pins: [Pin], label: Int) -> Int { pins.count(pin => pin.label() == label) }

pub simd fn Pins.count_labels(self) -> [Size; label_count] {
  claim never panics
  claim every label in 0..label_count { result[label] == with_label(@all(), label) }

  var counts: [Size; label_count] = [0; label_count]
  pins = @all()
  for start in 0..pins.size by 4096 {
    // Counts that are known to fit in 32 bits take half as many vector instructions.
    size = min(pins.size - start, 4096)
    for label in 0..label_count {
      invariant every other in 0..label_count {
        counts[other] == with_label(pins[..if other < label { start + size } else { start }], other)
      }

      var count: u32 = 0
      for at in 0..size {
        invariant counts[label] + count == with_label(pins[..start + at], label)

        count += if (u32(pins[start + at]) & 7) == u32(label) { 1 } else { 0 }
      }

      counts[label] += count
    }
  }

  counts
}

test "a row's pins move with its root, up to the last address" {
  root = each(Address(5), 1000, word.address_count - 3)
  var row = PinRow(5), pins = Pins(3)
  row.add(Pin.at(7, 1))
  row.add(Pin.at(0, 7))
  pins.add(Pin.at(9, 1))
  pins.add_row(row, root)
  expect pins.all().map(pin => (pin.address(), pin.label()))
    == [(9, 1), (root + 2, 1), (root - 5, 7)]
  expect pins.count_labels() == [0, 2, 0, 0, 0, 0, 0, 1]
}
