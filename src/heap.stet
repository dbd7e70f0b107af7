// A CDR-coded list heap. A list is packed into consecutive words, one for each cell, and a word's
// tag takes the place of the link to the next cell. Words are handed out in order and never freed.
import ./word { Address, Tag, Word }

pub type Capacity = Int where 0 <= it <= word.address_count

// Refers to a cell, and so to the list that starts there. Use it only with the heap that made it.
pub type Cell { address: Address }

// What a cell holds.
pub type Item = atom(u8) | list(Cell)

pub type Heap { words: List<Word>, pub readonly capacity: Capacity }

// A call that fails with this has changed nothing.
pub data Full {}

pub fn Heap.new(capacity: Capacity) -> Heap { Heap { words: [], capacity } }

pub fn Heap.used(self) -> Size { @words.size }

// Fails unless that many more words would fit.
pub fn Heap.check_room(self, words: Size) {
  if words > @capacity - @words.size { fail Full {} }
}

// Makes a packed run of the items, and returns its first cell.
pub fn Heap.pack(edit self, items: [Item]) -> Cell {
  require items.size > 0

  @check_room(items.size)
  first = Cell { address: Address(@words.size) }
  for index, item in items {
    @words.push(encode(if index == items.size - 1 { :end } else { :next }, item))
  }

  first
}

pub fn Heap.item(self, cell: Cell) -> Item { decode(@words[cell.address]) }

// Returns the cell after this one, or none at the end of the list.
pub fn Heap.next(self, cell: Cell) -> Cell? {
  if @words[cell.address].tag() == :end { none } else { Cell { address: cell.address + 1 } }
}

// Changes what a cell holds, which never moves it.
pub fn Heap.set_item(edit self, cell: Cell, item: Item) {
  @words[cell.address] = encode(@words[cell.address].tag(), item)
}

fn encode(tag: Tag, item: Item) -> Word {
  match item {
    :atom(atom) => word.of_atom(tag, atom)
    :list(first) => word.of_address(tag, first.address)
  }
}

fn decode(held: Word) -> Item {
  if held.is_address() { :list(Cell { address: held.value() }) } else { :atom(u8(held.value())) }
}
