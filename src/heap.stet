// A CDR-coded list heap. A list is packed into consecutive words, one for each cell, and a word's
// tag takes the place of the link to the next cell. Words are handed out in order and never freed.
import ./word { Address, Tag, Word }

pub type Capacity = Int where 0 <= it <= word.address_count

// Refers to a cell, and so to the list that starts there. It's the address where the cell was made,
// even after a move, so a cell has just one reference for life. Use it only with its own heap.
pub type Cell { address: Address }

// What a cell holds.
pub type Item = atom(u8) | list(Cell)

pub type Heap { pub readonly words: List<Word>, pub readonly capacity: Capacity }

// A call that fails with this has changed nothing.
pub data Full {}

pub fn Heap.new(capacity: Capacity) -> Heap { Heap { words: [], capacity } }

pub fn Heap.used(self) -> Size { @words.size }

// Fails unless that many more words would fit.
pub fn Heap.check_room(self, words: Size) {
  if words > @capacity - @words.size { fail Full {} }
}

// Makes a packed run of the items, and returns its first cell.
pub fn Heap.pack(edit self, items: [Item]) -> Cell {
  require items.size > 0

  @check_room(items.size)
  first = Cell { address: Address(@words.size) }
  for index, item in items {
    @words.push(encode(if index == items.size - 1 { :end } else { :next }, item))
  }

  first
}

// Copies in the whole of another heap, word for word, and returns the copy of its cell `root`.
pub fn Heap.copy_in(edit self, source: Heap, root: Cell) -> Cell {
  @check_room(source.words.size)

  offset = Address(@words.size)
  for held in source.words { @words.push(held.relocated(offset)) }
  Cell { address: root.address + offset }
}

// Returns the address of the word that has the cell's item. A moved cell's pair is linked, so it
// never has to move again, and one forwarder is the most that there is to follow.
fn Heap.locate(self, cell: Cell) -> Address {
  home = @words[cell.address]
  if home.tag() == :moved { home.value() } else { cell.address }
}

pub fn Heap.item(self, cell: Cell) -> Item { decode(@words[@locate(cell)]) }

// Says how a cell is stored, for those who study the heap. Readers of lists don't need it.
pub fn Heap.tag(self, cell: Cell) -> Tag { @words[cell.address].tag() }

// Returns the cell after this one, or none at the end of the list.
pub fn Heap.next(self, cell: Cell) -> Cell? {
  home = @words[cell.address]
  match home.tag() {
    :next => Cell { address: cell.address + 1 }
    :end => none
    :linked => Cell { address: @words[cell.address + 1].value() }
    :moved => Cell { address: @words[home.value() + 1].value() }
  }
}

// Changes what a cell holds, which never moves it.
pub fn Heap.set_item(edit self, cell: Cell, item: Item) {
  at = @locate(cell)
  @words[at] = encode(@words[at].tag(), item)
}

// Returns how many words a graft after this cell would take.
pub fn Heap.graft_words(self, stock: Cell) -> Size {
  match @words[stock.address].tag() {
    :next => 4             // The stock's pair, and the new cell's.
    :end => 3              // The stock's pair, and a new cell that ends the list.
    :linked | :moved => 2  // The new cell's pair.
  }
}

// Splices a new cell into a list, just after `stock`, and returns it. If the stock is packed, it
// has no room for a link, so it moves to a linked pair and leaves a forwarder.
pub fn Heap.graft(edit self, stock: Cell, item: Item) -> Cell {
  @check_room(@graft_words(stock))

  scion = Cell { address: Address(@words.size) }
  if @next(stock) is some(rest) {
    @words.push(encode(:linked, item))
    @words.push(link_to(rest))
  } else {
    @words.push(encode(:end, item))
  }

  at = @locate(stock)
  held = @words[at]
  if held.tag() == :linked {
    @words[at + 1] = link_to(scion)
  } else {
    @words[at] = word.of_address(:moved, Address(@words.size))
    @words.push(encode(:linked, decode(held)))
    @words.push(link_to(scion))
  }

  scion
}

// Nothing reads a link's own tag, since a link is only reached from the word before it.
fn link_to(cell: Cell) -> Word { word.of_address(:end, cell.address) }

fn encode(tag: Tag, item: Item) -> Word {
  match item {
    :atom(atom) => word.of_atom(tag, atom)
    :list(first) => word.of_address(tag, first.address)
  }
}

fn decode(held: Word) -> Item {
  if held.is_address() { :list(Cell { address: held.value() }) } else { :atom(u8(held.value())) }
}
