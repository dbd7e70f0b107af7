// A CDR-coded list heap. A list is packed into consecutive words, one for each cell, and a word's
// tag takes the place of the link to the next cell. Words are handed out in order and never freed.
part apply, batch, layout, new_words, old_words, stamps, terms
part proofs/apply, proofs/new_words, proofs/old_words

import ./word { Address, Retagger, Row, RowOffset, Tag, Word, WordSet, row_words }

pub type Capacity = Int where 0 <= it <= word.address_count

// Refers to a cell, and so to the list that starts there. It's the address where the cell was made,
// even after a move, so a cell has just one reference for life. Use it only with its own heap.
pub type Cell { pub readonly address: Address }

// Returns the reference to the cell that was made at this address.
pub fn Cell.at(address: Address) -> Cell { Cell { address } }

// What a cell holds.
pub type Item = atom(u8) | list(Cell)

pub type Heap {
  memory: List<Word> = [],  // The words in use, and then spare ones.
  size: Size = 0,
  pub readonly capacity: Capacity,
  // For each word, how far back the cell is that it's a part of. Only the proofs use this.
  cell_distances: ProofOnly<List<Int>> = proof_only([]),
}
  claim @size <= @memory.size <= @capacity
  // No two cells share a word, no word is lost, and every address leads where it should.
  claim @layout().is_sound()
  claim every method { @capacity == old @capacity }

// A call that fails with this has changed nothing.
pub data Full {}

pub fn Heap.new(capacity: Capacity) -> Heap {
  claim result.used() == 0 and result.capacity == capacity

  Heap { capacity }
}

pub fn Heap.used(self) -> Size { @size }

// Returns how many words it has asked the system for. The spare ones take address space, though
// they take no memory until they're written.
pub fn Heap.reserved(self) -> Size { @memory.size }

pub fn Heap.words(self) -> [Word] { @memory[..@size] }

// Fails unless that many more words would fit.
pub fn Heap.check_room(self, words: Size) {
  if words > @capacity - @size { fail Full {} }
}

// Gets the memory for this many words in all, so that growing to that size copies none. The system
// only provides a page when it's first written, so the cores that fill the heap share that work.
pub fn Heap.reserve(edit self, size: Size) {
  require @reserved() <= size <= @capacity

  claim never panics
  claim @reserved() == size and identical(self, Heap { ..old self, memory: @memory })
  claim every at in 0..@size { @memory[at] == (old self).memory[at] }
  claim @keeps_all_of(old self)

  var larger = List.filled(size, word.blank)
  larger[..@size].copy_from(@words())
  @memory = larger
}

// Gets the memory for that many more words, or fails if they wouldn't fit.
fn Heap.make_room(edit self, words: Size) {
  claim fails == (old @size + words > @capacity)
  claim if fails { identical(self, old self) } else { @size + words <= @memory.size }
  claim identical(self, Heap { ..old self, memory: @memory })
  claim every at in 0..@size { @memory[at] == (old self).memory[at] }

  // What it takes follows the words in use, however large the capacity is.
  claim @reserved() <= max(old @reserved(), 2 * (@size + words))

  @check_room(words)

  needed = @size + words
  if needed > @memory.size { @reserve(min(2 * needed, @capacity)) }
}

// Makes a packed run of the items, and returns its first cell.
pub fn Heap.pack(edit self, items: [Item]) -> Cell {
  require items.size > 0
  proved require every item in items { @can_hold(item) }

  claim never panics
  claim fails == (old @used() + items.size > @capacity)
  claim if fails { identical(self, old self) } else { @used() == old @used() + items.size }
  claim if succeeds { @keeps_all_of(old self) and @has(result) }
  claim if succeeds {
    every cell: Cell {
      index = cell.address - result.address
      if 0 <= index < items.size {
        @has(cell)
          and not (old self).has(cell)
          and @item(cell) == items[index]
          and match @next(cell) {
            some(after) => after.address == cell.address + 1 and index < items.size - 1
            none => index == items.size - 1
          }
      }
    }
  }

  @make_room(items.size)
  first = Cell { address: Address(@size) }
  for index, item in items {
    invariant every at in 0..@size { @memory[at] == (old self).memory[at] }

    // The run so far. The prover can do without this, but only by a long search.
    invariant every at in @size..@size + index {
      @memory[at]
        == encode(if at - @size == items.size - 1 { :end } else { :next }, items[at - @size])
    }

    @memory[@size + index] = encode(if index == items.size - 1 { :end } else { :next }, item)
  }

  @size += items.size
  @cell_distances = proof_only(@cell_distances + items.map(_ => 0))
  first
}

// Copies in the whole of another heap, word for word, and returns the copy of its cell `root`.
pub fn Heap.copy_in(edit self, source: Heap, root: Cell) -> Cell {
  proved require source.has(root)

  claim never panics
  claim fails == (old @used() + source.used() > @capacity)
  claim if fails { identical(self, old self) } else { @used() == old @used() + source.used() }
  claim if succeeds {
    @keeps_all_of(old self) and @has(result) and not (old self).has(result)
  }

  // The copy reads as the source does.
  claim if succeeds { @has_copy(source, old @used()) }

  // Each word is the source's, with any address in it moved along by as much as the root was.
  claim if succeeds {
    result.address == root.address + old @used() and every at, held in source.words() {
      @memory[old @used() + at] == held.relocated(result.address - root.address)
    }
  }

  @make_room(source.size)

  offset = Address(@size)
  for index, held in source.words() {
    invariant every at in 0..@size { @memory[at] == (old self).memory[at] }

    @memory[@size + index] = held.relocated(offset)
  }

  @size += source.size
  @cell_distances = proof_only(@cell_distances + source.cell_distances)

  // The prover can do without these, but only by a long search.
  proof {
    old_words_stay_sound(old self, @layout())
    copied_words_are_sound(source, @layout(), offset)
    prove @layout().is_sound()
    copied_words_are_a_copy(source, self, offset)
  }

  Cell { address: root.address + offset }
}

// Returns the address of the word that has the cell's item. A moved cell's pair is linked, so it
// never has to move again, and one forwarder is the most that there is to follow.
fn Heap.locate(self, cell: Cell) -> Address {
  home = @words()[cell.address]
  if home.tag() == :moved { home.value() } else { cell.address }
}

pub fn Heap.item(self, cell: Cell) -> Item {
  claim if @has(cell) { @can_hold(result) }

  decode(@words()[@locate(cell)])
}

// Says how a cell is stored, for those who study the heap. Readers of lists don't need it.
pub fn Heap.tag(self, cell: Cell) -> Tag { @words()[cell.address].tag() }

// Returns the cell after this one, or none at the end of the list.
pub fn Heap.next(self, cell: Cell) -> Cell? {
  claim if @has(cell) and result is some(after) { @has(after) }

  home = @words()[cell.address]
  match home.tag() {
    :next => Cell { address: cell.address + 1 }
    :end => none
    :linked => Cell { address: @words()[cell.address + 1].value() }
    :moved => Cell { address: @words()[home.value() + 1].value() }
  }
}

// Changes what a cell holds, which never moves it.
pub fn Heap.set_item(edit self, cell: Cell, item: Item) {
  proved require @has(cell) and @can_hold(item)

  claim never panics
  claim @used() == old @used()
  claim @has(cell) and @item(cell) == item and @next(cell) == (old self).next(cell)
  claim @tag(cell) == (old self).tag(cell) and @locate(cell) == (old self).locate(cell)
  claim @keeps_all_but(old self, cell)

  at = @locate(cell)
  @memory[at] = encode(@words()[at].tag(), item)
}

// Returns how many words a graft after this cell would take.
pub fn Heap.graft_words(self, stock: Cell) -> Size {
  match @tag(stock) {
    :next => 4             // The stock's pair, and the new cell's.
    :end => 3              // The stock's pair, and a new cell that ends the list.
    :linked | :moved => 2  // The new cell's pair.
  }
}

// Splices a new cell into a list, just after `stock`, and returns it. If the stock is packed, it
// has no room for a link, so it moves to a linked pair and leaves a forwarder.
pub fn Heap.graft(edit self, stock: Cell, item: Item) -> Cell {
  proved require @has(stock) and @can_hold(item)

  claim never panics
  claim fails == (old @used() + (old self).graft_words(stock) > @capacity)
  claim if fails {
    identical(self, old self)
  } else {
    @used() == old @used() + (old self).graft_words(stock)
  }

  claim if succeeds { @has(result) and not (old self).has(result) }

  // This is all that a splice does to plain linked lists.
  claim if succeeds {
    @next(stock) == result
      and @item(result) == item
      and @next(result) == (old self).next(stock)
      and @keeps_all_but(old self, stock)
  }

  // No reference is harmed, not even the stock's.
  claim if succeeds {
    every cell: Cell {
      if (old self).has(cell) { @has(cell) and @item(cell) == (old self).item(cell) }
    }
  }

  // A packed stock moves, and nothing else does.
  claim if succeeds {
    every cell: Cell {
      if (old self).has(cell) {
        if cell == stock and (old self).tag(cell) is :next | :end {
          @tag(cell) == :moved
        } else {
          @memory[cell.address] == (old self).memory[cell.address]
        }
      }
    }
  }

  @make_room(@graft_words(stock))

  (tag, home, held, rest) = (@tag(stock), @locate(stock), @item(stock), @next(stock))
  scion = Cell { address: Address(@size) }
  if rest is some(after) {
    @memory[@size] = encode(:linked, item)
    @memory[@size + 1] = link_to(after)
    @size += 2
    @cell_distances = proof_only(@cell_distances + [0, 1])
  } else {
    @memory[@size] = encode(:end, item)
    @size += 1
    @cell_distances = proof_only(@cell_distances + [0])
  }

  match tag {
    :linked | :moved => @memory[home + 1] = link_to(scion)
    :next | :end => {
      pair = Address(@size)
      @memory[stock.address] = word.of_address(:moved, pair)
      @memory[pair] = encode(:linked, held)
      @memory[pair + 1] = link_to(scion)
      @size += 2
      @cell_distances =
        proof_only(@cell_distances + [Int(pair) - stock.address, Int(pair) + 1 - stock.address])
    }
  }

  scion
}

// A link's own tag mustn't be `linked`, since that's how the word after one is known for a link.
fn link_to(cell: Cell) -> Word { word.of_address(:end, cell.address) }

fn encode(tag: Tag, item: Item) -> Word {
  match item {
    :atom(atom) => word.of_atom(tag, atom)
    :list(first) => word.of_address(tag, first.address)
  }
}

fn decode(held: Word) -> Item {
  if held.is_address() { :list(Cell { address: held.value() }) } else { :atom(u8(held.value())) }
}
