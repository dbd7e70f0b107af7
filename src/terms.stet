part of heap

// The terms in which claims say what happens to lists. None of this is compiled.

// Whether the reference is to one of this heap's cells, and not to a link or a moved cell's pair.
pub spec fn Heap.has(self, cell: Cell) -> Bool { @layout().is_cell(cell.address) }

pub spec fn Heap.can_hold(self, item: Item) -> Bool {
  match item {
    :atom(_) => true
    :list(first) => @has(first)
  }
}

// Whether a cell of the earlier heap is still here, with the same item and the same next cell, and
// is stored as it was.
pub spec fn Heap.keeps(self, earlier: Heap, cell: Cell) -> Bool {
  @has(cell)
    and @item(cell) == earlier.item(cell)
    and @next(cell) == earlier.next(cell)
    and @memory[cell.address] == earlier.memory[cell.address]
}

pub spec fn Heap.keeps_all_of(self, earlier: Heap) -> Bool {
  every cell: Cell {
    if earlier.has(cell) { @keeps(earlier, cell) }
  }
}

pub spec fn Heap.keeps_all_but(self, earlier: Heap, site: Cell) -> Bool {
  every cell: Cell {
    if earlier.has(cell) and cell != site { @keeps(earlier, cell) }
  }
}

// Whether each of the earlier heap's cells is still here and holds what it did, except that one of
// these buds may have become a list. And none has moved for a second time.
pub spec fn Heap.has_grown_from(self, earlier: Heap, buds: [u8]) -> Bool {
  every cell: Cell {
    if earlier.has(cell) {
      was_bud = earlier.item(cell) is :atom(atom) and buds.has(atom)
      @has(cell)
        and (@item(cell) == earlier.item(cell) or (was_bud and @item(cell) is :list(_)))
        and (earlier.tag(cell) != :moved or @locate(cell) == earlier.locate(cell))
    }
  }
}

// Whether the cell held this bud, now holds the list at `root`, and is otherwise as it was.
pub spec fn Heap.has_opened(self, earlier: Heap, cell: Cell, bud: u8, root: Int) -> Bool {
  earlier.item(cell) == :atom(bud)
    and @holds_list(cell, root)
    and @next(cell) == earlier.next(cell)
    and @tag(cell) == earlier.tag(cell)
}

// Whether a cell at `address`, which holds the list at `root`, has been spliced in after the stock.
// The stock holds what it did, and has moved unless it was linked.
pub spec fn Heap.has_spliced(self, earlier: Heap, stock: Cell, address: Int, root: Int) -> Bool {
  @next(stock) is some(scion)
    and scion.address == address
    and @holds_list(scion, root)
    and @next(scion) == earlier.next(stock)
    and @item(stock) == earlier.item(stock)
    and @tag(stock) == if earlier.tag(stock) == :linked { :linked } else { :moved }
}

pub spec fn Heap.holds_list(self, cell: Cell, address: Int) -> Bool {
  @item(cell) is :list(first) and first.address == address
}

// Whether each of the source's cells has a copy here, `offset` words further on. A copy holds the
// same atom or the copy of the same list, and is followed by the copy of the same cell.
pub spec fn Heap.has_copy(self, source: Heap, offset: Int) -> Bool {
  0 <= offset and offset + source.size <= @size and every original: Cell {
    every cell: Cell {
      if source.has(original) and cell.address == original.address + offset {
        @has(cell)
          and match source.item(original) {
            :atom(atom) => @item(cell) == :atom(atom)
            :list(first) =>
              @item(cell) is :list(copied) and copied.address == first.address + offset
          }
          and match source.next(original) {
            some(after) => @next(cell) is some(copied) and copied.address == after.address + offset
            none => @next(cell) is none
          }
      }
    }
  }
}

// Whether no reader could tell this cell's list from the source's, in that many moves along lists
// and into them.
pub spec fn Heap.reads_as(self, cell: Cell, source: Heap, original: Cell, moves: Int) -> Bool {
  require @has(cell), source.has(original)
  decreases moves

  if moves <= 0 { return true }
  has_same_item = match source.item(original) {
    :atom(atom) => @item(cell) == :atom(atom)
    :list(first) => @item(cell) is :list(copied) and @reads_as(copied, source, first, moves - 1)
  }

  has_same_item and match source.next(original) {
    some(after) => @next(cell) is some(copied) and @reads_as(copied, source, after, moves - 1)
    none => @next(cell) is none
  }
}

// A copy reads as its source's list, however far it's followed.
pub proof fn copy_reads_as_source(
  store: Heap,
  cell: Cell,
  source: Heap,
  original: Cell,
  moves: Int,
) {
  require source.has(original), store.has_copy(source, Int(cell.address) - original.address)
  decreases moves
  claim store.reads_as(cell, source, original, moves)

  if moves <= 0 { return }
  if source.item(original) is :list(first) and store.item(cell) is :list(copied) {
    copy_reads_as_source(store, copied, source, first, moves - 1)
  }

  if source.next(original) is some(after) and store.next(cell) is some(copied) {
    copy_reads_as_source(store, copied, source, after, moves - 1)
  }
}

// Reading one of a heap's own cells never panics.
pub proof fn own_cells_can_be_read(store: Heap, cell: Cell) {
  require store.has(cell)
  claim store.item(cell) returns _ and store.next(cell) returns _ and store.tag(cell) returns _
}
