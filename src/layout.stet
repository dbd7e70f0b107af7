part of heap

// What it means for a heap's words to be well formed. None of this is compiled.

// A heap's words, and for each how far back the cell is that it's a part of. Unlike a Heap, this
// needn't be sound, so a lemma can be given one that's still to be proved so.
spec data Layout { memory: List<Word>, size: Int, cell_distances: List<Int> }

spec fn Heap.layout(self) -> Layout {
  Layout { memory: @memory, size: @size, cell_distances: @cell_distances }
}

spec fn Layout.is_sound(self) -> Bool {
  @cell_distances.size == @size
    and @size <= @memory.size
    and every at in 0..@size { @is_sound_word(at) }
}

spec fn Layout.is_sound_word(self, at: Int) -> Bool {
  if @is_cell(at) { @is_sound_cell(at) } else { @is_used_by_cell(at) }
}

spec fn Layout.is_word(self, at: Int) -> Bool {
  0 <= at < @size and at < @memory.size and at < @cell_distances.size
}

spec fn Layout.is_cell(self, at: Int) -> Bool { @is_part_of(at, at) }

spec fn Layout.is_part_of(self, at: Int, cell: Int) -> Bool {
  @is_word(at) and at - @cell_distances[at] == cell
}

spec fn Layout.is_sound_cell(self, at: Int) -> Bool {
  @is_word(at) and match @memory[at].tag() {
    :next => @is_item(@memory[at]) and @is_cell(at + 1)
    :end => @is_item(@memory[at])
    :linked => @is_pair(at, at)
    :moved =>
      @memory[at].is_address() and @memory[at].value() > at and @is_pair(@memory[at].value(), at)
  }
}

// Whether the word is a linked cell's link, or one of a moved cell's pair.
spec fn Layout.is_used_by_cell(self, at: Int) -> Bool {
  if not @is_word(at) { return false }
  cell = at - @cell_distances[at]
  @is_cell(cell) and match @memory[cell].tag() {
    :next | :end => false
    :linked => at == cell + 1
    :moved => at == @memory[cell].value() or at == @memory[cell].value() + 1
  }
}

spec fn Layout.is_pair(self, at: Int, cell: Int) -> Bool {
  @is_part_of(at, cell)
    and @memory[at].tag() == :linked
    and @is_item(@memory[at])
    and @is_part_of(at + 1, cell)
    and @memory[at + 1].tag() == :end
    and @memory[at + 1].is_address()
    and @is_cell(@memory[at + 1].value())
}

spec fn Layout.is_item(self, held: Word) -> Bool {
  if held.is_address() { @is_cell(held.value()) } else { held.value() <= 255 }
}
