fn atoms(text: Str) -> List<Item> { text.bytes.map(byte => Item.atom(byte)) }

fn Heap.text(self, first: Cell) -> Text {
  var text = "", rest: Cell? = first
  while rest is some(cell) {
    match @item(cell) {
      :atom(atom) => text.push_char(Char(atom))
      :list(inner) => text.add("[{@text(inner)}]")
    }

    rest = @next(cell)
  }

  text
}

fn Heap.tags(self) -> List<Tag> { @words.map(held => held.tag()) }

test "a packed run takes one word for each cell" {
  var heap = Heap.new(9)
  list = heap.pack(atoms("abc"))
  expect heap.text(list) == "abc"
  expect heap.tags() == [:next, :next, :end]
}

test "a cell can hold a list" {
  var heap = Heap.new(9)
  outer = heap.pack(atoms("ab"))
  inner = heap.pack(atoms("xy"))
  heap.set_item(outer, :list(inner))
  expect heap.text(outer) == "[xy]b" and heap.used() == 4
}

test "a run that doesn't fit takes no words, and one that just fits takes the last" {
  var heap = Heap.new(4)
  _ = heap.pack(atoms("ab"))
  expect heap.pack(atoms("cde")) fails Full {}
  last = heap.pack(atoms("cd"))
  expect heap.text(last) == "cd" and heap.used() == 4
}
