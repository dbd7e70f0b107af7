// Writes nested lists as text, and reads them back. Each atom is an ASCII character, and each inner
// list is in brackets, as in "F[+A][-A]".
import scan
import ./heap { Cell, Heap, Item }

const brackets = ascii_set("[]")

// Packs each list in the text as one run, and returns the outermost.
pub fn pack(edit store: Heap, text: Str) -> Cell {
  claim if succeeds { store.has(result) }

  var input = scan.new(text)
  root = pack_list(edit store, edit input)
  input.expect_end()
  root
}

// Packs a built-in list in a heap of its own.
pub fn packed(text: Str) -> (Heap, Cell) {
  claim result.0.has(result.1)

  var store = Heap.new(text.size)
  root = pack(edit store, text) catch _ { panic("the built-in lists are well formed") }
  (store, root)
}

fn pack_list(edit store: Heap, edit input: scan.Scanner) -> Cell {
  claim if succeeds { store.has(result) and store.keeps_all_of(old store) }

  var items = List<Item>()
  loop {
    invariant store.keeps_all_of(old store) and every item in items { store.can_hold(item) }

    for atom in input.eat_until_one_of(brackets).bytes { items.push(:atom(atom)) }
    if not input.eat("[") { break }
    items.push(:list(pack_list(edit store, edit input)))
    input.expect_token("]")
  }

  if items.is_empty() { fail input.error("a list can't be empty") }
  store.pack(items)
}

pub fn text(store: Heap, first: Cell) -> Text {
  var out = ""
  write(store, first, piece => out.add(piece))
  out
}

// Reads every cell, and calls `add` with the text a piece at a time, so that it's never all held.
pub fn write<E>(store: Heap, first: Cell, add: fn(Str) fails E) {
  var out = ""
  write_list(store, first, edit out, add)
  add(out)
}

const piece_bytes = 1 << 16

fn write_list<E>(store: Heap, first: Cell, edit out: Text, add: fn(Str) fails E) {
  var rest: Cell? = first
  while rest is some(cell) {
    if out.size >= piece_bytes {
      add(out)
      out.clear()
    }

    match store.item(cell) {
      :atom(atom) => out.push_char(Char(atom))
      :list(inner) => {
        out.push('[')
        write_list(store, inner, edit out, add)
        out.push(']')
      }
    }

    rest = store.next(cell)
  }
}

test "text reads back the same, from a word for each atom and each inner list" {
  (source, words) = each(("A", 1), ("F[+A][-A]", 7), ("[[[A]B]]", 5))
  var store = Heap.new(99)
  root = pack(edit store, source)
  expect text(store, root) == source and store.used() == words
}

test "empty lists and unmatched brackets are refused" {
  var store = Heap.new(99)
  expect pack(edit store, each("", "A[]", "A[B", "A]B")) fails scan.ParseError { .. }
}
