// Writes nested lists as text, and reads them back. Each atom is an ASCII character, and each inner
// list is in brackets, as in "F[+A][-A]".
import scan
import ./heap { Cell, Heap, Item }
import ./word

const brackets = ascii_set("[]")

// Packs each list in the text as one run, and returns the outermost.
pub fn pack(edit store: Heap, text: Str) -> Cell {
  claim if succeeds { store.has(result) }

  // The items of all the lists that are still open, and where each inner one's begin.
  var input = scan.new(text), items = List<Item>(), starts = List<Size>()
  loop {
    invariant every item in items { store.can_hold(item) }

    for atom in input.eat_until_one_of(brackets).bytes { items.push(:atom(atom)) }
    if input.eat("[") {
      starts.push(items.size)
      continue
    }

    start = starts.last() else 0
    if start == items.size { fail input.error("a list can't be empty") }
    list = store.pack(items[start..])
    if starts.pop() is none {
      input.expect_end()
      return list
    }

    input.expect_token("]")
    items.truncate(start)
    items.push(:list(list))
  }
}

// Packs a list in a heap of its own. It has to be well formed, and to fit the largest heap.
pub fn packed(text: Str) -> (Heap, Cell) {
  claim result.0.has(result.1)

  var store = Heap.new(min(text.size, word.address_count))
  root = pack(edit store, text) catch _ { panic("the list is well formed, and fits") }
  (store, root)
}

pub fn text(store: Heap, first: Cell) -> Text {
  var out = ""
  write(store, first, piece => out.add(piece))
  out
}

const piece_bytes = 1 << 16

// Reads every cell, and calls `add` with the text a piece at a time, so that it's never all held.
pub fn write<E>(store: Heap, first: Cell, add: fn(Str) fails E) {
  // `later` has what follows each list that's still open.
  var out = "", rest: Cell? = first, later = List<Cell?>()
  loop {
    if out.size >= piece_bytes {
      add(out)
      out.clear()
    }

    if rest is some(cell) {
      rest = store.next(cell)
      match store.item(cell) {
        :atom(atom) => out.push_char(Char(atom))
        :list(inner) => {
          out.push('[')
          later.push(rest)
          rest = inner
        }
      }
    } else if later.pop() is some(after) {
      out.push(']')
      rest = after
    } else {
      return add(out)
    }
  }
}

test "text reads back the same, from a word for each atom and each inner list" {
  (source, words) = each(("A", 1), ("F[+A][-A]", 7), ("[[[A]B]]", 5))
  var store = Heap.new(99)
  root = pack(edit store, source)
  expect text(store, root) == source and store.used() == words
}

test "an inner list is packed before the one that holds it" {
  (store, root) = packed("a[b[c]][d]")
  expect [0, 1, 3, 4].map(at => text(store, Cell.at(u32(at)))) == ["c", "b[c]", "d", "a[b[c]][d]"]
  expect root == Cell.at(4)
}

test "lists nest to any depth" {
  depth = 300_000
  source = "{"a[".repeat(depth)}b{each("]", "]c").repeat(depth)}"
  (store, root) = packed(source)
  expect text(store, root) == source
}

test "empty lists and unmatched brackets are refused" {
  var store = Heap.new(99)
  expect pack(edit store, each("", "A[]", "A[B", "A]B")) fails scan.ParseError { .. }
}
