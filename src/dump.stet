// Shows the heap word by word.
import ./heap { Heap }
import ./word { Tag }

// Calls `add` with a line for each word in use.
pub fn write<E>(store: Heap, add: fn([u8]) fails E) {
  digits = "{store.used()}".size
  var previous: Tag = :end
  for address, held in store.words() {
    (tag, contents) = if previous == :linked {
      ("", "link to {held.value()}")
    } else if held.tag() == :moved {
      ("moved", "to {held.value()}")
    } else if held.is_address() {
      (held.tag().name, "list at {held.value()}")
    } else {
      (held.tag().name, "{Char(u8(held.value()))}")
    }

    add("{"{address}".pad_start(digits)}  {tag.pad_end(6)}  {contents}\n")
    previous = held.tag()
  }
}

test "each kind of word has its line" {
  var store = Heap.new(99), out = List<u8>()
  root = store.pack([:atom('F'), :list(store.pack([:atom('A')]))])
  _ = store.graft(root, :atom('*'))
  write(store, line => out.extend(line))
  expect out.utf8_lossy().lines() == [
    "0  end     A",
    "1  moved   to 5",
    "2  end     list at 0",
    "3  linked  *",
    "4          link to 2",
    "5  linked  F",
    "6          link to 3",
  ]
}
