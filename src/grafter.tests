import ./notation

test "a later graft of a twig takes only the words for its cell and its stem's move" {
  (shares, later_words) = each((false, [6, 4, 5]), (true, [4, 2, 3]))
  var store = Heap.new(99), counts = Census { next: 2, end: 1 }, grafter = Grafter(shares)
  root = notation.pack(edit store, "FFF")
  grafter.graft(0, Cutting("+*"), false, edit store, root, edit counts)
  expect store.used() == 9

  // These stems are packed, moved and last in the list.
  for index, address in [u32(1), 0, 2] {
    before = store.used()
    grafter.graft(0, Cutting("+*"), false, edit store, Cell.at(address), edit counts)
    expect store.used() - before == later_words[index]
  }

  expect notation.text(store, root) == "F[+*][+*]F[+*]F[+*]" and counts.words() == store.used()
}

test "a twig whose first graft didn't fit has no copy" {
  var store = Heap.new(5), counts = Census { end: 1 }, grafter = Grafter(true)
  root = notation.pack(edit store, "F")
  expect grafter.graft(0, Cutting("+*"), false, edit store, root, edit counts) fails heap.Full {}
  expect grafter.copy_of(0) is none and store.used() == 1
}
