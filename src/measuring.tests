import ./notation

test "a branch turns, shortens and then gives the pen back" {
  var store = Heap.new(99)
  root = notation.pack(edit store, "F[++5F][-F]F")
  bounds = measure(store, Plant { species: :built_in(:pine), root }).bounds
  expect (bounds.left.to_fixed(3), bounds.right.to_fixed(3)) == ("-0.383", "0.423")
  expect (bounds.bottom, bounds.top) == (0.0, 2.0)
}
