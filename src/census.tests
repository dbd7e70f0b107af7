import ./helpers { panic_of }

fn shared_census(store: Heap, root: Cell) -> Census {
  var counts = Census {}, met = Meetings()
  counts.add_sharing_list(store, root, edit met)
  counts
}

test "a shared list is counted once, and one that only reads alike is counted too" {
  var store = Heap.new(99)
  twig = store.pack([:atom('a'), :list(store.pack([:atom('b')]))])
  twin = store.pack([:atom('a'), :list(store.pack([:atom('b')]))])
  root = store.pack([:list(twig), :list(twin), :list(twig), :atom('c')])
  _ = store.graft(root, :list(twig))
  expect shared_census(store, root) == Census { next: 4, end: 5, linked: 1, moved: 1 }
  expect shared_census(store, root).words() == store.used()
}

// Reading it for each of its holders would take hours.
test "a shared list takes no time for each cell that holds it" {
  size = 1_000_000
  var store = Heap.new(2 * size)
  twig = store.pack(List.filled(size, heap.Item.atom('a')))
  root = store.pack(List.filled(size, heap.Item.list(twig)))
  expect shared_census(store, root).cells() == 2 * size
}

test "a list that holds itself isn't taken for a shared one" {
  var store = Heap.new(99)
  inner = store.pack([:atom('a')])
  twig = store.pack([:list(inner), :atom('b')])
  root = store.pack([:list(twig), :list(twig)])
  store.set_item(inner, :list(each(inner, twig, root)))
  expect panic_of(() => { _ = shared_census(store, root) }) == "no list leads back into itself"
}
