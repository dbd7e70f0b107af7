// Reads nested lists in order. It keeps its own stack, so they may nest to any depth.
import ./heap { Cell, Heap }

// Calls `visit` with each cell of a list. A cell that holds a list comes just before that list's.
pub inline fn each_cell(store: Heap, first: Cell, visit: fn(Cell)) {
  each_cell_within(store, first, _ => true, visit)
}

// The same, but it passes over each inner list for whose first cell `enters` returns false.
pub inline fn each_cell_within(
  store: Heap,
  first: Cell,
  enters: fn(Cell) -> Bool,
  visit: fn(Cell),
) {
  var cell = first, later = List<Cell>()
  loop {
    invariant if store.has(first) {
      store.has(cell) and every after in later { store.has(after) }
    }

    visit(cell)
    rest = store.next(cell)
    if store.item(cell) is :list(inner) and enters(inner) {
      if rest is some(after) { later.push(after) }
      cell = inner
    } else {
      cell = rest else later.pop() else return
    }
  }
}

test "cells come in the order that they're read" {
  var store = Heap.new(99), seen = ""
  inner = store.pack([:list(store.pack([:atom('b')])), :list(store.pack([:atom('c')]))])
  root = store.pack([:atom('a'), :list(inner), :atom('d')])
  _ = store.graft(root, :atom('x'))
  each_cell(
    store,
    root,
    cell => seen.push(if store.item(cell) is :atom(atom) { atom } else { '[' }),
  )
  expect seen == "ax[[b[cd"
}
