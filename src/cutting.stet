// The single steps by which a plant grows. Each either fits or changes nothing, so a full heap
// can't leave a plant with half a branch.
import ./census { Census }
import ./heap { Cell, Heap, Item }
import ./notation
import ./symbols

// A list that's packed ahead of time, so that adding it to a plant is one copy.
pub type Cutting { pub readonly words: Heap, pub readonly root: Cell, pub readonly census: Census }
  claim @words.has(@root) and @census.words() == @words.used()

// What any number of steps keep to, even if the heap fills. No reference to any plant is harmed,
// and each word that they take is added to the counts.
pub spec fn is_growth(earlier: Heap, store: Heap, earlier_counts: Census, counts: Census) -> Bool {
  store.capacity == earlier.capacity
    and store.has_grown_from(earlier, symbols.buds)
    and counts.uncounted(store) == earlier_counts.uncounted(earlier)
}

pub fn Cutting.new(text: Str) -> Cutting {
  (words, root) = notation.packed(text)
  var counts = Census {}
  counts.add_list(words, root)
  if counts.words() != words.used() { panic("a cutting's heap holds nothing but its list") }
  Cutting { words, root, census: counts }
}

pub fn Cutting.copy_to(self, edit store: Heap) -> Cell { store.copy_in(@words, @root) }

pub inline fn Cutting.open_bud(self, edit store: Heap, bud: Cell, edit counts: Census) {
  spec earlier = old store
  proved require store.has(bud) and store.item(bud) is :atom(atom) and symbols.buds.has(atom)

  claim never panics except [Census.add]

  // The bud opens whole, or else nothing changes.
  claim fails == (earlier.used() + @words.used() > store.capacity)
  claim if fails { identical(store, earlier) and counts == old counts }
  claim if succeeds {
    store.used() == earlier.used() + @words.used()
      and store.has_copy(@words, earlier.used())
      and earlier.item(bud) is :atom(atom)
      and store.has_opened(earlier, bud, atom, earlier.used() + @root.address)
      and store.keeps_all_but(earlier, bud)
  }

  claim store.has_grown_from(earlier, symbols.buds)
  claim counts.uncounted(store) == old counts.uncounted(store)

  branch = @copy_to(edit store)
  store.set_item(bud, :list(branch))
  counts.add(@census)
}

// Grafts a new copy, and returns that copy.
pub fn Cutting.graft_onto(self, edit store: Heap, stem: Cell, edit counts: Census) -> Cell {
  spec earlier = old store
  spec scion = earlier.used() + @words.used()
  proved require store.has(stem)

  claim never panics except [Census.add, Census.add_graft]

  // The twig and its graft fit together, or else nothing changes.
  claim fails == (scion + earlier.graft_words(stem) > store.capacity)
  claim if fails { identical(store, earlier) and counts == old counts }
  claim if succeeds {
    store.used() == scion + earlier.graft_words(stem)
      and store.has_copy(@words, earlier.used())
      and store.has(result)
      and result.address == earlier.used() + @root.address
      and store.has_spliced(earlier, stem, scion, result.address)
      and store.keeps_all_but(earlier, stem)
  }

  claim store.has_grown_from(earlier, [])
  claim counts.uncounted(store) == old counts.uncounted(store)

  // Both parts have to fit, or the twig would be left in the heap with no plant to hold it.
  store.check_room(@words.used() + store.graft_words(stem))
  counts.add(@census)
  counts.add_graft(store.tag(stem))
  branch = @copy_to(edit store)
  _ = store.graft(stem, :list(branch))
  branch
}

// Splices in a cell that holds a symbol, or a list that's already in the heap, and returns that
// cell.
pub fn graft_item(edit store: Heap, stem: Cell, item: Item, edit counts: Census) -> Cell {
  spec earlier = old store
  proved require store.has(stem) and store.can_hold(item)

  claim never panics except [Census.add_graft]

  // The graft fits, or else nothing changes.
  claim fails == (earlier.used() + earlier.graft_words(stem) > store.capacity)
  claim if fails { identical(store, earlier) and counts == old counts }
  claim if succeeds {
    store.has(result)
      and not earlier.has(result)
      and store.next(stem) == result
      and store.item(result) == item
      and store.next(result) == earlier.next(stem)
      and store.keeps_all_but(earlier, stem)
  }

  claim store.has_grown_from(earlier, [])
  claim counts.uncounted(store) == old counts.uncounted(store)

  tag = store.tag(stem)
  scion = store.graft(stem, item)
  counts.add_graft(tag)
  scion
}
