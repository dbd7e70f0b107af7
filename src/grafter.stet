// Grafts one plant's twigs, which it knows by their numbers. If the plant shares them, its first
// copy of a twig serves all of its later grafts of that twig.
import ./census { Census }
import ./cutting { Cutting }
import ./heap { Cell, Heap }

pub type Grafter { pub readonly shares: Bool, copies: Map<Size, Cell> }

pub fn Grafter.new(shares: Bool) -> Grafter { Grafter { shares, copies: Map() } }

// Returns the copy that the next graft of this twig would hold, or none if it would make its own.
pub fn Grafter.copy_of(self, number: Size) -> Cell? {
  if @shares { @copies.get(number) } else { none }
}

// Whether it only refers to this heap's cells.
pub spec fn Grafter.suits(self, store: Heap) -> Bool {
  every number: Size {
    if @copy_of(number) is some(root) { store.has(root) }
  }
}

// Returns whether it made a copy. `can_grow` says whether the twig has a stem or a bud. Its growth
// would show at every graft that held it, so it's never shared.
pub inline fn Grafter.graft(
  edit self,
  number: Size,
  twig: Cutting,
  can_grow: Bool,
  edit store: Heap,
  stem: Cell,
  edit counts: Census,
) -> ignorable Bool {
  spec earlier = old store
  spec shared = (old self).copy_of(number)
  spec scion = earlier.used() + if shared is none { twig.words.used() } else { 0 }
  spec root = if shared is some(held) {
    Int(held.address)
  } else {
    earlier.used() + twig.root.address
  }

  proved require store.has(stem) and @suits(store)

  // The graft fits, or else nothing changes. One that shares takes no words for its twig.
  claim fails == (scion + earlier.graft_words(stem) > store.capacity)
  claim if fails {
    identical(store, earlier) and identical(self, old self) and counts == old counts
  }

  claim if succeeds {
    result == (shared is none)
      and store.used() == scion + earlier.graft_words(stem)
      and (shared is not none or store.has_copy(twig.words, earlier.used()))
      and store.has_spliced(earlier, stem, scion, root)
      and store.keeps_all_but(earlier, stem)
  }

  // The next graft of this twig will hold the same list, unless it can grow. No other twig is
  // affected.
  spec is_kept = shared is not none or (old @shares and not can_grow)
  claim if succeeds {
    if is_kept {
      @copy_of(number) is some(kept) and kept.address == root
    } else {
      @copy_of(number) is none
    }
  }

  claim every other: Size {
    other == number or @copy_of(other) == (old self).copy_of(other)
  }

  claim @suits(store) and @shares == old @shares and store.has_grown_from(earlier, [])
  claim counts.uncounted(store) == old counts.uncounted(store)

  if @copy_of(number) is some(first) {
    _ = cutting.graft_item(edit store, stem, :list(first), edit counts)
    return false
  }

  branch = twig.graft_onto(edit store, stem, edit counts)
  if @shares and not can_grow { @copies[number] = branch }
  true
}
