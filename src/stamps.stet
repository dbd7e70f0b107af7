part of heap

// The words that a batch's steps add, which are worked out ahead of time.

pub const shoot_choices = 4
pub const twig_choices = 2

pub type ShootChoice = Int where 0 <= it < shoot_choices
pub type TwigChoice = Int where 0 <= it < twig_choices

// A step is a pin on the one old word that it changes, and its label is its action. The actions
// below `first_graft` put a copy of a shoot in a bud. The rest graft a twig after a cell that's
// packed, or from `regraft` on, one that has a link.
type Action = Label

const first_graft = shoot_choices
const regraft = first_graft + twig_choices

// The new words of an action, as they'd be at address 0. It has none until it's set.
type Stamp {
  words: Row,
  target: u8,  // Which of them the old word comes to refer to.
  site: u8,    // The atom that the old word has to hold, unless it's a link.
  // The list that a graft's new cell holds, if that's in the heap already. Then it copies nothing.
  shared: Cell? = none,
  // The list that it copies. Only the proofs use these.
  source: ProofOnly<Heap>,
  root: ProofOnly<Cell>,
}

// Returns a stamp of the source's words, followed by `pairs`.
fn Stamp.new(source: Heap, root: Cell, pairs: [Word], target: Address, site: u8) -> Stamp {
  Stamp {
    words: Row(source.words() + pairs),
    target: u8(target),
    site,
    source: proof_only(source),
    root: proof_only(root),
  }
}

// The lists that batches can copy into a heap.
pub type Stamps {
  by_action: [Stamp; label_count],
  stock: u8,  // The atom in every cell that they graft onto.
}
  claim every action in 0..label_count {
    @by_action[action].words.size == 0 or @by_action[action].is_for(action)
  }

pub fn Stamps.new(stock: u8) -> Stamps {
  claim every choice in 0..shoot_choices { result.lacks_shoot(choice) }

  Stamps { by_action: [Stamp(Heap.new(0), Cell.at(0), [], 0, 0); label_count], stock }
}

// The shoot only goes in a cell that holds the atom `bud`.
pub fn Stamps.set_shoot(edit self, choice: ShootChoice, bud: u8, source: Heap, root: Cell) {
  proved require source.has(root)

  claim @has_shoot(choice, bud, source, root)
  claim every action in 0..label_count {
    action == choice or identical(@by_action[action], (old self).by_action[action])
  }

  @by_action[choice] = Stamp(source, root, [], root.address, bud)
}

// Each graft of this twig makes a copy of it.
pub fn Stamps.set_twig(edit self, choice: TwigChoice, source: Heap, root: Cell) {
  proved require source.has(root)

  claim @has_twig(choice, source, root)
  claim every action in 0..label_count {
    action == first_graft + choice
      or action == regraft + choice
      or identical(@by_action[action], (old self).by_action[action])
  }

  (@by_action[first_graft + choice], @by_action[regraft + choice]) =
    graft_stamps(source, root, @stock)
}

// Has the grafts of this twig hold a list that's already in the heap, so their words are just
// pairs.
pub fn Stamps.share_twig(edit self, choice: TwigChoice, list: Cell) {
  claim @has_shared_twig(choice, list)
  claim every action in 0..label_count {
    action == first_graft + choice
      or action == regraft + choice
      or identical(@by_action[action], (old self).by_action[action])
  }

  (first, again) = graft_stamps(Heap.new(0), Cell.at(0), @stock)
  @by_action[first_graft + choice] = Stamp { ..first, shared: list }
  @by_action[regraft + choice] = Stamp { ..again, shared: list }
}

pub fn Stamps.shares_twig(self, choice: TwigChoice) -> Bool {
  @by_action[first_graft + choice].shared is not none
}

// Returns the stamps for a first graft and for a regraft. Their words are the twig, the new cell's
// pair and any pair for the stock. The blank is for the link to the rest of the stock's list.
fn graft_stamps(source: Heap, root: Cell, stock: u8) -> (Stamp, Stamp) {
  scion = Cell { address: Address(source.size) }
  pairs = [encode(:linked, :list(root)), word.blank, word.of_atom(:linked, stock), link_to(scion)]
  (
    Stamp(source, root, pairs, scion.address + 2, stock),
    Stamp(source, root, pairs[..2], scion.address, stock),
  )
}

// The claims above are written in terms of these definitions, which are never compiled.

// The atoms that its shoots can replace.
pub spec fn Stamps.buds(self) -> [u8] {
  claim every bud: u8 {
    result.has(bud) == any choice in 0..first_graft {
      not @lacks_shoot(choice) and @by_action[choice].site == bud
    }
  }

  @by_action[..first_graft].filter(stamp => stamp.words.size > 0).map(stamp => stamp.site)
}

pub spec fn Stamps.lacks_shoot(self, choice: ShootChoice) -> Bool {
  @by_action[choice].words.size == 0
}

pub spec fn Stamps.has_shoot(self, choice: ShootChoice, bud: u8, source: Heap, root: Cell) -> Bool {
  @by_action[choice].copies(source, root) and @by_action[choice].site == bud
}

pub spec fn Stamps.has_twig(self, choice: TwigChoice, source: Heap, root: Cell) -> Bool {
  @by_action[first_graft + choice].copies(source, root)
    and @by_action[regraft + choice].copies(source, root)
}

pub spec fn Stamps.has_shared_twig(self, choice: TwigChoice, list: Cell) -> Bool {
  @by_action[first_graft + choice].shares(list) and @by_action[regraft + choice].shares(list)
}

// Whether each list that its grafts share is in this heap.
pub spec fn Stamps.are_for(self, store: Heap) -> Bool {
  every action in first_graft..label_count {
    if @by_action[action].shared is some(list) { store.has(list) }
  }
}

spec fn Stamp.copies(self, source: Heap, root: Cell) -> Bool {
  @words.size > 0 and @shared is none and identical(@source, source) and @root == root
}

spec fn Stamp.shares(self, list: Cell) -> Bool { @words.size > 0 and @shared == list }

// The address of the list that its step puts in the plant, if the new words start at `offset`.
spec fn Stamp.list_at(self, offset: Int) -> Int {
  if @shared is some(list) { list.address } else { offset + @root.address }
}

// Whether it has the source's words, and then the pairs that this action needs.
spec fn Stamp.is_for(self, action: Action) -> Bool {
  scion = @source.size
  pair_words = if action >= regraft { 2 } else if action >= first_graft { 4 } else { 0 }
  (if @shared is none {
    @source.has(@root)
  } else {
    scion == 0 and pair_words > 0 and @root.address == 0
  })
    and @words.size == scion + pair_words
    and (every at in 0..scion { @words.word(at) == @source.memory[at] })
    and @target == (if pair_words == 0 { Int(@root.address) } else { @words.size - 2 })
    and (pair_words < 2
      or (@words.word(scion).has_address(:linked, @root.address)
        and not @words.word(scion + 1).is_address()))
    and (pair_words < 4
      or (@words.word(scion + 2).has_atom(:linked, @site)
        and @words.word(scion + 3).has_address(:end, scion)))
}
