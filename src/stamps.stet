part of heap

// The words that a batch's steps add, which are worked out ahead of time.

pub type ShootChoice = Int where 0 <= it < 4
pub type TwigChoice = Int where 0 <= it < 2

// A step is a pin on the one old word that it changes, and its label is its action. The actions
// below `first_graft` put a copy of a shoot in a bud. The rest graft a copy of a twig after a cell
// that's packed, or from `regraft` on, one that has a link.
type Action = Label

const first_graft = 4
const regraft = 6

// The new words of an action, as they'd be at address 0.
type Stamp {
  words: Row,
  target: u8,  // Which of them the old word comes to refer to.
  site: u8,    // The atom that the old word has to hold, unless it's a link.
}

fn Stamp.new(words: [Word], target: Address, site: u8) -> Stamp {
  Stamp { words: Row(words), target: u8(target), site }
}

// The lists that batches can copy into a heap.
pub type Stamps {
  by_action: [Stamp; label_count],
  stock: u8,  // The atom in every cell that they graft onto.
}

pub fn Stamps.new(stock: u8) -> Stamps {
  Stamps { by_action: [Stamp([], 0, 0); label_count], stock }
}

// The shoot only goes in a cell that holds the atom `bud`.
pub fn Stamps.set_shoot(edit self, choice: ShootChoice, bud: u8, source: Heap, root: Cell) {
  @by_action[choice] = Stamp(source.words(), root.address, bud)
}

// A graft's words are the twig, the new cell's pair and any pair for the stock. The blank is for
// the link to the rest of the stock's list.
pub fn Stamps.set_twig(edit self, choice: TwigChoice, source: Heap, root: Cell) {
  scion = Cell { address: Address(source.size) }
  var words = copy source.words()
  words.extend([encode(:linked, :list(root)), word.blank])
  @by_action[regraft + choice] = Stamp(words, scion.address, @stock)
  words.extend([word.of_atom(:linked, @stock), link_to(scion)])
  @by_action[first_graft + choice] = Stamp(words, scion.address + 2, @stock)
}
