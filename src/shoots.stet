// The lists that plants are made of, packed when the program is built.
import ./census { Census }
import ./heap { Cell, Heap, ShootChoice }
import ./notation
import ./species { Species }

// A list that's packed ahead of time, so that adding it to a plant is one copy. That either fits or
// changes nothing, so a full heap can't leave a plant with half a branch.
pub type Shoot { words: Heap, root: Cell, pub readonly census: Census }

fn Shoot.new(text: Str) -> Shoot {
  var words = Heap.new(text.size)
  root = notation.pack(edit words, text) catch _ { panic("the built-in shoots are well formed") }
  var counts = Census {}
  counts.add_list(words, root)
  Shoot { words, root, census: counts }
}

pub fn Shoot.copy_to(self, edit store: Heap) -> Cell { store.copy_in(@words, @root) }

pub fn Shoot.open_bud(self, edit store: Heap, bud: Cell, edit counts: Census) {
  branch = @copy_to(edit store)
  store.set_item(bud, :list(branch))
  counts.add(@census)
}

pub fn Shoot.graft_onto(self, edit store: Heap, stem: Cell, edit counts: Census) {
  // Both parts have to fit, or the twig would be left in the heap with no plant to hold it.
  store.check_room(@words.used() + store.graft_words(stem))
  counts.add(@census)
  counts.add_graft(store.tag(stem))
  branch = @copy_to(edit store)
  _ = store.graft(stem, :list(branch))
}

pub const seed = Shoot(species.seed)
pub const twigs = species.twigs.map(text => Shoot(text))

// A species' shoots: the choices for bud A, and then as many for bud B, if it has one.
pub type Rules { pub readonly shoots: List<Shoot>, pub readonly choices: Size }

fn Rules.new(kind: Species) -> Rules {
  shoots = (kind.shoots('A') + kind.shoots('B')).map(text => Shoot(text))
  Rules { shoots, choices: kind.shoots('A').size }
}

pub fn Rules.first_choice(self, bud: u8) -> ShootChoice { Int(bud - 'A') * @choices }

const rules_by_species = Species.all.map(kind => Rules(kind))

pub fn rules(kind: Species) -> read Rules { rules_by_species[Int(kind)] }

test "each of a species' buds has as many choices" {
  kind = each(Species.all)
  expect kind.shoots('B').size is 0 or kind.shoots('B').size == rules(kind).choices
}
