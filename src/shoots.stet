// The lists that plants are made of, packed when the program is built.
import ./census { Census }
import ./heap { Cell, Heap, ShootChoice, Stamps, stamp_words }
import ./notation
import ./species { Species }
import ./word { Word }

// A cell of a shoot that growth can change.
pub data Site {
  distance: Int,  // In words, from the shoot's root.
  kind: SiteKind,
}

pub type SiteKind = stem | bud(first_choice: ShootChoice)

// A list that's packed ahead of time, so that adding it to a plant is one copy. That either fits or
// changes nothing, so a full heap can't leave a plant with half a branch.
pub type Shoot {
  words: Heap,
  root: Cell,
  pub readonly census: Census,
  pub readonly sites: List<Site>,  // In the order that they're read.
  pub readonly stems: Size,
  padded: [Word; stamp_words],
  lasting_bits: [u32; stamp_words],  // Those of a copy's words that growth never changes.
}

// `choices` is how many shoots each bud of the species has.
fn Shoot.new(text: Str, choices: Size = 1) -> Shoot {
  var words = Heap.new(text.size)
  root = notation.pack(edit words, text) catch _ { panic("the built-in shoots are well formed") }
  var counts = Census {}, sites = List<Site>()
  counts.add_list(words, root)
  find_sites(words, root, root, choices, edit sites)

  var padded = [word.blank; stamp_words], lasting_bits = [u32(0); stamp_words]
  padded[..words.used()].copy_from(words.words())
  lasting_bits[..words.used()].fill(u32.max_value())
  for site in sites {
    lasting_bits[root.offset_by(site.distance).address] = if site.kind == :stem {
      0
    } else {
      word.tag_mask
    }
  }

  stems = sites.count(site => site.kind == :stem)
  Shoot { words, root, census: counts, sites, stems, padded, lasting_bits }
}

fn find_sites(words: Heap, root: Cell, first: Cell, choices: Size, edit sites: List<Site>) {
  var rest: Cell? = first
  while rest is some(cell) {
    distance = Int(cell.address) - Int(root.address)
    match words.item(cell) {
      :list(inner) => find_sites(words, root, inner, choices, edit sites)
      :atom(atom) => match species.symbol(atom) {
        :stem => sites.push(Site { distance, kind: :stem })
        :bud => sites.push(Site { distance, kind: :bud(first_choice(atom, choices)) })
        :left | :right | :shorten(_) | :blossom => {}
      }
    }

    rest = words.next(cell)
  }
}

fn first_choice(bud: u8, choices: Size) -> ShootChoice { Int(bud - 'A') * choices }

// How a list in a heap compares with a shoot.
pub type Likeness =
  | different
  | grown  // It differs only at the shoot's sites.
  | same

pub inline fn Shoot.likeness(self, store: Heap, root: Cell) -> Likeness {
  start = Int(root.address) - Int(@root.address)
  size = @words.used()
  if start < 0 or start + size > store.used() { return :different }

  var changed: u32 = 0, broken: u32 = 0
  held = store.words()[start..]
  if held.size >= stamp_words {
    for k in 0..stamp_words {
      bits = held[k].bits ^ @padded[k].relocated(word.Address(start)).bits
      changed |= if k < size { bits } else { 0 }
      broken |= bits & @lasting_bits[k]
    }
  } else {
    for k in 0..size {
      bits = held[k].bits ^ @padded[k].relocated(word.Address(start)).bits
      changed |= bits
      broken |= bits & @lasting_bits[k]
    }
  }

  if changed == 0 { :same } else if broken == 0 { :grown } else { :different }
}

pub fn Shoot.copy_to(self, edit store: Heap) -> Cell { store.copy_in(@words, @root) }

pub fn Shoot.open_bud(self, edit store: Heap, bud: Cell, edit counts: Census) {
  branch = @copy_to(edit store)
  store.set_item(bud, :list(branch))
  counts.add(@census)
}

pub fn Shoot.graft_onto(self, edit store: Heap, stem: Cell, edit counts: Census) {
  // Both parts have to fit, or the twig would be left in the heap with no plant to hold it.
  store.check_room(@words.used() + store.graft_words(stem))
  counts.add(@census)
  counts.add_graft(store.tag(stem))
  branch = @copy_to(edit store)
  _ = store.graft(stem, :list(branch))
}

pub const seed = Shoot(species.seed)
pub const twigs = species.twigs.map(text => Shoot(text))

// A species' shoots: the choices for bud A, and then as many for bud B, if it has one.
pub type Rules {
  pub readonly shoots: List<Shoot>,
  pub readonly choices: Size,
  pub readonly stamps: Stamps,  // The shoots and the twigs, for batches.
}

fn Rules.new(kind: Species) -> Rules {
  choices = kind.shoots('A').size
  shoots = (kind.shoots('A') + kind.shoots('B')).map(text => Shoot(text, choices))
  var stamps = Stamps.new()
  for choice, shoot in shoots { stamps.set_shoot(choice, shoot.words, shoot.root) }
  for choice, twig in twigs { stamps.set_twig(choice, twig.words, twig.root) }
  Rules { shoots, choices, stamps }
}

pub fn Rules.first_choice(self, bud: u8) -> ShootChoice { first_choice(bud, @choices) }

// Returns the shoot that a bud turned into, given the root of its copy.
pub inline fn Rules.identify(self, store: Heap, root: Cell, first: ShootChoice) -> read Shoot {
  from self

  last = first + @choices - 1
  for choice in first..last {
    if @shoots[choice].likeness(store, root) != :different { return @shoots[choice] }
  }

  @shoots[last]
}

const rules_by_species = Species.all.map(kind => Rules(kind))

pub fn rules(kind: Species) -> read Rules { rules_by_species[Int(kind)] }

test "each of a species' buds has as many choices" {
  kind = each(Species.all)
  expect kind.shoots('B').size is 0 or kind.shoots('B').size == rules(kind).choices
}

test "a copy is told from its species' other shoots, before and after it grows" {
  kind = each(Species.all)
  for choice, shoot in rules(kind).shoots {
    var store = Heap.new(999), counts = Census {}
    for _ in 0..each(0, 30) { _ = seed.copy_to(edit store) }
    root = shoot.copy_to(edit store)
    expect shoot.likeness(store, root) == :same
    for site in shoot.sites {
      match site.kind {
        :stem => twigs[0].graft_onto(edit store, root.offset_by(site.distance), edit counts)
        :bud(_) => shoot.open_bud(edit store, root.offset_by(site.distance), edit counts)
      }

      for index, other in rules(kind).shoots {
        expect other.likeness(store, root) == if index == choice { :grown } else { :different }
      }
    }
  }
}
