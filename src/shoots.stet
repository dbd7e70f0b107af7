// The lists that plants are made of, packed when the program is built.
import ./built_in_species { BuiltInSpecies }
import ./census { Census }
import ./cutting { Cutting }
import ./dice { no_twig }
import ./grafter { Grafter }
import ./heap { Batch, Cell, Heap, Routine, ShootChoice, Stamps, shoot_choices, twig_choices }
import ./pins { Pin, PinRow }
import ./sites { find_sites, stem_label }
import ./symbols
import ./word { Row, RowOffset, row_words }

// A cutting that's small enough for batches, with all that they need to know of it.
pub type Shoot {
  pub readonly cutting: Cutting,
  pub readonly sites: PinRow,  // In the order that they're read.
  pub readonly stems: Size,
  pub readonly buds: Size,
  pub readonly first_season: Outcomes,
  row: Row,
  lasting_bits: [u32; row_words],  // Those of a copy's words that growth never changes.
}
  claim @cutting.words.used() <= row_words

// `choices` is how many shoots each bud of the species has.
fn Shoot.new(text: Str, choices: Size = 1) -> Shoot {
  packed = Cutting(text)
  Cutting { words, root, .. } = packed
  found = find_sites(words, root, bud => first_choice(bud, choices))
  var sites = PinRow(root.address), lasting_bits = [u32(0); row_words]
  lasting_bits[..words.used()].fill(u32.max_value())
  for site in found {
    sites.add(site)
    lasting_bits[site.address()] = if site.label() == stem_label { 0 } else { word.tag_mask }
  }

  stems = found.count(site => site.label() == stem_label)
  buds = found.size - stems
  first_season = Outcomes(root, found, choices)
  row = Row(words.words())
  Shoot { cutting: packed, sites, stems, buds, first_season, row, lasting_bits }
}

// All that can happen to a shoot in the season after it grew. An outcome's number has a digit for
// each site, which is its pick.
pub type Outcomes {
  routines: Routines,
  stem_weights: u32,  // A byte for each digit's place value, with the first site's at the top.
  bud_weights: u32,
}

// An outcome's number is summed in one byte.
type Routines = List<Routine> where it.size <= 256, "a rule may have at most 256 outcomes"

fn Outcomes.new(root: Cell, sites: [Pin], choices: Size) -> Outcomes {
  var routines: List<Routine> = [Routine(root)], stem_weights = List<u8>(), bud_weights = List<u8>()
  for site in sites {
    (cell, is_stem) = (Cell.at(site.address()), site.label() == stem_label)
    edit weights = if is_stem { stem_weights } else { bud_weights }
    weights.push(u8(routines.size))

    var longer = List<Routine>()
    for pick in 0..(if is_stem { 1 + symbols.twigs.size } else { choices }) {
      for earlier in routines {
        var routine = earlier
        if not is_stem {
          routine.open(cell, site.label() + pick)
        } else if pick != no_twig {
          routine.graft(cell, pick - 1)
        }

        longer.push(routine)
      }
    }

    routines = longer
  }

  Outcomes {
    routines,
    stem_weights: in_one_word(stem_weights),
    bud_weights: in_one_word(bud_weights),
  }
}

fn in_one_word(weights: [u8]) -> u32 {
  var bytes = [u8(0); 4]
  bytes[..weights.size].copy_from(weights)
  bytes.load_be32(0)
}

// Takes the picks as a byte each, from the lowest, and ignores any beyond the shoot's own. One
// product sums them all, each times its weight, in its fourth byte.
pub inline fn Outcomes.routine(self, stem_picks: u32, bud_picks: u32) -> read Routine {
  from self

  by_stems = (u64(stem_picks) * u64(@stem_weights)) >> 24
  by_buds = (u64(bud_picks) * u64(@bud_weights)) >> 24
  @routines[Int(by_stems & 0xff) + Int(by_buds & 0xff)]
}

// This is the label of a built-in bud's site.
fn first_choice(bud: u8, choices: Size) -> ShootChoice { Int(bud - 'A') * choices }

// Whether the list is a copy of this shoot, however its sites have changed since.
inline fn Shoot.is_copied_at(self, store: Heap, root: Cell) -> Bool {
  start = Int(root.address) - Int(@cutting.root.address)
  if start < 0 or start + @row.size > store.used() { return false }

  var changed: u32 = 0
  held = store.words()[start..]
  if held.size >= row_words and RowOffset.of(start) is some(offset) {
    for k in 0..row_words {
      changed |= (held[k].bits ^ @row.relocated(k, offset).bits) & @lasting_bits[k]
    }
  } else {
    for k in 0..@row.size {
      changed |= (held[k].bits ^ @row.word(k).relocated(word.Address(start)).bits)
        & @lasting_bits[k]
    }
  }

  changed == 0
}

// No opening or graft of these shoots and twigs takes more words than this.
const largest_step = row_words + 4

pub spec fn may_not_fit(store: Heap) -> Bool { store.capacity - store.used() < largest_step }

pub const seed = Cutting(symbols.seed)
pub const twigs = symbols.twigs.map(text => Shoot(text))

// A species' shoots: the choices for bud A, and then as many for bud B, if it has one.
pub type Rules {
  pub readonly shoots: List<Shoot>,
  pub readonly choices: Size,
  stamps: Stamps,  // The shoots and the twigs, for batches.
}
  // Batches copy the same lists as single calls do.
  claim @shoots.size <= shoot_choices
  claim every choice in 0..shoot_choices { stamps_shoot(@stamps, choice, @shoots) }
  claim every choice in 0..twig_choices {
    @stamps.has_twig(choice, twigs[choice].cutting.words, twigs[choice].cutting.root)
  }

// Whether the stamps have this one of the shoots, for a bud, or else there's no such shoot or
// stamp.
spec fn stamps_shoot(stamps: Stamps, choice: ShootChoice, shoots: [Shoot]) -> Bool {
  shoot = shoots.get(choice) else return stamps.lacks_shoot(choice)
  any bud in symbols.buds {
    stamps.has_shoot(choice, bud, shoot.cutting.words, shoot.cutting.root)
  }
}

fn Rules.new(built_in: BuiltInSpecies) -> Rules {
  choices = built_in.shoots('A').size
  shoots = built_in.all_shoots().map(text => Shoot(text, choices))
  var stamps = Stamps.new(symbols.stem)
  for choice, shoot in shoots {
    invariant choice <= shoot_choices
    invariant every other in 0..shoot_choices { stamps_shoot(stamps, other, shoots[..choice]) }

    stamps.set_shoot(
      choice,
      if choice < choices { 'A' } else { 'B' },
      shoot.cutting.words,
      shoot.cutting.root,
    )
  }

  for choice, twig in twigs {
    invariant every done in 0..choice {
      stamps.has_twig(done, twigs[done].cutting.words, twigs[done].cutting.root)
    }

    stamps.set_twig(choice, twig.cutting.words, twig.cutting.root)
  }

  Rules { shoots, choices, stamps }
}

// Returns the stamps for one plant, whose grafts hold any copies that it has to share.
pub fn Rules.stamps_for(self, grafter: Grafter) -> Stamps {
  claim @are_stamped_by(result)
  claim every choice in 0..twig_choices {
    match grafter.copy_of(choice) {
      some(root) => result.has_shared_twig(choice, root)
      none => not result.shares_twig(choice)
    }
  }

  var stamps = @stamps
  for choice in 0..twig_choices {
    if grafter.copy_of(choice) is some(root) { stamps.share_twig(choice, root) }
  }

  stamps
}

// Whether the stamps copy its shoots, and either copy or share each twig.
pub spec fn Rules.are_stamped_by(self, stamps: Stamps) -> Bool {
  (every choice in 0..shoot_choices { stamps_shoot(stamps, choice, @shoots) })
    and every choice in 0..twig_choices {
      stamps.has_twig(choice, twigs[choice].cutting.words, twigs[choice].cutting.root)
        or any root: Cell { stamps.has_shared_twig(choice, root) }
    }
}

// Counts the cells that a batch has added, with these stamps.
pub fn Rules.count(self, stamps: Stamps, batch: Batch, edit counts: Census) {
  proved require @are_stamped_by(stamps)

  claim counts.words() == old counts.words() + stamps.words_for_all([batch])

  for choice, shoot in @shoots {
    invariant counts.words() == old counts.words() + batch.shoot_words(stamps, choice)

    counts.add(shoot.cutting.census, batch.openings(choice))
  }

  spec opened = batch.shoot_words(stamps, shoot_choices)
  prove every end in @shoots.size..=shoot_choices {
    batch.shoot_words(stamps, end) == batch.shoot_words(stamps, @shoots.size)
  }

  for choice in 0..twig_choices {
    invariant counts.words() == old counts.words() + opened + batch.twig_words(stamps, choice)

    if not stamps.shares_twig(choice) {
      counts.add(twigs[choice].cutting.census, batch.first_grafts(choice) + batch.regrafts(choice))
    }

    counts.add_graft(:next, batch.first_grafts(choice))
    counts.add_graft(:moved, batch.regrafts(choice))
  }

  proof heap.words_by_choice(stamps, batch)
}

pub fn Rules.first_choice(self, bud: u8) -> ShootChoice { first_choice(bud, @choices) }

// Returns the sites of a plant or a branch, with each bud labeled by the first of its choices.
pub fn Rules.sites_in(self, store: Heap, root: Cell) -> List<Pin> {
  find_sites(store, root, bud => @first_choice(bud))
}

// Returns which shoot a bud turned into, given the root of the copy and the bud's first choice.
pub inline fn Rules.identify(self, store: Heap, root: Cell, first: ShootChoice) -> Size {
  if @choices == 1 { return first }
  last = first + @choices - 1
  for choice in first..last {
    if @shoots[choice].is_copied_at(store, root) { return choice }
  }

  last
}

const rules_by_species = BuiltInSpecies.all.map(built_in => Rules(built_in))

pub fn rules(built_in: BuiltInSpecies) -> read Rules { rules_by_species[Int(built_in)] }

test "a species' two buds have the same number of choices" {
  built_in = each(BuiltInSpecies.all)
  expect built_in.shoots('B').size is 0 or built_in.shoots('B').size == rules(built_in).choices
}

test "a copy is told from its species' other shoots, before and after it grows" {
  built_in = each(BuiltInSpecies.all)
  for choice, shoot in rules(built_in).shoots {
    var store = Heap.new(999), counts = Census {}
    for _ in 0..each(0, 30) { _ = seed.copy_to(edit store) }
    root = shoot.cutting.copy_to(edit store)
    expect rules(built_in).identify(store, root, choice - choice % rules(built_in).choices)
      == choice
    for site in rules(built_in).sites_in(store, root) {
      cell = Cell.at(site.address())
      if site.label() == stem_label {
        _ = twigs[0].cutting.graft_onto(edit store, cell, edit counts)
      } else {
        shoot.cutting.open_bud(edit store, cell, edit counts)
      }

      for index, other in rules(built_in).shoots {
        expect other.is_copied_at(store, root) == (index == choice)
      }
    }
  }
}
