// Grows the species of a rules file. Their rules may be of any size and shape, so unlike a built-in
// plant, one of these is never divided into limbs. It may also grow for millions of seasons, so it
// isn't walked each season either: its gardener keeps an agenda of the cells that can change.
import random { Rng }
import ./agenda { Agenda }
import ./census { Census }
import ./cutting { is_growth }
import ./grafter { Grafter }
import ./heap { Cell, Heap }
import ./own_species { OwnSpecies, bud_label }
import ./pins { Label, Pin }
import ./sites { label_of, stem_label }
import ./symbols

// A bud has this label if it came with a graft, or has grown from one that did.
const grafted_bud_label: Label = 1

// Looks after one plant. It makes the same picks as a built-in plant's gardener would, until its
// agenda starts a countdown. Grafted buds take theirs from the grafts' generator, so that they
// don't change any other bud's.
pub type OwnGardener {
  species: Frozen<OwnSpecies>,
  shoot_picks: Rng,
  graft_picks: Rng,
  grafter: Grafter,
  agenda: Agenda,
}

// Whether it grows this species, and only refers to this heap's cells.
pub spec fn OwnGardener.suits(self, own: OwnSpecies, store: Heap) -> Bool {
  identical(@species.value, own) and @refers_to(store)
}

spec fn OwnGardener.refers_to(self, store: Heap) -> Bool {
  @agenda.refers_to(store) and @grafter.suits(store)
}

// Whether it still suits its species and the heap, and only found the heap full if one of that
// species' steps may not fit.
spec fn OwnGardener.has_tended(self, earlier: OwnGardener, store: Heap, is_full: Bool) -> Bool {
  @suits(earlier.species.value, store)
    and if is_full { @species.may_need_over(store.capacity - store.used()) }
}

pub fn OwnGardener.new(
  take own: Frozen<OwnSpecies>,
  seed: Cell,
  take shoot_picks: Rng,
  graft_chance: F64,
  take graft_picks: Rng,
  take grafter: Grafter,
) -> OwnGardener {
  agenda = Agenda(Pin.at(seed.address, bud_label), graft_chance)
  OwnGardener { species: own, shoot_picks, graft_picks, grafter, agenda }
}

// Passes over the coming seasons in which nothing would happen to the plant, so it mustn't be
// tended in those. Returns how many there are, or none if it will never change.
pub fn OwnGardener.rest(edit self) -> Size? { @agenda.rest() }

// Gives the plant one season's growth. Fails with `heap.Full` at the first step that doesn't fit.
// A slow plant has only a step or two in each of millions of seasons, so calls would take much of
// its time. That's why this is inline, as are its caller and most of what it calls.
pub inline fn OwnGardener.tend(edit self, edit store: Heap, season: Int, edit counts: Census) {
  proved require @refers_to(store)

  claim is_growth(old store, store, old counts, counts)
  claim @has_tended(old self, store, is_full: fails)

  @agenda.begin_season(season, edit @graft_picks, proof_only(store))
  while @agenda.next_site(edit @graft_picks, proof_only(store)) is some(site) {
    invariant is_growth(old store, store, old counts, counts)

    cell = Cell.at(site.address())
    if site.label() == stem_label {
      @graft(edit store, cell, edit counts)
    } else {
      @open(edit store, cell, site.label(), edit counts)
    }
  }
}

inline fn OwnGardener.open(
  edit self,
  edit store: Heap,
  cell: Cell,
  label: Label,
  edit counts: Census,
) {
  proved require store.has(cell) and @refers_to(store)

  claim is_growth(old store, store, old counts, counts)
  claim @has_tended(old self, store, is_full: fails)

  :atom(letter) = store.item(cell) else panic("a bud opens only once")
  if not symbols.is_bud(letter) { panic("a bud's site holds a bud") }

  choices = @species.rules[letter - 'A']
  choice = if label == grafted_bud_label {
    @graft_picks.below(choices.size)
  } else if @species.has_choices {
    @shoot_picks.below(choices.size)
  } else {
    0  // Nothing else uses the shoots' generator, so nothing would miss this draw.
  }

  sprig = choices[choice] else fail heap.Full {}
  offset = store.used()
  sprig.cutting.open_bud(edit store, cell, edit counts)
  @agenda.add_copy(sprig, offset, label, proof_only(store))
}

fn OwnGardener.graft(edit self, edit store: Heap, stock: Cell, edit counts: Census) {
  proved require store.has(stock) and @refers_to(store)

  claim is_growth(old store, store, old counts, counts)
  claim @has_tended(old self, store, is_full: fails)

  number = @graft_picks.below(@species.grafts.size)
  match @species.grafts[number] {
    :symbol(atom) => {
      scion = cutting.graft_item(edit store, stock, :atom(atom), edit counts)
      if label_of(atom, _ => grafted_bud_label) is some(label) { @agenda.add(scion.address, label) }
    }
    :twig(twig) => {
      sprig = twig else fail heap.Full {}
      offset = store.used()
      can_grow = not sprig.sites.is_empty()
      if @grafter.graft(number, sprig.cutting, can_grow, edit store, stock, edit counts) {
        @agenda.add_copy(sprig, offset, grafted_bud_label, proof_only(store))
      }
    }
  }
}
