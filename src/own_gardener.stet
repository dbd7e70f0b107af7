// Grows the species of a rules file. Their rules may be of any size and shape, so unlike a built-in
// plant, one of these is never divided into limbs. It may also grow for millions of seasons, so it
// isn't walked each season either: its gardener keeps a list of the cells that can change.
import random { Rng }
import ./census { Census }
import ./countdown { Countdown }
import ./cutting
import ./grafter { Grafter }
import ./heap { Cell, Heap }
import ./own_species { OwnSpecies, Sprig, bud_label }
import ./pins { Label, Pin }
import ./sites { are_cells_of, label_of, stem_label }
import ./symbols
import ./word { Address }

// A bud has this label if it came with a graft, or has grown from one that did.
const grafted_bud_label: Label = 1

// The sites of a plant, in the order that they're tended.
type Sites {
  pins: List<Pin> = [],
  has_stems: Bool,  // Without grafts a stem never changes, so it's left out.
}

fn Sites.add(edit self, address: Address, label: Label, is_grafted: Bool) {
  if label != stem_label {
    @pins.push(Pin.at(address, if is_grafted { grafted_bud_label } else { bud_label }))
  } else if @has_stems {
    @pins.push(Pin.at(address, stem_label))
  }
}

// Adds the sites of the copy that starts at this offset.
fn Sites.add_copy(edit self, sprig: Sprig, offset: Size, is_grafted: Bool, store: ProofOnly<Heap>) {
  proved require store.has_copy(sprig.cutting.words, offset) and are_cells_of(@pins, store)

  claim are_cells_of(@pins, store)

  for site in sprig.sites {
    @add(Address(offset + site.address()), site.label(), is_grafted)
  }
}

// From this season on, grafts with less than this chance are picked by a countdown. No built-in
// plant lives so long. With a higher chance, a graft comes in about every hundred tries at worst.
const first_countdown_season = 101
const rare_chance = 0.01

// Looks after one plant. It makes the same draws as a built-in plant's gardener would, and grafted
// buds take theirs from the grafts' generator, so that they don't change any other bud's.
pub type OwnGardener {
  species: Frozen<OwnSpecies>,
  shoot_picks: Rng,
  graft_chance: F64,
  graft_picks: Rng,
  grafter: Grafter,
  sites: Sites,
  spare: List<Pin> = [],  // An empty list, which is kept for its memory.
  has_rare_grafts: Bool,
  countdown: Countdown,
  counted_stems: List<Pin> = [],  // The countdown's, which are no longer among the sites.
}
  claim @spare.is_empty()

// Whether it grows this species, and only refers to this heap's cells.
pub spec fn OwnGardener.suits(self, own: OwnSpecies, store: Heap) -> Bool {
  identical(@species.value, own) and @refers_to(store)
}

spec fn OwnGardener.refers_to(self, store: Heap) -> Bool {
  are_cells_of(@sites.pins, store) and are_cells_of(@counted_stems, store) and @grafter.suits(store)
}

pub fn OwnGardener.new(
  take own: Frozen<OwnSpecies>,
  seed: Cell,
  take shoot_picks: Rng,
  graft_chance: F64,
  take graft_picks: Rng,
  take grafter: Grafter,
) -> OwnGardener {
  sites = Sites { pins: [Pin.at(seed.address, bud_label)], has_stems: graft_chance > 0.0 }
  OwnGardener {
    species: own,
    shoot_picks,
    graft_chance,
    graft_picks,
    grafter,
    sites,
    has_rare_grafts: 0.0 < graft_chance < rare_chance,
    countdown: Countdown(graft_chance),
  }
}

// Passes over the coming seasons in which nothing would happen to the plant, so it mustn't be
// tended in those. Returns how many there are, or none if it will never change.
pub fn OwnGardener.rest(edit self) -> Size? {
  if not @sites.pins.is_empty() { return 0 }
  if @counted_stems.is_empty() { return none }
  @countdown.skip_seasons(@counted_stems.size)
}

// Gives the plant one season's growth. Fails with `heap.Full` at the first step that doesn't fit.
pub inline fn OwnGardener.tend(edit self, edit store: Heap, season: Int, edit counts: Census) {
  proved require @refers_to(store)

  claim @suits((old self).species.value, store)
  claim store.capacity == old store.capacity and store.has_grown_from(old store, symbols.buds)
  claim if fails { @species.may_need_over(store.capacity - store.used()) }
  claim counts.uncounted(store) == old counts.uncounted(store)

  if season >= first_countdown_season and @has_rare_grafts {
    if season == first_countdown_season { @countdown.start(edit @graft_picks) }
    @tend_by_countdown(edit store, edit counts)
  } else {
    @tend_sites(edit store, edit counts)
  }
}

fn OwnGardener.tend_sites(edit self, edit store: Heap, edit counts: Census) {
  proved require @refers_to(store)

  claim @suits((old self).species.value, store)
  claim store.capacity == old store.capacity and store.has_grown_from(old store, symbols.buds)
  claim if fails { @species.may_need_over(store.capacity - store.used()) }
  claim counts.uncounted(store) == old counts.uncounted(store)

  var due = replace(edit @sites.pins, @spare.take()), at = 0
  while at < due.size {
    invariant store.capacity == old store.capacity and store.has_grown_from(old store, symbols.buds)

    label = due[at].label()
    if label != stem_label {
      @open(edit store, Cell.at(due[at].address()), label == grafted_bud_label, edit counts)
      at += 1
      continue
    }

    // Most stems miss, so this is a loop of its own, which stays in registers.
    while at < due.size
        and due[at].label() == stem_label
        and not @graft_picks.chance(@graft_chance) {
      @sites.pins.push(due[at])
      at += 1
    }

    if due.get(at) is some(site) and site.label() == stem_label {
      @sites.pins.push(site)
      @graft(edit store, Cell.at(site.address()), edit counts)
      at += 1
    }
  }

  due.clear()
  @spare = due
}

// Moves the stems out of the sites, opens the buds that are left, and then makes the grafts. A new
// stem stays among the sites until the next season, so it isn't tried in the one that it grew in.
fn OwnGardener.tend_by_countdown(edit self, edit store: Heap, edit counts: Census) {
  proved require @refers_to(store)

  claim @suits((old self).species.value, store)
  claim store.capacity == old store.capacity and store.has_grown_from(old store, symbols.buds)
  claim if fails { @species.may_need_over(store.capacity - store.used()) }
  claim counts.uncounted(store) == old counts.uncounted(store)

  for site in @sites.pins {
    if site.label() == stem_label { @counted_stems.push(site) }
  }

  @sites.pins.retain(site => site.label() != stem_label)
  @tend_sites(edit store, edit counts)

  var untried = 0
  loop {
    hit = @countdown.next_hit(untried, @counted_stems.size, edit @graft_picks) else return
    @graft(edit store, Cell.at(@counted_stems[hit].address()), edit counts)
    untried = hit + 1
  }
}

fn OwnGardener.open(
  edit self,
  edit store: Heap,
  cell: Cell,
  is_grafted: Bool,
  edit counts: Census,
) {
  proved require store.has(cell) and @refers_to(store)

  claim @suits((old self).species.value, store)
  claim store.capacity == old store.capacity and store.has_grown_from(old store, symbols.buds)
  claim if fails { @species.may_need_over(store.capacity - store.used()) }
  claim counts.uncounted(store) == old counts.uncounted(store)

  :atom(letter) = store.item(cell) else panic("a bud opens only once")
  if not symbols.is_bud(letter) { panic("a bud's site holds a bud") }

  choices = @species.rules[letter - 'A']
  edit picks = if is_grafted { @graft_picks } else { @shoot_picks }
  sprig = choices[picks.below(choices.size)] else fail heap.Full {}
  offset = store.used()
  sprig.cutting.open_bud(edit store, cell, edit counts)
  @sites.add_copy(sprig, offset, is_grafted, proof_only(store))
}

// A graft's sites come next. That's where they're read, unless a countdown picked the stem.
fn OwnGardener.graft(edit self, edit store: Heap, stock: Cell, edit counts: Census) {
  proved require store.has(stock) and @refers_to(store)

  claim @suits((old self).species.value, store)
  claim store.capacity == old store.capacity and store.has_grown_from(old store, symbols.buds)
  claim if fails { @species.may_need_over(store.capacity - store.used()) }
  claim counts.uncounted(store) == old counts.uncounted(store)

  number = @graft_picks.below(@species.grafts.size)
  match @species.grafts[number] {
    :symbol(atom) => {
      scion = cutting.graft_item(edit store, stock, :atom(atom), edit counts)
      if label_of(atom, _ => bud_label) is some(label) { @sites.add(scion.address, label, true) }
    }
    :twig(twig) => {
      sprig = twig else fail heap.Full {}
      offset = store.used()
      can_grow = not sprig.sites.is_empty()
      if @grafter.graft(number, sprig.cutting, can_grow, edit store, stock, edit counts) {
        @sites.add_copy(sprig, offset, true, proof_only(store))
      }
    }
  }
}
