// Grows a built-in species. A small plant is tended a cell at a time, and a large one in limbs.
import random { Rng }
import ./built_in_species { BuiltInSpecies }
import ./census { Census }
import ./cutting { is_growth }
import ./dice { Dice }
import ./grafter { Grafter }
import ./heap { Cell, Heap }
import ./limbs { Crown }
import ./plan { Pace }
import ./shoots
import ./symbols

pub type BuiltInGardener {
  species: BuiltInSpecies,
  shoot_picks: Rng,
  graft_chance: F64,
  graft_picks: Rng,
  grafter: Grafter,
  limb_count: Size,
  crown: Crown? = none,  // This takes over the generators, once the plant is large.
}

// Whether it only refers to this heap's cells.
pub spec fn BuiltInGardener.refers_to(self, store: Heap) -> Bool { @grafter.suits(store) }

pub fn BuiltInGardener.new(
  built_in: BuiltInSpecies,
  limb_count: Size,
  take shoot_picks: Rng,
  graft_chance: F64,
  take graft_picks: Rng,
  take grafter: Grafter,
) -> BuiltInGardener {
  BuiltInGardener { species: built_in, shoot_picks, graft_chance, graft_picks, grafter, limb_count }
}

// Gives the plant one season's growth. Fails with `heap.Full` at the first step that doesn't fit.
pub fn BuiltInGardener.tend(
  edit self,
  edit store: Heap,
  root: Cell,
  pace: Pace,
  edit counts: Census,
) {
  proved require store.has(root) and @refers_to(store)

  claim @refers_to(store)
  claim is_growth(old store, store, old counts, counts)
  claim if fails { shoots.may_not_fit(store) }

  rules = shoots.rules(@species)
  if @crown is none and counts.cells() >= pace.crown_cells and @has_its_twigs() {
    @crown = Crown(store, root, rules, @limb_count, @shoot_picks, Dice(@graft_picks, @graft_chance))
  }

  if edit @crown is some(crown) {
    crown.tend(edit store, rules, @grafter, pace.wave_buds, edit counts)
  } else {
    @tend_list(edit store, root, edit counts)
  }
}

// A batch makes a copy for all of a twig's grafts or for none. So a plant that shares its twigs
// isn't divided until it has each one that it's going to need.
fn BuiltInGardener.has_its_twigs(self) -> Bool {
  if not @grafter.shares or @graft_chance == 0.0 { return true }
  for twig in 0..shoots.twigs.size {
    if @grafter.copy_of(twig) is none { return false }
  }

  true
}

// Gives a list and its branches one season's growth. What's added isn't visited until next season.
fn BuiltInGardener.tend_list(edit self, edit store: Heap, first: Cell, edit counts: Census) {
  proved require store.has(first) and @refers_to(store)

  claim @refers_to(store)
  claim is_growth(old store, store, old counts, counts)
  claim if fails { shoots.may_not_fit(store) }

  var rest: Cell? = first
  while rest is some(cell) {
    invariant is_growth(old store, store, old counts, counts)
    invariant if rest is some(due) { store.has(due) }

    rest = store.next(cell)
    match store.item(cell) {
      :list(branch) => @tend_list(edit store, branch, edit counts)
      :atom(atom) => match symbols.symbol(atom) {
        :bud => @open(edit store, cell, atom, edit counts)
        :stem => if @graft_picks.chance(@graft_chance) { @graft(edit store, cell, edit counts) }
        :left | :right | :shorten(_) | :blossom => {}
      }
    }
  }
}

// Written out in `tend_list`, these steps would slow its walk past all of the other cells.
fn BuiltInGardener.open(edit self, edit store: Heap, cell: Cell, bud: u8, edit counts: Census) {
  proved require store.has(cell) and store.item(cell) == :atom(bud) and symbols.buds.has(bud)

  rules = shoots.rules(@species)
  choice = rules.first_choice(bud) + @shoot_picks.below(rules.choices)
  rules.shoots[choice].cutting.open_bud(edit store, cell, edit counts)
}

fn BuiltInGardener.graft(edit self, edit store: Heap, stock: Cell, edit counts: Census) {
  proved require store.has(stock) and @refers_to(store)

  twig = @graft_picks.below(shoots.twigs.size)
  @grafter.graft(twig, shoots.twigs[twig].cutting, false, edit store, stock, edit counts)
}
