// Looks after one plant, of any species.
import random
import ./built_in_gardener { BuiltInGardener }
import ./cutting { is_growth }
import ./garden { Plant }
import ./grafter { Grafter }
import ./heap { Cell, Heap }
import ./own_gardener { OwnGardener }
import ./plan { Pace, Plan }
import ./species { Species }

pub type Gardener = built_in(BuiltInGardener) | own(OwnGardener)

// A plant's shoots are picked by random numbers of their own, so that neither its neighbors nor its
// grafts change its shape.
pub fn Gardener.new(plan: Plan, pace: Pace, bed: Size, root: Cell) -> Gardener {
  shoot_picks = random.stream(plan.seed, 2 * bed)
  graft_chance = plan.grafts / 100.0
  graft_picks = random.stream(plan.seed, 2 * bed + 1)
  grafter = Grafter(plan.shares_twigs)
  match plan.beds[bed] {
    :built_in(built_in) => {
      limb_count = max(plan.words / plan.beds.size / pace.limb_words, pace.least_limbs)
      :built_in(
        BuiltInGardener(built_in, limb_count, shoot_picks, graft_chance, graft_picks, grafter)
      )
    }
    :own(own) => :own(OwnGardener(own, root, shoot_picks, graft_chance, graft_picks, grafter))
  }
}

// Whether it suits a plant of this species, and only refers to this heap's cells.
pub spec fn Gardener.suits(self, species: Species, store: Heap) -> Bool {
  match self {
    :built_in(gardener) => species is :built_in(_) and gardener.refers_to(store)
    :own(gardener) => species is :own(own) and gardener.suits(own.value, store)
  }
}

// Returns how many seasons it can now miss, or none if its plant will never change.
pub fn Gardener.rest(edit self) -> Size? {
  claim every species: Species {
    every store: Heap { @suits(species, store) == (old self).suits(species, store) }
  }

  match edit self {
    :built_in(_) => 0  // Each of its rules has buds.
    :own(gardener) => gardener.rest()
  }
}

pub inline fn Gardener.tend(
  edit self,
  edit store: Heap,
  edit plant: Plant,
  pace: Pace,
  season: Int,
) {
  proved require store.has(plant.root) and @suits(plant.species, store)

  claim @suits(plant.species, store)
  claim plant.root == old plant.root and identical(plant.species, old plant.species)
  claim is_growth(old store, store, old plant.census, plant.census)
  claim if fails { plant.species.may_need_over(store.capacity - store.used()) }

  plant.untouched_from = store.used()
  match edit self {
    :built_in(gardener) => gardener.tend(edit store, plant.root, pace, edit plant.census)
    :own(gardener) => gardener.tend(edit store, season, edit plant.census)
  }
}
