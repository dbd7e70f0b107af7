// Grows plants in one heap. In each season every bud turns into a branch, which is packed into new
// words. Only the item in the bud's cell changes, so growth moves nothing and leaves no garbage.
// Grafts are the exception: each splices a new cell into a list that's already there.
import ./calendar { Calendar }
import ./cutting { Cutting }
import ./forecast { Forecast }
import ./garden { Garden, Plant }
import ./gardener { Gardener }
import ./heap { Cell, Heap }
import ./plan { Pace, Plan }
import ./shoots

// Whether the plants are the plan's, in order, and each has a root of its own.
spec fn has_its_beds(garden: Garden, plan: Plan) -> Bool {
  every bed, plant in garden.plants {
    bed < plan.beds.size
      and identical(plan.beds[bed], plant.species)
      and every left in 0..bed { garden.plants[left].root.address < plant.root.address }
  }
}

spec fn is_tended_by(garden: Garden, gardeners: [Gardener]) -> Bool {
  gardeners.size == garden.plants.size
    and every bed, gardener in gardeners { gardener.suits(garden.plants[bed].species, garden.heap) }
}

pub fn grow(plan: Plan, pace: Pace = Pace {}) -> Garden {
  claim result.has_its_plants() and result.heap.used() <= plan.words
  claim result.is_counted()

  // It only stops early if the heap is too full for a seed, or for some step of a sown species.
  claim match result.ending {
    :grown => result.plants.size == plan.beds.size
    :full_while_sowing => result.heap.used() == plan.words
    :full_in_season(_) => any plant in result.plants {
      plant.species.may_need_over(plan.words - result.heap.used())
    }
  }

  // Once the seeds are sown, it changes the heap only by batches, and by the three single steps
  // that are also made whole.
  claim before sow(_) { Gardener.tend never called }
  claim never uses Heap.pack
  claim never uses Heap.copy_in except [sow, Cutting.open_bud, Cutting.graft_onto]
  claim never uses Heap.set_item except [Cutting.open_bud]
  claim never uses Heap.graft except [Cutting.graft_onto, cutting.graft_item]

  // Each plant is the one that was asked for, and still grows from its own seed.
  claim has_its_beds(result, plan)

  var garden = Garden { heap: Heap.new(plan.words), plants: [], ending: :grown }
  for species in plan.beds {
    root = sow(edit garden.heap) catch heap.Full(_) {
      garden.ending = :full_while_sowing
      return garden
    }

    garden.plants.push(Plant {
      species,
      root,
      census: shoots.seed.census,
      shares_twigs: plan.shares_twigs,
    })
  }

  var gardeners =
    List.filled_by(plan.beds.size, bed => { Gardener(plan, pace, bed, garden.plants[bed].root) })

  forecast = Forecast.of(garden.plants)
  var calendar = Calendar(plan.beds.size)
  while calendar.season <= plan.seasons and not calendar.due.is_empty() {
    // The prover can do without this, but only by a long search.
    invariant garden.has_its_plants() and garden.is_counted() and garden.heap.capacity == plan.words
    invariant has_its_beds(garden, plan) and is_tended_by(garden, gardeners)

    season = calendar.season
    if forecast is some(known) {
      known.reserve_ahead(edit garden.heap, garden.plants, plan.seasons - season + 1)
    }

    for bed in calendar.due {
      invariant garden.has_its_plants()
        and garden.is_counted()
        and garden.heap.capacity == plan.words
      invariant has_its_beds(garden, plan) and is_tended_by(garden, gardeners)

      gardeners[bed].tend(
        edit garden.heap,
        edit garden.plants[bed],
        pace,
        season,
      ) catch heap.Full(_) {
        garden.ending = :full_in_season(season)
        return garden
      }
    }

    calendar.advance(bed => {
      invariant is_tended_by(garden, gardeners)

      gardeners[bed].rest()
    })
  }

  garden
}

fn sow(edit store: Heap) -> Cell { shoots.seed.copy_to(edit store) }
