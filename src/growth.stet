// Grows plants in one heap. In each season every bud turns into a branch, which is packed into new
// words. Only the item in the bud's cell changes, so growth moves nothing and leaves no garbage.
// Grafts are the exception: each splices a new cell into a list that's already there.
import ./calendar { Calendar }
import ./cutting { Cutting }
import ./garden { Garden, Plant }
import ./gardener { Gardener }
import ./heap { Cell, Heap }
import ./plan { Pace, Plan }
import ./shoots

// Whether the plants are the plan's, in order, and each has a root of its own.
spec fn has_its_beds(garden: Garden, plan: Plan) -> Bool {
  every bed, plant in garden.plants {
    bed < plan.beds.size
      and identical(plan.beds[bed], plant.species)
      and every left in 0..bed { garden.plants[left].root.address < plant.root.address }
  }
}

spec fn is_tended_by(garden: Garden, gardeners: [Gardener]) -> Bool {
  gardeners.size == garden.plants.size
    and every bed, gardener in gardeners { gardener.suits(garden.plants[bed].species, garden.heap) }
}

pub fn grow(plan: Plan, pace: Pace = Pace {}) -> Garden {
  claim result.has_its_plants() and result.heap.used() <= plan.words
  claim result.is_counted()

  // It only stops early if the heap is too full for a seed, or for some step of a sown species.
  claim match result.ending {
    :grown => result.plants.size == plan.beds.size
    :full_while_sowing => result.heap.used() == plan.words
    :full_in_season(_) => any plant in result.plants {
      plant.species.may_need_over(plan.words - result.heap.used())
    }
  }

  // Once the seeds are sown, it changes the heap only by batches, and by the three single steps
  // that are also made whole.
  claim before sow(_) { Gardener.tend never called }
  claim never uses Heap.pack
  claim never uses Heap.copy_in except [sow, Cutting.open_bud, Cutting.graft_onto]
  claim never uses Heap.set_item except [Cutting.open_bud]
  claim never uses Heap.graft except [Cutting.graft_onto, cutting.graft_item]

  // Each plant is the one that was asked for, and still grows from its own seed.
  claim has_its_beds(result, plan)

  var garden = Garden { heap: Heap.new(plan.words), plants: [], ending: :grown }
  for species in plan.beds {
    root = sow(edit garden.heap) catch heap.Full(_) {
      garden.ending = :full_while_sowing
      return garden
    }

    garden.plants.push(Plant {
      species,
      root,
      census: shoots.seed.census,
      shares_twigs: plan.shares_twigs,
    })
  }

  var gardeners =
    List.filled_by(plan.beds.size, bed => { Gardener(plan, pace, bed, garden.plants[bed].root) })

  // A rules file's plant may slow down or stop at any time, so its garden has no forecast.
  has_forecast = plan.beds.all(species => species is :built_in(_))
  var calendar = Calendar(plan.beds.size)
  while calendar.season <= plan.seasons and not calendar.due.is_empty() {
    // The prover can do without this, but only by a long search.
    invariant garden.has_its_plants() and garden.is_counted() and garden.heap.capacity == plan.words
    invariant has_its_beds(garden, plan) and is_tended_by(garden, gardeners)

    season = calendar.season
    if has_forecast {
      reserve_ahead(edit garden.heap, garden.plants, plan.seasons - season + 1)
    }

    for bed in calendar.due {
      invariant garden.has_its_plants()
        and garden.is_counted()
        and garden.heap.capacity == plan.words
      invariant has_its_beds(garden, plan) and is_tended_by(garden, gardeners)

      gardeners[bed].tend(
        edit garden.heap,
        edit garden.plants[bed],
        pace,
        season,
      ) catch heap.Full(_) {
        garden.ending = :full_in_season(season)
        return garden
      }
    }

    calendar.advance(bed => {
      invariant is_tended_by(garden, gardeners)

      gardeners[bed].rest()
    })
  }

  garden
}

fn sow(edit store: Heap) -> Cell { shoots.seed.copy_to(edit store) }

// In a smaller garden, a few random picks could put a forecast far out.
const least_words_to_forecast = 1 << 14

// Reserves the words that the plants are likely to have after that many more seasons, and a quarter
// more. It's only for speed: a heap that runs short doubles by itself, but has to copy its words.
fn reserve_ahead(edit store: Heap, plants: [Plant], seasons: Size) {
  if store.used() < least_words_to_forecast { return }

  var forecast = 0.0
  for plant in plants {
    :built_in(built_in) = plant.species else panic("only built-in species have a forecast")
    forecast += shoots.rules(built_in).forecast(plant.census.words(), seasons)
  }

  // Growth stops at the capacity, however many seasons are left.
  likely = forecast.to_int_clamped(0, store.capacity)

  // A young plant's forecast is low if it's often grafted. So reserve again as soon as half of the
  // margin is gone, while there's still little to copy.
  if min(likely + likely / 8, store.capacity) > store.reserved() {
    store.reserve(min(likely + likely / 4, store.capacity))
  }
}
