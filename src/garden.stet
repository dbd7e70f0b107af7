// Grows plants in one heap. In each season every bud turns into a branch, which is packed into new
// words. Only the item in the bud's cell changes, so growth moves nothing and leaves no garbage.
// Grafts are the exception: each splices a new cell into a list that's already there.
import random
import ./built_in_species { BuiltInSpecies }
import ./calendar { Calendar }
import ./census { Census, Meetings }
import ./cutting { Cutting }
import ./dice { Dice }
import ./grafter { Grafter }
import ./heap { Capacity, Cell, Heap }
import ./limbs { Crown }
import ./own_gardener { OwnGardener }
import ./shoots
import ./species { Beds, Species }
import ./symbols

pub type Percent = F64 where 0.0 <= it <= 100.0, "must be 0 to 100"

pub data Plan {
  beds: Beds,
  seasons: Size,
  words: Capacity,
  grafts: Percent = 0.0,  // Each stem's chance of a graft, in each season.
  seed: Int = 1,
  shares_twigs: Bool = false,  // Whether a plant's grafts of a twig hold one copy of it.
}

pub data Plant {
  species: Species,
  root: Cell,
  census: Census = Census {},  // This is kept up as it grows, so the report needn't walk it.
  untouched_from: Size = 0,    // Its shoots from this address on are from its latest season.
  shares_twigs: Bool = false,
}

pub type Ending =
  | grown
  | full_while_sowing
  | full_in_season(Int)  // Seasons are counted from 1.

pub data Garden { heap: Heap, plants: List<Plant>, ending: Ending }

spec fn Garden.has_its_plants(self) -> Bool {
  every plant in @plants { @heap.has(plant.root) }
}

// Whether the plants are the plan's, in order, and each has a root of its own.
spec fn Garden.has_its_beds(self, plan: Plan) -> Bool {
  every bed, plant in @plants {
    bed < plan.beds.size
      and identical(plan.beds[bed], plant.species)
      and every left in 0..bed { @plants[left].root.address < plant.root.address }
  }
}

// Whether the plants' counts cover just the words that are in use.
spec fn Garden.is_counted(self) -> Bool {
  @plants.sum(plant => plant.census.words()) == @heap.used()
}

spec fn Garden.is_tended_by(self, gardeners: [Gardener]) -> Bool {
  gardeners.size == @plants.size
    and every bed, gardener in gardeners { gardener.suits(@plants[bed].species, @heap) }
}

// Walks every cell of every plant, and returns what it counted. If that isn't what a plant counted
// as it grew, one of them has a bug, and this panics.
pub fn Garden.walk(self) -> Census {
  claim if @is_counted() {
    result.cells() + result.forwarders() + result.links() == @heap.used()
  }

  var total = Census {}, met = Meetings()
  for bed, plant in @plants {
    invariant total.words() == @plants[..bed].sum(done => done.census.words())

    var walked = Census {}
    if plant.shares_twigs {
      walked.add_sharing_list(@heap, plant.root, edit met)
    } else {
      walked.add_list(@heap, plant.root)
    }

    if walked != plant.census { panic("each plant's walk agrees with its counts") }
    total.add(walked)
  }

  total
}

// How the work is shared among cores, which never changes the garden.
pub data Pace {
  crown_cells: Size = 6000,    // A plant is divided into limbs once it has this many cells.
  limb_words: Size = 1 << 16,  // It gets a limb for about this much of its share of the heap,
  least_limbs: Size = 16,      // or else this many, if it has enough sites.
  wave_buds: Size = 1 << 19,   // About how many buds are opened in one go.
}

pub fn grow(plan: Plan, pace: Pace = Pace {}) -> Garden {
  claim result.has_its_plants() and result.heap.used() <= plan.words
  claim result.is_counted()

  // It only stops early if the heap is too full for a seed, or for some step of a sown species.
  claim match result.ending {
    :grown => result.plants.size == plan.beds.size
    :full_while_sowing => result.heap.used() == plan.words
    :full_in_season(_) => any plant in result.plants {
      plant.species.may_need_over(plan.words - result.heap.used())
    }
  }

  // Once the seeds are sown, it changes the heap only by batches, and by the three single steps
  // that are also made whole.
  claim before sow(_) { Gardener.tend never called }
  claim never uses Heap.pack
  claim never uses Heap.copy_in except [sow, Cutting.open_bud, Cutting.graft_onto]
  claim never uses Heap.set_item except [Cutting.open_bud]
  claim never uses Heap.graft except [Cutting.graft_onto, cutting.graft_item]

  // Each plant is the one that was asked for, and still grows from its own seed.
  claim result.has_its_beds(plan)

  var garden = Garden { heap: Heap.new(plan.words), plants: [], ending: :grown }
  for species in plan.beds {
    root = sow(edit garden.heap) catch heap.Full(_) {
      garden.ending = :full_while_sowing
      return garden
    }

    garden.plants.push(Plant {
      species,
      root,
      census: shoots.seed.census,
      shares_twigs: plan.shares_twigs,
    })
  }

  var gardeners =
    List.filled_by(plan.beds.size, bed => { Gardener(plan, pace, bed, garden.plants[bed].root) })

  // A rules file's plant may slow down or stop at any time, so its garden has no forecast.
  has_forecast = plan.beds.all(species => species is :built_in(_))
  var calendar = Calendar(plan.beds.size)
  while calendar.season <= plan.seasons and not calendar.due.is_empty() {
    // The prover can do without this, but only by a long search.
    invariant garden.has_its_plants() and garden.is_counted() and garden.heap.capacity == plan.words
    invariant garden.has_its_beds(plan) and garden.is_tended_by(gardeners)

    season = calendar.season
    if has_forecast {
      reserve_ahead(edit garden.heap, garden.plants, plan.seasons - season + 1)
    }

    for bed in calendar.due {
      invariant garden.has_its_plants()
        and garden.is_counted()
        and garden.heap.capacity == plan.words
      invariant garden.has_its_beds(plan) and garden.is_tended_by(gardeners)

      gardeners[bed].tend(
        edit garden.heap,
        edit garden.plants[bed],
        pace,
        season,
      ) catch heap.Full(_) {
        garden.ending = :full_in_season(season)
        return garden
      }
    }

    calendar.advance(bed => {
      invariant garden.is_tended_by(gardeners)

      gardeners[bed].rest()
    })
  }

  garden
}

fn sow(edit store: Heap) -> Cell { shoots.seed.copy_to(edit store) }

// In a smaller garden, a few random picks could put a forecast far out.
const least_words_to_forecast = 1 << 14

// Reserves the words that the plants are likely to have after that many more seasons, and a quarter
// more. It's only for speed: a heap that runs short doubles by itself, but has to copy its words.
fn reserve_ahead(edit store: Heap, plants: [Plant], seasons: Size) {
  if store.used() < least_words_to_forecast { return }

  var forecast = 0.0
  for plant in plants {
    :built_in(built_in) = plant.species else panic("only built-in species have a forecast")
    forecast += shoots.rules(built_in).forecast(plant.census.words(), seasons)
  }

  // Growth stops at the capacity, however many seasons are left.
  likely = forecast.to_int_clamped(0, store.capacity)

  // A young plant's forecast is low if it's often grafted. So reserve again as soon as half of the
  // margin is gone, while there's still little to copy.
  if min(likely + likely / 8, store.capacity) > store.reserved() {
    store.reserve(min(likely + likely / 4, store.capacity))
  }
}

// Looks after one plant. Its shoots are picked by random numbers of their own, so that neither its
// neighbors nor its grafts change its shape.
type Gardener = built_in(BuiltInGardener) | own(OwnGardener)

type BuiltInGardener {
  species: BuiltInSpecies,
  shoot_picks: random.Rng,
  graft_chance: F64,
  graft_picks: random.Rng,
  grafter: Grafter,
  limb_count: Size,
  crown: Crown? = none,  // This takes over the generators, once the plant is large.
}

fn Gardener.new(plan: Plan, pace: Pace, bed: Size, root: Cell) -> Gardener {
  shoot_picks = random.stream(plan.seed, 2 * bed)
  graft_chance = plan.grafts / 100.0
  graft_picks = random.stream(plan.seed, 2 * bed + 1)
  grafter = Grafter(plan.shares_twigs)
  match plan.beds[bed] {
    :built_in(built_in) => {
      limb_count = max(plan.words / plan.beds.size / pace.limb_words, pace.least_limbs)
      :built_in(BuiltInGardener {
        species: built_in,
        shoot_picks,
        graft_chance,
        graft_picks,
        grafter,
        limb_count,
      })
    }
    :own(own) => :own(OwnGardener(own, root, shoot_picks, graft_chance, graft_picks, grafter))
  }
}

// Whether it suits a plant of this species, and only refers to this heap's cells.
spec fn Gardener.suits(self, species: Species, store: Heap) -> Bool {
  match self {
    :built_in(gardener) => species is :built_in(_) and gardener.grafter.suits(store)
    :own(gardener) => species is :own(own) and gardener.suits(own.value, store)
  }
}

// Returns how many seasons it can now miss, or none if its plant will never change.
fn Gardener.rest(edit self) -> Size? {
  claim every species: Species {
    every store: Heap { @suits(species, store) == (old self).suits(species, store) }
  }

  match edit self {
    :built_in(_) => 0  // Each of its rules has buds.
    :own(gardener) => gardener.rest()
  }
}

inline fn Gardener.tend(edit self, edit store: Heap, edit plant: Plant, pace: Pace, season: Int) {
  proved require store.has(plant.root) and @suits(plant.species, store)

  claim @suits(plant.species, store)

  // However a plant is tended, and even if the heap fills, no reference to any plant is harmed.
  claim plant.root == old plant.root and identical(plant.species, old plant.species)
  claim store.has_grown_from(old store, symbols.buds)
  claim store.capacity == old store.capacity
  claim if fails { plant.species.may_need_over(store.capacity - store.used()) }

  // Each word that it takes is counted for this plant.
  claim plant.census.uncounted(store) == old plant.census.uncounted(store)

  plant.untouched_from = store.used()
  match edit self {
    :built_in(gardener) => gardener.tend(edit store, plant.root, pace, edit plant.census)
    :own(gardener) => gardener.tend(edit store, season, edit plant.census)
  }
}

fn BuiltInGardener.tend(edit self, edit store: Heap, root: Cell, pace: Pace, edit counts: Census) {
  proved require store.has(root) and @grafter.suits(store)

  claim @grafter.suits(store)
  claim store.capacity == old store.capacity and store.has_grown_from(old store, symbols.buds)
  claim if fails { store.capacity - store.used() < shoots.largest_step }
  claim counts.uncounted(store) == old counts.uncounted(store)

  rules = shoots.rules(@species)
  if @crown is none and counts.cells() >= pace.crown_cells and @has_its_twigs() {
    @crown = Crown(store, root, rules, @limb_count, @shoot_picks, Dice(@graft_picks, @graft_chance))
  }

  if edit @crown is some(crown) {
    crown.tend(edit store, rules, @grafter, pace.wave_buds, edit counts)
  } else {
    @tend_list(edit store, root, edit counts)
  }
}

// A batch makes a copy for all of a twig's grafts or for none. So a plant that shares its twigs
// isn't divided until it has each one that it's going to need.
fn BuiltInGardener.has_its_twigs(self) -> Bool {
  if not @grafter.shares or @graft_chance == 0.0 { return true }
  for twig in 0..shoots.twigs.size {
    if @grafter.copy_of(twig) is none { return false }
  }

  true
}

// Gives a list and its branches one season's growth. What's added isn't visited until next season.
fn BuiltInGardener.tend_list(edit self, edit store: Heap, first: Cell, edit counts: Census) {
  proved require store.has(first) and @grafter.suits(store)

  claim @grafter.suits(store)
  claim store.capacity == old store.capacity and store.has_grown_from(old store, symbols.buds)
  claim if fails { store.capacity - store.used() < shoots.largest_step }
  claim counts.uncounted(store) == old counts.uncounted(store)

  var rest: Cell? = first
  while rest is some(cell) {
    invariant store.capacity == old store.capacity and store.has_grown_from(old store, symbols.buds)
    invariant if rest is some(due) { store.has(due) }

    rest = store.next(cell)
    match store.item(cell) {
      :list(branch) => @tend_list(edit store, branch, edit counts)
      :atom(atom) => match symbols.symbol(atom) {
        :bud => {
          rules = shoots.rules(@species)
          choice = rules.first_choice(atom) + @shoot_picks.below(rules.choices)
          rules.shoots[choice].cutting.open_bud(edit store, cell, edit counts)
        }
        :stem => if @graft_picks.chance(@graft_chance) {
          twig = @graft_picks.below(shoots.twigs.size)
          @grafter.graft(twig, shoots.twigs[twig].cutting, false, edit store, cell, edit counts)
        }
        :left | :right | :shorten(_) | :blossom => {}
      }
    }
  }
}
