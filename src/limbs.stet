// Grows a large plant on all cores. The plant is divided into limbs, and each season's work on a
// limb is one of the heap's batches. The result is word for word what tending the plant a cell at a
// time would give.
import random { Rng }
import ./census { Census }
import ./dice { Dice, no_twig }
import ./heap { Batch, Cell, Heap }
import ./pins { Pin, Pins }
import ./shoots { Rules, stem_label }
import ./species

// All that has grown from one bud, and the older stems that come just before it in the plant.
type Limb {
  first_sites: List<Pin>,     // Those stems, and then the bud.
  outline_sizes: List<Size>,  // How many sites it has had, at each age.
  stems: Size,
  buds: Size = 1,
}

// A plant that has been divided.
pub type Crown {
  limbs: List<Limb>,
  age: Size = 0,  // Seasons since then, which is how many shoots deep every limb's buds are.
  shoot_picks: Rng,
  dice: Dice,
}

pub fn Crown.new(
  store: Heap,
  root: Cell,
  rules: Rules,
  take shoot_picks: Rng,
  take dice: Dice,
) -> Crown {
  var limbs = List<Limb>(), stems = List<Pin>()
  divide(store, root, rules, edit limbs, edit stems)
  if not stems.is_empty() { panic("every rule has a bud after its last stem") }
  Crown { limbs, shoot_picks, dice }
}

fn divide(store: Heap, first: Cell, rules: Rules, edit limbs: List<Limb>, edit stems: List<Pin>) {
  var rest: Cell? = first
  while rest is some(cell) {
    match store.item(cell) {
      :list(branch) => divide(store, branch, rules, edit limbs, edit stems)
      :atom(atom) => match species.symbol(atom) {
        :stem => stems.push(Pin.at(cell.address, stem_label))
        :bud => {
          first_sites = stems.take() + [Pin.at(cell.address, rules.first_choice(atom))]
          size = first_sites.size
          limbs.push(Limb { first_sites, outline_sizes: [size], stems: size - 1 })
        }
        :left | :right | :shorten(_) | :blossom => {}
      }
    }

    rest = store.next(cell)
  }
}

// Gives the plant one season's growth, in waves of limbs that have about `wave_buds` buds together.
// `batches` is scratch space. Fails with `heap.Full` at the first bud or graft that doesn't fit.
pub fn Crown.tend(
  edit self,
  edit store: Heap,
  rules: Rules,
  wave_buds: Size,
  edit batches: List<Batch>,
  edit counts: Census,
) {
  var first = 0
  while first < @limbs.size {
    var end = first + 1, buds = @limbs[first].buds
    while end < @limbs.size and buds < wave_buds {
      buds += @limbs[end].buds
      end += 1
    }

    batches.grow_to(end - first, Batch.new())
    edit wave = batches[..end - first]
    @survey(store, rules, first, edit wave)
    all_fit = store.apply(rules.stamps, edit wave)
    for k, batch in wave { @limbs[first + k].record(batch, rules, edit counts) }
    if not all_fit { fail heap.Full {} }
    first = end
  }

  @age += 1
}

// Lists the season's work on the limbs from `first` on, with a batch for each.
fn Crown.survey(edit self, store: Heap, rules: Rules, first: Size, edit wave: [Batch]) {
  limbs = @limbs[first..first + wave.size]
  @dice.prepare(limbs.sum(limb => limb.stems))
  deals = limbs.map(limb => @dice.deal(limb.stems))

  // Nothing else uses the shoots' generator, so a species with no choice needn't draw from it.
  var bud_picks = List<u8>(), bud_starts = List<Size>()
  for limb in limbs {
    bud_starts.push(bud_picks.size)
    if rules.choices > 1 {
      for _ in 0..limb.buds { bud_picks.push(u8(@shoot_picks.below(rules.choices))) }
    }
  }

  bud_picks.grow_to(max(bud_picks.size, limbs.map(limb => limb.buds).max() else 0) + padding, 0)
  wave.parallel_each((k, edit batch) => {
    limb = limbs[k]
    var stem_picks = List.filled(limb.stems + padding, no_twig)
    @dice.read_picks(deals[k], edit stem_picks[..limb.stems])
    grafts = (if k + 1 < deals.size { deals[k + 1] } else { @dice.next }) - deals[k] - limb.stems
    outline = limb.outline(store, rules, @age)
    list_steps(
      store,
      rules,
      outline.all(),
      @age == 0,
      stem_picks,
      bud_picks[bud_starts[k]..],
      limb.buds + grafts,
      edit batch,
    )
  })
}

// A shoot's picks are read as four bytes.
const padding = 4

// Returns the limb's sites as they were a season ago, in the order that they're read. It replaces
// each bud with its shoot's sites, a season at a time, and so reads few of the heap's words.
simd fn Limb.outline(self, store: Heap, rules: Rules, age: Size) -> Pins {
  var sites = Pins.new(), spare = Pins.new()
  sites.reset(@outline_sizes[0])
  for site in @first_sites { sites.add(site) }
  for season in 1..age {
    var later = spare
    later.reset(@outline_sizes[season])
    for site in sites.all() {
      if site.label() == stem_label {
        later.add(site)
      } else {
        root = root_in(store, site)
        later.add_row(rules.identify(store, root, site.label()).sites, root.address)
      }
    }

    spare = sites
    sites = later
  }

  sites
}

// Lists the steps for an outline. Unless the limb is new, the outline's buds hold last season's
// shoots, which have the buds that are due to open.
simd fn list_steps(
  store: Heap,
  rules: Rules,
  outline: [Pin],
  is_new: Bool,
  stem_picks: [u8],
  bud_picks: [u8],
  most: Size,
  edit batch: Batch,
) {
  batch.fill(most, (edit steps) => {
    var stems: Size = 0, buds: Size = 0
    for site in outline {
      if site.label() == stem_label {
        pick = stem_picks[stems]
        if pick != no_twig { steps.graft(store, Cell.at(site.address()), pick - 1) }
        stems += 1
      } else if is_new {
        steps.open(Cell.at(site.address()), site.label() + bud_picks[buds])
        buds += 1
      } else {
        root = root_in(store, site)
        shoot = rules.identify(store, root, site.label())
        steps.follow(
          shoot.first_season.routine(stem_picks.load_le32(stems), bud_picks.load_le32(buds)),
          root,
        )
        stems += shoot.stems
        buds += shoot.buds
      }
    }
  })
}

inline fn root_in(store: Heap, bud: Pin) -> Cell {
  store.words().prefetch(bud.address() + 512)
  held = store.words()[bud.address()]
  if not held.is_address() { panic("a bud opens in the season after it grew") }
  Cell.at(held.value())
}

// Counts what a batch added.
fn Limb.record(edit self, batch: Batch, rules: Rules, edit counts: Census) {
  @buds = 0
  for choice, shoot in rules.shoots {
    copies = batch.openings(choice)
    counts.add(shoot.census, copies)
    @stems += copies * shoot.stems
    @buds += copies * shoot.buds
  }

  @outline_sizes.push(@stems + @buds)
  for choice, twig in shoots.twigs {
    counts.add(twig.census, batch.first_grafts(choice) + batch.regrafts(choice))
    counts.add_graft(:next, batch.first_grafts(choice))
    counts.add_graft(:moved, batch.regrafts(choice))
  }
}
