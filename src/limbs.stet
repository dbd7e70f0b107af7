// Grows a large plant on all cores. The plant is divided into limbs, and each season's work on a
// limb is one of the heap's batches. The result is word for word what tending the plant a cell at a
// time would give.
import parallel
import random { Rng }
import ./census { Census }
import ./cutting { is_growth }
import ./dice { Dice, no_twig }
import ./grafter { Grafter }
import ./heap { Batch, Cell, Heap }
import ./pins { Pin, Pins }
import ./shoots { Rules }
import ./sites { stem_label }
import ./symbols

// All that has grown from a few sites in a row.
type Limb {
  first_site: Size,
  end_site: Size,
  stems: Size,
  buds: Size,
  outline_size: Size,  // How many sites it had a season ago.
}

// A plant that has been divided.
pub type Crown {
  sites: List<Pin>,  // Its stems and buds at that time, in the order that they're read.
  age: Size = 0,     // Seasons since then, which is how many shoots deep every limb's buds are.
  limbs: List<Limb>,
  shoot_picks: Rng,
  dice: Dice,
}

// Divides a plant into at most `limb_count` limbs.
pub fn Crown.new(
  store: Heap,
  root: Cell,
  rules: Rules,
  limb_count: Size,
  take shoot_picks: Rng,
  take dice: Dice,
) -> Crown {
  sites = rules.sites_in(store, root)
  size = sites.size.ceil_div(limb_count)
  limbs = List.filled_by(sites.size.ceil_div(size), k => {
    own = sites.chunk_up_to(k, size)
    stems = own.count(site => site.label() == stem_label)
    Limb {
      first_site: k * size,
      end_site: k * size + own.size,
      stems,
      buds: own.size - stems,
      outline_size: own.size,
    }
  })

  Crown { sites, limbs, shoot_picks, dice }
}

// Gives the plant one season's growth, in waves of limbs that have about `wave_buds` buds together.
// Fails with `heap.Full` at the first bud or graft that doesn't fit.
pub fn Crown.tend(
  edit self,
  edit store: Heap,
  rules: Rules,
  grafter: Grafter,
  wave_buds: Size,
  edit counts: Census,
) {
  proved require grafter.suits(store)

  claim is_growth(old store, store, old counts, counts)
  claim if fails { shoots.may_not_fit(store) }

  stamps = rules.stamps_for(grafter)
  prove stamps.are_for(store) and every bud in stamps.buds() { symbols.buds.has(bud) }

  var first = 0
  while first < @limbs.size {
    invariant store.capacity == old store.capacity and store.has_grown_from(old store, symbols.buds)

    var end = first + 1, buds = @limbs[first].buds
    while end < @limbs.size and buds < wave_buds {
      buds += @limbs[end].buds
      end += 1
    }

    var wave = @survey(store, rules, first, end)
    all_fit = store.apply(stamps, edit wave)
    for k, batch in wave {
      invariant counts.uncounted(store)
        == old counts.uncounted(store) + stamps.words_for_all(wave[k..])

      @limbs[first + k].record(batch, rules)
      rules.count(stamps, batch, edit counts)
    }

    if not all_fit { fail heap.Full {} }
    first = end
  }

  @age += 1
}

// Lists the season's work on the limbs from `first` up to `end`, with a batch for each.
fn Crown.survey(edit self, store: Heap, rules: Rules, first: Size, end: Size) -> List<Batch> {
  limbs = @limbs[first..end]
  @dice.prepare(limbs.sum(limb => limb.stems))
  deals = limbs.map(limb => @dice.deal(limb.stems)) + [@dice.next]

  // Nothing else uses the shoots' generator, so a species with no choice needn't draw from it, and
  // its limbs share one list of zeros.
  var bud_picks = List<u8>(), bud_starts = List<Size>()
  for limb in limbs {
    if rules.choices > 1 {
      bud_starts.push(bud_picks.size)
      for _ in 0..limb.buds { bud_picks.push(u8(@shoot_picks.below(rules.choices))) }
    } else {
      bud_starts.push(0)
      bud_picks.grow_to(limb.buds, 0)
    }
  }

  bud_picks.grow_by(padding, 0)
  parallel.filled_by(limbs.size, k => {
    limb = limbs[k]
    var stem_picks = List.filled(limb.stems + padding, no_twig)
    @dice.read_picks(deals[k], edit stem_picks[..limb.stems])
    grafts = deals[k + 1] - deals[k] - limb.stems  // Each takes a second draw.
    picks = Picks { stems: stem_picks, buds: bud_picks[bud_starts[k]..], steps: limb.buds + grafts }
    list_steps(store, rules, @outline(store, rules, limb).all(), @age == 0, picks)
  })
}

// A limb's random picks for a season, in the order of its sites, and how many steps they come to.
type Picks { stems: [u8], buds: [u8], steps: Size }

// A shoot's picks are read as four bytes.
const padding = 4

// Returns the limb's sites as they were a season ago, in the order that they're read. It replaces
// each bud with its shoot's sites, a season at a time, and so reads few of the heap's words.
simd fn Crown.outline(self, store: Heap, rules: Rules, limb: Limb) -> Pins {
  var sites = Pins(limb.outline_size), spare = Pins(limb.outline_size)
  for site in @sites[limb.first_site..limb.end_site] { sites.add(site) }
  for _ in 1..@age {
    var later = spare
    later.clear()
    for site in sites.all() {
      if site.label() == stem_label {
        later.add(site)
      } else {
        root = root_in(store, site)
        later.add_row(rules.shoots[rules.identify(store, root, site.label())].sites, root.address)
      }
    }

    spare = sites
    sites = later
  }

  sites
}

// Lists the steps for an outline. Unless the limb is new, the outline's buds hold last season's
// shoots, which have the buds that are due to open.
simd fn list_steps(store: Heap, rules: Rules, outline: [Pin], is_new: Bool, picks: Picks) -> Batch {
  Batch(picks.steps, (edit steps) => {
    var stems: Size = 0, buds: Size = 0
    for site in outline {
      if site.label() == stem_label {
        pick = picks.stems[stems]
        if pick != no_twig { steps.graft(store, Cell.at(site.address()), pick - 1) }
        stems += 1
      } else if is_new {
        steps.open(Cell.at(site.address()), site.label() + picks.buds[buds])
        buds += 1
      } else {
        root = root_in(store, site)
        shoot = rules.shoots[rules.identify(store, root, site.label())]
        steps.follow(
          shoot.first_season.routine(picks.stems.load_le32(stems), picks.buds.load_le32(buds)),
          root,
        )
        stems += shoot.stems
        buds += shoot.buds
      }
    }
  })
}

inline fn root_in(store: Heap, bud: Pin) -> Cell {
  store.words().prefetch(bud.address() + 512)
  held = store.words()[bud.address()]
  if not held.is_address() { panic("a bud opens in the season after it grew") }
  Cell.at(held.value())
}

// Counts the sites that a batch has left it with.
fn Limb.record(edit self, batch: Batch, rules: Rules) {
  @outline_size = @stems + @buds
  @buds = 0
  for choice, shoot in rules.shoots {
    @stems += batch.openings(choice) * shoot.stems
    @buds += batch.openings(choice) * shoot.buds
  }
}
