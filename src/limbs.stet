// Grows a large plant on all cores. The plant is divided into limbs, and each season's work on a
// limb is one of the heap's batches. The result is word for word what tending the plant a cell at a
// time would give.
import random { Rng }
import ./census { Census }
import ./dice { Dice, Position }
import ./heap { Batch, Cell, Heap, ShootChoice }
import ./shoots { Rules }
import ./species

// All that has grown from one bud, and the older stems that come just before it in the plant.
type Limb {
  older_stems: List<Cell>,
  bud: Cell,
  first_choice: ShootChoice,  // For that bud.
  stems: Size,                // With the older ones.
  buds: Size = 1,
}

// A plant that has been divided.
pub type Crown {
  limbs: List<Limb>,
  age: Size = 0,  // Seasons since then, which is how many shoots deep every limb's buds are.
  shoot_picks: Rng,
  dice: Dice,
}

pub fn Crown.new(
  store: Heap,
  root: Cell,
  rules: Rules,
  take shoot_picks: Rng,
  take dice: Dice,
) -> Crown {
  var limbs = List<Limb>(), stems = List<Cell>()
  divide(store, root, rules, edit limbs, edit stems)
  if not stems.is_empty() { panic("every rule has a bud after its last stem") }
  Crown { limbs, shoot_picks, dice }
}

fn divide(store: Heap, first: Cell, rules: Rules, edit limbs: List<Limb>, edit stems: List<Cell>) {
  var rest: Cell? = first
  while rest is some(cell) {
    match store.item(cell) {
      :list(branch) => divide(store, branch, rules, edit limbs, edit stems)
      :atom(atom) => match species.symbol(atom) {
        :stem => stems.push(cell)
        :bud => limbs.push(Limb {
          stems: stems.size,
          older_stems: stems.take(),
          bud: cell,
          first_choice: rules.first_choice(atom),
        })
        :left | :right | :shorten(_) | :blossom => {}
      }
    }

    rest = store.next(cell)
  }
}

// Gives the plant one season's growth, in waves of limbs that have about `wave_buds` buds together.
// `batches` is scratch space. Fails with `heap.Full` at the first bud or graft that doesn't fit.
pub fn Crown.tend(
  edit self,
  edit store: Heap,
  rules: Rules,
  wave_buds: Size,
  edit batches: List<Batch>,
  edit counts: Census,
) {
  var first = 0
  while first < @limbs.size {
    var end = first + 1, buds = @limbs[first].buds
    while end < @limbs.size and buds < wave_buds {
      buds += @limbs[end].buds
      end += 1
    }

    batches.grow_to(end - first, Batch.new())
    edit wave = batches[..end - first]
    @survey(store, rules, first, edit wave)
    all_fit = store.apply(rules.stamps, edit wave)
    for k, batch in wave { @limbs[first + k].record(batch, rules, edit counts) }
    if not all_fit { fail heap.Full {} }
    first = end
  }

  @age += 1
}

// Where a limb's random picks start.
type Share { dice_at: Position, picks_at: Size }

// Lists the season's work on the limbs from `first` on, with a batch for each.
fn Crown.survey(edit self, store: Heap, rules: Rules, first: Size, edit wave: [Batch]) {
  limbs = @limbs[first..first + wave.size]
  @dice.prepare(limbs.sum(limb => limb.stems))

  // Nothing else uses the shoots' generator, so a species with no choice needn't draw from it.
  var shares = List<Share>(), picks = List<u8>()
  for limb in limbs {
    shares.push(Share { dice_at: @dice.deal(limb.stems), picks_at: picks.size })
    if rules.choices > 1 {
      for _ in 0..limb.buds { picks.push(u8(@shoot_picks.below(rules.choices))) }
    }
  }

  wave.parallel_each((k, edit batch) => {
    var share = copy shares[k]
    limb = limbs[k]
    scene = Scene { store, rules, dice: @dice, picks }
    batch.clear()
    for stem in limb.older_stems { scene.visit_stem(stem, edit share, edit batch) }
    scene.visit_bud(limb.bud, limb.first_choice, @age, edit share, edit batch)
  })
}

// What a survey reads.
type Scene { store: read Heap, rules: read Rules, dice: read Dice, picks: [u8] }

inline fn Scene.visit_stem(self, stem: Cell, edit share: Share, edit batch: Batch) {
  if @dice.pick(edit share.dice_at) is some(twig) { batch.graft(@store, stem, twig) }
}

// Visits a cell that was a new bud `age` seasons ago. It goes straight from each stem or bud of a
// shoot to the next, and so reads few of the heap's words.
fn Scene.visit_bud(
  self,
  bud: Cell,
  first_choice: ShootChoice,
  age: Size,
  edit share: Share,
  edit batch: Batch,
) {
  if age == 0 {
    @open(bud, first_choice, edit share, edit batch)
    return
  }

  :list(root) = @store.item(bud) else panic("a bud opens in the season after it grew")
  for site in @rules.identify(@store, root, first_choice).sites {
    cell = root.offset_by(site.distance)
    match site.kind {
      :stem => @visit_stem(cell, edit share, edit batch)
      :bud(choice) if age == 1 => @open(cell, choice, edit share, edit batch)
      :bud(choice) => @visit_bud(cell, choice, age - 1, edit share, edit batch)
    }
  }
}

inline fn Scene.open(
  self,
  bud: Cell,
  first_choice: ShootChoice,
  edit share: Share,
  edit batch: Batch,
) {
  if @rules.choices == 1 {
    batch.open(bud, first_choice)
  } else {
    batch.open(bud, first_choice + @picks[share.picks_at])
    share.picks_at += 1
  }
}

// Counts what a batch added.
fn Limb.record(edit self, batch: Batch, rules: Rules, edit counts: Census) {
  @buds = 0
  for choice, shoot in rules.shoots {
    copies = batch.openings(choice)
    counts.add(shoot.census, copies)
    @stems += copies * shoot.stems
    @buds += copies * (shoot.sites.size - shoot.stems)
  }

  for choice, twig in shoots.twigs {
    counts.add(twig.census, batch.first_grafts(choice) + batch.regrafts(choice))
    counts.add_graft(:next, batch.first_grafts(choice))
    counts.add_graft(:moved, batch.regrafts(choice))
  }
}
