import random
import ./built_in_species { BuiltInSpecies }
import ./census { Census }
import ./garden { Ending }
import ./heap { Capacity }
import ./plan { Percent }
import ./species { Beds, built_in_beds }
import ./helpers {
  BuiltIns, MixedBeds, SeasonsUpTo9, Sketch, beds_of, definition_of, expect_share, ivy_with,
  species_of,
}
import ./notation
import ./reading
import ./rules_file { Definition }
import ./word

fn Garden.texts(self) -> List<Text> { @plants.map(plant => notation.text(@heap, plant.root)) }

test "each bud turns into a branch" {
  garden = grow(Plan { beds: built_in_beds([:pine]), seasons: 2, words: 999 })
  side = "[F[++4B][--4B]7B]"
  expect garden.texts() == ["[F[++++5{side}][----5{side}]8[F[++++5B][----5B]8A]]"]
  expect garden.ending == :grown
}

test "a bud that doesn't fit stays a bud" {
  // The seeds take 2 words, and a pine's first shoot takes 17.
  garden = grow(Plan { beds: built_in_beds([:pine, :pine]), seasons: 9, words: 2 + 17 + 16 })
  expect garden.texts() == ["[F[++++5B][----5B]8A]", "A"]
  expect garden.ending == :full_in_season(1)
}

test "seeds that don't fit aren't sown" {
  garden = grow(Plan { beds: built_in_beds([:oak, :fern]), seasons: 9, words: 1 })
  expect garden.texts() == ["A"] and garden.ending == :full_while_sowing
}

test "endless seasons stop when the heap fills" {
  garden =
    grow(Plan { beds: built_in_beds([each(BuiltInSpecies.all)]), seasons: 1 << 56, words: 5000 })
  expect garden.ending is :full_in_season(_)
}

test "endless seasons take no time once nothing can change" {
  (rule, grafts) = each(("F", 0.0), ("*", 100.0))
  beds: Beds = [ivy_with("A=+B\nB={rule}"), ivy_with("A=-")]
  garden = grow(Plan { beds, seasons: 1 << 56, words: 99, grafts })
  expect garden.texts() == ["[+[{rule}]]", "[-]"] and garden.ending == :grown
}

test "a plant with no buds is still grafted, even after seasons with no graft" {
  garden = grow(Plan { beds: [ivy_with("A=F")], seasons: 1 << 56, words: 99, grafts: 0.1 })
  expect garden.ending is :full_in_season(season) and season > 1000
}

// Each of these would take hours, if a season cost anything for what can't change.
test "a season only takes time for its buds, and for its stems if there are grafts" {
  (rule, grafts) = each(("FA", 0.0), ("AF", 0.0), ("+A", 100.0))
  beds: Beds = List.filled(100_000, ivy_with("A=*")) + [ivy_with("A={rule}")]
  garden = grow(Plan { beds, seasons: 1 << 56, words: 1_200_001, grafts })
  expect garden.ending == :full_in_season(500_001) and garden.walk().cells() == 1_200_001
}

type Sketches = List<Sketch> where 1 <= it.size <= 4

fn slow_beds(row: Sketches) -> Beds { row.map(sketch => species_of(sketch.slow_definition())) }

type Zeros = Int where 0 <= it <= 24

// Returns a percentage that has this many zeros after its point, and then a 9.
fn rare_grafts(zeros: Zeros) -> Percent { 0.9 * F64(0.1).powi(zeros) }

// A small heap has room for few steps, so this only ends if nothing else takes time.
test "a run only takes time for its buds and its grafts, however rare those are" (
  row: Sketches,
  words: SmallCapacity,
  zeros: Zeros,
  seed: Int,
) {
  plan = Plan { beds: slow_beds(row), seasons: 1 << 56, words, grafts: rare_grafts(zeros), seed }
  expect_census_as_walked(grow(plan))
}

// The plain version rewrites text from left to right, and counts the words that it would take. In
// its text, a stem that has a link is an f, and a bud that came from a graft is in lower case too.
type PlainGarden { texts: List<Text> = [], room: Int, ending: Ending = :grown }

fn plain_grow(plan: Plan, definitions: [Definition]) -> PlainGarden {
  var garden = PlainGarden { room: plan.words }
  for _ in plan.beds {
    if garden.pay(1, :full_while_sowing) { garden.texts.push("A") }
  }

  var shoot_picks = List.filled_by(plan.beds.size, bed => random.stream(plan.seed, 2 * bed))
  var graft_picks = List.filled_by(plan.beds.size, bed => random.stream(plan.seed, 2 * bed + 1))

  var twigs_had = Set<(Int, Int)>()  // By bed and number.
  for season in 1..=plan.seasons {
    for bed in 0..garden.texts.size {
      before = copy garden.texts[bed]
      var grown = ""
      for at, letter in before.bytes {
        var replacement = "{Char(letter)}"
        if letter is 'F' | 'f' {
          if graft_picks[bed].chance(plan.grafts / 100.0) {
            own = definitions[bed].grafts
            items: List<Text> = if own.is_empty() { ["[+++*]", "[---*]"] } else { own }
            number = graft_picks[bed].below(items.size)
            item = items[number]
            is_first = twigs_had.add((bed, number))
            is_reused =
              plan.shares_twigs and not is_first and not item.bytes.any(byte => byte.is_letter())

            // The new cell has a link unless it ends the list. A stem with none moves to a pair.
            is_last = before[at + 1] == ']'
            words = (if is_reused { 1 } else { cells_in(item) })
              + (if is_last { 0 } else { 1 })
              + if letter == 'F' { 2 } else { 0 }
            if garden.pay(words, :full_in_season(season)) {
              replacement = if item == "F" and not is_last { "ff" } else { "f{as_grafted(item)}" }
            }
          }
        } else if letter.is_letter() {
          is_grafted = letter is 'a'..='z'
          choices = definitions[bed].rules.filter(rule => rule.bud == letter.upper_ascii())
          edit picks = if is_grafted { graft_picks[bed] } else { shoot_picks[bed] }
          shoot = choices[picks.below(choices.size)].list
          if garden.pay(cells_in(shoot), :full_in_season(season)) {
            replacement = "[{if is_grafted { as_grafted(shoot) } else { shoot }}]"
          }
        }

        grown.add(replacement)
      }

      garden.texts[bed] = grown
    }
  }

  garden
}

fn cells_in(text: Str) -> Int { text.size - text.count("]") }

fn as_grafted(text: Str) -> Text { text.lower_ascii().replace("f", "F") }

// Once one thing hasn't fitted, nothing more is paid for.
fn PlainGarden.pay(edit self, words: Int, otherwise: Ending) -> Bool {
  if @ending == :grown and words > @room { @ending = otherwise }
  if @ending == :grown { @room -= words }
  @ending == :grown
}

fn expect_same_as_plain(plan: Plan, definitions: [Definition]) {
  garden = grow(plan)
  plain = plain_grow(plan, definitions)
  expect garden.texts() == plain.texts.map(text => text.upper_ascii())
    and garden.ending == plain.ending
  expect garden.heap.used() == plan.words - plain.room
  expect_census_as_walked(garden)
  expect_same_in_limbs(plan, Pace { crown_cells: 0 })
  expect_same_in_limbs(plan, Pace { crown_cells: 20, wave_buds: 5 })
}

const cell_by_cell = Pace { crown_cells: 1 << 56 }

fn expect_same_in_limbs(plan: Plan, pace: Pace) {
  (fast, plain) = (grow(plan, pace), grow(plan, cell_by_cell))
  expect fast.heap.words() == plain.heap.words()
  expect fast.records() == plain.records() and fast.ending == plain.ending
}

fn Garden.records(self) -> List<(Str, Cell, Census, Int)> {
  @plants.map(plant => (plant.species.name(), plant.root, plant.census, plant.untouched_from))
}

fn expect_census_as_walked(garden: Garden) {
  for plant in garden.plants {
    var cells = Set<Cell>(), visits = 0
    reading.each_cell(garden.heap, plant.root, cell => {
      cells.add(cell)
      visits += 1
    })

    tags = cells.map(cell => garden.heap.tag(cell))
    expect plant.shares_twigs or visits == cells.size
    expect plant.census == Census {
      next: tags.count(tag => tag == :next),
      end: tags.count(tag => tag == :end),
      linked: tags.count(tag => tag == :linked),
      moved: tags.count(tag => tag == :moved),
    }
  }

  expect garden.plants.sum(plant => plant.census.words()) == garden.heap.used()

  // Each forwarder has its own tag, and each link follows a word that's tagged as linked.
  (total, words) = (garden.walk(), garden.heap.words())
  expect total.forwarders() == words.count(held => held.tag() == :moved)
  expect total.links() == words.count(held => held.tag() == :linked)
  expect total.cells() + total.forwarders() + total.links() == words.size
}

type SeasonsUpTo5 = Int where 0 <= it <= 5
type SmallCapacity = Int where 0 <= it <= 3000

table Grafting | percent: Percent {
  none_at_all  | 0.0
  rare         | 2.0
  common       | 40.0
  every_stem   | 100.0
}

test "a garden reads as rewritten text, given the same grafts" (
  built_ins: BuiltIns,
  seasons: SeasonsUpTo5,
  words: SmallCapacity,
  grafting: Grafting,
  seed: Int,
) {
  plan = Plan { beds: built_in_beds(built_ins), seasons, words, grafts: grafting.percent, seed }
  for shares_twigs in [false, true] {
    expect_same_as_plain(
      Plan { ..plan, shares_twigs },
      built_ins.map(built_in => definition_of(built_in)),
    )
  }
}

test "every plant is intact at whichever word the heap fills" {
  (grafts, shares_twigs) = (each(Grafting.all).percent, each(false, true))
  for words in 0..300 {
    plan = Plan { beds: built_in_beds([:oak, :pine]), seasons: 4, words, grafts, shares_twigs }
    expect_same_as_plain(plan, [definition_of(:oak), definition_of(:pine)])
  }
}

test "a garden of any species reads as rewritten text, given the same grafts" (
  row: MixedBeds,
  seasons: SeasonsUpTo9,
  words: SmallCapacity,
  grafting: Grafting,
  seed: Int,
) {
  plan = Plan { beds: beds_of(row), seasons, words, grafts: grafting.percent, seed }
  for shares_twigs in [false, true] {
    expect_same_as_plain(Plan { ..plan, shares_twigs }, row.map(sown => sown.definition()))
  }
}

test "a slow garden reads as rewritten text for 100 seasons, or more if grafts aren't rare" (
  row: Sketches,
  words: SmallCapacity,
  seed: Int,
) {
  (grafts, seasons) = each((0.99, 100), (0.1, 100), (1.0, 130))
  plan = Plan { beds: slow_beds(row), seasons, words, grafts, seed }
  expect_same_as_plain(plan, row.map(sketch => sketch.slow_definition()))
}

// Returns how many blossoms follow each stem.
fn grafts_by_stem(plant: Str) -> List<Int> {
  plant.split('F').list()[1..].map(after => after.count("*"))
}

test "each stem has its chance in every season, whatever the others get and however rare it is" {
  (grafts, seasons) = each((0.9, 300), (0.001, 200_000), (1e-14, 2 * Int(10).pow(16)))
  species = ivy_with("A=FF[+FF]FFFF\ngraft *")
  plan = Plan { beds: List.filled(500, species), seasons, words: 99_999, grafts }
  plants = grow(plan).texts().map(text => grafts_by_stem(text))
  (tries, chance) = (F64(seasons - 1), grafts / 100.0)
  never_grafted = (tries * (-chance).log1p()).exp()
  for stem in 0..8 {
    expect_share(plants.sum(counts => counts[stem]), 500.0 * tries, chance)
    expect_share(plants.count(counts => counts[stem] == 0), 500.0, never_grafted)
    neither = plants.count(counts => counts[stem] + counts[(stem + 1) % 8] == 0)
    expect_share(neither, 500.0, never_grafted * never_grafted)
  }
}

test "a stem that grows late has the same chance in each season that's left" {
  plan = Plan { beds: [ivy_with("A=FA\ngraft *")], seasons: 5000, words: 999_999, grafts: 0.1 }
  counts = grafts_by_stem(grow(plan).texts()[0])
  for first in 0..5000 by 500 {
    tries = List.filled_by(500, k => 4999 - (first + k)).sum()
    expect_share(counts[first..first + 500].sum(), F64(tries), 0.001)
  }
}

// The plain version tends every bed in every season.
fn grow_without_rests(plan: Plan) -> Garden {
  var garden = grow(Plan { ..plan, seasons: 0 })
  if garden.ending != :grown { return garden }

  var gardeners =
    List.filled_by(plan.beds.size, bed => Gardener(plan, Pace {}, bed, garden.plants[bed].root))
  for season in 1..=plan.seasons {
    for bed, edit gardener in gardeners {
      gardener.tend(edit garden.heap, edit garden.plants[bed], Pace {}, season) catch _ {
        garden.ending = :full_in_season(season)
        return garden
      }
    }
  }

  garden
}

test "passing over the seasons in which nothing happens changes no word" (
  row: Sketches,
  words: SmallCapacity,
  seed: Int,
) {
  beds: Beds = [ivy_with("A=FF")] + slow_beds(row) + [ivy_with("A=F\nB=F+\ngraft B\ngraft *")]
  plan = Plan { beds, seasons: 2000, words, grafts: each(0.9, 0.05), seed }
  (fast, plain) = (grow(plan), grow_without_rests(plan))
  expect fast.heap.words() == plain.heap.words() and fast.ending == plain.ending
}

// Its steps are of many sizes, and its grafts have stems and buds of their own.
const bramble = """
  species bramble 20
  A=F[+B]AF
  A=[[-A]F+F]B
  B=F
  B=*B
  B=F[+F]F[+F]F[+F]F[+F]F[+F]F[+F]F[+F]F[+F]
  Y=+Y
  Y=F[-Y]Y
  graft F
  graft Y
  graft 7
  graft [FY]
  """

test "a plant of one's own is intact at whichever word the heap fills" {
  definition = rules_file.parse(bramble)[0]
  (beds, grafts) = ([species_of(definition), :built_in(:pine)], each(Grafting.all).percent)
  for words in 0..400 {
    plan = Plan { beds, seasons: 9, words, grafts, seed: words % 3 }
    expect_same_as_plain(plan, [definition, definition_of(:pine)])
  }
}

// Two of its twigs read alike, and two can grow.
const holly = """
  species holly 20
  A=FF[+A]F
  B=-*
  graft [+[5*]-*]
  graft [*]
  graft [*]
  graft [F*]
  graft [+B]
  graft F
  """

test "a plant of one's own that shares its twigs is intact at whichever word the heap fills" {
  definition = rules_file.parse(holly)[0]
  (species, grafts, seasons) = (species_of(definition), each(40.0, 100.0), each(2, 3, 9))
  for words in 0..400 {
    plan = Plan {
      beds: [species, species],
      seasons,
      words,
      grafts,
      seed: words % 7,
      shares_twigs: true,
    }

    expect_same_as_plain(plan, [definition, definition])
  }
}

fn expect_sharing_does_no_harm(plan: Plan) {
  copied = grow(plan)
  if copied.ending != :grown { return }

  // It even fits in a heap that had no word to spare.
  for words in [plan.words, copied.heap.used()] {
    shared = grow(Plan { ..plan, words, shares_twigs: true })
    expect shared.ending == :grown and shared.texts() == copied.texts()
    expect shared.heap.used() <= copied.heap.used()
    expect_census_as_walked(shared)
  }
}

test "a garden that fits reads the same with its twigs shared, and takes no more words" (
  row: MixedBeds,
  seasons: SeasonsUpTo5,
  grafting: Grafting,
  seed: Int,
) {
  expect_sharing_does_no_harm(Plan {
    beds: beds_of(row),
    seasons,
    words: 20_000,
    grafts: grafting.percent,
    seed,
  })
}

test "a twig that grows does so at each of its grafts by itself" {
  twig = each("[F]", "[B]", "[+[*[F]]]", "[[-B]*]", "[FB]")
  species = ivy_with("A=FF+F\nB=-\nB=+B\nB=F\ngraft {twig}")
  for seasons in 0..=6 {
    expect_sharing_does_no_harm(Plan {
      beds: [species],
      seasons,
      words: 99_999,
      grafts: each(30.0, 100.0),
    })
  }
}

test "a twig that can grow is never shared, however few seasons are left" {
  species = ivy_with("A=FFF\nB=+\ngraft {each("[F*]", "[B*]")}")
  plan = Plan { beds: [species], seasons: each(2, 3), words: 999, grafts: 100.0 }
  expect grow(Plan { ..plan, shares_twigs: true }).heap.words() == grow(plan).heap.words()
}

// The longer run has just the words that the shorter one took, which stops it where that ended.
fn expect_continued(plan: Plan, more_seasons: Size) {
  shorter = grow(plan)
  words = if shorter.ending == :grown { shorter.heap.used() } else { plan.words }
  longer = grow(Plan { ..plan, words, seasons: plan.seasons + more_seasons })
  expect longer.heap.words() == shorter.heap.words()
  if longer.ending is :full_in_season(season) and season > plan.seasons {
    expect shorter.ending == :grown
  } else {
    expect longer.ending == shorter.ending
  }
}

test "a run with more seasons is the shorter run continued" (
  row: MixedBeds,
  more_seasons: u8,
  grafting: Grafting,
  seed: Int,
) {
  plan = Plan { beds: beds_of(row), seasons: 0, words: 3000, grafts: grafting.percent, seed }
  for seasons in 0..=6 {
    for shares_twigs in [false, true] {
      expect_continued(Plan { ..plan, seasons, shares_twigs }, 1 + Int(more_seasons))
    }
  }
}

test "with rare grafts, a longer run continues a shorter one, and sharing does no harm" (
  row: Sketches,
  more_seasons: u16,
  zeros: Zeros,
  seed: Int,
) {
  // This many seasons give each stem about one graft, if a run can be so long.
  grafts = rare_grafts(zeros)
  about_one = (100.0 / grafts).to_int_clamped(0, 1 << 55)
  for seasons in [99, 100, 101, about_one, about_one + 1] {
    plan = Plan { beds: slow_beds(row), seasons, words: 3000, grafts, seed }
    expect_continued(plan, 1 + Int(more_seasons))
    expect_continued(Plan { ..plan, shares_twigs: true }, 1 + Int(more_seasons))
    expect_sharing_does_no_harm(plan)
  }
}

// All that's grafted, and all that grows from it, has to be made of symbols that the rest doesn't
// have.
fn expect_same_other_picks(plan: Plan, grafts: Percent) {
  [plain, grafted] = [plan, Plan { ..plan, grafts }].map(sown => {
    grow(sown).texts()[0].bytes.filter(letter => letter is 'A' | 'F' | '+' | '-')
  }) else panic("there are two plans")

  expect grafted == plain
}

test "grafted buds don't change which rules the other buds pick" (grafts: Percent, seed: Int) {
  species = ivy_with("A=F+A\nA=AF-A\nY=*\nY=1Y\nY=Y2Y\ngraft Y\ngraft [3Y]")
  expect_same_other_picks(Plan { beds: [species], seasons: 7, words: 99_999, seed }, grafts)
}

test "rare grafts don't change which rules the other buds pick, however late they come" (
  seed: Int,
) {
  species = ivy_with("A=BB\nB=F+B\nB=BF-\nY=*\nY=1Y\ngraft Y\ngraft [3Y]")
  expect_same_other_picks(Plan { beds: [species], seasons: 200, words: 99_999, seed }, 0.5)
}

test "grafts add twigs to a plant, and change nothing else" {
  plan = Plan { beds: built_in_beds([each(BuiltInSpecies.all)]), seasons: 4, words: 99_999 }
  grafted = grow(Plan { ..plan, grafts: 50.0 }).texts()[0]
  expect grafted.contains("*")
  expect grafted.replace("[+++*]", "").replace("[---*]", "") == grow(plan).texts()[0]
}

test "growing in limbs gives the same words as growing a cell at a time" (
  built_ins: BuiltIns,
  words: u16,
  grafts: Percent,
  seed: Int,
  crown_cells: u8,
  limbs: u8,
  wave_buds: u8,
) {
  for shares_twigs in [false, true] {
    plan = Plan { beds: built_in_beds(built_ins), seasons: 99, words, grafts, seed, shares_twigs }
    expect_same_in_limbs(plan, Pace { crown_cells, least_limbs: 1 + Int(limbs), wave_buds })
  }
}

test "a large garden gives the same words in limbs of the usual size as a cell at a time" {
  (grafts, shares_twigs) = (each(Grafting.all).percent, each(false, true))
  expect_same_in_limbs(
    Plan {
      beds: built_in_beds(BuiltInSpecies.all),
      seasons: 99,
      words: 1_500_000,
      grafts,
      shares_twigs,
    },
    Pace {},
  )
}

test "a large plant makes one copy of each twig, however late its first grafts come" {
  plan = Plan {
    beds: built_in_beds([:fern, :fern]),
    seasons: 9,
    words: 999_999,
    grafts: each(0.01, 0.03, 0.1, 100.0),
    seed: each(1..=3),
    shares_twigs: true,
  }

  garden = grow(plan)
  twigs = garden.texts().sum(text => ["[+++*]", "[---*]"].count(twig => text.contains(twig)))
  expect garden.heap.words().count(held => held == word.of_atom(:end, '*')) == twigs
  expect_same_in_limbs(plan, Pace {})
}
