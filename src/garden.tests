fn Garden.texts(self) -> List<Text> { @plants.map(plant => notation.text(@heap, plant.root)) }

test "each bud turns into a branch" {
  garden = grow(Plan { species: [:pine], seasons: 2, words: 999 })
  side = "[F[++4B][--4B]7B]"
  expect garden.texts() == ["[F[++++5{side}][----5{side}]8[F[++++5B][----5B]8A]]"]
  expect garden.ending == :grown
}

test "a bud that doesn't fit stays a bud" {
  // The seeds take 2 words, and a pine's first shoot takes 17.
  garden = grow(Plan { species: [:pine, :pine], seasons: 9, words: 2 + 17 + 16 })
  expect garden.texts() == ["[F[++++5B][----5B]8A]", "A"]
  expect garden.ending == :full_in_season(1)
}

test "seeds that don't fit aren't sown" {
  garden = grow(Plan { species: [:oak, :fern], seasons: 9, words: 1 })
  expect garden.texts() == ["A"] and garden.ending == :full_while_sowing
}

test "endless seasons stop when the heap fills" {
  garden = grow(Plan { species: [each(Species.all)], seasons: 1 << 56, words: 5000 })
  expect garden.ending is :full_in_season(_)
}

// The plain version rewrites text from left to right, and counts the words that it would take.
type PlainGarden { texts: List<Text> = [], room: Int, ending: Ending = :grown }

fn plain_grow(plan: Plan) -> PlainGarden {
  var garden = PlainGarden { room: plan.words }
  for _ in plan.species {
    if garden.pay(1, :full_while_sowing) { garden.texts.push("A") }
  }

  var shoot_picks = List.filled_by(plan.species.size, bed => random.stream(plan.seed, bed))
  for season in 1..=plan.seasons {
    for bed in 0..garden.texts.size {
      var grown = ""
      for letter in copy garden.texts[bed].bytes {
        var replacement = "{Char(letter)}"
        if letter is 'A' | 'B' {
          choices = plan.species[bed].shoots(letter)
          shoot = choices[shoot_picks[bed].below(choices.size)]
          if garden.pay(shoot.size - shoot.count("]"), :full_in_season(season)) {
            replacement = "[{shoot}]"
          }
        }

        grown.add(replacement)
      }

      garden.texts[bed] = grown
    }
  }

  garden
}

// Once one thing hasn't fitted, nothing more is paid for.
fn PlainGarden.pay(edit self, words: Int, otherwise: Ending) -> Bool {
  if @ending == :grown and words > @room { @ending = otherwise }
  if @ending == :grown { @room -= words }
  @ending == :grown
}

fn expect_same_as_plain(plan: Plan) {
  garden = grow(plan)
  plain = plain_grow(plan)
  expect garden.texts() == plain.texts and garden.ending == plain.ending
  expect garden.heap.used() == plan.words - plain.room
}

type Seasons = Int where 0 <= it <= 5
type Words = Int where 0 <= it <= 3000

test "a garden reads as rewritten text" (kinds: Beds, seasons: Seasons, words: Words, seed: Int) {
  expect_same_as_plain(Plan { species: kinds, seasons, words, seed })
}

test "every plant is intact at whichever word the heap fills" {
  for words in 0..300 {
    expect_same_as_plain(Plan { species: [:oak, :pine], seasons: 4, words })
  }
}
