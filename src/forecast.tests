import ./growth { grow }
import ./heap { Capacity }
import ./helpers { BuiltIns, MixedBeds, SeasonsUpTo9, beds_of, ivy_with }
import ./plan { Percent, Plan }
import ./species { built_in_beds }
import ./word

test "a small garden in the largest heap reserves little of it" {
  plan = Plan {
    beds: built_in_beds([:oak, :fern, :pine]),
    seasons: 8,
    words: word.address_count,
    grafts: 1.0,
  }

  store = grow(plan).heap
  expect store.used() == 128_107
  expect store.reserved() <= 2 * store.used()
}

test "no garden reserves over twice its own words, whatever its heap's size" (
  built_ins: BuiltIns,
  seasons: SeasonsUpTo9,
  words: Capacity,
  grafts: Percent,
  seed: Int,
) {
  for capacity in [words, word.address_count] {
    plan = Plan { beds: built_in_beds(built_ins), seasons, words: capacity, grafts, seed }
    for shares_twigs in [false, true] {
      store = grow(Plan { ..plan, shares_twigs }).heap
      expect store.reserved() <= 2 * store.used()
    }
  }
}

// A heap that had to double in the last season would have more to spare than this.
test "a large garden's words are reserved ahead, with little to spare" {
  (built_ins, seasons): (BuiltIns, Size) = each(
    ([:oak], 12),
    ([:fern], 9),
    ([:pine], 9),
    ([:reed], 9),
    ([:yarrow], 8),
    (BuiltInSpecies.all.list(), 8),
    (List.filled(1000, BuiltInSpecies.fern), 4),
  )
  plan = Plan {
    beds: built_in_beds(built_ins),
    seasons,
    words: word.address_count,
    grafts: each(0.0, 100.0),
    shares_twigs: each(false, true),
  }

  store = grow(plan).heap
  expect store.reserved() <= store.used() + store.used() / 3
}

test "no garden of any species reserves over twice its own words" (
  row: MixedBeds,
  seasons: u8,
  words: u16,
  grafts: Percent,
) {
  store = grow(Plan { beds: beds_of(row), seasons, words: 8 * Int(words), grafts }).heap
  expect store.reserved() <= 2 * store.used()
}

test "a plant that grows fast and then stops reserves little of the largest heap" {
  species = ivy_with("A={"B".repeat(200)}\nB={"C".repeat(200)}\nC=F")
  store = grow(Plan { beds: [species], seasons: 99, words: word.address_count }).heap
  expect store.used() == 80_201 and store.reserved() <= 2 * store.used()
}
