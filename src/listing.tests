import ./growth { grow }
import ./helpers { BuiltIns }
import ./plan { Percent, Plan }
import ./species { built_in_beds }

// The plain version reads every cell.
fn expect_plain_text(grown: Garden, passage_words: Size) {
  var out = List<u8>()
  write(grown, bytes => out.extend(bytes), passage_words)
  plain =
    grown.plants.map(plant => "{plant.species.name()}: {notation.text(grown.heap, plant.root)}\n")
  expect out.utf8_lossy() == plain.join("")

  var by_cell = List<u8>()
  write_cell_by_cell(grown, bytes => by_cell.extend(bytes))
  expect by_cell == out
}

test "the lists' text is that of reading every cell, wherever it's cut" (
  built_ins: BuiltIns,
  seasons: u8,
  words: u16,
  grafts: Percent,
  seed: Int,
  passage_words: u16,
) {
  for shares_twigs in [false, true] {
    plan = Plan { beds: built_in_beds(built_ins), seasons, words, grafts, seed, shares_twigs }
    expect_plain_text(grow(plan), 1 + Int(passage_words))
  }
}

test "the lists' text is that of reading every cell, at whichever word the heap fills" {
  grafts = each(0.0, 40.0, 100.0)
  for words in 0..400 {
    expect_plain_text(
      grow(Plan { beds: built_in_beds([:reed, :pine]), seasons: 9, words, grafts }),
      100,
    )
  }
}

test "a large garden's passages come in order" {
  plan = Plan {
    beds: built_in_beds(BuiltInSpecies.all),
    seasons: 99,
    words: 400_000,
    grafts: each(1.0, 100.0),
    shares_twigs: each(false, true),
  }

  expect_plain_text(grow(plan), each(1000, 1 << 17))
}
