import ./garden { Beds, Plan }
import ./notation

// A pine turns by 25 degrees.
fn draw_pine(list: Str, style: Style) -> Text {
  var store = Heap.new(99)
  root = notation.pack(edit store, list)
  text(Garden { heap: store, plants: [Plant { species: :pine, root }], ending: :grown }, style)
}

test "a stem stands in the middle of its bed, and fills its height" {
  expect draw_pine("F", Style { columns: 7, rows: 2 }) == "   ⢸\n   ⢸\n▔▔▔▔▔▔▔\n"
}

test "a branch turns, shortens and then gives the pen back" {
  var store = Heap.new(99)
  root = notation.pack(edit store, "F[++5F][-F]F")
  bounds = measure(store, Plant { species: :pine, root })
  expect (bounds.left.to_fixed(3), bounds.right.to_fixed(3)) == ("-0.383", "0.423")
  expect (bounds.bottom, bounds.top) == (0.0, 2.0)
}

test "a grafted twig is drawn as a blossom" {
  expect draw_pine("F[+++*]F", Style { columns: 9, rows: 4 }).count("✿") == 1
}

type Seasons = Int where 0 <= it <= 4
type SmallSpan = Int where 1 <= it <= 40

test "a picture fits the size that was asked for" (
  kinds: Beds,
  seasons: Seasons,
  words: u16,
  columns: SmallSpan,
  rows: SmallSpan,
) {
  grown = garden.grow(Plan { species: kinds, seasons, words, grafts: 20.0 })
  drawn = text(grown, Style { columns, rows })
  expect drawn.lines().size <= rows + 1  // The last line is the ground.
  expect drawn.lines().all(line => line.char_count() <= columns)
  expect (drawn.lines().size > 1) == (words > 0)
}
