import ./built_in_species { BuiltInSpecies }
import ./garden { Plant }
import ./growth { grow }
import ./heap { Cell }
import ./helpers { BuiltIns, MixedBeds, Sketch, beds_of, ivy_with, species_of }
import ./notation
import ./plan { Percent, Plan }
import ./species { built_in_beds }
import ./spread { Heading }
import ./symbols { stalk_length }

// A pine turns by 25 degrees.
fn draw_pine(list: Str, style: Style) -> Text {
  var store = Heap.new(99)
  root = notation.pack(edit store, list)
  text(
    Garden { heap: store, plants: [Plant { species: :built_in(:pine), root }], ending: :grown },
    style,
  )
}

test "a stem stands in the middle of its bed, and fills its height" {
  expect draw_pine("F", Style { columns: 7, rows: 2 }) == "   ⢸\n   ⢸\n▔▔▔▔▔▔▔\n"
}

test "a grafted twig is drawn as a blossom" {
  expect draw_pine("F[+++*]F", Style { columns: 9, rows: 4 }).count("✿") == 1
}

type SeasonsUpTo4 = Int where 0 <= it <= 4
type SmallSpan = Int where 1 <= it <= 40

test "a picture fits the size that was asked for" (
  built_ins: BuiltIns,
  seasons: SeasonsUpTo4,
  words: u16,
  columns: SmallSpan,
  rows: SmallSpan,
) {
  grown = grow(Plan { beds: built_in_beds(built_ins), seasons, words, grafts: 20.0 })
  drawn = text(grown, Style { columns, rows })
  expect drawn.lines().size <= rows + 1  // The last line is the ground.
  expect drawn.lines().all(line => line.char_count() <= columns)
  expect (drawn.lines().size > 1) == (words > 0)
}

fn grow_sketch(sketch: Sketch, seasons: SeasonsUpTo4) -> Garden {
  grow(Plan { beds: [species_of(sketch.definition())], seasons, words: 2000, grafts: 20.0 })
}

// Returns the same plant, but with these digits before it.
fn shortened(grown: Garden, digits: Str) -> Garden {
  plant = grown.plants[0]
  (store, root) = notation.packed("{digits}{notation.text(grown.heap, plant.root)}")
  Garden { heap: store, plants: [Plant { species: plant.species, root }], ending: :grown }
}

type Halvings = Int where 1 <= it <= 500

// Halving a length never rounds it.
test "shortening a whole plant doesn't change its picture" (
  sketch: Sketch,
  seasons: SeasonsUpTo4,
  halvings: Halvings,
  columns: SmallSpan,
  rows: SmallSpan,
) {
  grown = grow_sketch(sketch, seasons)
  style = Style { columns, rows, in_color: true }
  expect text(shortened(grown, "5".repeat(halvings)), style) == text(grown, style)
}

type Tenths = Int where 1 <= it <= 9
type Shortenings = List<Tenths> where it.size <= 200

test "a plant with any stem or blossom reaches across most of a square bed" (
  sketch: Sketch,
  seasons: SeasonsUpTo4,
  shortenings: Shortenings,
) {
  grown = shortened(grow_sketch(sketch, seasons), shortenings.map(tenths => "{tenths}").join(""))
  if not notation.text(grown.heap, grown.plants[0].root).bytes.any(byte => byte is 'F' | '*') {
    return
  }

  // The least is one slanting line, which goes 0.7 of the way across and up.
  drawn = text(grown, Style { columns: 41, rows: 20 })
  rows = drawn.lines().filter(row => not row.starts_with("▔"))
  left = rows.map(row => row.size - row.trim_start().size).min() else panic("something is drawn")
  expect rows.size >= 14 or rows.any(row => row.char_count() - left >= 28)
}

test "a plant is scaled up from 10^-300 of a full stem, and a shorter one shrinks to a dot" {
  (tenths, expected) = each((299, "⢸"), (300, "⢸"), (301, "⢀"), (320, "⢀"), (400, "⢀"))
  grown = grow(Plan { beds: [ivy_with("A={"1".repeat(tenths)}F")], seasons: 1, words: 999 })

  expect text(grown, Style { columns: 7, rows: 1 }) == "   {expected}\n▔▔▔▔▔▔▔\n"
}

// Checks one list of a rule, and those inside it, given that each bud keeps within the reach.
// Returns the length of the longest path, in lengths of the pen at the list's start.
fn longest_path(store: Heap, first: Cell, reach: F64) -> F64 {
  var rest: Cell? = first, traveled = 0.0, length = 1.0, longest = 0.0
  while rest is some(cell) {
    match store.item(cell) {
      :list(inner) => longest = max(longest, traveled + length * longest_path(store, inner, reach))
      :atom(atom) => match symbols.symbol(atom) {
        :stem => {
          traveled += length
          longest = max(longest, traveled + length * stalk_length)
        }
        :shorten(tenths) => length *= F64(tenths) / 10.0
        :bud => longest = max(longest, traveled + length * reach)
        :left | :right | :blossom => {}
      }
    }

    rest = store.next(cell)
  }

  expect longest <= reach + 0.000_000_001
  longest
}

test "every rule keeps within its species' reach" {
  built_in = each(BuiltInSpecies.all)
  for shoot in built_in.all_shoots() {
    var store = Heap.new(99)
    root = notation.pack(edit store, shoot)
    _ = longest_path(store, root, built_in.reach)
  }
}

// The plain version draws every cell.
fn plain_text(grown: Garden, style: Style) -> Text {
  var sheet = Canvas(style.columns, style.rows)
  for bed, plant in grown.plants {
    var left = 0.0, right = 0.0, bottom = 0.0, top = 0.0
    unit = Pen { at: Point { x: 0.0, y: 0.0 }, step: Point { x: 0.0, y: 1.0 } }
    angle = match plant.species {
      :built_in(built_in) => F64(built_in.degrees).to_radians()
      :own(own) => own.degrees.to_radians()
    }

    plain_trace(grown.heap, plant.root, unit, angle, (mark, from) => if mark != :bud {
      tip = from.ahead()
      (left, right) = (min(left, tip.x), max(right, tip.x))
      (bottom, top) = (min(bottom, tip.y), max(top, tip.y))
    })

    bed_width = F64(style.columns * 2) / F64(grown.plants.size)
    longest = max(plain_longest(grown.heap, plant.root, 1.0), 1e-300)
    scale_across = max(bed_width - 3.0, 0.0) / max(right - left, longest)
    scale = min(scale_across, F64(style.rows * 4 - 1) / max(top - bottom, longest))
    x = F64(bed) * bed_width + (bed_width - 1.0) / 2.0 - scale * (left + right) / 2.0
    pen = Pen { at: Point { x, y: -scale * bottom }, step: Point { x: 0.0, y: scale } }
    plain_trace(grown.heap, plant.root, pen, angle, (mark, from) => match mark {
      :stem => sheet.line(from.at, from.ahead(), if from.reaches(5.0) { :wood } else { :shoot })
      :bud => sheet.dot(from.at, :leaf)
      :blossom => {
        sheet.line(from.at, from.ahead(), :shoot)
        if from.reaches(0.5) { sheet.dot(from.ahead(), :blossom) }
      }
    })
  }

  "{sheet.text(style.in_color)}{"▔".repeat(style.columns)}\n"
}

// Returns the length of the longest stem or stalk in a list, given the pen's length at its start.
fn plain_longest(store: Heap, first: Cell, start: F64) -> F64 {
  var length = start, longest = 0.0, rest: Cell? = first
  while rest is some(cell) {
    match store.item(cell) {
      :list(branch) => longest = max(longest, plain_longest(store, branch, length))
      :atom(atom) => match symbols.symbol(atom) {
        :stem => longest = max(longest, length)
        :blossom => longest = max(longest, length * 0.4)
        :shorten(tenths) => length *= F64(tenths) / 10.0
        :left | :right | :bud => {}
      }
    }

    rest = store.next(cell)
  }

  longest
}

fn plain_trace(store: Heap, first: Cell, start: Pen, angle: F64, visit: fn(Mark, Pen)) {
  var pen = start, rest: Cell? = first
  while rest is some(cell) {
    match store.item(cell) {
      :list(branch) => plain_trace(store, branch, pen, angle, visit)
      :atom(atom) => match symbols.symbol(atom) {
        :stem => {
          visit(:stem, pen)
          pen.at = pen.ahead()
        }
        :left => pen = pen.turned(angle.cos(), angle.sin())
        :right => pen = pen.turned(angle.cos(), -angle.sin())
        :shorten(tenths) => pen = pen.shortened(F64(tenths) / 10.0)
        :bud => visit(:bud, pen)
        :blossom => visit(:blossom, pen.shortened(0.4))
      }
    }

    rest = store.next(cell)
  }
}

test "skipping branches changes no dot and no color" (
  built_ins: BuiltIns,
  words: u16,
  grafts: Percent,
  seed: Int,
  columns: SmallSpan,
  rows: SmallSpan,
) {
  grown = grow(Plan { beds: built_in_beds(built_ins), seasons: 99, words, grafts, seed })
  style = Style { columns, rows, in_color: true }
  expect text(grown, style) == plain_text(grown, style)
}

test "species of any shape are drawn as the plain version draws them" (
  row: MixedBeds,
  seasons: u8,
  words: u16,
  grafts: Percent,
  columns: SmallSpan,
  rows: SmallSpan,
) {
  for shares_twigs in [false, true] {
    grown = grow(Plan { beds: beds_of(row), seasons, words, grafts, shares_twigs })
    style = Style { columns, rows, in_color: true }
    expect text(grown, style) == plain_text(grown, style)
  }
}

test "a shared twig is drawn wherever a graft has another pen, and hides no other twig" {
  between = each("*", "+", "8", "F")
  species = ivy_with("A=F[+F]-FF\ngraft [++*]\ngraft [-[-*]*]\ngraft {between}", degrees: 25.0)
  (seasons, grafts) = (each(4, 9, 999), 100.0)
  grown = grow(Plan { beds: [species], seasons, words: 50_000, grafts, shares_twigs: true })
  style = Style { columns: 60, rows: 30, in_color: true }
  expect text(grown, style) == plain_text(grown, style)
}

test "a long line that's drawn again changes no dot, and hides no other line" {
  rule = each("AF", "[F][*]A", "A[+F][-F]F*", "[F]+A")
  species = ivy_with("A={rule}", degrees: 0.7)
  grown = grow(Plan { beds: [species], seasons: 5000, words: 20_000 })
  style = Style { columns: 60, rows: 30, in_color: true }
  expect text(grown, style) == plain_text(grown, style)
}

test "a large plant looks the same with branches skipped" {
  plan = Plan {
    beds: built_in_beds([each(BuiltInSpecies.all)]),
    seasons: 99,
    words: 300_000,
    grafts: 10.0,
  }

  grown = grow(plan)
  style = Style { columns: each(1, 27, 200), rows: 50, in_color: true }
  expect text(grown, style) == plain_text(grown, style)
}

// Checks that each branch, at every depth, keeps within the bounds that would let it be skipped.
fn expect_within_bounds(store: Heap, first: Cell, built_in: BuiltInSpecies, heading: Heading) {
  angle = F64(heading).to_radians()
  pen = Pen { at: Point { x: 0.0, y: 0.0 }, step: Point { x: -angle.sin(), y: angle.cos() } }
  bounds = Branch { species: built_in, first, pen, heading }.bounds()
  plain_trace(store, first, pen, F64(built_in.degrees).to_radians(), (mark, from) => {
    point = if mark == :bud { from.at } else { from.ahead() }
    expect bounds.left <= point.x <= bounds.right and bounds.bottom <= point.y <= bounds.top
  })

  var rest: Cell? = first
  while rest is some(cell) {
    if store.item(cell) is :list(inner) {
      expect_within_bounds(store, inner, built_in, spread.turned(heading, 77))
    }

    rest = store.next(cell)
  }
}

test "no branch leaves its species' spread" (
  built_in: BuiltInSpecies,
  heading: Heading,
  seed: Int,
) {
  grown =
    grow(Plan { beds: built_in_beds([built_in]), seasons: 99, words: 30_000, grafts: 90.0, seed })

  expect_within_bounds(grown.heap, grown.plants[0].root, built_in, heading)
}

test "large and small plants look the same side by side, in a heap that filled" {
  plan = Plan {
    beds: built_in_beds([:oak, :fern, :pine, :reed, :yarrow]),
    seasons: 99,
    words: 600_000,
    grafts: each(1.0, 100.0),
    shares_twigs: each(false, true),
  }

  grown = grow(plan)
  style = Style { columns: 120, rows: 20, in_color: true }
  expect text(grown, style) == plain_text(grown, style)
}

test narrow_beds_advice {
  0, 1      => none
  1, 3      => "try --width 4"
  1, 4      => none
  20, 80    => none
  21, 80    => "try --width 84"
  54, 80    => "try --width 216"
  250, 999  => "try --width 1000"
  250, 1000 => none
  251, 1    => "try 250 plants or fewer"
  251, 1000 => "try 250 plants or fewer"
}
