// How far a species' branches can spread in each direction, however long they grow and whichever
// shoots and grafts they get. It's worked out when the program is built.
import ./built_in_species { BuiltInSpecies }
import ./heap { Cell, Heap }
import ./notation
import ./symbols { stalk_length }

// Whole degrees to the left of straight up.
pub type Heading = Int where 0 <= it < 360

pub fn turned(heading: Heading, degrees: Int) -> Heading { (heading + degrees).floor_mod(360) }

// Distances from the start of a branch, in lengths of the pen that it starts with.
pub data Spread { up: F64, left: F64, down: F64, right: F64 }

// Returns the spread of any branch or twig of the species, for each heading that it may start with.
pub fn by_heading(built_in: BuiltInSpecies) -> [Spread] { spreads[Int(built_in)] }

const spreads = BuiltInSpecies.all.map(built_in => {
  far = reach_of_branches(built_in)
  List.filled_by(360, heading => Spread {
    up: far[turned(0, -heading)],
    left: far[turned(90, -heading)],
    down: far[turned(180, -heading)],
    right: far[turned(270, -heading)],
  })
})

// For each heading, the furthest that something gets that way, if it starts straight up.
type Reach = List<F64>

// Each round leaves at most 0.8 of what the last one overstated.
const rounds = 30

fn reach_of_branches(built_in: BuiltInSpecies) -> Reach {
  // If every bud keeps within some reach, then so do the shoots, within what a round works out. So
  // each round's answer is safe, and closer than the last.
  var buds = List.filled(2, List.filled(360, built_in.reach))
  shoots =
    "AB".bytes.map(bud => built_in.shoots(bud).flat_map(text => lists_in(text, built_in)[0].list()))
  for _ in 0..rounds { buds = shoots.map(points => reach_of(points, buds)) }

  texts = built_in.all_shoots() + symbols.twigs
  reach_of(texts.flat_map(text => lists_in(text, built_in).flatten()), buds)
}

// A place that a list's pen gets to, with the pen's heading and length if there's a bud there.
type Point { up: F64, left: F64, bud: u8? = none, heading: Heading = 0, length: F64 = 1.0 }

const cosines = List.filled_by(360, heading => F64(heading).to_radians().cos())

fn Point.moved(self, distance: F64) -> Point {
  up = @up + distance * cosines[@heading]
  Point { ..self, up, left: @left + distance * cosines[turned(@heading, -90)] }
}

fn reach_of(points: [Point], buds: [Reach]) -> Reach {
  List.filled_by(360, heading => {
    var furthest = 0.0
    for point in points {
      var far = point.up * cosines[heading] + point.left * cosines[turned(heading, -90)]
      if point.bud is some(bud) {
        far += point.length * buds[bud][turned(heading, -point.heading)]
      }

      furthest = max(furthest, far)
    }

    furthest
  })
}

// Returns the points of the whole text, and then those of each inner list as if it stood alone.
fn lists_in(text: Str, built_in: BuiltInSpecies) -> List<List<Point>> {
  (store, root) = notation.packed(text)
  inner = store.words().filter(held => held.is_address()).map(held => Cell.at(held.value()))
  ([root] + inner).map(first => points_of(store, first, Point { up: 0.0, left: 0.0 }, built_in))
}

fn points_of(store: Heap, first: Cell, start: Point, built_in: BuiltInSpecies) -> List<Point> {
  var points = List<Point>(), pen = start, rest: Cell? = first
  while rest is some(cell) {
    match store.item(cell) {
      :list(inner) => points.append(points_of(store, inner, pen, built_in))
      :atom(atom) => match symbols.symbol(atom) {
        :stem => {
          pen = pen.moved(pen.length)
          points.push(pen)
          for twig in symbols.twigs { points.append(twig_points(twig, pen, built_in)) }
        }
        :left => pen.heading = turned(pen.heading, built_in.degrees)
        :right => pen.heading = turned(pen.heading, -built_in.degrees)
        :shorten(tenths) => pen.length *= F64(tenths) / 10.0
        :bud => points.push(Point { ..pen, bud: atom - 'A' })
        :blossom => points.push(pen.moved(pen.length * stalk_length))
      }
    }

    rest = store.next(cell)
  }

  points
}

fn twig_points(twig: Str, pen: Point, built_in: BuiltInSpecies) -> List<Point> {
  (store, root) = notation.packed(twig)
  points_of(store, root, pen, built_in)
}
