// Draws a garden. Each plant is walked to measure it, and again to draw it to fit its bed. The
// walks skip any branch that can't change their result, which in a large plant is nearly all of
// them. No spread is known for a rules file's species, so its plants are read in full.
import parallel
import ./built_in_species { BuiltInSpecies }
import ./canvas { Canvas, Point, Span }
import ./garden { Garden, Plant }
import ./heap { Cell, Heap }
import ./recent { Recent }
import ./spread { Heading }
import ./symbols { Symbol, stalk_length }

pub data Style { columns: Span, rows: Span, in_color: Bool = false }

// A stem that's at least this many dots long is drawn as wood.
const wood_dots = 5.0

// A blossom whose stalk is shorter than this many dots is drawn as a leaf, or a large garden would
// be nothing but flowers.
const blossom_dots = 0.5

// A plant with this many cells is worth a rough pass first, and other cores.
const large_plant = 50_000

// The rough passes leave out each branch whose pen is shorter than one of these. They only change
// the speed, since an exact pass follows.
const rough_measuring_stems = 0.1
const rough_drawing_dots = 0.3

// A large plant's branches go to the other cores once their pens are this many times shorter than
// its first stem. By then there are enough of them to share out evenly.
const outer_branch_shortening = 16.0

// Each part of those branches costs a copy of the sheet, but with a few parts for each core, none
// is left idle for long.
const drawing_parts = 12

pub fn text(grown: Garden, style: Style) -> Text {
  var sheet = Canvas(style.columns, style.rows), outer = List<Branch>()
  for bed, plant in grown.plants {
    bed_width = F64(style.columns * canvas.dots_per_column) / F64(grown.plants.size)
    pen = first_pen(grown.heap, plant, F64(bed) * bed_width, bed_width, sheet.rows)
    match plant.species {
      :built_in(built_in) => {
        is_large = plant.census.cells() >= large_plant
        shortest = if is_large { pen.step.y / outer_branch_shortening } else { 0.0 }
        trunk = Branch(built_in, plant.root, pen)
        trace(grown.heap, trunk, shortest, edit sheet, branch => outer.push(branch))
      }
      :own(own) => {
        var drawing = Drawing { sheet }
        trace_all(grown.heap, plant, pen, Turn(own.degrees), edit drawing)
        sheet = drawing.sheet
      }
    }
  }

  // A rough pass marks most of the dots, so that the exact one can skip far more.
  if not outer.is_empty() {
    for shortest in [rough_drawing_dots, 0.0] {
      sheet = with_branches(sheet, grown.heap, outer, shortest)
    }
  }

  "{sheet.text(style.in_color)}{"▔".repeat(style.columns)}\n"
}

// In a narrower bed, a plant is little more than a dot, however much it has grown.
const least_bed_columns = 4

// Says what to try, if the picture has too few columns for that many plants.
pub fn narrow_beds_advice(plants: Size, columns: Span) -> Text? {
  needed = least_bed_columns * plants
  if columns >= needed { return none }
  if needed <= canvas.max_span { return "try --width {needed}" }
  "try {canvas.max_span / least_bed_columns} plants or fewer"
}

// Draws the branches on all cores, each of which has its own copies of the sheet.
fn with_branches(sheet: Canvas, store: Heap, branches: [Branch], shortest: F64) -> Canvas {
  parallel.fold(
    branches.size,
    drawing_parts,
    sheet,
    (edit own, k) => if not own.can_skip(branches[k]) {
      trace(store, branches[k], shortest, edit own, _ => {})
    },
    (edit own, take other) => own.overlay(other),
  )
}

// Returns the pen that makes the plant fit its bed.
fn first_pen(store: Heap, plant: Plant, bed_left: F64, bed_width: F64, rows: Span) -> Pen {
  bounds = measure(store, plant)
  room_across = max(bed_width - 3.0, 0.0)  // This leaves a gap between neighbors.
  room_up = F64(rows * canvas.dots_per_row - 1)
  var scale = bounds.scale_for(room_across, room_up, 1.0)

  // It takes another walk to find the longest line, so that's only done if it may matter.
  if not bounds.has_full_stem and scale == min(room_across, room_up) {
    scale = bounds.scale_for(room_across, room_up, longest_line(store, plant))
  }

  bed_middle = bed_left + (bed_width - 1.0) / 2.0
  x = bed_middle - scale * (bounds.left + bounds.right) / 2.0
  Pen { at: Point { x, y: -scale * bounds.bottom }, step: Point { x: 0.0, y: scale } }
}

// Returns the scale at which the plant fits that room. It's taken to be at least as wide and as
// high as its longest line, so a plant that's flat or thin, or only a seed, has a size too.
fn Bounds.scale_for(self, room_across: F64, room_up: F64, longest: F64) -> F64 {
  min(room_across / max(@right - @left, longest), room_up / max(@top - @bottom, longest))
}

// A pen that scaled up a shorter line could be too long for a float.
const shortest_scaled_line = 1e-300

// Returns the length of the plant's longest stem or stalk. A turn would round the pen's length, so
// this makes none.
fn longest_line(store: Heap, plant: Plant) -> F64 {
  var ruler = Ruler { longest: shortest_scaled_line }
  trace_all(store, plant, unit_pen, Turn(0.0), edit ruler)
  ruler.longest
}

// What a plant is traced onto.
trait Surface { mark(edit self, mark: Mark, from: Pen) }

// A surface for the built-in species, whose branches have a known spread.
trait Skipping {
  // Whether tracing the branch is sure to change nothing.
  can_skip(self, branch: Branch) -> Bool
}

Canvas is Surface {
  fn mark(edit self, mark: Mark, from: Pen) {
    match mark {
      :stem => @line(from.at, from.ahead(), if from.reaches(wood_dots) { :wood } else { :shoot })
      :bud => @dot(from.at, :leaf)
      :blossom => {
        @line(from.at, from.ahead(), :shoot)
        if from.reaches(blossom_dots) { @dot(from.ahead(), :blossom) }
      }
    }
  }
}

Canvas is Skipping {
  // A pen never gets longer, so one of under a dot draws neither wood nor blossoms.
  fn can_skip(self, branch: Branch) -> Bool {
    if branch.pen.reaches(1.0) { return false }
    Bounds { left, right, bottom, top, .. } = branch.bounds()
    @is_covered(Point { x: left, y: bottom }, Point { x: right, y: top }, :shoot)
  }
}

// A sheet that remembers its latest long lines. A rule such as `A=AF` never moves or shortens the
// pen between one stem and the next, so it would draw the same line millions of times.
type Drawing { sheet: Canvas, lines: Recent<(Mark, PenBits)> = Recent.new() }

const long_line_dots = 16.0  // A shorter line is about as quick to draw as to look up.

Drawing is Surface {
  fn mark(edit self, mark: Mark, from: Pen) {
    is_long_line = mark != :bud and from.reaches(long_line_dots)
    if not is_long_line or @lines.add((mark, from.bits())) { @sheet.mark(mark, from) }
  }
}

// These start at the root.
type Bounds {
  left: F64 = 0.0,
  right: F64 = 0.0,
  bottom: F64 = 0.0,
  top: F64 = 0.0,
  has_full_stem: Bool = false,
}

Bounds is Surface {
  fn mark(edit self, mark: Mark, from: Pen) {
    if mark == :bud { return }

    // A pen that has been shortened at all is 0.9 long at most.
    @has_full_stem = @has_full_stem or from.reaches(0.95)
    tip = from.ahead()
    @left = min(@left, tip.x)
    @right = max(@right, tip.x)
    @bottom = min(@bottom, tip.y)
    @top = max(@top, tip.y)
  }
}

Bounds is Skipping {
  fn can_skip(self, branch: Branch) -> Bool {
    Bounds { left, right, bottom, top, .. } = branch.bounds()
    @left <= left and right <= @right and @bottom <= bottom and top <= @top
  }
}

// It only measures lines that go straight up.
type Ruler { longest: F64 }

Ruler is Surface {
  fn mark(edit self, mark: Mark, from: Pen) {
    if mark != :bud { @longest = max(@longest, from.step.y) }
  }
}

const unit_pen = Pen { at: Point { x: 0.0, y: 0.0 }, step: Point { x: 0.0, y: 1.0 } }

fn measure(store: Heap, plant: Plant) -> Bounds {
  var bounds = Bounds {}
  match plant.species {
    :built_in(built_in) => {
      trunk = Branch(built_in, plant.root, unit_pen)
      if plant.census.cells() >= large_plant {
        trace(store, trunk, rough_measuring_stems, edit bounds, _ => {})
      }

      trace(store, trunk, 0.0, edit bounds, _ => {})
    }
    :own(own) => trace_all(store, plant, unit_pen, Turn(own.degrees), edit bounds)
  }

  bounds
}

// `step` is the next stem, so it holds both the pen's heading and its length.
type Pen { at: Point, step: Point }

fn Pen.ahead(self) -> Point { Point { x: @at.x + @step.x, y: @at.y + @step.y } }

// A pen as a key, which its floats can't be.
type PenBits = [u64; 4]

fn Pen.bits(self) -> PenBits { [@at.x.bits(), @at.y.bits(), @step.x.bits(), @step.y.bits()] }

fn Pen.reaches(self, length: F64) -> Bool {
  @step.x * @step.x + @step.y * @step.y >= length * length
}

fn Pen.shortened(self, factor: F64) -> Pen {
  Pen { at: @at, step: Point { x: @step.x * factor, y: @step.y * factor } }
}

fn Pen.turned(self, cos: F64, sin: F64) -> Pen {
  Pen {
    at: @at,
    step: Point { x: @step.x * cos - @step.y * sin, y: @step.x * sin + @step.y * cos },
  }
}

// A species' turn to the left.
type Turn { cos: F64, sin: F64 }

fn Turn.new(degrees: F64) -> Turn {
  angle = degrees.to_radians()
  Turn { cos: angle.cos(), sin: angle.sin() }
}

const turns = BuiltInSpecies.all.map(built_in => Turn(F64(built_in.degrees)))

// A list, and the pen that it starts with.
type Branch { species: BuiltInSpecies, first: Cell, pen: Pen, heading: Heading }

fn Branch.new(built_in: BuiltInSpecies, root: Cell, pen: Pen) -> Branch {
  Branch { species: built_in, first: root, pen, heading: 0 }
}

// This is far more than rounding can move a pen, in a hundred branches on the largest canvas.
const rounding_margin = 0.000_001

// Returns bounds that the branch keeps within, without reading it.
inline fn Branch.bounds(self) -> Bounds {
  // A pen with no length, as in a bed that's too narrow, never moves at all.
  length = (@pen.step.x * @pen.step.x + @pen.step.y * @pen.step.y).sqrt()
  margin = if length == 0.0 { 0.0 } else { rounding_margin }
  far = spread.by_heading(@species)[@heading]
  Bounds {
    left: @pen.at.x - length * far.left - margin,
    right: @pen.at.x + length * far.right + margin,
    bottom: @pen.at.y - length * far.down - margin,
    top: @pen.at.y + length * far.up + margin,
  }
}

type Mark = stem | bud | blossom

// Follows a list's instructions, and marks each thing that there is to draw. An inner list whose
// pen is shorter than `shortest` is passed to `put_off` instead.
fn trace<S: Surface + Skipping>(
  store: Heap,
  branch: Branch,
  shortest: F64,
  edit surface: S,
  put_off: fn(Branch),
) {
  (turn, degrees) = (turns[Int(branch.species)], branch.species.degrees)
  var pen = branch.pen, heading = branch.heading, rest: Cell? = branch.first
  while rest is some(cell) {
    match store.item(cell) {
      :list(first) => {
        inner = Branch { species: branch.species, first, pen, heading }
        if not pen.reaches(shortest) {
          put_off(inner)
        } else if not surface.can_skip(inner) {
          trace(store, inner, shortest, edit surface, put_off)
        }
      }
      :atom(atom) => {
        symbol = symbols.symbol(atom)
        pen.follow(symbol, turn, edit surface)
        if symbol is :left { heading = spread.turned(heading, degrees) }
        if symbol is :right { heading = spread.turned(heading, -degrees) }
      }
    }

    rest = store.next(cell)
  }
}

// Follows every instruction of a plant, however deep. The order of the marks doesn't matter, so
// each inner list waits until the list that holds it is done.
fn trace_all<S: Surface>(store: Heap, plant: Plant, start: Pen, turn: Turn, edit surface: S) {
  var waiting: List<(Cell, Pen)> = [(plant.root, start)], twigs = Recent.new<(Cell, PenBits)>()
  while waiting.pop() is some((first, from)) {
    var pen = from, rest: Cell? = first
    while rest is some(cell) {
      match store.item(cell) {
        :list(inner) => {
          // One stem may have millions of grafts of a large shared twig, which all make the same
          // marks. A graft's cell is linked unless it ends its list, so a packed cell, as nearly
          // all are, isn't worth looking up.
          may_repeat = plant.shares_twigs and store.tag(cell) == :linked
          if not may_repeat or twigs.add((inner, pen.bits())) { waiting.push((inner, pen)) }
        }
        :atom(atom) => pen.follow(symbols.symbol(atom), turn, edit surface)
      }

      rest = store.next(cell)
    }
  }
}

inline fn Pen.follow<S: Surface>(edit self, symbol: Symbol, turn: Turn, edit surface: S) {
  match symbol {
    :stem => {
      surface.mark(:stem, self)
      @at = @ahead()
    }
    :left => self = @turned(turn.cos, turn.sin)
    :right => self = @turned(turn.cos, -turn.sin)
    :shorten(tenths) => self = @shortened(F64(tenths) / 10.0)
    :bud => surface.mark(:bud, self)
    :blossom => surface.mark(:blossom, @shortened(stalk_length))
  }
}
