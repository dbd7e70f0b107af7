// Draws a garden. Each plant is walked twice: once to measure it, and once to draw it to fit its
// bed. Both walks skip any branch that can't change their result, which in a large plant is nearly
// all of them.
import ./canvas { Canvas, Point, Span }
import ./garden { Garden, Plant }
import ./heap { Cell, Heap }
import ./species { stalk_length }
import ./spread { Heading, Spread }

pub data Style { columns: Span, rows: Span, in_color: Bool = false }

// A stem that's at least this many dots long is drawn as wood.
const wood_dots = 5.0

// A blossom whose stalk is shorter than this many dots is drawn as a leaf, or a large garden would
// be nothing but flowers.
const blossom_dots = 0.5

pub fn text(grown: Garden, style: Style) -> Text {
  var sheet = Canvas(style.columns, style.rows)
  for bed, plant in grown.plants {
    bed_width = F64(style.columns * canvas.dots_per_column) / F64(grown.plants.size)
    draw(grown.heap, plant, F64(bed) * bed_width, bed_width, edit sheet)
  }

  "{sheet.text(style.in_color)}{"▔".repeat(style.columns)}\n"
}

fn draw(store: Heap, plant: Plant, bed_left: F64, bed_width: F64, edit sheet: Canvas) {
  bounds = measure(store, plant)

  // The first stem is one unit long, and a seed is given that much room too.
  width = max(bounds.right - bounds.left, 1.0)
  height = max(bounds.top - bounds.bottom, 1.0)
  room_across = max(bed_width - 3.0, 0.0)  // This leaves a gap between neighbors.
  room_up = F64(sheet.rows * canvas.dots_per_row - 1)
  scale = min(room_across / width, room_up / height)

  bed_middle = bed_left + (bed_width - 1.0) / 2.0
  x = bed_middle - scale * (bounds.left + bounds.right) / 2.0
  pen = Pen { at: Point { x, y: -scale * bounds.bottom }, step: Point { x: 0.0, y: scale } }
  trace(store, plant.root, pen, 0, Habit(plant), edit sheet)
}

// What a plant is traced onto.
trait Surface {
  mark(edit self, mark: Mark, from: Pen)

  // Whether a branch that starts with this pen, and stays within these bounds, would change
  // nothing.
  can_skip(self, from: Pen, branch: Bounds) -> Bool
}

Canvas is Surface {
  fn mark(edit self, mark: Mark, from: Pen) {
    match mark {
      :stem => @line(from.at, from.ahead(), if from.reaches(wood_dots) { :wood } else { :shoot })
      :bud => @dot(from.at, :leaf)
      :blossom => {
        @line(from.at, from.ahead(), :shoot)
        if from.reaches(blossom_dots) { @dot(from.ahead(), :blossom) }
      }
    }
  }

  // A pen never gets longer, so one of under a dot draws neither wood nor blossoms.
  fn can_skip(self, from: Pen, branch: Bounds) -> Bool {
    (low, high) =
      (Point { x: branch.left, y: branch.bottom }, Point { x: branch.right, y: branch.top })
    not from.reaches(1.0) and @is_covered(low, high, :shoot)
  }
}

// These start at the root.
type Bounds { left: F64 = 0.0, right: F64 = 0.0, bottom: F64 = 0.0, top: F64 = 0.0 }

Bounds is Surface {
  fn mark(edit self, mark: Mark, from: Pen) {
    if mark == :bud { return }
    tip = from.ahead()
    @left = min(@left, tip.x)
    @right = max(@right, tip.x)
    @bottom = min(@bottom, tip.y)
    @top = max(@top, tip.y)
  }

  fn can_skip(self, _from: Pen, branch: Bounds) -> Bool {
    @left <= branch.left
      and branch.right <= @right
      and @bottom <= branch.bottom
      and branch.top <= @top
  }
}

fn measure(store: Heap, plant: Plant) -> Bounds {
  var bounds = Bounds {}
  pen = Pen { at: Point { x: 0.0, y: 0.0 }, step: Point { x: 0.0, y: 1.0 } }
  trace(store, plant.root, pen, 0, Habit(plant), edit bounds)
  bounds
}

// `step` is the next stem, so it holds both the pen's heading and its length.
type Pen { at: Point, step: Point }

fn Pen.ahead(self) -> Point { Point { x: @at.x + @step.x, y: @at.y + @step.y } }

fn Pen.reaches(self, length: F64) -> Bool {
  @step.x * @step.x + @step.y * @step.y >= length * length
}

fn Pen.shortened(self, factor: F64) -> Pen {
  Pen { at: @at, step: Point { x: @step.x * factor, y: @step.y * factor } }
}

fn Pen.turned(self, cos: F64, sin: F64) -> Pen {
  Pen {
    at: @at,
    step: Point { x: @step.x * cos - @step.y * sin, y: @step.x * sin + @step.y * cos },
  }
}

// How a species grows: its turn to the left, and its spread.
type Habit { degrees: Int, cos: F64, sin: F64, spreads: [Spread] }

fn Habit.new(plant: Plant) -> Habit {
  degrees = plant.species.degrees
  angle = F64(degrees).to_radians()
  Habit { degrees, cos: angle.cos(), sin: angle.sin(), spreads: spread.by_heading(plant.species) }
}

// This is far more than rounding can move a pen, in a hundred branches on the largest canvas.
const rounding_margin = 0.000_001

// Returns bounds for any branch that starts with this pen.
fn Habit.bounds(self, pen: Pen, heading: Heading) -> Bounds {
  // A pen with no length, as in a bed that's too narrow, never moves at all.
  length = (pen.step.x * pen.step.x + pen.step.y * pen.step.y).sqrt()
  margin = if length == 0.0 { 0.0 } else { rounding_margin }
  far = @spreads[heading]
  Bounds {
    left: pen.at.x - length * far.left - margin,
    right: pen.at.x + length * far.right + margin,
    bottom: pen.at.y - length * far.down - margin,
    top: pen.at.y + length * far.up + margin,
  }
}

type Mark = stem | bud | blossom

// Follows a list's instructions, and marks each thing that there is to draw.
fn trace<S: Surface>(
  store: Heap,
  first: Cell,
  start: Pen,
  start_heading: Heading,
  habit: Habit,
  edit surface: S,
) {
  var pen = start, heading = start_heading, rest: Cell? = first
  while rest is some(cell) {
    match store.item(cell) {
      :list(branch) => if not surface.can_skip(pen, habit.bounds(pen, heading)) {
        trace(store, branch, pen, heading, habit, edit surface)
      }
      :atom(atom) => match species.symbol(atom) {
        :stem => {
          surface.mark(:stem, pen)
          pen.at = pen.ahead()
        }
        :left => {
          pen = pen.turned(habit.cos, habit.sin)
          heading = spread.turned(heading, habit.degrees)
        }
        :right => {
          pen = pen.turned(habit.cos, -habit.sin)
          heading = spread.turned(heading, -habit.degrees)
        }
        :shorten(tenths) => pen = pen.shortened(F64(tenths) / 10.0)
        :bud => surface.mark(:bud, pen)
        :blossom => surface.mark(:blossom, pen.shortened(stalk_length))
      }
    }

    rest = store.next(cell)
  }
}
