// Draws a garden. Each plant is walked twice: once to measure it, and once to draw it to fit its
// bed.
import ./canvas { Canvas, Point, Span }
import ./garden { Garden, Plant }
import ./heap { Cell, Heap }
import ./species

pub data Style { columns: Span, rows: Span, in_color: Bool = false }

// A stem that's at least this many dots long is drawn as wood.
const wood_dots = 5.0

// A blossom whose stalk is shorter than this many dots is drawn as a leaf, or a large garden would
// be nothing but flowers.
const blossom_dots = 0.5

pub fn text(grown: Garden, style: Style) -> Text {
  var sheet = Canvas(style.columns, style.rows)
  for bed, plant in grown.plants {
    bed_width = F64(style.columns * canvas.dots_per_column) / F64(grown.plants.size)
    draw(grown.heap, plant, F64(bed) * bed_width, bed_width, edit sheet)
  }

  "{sheet.text(style.in_color)}{"▔".repeat(style.columns)}\n"
}

fn draw(store: Heap, plant: Plant, bed_left: F64, bed_width: F64, edit sheet: Canvas) {
  bounds = measure(store, plant)

  // The first stem is one unit long, and a seed is given that much room too.
  width = max(bounds.right - bounds.left, 1.0)
  height = max(bounds.top - bounds.bottom, 1.0)
  room_across = max(bed_width - 3.0, 0.0)  // This leaves a gap between neighbors.
  room_up = F64(sheet.rows * canvas.dots_per_row - 1)
  scale = min(room_across / width, room_up / height)

  bed_middle = bed_left + (bed_width - 1.0) / 2.0
  x = bed_middle - scale * (bounds.left + bounds.right) / 2.0
  pen = Pen { at: Point { x, y: -scale * bounds.bottom }, step: Point { x: 0.0, y: scale } }
  trace(store, plant.root, pen, Turn(plant), (mark, from) => match mark {
    :stem => sheet.line(from.at, from.ahead(), if from.reaches(wood_dots) { :wood } else { :shoot })
    :bud => sheet.dot(from.at, :leaf)
    :blossom => {
      sheet.line(from.at, from.ahead(), :shoot)
      if from.reaches(blossom_dots) { sheet.dot(from.ahead(), :blossom) }
    }
  })
}

// These start at the root.
type Bounds { left: F64 = 0.0, right: F64 = 0.0, bottom: F64 = 0.0, top: F64 = 0.0 }

fn measure(store: Heap, plant: Plant) -> Bounds {
  var bounds = Bounds {}
  pen = Pen { at: Point { x: 0.0, y: 0.0 }, step: Point { x: 0.0, y: 1.0 } }
  trace(store, plant.root, pen, Turn(plant), (mark, from) => if mark != :bud {
    tip = from.ahead()
    bounds.left = min(bounds.left, tip.x)
    bounds.right = max(bounds.right, tip.x)
    bounds.bottom = min(bounds.bottom, tip.y)
    bounds.top = max(bounds.top, tip.y)
  })

  bounds
}

// `step` is the next stem, so it holds both the pen's heading and its length.
type Pen { at: Point, step: Point }

fn Pen.ahead(self) -> Point { Point { x: @at.x + @step.x, y: @at.y + @step.y } }

fn Pen.reaches(self, length: F64) -> Bool {
  @step.x * @step.x + @step.y * @step.y >= length * length
}

fn Pen.shortened(self, factor: F64) -> Pen {
  Pen { at: @at, step: Point { x: @step.x * factor, y: @step.y * factor } }
}

fn Pen.turned(self, cos: F64, sin: F64) -> Pen {
  Pen {
    at: @at,
    step: Point { x: @step.x * cos - @step.y * sin, y: @step.x * sin + @step.y * cos },
  }
}

// A species' turn to the left.
type Turn { cos: F64, sin: F64 }

fn Turn.new(plant: Plant) -> Turn {
  angle = plant.species.degrees.to_radians()
  Turn { cos: angle.cos(), sin: angle.sin() }
}

type Mark = stem | bud | blossom

const stalk_length = 0.4  // A blossom's stalk, as a part of the stem that it's grafted onto.

// Follows a list's instructions, and calls `visit` for each thing that there is to draw.
fn trace(store: Heap, first: Cell, start: Pen, turn: Turn, visit: fn(Mark, Pen)) {
  var pen = start, rest: Cell? = first
  while rest is some(cell) {
    match store.item(cell) {
      :list(branch) => trace(store, branch, pen, turn, visit)
      :atom(atom) => match species.symbol(atom) {
        :stem => {
          visit(:stem, pen)
          pen.at = pen.ahead()
        }
        :left => pen = pen.turned(turn.cos, turn.sin)
        :right => pen = pen.turned(turn.cos, -turn.sin)
        :shorten(tenths) => pen = pen.shortened(F64(tenths) / 10.0)
        :bud => visit(:bud, pen)
        :blossom => visit(:blossom, pen.shortened(stalk_length))
      }
    }

    rest = store.next(cell)
  }
}
