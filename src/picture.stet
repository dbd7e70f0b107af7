// Draws a garden. Each plant is traced to measure it, and again to draw it to fit its bed.
import parallel
import ./canvas { Canvas, Point, Span }
import ./garden { Garden }
import ./heap { Heap }
import ./measuring
import ./pen { Mark, Pen, PenBits, Surface, Turn }
import ./recent { Recent }
import ./tracing { Bounds, Branch, Skipping, is_large, trace, trace_all }

pub data Style { columns: Span, rows: Span, in_color: Bool = false }

// A stem that's at least this many dots long is drawn as wood.
const wood_dots = 5.0

// A blossom whose stalk is shorter than this many dots is drawn as a leaf, or a large garden would
// be nothing but flowers.
const blossom_dots = 0.5

// The rough pass leaves out each branch whose pen is shorter than this many dots. It marks most of
// the dots, so that the exact pass can skip far more.
const rough_pen_dots = 0.3

// A large plant's branches go to the other cores once their pens are this many times shorter than
// its first stem. By then there are enough of them to share out evenly.
const outer_branch_shortening = 16.0

// Each part of those branches costs a copy of the sheet, but with a few parts for each core, none
// is left idle for long.
const drawing_parts = 12

pub fn text(grown: Garden, style: Style) -> Text {
  var sheet = Sheet { canvas: Canvas(style.columns, style.rows) }, outer = List<Branch>()
  for bed, plant in grown.plants {
    bed_width = F64(style.columns * canvas.dots_per_column) / F64(grown.plants.size)
    pen = measuring.first_pen(grown.heap, plant, F64(bed) * bed_width, bed_width, style.rows)
    match plant.species {
      :built_in(built_in) => {
        shortest = if is_large(plant) { pen.step.y / outer_branch_shortening } else { 0.0 }
        trunk = Branch(built_in, plant.root, pen)
        trace(grown.heap, trunk, shortest, edit sheet, branch => outer.push(branch))
      }
      :own(own) => {
        var drawing = Drawing { sheet }
        trace_all(grown.heap, plant, pen, Turn(own.degrees), edit drawing)
        sheet = drawing.sheet
      }
    }
  }

  if not outer.is_empty() {
    for shortest in [rough_pen_dots, 0.0] {
      sheet = with_branches(sheet, grown.heap, outer, shortest)
    }
  }

  "{sheet.canvas.text(style.in_color)}{"▔".repeat(style.columns)}\n"
}

// In a narrower bed, a plant is little more than a dot, however much it has grown.
const least_bed_columns = 4

// Says what to try, if the picture has too few columns for that many plants.
pub fn narrow_beds_advice(plants: Size, columns: Span) -> Text? {
  needed = least_bed_columns * plants
  if columns >= needed { return none }
  if needed <= canvas.max_span { return "try --width {needed}" }
  "try {canvas.max_span / least_bed_columns} plants or fewer"
}

// Draws the branches on all cores, each of which has its own copies of the sheet.
fn with_branches(sheet: Sheet, store: Heap, branches: [Branch], shortest: F64) -> Sheet {
  parallel.fold(
    branches.size,
    drawing_parts,
    sheet,
    (edit drawn, k) => if not drawn.can_skip(branches[k]) {
      trace(store, branches[k], shortest, edit drawn, _ => {})
    },
    (edit drawn, take other) => drawn.canvas.overlay(other.canvas),
  )
}

// A canvas that plants are traced onto.
type Sheet { canvas: Canvas }

Sheet is Surface {
  fn mark(edit self, mark: Mark, from: Pen) {
    match mark {
      :stem =>
        @canvas.line(from.at, from.ahead(), if from.reaches(wood_dots) { :wood } else { :shoot })
      :bud => @canvas.dot(from.at, :leaf)
      :blossom => {
        @canvas.line(from.at, from.ahead(), :shoot)
        if from.reaches(blossom_dots) { @canvas.dot(from.ahead(), :blossom) }
      }
    }
  }
}

Sheet is Skipping {
  // A pen never gets longer, so one of under a dot draws neither wood nor blossoms.
  fn can_skip(self, branch: Branch) -> Bool {
    if branch.pen.reaches(1.0) { return false }
    Bounds { left, right, bottom, top } = branch.bounds()
    @canvas.is_covered(Point { x: left, y: bottom }, Point { x: right, y: top }, :shoot)
  }
}

// A sheet that remembers its latest long lines. A rule such as `A=AF` never moves or shortens the
// pen between one stem and the next, so it would draw the same line millions of times.
type Drawing { sheet: Sheet, lines: Recent<(Mark, PenBits)> = Recent.new() }

const long_line_dots = 16.0  // A shorter line is about as quick to draw as to look up.

Drawing is Surface {
  fn mark(edit self, mark: Mark, from: Pen) {
    is_long_line = mark != :bud and from.reaches(long_line_dots)
    if not is_long_line or @lines.add((mark, from.bits())) { @sheet.mark(mark, from) }
  }
}
