// A picture made of braille characters, each of which has two columns of four dots.

pub const dots_per_column = 2
pub const dots_per_row = 4
pub const max_span = 1000

// A number of characters, across or down.
pub type Span = Int where 1 <= it <= max_span

// A character has only one color, so where inks meet, the later one in this table shows.
pub table Ink | color_code: Int {
  leaf        | 92
  shoot       | 32
  wood        | 33
  blossom     | 95
}

// A position in dots, from the middle of the bottom left dot.
pub data Point { x: F64, y: F64 }

type Glyph { dots: u8 = 0, ink: Ink = :leaf }

pub type Canvas { pub readonly columns: Span, pub readonly rows: Span, glyphs: List<Glyph> }

// The bit for each of a character's dots, by row from the bottom and then by column.
const dot_bits: [[u8; 2]; 4] = [[0x40, 0x80], [0x04, 0x20], [0x02, 0x10], [0x01, 0x08]]
const blank_braille: u32 = 0x2800

pub fn Canvas.new(columns: Span, rows: Span) -> Canvas {
  Canvas { columns, rows, glyphs: List.filled(columns * rows, Glyph {}) }
}

fn Canvas.nearest_dot(self, point: Point) -> (Int, Int) {
  x = (point.x + 0.5).to_int_clamped(0, @columns * dots_per_column - 1)
  y = (point.y + 0.5).to_int_clamped(0, @rows * dots_per_row - 1)
  (x, y)
}

// Whether marking any points between these corners, in this ink, would change nothing.
pub fn Canvas.is_covered(self, low: Point, high: Point, ink: Ink) -> Bool {
  (left, bottom) = @nearest_dot(low)
  (right, top) = @nearest_dot(high)
  for y in bottom..=top {
    for x in left..=right {
      glyph = @glyphs[y / dots_per_row * @columns + x / dots_per_column]
      is_marked = (glyph.dots & dot_bits[y % dots_per_row][x % dots_per_column]) != 0
      if not is_marked or Int(glyph.ink) < Int(ink) { return false }
    }
  }

  true
}

// Marks the dot that's nearest to the point.
pub fn Canvas.dot(edit self, point: Point, ink: Ink) {
  (x, y) = @nearest_dot(point)
  edit glyph = @glyphs[y / dots_per_row * @columns + x / dots_per_column]
  glyph.dots |= dot_bits[y % dots_per_row][x % dots_per_column]
  if Int(ink) > Int(glyph.ink) { glyph.ink = ink }
}

pub fn Canvas.line(edit self, from: Point, to: Point, ink: Ink) {
  (across, up) = (to.x - from.x, to.y - from.y)
  steps = max(across.abs(), up.abs()).ceil().to_int() else panic("a line has a finite length")
  for step in 0..steps {
    part = F64(step) / F64(steps)
    @dot(Point { x: from.x + across * part, y: from.y + up * part }, ink)
  }

  @dot(to, ink)
}

// Adds all that's on another canvas of the same size.
pub fn Canvas.overlay(edit self, other: Canvas) {
  require other.glyphs.size == @glyphs.size

  for at, edit glyph in @glyphs {
    glyph.dots |= other.glyphs[at].dots
    if Int(other.glyphs[at].ink) > Int(glyph.ink) { glyph.ink = other.glyphs[at].ink }
  }
}

// Returns a line for each row, leaving out the empty sky and any spaces at the end of a line.
pub fn Canvas.text(self, in_color: Bool) -> Text {
  var out = ""
  for row in reverse 0..@rows {
    glyphs = @glyphs[row * @columns..(row + 1) * @columns]
    if glyphs.find_last_where(glyph => glyph.dots != 0) is some(last) {
      write_row(glyphs[..last + 1], in_color, edit out)
    } else if not out.is_empty() {
      out.push('\n')
    }
  }

  out
}

fn write_row(glyphs: [Glyph], in_color: Bool, edit out: Text) {
  var current: Ink? = none
  for glyph in glyphs {
    if in_color and glyph.dots != 0 and current != glyph.ink {
      out.add("\u{1b}[{glyph.ink.color_code}m")
      current = glyph.ink
    }

    out.push_char(glyph.char())
  }

  out.add(if in_color { "\u{1b}[0m\n" } else { "\n" })
}

fn Glyph.char(self) -> Char {
  if @dots == 0 { return ' ' }
  if @ink == :blossom { return '✿' }
  Char.of(blank_braille + @dots) else panic("every pattern of eight dots is a character")
}

test "lines are drawn in dots, from the bottom left" {
  var canvas = Canvas(4, 3)
  canvas.line(Point { x: 0.0, y: 0.0 }, Point { x: 0.0, y: 7.0 }, :wood)
  canvas.line(Point { x: 2.0, y: 0.0 }, Point { x: 5.0, y: 3.0 }, :shoot)
  expect canvas.text(false) == "⡇\n⡇⡠⠊\n"
}

test "a blossom covers a leaf, and each line puts the color back" {
  var canvas = Canvas(3, 1)
  canvas.dot(Point { x: 0.0, y: 0.0 }, :wood)
  canvas.dot(Point { x: 4.0, y: 0.0 }, :blossom)
  canvas.dot(Point { x: 5.0, y: 0.0 }, :leaf)
  expect canvas.text(true) == "\u{1b}[33m⡀ \u{1b}[95m✿\u{1b}[0m\n"
}

test "a place is covered once all of its dots are marked, in as strong an ink" {
  var canvas = Canvas(2, 1)
  canvas.line(Point { x: 0.0, y: 0.0 }, Point { x: 0.0, y: 3.0 }, :shoot)
  (low, high) = (Point { x: -9.0, y: 0.0 }, Point { x: 0.4, y: 3.0 })
  expect canvas.is_covered(low, high, :shoot) and canvas.is_covered(low, high, :leaf)
  expect not canvas.is_covered(low, high, :wood)
  expect not canvas.is_covered(low, Point { x: 0.6, y: 3.0 }, :shoot)
}
