// Measures a plant, to find the pen that makes it fit its bed. Its lengths are in full stems, which
// are those that nothing has shortened.
import ./canvas { Point, Span }
import ./garden { Plant }
import ./heap { Heap }
import ./pen { Mark, Pen, Surface, Turn }
import ./tracing { Bounds, Branch, Skipping, is_large, trace, trace_all }

// Returns the pen that makes the plant fit its bed.
pub fn first_pen(store: Heap, plant: Plant, bed_left: F64, bed_width: F64, rows: Span) -> Pen {
  extent = measure(store, plant)
  room_across = max(bed_width - 3.0, 0.0)  // This leaves a gap between neighbors.
  room_up = F64(rows * canvas.dots_per_row - 1)
  scale = extent.scale_for(room_across, room_up, () => longest_line(store, plant))

  bed_middle = bed_left + (bed_width - 1.0) / 2.0
  x = bed_middle - scale * (extent.bounds.left + extent.bounds.right) / 2.0
  Pen { at: Point { x, y: -scale * extent.bounds.bottom }, step: Point { x: 0.0, y: scale } }
}

// How far a plant reaches from its root.
type Extent { bounds: Bounds = Bounds {}, has_full_stem: Bool = false }

// A pen that scaled up a shorter length could be too long for a float.
const shortest_scaled = 1e-300

// Returns the largest scale at which the plant fits that room, and at which its longest line would
// fit either way up. The line gives a size to a plant that's flat or thin, or only a seed.
fn Extent.scale_for(self, room_across: F64, room_up: F64, find_longest: fn() -> F64) -> F64 {
  width = max(@bounds.right - @bounds.left, shortest_scaled)
  height = max(@bounds.top - @bounds.bottom, shortest_scaled)
  plant_scale = min(room_across / width, room_up / height)

  // No line is longer than a full stem. So it only takes another walk to find the longest if the
  // plant has no such stem, and one wouldn't fit at the plant's scale.
  room = min(room_across, room_up)
  longest = if @has_full_stem or plant_scale <= room { 1.0 } else { find_longest() }
  min(plant_scale, room / longest)
}

const unit_pen = Pen { at: Point { x: 0.0, y: 0.0 }, step: Point { x: 0.0, y: 1.0 } }

// A large plant's first pass leaves out each branch whose pen is shorter than this. It finds nearly
// the whole extent, so that the exact pass can skip far more.
const rough_pen_length = 0.1

fn measure(store: Heap, plant: Plant) -> Extent {
  var extent = Extent {}
  match plant.species {
    :built_in(built_in) => {
      trunk = Branch(built_in, plant.root, unit_pen)
      if is_large(plant) {
        trace(store, trunk, rough_pen_length, edit extent, _ => {})
      }

      trace(store, trunk, 0.0, edit extent, _ => {})
    }
    :own(own) => trace_all(store, plant, unit_pen, Turn(own.degrees), edit extent)
  }

  extent
}

Extent is Surface {
  fn mark(edit self, mark: Mark, from: Pen) {
    if mark == :bud { return }

    // A pen that has been shortened at all is 0.9 long at most.
    @has_full_stem = @has_full_stem or from.reaches(0.95)
    tip = from.ahead()
    @bounds = Bounds {
      left: min(@bounds.left, tip.x),
      right: max(@bounds.right, tip.x),
      bottom: min(@bounds.bottom, tip.y),
      top: max(@bounds.top, tip.y),
    }
  }
}

Extent is Skipping {
  fn can_skip(self, branch: Branch) -> Bool {
    Bounds { left, right, bottom, top } = branch.bounds()
    @bounds.left <= left
      and right <= @bounds.right
      and @bounds.bottom <= bottom
      and top <= @bounds.top
  }
}

// Returns the length of the plant's longest stem or stalk. A turn would round the pen's length, so
// this makes none, and every line goes straight up.
fn longest_line(store: Heap, plant: Plant) -> F64 {
  var ruler = Ruler { longest: shortest_scaled }
  trace_all(store, plant, unit_pen, Turn(0.0), edit ruler)
  ruler.longest
}

type Ruler { longest: F64 }

Ruler is Surface {
  fn mark(edit self, mark: Mark, from: Pen) {
    if mark != :bud { @longest = max(@longest, from.step.y) }
  }
}
