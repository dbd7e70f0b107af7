// Follows a plant's lists with a pen. In a built-in plant it skips any branch that can't change the
// result, which in a large one is nearly all of them. No spread is known for a rules file's
// species, so its plants are read in full.
import ./built_in_species { BuiltInSpecies }
import ./garden { Plant }
import ./heap { Cell, Heap }
import ./pen { Pen, PenBits, Surface, Turn }
import ./recent { Recent }
import ./spread { Heading }
import ./symbols

// A plant with this many cells is worth a rough pass first, and other cores.
const large_plant_cells = 50_000

pub fn is_large(plant: Plant) -> Bool { plant.census.cells() >= large_plant_cells }

// A list, and the pen that it starts with.
pub data Branch { species: BuiltInSpecies, first: Cell, pen: Pen, heading: Heading }

pub fn Branch.new(built_in: BuiltInSpecies, root: Cell, pen: Pen) -> Branch {
  Branch { species: built_in, first: root, pen, heading: 0 }
}

pub data Bounds { left: F64 = 0.0, right: F64 = 0.0, bottom: F64 = 0.0, top: F64 = 0.0 }

// This is far more than rounding can move a pen, in a hundred branches on the largest canvas.
const rounding_margin = 0.000_001

// Returns bounds that the branch keeps within, without reading it.
pub inline fn Branch.bounds(self) -> Bounds {
  // A pen with no length, as in a bed that's too narrow, never moves at all.
  length = (@pen.step.x * @pen.step.x + @pen.step.y * @pen.step.y).sqrt()
  margin = if length == 0.0 { 0.0 } else { rounding_margin }
  far = spread.by_heading(@species)[@heading]
  Bounds {
    left: @pen.at.x - length * far.left - margin,
    right: @pen.at.x + length * far.right + margin,
    bottom: @pen.at.y - length * far.down - margin,
    top: @pen.at.y + length * far.up + margin,
  }
}

// A surface for the built-in species, whose branches have a known spread.
pub trait Skipping {
  // Whether tracing the branch is sure to change nothing.
  can_skip(self, branch: Branch) -> Bool
}

const turns = BuiltInSpecies.all.map(built_in => Turn(F64(built_in.degrees)))

// Follows a list's instructions, and marks each thing that there is to draw. An inner list whose
// pen is shorter than `shortest` is passed to `put_off` instead.
pub fn trace<S: Surface + Skipping>(
  store: Heap,
  branch: Branch,
  shortest: F64,
  edit surface: S,
  put_off: fn(Branch),
) {
  (turn, degrees) = (turns[Int(branch.species)], branch.species.degrees)
  var pen = branch.pen, heading = branch.heading, rest: Cell? = branch.first
  while rest is some(cell) {
    match store.item(cell) {
      :list(first) => {
        inner = Branch { species: branch.species, first, pen, heading }
        if not pen.reaches(shortest) {
          put_off(inner)
        } else if not surface.can_skip(inner) {
          trace(store, inner, shortest, edit surface, put_off)
        }
      }
      :atom(atom) => {
        symbol = symbols.symbol(atom)
        pen.follow(symbol, turn, edit surface)
        if symbol is :left { heading = spread.turned(heading, degrees) }
        if symbol is :right { heading = spread.turned(heading, -degrees) }
      }
    }

    rest = store.next(cell)
  }
}

// Follows every instruction of a plant, however deep. The order of the marks doesn't matter, so
// each inner list waits until the list that holds it is done.
pub fn trace_all<S: Surface>(store: Heap, plant: Plant, start: Pen, turn: Turn, edit surface: S) {
  var waiting: List<(Cell, Pen)> = [(plant.root, start)], twigs = Recent.new<(Cell, PenBits)>()
  while waiting.pop() is some((first, from)) {
    var pen = from, rest: Cell? = first
    while rest is some(cell) {
      match store.item(cell) {
        :list(inner) => {
          // One stem may have millions of grafts of a large shared twig, which all make the same
          // marks. A graft's cell is linked unless it ends its list, so a packed cell, as nearly
          // all are, isn't worth looking up.
          may_repeat = plant.shares_twigs and store.tag(cell) == :linked
          if not may_repeat or twigs.add((inner, pen.bits())) { waiting.push((inner, pen)) }
        }
        :atom(atom) => pen.follow(symbols.symbol(atom), turn, edit surface)
      }

      rest = store.next(cell)
    }
  }
}
