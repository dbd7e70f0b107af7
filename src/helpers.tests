import runtime
import sim
import tasks
import ./built_in_species { BuiltInSpecies }
import ./own_species { OwnSpecies }
import ./rules_file { Definition }
import ./species { Beds, Species }
import ./symbols

pub type BuiltIns = List<BuiltInSpecies> where it.size > 0
pub type SeasonsUpTo9 = Int where 0 <= it <= 9

pub fn species_of(definition: Definition) -> Species { :own(Frozen.of(OwnSpecies(definition))) }

// Returns a species that has these lines in a rules file.
pub fn ivy_with(lines: Str, degrees: F64 = 30.0) -> Species {
  species_of(ivy_definition(lines, degrees))
}

pub fn ivy_definition(lines: Str, degrees: F64 = 30.0) -> Definition {
  rules_file.parse("species ivy {degrees}\n{lines}")[0]
}

// Returns a built-in species as a rules file would give it, but with its own name.
pub fn definition_of(built_in: BuiltInSpecies) -> Definition {
  file = "species twin {built_in.degrees}\n{built_in.rules.replace(" ", "\n")}"
  definitions = rules_file.parse(file) catch _ { panic("the built-in rules are right") }
  Definition { ..definitions[0], name: built_in.name }
}

// Generated values from which a species of any shape is written. Few buds make its rules meet.
pub data Sketch { degrees: Angle, rules: List<Strokes>, grafts: List<Strokes> }

type Angle = F64 where 0.0 <= it <= 180.0
type Strokes = List<Stroke>

table Stroke | letter: Char {
  stem       | 'F'
  a          | 'A'
  open       | '['
  close      | ']'
  b          | 'B'
  z          | 'Z'
  left       | '+'
  right      | '-'
  shorten    | '6'
  blossom    | '*'
}

// Mends the brackets that don't match, and puts a stem in any list that would be empty.
fn list_of(strokes: [Stroke]) -> Text {
  var list = "", depth = 0
  for stroke in strokes {
    if stroke == :close and depth == 0 { continue }
    if stroke == :open { depth += 1 } else if stroke == :close { depth -= 1 }
    list.push_char(stroke.letter)
  }

  if list.is_empty() { "F" } else { (list + "]".repeat(depth)).replace("[]", "[F]") }
}

pub fn Sketch.definition(self) -> Definition {
  var file = "species ivy {@degrees.to_fixed(3)}\n"
  for number in 0..max(@rules.size, 3) {
    list = if @rules.get(number) is some(strokes) { list_of(strokes) } else { "F[+A]B" }
    file.add("{["A", "B", "Z"][number % 3]}={list}\n")
  }

  for strokes in @grafts {
    list = list_of(strokes)
    file.add(if list.size == 1 { "graft {list}\n" } else { "graft [{list}]\n" })
  }

  definitions = rules_file.parse(file) catch _ { panic("a sketch's file is right") }
  definitions[0]
}

// Each rule keeps only its first bud, and has stems for the rest. So the plant may grow for many
// seasons before it fills a heap, or else stop.
pub fn Sketch.slow_definition(self) -> Definition {
  var slow = @definition()
  for edit rule in slow.rules {
    first = rule.list.bytes.find_where(byte => symbols.is_bud(byte)) else continue
    rest = rule.list[first + 1..].replace("A", "F").replace("B", "F").replace("Z", "F")
    rule.list = "{rule.list[..first + 1]}{rest}"
  }

  slow
}

pub type Sown = built_in(BuiltInSpecies) | own(Sketch)
pub type MixedBeds = List<Sown> where it.size > 0

pub fn Sown.definition(self) -> Definition {
  match self {
    :built_in(built_in) => definition_of(built_in)
    :own(sketch) => sketch.definition()
  }
}

pub fn beds_of(row: [Sown]) -> Beds {
  row.map(sown => match sown {
    :built_in(built_in) => Species.built_in(built_in)
    :own(sketch) => species_of(sketch.definition())
  })
}

// Runs `action`, and returns its panic's message if it panics.
pub fn panic_of(action: concurrent fn()) -> Text? {
  sim.allow_panics(1)
  tasks.isolated(action) catch _ { return runtime.last_stop()?.message }
  none
}

// Expects the hits to be within five standard deviations of what that chance gives on average.
pub fn expect_share(hits: Int, tries: F64, chance: F64) {
  mean = tries * chance
  expect (F64(hits) - mean).abs() <= 5.0 * (mean * (1.0 - chance)).sqrt()
}
