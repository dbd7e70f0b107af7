// Reads a file of species of one's own. README.md gives the format.
import unicode
import ./built_in_species { BuiltInSpecies }
import ./symbols

// A species as the file gives it. Its lists are well formed, and each bud that it uses has a rule.
pub data Definition {
  name: Text,
  degrees: F64,
  rules: List<Rule> = [],
  grafts: List<Text> = [],  // Each is one symbol, or one list in brackets.
}

pub data Rule { bud: u8, list: Text }

pub data NoSpecies {}

// Lines are counted from 1.
pub data WrongLine { line: Int, problem: Problem }

pub type Problem =
  | unknown_line
  | before_species
  | bad_species
  | bad_name
  | built_in_name
  | repeated_name
  | bad_angle
  | bad_bud
  | bad_graft
  | unknown_symbol
  | unmatched_bracket
  | empty_list
  | no_rule(u8)

pub fn Problem.message(self) -> Text {
  match self {
    :unknown_line => "expected `species NAME ANGLE`, `X=LIST` or `graft ITEM`"
    :before_species => "a rule or a graft has to come after `species NAME ANGLE`"
    :bad_species => "expected `species NAME ANGLE`"
    :bad_name => "a name may only have the letters a to z"
    :built_in_name => "a built-in species has that name"
    :repeated_name => "an earlier species has that name"
    :bad_angle => "an angle is 0 to 180 degrees, in digits, with any fraction after a point"
    :bad_bud => "a rule is for a bud, which is one capital letter other than F"
    :bad_graft => "a graft is one symbol, or one list in brackets"
    :unknown_symbol => "the only symbols are capital letters, +, -, * and the digits 1 to 9"
    :unmatched_bracket => "the brackets don't match"
    :empty_list => "a list can't be empty"
    :no_rule(bud) => "the bud {Char(bud)} has no rule in this species"
  }
}

// Returns the file's species in order. Fails with the first line that's wrong in itself, or if
// there's none, with the first that uses a bud with no rule.
pub fn parse(file: [u8]) -> List<Definition> {
  claim if succeeds { result.size > 0 }

  var parser = Parser {}
  for index, spaced in file.utf8_lossy().lines() {
    line = unicode.trim(without_byte_order_marks(spaced))
    if line.is_empty() or line.starts_with("#") { continue }
    parser.add_line(line, index + 1) catch problem { fail WrongLine { line: index + 1, problem } }
  }

  if parser.definitions.is_empty() { fail NoSpecies {} }
  for bud, line in parser.first_uses {
    if not parser.ruled.has(bud) { fail WrongLine { line, problem: :no_rule(bud.letter) } }
  }

  parser.definitions
}

// Files that were joined may have brought one each.
fn without_byte_order_marks(line: Str) -> Str {
  var rest = line
  while rest.strip_prefix("\u{feff}") is some(after) { rest = after }
  rest
}

type Parser {
  definitions: List<Definition> = [],
  names: Set<Text> = Set(),
  first_uses: Map<Bud, Int> = Map(),  // Each bud's first line, in the order of those lines.
  ruled: Set<Bud> = Set(),
}

// Each species has its own buds.
type Bud { species: Size, letter: u8 }

fn Parser.add_line(edit self, line: Str, number: Int) {
  match line.words().list() {
    ["species", name, angle] => {
      check_name(name)
      if not @names.add(name) { fail Problem.repeated_name }
      @definitions.push(Definition { name, degrees: parse_angle(angle) })
      @note_uses(symbols.seed, number)
    }
    ["species", ..] => fail Problem.bad_species
    ["graft", item] => {
      edit current = @definitions.last() else fail Problem.before_species
      check_item(item)
      current.grafts.push(item)
      @note_uses(item, number)
    }
    ["graft", ..] => fail Problem.bad_graft
    else => {
      (head, some(list)) = line.cut('=') else fail Problem.unknown_line
      edit current = @definitions.last() else fail Problem.before_species
      if head.size != 1 or not symbols.is_bud(head[0]) { fail Problem.bad_bud }
      check_list(list)
      current.rules.push(Rule { bud: head[0], list })
      @ruled.add(@bud(head[0]))
      @note_uses(list, number)
    }
  }
}

// Returns that bud of the latest species.
fn Parser.bud(self, letter: u8) -> Bud { Bud { species: @definitions.size - 1, letter } }

fn Parser.note_uses(edit self, list: Str, line: Int) {
  for letter in list.bytes {
    if symbols.is_bud(letter) and not @first_uses.has(@bud(letter)) {
      @first_uses[@bud(letter)] = line
    }
  }
}

fn check_name(name: Str) {
  if not name.bytes.all(letter => letter is 'a'..='z') { fail Problem.bad_name }
  if BuiltInSpecies.from_name(name) is not none { fail Problem.built_in_name }
}

fn parse_angle(text: Str) -> F64 {
  (whole, after_point) = text.cut('.')
  fraction = after_point else "0"
  if not is_digits(whole) or not is_digits(fraction) { fail Problem.bad_angle }

  // The digits are compared, since a float would round a little over 180 down to it.
  if whole.to_int() is some(degrees)
      and (degrees < 180 or (degrees == 180 and fraction.bytes.all(digit => digit == '0'))) {
    return text.to_float() else panic("digits with a point are a number")
  }

  fail Problem.bad_angle
}

fn is_digits(text: Str) -> Bool {
  not text.is_empty() and text.bytes.all(byte => byte.is_digit())
}

fn check_item(item: Str) {
  check_list(item)
  if item.size == 1 { return }

  // What's inside has to be a list too, which rules out two lists side by side.
  list = item.strip_prefix("[")?.strip_suffix("]") else fail Problem.bad_graft
  check_list(list) catch _ { fail Problem.bad_graft }
}

fn check_list(list: Str) {
  var depth = 0
  for byte in list.bytes {
    match byte {
      '[' => depth += 1
      ']' => depth -= 1
      else => if symbols.symbol_of(byte) is none { fail Problem.unknown_symbol }
    }

    if depth < 0 { fail Problem.unmatched_bracket }
  }

  if depth > 0 { fail Problem.unmatched_bracket }
  if list.is_empty() or list.contains("[]") { fail Problem.empty_list }
}
