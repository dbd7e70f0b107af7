// A rules file's species, with its lists packed for growing.
import ./cutting { Cutting }
import ./pins { Label, Pin }
import ./rules_file { Definition }
import ./sites { are_cells_of, find_sites }
import ./symbols
import ./word

pub type OwnSpecies {
  pub readonly name: Text,
  pub readonly degrees: F64,
  pub readonly rules: List<List<Sprig?>>,  // The choices for each letter, from A.
  pub readonly has_choices: Bool,          // Whether any bud has several rules.
  pub readonly grafts: List<Graft>,
}

pub type Graft = symbol(u8) | twig(Sprig?)

pub fn OwnSpecies.new(definition: Definition) -> OwnSpecies {
  var rules = List.filled(26, List<Sprig?>())
  for rule in definition.rules { rules[rule.bud - 'A'].push(Sprig.of(rule.list)) }

  grafts: List<Graft> = if definition.grafts.is_empty() {
    symbols.twigs.map(twig => Graft.twig(Sprig.of(twig)))
  } else {
    definition.grafts.map(item => Graft.of(item))
  }

  has_choices = rules.any(choices => choices.size > 1)
  OwnSpecies { name: definition.name, degrees: definition.degrees, rules, has_choices, grafts }
}

fn Graft.of(item: Str) -> Graft {
  if item.size == 1 { :symbol(item[0]) } else { :twig(Sprig.of(item[1..item.size - 1])) }
}

// Whether one of its rules or grafts may take more than this many words. A graft's own cell and its
// stem's move take up to four.
pub spec fn OwnSpecies.may_need_over(self, room: Int) -> Bool {
  (any choices in @rules {
    any rule in choices { is_over(rule, room) }
  })
    or any graft in @grafts {
      match graft {
        :symbol(_) => room < 4
        :twig(twig) => is_over(twig, room - 4)
      }
    }
}

spec fn is_over(list: Sprig?, room: Int) -> Bool {
  sprig = list else return true
  sprig.cutting.words.used() > room
}

// The label of each bud in a sprig.
pub const bud_label: Label = 0

// A rule's or a twig's list, with its stems and buds in the order that they're read.
pub type Sprig { pub readonly cutting: Cutting, pub readonly sites: List<Pin> }
  claim are_cells_of(@sites, @cutting.words)

// Returns none for a list that's too large for any heap.
fn Sprig.of(text: Str) -> Sprig? {
  if text.size - text.count("]") > word.address_count { return none }

  packed = Cutting(text)
  Sprig { cutting: packed, sites: find_sites(packed.words, packed.root, _ => bud_label) }
}
