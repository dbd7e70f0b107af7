import runtime
import sim
import tasks
import ./garden { Kind }
import ./own { OwnSpecies }
import ./rules_file { Definition }
import ./species { Species }

pub type BuiltIns = List<Species> where it.size > 0

pub fn own_kind(definition: Definition) -> Kind { :own(Frozen.of(OwnSpecies(definition))) }

// Returns a built-in species as a rules file would give it, but with its own name.
pub fn definition_of(kind: Species) -> Definition {
  file = "species twin {kind.degrees}\n{kind.rules.replace(" ", "\n")}"
  definitions = rules_file.parse(file) catch _ { panic("the built-in rules are right") }
  Definition { ..definitions[0], name: kind.name }
}

// Runs `action`, and returns its panic's message if it panics.
pub fn panic_of(action: concurrent fn()) -> Text? {
  sim.allow_panics(1)
  tasks.isolated(action) catch _ { return runtime.last_stop()?.message }
  none
}
