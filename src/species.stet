// The species that can be sown, which are the built-in ones and those of a rules file.
import ./built_in_species { BuiltInSpecies }
import ./own_species { OwnSpecies }

// The beds that have the same species from a rules file share its rules.
pub type Species = built_in(BuiltInSpecies) | own(Frozen<OwnSpecies>)

pub fn Species.name(self) -> Str {
  match self {
    :built_in(built_in) => built_in.name
    :own(own) => own.name
  }
}

// Whether one of its openings or grafts may take more than this many words.
pub spec fn Species.may_need_over(self, room: Int) -> Bool {
  match self {
    :built_in(_) => room < 28
    :own(own) => own.may_need_over(room)
  }
}

// The species to sow in each bed, from left to right.
pub type Beds = List<Species> where it.size > 0

pub fn built_in_beds(built_ins: [BuiltInSpecies]) -> Beds {
  built_ins.map(built_in => Species.built_in(built_in))
}
