// A garden that has been grown: its heap, its plants and why growth ended.
import ./census { Census, Meetings }
import ./heap { Cell, Heap }
import ./species { Species }

pub data Plant {
  species: Species,
  root: Cell,
  census: Census = Census {},  // This is kept up as it grows, so the report needn't walk it.
  untouched_from: Size = 0,    // Its shoots from this address on are from its latest season.
  shares_twigs: Bool = false,
}

pub type Ending =
  | grown
  | full_while_sowing
  | full_in_season(Int)  // Seasons are counted from 1.

pub data Garden { heap: Heap, plants: List<Plant>, ending: Ending }

pub spec fn Garden.has_its_plants(self) -> Bool {
  every plant in @plants { @heap.has(plant.root) }
}

// Whether the plants' counts cover just the words that are in use.
pub spec fn Garden.is_counted(self) -> Bool {
  @plants.sum(plant => plant.census.words()) == @heap.used()
}

// Walks every cell of every plant, and returns what it counted. If that isn't what a plant counted
// as it grew, one of them has a bug, and this panics.
pub fn Garden.walk(self) -> Census {
  claim if @is_counted() {
    result.cells() + result.forwarders() + result.links() == @heap.used()
  }

  var total = Census {}, met = Meetings()
  for bed, plant in @plants {
    invariant total.words() == @plants[..bed].sum(done => done.census.words())

    var walked = Census {}
    if plant.shares_twigs {
      walked.add_sharing_list(@heap, plant.root, edit met)
    } else {
      walked.add_list(@heap, plant.root)
    }

    if walked != plant.census { panic("each plant's walk agrees with its counts") }
    total.add(walked)
  }

  total
}
