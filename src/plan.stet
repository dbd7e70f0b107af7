// What to grow, and how.
import ./heap { Capacity }
import ./species { Beds }

pub type Percent = F64 where 0.0 <= it <= 100.0, "must be 0 to 100"

pub data Plan {
  beds: Beds,
  seasons: Size,
  words: Capacity,
  grafts: Percent = 0.0,  // Each stem's chance of a graft, in each season.
  seed: Int = 1,
  shares_twigs: Bool = false,  // Whether a plant's grafts of a twig hold one copy of it.
}

// How the work is shared among cores, which never changes the garden.
pub data Pace {
  crown_cells: Size = 6000,    // A plant is divided into limbs once it has this many cells.
  limb_words: Size = 1 << 16,  // It gets a limb for about this much of its share of the heap,
  least_limbs: Size = 16,      // or else this many, if it has enough sites.
  wave_buds: Size = 1 << 19,   // About how many buds are opened in one go.
}
