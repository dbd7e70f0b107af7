// Reserves a garden's words ahead, from a forecast of its size. It's only for speed: a heap that
// runs short doubles by itself, but has to copy its words.
import ./built_in_species { BuiltInSpecies }
import ./garden { Plant }
import ./heap { Heap }
import ./shoots

pub type Forecast { rates: List<Rate> }  // One for each bed.

// Each season multiplies a plant's buds by a shoot's average, and its words too, but for a fixed
// lag.
type Rate { buds: F64, lag: F64 }

// Returns none if any plant is from a rules file, since that may slow down or stop at any time.
pub fn Forecast.of(plants: [Plant]) -> Forecast? {
  var rates = List<Rate>()
  for plant in plants {
    :built_in(built_in) = plant.species else return none
    rates.push(Rate(built_in))
  }

  Forecast { rates }
}

fn Rate.new(built_in: BuiltInSpecies) -> Rate {
  choices = shoots.rules(built_in).shoots
  buds = F64(choices.sum(shoot => shoot.buds)) / F64(choices.size)
  shoot_words = F64(choices.sum(shoot => shoot.cutting.census.words())) / F64(choices.size)
  Rate { buds, lag: shoot_words / (buds - 1.0) - 1.0 }
}

// Returns about how many words a plant of this many will have, after that many more seasons.
fn Rate.words_after(self, words: Int, seasons: Size) -> F64 {
  (F64(words) + @lag) * @buds.powi(seasons) - @lag
}

// In a smaller garden, a few random picks could put a forecast far out.
const least_words_to_forecast = 1 << 14

// Reserves the words that its plants are likely to have after that many more seasons, and a quarter
// more.
pub fn Forecast.reserve_ahead(self, edit store: Heap, plants: [Plant], seasons: Size) {
  if store.used() < least_words_to_forecast { return }

  var words = 0.0
  for bed, rate in @rates {
    words += rate.words_after(plants[bed].census.words(), seasons)
  }

  // Growth stops at the capacity, however many seasons are left.
  likely = words.to_int_clamped(0, store.capacity)

  // A young plant's forecast is low if it's often grafted. So reserve again as soon as half of the
  // margin is gone, while there's still little to copy.
  if min(likely + likely / 8, store.capacity) > store.reserved() {
    store.reserve(min(likely + likely / 4, store.capacity))
  }
}
