// Picks rare grafts without trying each stem. A stem has one try in each season, and every try has
// the same chance, whatever came before it. So it's enough to draw how many miss before the next
// hit.
import random { Rng }

// A run has fewer tries than this: 2^56 seasons, of at most 2^29 stems each.
const endless = i128(1 << 43) * (1 << 43)

type Tries = i128 where it >= 0

pub type Countdown { chance: F64, misses: Tries }

pub fn Countdown.new(chance: F64, edit picks: Rng) -> Countdown {
  Countdown { chance, misses: draw_misses(chance, edit picks) }
}

// Tries the stems from `first` up to `end`, and stops at the first hit.
pub fn Countdown.next_hit(edit self, first: Size, end: Size, edit picks: Rng) -> Size? {
  require first <= end

  claim match result {
    some(hit) => hit == first + old @misses and hit < end
    none => @misses == old @misses - (end - first)
  }

  if @misses >= end - first {
    @misses -= end - first
    return none
  }

  hit = first + Int(@misses)
  @misses = draw_misses(@chance, edit picks)
  hit
}

// Passes over the seasons in which all of this many stems would miss, and returns how many there
// were, or none if that's more than a run can have.
pub fn Countdown.skip_seasons(edit self, stems: Size) -> Size? {
  require stems > 0

  claim if result is some(seasons) { seasons * stems + @misses == old @misses and @misses < stems }

  seasons = @misses / stems
  @misses %= stems
  Size.of(seasons)
}

// The count's binary digits are independent, so each has a draw of its own. One float's logarithm
// would leave the low digits of a large count at zero, and those are what pick the stem.
fn draw_misses(chance: F64, edit picks: Rng) -> Tries {
  // `hit` is the chance of any hit in `place` tries. A chance of none would round to 1.
  var misses: Tries = 0, place: Tries = 1, hit = chance
  while hit < 1.0 and place < endless {
    // A 1 here means `place` more misses, so it's `1 - hit` times as likely as a 0. The
    // draw is multiplied in, since a branch on it would often be mispredicted.
    misses += place * Int(picks.chance((1.0 - hit) / (2.0 - hit)))
    hit += hit * (1.0 - hit)
    place *= 2
  }

  if picks.chance(hit) { misses } else { endless }
}
