import ./helpers { panic_of }

test "a rule with more outcomes than a byte can number is refused" {
  // Four buds with two choices each, and three stems, have 16 * 27 outcomes.
  expect panic_of(() => { _ = Shoot("[+2A][-2A]2AAF+F+F-", 2) }) is not none
}

type Choices = Int where 1 <= it <= shoot_choices
type SiteKinds = List<Bool> where it.size <= 8  // Whether each site is a stem.

test "any rule that's accepted takes just the steps that were picked" (
  kinds: SiteKinds,
  choices: Choices,
  draws: [u8; 8],
) {
  text = kinds.map(is_stem => if is_stem { "F" } else { "A" }).join("") + "+"
  stems = kinds.count(is_stem => is_stem)
  buds = kinds.size - stems
  if panic_of(() => { _ = Shoot(text, choices) }) is not none {
    expect stems > 4 or buds > 4 or 3.pow(stems) * choices.pow(buds) > 256
    return
  }

  // The picks that it doesn't use are those of the shoots after it.
  stem_picks = draws[..4].map(draw => draw % 3)
  bud_picks = draws[4..].map(draw => draw % u8(choices))

  var plain = Routine(Cell.at(0))
  for at, is_stem in kinds {
    cell = Cell.at(word.Address(at))
    earlier = kinds[..at].count(kind => kind == is_stem)
    if not is_stem {
      plain.open(cell, bud_picks[earlier])
    } else if stem_picks[earlier] != no_twig {
      plain.graft(cell, stem_picks[earlier] - 1)
    }
  }

  outcomes = Shoot(text, choices).first_season
  expect outcomes.routine(stem_picks.load_le32(0), bud_picks.load_le32(0)) == plain
}
