fn plain_pick(edit rng: Rng, chance: F64) -> u8 {
  if rng.chance(chance) { 1 + u8(rng.below(2)) } else { no_twig }
}

// Deals each round's hands, and checks their picks against the generator's.
fn expect_same_picks(start: Rng, chance: F64, rounds: [List<Int>]) {
  var dice = Dice(start, chance), rng = copy start
  for hands in rounds {
    dice.prepare(hands.first() else 0)  // Dealing has to draw whatever is missing.
    for stems in hands {
      var picks = List.filled(stems, no_twig)
      first = dice.deal(stems)
      dice.read_picks(first, edit picks)
      expect picks == List.filled_by(stems, _ => plain_pick(edit rng, chance))
      expect dice.next == first + stems + picks.count(pick => pick != no_twig)
    }
  }
}

type Chance = F64 where 0.0 <= it <= 1.0

test "the dice's picks are the generator's" (seed: Int, chance: Chance, rounds: List<List<u8>>) {
  expect_same_picks(random.new(seed), chance, rounds.map(hands => hands.map(stems => Int(stems))))
}

test "the dice's picks are the generator's, from one block of draws to the next" {
  chance = each(0.0, 0.01, 0.5, 0.99, 1.0)
  expect_same_picks(random.new(7), chance, [[70_000, 1], [5, 40_000, 0, 63], [33_000]])
}

test "a draw that's just at the chance is a miss, and one just below it a hit" (seed: Int) {
  var rng = random.new(seed)
  first = rng.float()
  chance = each(first, F64.from_bits(first.bits() + 1))
  expect_same_picks(random.new(seed), chance, [[3]])
}
