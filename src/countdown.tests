import ./helpers { expect_share }

const draws = 4000

test "a countdown's wait is as long as it would be if each try were made" {
  chance = each(0.9, 0.5, 0.0099, 1e-5, 1e-12, 1e-16, 1e-17, 1e-23)
  var picks = random.new(1)
  waits = List.filled_by(draws, _ => F64(draw_misses(chance, edit picks)))
  for hits_expected in [0.01, 0.1, 0.5, 1.0, 2.0, 5.0] {
    tries = (hits_expected / chance).ceil()
    all_miss = (tries * (-chance).log1p()).exp()
    expect_share(waits.count(wait => wait >= tries), F64(draws), all_miss)
  }
}

test "no stem is favored, however long the wait" {
  (chance, stems) = (each(1e-5, 1e-17, 1e-23), each(2, 7, 16))
  var picks = random.new(2)
  hits = List.filled_by(draws, _ => draw_misses(chance, edit picks) % stems)
  for stem in 0..stems {
    expect_share(hits.count(hit => hit == stem), F64(draws), 1.0 / F64(stems))
  }
}

test "a chance that's too small for any run to see never comes up" (seed: Int) {
  var picks = random.new(seed), countdown = Countdown(each(1e-40, 1e-300, 5e-324), edit picks)
  expect countdown.skip_seasons(each(1, 1 << 29)) is none
}
