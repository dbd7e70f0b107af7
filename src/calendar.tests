type Rest = Int where 0 <= it <= 5

test "each bed is due just after each of its rests, and beds come from left to right" (
  rests_by_bed: List<List<Rest>>,
) {
  var expected = List<(Int, Size)>()
  for bed, rests in rests_by_bed {
    for done in 0..=rests.size { expected.push((1 + done + rests[..done].sum(), bed)) }
  }

  var calendar = Calendar(rests_by_bed.size), visits = List<(Int, Size)>()
  var left = rests_by_bed.map(rests => rests.reversed())
  while not calendar.due.is_empty() {
    for bed in calendar.due { visits.push((calendar.season, bed)) }
    calendar.advance(bed => Size(try left[bed].pop()))
  }

  expect visits == expected.sorted()
}

test "the longest rest is passed over at once" {
  var calendar = Calendar(2)
  calendar.advance(bed => (1 << 56) - bed)
  expect calendar.season == (1 << 56) + 1 and calendar.due == [1]
}
