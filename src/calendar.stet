// Says which beds to tend in which season. A bed takes no time while it rests, and nor does a
// season in which every bed does.

pub type Calendar {
  pub readonly season: Int = 1,
  pub readonly due: List<Size>,  // From left to right. It's only empty once no bed can change.
  resting: Heap<(Int, Size)>,    // The season in which each of the other beds is next due.
}

// Every bed is due in the first season.
pub fn Calendar.new(beds: Size) -> Calendar {
  Calendar { due: List.filled_by(beds, bed => bed), resting: Heap() }
}

// Goes on to the next season in which a bed is due. `rest` is asked about each bed that was due in
// this one, and returns how many seasons that bed can now miss, or none for all of them.
pub inline fn Calendar.advance(edit self, rest: fn(Size) -> Size?) {
  @season += 1

  // This may run for millions of seasons, and `retain` would slow a lone plant's by a few percent.
  var kept = 0
  for at in 0..@due.size {
    bed = @due[at]
    seasons = rest(bed) else continue
    if seasons > 0 {
      @resting.push((@season + seasons, bed), (a, b) => a < b)
    } else {
      @due[kept] = bed
      kept += 1
    }
  }

  @due.truncate(kept)

  if not @resting.is_empty() { @wake() }
}

fn Calendar.wake(edit self) {
  awake = @due.size
  if awake == 0 and @resting.peek() is some((soonest, _)) { @season = soonest }
  while @resting.peek() is some((season, bed)) and season == @season {
    @due.push(bed)
    @resting.pop((a, b) => a < b)
  }

  if @due.size > awake { @due.sort() }
}
