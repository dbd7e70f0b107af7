part of heap

// Writes the words that batches add, on all cores. A step that can't be made is reported, and the
// panic is left to `Heap.apply`, since a claim can't allow one in a parallel loop.
import parallel

// Writes the batches' new words in `spare`, which follows `earlier`. Returns whether it could.
fn add_words(
  earlier: [Word],
  edit spare: [Word],
  bounds: [Int],
  stamps: Stamps,
  batches: [Batch],
) -> Bool {
  proved require stamps.has_bounds(batches, bounds) and bounds[batches.size] <= spare.size
  proved require earlier.size + spare.size <= word.address_count

  claim never panics
  claim result == every batch in batches { stamps.can_write_all(batch.steps.all(), earlier) }
  claim if result {
    every k, batch in batches {
      stamps.are_written(batch.steps.all(), spare, bounds[k], earlier.size + bounds[k], earlier)
    }
  }

  written = parallel.map_parts(edit spare, bounds, (k, edit part) => {
    invariant every j in 0..k { bounds[j + 1] <= bounds[k] }
    invariant every j in 0..k {
      steps = batches[j].steps.all()
      if stamps.can_write_all(steps, earlier) {
        stamps.are_written(steps, spare, bounds[j], earlier.size + bounds[j], earlier)
      }
    }

    write_steps(earlier, edit part, earlier.size + bounds[k], stamps, batches[k].steps.all())
  })

  prove every k, batch in batches {
    written[k] == stamps.can_write_all(batch.steps.all(), earlier)
  }

  not written.has(false)
}

// Fills `part`, which starts at address `start`, with the steps' new words. Returns whether it
// could.
simd fn write_steps(
  earlier: [Word],
  edit part: [Word],
  start: Size,
  stamps: Stamps,
  steps: [Pin],
) -> Bool {
  proved require part.size == stamps.words_for(steps)
  proved require earlier.size <= start and start + part.size <= word.address_count

  claim never panics
  claim result == stamps.can_write_all(steps, earlier)
  claim if result { stamps.are_written(steps, part, 0, start, earlier) }

  var at = 0
  for index, step in steps {
    invariant at == stamps.words_before(steps, index)

    // It stops at the first step that it can't write, which is why the result speaks for them all.
    invariant every done in 0..index { stamps.can_write(steps[done], earlier) }

    // A step may write past its own words, but it leaves the earlier steps' alone.
    invariant every done in 0..index {
      place = stamps.words_before(steps, done)
      stamps.is_written(steps[done], part, place, start + place, earlier)
    }

    // Old links are far apart, so the processor doesn't fetch them ahead by itself.
    if steps.get(index + 64) is some(ahead) and ahead.label() >= regraft {
      earlier.prefetch(ahead.address())
    }

    if not stamps.can_write(step, earlier) { return false }
    at += write_step(earlier, edit part, at, start, stamps, step)
  }

  true
}

// Writes a step's new words from `part[at]` on, and returns how many it has.
inline fn write_step(
  earlier: [Word],
  edit part: [Word],
  at: Size,
  start: Size,
  stamps: Stamps,
  step: Pin,
) -> Size {
  proved require stamps.can_write(step, earlier) and at + stamps.size_of(step) <= part.size
  proved require earlier.size <= start and start + part.size <= word.address_count

  claim never panics
  claim result == stamps.size_of(step) and stamps.is_written(step, part, at, start + at, earlier)
  claim every place in 0..at { part[place] == (old part)[place] }

  action = step.label()
  row = stamps.by_action[action].words
  part.prefetch(at + 512)
  part.prefetch(at + 528)
  write_row(row, edit part, at, start)

  if stamps.by_action[action].shared is some(twig) { part[at] = encode(:linked, :list(twig)) }

  // A graft's new cell links to whatever followed the stock.
  if action >= regraft {
    part[at + row.size - 1] = earlier[step.address()]
  } else if action >= first_graft {
    part[at + row.size - 3] = link_to(Cell { address: step.address() + 1 })
  }

  row.size
}

// Writes a row's words from `part[at]` on, for a part that starts at address `start`.
inline fn write_row(row: Row, edit part: [Word], at: Size, start: Size) {
  proved require at + row.size <= part.size and start + part.size <= word.address_count
  proved require every k in 0..row.size {
    not row.word(k).is_address() or row.word(k).value() < row.size
  }

  claim never panics
  claim every place in 0..at { part[place] == (old part)[place] }
  claim every place in at..at + row.size {
    part[place].is_relocated(row.word(place - at), start + at)
  }

  if at + row_words <= part.size and RowOffset.of(start + at) is some(offset) {
    // The next step overwrites any that are too many.
    for k in 0..row_words { part[at + k] = row.relocated(k, offset) }
  } else {
    for k in 0..row.size { part[at + k] = row.word(k).relocated(Address(start + at)) }
  }
}

// Whether the step's stamp was set, and it names an old word, which for a regraft is a link.
inline fn Stamps.can_write(self, step: Pin, earlier: [Word]) -> Bool {
  at = Int(step.address())
  @by_action[step.label()].words.size > 0
    and at < earlier.size
    and (step.label() < regraft or (at > 0 and earlier[at - 1].tag() == :linked))
}
