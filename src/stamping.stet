part of heap

// Writes the words of batches, on all cores: first the new ones, and then the changes to old ones.
import parallel

fn add_words(earlier: [Word], edit spare: [Word], bounds: [Int], stamps: Stamps, batches: [Batch]) {
  parallel.parts(edit spare, bounds, (k, edit part) => {
    write_steps(earlier, edit part, earlier.size + bounds[k], stamps, batches[k].steps.all())
  })
}

// Fills `part`, which starts at address `start`, with the steps' new words.
simd fn write_steps(earlier: [Word], edit part: [Word], start: Size, stamps: Stamps, steps: [Pin]) {
  var at = 0
  for index, step in steps {
    // Old links are far apart, so the processor doesn't fetch them ahead by itself.
    if steps.get(index + 64) is some(ahead) and ahead.label() >= regraft {
      earlier.prefetch(ahead.address())
    }

    if not stamps.can_write(step, earlier) { refuse_step() }

    action = step.label()
    row = stamps.by_action[action].words
    part.prefetch(at + 512)
    part.prefetch(at + 528)
    if at + row_words <= part.size and RowOffset.of(start + at) is some(offset) {
      // The next step overwrites any that are too many.
      for k in 0..row_words { part[at + k] = row.relocated(k, offset) }
    } else {
      for k in 0..row.size { part[at + k] = row.word(k).relocated(Address(start + at)) }
    }

    // A graft's new cell links to whatever followed the stock.
    at += row.size
    if action >= regraft {
      part[at - 1] = earlier[step.address()]
    } else if action >= first_graft {
      part[at - 3] = link_to(Cell { address: step.address() + 1 })
    }
  }
}

// Whether the step's stamp was set, and it names an old word, which for a regraft is a link.
inline fn Stamps.can_write(self, step: Pin, earlier: [Word]) -> Bool {
  at = Int(step.address())
  @by_action[step.label()].words.size > 0
    and at < earlier.size
    and (step.label() < regraft or (at > 0 and earlier[at - 1].tag() == :linked))
}

// A change to an old word, whose step's new words start at `offset`.
type Change { step: Pin, offset: Address }

// Each batch gets the stretch of old words where its cells seem to be. The changes that fall
// outside it are left for one core to make, so this is quickest if the batches are in address
// order.
fn change_words(edit earlier: [Word], bounds: [Int], stamps: Stamps, batches: [Batch]) {
  used = earlier.size
  stretches = stretch_bounds(batches)
  leftovers = parallel.map_parts(edit earlier, stretches, (k, edit stretch) => {
    change_stretch(
      edit stretch,
      stretches[k],
      used,
      used + bounds[k],
      stamps,
      batches[k].steps.all(),
    )
  })

  for changes in leftovers {
    for index, change in changes {
      if changes.get(index + 24) is some(ahead) { earlier.prefetch(ahead.step.address()) }
      edit held = earlier[change.step.address()]
      held = changed(held, change.step.label(), change.offset, used, stamps)
    }
  }
}

// A stretch ends with the last cell that its batch opens.
fn stretch_bounds(batches: [Batch]) -> List<Int> {
  first = batches.first()?.steps.all().first_where(step => step.label() < first_graft)
  var bounds: List<Int> = [first.map(step => Int(step.address())) else 0]
  for k, batch in batches {
    last = batch.steps.all().last_where(step => step.label() < first_graft)
    bounds.push(max(bounds[k], last.map(step => Int(step.address()) + 1) else 0))
  }

  bounds
}

// Makes the changes that are in `stretch`, which starts at address `low`, and returns the others.
fn change_stretch(
  edit stretch: [Word],
  low: Size,
  used: Size,
  start: Size,
  stamps: Stamps,
  steps: [Pin],
) -> List<Change> {
  var others = List<Change>(), offset = start
  for step in steps {
    at = Int(step.address()) - low
    if 0 <= at < stretch.size {
      stretch.prefetch(at + 512)
      stretch[at] = changed(stretch[at], step.label(), Address(offset), used, stamps)
    } else {
      others.push(Change { step, offset: Address(offset) })
    }

    offset += stamps.by_action[step.label()].words.size
  }

  others
}

// Returns what an action makes of an old word, in a heap that had `used` words before the batches.
inline fn changed(held: Word, action: Action, offset: Address, used: Size, stamps: Stamps) -> Word {
  if not stamps.can_change(action, held, used) { refuse_step() }

  target = offset + stamps.by_action[action].target
  if action >= regraft { return link_to(Cell { address: target }) }
  if action >= first_graft { return word.of_address(:moved, target) }
  held.pointed_at(target)
}

// Whether the word is one that the action is for. A word that a step has changed refers to new
// words, so no second step can change it.
inline fn Stamps.can_change(self, action: Action, held: Word, used: Size) -> Bool {
  if action >= regraft { return held.value() < used }
  site = @by_action[action].site
  if action >= first_graft { held == word.of_atom(:next, site) } else { held.is_packed_atom(site) }
}

// Nothing is proved of the code that lists steps, so each is checked as it's made.
fn refuse_step() -> never { panic("a batch has a step that doesn't suit its cell") }
