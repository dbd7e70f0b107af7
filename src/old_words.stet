part of heap

// Makes batches' changes to the words that were already there, on all cores.

// A change to an old word, whose step's new words start at `offset`.
type Change { step: Pin, offset: Address }

// Makes the batches' changes to old words, and returns whether it could. Each batch gets the
// stretch of old words where its cells seem to be. The changes that fall outside it are left for
// one core to make, so this is quickest if the batches are in address order.
fn change_words(edit earlier: [Word], bounds: [Int], stamps: Stamps, batches: [Batch]) -> Bool {
  proved require stamps.has_bounds(batches, bounds)
  proved require earlier.size + bounds[batches.size] <= word.address_count
  proved require every batch in batches { stamps.can_write_all(batch.steps.all(), earlier) }

  claim never panics
  claim if stamps.can_change_all(batches, old earlier) { result }
  claim if result {
    every k, batch in batches {
      every index, step in batch.steps.all() {
        offset = earlier.size + bounds[k] + stamps.words_before(batch.steps.all(), index)
        stamps.is_changed_in(step, offset, old earlier, earlier)
      }
    }
  }

  claim if result {
    every at, held in earlier { held == (old earlier)[at] or is_named(at, batches) }
  }

  stretches = stretch_bounds(batches)
  leftovers = change_stretches(edit earlier, stretches, bounds, stamps, batches)
  spec halfway = earlier
  proof stretches_combine(stamps, batches, bounds, stretches, old earlier, halfway, leftovers)
  change_leftovers(edit earlier, stamps, leftovers)
}

// A stretch ends with the last cell that its batch opens.
fn stretch_bounds(batches: [Batch]) -> List<Int> {
  claim never panics
  claim result.size == batches.size + 1 and is_rising(result)
  claim every bound in result {
    bound == 0 or is_named(bound, batches) or is_named(bound - 1, batches)
  }

  first = batches.first()?.steps.all().first_where(step => step.label() < first_graft)
  var bounds: List<Int> = [first.map(step => Int(step.address())) else 0]
  for k, batch in batches {
    invariant bounds.size == k + 1 and is_rising(bounds)

    last = batch.steps.all().last_where(step => step.label() < first_graft)
    bounds.push(max(bounds[k], last.map(step => Int(step.address()) + 1) else 0))
  }

  bounds
}

// Makes each batch's changes that are in its stretch. Returns each batch's other changes, or none
// for a batch that had one which it couldn't make.
fn change_stretches(
  edit earlier: [Word],
  stretches: [Int],
  bounds: [Int],
  stamps: Stamps,
  batches: [Batch],
) -> List<List<Change>?> {
  proved require stretches.size == batches.size + 1 and is_rising(stretches)
  proved require stretches[batches.size] <= earlier.size
  proved require stamps.has_bounds(batches, bounds)
  proved require earlier.size + bounds[batches.size] <= word.address_count
  proved require every batch in batches { stamps.are_set(batch.steps.all()) }

  claim never panics
  claim stamps.are_stretches_done(batches, bounds, stretches, old earlier, earlier, result)

  used = earlier.size
  parallel.map_parts(edit earlier, stretches, (k, edit stretch) => {
    change_stretch(
      edit stretch,
      stretches[k],
      used,
      used + bounds[k],
      stamps,
      batches[k].steps.all(),
    )
  })
}

// Makes the changes that are in `stretch`, which starts at address `low`, and returns the others.
// Returns none if it can't make one. The steps' new words start at address `start`.
fn change_stretch(
  edit stretch: [Word],
  low: Size,
  used: Size,
  start: Size,
  stamps: Stamps,
  steps: [Pin],
) -> List<Change>? {
  proved require used <= start and start + stamps.words_for(steps) <= word.address_count
  proved require stamps.are_set(steps)

  spec own = Stretch { low, high: low + (old stretch).size, used, start, steps }
  claim never panics
  claim own.is_done(stamps, old stretch, stretch, result)

  patches = stamps.patches(used)
  var others = List<Change>(), offset = start
  for _index, step in steps {
    invariant offset == start + stamps.words_before(steps, _index) and others.size <= _index
    invariant every done in 0.._index {
      own.has_handled(done, stamps, old stretch, stretch, others)
    }

    invariant every at, held in stretch {
      held == (old stretch)[at]
        or (is_fresh(held, used) and any done in 0.._index { steps[done].address() == low + at })
    }

    invariant every change in others {
      not own.covers(change.step)
        and stamps.can_place(change, used)
        and any done in 0.._index { steps[done] == change.step }
    }

    at = Int(step.address()) - low
    if 0 <= at < stretch.size {
      stretch.prefetch(at + 512)
      patch = patches[step.label()]
      if not patch.suits.has(stretch[at]) { return none }
      stretch[at] = patch.applied_to(stretch[at], offset)
    } else {
      others.push(Change { step, offset: Address(offset) })
    }

    offset += stamps.by_action[step.label()].words.size
  }

  others
}

// Makes the changes that the stretches left. Returns whether those and the stretches' own could all
// be made.
fn change_leftovers(edit earlier: [Word], stamps: Stamps, leftovers: [List<Change>?]) -> Bool {
  proved require earlier.size <= word.address_count
  proved require every listed in leftovers {
    every change in changes_in(listed) {
      change.step.address() < earlier.size and stamps.can_place(change, earlier.size)
    }
  }

  claim never panics
  claim if stamps.can_make_all(leftovers, old earlier) { result }
  claim if result {
    every listed in leftovers {
      listed is not none and every change in changes_in(listed) {
        stamps.is_changed_in(change.step, change.offset, old earlier, earlier)
      }
    }
  }

  claim if result {
    every at, held in earlier {
      held == (old earlier)[at] or any listed in leftovers { has_change_at(listed, at) }
    }
  }

  for _k, listed in leftovers {
    invariant every done in 0.._k {
      leftovers[done] is not none and every change in changes_in(leftovers[done]) {
        stamps.is_changed_in(change.step, change.offset, old earlier, earlier)
      }
    }

    invariant every at, held in earlier {
      held == (old earlier)[at]
        or (is_fresh(held, earlier.size)
          and any done in 0.._k { has_change_at(leftovers[done], at) })
    }

    changes = listed else return false
    if not change_each(edit earlier, stamps, changes) { return false }
  }

  true
}

// Makes the changes, and returns whether it could.
fn change_each(edit earlier: [Word], stamps: Stamps, changes: [Change]) -> Bool {
  proved require earlier.size <= word.address_count
  proved require every change in changes {
    change.step.address() < earlier.size and stamps.can_place(change, earlier.size)
  }

  claim never panics
  claim if are_changes_apart(changes) and every change in changes {
    stamps.can_change(change.step, (old earlier)[change.step.address()], earlier.size)
  } {
    result
  }

  claim if result {
    every change in changes {
      stamps.is_changed_in(change.step, change.offset, old earlier, earlier)
    }
  }

  claim if result {
    every at, held in earlier {
      held == (old earlier)[at] or any change in changes { change.step.address() == at }
    }
  }

  patches = stamps.patches(earlier.size)
  for index, change in changes {
    invariant every done in 0..index {
      stamps.is_changed_in(changes[done].step, changes[done].offset, old earlier, earlier)
    }

    invariant every at, held in earlier {
      held == (old earlier)[at]
        or (is_fresh(held, earlier.size)
          and any done in 0..index { changes[done].step.address() == at })
    }

    if changes.get(index + 24) is some(ahead) { earlier.prefetch(ahead.step.address()) }
    at = change.step.address()
    patch = patches[change.step.label()]
    if not patch.suits.has(earlier[at]) { return false }
    earlier[at] = patch.applied_to(earlier[at], change.offset)
  }

  true
}

// What an action does to its old word. Actions come in no regular order, so this is looked up in a
// table, where a branch on the action would often be mispredicted.
type Patch { suits: WordSet, retagger: Retagger, target: u8 }

// Returns what it makes of a word, for a step whose new words start at `offset`.
inline fn Patch.applied_to(self, held: Word, offset: Size) -> Word {
  @retagger.pointed(held, Address(offset + @target))
}

// Returns each action's patch, for a heap that has `used` words before the batches.
fn Stamps.patches(self, used: Capacity) -> [Patch; label_count] {
  claim never panics
  claim every action in 0..label_count { @is_patch_for(action, used, result[action]) }

  var patches = [@patch(0, used); label_count]
  for action in 1..label_count { patches[action] = @patch(action, used) }
  patches
}

fn Stamps.patch(self, action: Action, used: Capacity) -> Patch {
  claim @is_patch_for(action, used, result)

  Stamp { site, target, .. } = @by_action[action]
  if action >= regraft {
    Patch { suits: WordSet.below(used), retagger: Retagger(:end), target }
  } else if action >= first_graft {
    Patch { suits: WordSet.only(word.of_atom(:next, site)), retagger: Retagger(:moved), target }
  } else {
    Patch { suits: WordSet.packed(site), retagger: Retagger(none), target }
  }
}
