part of heap

// The terms that the claims in ../old_words.stet use, and a lemma for them.

spec fn Stamps.are_set(self, steps: [Pin]) -> Bool {
  every step in steps { @size_of(step) > 0 }
}

// Whether the change's new words are after the old ones, and have addresses.
spec fn Stamps.can_place(self, change: Change, used: Int) -> Bool {
  used <= change.offset and 0 < @size_of(change.step) <= word.address_count - change.offset
}

// Whether the word refers to one that batches have added.
spec fn is_fresh(held: Word, used: Int) -> Bool { held.is_address() and held.value() >= used }

// Whether the word is one that the action is for, in a heap that had `used` words. A word that a
// step has changed refers to new words, so it suits no second step.
spec fn Stamps.suits(self, action: Action, held: Word, used: Int) -> Bool {
  claim if result { not is_fresh(held, used) }

  if action >= regraft { return held.value() < used }
  site = @by_action[action].site
  if action >= first_graft { held.has_atom(:next, site) } else { held.is_packed_atom(site) }
}

spec fn Stamps.can_change(self, step: Pin, held: Word, used: Int) -> Bool {
  @suits(step.label(), held, used)
}

// An action turns its old word into a link, a forwarder or a cell with the same tag.
spec fn tag_after(action: Action, before: Word) -> Tag {
  if action >= regraft { :end } else if action >= first_graft { :moved } else { before.tag() }
}

// Whether `after` is what the step makes of its old word, if its new ones start at `offset`.
spec fn Stamps.is_changed(self, step: Pin, offset: Int, before: Word, after: Word) -> Bool {
  after.has_address(tag_after(step.label(), before), offset + @by_action[step.label()].target)
}

spec fn Stamps.is_patch_for(self, action: Action, used: Int, patch: Patch) -> Bool {
  patch.target == @by_action[action].target and every held: Word {
    patch.suits.has(held) == @suits(action, held, used)
      and patch.retagger.tag_for(held) == tag_after(action, held)
  }
}

// Whether the step could change its word in `before`, and has done so in `after`.
spec fn Stamps.is_changed_in(self, step: Pin, offset: Int, before: [Word], after: [Word]) -> Bool {
  at = step.address()
  at < before.size <= word.address_count
    and at < after.size
    and @can_change(step, before[at], before.size)
    and @is_changed(step, offset, before[at], after[at])
}

// Whether each step suits its word, and no two have the same one.
spec fn Stamps.can_change_all(self, batches: [Batch], words: [Word]) -> Bool {
  words.size <= word.address_count and every k, batch in batches {
    are_apart(batch.steps.all()) and every step in batch.steps.all() {
      step.address() < words.size
        and @can_change(step, words[step.address()], words.size)
        and every j, other in batches { j == k or not other.names(step.address()) }
    }
  }
}

spec fn Batch.names(self, at: Int) -> Bool {
  any step in @steps.all() { step.address() == at }
}

spec fn is_named(at: Int, batches: [Batch]) -> Bool {
  any batch in batches { batch.names(at) }
}

spec fn are_apart(steps: [Pin]) -> Bool {
  every j in 0..steps.size {
    every i in 0..j { steps[i].address() != steps[j].address() }
  }
}

spec fn are_changes_apart(changes: [Change]) -> Bool {
  every j in 0..changes.size {
    every i in 0..j { changes[i].step.address() != changes[j].step.address() }
  }
}

spec fn is_rising(bounds: [Int]) -> Bool {
  every j in 0..bounds.size {
    bounds[j] >= 0 and every i in 0..j { bounds[i] <= bounds[j] }
  }
}

// A batch's steps, and the old words from `low` up to `high` that its core may change.
spec data Stretch { low: Int, high: Int, used: Size, start: Int, steps: List<Pin> }

spec fn Stretch.covers(self, step: Pin) -> Bool { @low <= step.address() < @high }

// Whether a step's change has been made, or else is among the `others`.
spec fn Stretch.has_handled(
  self,
  index: Int,
  stamps: Stamps,
  before: [Word],
  after: [Word],
  others: [Change],
) -> Bool {
  require 0 <= index < @steps.size, before.size == after.size == @high - @low

  step = @steps[index]
  offset = @start + stamps.words_before(@steps, index)
  at = step.address() - @low
  if @covers(step) {
    stamps.can_change(step, before[at], @used)
      and stamps.is_changed(step, offset, before[at], after[at])
  } else {
    any change in others { change.step == step and change.offset == offset }
  }
}

// Whether a core that turned its words from `before` to `after`, and left those changes, did its
// job.
spec fn Stretch.is_done(
  self,
  stamps: Stamps,
  before: [Word],
  after: [Word],
  leftover: List<Change>?,
) -> Bool {
  opaque

  before.size == after.size == @high - @low and match leftover {
    some(others) => (every index in 0..@steps.size {
      @has_handled(index, stamps, before, after, others)
    })
      and (every at, held in after {
        held == before[at]
          or (is_fresh(held, @used) and any step in @steps { step.address() == @low + at })
      })
      and (every change in others {
        not @covers(change.step) and stamps.can_place(change, @used) and @steps.has(change.step)
      })
      and (not are_apart(@steps) or are_changes_apart(others))
    none => not are_apart(@steps) or any step in @steps {
      @covers(step) and not stamps.can_change(step, before[step.address() - @low], @used)
    }
  }
}

spec fn Stamps.are_stretches_done(
  self,
  batches: [Batch],
  bounds: [Int],
  stretches: [Int],
  before: [Word],
  after: [Word],
  leftovers: [List<Change>?],
) -> Bool {
  require bounds.size == stretches.size == batches.size + 1, is_rising(stretches)
  require stretches[batches.size] <= before.size <= word.address_count, after.size == before.size

  leftovers.size == batches.size
    and (every at, held in after {
      held == before[at] or stretches[0] <= at < stretches[batches.size]
    })
    and every k, batch in batches {
      (low, high) = (stretches[k], stretches[k + 1])
      stretch = Stretch {
        low,
        high,
        used: before.size,
        start: before.size + bounds[k],
        steps: batch.steps.all(),
      }

      stretch.is_done(self, before[low..high], after[low..high], leftovers[k])
    }
}

spec fn changes_in(listed: List<Change>?) -> [Change] { listed else [] }

spec fn has_change_at(listed: List<Change>?, at: Int) -> Bool {
  any change in changes_in(listed) { change.step.address() == at }
}

// Whether each of the changes suits its word, and no two have the same one.
spec fn Stamps.can_make_all(self, leftovers: [List<Change>?], words: [Word]) -> Bool {
  words.size <= word.address_count and every k, listed in leftovers {
    listed is not none
      and are_changes_apart(changes_in(listed))
      and every change in changes_in(listed) {
        at = change.step.address()
        at < words.size
          and @can_change(change.step, words[at], words.size)
          and every j in 0..k { not has_change_at(leftovers[j], at) }
      }
  }
}

// Which of the parts between these bounds has the position `at`.
spec fn part_at(bounds: [Int], at: Int) -> Int {
  require bounds.size > 0, bounds[0] <= at < bounds[bounds.size - 1]
  claim 0 <= result < bounds.size - 1 and bounds[result] <= at < bounds[result + 1]

  if bounds[bounds.size - 2] <= at {
    bounds.size - 2
  } else {
    part_at(bounds[..bounds.size - 1], at)
  }
}

// What the cores have done, in terms of all the old words.
proof fn stretches_combine(
  stamps: Stamps,
  batches: [Batch],
  bounds: [Int],
  stretches: [Int],
  before: [Word],
  after: [Word],
  leftovers: [List<Change>?],
) {
  require bounds.size == stretches.size == batches.size + 1, is_rising(stretches)
  require stretches[batches.size] <= before.size <= word.address_count, after.size == before.size
  require stamps.are_stretches_done(batches, bounds, stretches, before, after, leftovers)

  spec all_worked = every listed in leftovers { listed is not none }
  claim if all_worked {
    every at, held in after {
      held == before[at] or (is_fresh(held, before.size) and is_named(at, batches))
    }
  }

  claim every k, listed in leftovers {
    every change in changes_in(listed) {
      stamps.can_place(change, before.size) and batches[k].steps.all().has(change.step)
    }
  }

  claim if all_worked {
    every k, batch in batches {
      every index, step in batch.steps.all() {
        offset = before.size + bounds[k] + stamps.words_before(batch.steps.all(), index)
        stamps.is_changed_in(step, offset, before, after)
          or any change in changes_in(leftovers[k]) {
            change.step == step and change.offset == offset
          }
      }
    }
  }

  claim if stamps.can_change_all(batches, before) { stamps.can_make_all(leftovers, after) }

  // A word is only changed by the batch whose stretch it's in.
  prove if all_worked {
    every at, held in after {
      held == before[at]
        or (stretches[0] <= at < stretches[batches.size]
          and is_fresh(held, before.size)
          and batches[part_at(stretches, at)].names(at))
    }
  }

  prove if stamps.can_change_all(batches, before) { all_worked }
}
