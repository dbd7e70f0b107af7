part of heap

// The terms that the claims in ../new_words.stet use.

// Whether batch `k` adds the words from `bounds[k]` up to `bounds[k + 1]`, for each `k`.
spec fn Stamps.has_bounds(self, batches: [Batch], bounds: [Int]) -> Bool {
  bounds.size == batches.size + 1
    and bounds[0] == 0
    and (every bound in bounds { 0 <= bound <= bounds[batches.size] })
    and every k, batch in batches { bounds[k + 1] == bounds[k] + @words_for(batch.steps.all()) }
}

// How many words the first `count` steps add.
spec fn Stamps.words_before(self, steps: [Pin], count: Int) -> Int {
  require 0 <= count <= steps.size
  claim result >= 0
  claim if count < steps.size { result + @size_of(steps[count]) <= @words_for(steps) }

  @words_for(steps[..count])
}

spec fn Stamps.can_write_all(self, steps: [Pin], earlier: [Word]) -> Bool {
  every step in steps { @can_write(step, earlier) }
}

// Whether `words` has the steps' new words from `place` on, as they should be at address `start`.
spec fn Stamps.are_written(
  self,
  steps: [Pin],
  words: [Word],
  place: Int,
  start: Int,
  earlier: [Word],
) -> Bool {
  every index, step in steps {
    before = @words_before(steps, index)
    @is_written(step, words, place + before, start + before, earlier)
  }
}

spec fn Stamps.is_written(
  self,
  step: Pin,
  words: [Word],
  place: Int,
  start: Int,
  earlier: [Word],
) -> Bool {
  0 <= place
    and place + @size_of(step) <= words.size
    and every at in place..place + @size_of(step) {
      @is_new_word(step, at - place, words[at], start, earlier)
    }
}

// Whether `held` is right for the step's new word number `k`, if those start at address `start`.
spec fn Stamps.is_new_word(
  self,
  step: Pin,
  k: Int,
  held: Word,
  start: Int,
  earlier: [Word],
) -> Bool {
  opaque

  row = @by_action[step.label()].words
  if step.label() >= regraft and k == row.size - 1 {
    earlier.get(step.address()) == held
  } else if first_graft <= step.label() < regraft and k == row.size - 3 {
    held.has_address(:end, step.address() + 1)
  } else if k == 0 and @by_action[step.label()].shared is some(twig) {
    held.has_address(:linked, twig.address)
  } else {
    0 <= k < row.size and held.is_relocated(row.word(k), start)
  }
}
