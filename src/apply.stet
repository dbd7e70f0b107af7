part of heap

// Applies batches to a heap. The claims here say what that does to its lists.

// Makes the batches' changes, in order. If one doesn't fit, this stops there and returns false, and
// the batches are left with just the steps that were made.
pub fn Heap.apply(edit self, stamps: Stamps, edit batches: [Batch]) -> Bool {
  proved require stamps.are_for(self)

  // It only panics if a step doesn't suit its word, or two steps have the same word.
  claim never panics except [refuse_step]
  claim if (old self).can_apply(stamps, old batches) { refuse_step never called }

  // It keeps every step up to the first that doesn't fit, and takes just those steps' words.
  claim @used() == old @used() + stamps.words_for_all(batches)
  claim if result {
    identical(batches, old batches)
  } else {
    any k in 0..batches.size {
      is_cut_in(k, batches, old batches, stamps, @capacity - @used())
    }
  }

  // Each step that it keeps is made whole.
  claim @has_made_all(old self, stamps, batches)

  // Nothing else changes, so a step that was dropped leaves no trace.
  claim @keeps_others(old self, batches)

  // No reference is harmed.
  claim @has_grown_from(old self, stamps.buds())

  all_fit = cut_to_fit(edit batches, stamps, @capacity - @size)

  bounds = word_bounds(batches, stamps)
  added = bounds[batches.size]
  @make_room(added) catch _ { panic("the batches were cut to fit") }

  if not write_batches(edit @memory, @size, bounds, stamps, batches) { refuse_step() }
  @size += added
  @cell_distances = proof_only(stamps.distances_after_all(@cell_distances, batches))

  proof batches_keep_heap_sound(old self, @layout(), stamps, batches)
  proof batches_are_made(old self, self, stamps, batches)
  all_fit
}

// It isn't proved that a plant's limbs list only valid steps, so each is checked as it's made.
fn refuse_step() -> never { panic("a batch has a step that doesn't suit its cell") }

// Batch `k` gets the new words from `result[k]` up to `result[k + 1]`.
fn word_bounds(batches: [Batch], stamps: Stamps) -> List<Int> {
  proved require stamps.words_for_all(batches) <= word.address_count

  claim never panics
  claim stamps.has_bounds(batches, result)
  claim every k, bound in result { bound == stamps.words_for_all(batches[..k]) }

  var bounds: List<Int> = [0]
  for k, batch in batches {
    invariant every j, bound in bounds {
      bound == stamps.words_for_all(batches[..j]) and bound <= bounds[k]
    }

    bounds.push(bounds[k] + batch.words(stamps))
  }

  bounds
}

// Makes the steps in a heap's memory, which has `used` words so far. Returns whether it could.
fn write_batches(
  edit memory: [Word],
  used: Size,
  bounds: [Int],
  stamps: Stamps,
  batches: [Batch],
) -> Bool {
  proved require stamps.has_bounds(batches, bounds)
  proved require every k, bound in bounds { bound == stamps.words_for_all(batches[..k]) }
  proved require used + bounds[batches.size] <= memory.size <= word.address_count

  claim never panics
  claim if stamps.can_apply(batches, (old memory)[..used]) { result }
  claim if result { stamps.are_stamped(batches, (old memory)[..used], memory) }

  // The new words come first, since they copy old links that are about to change.
  add_words(memory[..used], edit memory[used..], bounds, stamps, batches)
    and change_words(edit memory[..used], bounds, stamps, batches)
}

// The claims above are written in terms of these definitions, which are never compiled.

// Whether each step passes `can_write` and `can_change`, and no two have the same word.
pub spec fn Heap.can_apply(self, stamps: Stamps, batches: [Batch]) -> Bool {
  stamps.can_apply(batches, @words())
}

// Whether the step's word is the cell's own, or its link.
pub spec fn Heap.is_step_on(self, step: Pin, cell: Cell) -> Bool {
  @has(cell) and @layout().is_part_of(step.address(), cell.address)
}

// Whether each cell that no step is on reads as it did, and is stored as it was.
pub spec fn Heap.keeps_others(self, earlier: Heap, batches: [Batch]) -> Bool {
  every cell: Cell {
    is_left_alone = every batch in batches {
      every step in batch.steps.all() { not earlier.is_step_on(step, cell) }
    }

    if earlier.has(cell) and is_left_alone { @keeps(earlier, cell) }
  }
}

pub spec fn Heap.has_made_all(self, earlier: Heap, stamps: Stamps, batches: [Batch]) -> Bool {
  every k, batch in batches {
    every index, step in batch.steps.all() {
      @has_made(earlier, stamps, step, earlier.size + stamps.place_of(batches, k, index))
    }
  }
}

// How many words are added by all the steps that come before this one of batch `k`.
spec fn Stamps.place_of(self, batches: [Batch], k: Int, index: Int) -> Int {
  require 0 <= k < batches.size, 0 <= index <= batches[k].steps.all().size

  @words_for_all(batches[..k]) + @words_before(batches[k].steps.all(), index)
}

// Whether the step is on one of the earlier heap's cells, its list has been copied to `offset`, and
// that copy has been put in the cell or grafted after it. A shared twig is grafted with no copy.
spec fn Heap.has_made(self, earlier: Heap, stamps: Stamps, step: Pin, offset: Int) -> Bool {
  opaque

  stamp = stamps.by_action[step.label()]
  root = stamp.list_at(offset)
  @has_copy(stamp.source, offset) and any cell: Cell {
    earlier.is_step_on(step, cell)
      and @has(cell)
      and if step.label() < first_graft {
        @has_opened(earlier, cell, stamp.site, root)
      } else {
        @has_spliced(earlier, cell, offset + stamp.source.size, root)
      }
  }
}
