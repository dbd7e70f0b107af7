part of heap

// Leads from the words that batches write to what `Heap.apply` claims of lists.

spec fn Stamps.can_apply(self, batches: [Batch], words: [Word]) -> Bool {
  @can_change_all(batches, words)
    and every batch in batches { @can_write_all(batch.steps.all(), words) }
}

// Whether `after` has the step's new words at `offset`, and its change to an old one.
spec fn Stamps.is_stamped(self, step: Pin, offset: Int, before: [Word], after: [Word]) -> Bool {
  @is_changed_in(step, offset, before, after)
    and @can_write(step, before)
    and @is_written(step, after, offset, offset, before)
}

// Whether `after` is `before` with each step's words, and no other change.
spec fn Stamps.are_stamped(self, batches: [Batch], before: [Word], after: [Word]) -> Bool {
  before.size <= after.size
    and (every at, held in before { after[at] == held or is_named(at, batches) })
    and every k, batch in batches {
      every index, step in batch.steps.all() {
        @is_stamped(step, before.size + @place_of(batches, k, index), before, after)
      }
    }
}

// The cell distance of a step's new word number `k`, if those start at `offset`.
spec fn Stamps.distance(self, step: Pin, k: Int, offset: Int) -> Int {
  opaque

  claim if 0 <= k and 0 <= offset and offset + k <= word.address_count { is_in_range(result) }

  copied = @by_action[step.label()].source.cell_distances
  if 0 <= k < copied.size { return copied[k] }
  if k < copied.size + 2 { k - copied.size } else { offset + k - step.address() }
}

spec fn Stamps.has_distances(self, step: Pin, offset: Int, distances: [Int]) -> Bool {
  0 <= offset
    and offset + @size_of(step) <= distances.size
    and every at in offset..offset + @size_of(step) {
      distances[at] == @distance(step, at - offset, offset)
    }
}

// A distance has to fit in an Int to be kept in a Heap.
spec fn is_in_range(distance: Int) -> Bool { -word.address_count <= distance <= word.address_count }

spec fn are_in_range(distances: [Int]) -> Bool {
  every distance in distances { is_in_range(distance) }
}

// A heap's cell distances after some steps.
spec fn Stamps.distances_after(self, earlier: [Int], steps: [Pin]) -> [Int] {
  claim result.size == earlier.size + @words_for(steps)
  claim every at, distance in earlier { result[at] == distance }
  claim if are_in_range(earlier) and result.size <= word.address_count { are_in_range(result) }
  claim every index, step in steps {
    @has_distances(step, earlier.size + @words_before(steps, index), result)
  }

  last = steps.last() else return earlier
  most = @distances_after(earlier, steps[..steps.size - 1])
  most + range_list(0, @size_of(last)).map(k => @distance(last, k, most.size))
}

spec fn Stamps.distances_after_all(self, earlier: [Int], batches: [Batch]) -> [Int] {
  claim result.size == earlier.size + @words_for_all(batches)
  claim every at, distance in earlier { result[at] == distance }
  claim if are_in_range(earlier) and result.size <= word.address_count { are_in_range(result) }
  claim every k, batch in batches {
    every index, step in batch.steps.all() {
      @has_distances(step, earlier.size + @place_of(batches, k, index), result)
    }
  }

  last = batches.last() else return earlier
  @distances_after(@distances_after_all(earlier, batches[..batches.size - 1]), last.steps.all())
}

// Whether this has all of the heap's words, each as a part of the same cell.
spec fn Layout.extends(self, before: Heap) -> Bool {
  before.size <= @size <= @memory.size
    and @cell_distances.size == @size
    and every at in 0..before.size { @cell_distances[at] == before.cell_distances[at] }
}

spec fn Layout.has_step(self, before: Heap, stamps: Stamps, step: Pin, offset: Int) -> Bool {
  opaque

  before.size <= offset
    and stamps.are_for(before)
    and stamps.is_stamped(step, offset, before.words(), @memory)
    and stamps.has_distances(step, offset, @cell_distances)
}

spec fn Layout.has_batches(self, before: Heap, stamps: Stamps, batches: [Batch]) -> Bool {
  @extends(before)
    and @size == before.size + stamps.words_for_all(batches)
    and (every at in 0..before.size { @memory[at] == before.memory[at] or is_named(at, batches) })
    and every k, batch in batches {
      every index, step in batch.steps.all() {
        @has_step(before, stamps, step, before.size + stamps.place_of(batches, k, index))
      }
    }
}

// Whether an old word was a packed cell and is still a sound cell, or was a link and still is one.
spec fn Layout.is_safely_changed(self, before: Heap, at: Int) -> Bool {
  0 <= at < before.size
    and @is_word(at)
    and if before.layout().is_cell(at) {
      before.memory[at].tag() is :next | :end and @is_sound_cell(at)
    } else {
      before.memory[at].tag() == :end
        and @memory[at].tag() == :end
        and @memory[at].is_address()
        and @is_cell(@memory[at].value())
    }
}

proof fn batches_keep_heap_sound(before: Heap, after: Layout, stamps: Stamps, batches: [Batch]) {
  require after.has_batches(before, stamps, batches)
  claim after.is_sound()

  prove every k, batch in batches {
    every index, step in batch.steps.all() {
      offset = before.size + stamps.place_of(batches, k, index)
      after.is_safely_changed(before, step.address())
        and after.are_sound(offset, offset + stamps.size_of(step))
    }
  } by {
    step_is_sound(before, after, stamps, step, before.size + stamps.place_of(batches, k, index))
  }

  old_words_stay_sound(before, after)
  steps_cover_new_words(after, before.size, stamps, batches, batches.size)
}

spec fn Layout.are_sound(self, start: Int, end: Int) -> Bool {
  every at in start..end { @is_sound_word(at) }
}

proof fn step_is_sound(before: Heap, after: Layout, stamps: Stamps, step: Pin, offset: Int) {
  require after.extends(before), after.has_step(before, stamps, step, offset)
  claim after.is_safely_changed(before, step.address())
  claim after.are_sound(offset, offset + stamps.size_of(step))

  source = stamps.by_action[step.label()].source
  step_spelled_out(before, after, stamps, step, offset)
  copied_words_are_sound(source, after, offset)
}

spec fn Layout.has_words_of(self, source: Heap, offset: Int) -> Bool {
  0 <= offset and every at in offset..offset + source.size {
    @is_word(at)
      and @memory[at].is_relocated(source.memory[at - offset], offset)
      and @cell_distances[at] == source.cell_distances[at - offset]
  }
}

proof fn copied_words_are_sound(source: Heap, after: Layout, offset: Int) {
  require after.has_words_of(source, offset)
  claim after.are_sound(offset, offset + source.size)
}

// What each built_in of step finds and leaves, word by word.
proof fn step_spelled_out(before: Heap, after: Layout, stamps: Stamps, step: Pin, offset: Int) {
  require after.extends(before), after.has_step(before, stamps, step, offset)

  spec stamp = stamps.by_action[step.label()]
  spec at = Int(step.address())
  spec root = stamp.list_at(offset)
  spec scion = offset + stamp.source.size
  spec end = offset + stamps.size_of(step)
  claim at < before.size <= offset < end <= after.size
  claim after.has_words_of(stamp.source, offset) and after.is_cell(root)
  claim if step.label() < first_graft {
    end == scion
      and before.layout().is_cell(at)
      and before.memory[at].is_packed_atom(stamp.site)
      and after.memory[at].has_address(before.memory[at].tag(), root)
  } else {
    after.is_cell(scion)
      and after.is_part_of(scion + 1, scion)
      and after.memory[scion].has_address(:linked, root)
  }

  claim if first_graft <= step.label() < regraft {
    end == scion + 4
      and before.layout().is_cell(at)
      and before.memory[at].has_atom(:next, stamp.site)
      and after.memory[at].has_address(:moved, scion + 2)
      and after.memory[scion + 1].has_address(:end, at + 1)
      and after.memory[scion + 2].has_atom(:linked, stamp.site)
      and after.memory[scion + 3].has_address(:end, scion)
      and after.is_part_of(scion + 2, at)
      and after.is_part_of(scion + 3, at)
  }

  claim if step.label() >= regraft {
    end == scion + 2
      and before.layout().is_pair(at - 1, at - before.cell_distances[at])
      and not before.layout().is_cell(at)
      and after.memory[at].has_address(:end, scion)
      and after.memory[scion + 1] == before.memory[at]
  }

  prove stamp.is_for(step.label())
}

proof fn old_words_stay_sound(before: Heap, after: Layout) {
  require after.extends(before)
  require every at in 0..before.size {
    after.memory[at] == before.memory[at] or after.is_safely_changed(before, at)
  }

  claim after.are_sound(0, before.size)
}

// The first `count` batches' steps leave no gaps between their words.
proof fn steps_cover_new_words(
  after: Layout,
  start: Int,
  stamps: Stamps,
  batches: [Batch],
  count: Int,
) {
  require 0 <= count <= batches.size
  require every k, batch in batches {
    every index, step in batch.steps.all() {
      offset = start + stamps.place_of(batches, k, index)
      after.are_sound(offset, offset + stamps.size_of(step))
    }
  }

  decreases count
  claim after.are_sound(start, start + stamps.words_for_all(batches[..count]))

  if count == 0 { return }
  steps_cover_new_words(after, start, stamps, batches, count - 1)
  steps = batches[count - 1].steps.all()
  prove every index in 0..=steps.size {
    after.are_sound(start, start + stamps.place_of(batches, count - 1, index))
  }

  prove stamps.place_of(batches, count - 1, steps.size) == stamps.words_for_all(batches[..count])
}

proof fn batches_are_made(before: Heap, after: Heap, stamps: Stamps, batches: [Batch]) {
  require after.layout().has_batches(before, stamps, batches)
  claim after.has_made_all(before, stamps, batches)
  claim after.keeps_others(before, batches)
  claim after.has_grown_from(before, stamps.buds())

  batches_are_harmless(before, after.layout(), stamps, batches)
  harmless_words_keep_references(before, after, stamps.buds())
  prove every k, batch in batches {
    every index, step in batch.steps.all() {
      after.has_made(before, stamps, step, before.size + stamps.place_of(batches, k, index))
    }
  } by {
    step_is_made(before, after, stamps, step, before.size + stamps.place_of(batches, k, index))
  }
}

// Whether an old word is as it was, or is a link, an opened bud or a packed cell that has moved.
spec fn Layout.is_unharmed(self, before: Heap, at: Int, buds: [u8]) -> Bool {
  if not (0 <= at < before.size and @is_word(at)) { return false }
  (was, now) = (before.memory[at], @memory[at])
  if now == was { return true }
  if not before.layout().is_cell(at) { return was.tag() == :end }
  was.tag() is :next | :end
    and not was.is_address()
    and now.is_address()
    and if now.tag() == :moved {
      @is_word(now.value()) and @memory[now.value()].has_atom(:linked, u8(was.value()))
    } else {
      buds.has(u8(was.value()))
    }
}

proof fn batches_are_harmless(before: Heap, after: Layout, stamps: Stamps, batches: [Batch]) {
  require after.has_batches(before, stamps, batches)
  claim every at in 0..before.size { after.is_unharmed(before, at, stamps.buds()) }

  prove every k, batch in batches {
    every index, step in batch.steps.all() {
      after.is_unharmed(before, step.address(), stamps.buds())
    }
  } by {
    step_spelled_out(before, after, stamps, step, before.size + stamps.place_of(batches, k, index))
  }
}

proof fn harmless_words_keep_references(before: Heap, after: Heap, buds: [u8]) {
  require after.layout().extends(before)
  require every at in 0..before.size { after.layout().is_unharmed(before, at, buds) }
  claim after.has_grown_from(before, buds)
}

proof fn step_is_made(before: Heap, after: Heap, stamps: Stamps, step: Pin, offset: Int) {
  require after.layout().extends(before), after.layout().has_step(before, stamps, step, offset)
  require every at in 0..before.size { after.layout().is_unharmed(before, at, stamps.buds()) }
  claim after.has_made(before, stamps, step, offset)

  step_spelled_out(before, after.layout(), stamps, step, offset)
  stamp = stamps.by_action[step.label()]
  copied_words_are_a_copy(stamp.source, after, offset)

  cell = Cell { address: Address(step.address() - before.cell_distances[step.address()]) }
  root = stamp.list_at(offset)
  prove before.is_step_on(step, cell) and after.has(cell)
  prove if step.label() < first_graft {
    after.has_opened(before, cell, stamp.site, root)
  } else {
    after.has_spliced(before, cell, offset + stamp.source.size, root)
  }
}

proof fn copied_words_are_a_copy(source: Heap, after: Heap, offset: Int) {
  require after.layout().has_words_of(source, offset), offset + source.size <= after.size
  claim after.has_copy(source, offset)
}
