part of heap

// Many changes to a heap at once, on all cores. They're listed in batches first, which only reads
// the heap and says how many words each batch takes. So every batch knows where its words go, and
// the heap ends up word for word as if the changes had been made one at a time.
import ./pins { Label, Pin, PinRow, Pins, label_count, with_label }

// A list of changes. Of the batches that are applied together, only one step may name each cell.
pub type Batch { steps: Pins, counts: [Size; label_count] }
  claim every action in 0..label_count { @counts[action] == with_label(@steps.all(), action) }

// Returns the batch of the steps that `list` adds, of which there may be up to `most`.
pub inline fn Batch.new(most: Size, list: fn(edit Steps)) -> Batch {
  var steps = Steps { pins: Pins(most) }
  list(edit steps)
  Batch { counts: steps.pins.count_labels(), steps: steps.pins }
}

// A batch's steps, while they're being listed.
pub type Steps { pins: Pins }

// Lists a `copy_in` of a shoot, and a `set_item` that puts the copy in a packed cell. That has
// to hold the shoot's bud.
pub inline fn Steps.open(edit self, cell: Cell, shoot: ShootChoice) {
  claim @pins.all() == (old self).pins.all() + [Pin.at(cell.address, shoot)]

  @pins.add(Pin.at(cell.address, shoot))
}

// Lists a `copy_in` of a twig, and a `graft` of the copy after a cell. If that's packed, it has
// to hold the stamps' `stock`, and mustn't end its list. If they share the twig, it isn't copied.
pub inline fn Steps.graft(edit self, store: Heap, stock: Cell, twig: TwigChoice) {
  // It adds one step, which is a graft of that twig on that cell, however the cell is stored.
  claim @pins.all().last() is some(step)
    and @pins.all() == (old self).pins.all() + [step]
    and (step.label() == first_graft + twig or step.label() == regraft + twig)
    and (not store.has(stock) or store.is_step_on(step, stock))

  @pins.add(match store.tag(stock) {
    :next | :end => Pin.at(stock.address, first_graft + twig)
    :linked | :moved => Pin.at(store.locate(stock) + 1, regraft + twig)
  })
}

// Lists a routine's steps, for the copy that has this root.
pub inline fn Steps.follow(edit self, routine: Routine, root: Cell) {
  @pins.add_row(routine.steps, root.address)
}

// A few steps on the cells of a small list, none of which has moved.
pub type Routine { steps: PinRow }

pub fn Routine.new(root: Cell) -> Routine { Routine { steps: PinRow(root.address) } }

pub fn Routine.open(edit self, cell: Cell, shoot: ShootChoice) {
  @steps.add(Pin.at(cell.address, shoot))
}

pub fn Routine.graft(edit self, stock: Cell, twig: TwigChoice) {
  @steps.add(Pin.at(stock.address, first_graft + twig))
}

pub fn Batch.openings(self, shoot: ShootChoice) -> Size { @counts[shoot] }

// Returns how many grafts of this twig move their stocks.
pub fn Batch.first_grafts(self, twig: TwigChoice) -> Size { @counts[first_graft + twig] }

pub fn Batch.regrafts(self, twig: TwigChoice) -> Size { @counts[regraft + twig] }

fn Batch.words(self, stamps: Stamps) -> Size {
  claim never panics
  claim result == stamps.words_for(@steps.all())

  proof words_by_action(stamps, @steps.all(), label_count)
  var words = 0
  for action, count in @counts {
    invariant words == stamps.words_below(@steps.all(), action)

    words += count * stamps.by_action[action].words.size
  }

  words
}

// Drops the first step that doesn't fit, and all that follow it.
fn Batch.cut_to(edit self, stamps: Stamps, room: Size) {
  spec listed = (old self).steps.all()
  claim never panics
  claim @steps.all().is_prefix_of(listed) and stamps.words_for(@steps.all()) <= room
  claim if listed.get(@steps.all().size) is some(dropped) {
    stamps.words_for(@steps.all()) + stamps.size_of(dropped) > room
  }

  var words = @words(stamps)
  while words > room {
    invariant @steps.all().is_prefix_of(listed) and words == stamps.words_for(@steps.all())

    // The batch's own claim holds after each step that's dropped.
    invariant every action in 0..label_count { @counts[action] == with_label(@steps.all(), action) }

    action = @steps.pop().label()
    @counts[action] -= 1
    words -= stamps.by_action[action].words.size
  }
}

// Drops the first step that doesn't fit in `room` words, and all that follow it in any batch.
// Returns whether they all fit.
fn cut_to_fit(edit batches: [Batch], stamps: Stamps, room: Size) -> Bool {
  claim never panics
  claim stamps.words_for_all(batches) <= room
  claim if result {
    identical(batches, old batches)
  } else {
    any k in 0..batches.size {
      is_cut_in(k, batches, old batches, stamps, room - stamps.words_for_all(batches))
    }
  }

  var left = room
  for k in 0..batches.size {
    invariant identical(batches, old batches) and left == room - stamps.words_for_all(batches[..k])

    words = batches[k].words(stamps)
    if words > left {
      batches[k].cut_to(stamps, left)
      for later in k + 1..batches.size { batches[later].clear() }

      prove stamps.words_for_all(batches[k + 1..]) == 0
      prove stamps.words_for_all(batches) == room - left + stamps.words_for(batches[k].steps.all())
      return false
    }

    left -= words
  }

  true
}

fn Batch.clear(edit self) {
  @steps.clear()
  @counts = [0; label_count]
}

// Whether `kept` is all of `listed` up to a step of batch `k`, which needs more than `spare` words.
spec fn is_cut_in(k: Int, kept: [Batch], listed: [Batch], stamps: Stamps, spare: Int) -> Bool {
  0 <= k < kept.size == listed.size
    and (every earlier in 0..k { identical(kept[earlier], listed[earlier]) })
    and kept[k].steps.all().is_prefix_of(listed[k].steps.all())
    and (every later in k + 1..kept.size { kept[later].steps.all().is_empty() })
    and listed[k].steps.all().get(kept[k].steps.all().size) is some(dropped)
    and stamps.size_of(dropped) > spare
}

spec fn Stamps.size_of(self, step: Pin) -> Int {
  claim 0 <= result <= row_words

  @by_action[step.label()].words.size
}

// How many words the steps add.
spec fn Stamps.words_for(self, steps: [Pin]) -> Int {
  claim 0 <= result <= row_words * steps.size

  steps.sum(step => @size_of(step))
}

pub spec fn Stamps.words_for_all(self, batches: [Batch]) -> Int {
  claim result >= 0

  batches.sum(batch => @words_for(batch.steps.all()))
}

// How many words the steps add whose actions are below `end`, from the count of each action.
spec fn Stamps.words_below(self, steps: [Pin], end: Int) -> Int {
  require 0 <= end <= label_count
  claim 0 <= result <= end * row_words * steps.size

  if end == 0 { return 0 }
  @words_below(steps, end - 1) + with_label(steps, end - 1) * @by_action[end - 1].words.size
}

proof fn words_by_action(stamps: Stamps, steps: [Pin], end: Int) {
  require 0 <= end <= label_count
  claim stamps.words_below(steps, end)
    == steps.sum(step => if step.label() < end { stamps.size_of(step) } else { 0 })
}

// How many words it adds for the shoots below this choice.
pub spec fn Batch.shoot_words(self, stamps: Stamps, end: Int) -> Int {
  require 0 <= end <= shoot_choices

  stamps.words_below(@steps.all(), end)
}

// How many words it adds for grafts of the twigs below this choice.
pub spec fn Batch.twig_words(self, stamps: Stamps, end: Int) -> Int {
  require 0 <= end <= twig_choices

  if end == 0 { return 0 }
  twig = end - 1
  @twig_words(stamps, twig)
    + @first_grafts(twig) * stamps.by_action[first_graft + twig].words.size
    + @regrafts(twig) * stamps.by_action[regraft + twig].words.size
}

pub proof fn words_by_choice(stamps: Stamps, batch: Batch) {
  claim stamps.words_for_all([batch])
    == batch.shoot_words(stamps, shoot_choices) + batch.twig_words(stamps, twig_choices)

  words_by_action(stamps, batch.steps.all(), label_count)
  unfold stamps.words_below(batch.steps.all(), label_count) 5
}
