part of heap

// Many changes to a heap at once, on all cores. They're listed in batches first, which only reads
// the heap and says how many words each batch takes. So every batch knows where its words go, and
// the heap ends up word for word as if the changes had been made one at a time.
import ./pins { Label, Pin, PinRow, Pins, label_count }

// A list of changes. Of the batches that are applied together, only one step may name each cell.
pub type Batch { steps: Pins, counts: [Size; label_count] }

// Returns the batch of the steps that `list` adds, of which there may be up to `most`.
pub inline fn Batch.new(most: Size, list: fn(edit Steps)) -> Batch {
  var steps = Steps { pins: Pins(most) }
  list(edit steps)
  Batch { counts: steps.pins.count_labels(), steps: steps.pins }
}

// A batch's steps, while they're being listed.
pub type Steps { pins: Pins }

// Lists a `copy_in` of a shoot, and a `set_item` that puts the copy in a packed cell. That has
// to hold the shoot's bud.
pub inline fn Steps.open(edit self, cell: Cell, shoot: ShootChoice) {
  @pins.add(Pin.at(cell.address, shoot))
}

// Lists a `copy_in` of a twig, and a `graft` of the copy after a cell. If that's packed, it has
// to hold the stamps' `stock`, and mustn't end its list.
pub inline fn Steps.graft(edit self, store: Heap, stock: Cell, twig: TwigChoice) {
  @pins.add(match store.tag(stock) {
    :next | :end => Pin.at(stock.address, first_graft + twig)
    :linked | :moved => Pin.at(store.locate(stock) + 1, regraft + twig)
  })
}

// Lists a routine's steps, for the copy that has this root.
pub inline fn Steps.follow(edit self, routine: Routine, root: Cell) {
  @pins.add_row(routine.steps, root.address)
}

// A few steps on the cells of a small list, none of which has moved.
pub type Routine { steps: PinRow }

pub fn Routine.new(root: Cell) -> Routine { Routine { steps: PinRow(root.address) } }

pub fn Routine.open(edit self, cell: Cell, shoot: ShootChoice) {
  @steps.add(Pin.at(cell.address, shoot))
}

pub fn Routine.graft(edit self, stock: Cell, twig: TwigChoice) {
  @steps.add(Pin.at(stock.address, first_graft + twig))
}

pub fn Batch.openings(self, shoot: ShootChoice) -> Size { @counts[shoot] }

// Returns how many grafts of this twig move their stocks.
pub fn Batch.first_grafts(self, twig: TwigChoice) -> Size { @counts[first_graft + twig] }

pub fn Batch.regrafts(self, twig: TwigChoice) -> Size { @counts[regraft + twig] }

fn Batch.words(self, stamps: Stamps) -> Size {
  var words = 0
  for action, count in @counts { words += count * stamps.by_action[action].words.size }
  words
}

// Drops the first step that doesn't fit, and all that follow it.
fn Batch.cut_to(edit self, stamps: Stamps, room: Size) {
  var words = @words(stamps)
  while words > room {
    action = @steps.pop().label()
    @counts[action] -= 1
    words -= stamps.by_action[action].words.size
  }
}

// Makes the batches' changes, in order. If one doesn't fit, this stops there and returns false, and
// the batches are left with just the steps that were made. It's only tested: it doesn't keep up
// `cell_distances`, so the claims that need a sound heap say nothing of the one that it leaves.
pub fn Heap.apply(edit self, stamps: Stamps, edit batches: [Batch]) -> Bool {
  // Batch `k` gets the new words from `bounds[k]` up to `bounds[k + 1]`.
  var bounds: List<Int> = [0], all_fit = true
  for k, edit batch in batches {
    room = @capacity - @size - bounds[k]
    if not all_fit {
      batch = Batch(0, (edit _) => {})
    }

    if batch.words(stamps) > room {
      batch.cut_to(stamps, room)
      all_fit = false
    }

    bounds.push(bounds[k] + batch.words(stamps))
  }

  start = @size
  added = bounds[batches.size]
  @make_room(added) catch _ { panic("the batches were cut to fit") }

  // The new words come first, since they copy old links that are about to change.
  add_words(@memory[..start], edit @memory[start..], bounds, stamps, batches)
  change_words(edit @memory[..start], bounds, stamps, batches)
  @size = start + added
  all_fit
}
