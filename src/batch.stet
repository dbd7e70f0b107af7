part of heap

// Many changes to a heap at once, on all cores. They're listed in batches first, which only reads
// the heap and says how many words each batch takes. So every batch knows where its words go, and
// the heap ends up word for word as if the changes had been made one at a time.
import parallel
import ./pins { Label, Pin, PinRow, Pins, label_count }

pub type ShootChoice = Int where 0 <= it < 4
pub type TwigChoice = Int where 0 <= it < 2

// A step is a pin on the one old word that it changes, and its label is its action. The actions
// below `first_graft` put a copy of a shoot in a bud. The rest graft a copy of a twig after a cell
// that's packed, or from `regraft` on, one that has a link.
type Action = Label

const first_graft = 4
const regraft = 6

// The new words of an action, as they'd be at address 0.
type Stamp {
  words: Row,
  target: u8,  // Which of them the old word comes to refer to.
  site: u8,    // The atom that the old word has to hold, unless it's a link.
}

fn Stamp.new(words: [Word], target: Address, site: u8) -> Stamp {
  Stamp { words: Row(words), target: u8(target), site }
}

// The lists that batches can copy into a heap.
pub type Stamps {
  by_action: [Stamp; label_count],
  stock: u8,  // The atom in every cell that they graft onto.
}

pub fn Stamps.new(stock: u8) -> Stamps {
  Stamps { by_action: [Stamp([], 0, 0); label_count], stock }
}

// The shoot only goes in a cell that holds the atom `bud`.
pub fn Stamps.set_shoot(edit self, choice: ShootChoice, bud: u8, source: Heap, root: Cell) {
  @by_action[choice] = Stamp(source.words(), root.address, bud)
}

// A graft's words are the twig, the new cell's pair and any pair for the stock. The blank is for
// the link to the rest of the stock's list.
pub fn Stamps.set_twig(edit self, choice: TwigChoice, source: Heap, root: Cell) {
  scion = Cell { address: Address(source.size) }
  var words = copy source.words()
  words.extend([encode(:linked, :list(root)), word.blank])
  @by_action[regraft + choice] = Stamp(words, scion.address, @stock)
  words.extend([word.of_atom(:linked, @stock), link_to(scion)])
  @by_action[first_graft + choice] = Stamp(words, scion.address + 2, @stock)
}

// A list of changes. Of the batches that are applied together, only one step may name each cell.
pub type Batch { steps: Pins, counts: [Size; label_count] }

// Returns the batch of the steps that `list` adds, of which there may be up to `most`.
pub inline fn Batch.new(most: Size, list: fn(edit Steps)) -> Batch {
  var steps = Steps { pins: Pins(most) }
  list(edit steps)
  Batch { counts: steps.pins.count_labels(), steps: steps.pins }
}

// A batch's steps, while they're being listed.
pub type Steps { pins: Pins }

// Lists a `copy_in` of a shoot, and a `set_item` that puts the copy in a packed cell. That has
// to hold the shoot's bud.
pub inline fn Steps.open(edit self, cell: Cell, shoot: ShootChoice) {
  @pins.add(Pin.at(cell.address, shoot))
}

// Lists a `copy_in` of a twig, and a `graft` of the copy after a cell. If that's packed, it has
// to hold the stamps' `stock`, and mustn't end its list.
pub inline fn Steps.graft(edit self, store: Heap, stock: Cell, twig: TwigChoice) {
  @pins.add(match store.tag(stock) {
    :next | :end => Pin.at(stock.address, first_graft + twig)
    :linked | :moved => Pin.at(store.locate(stock) + 1, regraft + twig)
  })
}

// Lists a routine's steps, for the copy that has this root.
pub inline fn Steps.follow(edit self, routine: Routine, root: Cell) {
  @pins.add_row(routine.steps, root.address)
}

// A few steps on the cells of a small list, none of which has moved.
pub type Routine { steps: PinRow }

pub fn Routine.new(root: Cell) -> Routine { Routine { steps: PinRow(root.address) } }

pub fn Routine.open(edit self, cell: Cell, shoot: ShootChoice) {
  @steps.add(Pin.at(cell.address, shoot))
}

pub fn Routine.graft(edit self, stock: Cell, twig: TwigChoice) {
  @steps.add(Pin.at(stock.address, first_graft + twig))
}

pub fn Batch.openings(self, shoot: ShootChoice) -> Size { @counts[shoot] }

// Returns how many grafts of this twig move their stocks.
pub fn Batch.first_grafts(self, twig: TwigChoice) -> Size { @counts[first_graft + twig] }

pub fn Batch.regrafts(self, twig: TwigChoice) -> Size { @counts[regraft + twig] }

fn Batch.words(self, stamps: Stamps) -> Size {
  var words = 0
  for action, count in @counts { words += count * stamps.by_action[action].words.size }
  words
}

// Drops the first step that doesn't fit, and all that follow it.
fn Batch.cut_to(edit self, stamps: Stamps, room: Size) {
  var words = @words(stamps)
  while words > room {
    action = @steps.pop().label()
    @counts[action] -= 1
    words -= stamps.by_action[action].words.size
  }
}

// Makes the batches' changes, in order. If one doesn't fit, this stops there and returns false, and
// the batches are left with just the steps that were made. It's only tested: it doesn't keep up
// `cell_distances`, so the claims that need a sound heap say nothing of the one that it leaves.
pub fn Heap.apply(edit self, stamps: Stamps, edit batches: [Batch]) -> Bool {
  // Batch `k` gets the new words from `bounds[k]` up to `bounds[k + 1]`.
  var bounds: List<Int> = [0], all_fit = true
  for k, edit batch in batches {
    room = @capacity - @size - bounds[k]
    if not all_fit {
      batch = Batch(0, (edit _) => {})
    }

    if batch.words(stamps) > room {
      batch.cut_to(stamps, room)
      all_fit = false
    }

    bounds.push(bounds[k] + batch.words(stamps))
  }

  start = @size
  added = bounds[batches.size]
  @make_room(added) catch _ { panic("the batches were cut to fit") }

  // The new words come first, since they copy old links that are about to change.
  add_words(@memory[..start], edit @memory[start..], bounds, stamps, batches)
  change_words(edit @memory[..start], bounds, stamps, batches)
  @size = start + added
  all_fit
}

fn add_words(earlier: [Word], edit spare: [Word], bounds: [Int], stamps: Stamps, batches: [Batch]) {
  parallel.parts(edit spare, bounds, (k, edit part) => {
    write_steps(earlier, edit part, earlier.size + bounds[k], stamps, batches[k].steps.all())
  })
}

// Fills `part`, which starts at address `start`, with the steps' new words.
simd fn write_steps(earlier: [Word], edit part: [Word], start: Size, stamps: Stamps, steps: [Pin]) {
  var at = 0
  for index, step in steps {
    // Old links are far apart, so the processor doesn't fetch them ahead by itself.
    if steps.get(index + 64) is some(ahead) and ahead.label() >= regraft {
      earlier.prefetch(ahead.address())
    }

    if not stamps.can_write(step, earlier) { refuse_step() }

    action = step.label()
    row = stamps.by_action[action].words
    part.prefetch(at + 512)
    part.prefetch(at + 528)
    if at + row_words <= part.size and RowOffset.of(start + at) is some(offset) {
      // The next step overwrites any that are too many.
      for k in 0..row_words { part[at + k] = row.relocated(k, offset) }
    } else {
      for k in 0..row.size { part[at + k] = row.word(k).relocated(Address(start + at)) }
    }

    // A graft's new cell links to whatever followed the stock.
    at += row.size
    if action >= regraft {
      part[at - 1] = earlier[step.address()]
    } else if action >= first_graft {
      part[at - 3] = link_to(Cell { address: step.address() + 1 })
    }
  }
}

// Whether the step's stamp was set, and it names an old word, which for a regraft is a link.
inline fn Stamps.can_write(self, step: Pin, earlier: [Word]) -> Bool {
  at = Int(step.address())
  @by_action[step.label()].words.size > 0
    and at < earlier.size
    and (step.label() < regraft or (at > 0 and earlier[at - 1].tag() == :linked))
}

// A change to an old word, whose step's new words start at `offset`.
type Change { step: Pin, offset: Address }

// Each batch gets the stretch of old words where its cells seem to be. The changes that fall
// outside it are left for one core to make, so this is quickest if the batches are in address
// order.
fn change_words(edit earlier: [Word], bounds: [Int], stamps: Stamps, batches: [Batch]) {
  used = earlier.size
  stretches = stretch_bounds(batches)
  leftovers = parallel.map_parts(edit earlier, stretches, (k, edit stretch) => {
    change_stretch(
      edit stretch,
      stretches[k],
      used,
      used + bounds[k],
      stamps,
      batches[k].steps.all(),
    )
  })

  for changes in leftovers {
    for index, change in changes {
      if changes.get(index + 24) is some(ahead) { earlier.prefetch(ahead.step.address()) }
      edit held = earlier[change.step.address()]
      held = changed(held, change.step.label(), change.offset, used, stamps)
    }
  }
}

// A stretch ends with the last cell that its batch opens.
fn stretch_bounds(batches: [Batch]) -> List<Int> {
  first = batches.first()?.steps.all().first_where(step => step.label() < first_graft)
  var bounds: List<Int> = [first.map(step => Int(step.address())) else 0]
  for k, batch in batches {
    last = batch.steps.all().last_where(step => step.label() < first_graft)
    bounds.push(max(bounds[k], last.map(step => Int(step.address()) + 1) else 0))
  }

  bounds
}

// Makes the changes that are in `stretch`, which starts at address `low`, and returns the others.
fn change_stretch(
  edit stretch: [Word],
  low: Size,
  used: Size,
  start: Size,
  stamps: Stamps,
  steps: [Pin],
) -> List<Change> {
  var others = List<Change>(), offset = start
  for step in steps {
    at = Int(step.address()) - low
    if 0 <= at < stretch.size {
      stretch.prefetch(at + 512)
      stretch[at] = changed(stretch[at], step.label(), Address(offset), used, stamps)
    } else {
      others.push(Change { step, offset: Address(offset) })
    }

    offset += stamps.by_action[step.label()].words.size
  }

  others
}

// Returns what an action makes of an old word, in a heap that had `used` words before the batches.
inline fn changed(held: Word, action: Action, offset: Address, used: Size, stamps: Stamps) -> Word {
  if not stamps.can_change(action, held, used) { refuse_step() }

  target = offset + stamps.by_action[action].target
  if action >= regraft { return link_to(Cell { address: target }) }
  if action >= first_graft { return word.of_address(:moved, target) }
  held.pointed_at(target)
}

// Whether the word is one that the action is for. A word that a step has changed refers to new
// words, so no second step can change it.
inline fn Stamps.can_change(self, action: Action, held: Word, used: Size) -> Bool {
  if action >= regraft { return held.value() < used }
  site = @by_action[action].site
  if action >= first_graft { held == word.of_atom(:next, site) } else { held.is_packed_atom(site) }
}

// Nothing is proved of the code that lists steps, so each is checked as it's made.
fn refuse_step() -> never { panic("a batch has a step that doesn't suit its cell") }
