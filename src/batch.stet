part of heap

// Many changes to a heap at once, on all cores. They're listed in batches first, which only reads
// the heap and says how many words each batch takes. So every batch knows where its words go, and
// the heap ends up word for word as if the changes had been made one at a time.
import parallel

// Every copy writes this many words, which takes a few vector instructions and no loop.
pub const stamp_words = 24

pub type ShootChoice = Int where 0 <= it < 4
pub type TwigChoice = Int where 0 <= it < 2

// What a step does. The actions below `first_graft` put a copy of a shoot in a cell. The rest graft
// a copy of a twig after a cell that's packed, or from `regraft` on, one that has a link.
type Action = Int where 0 <= it < action_count

const first_graft = 4
const regraft = 6
const action_count = 8

// Has an action, and the address of the one old word that it changes.
type Step { bits: u32 }

fn Step.new(action: Action, address: Address) -> Step {
  Step { bits: (address << 3) | u32(action) }
}

fn Step.action(self) -> Action { Int(@bits & 7) }

fn Step.address(self) -> Address { @bits >> 3 }

// The new words of an action, as they'd be at address 0.
type Stamp {
  words: [Word; stamp_words] = [word.blank; stamp_words],
  size: Address = 0,
  target: Address = 0,  // Which of them the old word comes to refer to.
}

fn Stamp.new(words: [Word], target: Address) -> Stamp {
  require words.size <= stamp_words

  var stamp = Stamp { size: Address(words.size), target }
  stamp.words[..words.size].copy_from(words)
  stamp
}

// The lists that batches can copy into a heap.
pub type Stamps { by_action: [Stamp; action_count] = [Stamp {}; action_count] }

pub fn Stamps.new() -> Stamps { Stamps {} }

pub fn Stamps.set_shoot(edit self, choice: ShootChoice, source: Heap, root: Cell) {
  @by_action[choice] = Stamp(source.words(), root.address)
}

// A graft's words are the twig, the new cell's pair and any pair for the stock. The blanks depend
// on the stock.
pub fn Stamps.set_twig(edit self, choice: TwigChoice, source: Heap, root: Cell) {
  scion = Cell { address: Address(source.size) }
  var words = copy source.words()
  words.extend([encode(:linked, :list(root)), word.blank])
  @by_action[regraft + choice] = Stamp(words, scion.address)
  words.extend([word.blank, link_to(scion)])
  @by_action[first_graft + choice] = Stamp(words, scion.address + 2)
}

// A list of changes. Of the batches that are applied together, only one step may name each cell.
pub type Batch { steps: List<Step> = [], counts: [Size; action_count] = [0; action_count] }

pub fn Batch.new() -> Batch { Batch {} }

pub fn Batch.clear(edit self) {
  @steps.clear()
  @counts = [0; action_count]
}

inline fn Batch.add(edit self, action: Action, address: Address) {
  @steps.push(Step(action, address))
  @counts[action] += 1
}

// Lists a `copy_in` of a shoot, and a `set_item` that puts the copy in a cell that hasn't moved.
pub inline fn Batch.open(edit self, cell: Cell, shoot: ShootChoice) { @add(shoot, cell.address) }

// Lists a `copy_in` of a twig, and a `graft` of the copy after a cell that doesn't end its list.
pub inline fn Batch.graft(edit self, store: Heap, stock: Cell, twig: TwigChoice) {
  match store.tag(stock) {
    :next => @add(first_graft + twig, stock.address)
    :linked | :moved => @add(regraft + twig, store.locate(stock) + 1)
    :end => panic("a batch can't graft onto the end of a list")
  }
}

pub fn Batch.openings(self, shoot: ShootChoice) -> Size { @counts[shoot] }

// Returns how many grafts of this twig move their stocks.
pub fn Batch.first_grafts(self, twig: TwigChoice) -> Size { @counts[first_graft + twig] }

pub fn Batch.regrafts(self, twig: TwigChoice) -> Size { @counts[regraft + twig] }

fn Batch.words(self, stamps: Stamps) -> Size {
  var words = 0
  for action, count in @counts { words += count * stamps.by_action[action].size }
  words
}

// Drops the first step that doesn't fit, and all that follow it.
fn Batch.cut_to(edit self, stamps: Stamps, room: Size) {
  var words = @words(stamps)
  while words > room and @steps.pop() is some(step) {
    @counts[step.action()] -= 1
    words -= stamps.by_action[step.action()].size
  }
}

// Makes the batches' changes, in order. If one doesn't fit, this stops there and returns false, and
// the batches are left with just the steps that were made.
pub fn Heap.apply(edit self, stamps: Stamps, edit batches: [Batch]) -> Bool {
  // Batch `k` gets the new words from `bounds[k]` up to `bounds[k + 1]`.
  var bounds: List<Int> = [0], all_fit = true
  for k, edit batch in batches {
    room = @capacity - @size - bounds[k]
    if not all_fit {
      batch.clear()
    } else if batch.words(stamps) > room {
      batch.cut_to(stamps, room)
      all_fit = false
    }

    bounds.push(bounds[k] + batch.words(stamps))
  }

  start = @size
  added = bounds[batches.size]
  @make_room(added) catch _ { panic("the batches were cut to fit") }
  add_words(@memory[..start], edit @memory[start..], bounds, stamps, batches)
  change_words(edit @memory[..start], bounds, stamps, batches)
  @size = start + added
  all_fit
}

fn add_words(earlier: [Word], edit spare: [Word], bounds: [Int], stamps: Stamps, batches: [Batch]) {
  parallel.parts(edit spare, bounds, (k, edit part) => {
    write_steps(earlier, edit part, earlier.size + bounds[k], stamps, batches[k].steps)
  })
}

// Fills `part`, which starts at address `start`, with the steps' new words.
simd fn write_steps(
  earlier: [Word],
  edit part: [Word],
  start: Size,
  stamps: Stamps,
  steps: [Step],
) {
  var at = 0
  for step in steps {
    action = step.action()
    stamp = stamps.by_action[action]
    offset = Address(start + at)
    if at + stamp_words <= part.size {
      // The next step overwrites any that are too many.
      for k in 0..stamp_words { part[at + k] = stamp.words[k].relocated(offset) }
    } else {
      for k in 0..Int(stamp.size) { part[at + k] = stamp.words[k].relocated(offset) }
    }

    at += stamp.size
    if action >= regraft {
      part[at - 1] = earlier[step.address()]
    } else if action >= first_graft {
      part[at - 3] = link_to(Cell { address: step.address() + 1 })
      part[at - 2] = earlier[step.address()].retagged(:linked)
    }
  }
}

// A change to an old word, whose step's new words start at `offset`.
type Change { step: Step, offset: Address }

// Each batch gets the stretch of old words where its cells seem to be. The changes that fall
// outside it are left for one core to make, so this is quickest if the batches are in address
// order.
fn change_words(edit earlier: [Word], bounds: [Int], stamps: Stamps, batches: [Batch]) {
  start = earlier.size
  stretches = stretch_bounds(batches)
  leftovers = parallel.map_parts(edit earlier, stretches, (k, edit stretch) => {
    change_stretch(edit stretch, stretches[k], start + bounds[k], stamps, batches[k].steps)
  })

  for changes in leftovers {
    for change in changes {
      edit held = earlier[change.step.address()]
      held = changed(held, change.step.action(), change.offset, stamps)
    }
  }
}

// A stretch ends with the last cell that its batch opens.
fn stretch_bounds(batches: [Batch]) -> List<Int> {
  first = batches.first()?.steps.first_where(step => step.action() < first_graft)
  var bounds: List<Int> = [first.map(step => Int(step.address())) else 0]
  for k, batch in batches {
    last = batch.steps.last_where(step => step.action() < first_graft)
    bounds.push(max(bounds[k], last.map(step => Int(step.address()) + 1) else 0))
  }

  bounds
}

// Makes the changes that are in `stretch`, which starts at address `low`, and returns the others.
fn change_stretch(
  edit stretch: [Word],
  low: Size,
  start: Size,
  stamps: Stamps,
  steps: [Step],
) -> List<Change> {
  var others = List<Change>(), offset = start
  for step in steps {
    at = Int(step.address()) - low
    if 0 <= at < stretch.size {
      stretch[at] = changed(stretch[at], step.action(), Address(offset), stamps)
    } else {
      others.push(Change { step, offset: Address(offset) })
    }

    offset += stamps.by_action[step.action()].size
  }

  others
}

inline fn changed(held: Word, action: Action, offset: Address, stamps: Stamps) -> Word {
  target = offset + stamps.by_action[action].target
  if action >= regraft { return link_to(Cell { address: target }) }
  if action >= first_graft { return word.of_address(:moved, target) }
  if held.tag() == :moved { panic("a batch can't open a cell that has moved") }
  word.of_address(held.tag(), target)
}
