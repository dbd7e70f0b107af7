import ./garden { Garden }
import ./growth { grow }
import ./helpers { panic_of }
import ./notation { packed }
import ./plan { Plan }
import ./species { built_in_beds }

fn atoms(text: Str) -> List<Item> { text.bytes.map(byte => Item.atom(byte)) }

fn Heap.tags(self) -> List<Tag> { @words().map(held => held.tag()) }

test "a packed run takes one word for each cell" {
  var heap = Heap.new(9)
  list = heap.pack(atoms("abc"))
  expect notation.text(heap, list) == "abc"
  expect heap.tags() == [:next, :next, :end]
}

test "a cell can hold a list" {
  var heap = Heap.new(9)
  outer = heap.pack(atoms("ab"))
  inner = heap.pack(atoms("xy"))
  heap.set_item(outer, :list(inner))
  expect notation.text(heap, outer) == "[xy]b" and heap.used() == 4
}

test "a run that doesn't fit takes no words, and one that just fits takes the last" {
  var heap = Heap.new(4)
  _ = heap.pack(atoms("ab"))
  expect heap.pack(atoms("cde")) fails Full {}
  last = heap.pack(atoms("cd"))
  expect notation.text(heap, last) == "cd" and heap.used() == 4
}

test "a graft into a packed run moves one cell, and leaves a forwarder" {
  var heap = Heap.new(9)
  a = heap.pack(atoms("abc"))
  b = heap.next(a) else panic("the run has three cells")
  _ = heap.graft(b, :atom('x'))
  expect notation.text(heap, a) == "abxc"
  expect heap.next(a) == b and heap.item(b) == :atom('b')
  expect heap.words() == [
    word.of_atom(:next, 'a'),
    word.of_address(:moved, 5),
    word.of_atom(:end, 'c'),
    word.of_atom(:linked, 'x'),
    word.of_address(:end, 2),
    word.of_atom(:linked, 'b'),
    word.of_address(:end, 3),
  ]
}

test "a cell moves only once, however often it's grafted" {
  var heap = Heap.new(99)
  a = heap.pack(atoms("a"))
  for item in atoms("xyz") { _ = heap.graft(a, item) }
  expect notation.text(heap, a) == "azyx"
  expect heap.tags().count(tag => tag == :moved) == 1
}

test "a graft needs room for all of its words" {
  spare = each(0..=4)
  var heap = Heap.new(2 + spare)
  a = heap.pack(atoms("ab"))
  _ = heap.graft(a, :atom('x')) catch _ { a }
  expect (notation.text(heap, a), heap.used()) == if spare == 4 { ("axb", 6) } else { ("ab", 2) }
}

test "a copy has its own branches, links and forwarders" {
  var source = Heap.new(99)
  root = source.pack([:atom('a'), :list(source.pack(atoms("bc")))])
  _ = source.graft(root, :atom('x'))

  var heap = Heap.new(2 * source.used())
  first = heap.copy_in(source, root)
  second = heap.copy_in(source, root)
  heap.set_item(first, :atom('z'))
  expect notation.text(heap, first) == "zx[bc]" and notation.text(heap, second) == "ax[bc]"
  expect heap.copy_in(source, root) fails Full {}
}

test "a heap keeps its words when it takes more memory" {
  run_count = 1 << 16
  var heap = Heap.new(3 * run_count)
  runs = List.filled_by(run_count, _ => heap.pack(atoms("abc")))
  expect runs.all(run => notation.text(heap, run) == "abc")
  expect heap.pack(atoms("d")) fails Full {}
}

// These damage a garden as no call could, so they're here, where its words can be written.
fn grafted_garden(shares_twigs: Bool) -> Garden {
  grow(Plan {
    beds: built_in_beds([:oak, :pine]),
    seasons: 3,
    words: 999,
    grafts: 100.0,
    shares_twigs,
  })
}

test "a walk catches a list that's cut short at any word" {
  var grown = grafted_garden(each(false, true))
  at = each(0..grown.heap.used())
  held = grown.heap.memory[at]
  if held.tag() == :end { return }
  is_pair = grown.heap.words().has(word.of_address(:moved, Address(at)))
  grown.heap.memory[at] = encode(:end, if held.tag() == :moved { :atom('F') } else { decode(held) })
  expect panic_of(() => { _ = grown.walk() })
    == if is_pair {
      "a forwarder leads to a linked pair"
    } else {
      "each plant's walk agrees with its counts"
    }
}

test "a walk catches a list that never ends" {
  var grown = grafted_garden(each(false, true))
  at = grown.heap.tags().find(:linked) else panic("it has grafts")
  grown.heap.memory[at + 1] = link_to(Cell.at(Address(at)))
  expect panic_of(() => { _ = grown.walk() }) == "no list leads back into itself"
}

// The plain version: every cell has an item and a link, and is known by its place in a list.
type PlainItem = atom(u8) | list(Int)
type PlainCell { item: PlainItem, next: Int?, is_packed: Bool }

// A call's numbers pick from the cells that have been made so far.
type Pick = atom(u8) | list(u8)
type Call = pack(Pick, List<Pick>) | set_item(u8, Pick) | graft(u8, Pick)

// A heap and its plain version. `references[i]` was taken when `plain[i]` was made.
type Twins { heap: Heap, plain: List<PlainCell> = [], references: List<Cell> = [], room: Int }

fn Twins.plain_item(self, pick: Pick) -> PlainItem {
  match pick {
    :list(n) if @plain.size > 0 => :list(Int(n) % @plain.size)
    :atom(n) | :list(n) => :atom(n)
  }
}

fn Twins.heap_item(self, item: PlainItem) -> Item {
  match item {
    :atom(n) => :atom(n)
    :list(index) => :list(@references[index])
  }
}

fn Twins.pack(edit self, items: [PlainItem]) {
  heap_items = items.map(item => @heap_item(item))
  if items.size > @room {
    expect @heap.pack(heap_items) fails Full {}
    return
  }

  @room -= items.size
  var rest: Cell? = @heap.pack(heap_items)
  for index, item in items {
    cell = rest else panic("the run ends early")
    @references.push(cell)
    next = if index + 1 < items.size { some(@plain.size + 1) } else { none }
    @plain.push(PlainCell { item, next, is_packed: true })
    rest = @heap.next(cell)
  }
}

fn Twins.graft(edit self, stock: Int, item: PlainItem) {
  next = @plain[stock].next
  words = (if @plain[stock].is_packed { 2 } else { 0 }) + (if next is none { 1 } else { 2 })
  heap_item = @heap_item(item)
  if words > @room {
    expect @heap.graft(@references[stock], heap_item) fails Full {}
    return
  }

  @room -= words
  @references.push(@heap.graft(@references[stock], heap_item))
  @plain[stock].next = @plain.size
  @plain[stock].is_packed = false
  @plain.push(PlainCell { item, next, is_packed: next is none })
}

fn Twins.apply(edit self, call: Call) {
  match call {
    :pack(first, rest) => @pack(([first] + rest).map(pick => @plain_item(pick)))
    :set_item(n, pick) => if @plain.size > 0 {
      index = Int(n) % @plain.size
      item = @plain_item(pick)
      @heap.set_item(@references[index], @heap_item(item))
      @plain[index].item = item
    }
    :graft(n, pick) => if @plain.size > 0 { @graft(Int(n) % @plain.size, @plain_item(pick)) }
  }
}

test "every reference ever taken reads as in plain linked lists" (capacity: u8, calls: List<Call>) {
  var twins = Twins { heap: Heap.new(capacity), room: capacity }
  for call in calls {
    twins.apply(call)
    expect twins.heap.used() == capacity - twins.room
    for index, cell in twins.references {
      plain = twins.plain[index]
      expect twins.heap.item(cell) == twins.heap_item(plain.item)
      expect twins.heap.next(cell) == plain.next.map(next => twins.references[next])
    }
  }
}

// What a test does to one cell of a heap, in a batch or by the calls that a batch stands for.
type Order = leave | open(ShootChoice) | graft(TwigChoice)

const shoot_texts: List<Text> = ["a", "b[c]", "[[d]e]f[g]", "abcdefghijk[lmnopqrstuvw]"]
const twig_texts: List<Text> = ["x", "[y]z"]

fn sample_stamps() -> Stamps {
  var stamps = Stamps.new('F')
  for choice, text in shoot_texts {
    stamps.set_shoot(choice, 'F', packed(text).0, packed(text).1)
  }

  for choice, text in twig_texts { stamps.set_twig(choice, packed(text).0, packed(text).1) }
  stamps
}

// The plain version of a batch's step.
fn Heap.obey(edit self, cell: Cell, order: Order, shared: [Cell?]) {
  match order {
    :leave => {}
    :open(choice) => {
      (source, root) = packed(shoot_texts[choice])
      branch = @copy_in(source, root)
      @set_item(cell, :list(branch))
    }
    :graft(choice) if shared[choice] is some(twig) => _ = @graft(cell, :list(twig))
    :graft(choice) => {
      (source, root) = packed(twig_texts[choice])
      @check_room(source.used() + @graft_words(cell))
      branch = @copy_in(source, root)
      _ = @graft(cell, :list(branch))
    }
  }
}

// Each round has its batches, and each of those has orders for cells that are picked by number.
test "batches leave the same words as their calls do, one at a time" (
  spare: u8,
  is_roomy: Bool,
  is_shared: [Bool; twig_choices],
  rounds: List<List<List<(u8, Order)>>>,
) {
  var plain = Heap.new(16 + if is_roomy { 99_999 } else { Int(spare) })
  first = plain.pack(atoms("FFFFFFFFFFFFFFFF"))

  // Any list in the heap will do for a shared twig.
  var stamps = sample_stamps(), shared: [Cell?; twig_choices] = [none; twig_choices]
  for choice in 0..twig_choices {
    if not is_shared[choice] { continue }
    twig = Cell { address: first.address + Address(7 + choice) }
    stamps.share_twig(choice, twig)
    shared[choice] = twig
  }

  var fast = copy plain
  var cells = List.filled_by(16, k => Cell { address: first.address + Address(k) })
  for round in rounds {
    var batches = List<Batch>(), named = Set<Int>(), all_fit = true, made = 0
    cell_count = cells.size
    for orders in round {
      batch = Batch(
        orders.size,
        (edit steps) => for (number, order) in orders {
          index = Int(number) % cell_count
          cell = cells[index]
          if named.has(index) { continue }
          match (order, fast.tag(cell)) {
            (:leave, _) | (:open(_), :moved) | (:graft(_), :end) => continue
            (:open(_), _) | (:graft(_), :next) if fast.item(cell) != :atom('F') => continue
            (:open(choice), _) => steps.open(cell, choice)
            (:graft(choice), _) => steps.graft(fast, cell, choice)
          }

          named.add(index)
          if all_fit {
            plain.obey(cell, order, shared) catch _ { all_fit = false }
          }

          if all_fit { made += 1 }
          if all_fit and order is :graft(_) {
            cells.push(plain.next(cell) else panic("it was grafted"))
          }
        },
      )

      batches.push(batch)
    }

    expect fast.apply(stamps, edit batches) == all_fit
    expect fast.words() == plain.words()
    expect batches.sum(batch => batch.steps.all().size) == made
    expect batches.sum(batch => batch.counts.sum()) == made
  }
}

// Applies each list of steps as a batch, to a heap that has every kind of word:
//
//     0       1       2       3          4           5      6         7          8         9
//     next F  next F  next x  next list  moved to 8  end F  linked F  link to 5  linked F  link to 6
fn apply_to_sample(stamps: Stamps, lists: [List<Pin>]) {
  var heap = Heap.new(999)
  first = heap.pack(atoms("FFxFFF")) catch _ { panic("there's room") }
  heap.set_item(Cell.at(3), :list(first))
  _ = heap.graft(Cell.at(4), :atom('F')) catch _ { panic("there's room") }

  var batches =
    lists.map(pins => Batch(pins.size, (edit steps) => for pin in pins { steps.pins.add(pin) }))
  _ = heap.apply(stamps, edit batches)
}

const refusal = "a batch has a step that doesn't suit its cell"

test "a step is refused unless its word is one that its action is for" {
  (action, address) = (each(0..label_count), Address(each(0..12)))
  suits = match action {
    0..=3 => address is 0 | 1 | 5
    4 | 5 => address is 0 | 1
    else => address is 7 | 9
  }

  outcome = panic_of(() => apply_to_sample(sample_stamps(), [[Pin.at(address, action)]]))
  expect if suits { outcome is none } else { outcome == refusal }
}

test "a second step on one word is refused, in the same batch or another" {
  (first, second) = each(
    (Pin.at(1, 0), Pin.at(1, 0)),
    (Pin.at(1, 0), Pin.at(1, first_graft)),
    (Pin.at(1, first_graft), Pin.at(1, 0)),
    (Pin.at(1, first_graft), Pin.at(1, first_graft)),
    (Pin.at(9, regraft), Pin.at(9, regraft)),
  )
  expect panic_of(() => apply_to_sample(sample_stamps(), [[first, second]])) == refusal
  expect panic_of(() => apply_to_sample(sample_stamps(), [[first], [second]])) == refusal
}

test "a step is refused if its stamp was never set" {
  step = each(Pin.at(0, 0), Pin.at(0, first_graft), Pin.at(9, regraft))
  expect panic_of(() => apply_to_sample(Stamps.new('F'), [[step]])) == refusal
}
