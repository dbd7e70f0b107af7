// Counts what lists cost.
import bitset { BitSet }
import ./heap { Cell, Heap }
import ./reading
import ./word { Tag }

// How many cells have each tag.
pub data Census { next: Size = 0, end: Size = 0, linked: Size = 0, moved: Size = 0 }

// Counts a list and all the lists inside it, by walking them. Any cells that were counted before
// have to be other cells of the same heap, since more cells than words is how it notices a loop.
pub fn Census.add_list(edit self, store: Heap, first: Cell) {
  reading.each_cell(store, first, cell => @add_cell(store, cell))
}

// The same, but a list that several cells hold is only counted the first time that it's met. Such a
// list mustn't hold another that's shared.
pub fn Census.add_sharing_list(edit self, store: Heap, first: Cell, edit met: Meetings) {
  reading.each_cell_within(
    store,
    first,
    inner => met.is_first(store, inner),
    cell => @add_cell(store, cell),
  )
}

inline fn Census.add_cell(edit self, store: Heap, cell: Cell) {
  if @cells() >= store.used() { panic("no list leads back into itself") }
  match store.tag(cell) {
    :next => @next += 1
    :end => @end += 1
    :linked => @linked += 1
    :moved => {
      // Other readers take the pair's tag on trust.
      pair = store.words()[cell.address].value()
      if store.words()[pair].tag() != :linked { panic("a forwarder leads to a linked pair") }
      @moved += 1
    }
  }
}

// The inner lists that a walk of one heap has met, by their addresses.
pub type Meetings { once: BitSet, twice: BitSet }

pub fn Meetings.new() -> Meetings { Meetings { once: BitSet.new(), twice: BitSet.new() } }

fn Meetings.is_first(edit self, store: Heap, list: Cell) -> Bool {
  if @once.add(list.address) { return true }

  // A list is met again if it's shared, but also if it holds itself. A plain walk panics at that.
  if @twice.add(list.address) {
    var alone = Census {}
    alone.add_list(store, list)
  }

  false
}

pub fn Census.add(edit self, other: Census, times: Size = 1) {
  claim @words() == old @words() + times * other.words()

  @next += times * other.next
  @end += times * other.end
  @linked += times * other.linked
  @moved += times * other.moved
}

// Counts the new cell of a graft, and the move of its stock, which had this tag before the graft.
pub fn Census.add_graft(edit self, stock: Tag, times: Size = 1) {
  claim @words()
    == old @words()
      + times * match stock {
        :next => 4
        :end => 3
        :linked | :moved => 2
      }

  match stock {
    :next => (@next, @moved, @linked) = (@next - times, @moved + times, @linked + times)
    :end => @moved += times  // The new cell ends the list in its place.
    :linked | :moved => @linked += times
  }
}

pub fn Census.cells(self) -> Int { @next + @end + @linked + @moved }

// How many of each a walk follows. A moved cell has one forwarder, and its pair has one link.
pub fn Census.forwarders(self) -> Int { @moved }
pub fn Census.links(self) -> Int { @linked + @moved }

// A linked cell is a pair of words, and a moved cell is a forwarder and a pair.
pub fn Census.words(self) -> Int { @next + @end + 2 * @linked + 3 * @moved }

// How many of the heap's words these counts leave out.
pub spec fn Census.uncounted(self, store: Heap) -> Int { store.used() - @words() }

// What the same lists would take if every cell had a link.
pub fn Census.plain_words(self) -> Int { 2 * @cells() }

// Returns the saving in tenths of a percent, or none if there are no cells. It's rounded down, so
// that it's never overstated.
pub fn Census.saving_per_mille(self) -> Int? {
  claim (result is none) == (@cells() == 0)
  claim if result is some(saving) { saving <= 500 and (saving == 500) == (@linked + @moved == 0) }

  // Against a pair, a packed cell saves a word, a linked one saves none and a moved one costs one.
  claim if result is some(saving) {
    pair_words = 2 * (@next + @end + @linked + @moved)
    saving * pair_words <= 1000 * (@next + @end - @moved) < (saving + 1) * pair_words
  }

  if @cells() == 0 { return none }
  (1000 * (@plain_words() - @words())).floor_div(@plain_words())
}

expect Census { next: 7, end: 1 }.saving_per_mille() == 500
expect Census { next: 999_999, linked: 1 }.saving_per_mille() == 499
expect Census { moved: 1, end: 1, linked: 1, next: 1 }.saving_per_mille() == 125
expect Census { moved: 2, end: 1 }.saving_per_mille() == -167
expect Census {}.saving_per_mille() is none

test "a census finds every word, forwarders and links included" {
  var store = Heap.new(99), census = Census {}
  root = store.pack([:atom('a'), :list(store.pack([:atom('b'), :atom('c')]))])
  _ = store.graft(root, :atom('x'))
  census.add_list(store, root)
  expect census == Census { next: 1, end: 2, linked: 1, moved: 1 }
  expect census.cells() == 5 and census.words() == store.used()
}

test "counting a graft agrees with a walk, whatever the stock's tag" {
  var store = Heap.new(99), counted = Census {}
  root = store.pack([:atom('a'), :atom('b')])
  last = store.next(root) else panic("the run has two cells")
  scion = store.graft(root, :atom('x'))
  stock = each(root, scion, last, store.pack([:atom('c'), :atom('d')]))
  counted.add_list(store, stock)
  counted.add_graft(store.tag(stock))

  var walked = Census {}
  _ = store.graft(stock, :atom('y'))
  walked.add_list(store, stock)
  expect counted == walked
}

test "a census reaches any depth" {
  depth = 300_000
  var store = Heap.new(2 * depth + 1), census = Census {}, root = store.pack([:atom('a')])
  for _ in 0..depth { root = store.pack([:list(root), :atom('b')]) }
  census.add_list(store, root)
  expect census == Census { next: depth, end: depth + 1 }
}
