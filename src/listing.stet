// Shows each plant as nested lists, in the text that `notation` would give. The plants are cut into
// passages, which all cores write. Growth only changes a shoot at its sites, so the text between
// those is copied from its rule, if all of the species are built in.
import ./built_in_species { BuiltInSpecies }
import ./garden { Garden, Plant }
import ./heap { Cell, Heap, ShootChoice }
import ./notation
import ./pages { Page }
import ./shoots { Rules }
import ./sites { label_of, stem_label }
import ./symbols
import ./word { Address }

// Calls `add` with the text, in passages of very roughly `passage_words` words each.
pub fn write<E>(grown: Garden, add: nonblocking fn([u8]) fails E, passage_words: Size = 1 << 17) {
  writers = grown.plants.filter_map(plant => Writer.of(grown.heap, plant))
  if writers.size < grown.plants.size { return write_cell_by_cell(grown, add) }

  // Older shoots have lower addresses, and there's a bud in about every 32 words. So those from
  // this address on cut the plants into about the right number of parts.
  used = grown.heap.used()
  cut_from = if used <= passage_words { used } else { used / passage_words * 32 }

  var trunks = Page {}, cuts = List<Cut>()
  for bed, plant in grown.plants {
    trunks.add("{plant.species.name()}: ")
    writers[bed].write_bud(plant.root.address, 0, edit trunks, (root, first, at) => {
      if root.address >= cut_from { cuts.push(Cut { at, bed, root, first_choice: first }) }
      root.address >= cut_from
    })

    trunks.add("\n")
  }

  pages.write(cuts.size + 1, 48, (number, edit page) => {
    start = if number == 0 { 0 } else { cuts[number - 1].at }
    page.add(trunks.bytes[start..cuts.get(number)?.at else trunks.size])
    if cuts.get(number) is some(cut) {
      writers[cut.bed].write_shoot(cut.root, cut.first_choice, edit page, (_, _, _) => false)
    }
  }, add)
}

// Gives the same text for a healthy garden, but reads all of it from the heap. So it suits any
// species, and damage shows.
pub fn write_cell_by_cell<E>(grown: Garden, add: fn([u8]) fails E) {
  for plant in grown.plants {
    add("{plant.species.name()}: ")
    notation.write(grown.heap, plant.root, piece => add(piece))
    add("\n")
  }
}

// A shoot that was left out of the trunks' text, and where it goes in that.
type Cut { at: Size, bed: Size, root: Cell, first_choice: ShootChoice }

type Writer { store: read Heap, rules: read Rules, scripts: [Script], untouched_from: Size }

// Returns none unless the plant is built in, since no other species has scripts.
fn Writer.of(store: Heap, plant: Plant) -> Writer? {
  from store

  :built_in(built_in) = plant.species else return none
  Writer {
    store,
    rules: shoots.rules(built_in),
    scripts: scripts[Int(built_in)],
    untouched_from: plant.untouched_from,
  }
}

// Writes a bud, or the shoot that it has become unless `is_cut(root, first_choice, page.size)`.
inline fn Writer.write_bud(
  self,
  bud: Address,
  first_choice: ShootChoice,
  edit page: Page,
  is_cut: fn(Cell, ShootChoice, Size) -> Bool,
) {
  held = @store.words()[bud]
  if not held.is_address() {
    page.add([u8(held.value())])
    return
  }

  root = Cell.at(held.value())
  if root.address >= @untouched_from {
    @scripts[@rules.identify(@store, root, first_choice)].whole.add_to(edit page)
  } else if not is_cut(root, first_choice, page.size) {
    @write_shoot(root, first_choice, edit page, is_cut)
  }
}

simd fn Writer.write_shoot(
  self,
  root: Cell,
  first_choice: ShootChoice,
  edit page: Page,
  is_cut: fn(Cell, ShootChoice, Size) -> Bool,
) {
  @store.words().prefetch(root.address + 256)
  script = @scripts[@rules.identify(@store, root, first_choice)]
  for part in script.parts {
    part.lead.add_to(edit page)
    site = Address(Int(root.address) + part.distance)
    if part.label != stem_label {
      @write_bud(site, part.label, edit page, is_cut)
    } else if @store.tag(Cell.at(site)) == :moved {
      @write_twigs(Cell.at(site), edit page)
    }
  }

  script.ending.add_to(edit page)
}

// Writes the grafts between a stem and the cell that was packed after it.
inline fn Writer.write_twigs(self, stem: Cell, edit page: Page) {
  var cell = stem
  loop {
    cell = @store.next(cell) else panic("no rule ends with a stem")
    if cell.address == stem.address + 1 { return }
    :list(twig) = @store.item(cell) else panic("only twigs are grafted")
    @store.words().prefetch(twig.address + 256)
    twig_texts[Int(@store.words()[twig.address].value() != twig_texts[0].bytes[1])].add_to(
      edit page
    )
  }
}

// A short text, which is written by one copy of a fixed size.
type Snippet { bytes: [u8; snippet_room], size: u8 }

const snippet_room = 32

fn Snippet.new(text: [u8]) -> Snippet {
  var snippet = Snippet { bytes: [0; snippet_room], size: u8(text.size) }
  snippet.bytes[..text.size].copy_from(text)
  snippet
}

inline fn Snippet.add_to(self, edit page: Page) {
  page.make_room(page.size + snippet_room)
  page.bytes[page.size..page.size + snippet_room].copy_from(@bytes)
  page.size += @size
}

// A shoot's text, with its brackets: whole, and cut at its sites.
type Script { whole: Snippet, parts: List<Part>, ending: Snippet }

// The text up to a bud or through a stem, and how far that site is from the shoot's root.
type Part { lead: Snippet, distance: i8, label: u8 }

fn Script.new(text: Str, rules: Rules) -> Script {
  (store, root) = notation.packed(text)
  sites = rules.sites_in(store, root)
  whole = "[{text}]".bytes
  var parts = List<Part>(), start = 0
  for at, byte in whole {
    if byte is '[' | ']' { continue }
    label = label_of(byte, bud => rules.first_choice(bud)) else continue
    parts.push(Part {
      lead: Snippet(whole[start..if label == stem_label { at + 1 } else { at }]),
      distance: i8(Int(sites[parts.size].address()) - Int(root.address)),
      label: u8(label),
    })

    start = at + 1
  }

  Script { whole: Snippet(whole), parts, ending: Snippet(whole[start..]) }
}

const scripts = BuiltInSpecies.all.map(built_in => {
  built_in.all_shoots().map(text => Script(text, shoots.rules(built_in)))
})

// The two twigs differ in their first symbol.
const twig_texts = symbols.twigs.map(text => Snippet("[{text}]"))
