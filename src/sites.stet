// A site is a cell that growth can change, so it holds a stem or a bud. It's kept as a pin, whose
// label says which.
import ./heap { Cell, Heap }
import ./pins { Label, Pin }
import ./reading
import ./symbols

// A bud's label is any of those below this, and tells its gardener how to pick the bud's rule.
pub const stem_label: Label = 4

// Returns none if a cell with this atom isn't a site.
pub inline fn label_of(atom: u8, bud_label: fn(u8) -> Label) -> Label? {
  match symbols.symbol(atom) {
    :stem => stem_label
    :bud => bud_label(atom)
    :left | :right | :shorten(_) | :blossom => none
  }
}

// Returns the sites of a list and of those inside it, in the order that they're read.
pub inline fn find_sites(store: Heap, root: Cell, bud_label: fn(u8) -> Label) -> List<Pin> {
  var sites = List<Pin>()
  reading.each_cell(store, root, cell => {
    if store.item(cell) is :atom(atom) and label_of(atom, bud_label) is some(label) {
      sites.push(Pin.at(cell.address, label))
    }
  })

  sites
}

pub spec fn are_cells_of(sites: [Pin], store: Heap) -> Bool {
  every site in sites { store.has(Cell.at(site.address())) }
}
