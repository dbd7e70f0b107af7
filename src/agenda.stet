// Says which sites of a plant to tend in each season, which are all of its buds and the stems that
// chance picks. It never reads the plant, so a season costs nothing for the cells that can't
// change.
import random { Rng }
import ./countdown { Countdown }
import ./heap { Cell, Heap }
import ./own_species { Sprig }
import ./pins { Label, Pin }
import ./sites { are_cells_of, stem_label }
import ./word { Address }

pub type Agenda {
  due: List<Pin> = [],    // This season's sites, in order.
  done: Size = 0,         // How many of those have had their turn.
  later: List<Pin> = [],  // Next season's, so far.
  graft_chance: F64,
  picking: Picking,
}

// How the stems are picked.
type Picking =
  | no_grafts                   // A stem never changes, so it isn't kept.
  | in_turn                     // Each stem is among the sites, and is tried when its turn comes.
  | in_turn_at_first            // The same, but grafts are rare, so a countdown will take over.
  | by_countdown(CountedStems)  // The stems are kept apart, and their grafts follow the buds.

type CountedStems {
  countdown: Countdown,
  stems: List<Pin> = [],
  tried: Size = 0,  // How many of them have had this season's try.
}

// From this season on, grafts with less than this chance are picked by a countdown. No built-in
// plant lives so long. With a higher chance, a graft comes in about every hundred tries at worst.
const first_countdown_season = 101
const rare_chance = 0.01

fn Picking.for_chance(chance: F64) -> Picking {
  if chance == 0.0 {
    :no_grafts
  } else if chance < rare_chance {
    :in_turn_at_first
  } else {
    :in_turn
  }
}

pub fn Agenda.new(seed: Pin, graft_chance: F64) -> Agenda {
  Agenda { later: [seed], graft_chance, picking: Picking.for_chance(graft_chance) }
}

// Whether it only refers to this heap's cells.
pub spec fn Agenda.refers_to(self, store: Heap) -> Bool {
  are_cells_of(@due, store)
    and are_cells_of(@later, store)
    and if @picking is :by_countdown(counted) { are_cells_of(counted.stems, store) }
}

// Adds a new site for next season. It comes just after the site that was last tended, which is
// where it's read, unless a countdown picked that one.
pub fn Agenda.add(edit self, address: Address, label: Label) {
  if label != stem_label {
    @later.push(Pin.at(address, label))
  } else if @picking is not :no_grafts {
    @later.push(Pin.at(address, stem_label))
  }
}

// Adds the sites of the sprig's copy that starts at this offset, and gives its buds this label.
pub inline fn Agenda.add_copy(
  edit self,
  sprig: Sprig,
  offset: Size,
  buds: Label,
  store: ProofOnly<Heap>,
) {
  proved require store.has_copy(sprig.cutting.words, offset) and @refers_to(store)

  claim @refers_to(store)

  for site in sprig.sites {
    label = if site.label() == stem_label { stem_label } else { buds }
    @add(Address(offset + site.address()), label)
  }
}

pub inline fn Agenda.begin_season(edit self, season: Int, edit picks: Rng, store: ProofOnly<Heap>) {
  proved require @refers_to(store)

  claim @refers_to(store)

  if season >= first_countdown_season and @picking is :in_turn_at_first | :by_countdown(_) {
    @count_down(edit picks)
  }

  swap(edit @due, edit @later)
  @later.clear()
  @done = 0
}

// Starts the countdown if it's still to start, and gives it the stems that are among the sites.
// This happens between seasons, so a stem isn't tried in the one that it grew in.
inline fn Agenda.count_down(edit self, edit picks: Rng) {
  if @picking is :in_turn_at_first {
    @picking = :by_countdown(CountedStems { countdown: Countdown(@graft_chance, edit picks) })
  }

  if edit @picking is :by_countdown(counted) {
    for site in @later {
      if site.label() == stem_label { counted.stems.push(site) }
    }

    @later.retain(site => site.label() != stem_label)
    counted.tried = 0
  }
}

// Returns the next bud to open or stem to graft, or none once the season's work is done.
pub inline fn Agenda.next_site(edit self, edit picks: Rng, store: ProofOnly<Heap>) -> Pin? {
  proved require @refers_to(store)

  claim @refers_to(store)
  claim if result is some(site) { store.has(Cell.at(site.address())) }

  while @done < @due.size {
    site = @due[@done]
    @done += 1
    if site.label() != stem_label { return site }

    @later.push(site)
    if picks.chance(@graft_chance) { return site }
  }

  if edit @picking is :by_countdown(counted) { counted.next_hit(edit picks) } else { none }
}

fn CountedStems.next_hit(edit self, edit picks: Rng) -> Pin? {
  hit = try @countdown.next_hit(@tried, @stems.size, edit picks)
  @tried = hit + 1
  @stems[hit]
}

// Passes over the coming seasons that have no work, so those mustn't be begun. Returns how many
// there are, or none if there will never be any more work.
pub fn Agenda.rest(edit self) -> Size? {
  if not @later.is_empty() { return 0 }
  if edit @picking is :by_countdown(counted) and not counted.stems.is_empty() {
    return counted.countdown.skip_seasons(counted.stems.size)
  }

  none
}
