import ./notation

// Has a countdown take over in season 101, however likely grafts are.
pub fn treat_grafts_as_rare(edit agenda: Agenda) { agenda.picking = :in_turn_at_first }

test "only rare grafts start a countdown, in whichever season after the 100th is begun first" {
  (chance, season) = (each(0.0, 0.0099, 0.01), each(100, 101, 102, 1 << 56))
  (store, stem) = notation.packed("F")
  var agenda = Agenda(Pin.at(stem.address, stem_label), chance), picks = random.new(1)
  agenda.begin_season(season, edit picks, proof_only(store))
  expect (agenda.picking is :by_countdown(_)) == (chance == 0.0099 and season > 100)
}
