import ./helpers { ivy_definition }
import ./notation
import ./rules_file { Definition }

// Returns a plant's text after each of three seasons, in which every stem is grafted.
fn seasons_of(lines: Str) -> List<Text> { grafted_texts(ivy_definition(lines), 3) }

// From `countdown_season` on, it's a countdown that picks every stem.
fn grafted_texts(
  definition: Definition,
  seasons: Size,
  countdown_season: Int? = none,
) -> List<Text> {
  own = OwnSpecies(definition)
  var store = Heap.new(99_999), counts = Census { end: 1 }
  root = store.pack([:atom('A')])
  var gardener =
    OwnGardener(Frozen.of(own), root, random.new(1), 1.0, random.new(2), Grafter(false))
  if countdown_season is not none { agenda.treat_grafts_as_rare(edit gardener.agenda) }
  first_season = if countdown_season is some(season) { 102 - season } else { 1 }
  List.filled_by(seasons, done => {
    gardener.tend(edit store, first_season + done, edit counts)

    var walked = Census {}
    walked.add_list(store, root)
    expect counts == walked and counts.words() == store.used()
    notation.text(store, root)
  })
}

test seasons_of {
  "A=+Z\nZ=*"             => ["[+Z]", "[+[*]]", "[+[*]]"]
  "A=F\ngraft F"          => ["[F]", "[FF]", "[FFFF]"]
  "A=F+\ngraft *"         => ["[F+]", "[F*+]", "[F**+]"]
  "A=F\nB=-\ngraft B"     => ["[F]", "[FB]", "[FB[-]]"]
  "A=F\nB=-\ngraft [F+B]" => ["[F]", "[F[F+B]]", "[F[F+B][F[F+B]+[-]]]"]
}

test "with no graft lines, a stem gets the usual twigs" {
  expect seasons_of("A=F")[2].replace("-", "+") == "[F[+++*][+++*]]"
}

test "a countdown tries each stem once in each season, from the one after it grew" {
  // The grafts and their buds are given no choice, since their picks may differ.
  rules = each("A=F", "A=FA", "A=F[+A]AF\nA=-A\nA=F")
  graft = each("*", "F", "B", "[+*]", "[F+B]")
  definition = ivy_definition("{rules}\nB=F-B\ngraft {graft}")
  expect grafted_texts(definition, 6, each(1..=4)) == grafted_texts(definition, 6)
}
