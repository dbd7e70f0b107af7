import ./notation

// Returns a plant's text after each of three seasons, in which every stem is grafted.
fn seasons_of(lines: Str) -> List<Text> {
  kind = OwnSpecies(rules_file.parse("species ivy 30\n{lines}")[0])
  var store = Heap.new(999), counts = Census { end: 1 }
  root = store.pack([:atom('A')])
  var gardener =
    OwnGardener(Frozen.of(kind), root, random.new(1), 1.0, random.new(2), Grafter(false))
  List.filled_by(3, _ => {
    gardener.tend(edit store, edit counts)
    var walked = Census {}
    walked.add_list(store, root)
    expect counts == walked and counts.words() == store.used()
    notation.text(store, root)
  })
}

test seasons_of {
  "A=+Z\nZ=*"             => ["[+Z]", "[+[*]]", "[+[*]]"]
  "A=F\ngraft F"          => ["[F]", "[FF]", "[FFFF]"]
  "A=F+\ngraft *"         => ["[F+]", "[F*+]", "[F**+]"]
  "A=F\nB=-\ngraft B"     => ["[F]", "[FB]", "[FB[-]]"]
  "A=F\nB=-\ngraft [F+B]" => ["[F]", "[F[F+B]]", "[F[F+B][F[F+B]+[-]]]"]
}

test "with no graft lines, a stem gets the usual twigs" {
  expect seasons_of("A=F")[2].replace("-", "+") == "[F[+++*][+++*]]"
}
