// These tests run the real main on a simulated machine.
import system { FakeEnv, FakeLog }
import unix { FakeTerminal }
import server/scenarios { CommandResult, run_command }
import ./census { Census }
import ./garden { Plant }
import ./heap { Cell, Heap }
import ./helpers { BuiltIns, MixedBeds, beds_of, definition_of, own_kind, panic_of }

fn with_tool(scene: fn()) { scenarios.run(main, autostart: false, scene) }

test "with no grafts, the report shows a saving of half" with scenarios {
  // A pine's first shoot has 17 cells in 3 lists, and a fern's has 23 in 3.
  expected = """
    plant   cells  words  as two-word cells  saving
    pine       18     18                 36   50.0%
    fern       24     24                 48   50.0%
    garden     42     42                 84   50.0%

    Tags: 34 next, 8 end, 0 linked, 0 moved.
    Heap: 42 of 1,000 32-bit words used.

    """
  with_tool(() => {
    expect run_command("pine fern --seasons 1 --words 1000 --show nothing")
      == CommandResult { stdout: expected }
  })
}

test "the report counts what grafts cost" with scenarios {
  // The pine has 18 cells after one season and 17 + 2 * 13 more after two. Its one old stem gets a
  // graft, which adds 5 cells in 8 words.
  expected = """
    plant   cells  words  as two-word cells  saving
    pine       66     69                132   47.7%
    garden     66     69                132   47.7%

    Tags: 50 next, 14 end, 1 linked, 1 moved.
    Heap: 69 of 1,000 32-bit words used.

    """
  with_tool(() => {
    expect run_command("pine --seasons 2 --words 1000 --grafts 100 --show nothing")
      == CommandResult { stdout: expected }
  })
}

test "each view is printed above the same report" with scenarios {
  (view, expected) = each(
    ("picture --width 3 --height 1", "⢀ ⡀\n▔▔▔\n"),
    ("lists", "oak: A\nreed: A\n"),
    ("words", "0  end     A\n1  end     A\n"),
  )
  with_tool(() => {
    sizes = run_command("oak reed --seasons 0 --show nothing").stdout
    expect run_command("oak reed --seasons 0 --show {view}").stdout == expected + sizes
  })
}

test "a full heap is reported, and isn't an error" with scenarios {
  with_tool(() => {
    full = run_command("pine --words 20 --grafts 0")
    expect full.exit_code == 0 and full.stdout.ends_with("""
      Heap: 18 of 20 32-bit words used.
      The heap filled in season 2, so growth stopped. Every plant is intact.
      Cells held: 18, where two-word cells would allow 10.

      """)
    expect run_command("--words 0").stdout.contains("The heap filled before every seed was sown")
  })
}

test "a small garden grows in the largest heap" with scenarios {
  expected = """
    plant     cells    words  as two-word cells  saving
    oak       9,575    9,593             19,150   49.9%
    fern     75,601   75,697            151,202   49.9%
    pine     42,763   42,817             85,526   49.9%
    garden  127,939  128,107            255,878   49.9%

    Tags: 105,702 next, 22,125 end, 56 linked, 56 moved.
    Heap: 128,107 of 536,870,912 32-bit words used.

    """
  with_tool(() => {
    expect run_command("--seasons 8 --words 536870912 --show nothing")
      == CommandResult { stdout: expected }
  })
}

const default_report = """
  plant    cells   words  as two-word cells  saving
  oak      1,773   1,773              3,546   50.0%
  fern     8,388   8,397             16,776   49.9%
  pine     4,772   4,781              9,544   49.9%
  garden  14,933  14,951             29,866   49.9%

  Tags: 12,285 next, 2,636 end, 6 linked, 6 moved.
  Heap: 14,951 of 16,777,216 32-bit words used.

  """

test "a walk adds a last line to the report, in every view" with scenarios {
  view = each(View.all).name
  with_tool(() => {
    unwalked = run_command("--show {view}").stdout
    expect unwalked.ends_with(default_report)
    expect run_command("--walk --show {view}")
      == CommandResult { stdout: "{unwalked}Walked: cells 14,933, forwarders 6, links 12.\n" }
  })
}

test "a walk of no plants is reported, after the lines about a full heap" with scenarios {
  expected = """
    plant   cells  words  as two-word cells  saving
    garden      0      0                  0       -

    Tags: 0 next, 0 end, 0 linked, 0 moved.
    Heap: 0 of 0 32-bit words used.
    The heap filled before every seed was sown, so growth stopped. Every plant is intact.
    Cells held: 0, where two-word cells would allow 0.
    Walked: cells 0, forwarders 0, links 0.

    """
  with_tool(() => {
    expect run_command("--words 0 --show nothing --walk") == CommandResult { stdout: expected }
  })
}

test "a walk's lists have their grafts" with scenarios {
  expected = """
    oak: [F[+++*][---*][+++6[F[---*][+++7[F[+++6A][8A][---6A]]][--7[F[++7A][---7A]]]]][8[F[---*][+++7[F[++7A][---7A]]][--7[F[+++7A][--7A]]]]][---6[F[+++*][+++7[F[+++6A][8A][---6A]]][--7[F[+++7A][--7A]]]]]]
    plant   cells  words  as two-word cells  saving
    oak       158    171                316   45.8%
    garden    158    171                316   45.8%

    Tags: 110 next, 39 end, 5 linked, 4 moved.
    Heap: 171 of 16,777,216 32-bit words used.
    Walked: cells 158, forwarders 4, links 9.

    """
  with_tool(() => {
    expect run_command("oak --seasons 3 --grafts 100 --show lists --walk")
      == CommandResult { stdout: expected }
  })
}

test "a walk's lists are whole when the heap fills" with scenarios {
  expected = """
    fern: [F[---*][++++++4A]F[------4A]-8A]
    plant   cells  words  as two-word cells  saving
    fern       29     32                 58   44.8%
    garden     29     32                 58   44.8%

    Tags: 22 next, 5 end, 1 linked, 1 moved.
    Heap: 32 of 35 32-bit words used.
    The heap filled in season 2, so growth stopped. Every plant is intact.
    Cells held: 29, where two-word cells would allow 17.
    Walked: cells 29, forwarders 1, links 2.

    """
  with_tool(() => {
    expect run_command("fern --seasons 2 --grafts 100 --words 35 --show lists --walk")
      == CommandResult { stdout: expected }
  })
}

shared type Screen { bytes: List<u8> = [] }

Screen is Stdout {
  fn write(edit self, data: [u8]) { @bytes.extend(data) }

  fn flush(self) -> Stdout.flush { :done }

  fn write_unbuffered(edit self, data: [u8], _more_ms: Int) -> Stdout.write_unbuffered {
    @write(data)
    :done
  }
}

fn printed(grown: Garden, options: Options) -> Text {
  with Stdout = Screen {}, Terminal = FakeTerminal { attached: false } {
    show(grown, options)
    Stdout.bytes.utf8_lossy()
  }
}

test "a species that's written as a built-in one is gives the same output in its bed" (
  kinds: BuiltIns,
  written_beds: u8,
  seasons: u8,
  words: u16,
  grafts: Percent,
  seed: Int,
  shares_twigs: Bool,
  view: View,
) {
  plan = Plan { species: garden.built_in(kinds), seasons, words, grafts, seed, shares_twigs }
  var beds = copy plan.species
  for bed, kind in kinds {
    if ((written_beds >> (bed % 8)) & 1) == 0 { beds[bed] = own_kind(definition_of(kind)) }
  }

  (written, original) = (garden.grow(Plan { ..plan, species: beds }), garden.grow(plan))
  expect written.heap.words() == original.heap.words()

  options = Options { species: [], rules: none, share: false, show: view, walk: false, width: 80 }
  expect printed(written, options) == printed(original, options)
}

test "a walk's lists show a damaged atom, wherever it is" {
  options = Options {
    species: [],
    rules: none,
    seasons: 3,
    grafts: 100.0,
    share: false,
    show: :lists,
    walk: true,
    width: 80,
  }

  var grown = garden.grow(options.plan(garden.built_in([:oak])))
  healthy = printed(grown, options)

  cell = each(cells_of(grown.heap, grown.plants[0].root))
  :atom(atom) = grown.heap.item(cell) else return
  grown.heap.set_item(cell, :atom('?'))
  damaged = printed(grown, options)
  expect damaged.count("?") == 1 and damaged.replace("?", "{Char(atom)}") == healthy
}

fn cells_of(store: Heap, first: Cell) -> List<Cell> {
  var cells: List<Cell> = [first]
  if store.item(first) is :list(inner) { cells += cells_of(store, inner) }
  if store.next(first) is some(after) { cells += cells_of(store, after) }
  cells
}

test "a list that's cut short stops a walk, and nothing is printed" {
  // The plant's counts are for "F+A", but its second word ends the list. No word is missing, so the
  // report's own check would pass.
  var store = Heap.new(9)
  root = store.pack([:atom('F'), :atom('+')])
  _ = store.pack([:atom('A')])
  plant = Plant { species: :built_in(:oak), root, census: Census { next: 2, end: 1 } }
  damaged = Garden { heap: store, plants: [plant], ending: :grown }

  options = Options {
    species: [],
    rules: none,
    share: false,
    show: each(View.all),
    walk: true,
    width: 80,
  }

  with Stdout = Screen {}, Terminal = FakeTerminal { attached: false } {
    expect panic_of(() => {
      show(damaged, options) catch _ {}
    }) == "each plant's walk agrees with its counts"

    expect Stdout.bytes.is_empty()
  }
}

test "narrow beds are drawn as they are, with a line about the width" with scenarios {
  drawn = " ⣤⣄ ⢀⣴⡇ ⢠⣦\n⠘⢻⠛ ⠻⡟⠋ ✿⡿⠆\n▔▔▔▔▔▔▔▔▔▔▔\n"
  with_tool(() => {
    expect run_command("--width 11") == CommandResult {
      stdout: drawn + default_report,
      stderr: "garden: the beds are too narrow; try --width 12\n",
    }

    expect run_command("--width 12").stderr == ""
    expect run_command("--width 11 --show {each("lists", "words", "nothing")}").stderr == ""
  })
}

test "only the plants that were sown need room" with scenarios {
  expected = """
     ⢀   ⡀
    ▔▔▔▔▔▔▔
    plant   cells  words  as two-word cells  saving
    oak         1      1                  2   50.0%
    fern        1      1                  2   50.0%
    garden      2      2                  4   50.0%

    Tags: 0 next, 2 end, 0 linked, 0 moved.
    Heap: 2 of 2 32-bit words used.
    The heap filled before every seed was sown, so growth stopped. Every plant is intact.
    Cells held: 2, where two-word cells would allow 1.
    Walked: cells 2, forwarders 0, links 0.

    """
  with_tool(() => {
    expect run_command("--words 2 --width 7 --walk") == CommandResult {
      stdout: expected,
      stderr: "garden: the beds are too narrow; try --width 8\n",
    }

    expect run_command("--words 2 --width 8").stderr == ""
  })
}

test "too many plants for any width are told so" with scenarios {
  with_tool(() => {
    crowded = run_command("{"oak ".repeat(251)}--seasons 1")
    expect crowded.exit_code == 0
      and crowded.stderr == "garden: the beds are too narrow; try 250 plants or fewer\n"
  })
}

test "bad options are refused" with scenarios {
  arguments = each(
    "cactus",
    "--words 536870913",
    "--words -1",
    "--seasons -1",
    "--seed x",
    "--grafts 100.1",
    "--grafts -1",
    "--grafts nan",
    "--width 0",
    "--height 1001",
    "--walk=yes",
    "--share=yes",
  )
  with_tool(() => {
    refused = run_command(arguments)
    expect refused.exit_code == 2 and refused.stdout == "" and refused.stderr != ""
  })
}

// Runs the command with this file as own.txt.
fn run_with_rules(file: Str, arguments: Str) -> CommandResult {
  scenarios.write_file("own.txt", file)
  run_command("--rules own.txt {arguments}")
}

test "with no SPECIES, the garden is the file's, with its own grafts" with scenarios {
  file = """
    # A climber.
    species vine 22.5
    A=F[+8B]9A
    B=F*
    graft [-6A]

      species cane 0
      graft F
      A=F

    """
  expected = """
    vine: [F[-6A][-6[F[+8B]9A]][+8[F[-6A]*]]9[F[-6A][+8[F*]]9[F[+8B]9A]]]
    cane: [FFFF]
    plant   cells  words  as two-word cells  saving
    vine       49     59                 98   39.7%
    cane        5     10                 10    0.0%
    garden     54     69                108   36.1%

    Tags: 27 next, 17 end, 5 linked, 5 moved.
    Heap: 69 of 16,777,216 32-bit words used.
    Walked: cells 54, forwarders 5, links 10.

    """
  with_tool(() => {
    expect run_with_rules(file, "--seasons 3 --grafts 100 --show lists --walk")
      == CommandResult { stdout: expected }
  })
}

test "a graft may be one symbol, and the saving may be negative" with scenarios {
  file = "species pole 0\nA=FFFF\ngraft *\n"
  expected = """
     0  end     list at 1
     1  moved   to 7
     2  moved   to 11
     3  moved   to 15
     4  moved   to 18
     5  linked  *
     6          link to 2
     7  linked  F
     8          link to 5
     9  linked  *
    10          link to 3
    11  linked  F
    12          link to 9
    13  linked  *
    14          link to 4
    15  linked  F
    16          link to 13
    17  end     *
    18  linked  F
    19          link to 17
    plant   cells  words  as two-word cells  saving
    pole        9     20                 18  -11.2%
    garden      9     20                 18  -11.2%

    Tags: 0 next, 2 end, 3 linked, 4 moved.
    Heap: 20 of 16,777,216 32-bit words used.
    Walked: cells 9, forwarders 4, links 7.

    """
  with_tool(() => {
    expect run_with_rules(file, "--seasons 2 --grafts 100 --show words --walk")
      == CommandResult { stdout: expected }
  })
}

test "a file's species grow beside built-in ones" with scenarios {
  file = """
    species elm 12
    A=F[++7A][---7A]
    A=F[+++7A][--7A]
    A=F[+++6A][8A][---6A]

    """
  expected = """
          ⢀⣤⡴⡖✿✿⣄⣀                ⡀⢠⣠⡦⣗⠋
          ⣹⣿⣷✿⣿⣿⣶⣯⡇             ⣄⢰⣷⡯⣯⣿⡃
        ⣀⣰✿⣿⣿✿⣿⣿✿⣿⣿⣦          ⢠ ⢿⡷⡽⢿⣿⣧
       ⣼⣿⣿✿⠛⢿⢿⣿⡏✿✿✿⣾⡿         ⢿⣷⣿✿⣿⣾⣷⣦⡀
       ⠸⢿✿⠛⠳⢼⡀⡇⣸⠮✿✿⣿⠇       ⣸⣄⡹⣿✿⣷⣮⣿⣵⣥⣀
         ⠈   ⠱⡷⠁  ⠛⠁        ⢹⣿✿⣿⣿⠟✿⣿⢿⠛⠉⠁
              ⡇             ⠈⢛⣿⣿⢼  ⠈
              ⡇               ⠉⠉⢸
    ▔▔▔▔▔▔▔▔▔▔▔▔▔▔▔▔▔▔▔▔▔▔▔▔▔▔▔▔▔▔▔▔▔▔▔▔▔▔▔▔
    plant    cells   words  as two-word cells  saving
    elm     13,257  13,363             26,514   49.6%
    fern    76,296  76,799            152,592   49.6%
    garden  89,553  90,162            179,106   49.6%

    Tags: 75,827 next, 13,318 end, 207 linked, 201 moved.
    Heap: 90,162 of 16,777,216 32-bit words used.

    """
  with_tool(() => {
    expect run_with_rules(file, "elm fern --seasons 8 --grafts 5 --seed 7 --width 40 --height 8")
      == CommandResult { stdout: expected }
  })
}

test "a plant of short stems is scaled to its bed" with scenarios {
  file = "species big 25\nA=B\nB=F[+7B][-7B]\nspecies small 25\nA=555555B\nB=F[+7B][-7B]\n"
  expected = """
            ⢀⣠⣴⣾⣿⣿⣿⣿⣿⣿⣷⣦⣄⡀                ⢀⣠⣴⣾⣿⣿⣿⣿⣿⣿⣷⣦⣄⡀
          ⢀⣴⣿⣿⣿⠟⢿⡟⡷⢾⢻⡿⠻⣿⣿⣿⣦⡀            ⢀⣴⣿⣿⣿⠟⢿⡟⡷⢾⢻⡿⠻⣿⣿⣿⣦⡀
          ⢸⣿⣛⣢⣘⢆ ⢳⠁⠈⡞ ⡰⣃⣔⣛⣿⡇            ⢸⣿⣛⣢⣘⢆ ⢳⠁⠈⡞ ⡰⣃⣔⣛⣿⡇
          ⠸⣿⡋  ⠉⠒⢼  ⡧⠒⠉  ⢙⣿⠇            ⠸⣿⡋  ⠉⠒⢼  ⡧⠒⠉  ⢙⣿⠇
                 ⠘⢄⡠⠃                          ⠘⢄⡠⠃
                  ⠈⡇                            ⠈⡇
                   ⡇                             ⡇
                   ⡇                             ⡇
    ▔▔▔▔▔▔▔▔▔▔▔▔▔▔▔▔▔▔▔▔▔▔▔▔▔▔▔▔▔▔▔▔▔▔▔▔▔▔▔▔▔▔▔▔▔▔▔▔▔▔▔▔▔▔▔▔▔▔▔▔
    plant    cells   words  as two-word cells  saving
    big     18,425  18,425             36,850   50.0%
    small   18,431  18,431             36,862   50.0%
    garden  36,856  36,856             73,712   50.0%

    Tags: 24,570 next, 12,286 end, 0 linked, 0 moved.
    Heap: 36,856 of 16,777,216 32-bit words used.

    """
  with_tool(() => {
    expect run_with_rules(file, "--grafts 0 --seasons 12 --height 8 --width 60")
      == CommandResult { stdout: expected }
  })
}

test "a short plant is drawn no wider than one of full length would be" with scenarios {
  file = "species bush 25\nA=5F[+A][-A]\nspecies stick 30\nA=555F\n"
  expected = """
      ⢠ ⠘⡼✿  ⢣✿ ⡄
     ⠈✿⠱⢄⣇✿ ✿⣸⡠⠎✿⠁
       ✿⠉⢣   ⡜⠉✿
       ✿  ⢣ ⡜  ✿     ✿⠉⠉⠉⠉⢹⠉⠉⠉⠉✿
       ⠈⠉⠑⠒⢻⠒⠊⠉⠁          ⢸
           ⢸              ⢸
           ⢸              ⢸
           ⢸              ⢸
           ⢸              ⢸
           ⢸              ⢸
    ▔▔▔▔▔▔▔▔▔▔▔▔▔▔▔▔▔▔▔▔▔▔▔▔▔▔▔▔▔▔
    plant   cells  words  as two-word cells  saving
    bush      176    201                352   42.8%
    stick      20     24                 40   40.0%
    garden    196    225                392   42.6%

    Tags: 113 next, 62 end, 13 linked, 8 moved.
    Heap: 225 of 16,777,216 32-bit words used.

    """
  with_tool(() => {
    expect run_with_rules(file, "--grafts 100 --seasons 4 --height 10 --width 30")
      == CommandResult { stdout: expected }
  })
}

test "growth stops at the first step that doesn't fit, however large" with scenarios {
  file = """
    species comb 90
    A=FZ
    Z=F[+F]F[+F]F[+F]F[+F]F[+F]F[+F]F[+F]F[+F]F[+F]F[+F]
    graft *
    species moss 45
    A=*A

    """
  expected = """
    moss: [*[*A]]
    comb: [F*Z]
    moss: [*A]
    plant   cells  words  as two-word cells  saving
    moss        5      5                 10   50.0%
    comb        4      7                  8   12.5%
    moss        3      3                  6   50.0%
    garden     12     15                 24   37.5%

    Tags: 3 next, 7 end, 1 linked, 1 moved.
    Heap: 15 of 50 32-bit words used.
    The heap filled in season 2, so growth stopped. Every plant is intact.
    Cells held: 12, where two-word cells would allow 25.
    Walked: cells 12, forwarders 1, links 2.

    """
  with_tool(() => {
    expect run_with_rules(
      file,
      "moss comb moss --seasons 5 --grafts 100 --words 50 --show lists --walk",
    ) == CommandResult { stdout: expected }
  })
}

test "the seasons after the last bud has opened take no time" with scenarios {
  file = "species daisy 60\r\nA=F[+B][-B]\r\nB=5F*\r\n"
  expected = """
    daisy: [F[+[5F*]][-[5F*]]]
    plant   cells  words  as two-word cells  saving
    daisy      14     14                 28   50.0%
    garden     14     14                 28   50.0%

    Tags: 8 next, 6 end, 0 linked, 0 moved.
    Heap: 14 of 16,777,216 32-bit words used.

    """
  with_tool(() => {
    expect run_with_rules(file, "--seasons 1000000000000 --grafts 0 --show lists")
      == CommandResult { stdout: expected }
  })
}

test "rare grafts keep their picks for the first hundred seasons" with scenarios {
  options = "--seasons 100 --show nothing --walk --grafts 0.5"
  expected = """
    plant   cells  words  as two-word cells  saving
    rope      311    373                622   40.0%
    garden    311    373                622   40.0%

    Tags: 146 next, 123 end, 22 linked, 20 moved.
    Heap: 373 of 16,777,216 32-bit words used.
    Walked: cells 311, forwarders 20, links 42.

    """
  with_tool(() => {
    expect run_with_rules("species rope 0\nA=FA\n", options) == CommandResult { stdout: expected }
  })
}

test "a wrong file is refused in one line, even for a species that isn't sown" with scenarios {
  (file, why) = each(
    (
      "species ivy 30\nA=F[+B]A\nB=F\n\nspecies moss 45\nA=FA\ngraft [+B]\n",
      "line 7: the bud B has no rule in this species",
    ),
    (
      "# Nothing gives C a rule.\nspecies ivy 30\nA=F[+C]A\nB=F[]\nB=F[+A\n",
      "line 4: a list can't be empty",
    ),
    ("# species ivy 30\n", "it has no species"),
  )
  with_tool(() => {
    expect run_with_rules(file, each("", "oak", "cactus"))
      == CommandResult { exit_code: 2, stderr: "garden: own.txt: {why}\n" }
  })
}

test "files that begin with byte order marks may be joined" with scenarios {
  file = "\u{feff}species a 25\nA=F\n"
    + "\u{feff}# The second file.\r\nspecies b 25\r\nA=FF\r\n"
    + "\u{feff}\u{feff}species c 25\nA=F*\n"
  expected = """
    a: [F]
    b: [FF]
    c: [F*]
    plant   cells  words  as two-word cells  saving
    a           2      2                  4   50.0%
    b           3      3                  6   50.0%
    c           3      3                  6   50.0%
    garden      8      8                 16   50.0%

    Tags: 2 next, 6 end, 0 linked, 0 moved.
    Heap: 8 of 16,777,216 32-bit words used.

    """
  with_tool(() => {
    expect run_with_rules(file, "--seasons 1 --grafts 0 --show lists")
      == CommandResult { stdout: expected }
  })
}

test "a byte order mark within a line is refused" with scenarios {
  file = "\u{feff}species a 25\nA=F\n\u{feff}species b 25\nA=F\u{feff}F\n"
  why = "line 4: the only symbols are capital letters, +, -, * and the digits 1 to 9"
  with_tool(() => {
    expect run_with_rules(file, "--seasons 1 --grafts 0 --show lists")
      == CommandResult { exit_code: 2, stderr: "garden: own.txt: {why}\n" }
  })
}

test "a file that can't be read is refused" with scenarios {
  with_tool(() => {
    expect run_command("--rules gone.txt oak") == CommandResult {
      exit_code: 2,
      stderr: "garden: gone.txt: it can't be read: no such file or folder\n",
    }
  })
}

test "an unknown species is refused, with those that are known" with scenarios {
  known = "garden: SPECIES has to be one of oak, fern, pine, reed, yarrow"
  with_tool(() => {
    expect run_command("oak ivy")
      == CommandResult { exit_code: 2, stderr: "{known} (see --help)\n" }
    expect run_with_rules("species ivy 30\nA=F", "ivy moss")
      == CommandResult { exit_code: 2, stderr: "{known}, or a species in own.txt (see --help)\n" }
  })
}

test "a shared twig's words are shown once" with scenarios {
  file = "species pole 20\nA=FFF\ngraft [+*]\n"
  expected = """
     0  end     list at 1
     1  moved   to 8
     2  moved   to 12
     3  moved   to 15
     4  next    +
     5  end     *
     6  linked  list at 4
     7          link to 2
     8  linked  F
     9          link to 6
    10  linked  list at 4
    11          link to 3
    12  linked  F
    13          link to 10
    14  end     list at 4
    15  linked  F
    16          link to 14
    plant   cells  words  as two-word cells  saving
    pole        9     17                 18    5.5%
    garden      9     17                 18    5.5%

    Tags: 1 next, 3 end, 2 linked, 3 moved.
    Heap: 17 of 16,777,216 32-bit words used.
    Walked: cells 9, forwarders 3, links 5.

    """
  with_tool(() => {
    expect run_with_rules(file, "--seasons 2 --grafts 100 --show words --walk --share")
      == CommandResult { stdout: expected }
  })
}

test "each plant has its own copies, and a graft of one symbol has none" with scenarios {
  file = "species ivy 30\nA=F[+B]A\nB=F\ngraft [+[5*]-*]\n\nspecies cane 0\nA=FF\ngraft *\n"
  expected = """
    ivy: [F[+[5*]-*][+[5*]-*][+[F[+[5*]-*]]][F[+[5*]-*][+[F]][F[+B]A]]]
    cane: [F**F**]
    ivy: [F[+[5*]-*][+[5*]-*][+[F[+[5*]-*]]][F[+[5*]-*][+[F]][F[+B]A]]]
    plant   cells  words  as two-word cells  saving
    ivy        28     37                 56   33.9%
    cane        7     14                 14    0.0%
    ivy        28     37                 56   33.9%
    garden     63     88                126   30.1%

    Tags: 22 next, 24 end, 9 linked, 8 moved.
    Heap: 88 of 16,777,216 32-bit words used.
    Walked: cells 63, forwarders 8, links 17.

    """
  with_tool(() => {
    expect run_with_rules(file, "ivy cane ivy --seasons 3 --grafts 100 --show lists --walk --share")
      == CommandResult { stdout: expected }
  })
}

test "a graft that shares may fit where a copy wouldn't" with scenarios {
  file = "species pole 20\nA=FFFF\ngraft [++++++++*]\n"
  expected = """
    pole: [F[++++++++*][++++++++*]F[++++++++*]F[++++++++*]F[++++++++*]]
    plant   cells  words  as two-word cells  saving
    pole       19     31                 38   18.4%
    garden     19     31                 38   18.4%

    Tags: 8 next, 3 end, 4 linked, 4 moved.
    Heap: 31 of 32 32-bit words used.
    The heap filled in season 3, so growth stopped. Every plant is intact.
    Cells held: 19, where two-word cells would allow 16.
    Walked: cells 19, forwarders 4, links 8.

    """
  with_tool(() => {
    expect run_with_rules(file, "--seasons 3 --grafts 100 --words 32 --show lists --walk --share")
      == CommandResult { stdout: expected }
  })
}

test "the lists show a shared twig at each of its grafts" with scenarios {
  expected = """
    pine: [F[+++*][---*][++++5[F[---*][++4[F[++4B][--4B]7B]][--4[F[++4B][--4B]7B]]7[F[++4B][--4B]7B]]][----5[F[---*][++4[F[++4B][--4B]7B]][--4[F[++4B][--4B]7B]]7[F[++4B][--4B]7B]]]8[F[+++*][++++5[F[++4B][--4B]7B]][----5[F[++4B][--4B]7B]]8[F[++++5B][----5B]8A]]]
    oak: [F[---*][+++*][+++7[F[+++*][+++7[F[+++6A][8A][---6A]]][--7[F[++7A][---7A]]]]][--7[F[---*][+++6[F[+++7A][--7A]]][8[F[+++7A][--7A]]][---6[F[++7A][---7A]]]]]]
    plant   cells  words  as two-word cells  saving
    pine      195    208                390   46.6%
    oak       117    127                234   45.7%
    garden    312    335                624   46.3%

    Tags: 225 next, 71 end, 9 linked, 7 moved.
    Heap: 335 of 16,777,216 32-bit words used.
    Walked: cells 312, forwarders 7, links 16.

    """
  with_tool(() => {
    expect run_command("pine oak --seasons 3 --grafts 100 --show lists --walk --share")
      == CommandResult { stdout: expected }
  })
}

test "the picture shows a shared twig at each of its grafts" with scenarios {
  expected = """
         ⣢⣆⢳⠑⡷⢀⠄              ✿✿⠁          ⣀⣇
        ⢠⣔✿✿⢾⣟⣯✿⡀         ⢀ ⠸✿✿⠒          ⣠⠤⡧✿
     ⢀⢀✿✿✿✿✿✿✿✿✿✿⠆⡀     ⢀ ⠘⣻✿⠛⠞⠒         ⣠✿⣀⣧✿⣄
     ✿⣿⡯✿⠈⢺⠱⡷✿✿✿⢿✿⡃     ⠐⣷⣤⢠✿✿⡳⠳⠂        ⣉✿⡀⣇✿✿
      ⠛⠋⠁✿⠺⡀⡇⡜⠓⠙⢻✿⠂   ⠠⡄⡀⠸✿✿✿⣴✿⣦⣄⡀     ⠐✿✿⠏⠉⡏✿✿⠷⠂
           ⠘⡟          ⠽✿⣴✿✿✿✿⡞⠊      ⢀⣤⣶✿⣀⣀⣧✿✿⣶✿⡀
            ⡇          ⠈⣹✿✿⡇          ✿⠻⢿✿  ⡇ ⢷⡿⠟✿
            ⡇              ⡇                ⡇
    ▔▔▔▔▔▔▔▔▔▔▔▔▔▔▔▔▔▔▔▔▔▔▔▔▔▔▔▔▔▔▔▔▔▔▔▔▔▔▔▔▔▔▔▔▔▔▔▔
    plant    cells   words  as two-word cells  saving
    oak      2,429   2,515              4,858   48.2%
    fern     8,493   8,807             16,986   48.1%
    pine     4,817   4,957              9,634   48.5%
    garden  15,739  16,279             31,478   48.2%

    Tags: 12,581 next, 2,790 end, 196 linked, 172 moved.
    Heap: 16,279 of 16,777,216 32-bit words used.

    """
  with_tool(() => {
    expect run_command("--seasons 6 --grafts 30 --seed 7 --width 48 --height 8 --share")
      == CommandResult { stdout: expected }
  })
}

test "a large garden's walk counts each shared cell once" with scenarios {
  expected = """
    plant     cells    words  as two-word cells  saving
    oak      23,532   26,229             47,064   44.2%
    fern    236,184  259,136            472,368   45.1%
    pine    132,894  144,370            265,788   45.6%
    garden  392,610  429,735            785,220   45.2%

    Tags: 301,423 next, 64,621 end, 16,007 linked, 10,559 moved.
    Heap: 429,735 of 16,777,216 32-bit words used.
    Walked: cells 392,610, forwarders 10,559, links 26,566.

    """
  with_tool(() => {
    expect run_command("--seasons 9 --grafts 100 --show nothing --walk --share")
      == CommandResult { stdout: expected }
  })
}

test "two graft lines are two twigs, even if they read alike" with scenarios {
  file = "species pole 20\nA=FFFFFFFF\ngraft [+*]\ngraft [+*]\n"
  expected = """
    pole: [F[+*]F[+*]F[+*]F[+*]F[+*]F[+*]F[+*]F[+*]]
    plant   cells  words  as two-word cells  saving
    pole       21     44                 42   -4.8%
    garden     21     44                 42   -4.8%

    Tags: 2 next, 4 end, 7 linked, 8 moved.
    Heap: 44 of 16,777,216 32-bit words used.

    """
  with_tool(() => {
    expect run_with_rules(file, "--seasons 2 --grafts 100 --show lists --share")
      == CommandResult { stdout: expected }
  })
}

test "a twig with a stem isn't shared, even in the last season" with scenarios {
  file = "species pole 30\nA=FFFFFFFF\ngraft [+F+F+F]\n"
  options = "pole --share --grafts 100 --words 50 --seasons {each(2, 3)} --show lists --walk"
  expected = """
    pole: [F[+F+F+F]F[+F+F+F]F[+F+F+F]F[+F+F+F]FFFF]
    plant   cells  words  as two-word cells  saving
    pole       37     49                 74   33.7%
    garden     37     49                 74   33.7%

    Tags: 23 next, 6 end, 4 linked, 4 moved.
    Heap: 49 of 50 32-bit words used.
    The heap filled in season 2, so growth stopped. Every plant is intact.
    Cells held: 37, where two-word cells would allow 25.
    Walked: cells 37, forwarders 4, links 8.

    """
  with_tool(() => {
    expect run_with_rules(file, options) == CommandResult { stdout: expected }
  })
}

test "nor is a twig with a bud, though one with neither is" with scenarios {
  file = "species budded 30\nA=FFF\nB=F\ngraft [+B]\nspecies plain 30\nA=FFF\ngraft [+*]\n"
  options = "budded plain --share --grafts 100 --words 100 --seasons 2 --show lists --walk"
  expected = """
    budded: [F[+B]F[+B]F[+B]]
    plain: [F[+*]F[+*]F[+*]]
    plant   cells  words  as two-word cells  saving
    budded     13     21                 26   19.2%
    plain       9     17                 18    5.5%
    garden     22     38                 44   13.6%

    Tags: 4 next, 8 end, 4 linked, 6 moved.
    Heap: 38 of 100 32-bit words used.
    Walked: cells 22, forwarders 6, links 10.

    """
  with_tool(() => {
    expect run_with_rules(file, options) == CommandResult { stdout: expected }
  })
}

test "the help describes --share" with scenarios {
  with_tool(() => {
    expect run_command("--help").stdout
      .lines()
      .any(line => line.starts_with("  --share ") and line.contains("twig"))
  })
}

test "a garden that fits has the same picture and lists with its twigs shared" (
  row: MixedBeds,
  seasons: Seasons,
  grafts: Percent,
  seed: Int,
) {
  plan = Plan { species: beds_of(row), seasons, words: 50_000, grafts, seed }
  (copied, shared) = (garden.grow(plan), garden.grow(Plan { ..plan, shares_twigs: true }))
  if copied.ending != :grown { return }
  for view in [View.picture, :lists] {
    options = Options { species: [], rules: none, share: false, show: view, walk: false, width: 80 }
    expect printed(shared, options).strip_suffix(report.text(shared))
      == printed(copied, options).trim_suffix(report.text(copied))
  }
}

type Seasons = Int where 0 <= it <= 6

// Standard output on a disk that has room for this many bytes.
shared type SmallDisk { room: Int, late_writes: Size = 0 }

SmallDisk is Stdout {
  fn write(edit self, data: [u8]) {
    if @room < 0 { @late_writes += 1 }
    @room -= data.size
  }

  fn flush(self) -> Stdout.flush {
    if @room < 0 { :failed(:full) } else { :done }
  }

  fn write_unbuffered(edit self, data: [u8], _more_ms: Int) -> Stdout.write_unbuffered {
    @write(data)
    if @room < 0 { :failed(:full) } else { :done }
  }
}

SmallDisk is Console {
  fn print(edit self, text: Str) { @write("{text}\n") }

  fn line(edit self, text: LogLine) { @write("{text}\n") }
}

type Words = Int where 0 <= it <= 500_000
type Room = Int where 0 <= it <= 1_000_000

test "printing stops where the disk fills, and says why" (view: View, words: Words, room: Room) {
  var arguments: List<Text> = ["--seasons", "99", "--words", "{words}", "--show", view.name]
  if each(false, true) { arguments.push("--walk") }
  with Env = FakeEnv { arguments, trusts_arguments: true },
      Stdout = SmallDisk { room },
      Log = FakeLog {},
      Terminal = FakeTerminal { attached: false } {
    exit_code = main()
    expect Stdout.late_writes == 0
    if Stdout.room >= 0 {
      expect exit_code == 0 and Log.lines.is_empty()
    } else {
      expect exit_code == 1
        and Log.lines == [`garden: the output is incomplete: "standard output": the disk is full`]
    }
  }
}

table Argument | words: Str {
  help         | "--help"
  short_help   | "-h"
  oak          | "oak"
  walk         | "--walk"
  lists        | "--show lists"
  nothing      | "--show nothing"
  narrow       | "--width 1"
  no_heap      | "--words 0"
}

test "whatever is asked for, lost output exits with 1 and says why" (
  asked: List<Argument>,
  room: u8,
) {
  // Each of these prints more than the disk has room for.
  line = "--seasons 2 {asked.map(argument => argument.words).join(" ")}"
  with Env = FakeEnv { arguments: line.words().map(word => "{word}"), trusts_arguments: true },
      Stdout, Console = SmallDisk { room: Int(room) / 2 },
      Log = FakeLog {},
      Terminal = FakeTerminal { attached: false } {
    expect main() == 1
      and Log.lines == [`garden: the output is incomplete: "standard output": the disk is full`]
  }
}
