// How the species of a rules file grow.
import server/scenarios { CommandResult }
import /src/growth { grow }
import /src/helpers { BuiltIns, definition_of, species_of }
import /src/main { View, printed, run_with_rules, with_tool }
import /src/plan { Percent, Plan }
import /src/species { built_in_beds }

test "with no SPECIES, the garden is the file's, with its own grafts" with scenarios {
  file = """
    # A climber.
    species vine 22.5
    A=F[+8B]9A
    B=F*
    graft [-6A]

      species cane 0
      graft F
      A=F

    """
  expected = """
    vine: [F[-6A][-6[F[+8B]9A]][+8[F[-6A]*]]9[F[-6A][+8[F*]]9[F[+8B]9A]]]
    cane: [FFFF]
    plant   cells  words  as two-word cells  saving
    vine       49     59                 98   39.7%
    cane        5     10                 10    0.0%
    garden     54     69                108   36.1%

    Tags: 27 next, 17 end, 5 linked, 5 moved.
    Heap: 69 of 16,777,216 32-bit words used.
    Walked: cells 54, forwarders 5, links 10.

    """
  with_tool(() => {
    expect run_with_rules(file, "--seasons 3 --grafts 100 --show lists --walk")
      == CommandResult { stdout: expected }
  })
}

test "a graft may be one symbol, and the saving may be negative" with scenarios {
  file = "species pole 0\nA=FFFF\ngraft *\n"
  expected = """
     0  end     list at 1
     1  moved   to 7
     2  moved   to 11
     3  moved   to 15
     4  moved   to 18
     5  linked  *
     6          link to 2
     7  linked  F
     8          link to 5
     9  linked  *
    10          link to 3
    11  linked  F
    12          link to 9
    13  linked  *
    14          link to 4
    15  linked  F
    16          link to 13
    17  end     *
    18  linked  F
    19          link to 17
    plant   cells  words  as two-word cells  saving
    pole        9     20                 18  -11.2%
    garden      9     20                 18  -11.2%

    Tags: 0 next, 2 end, 3 linked, 4 moved.
    Heap: 20 of 16,777,216 32-bit words used.
    Walked: cells 9, forwarders 4, links 7.

    """
  with_tool(() => {
    expect run_with_rules(file, "--seasons 2 --grafts 100 --show words --walk")
      == CommandResult { stdout: expected }
  })
}

test "a file's species grow beside built-in ones" with scenarios {
  file = """
    species elm 12
    A=F[++7A][---7A]
    A=F[+++7A][--7A]
    A=F[+++6A][8A][---6A]

    """
  expected = """
          ⢀⣤⡴⡖✿✿⣄⣀                ⡀⢠⣠⡦⣗⠋
          ⣹⣿⣷✿⣿⣿⣶⣯⡇             ⣄⢰⣷⡯⣯⣿⡃
        ⣀⣰✿⣿⣿✿⣿⣿✿⣿⣿⣦          ⢠ ⢿⡷⡽⢿⣿⣧
       ⣼⣿⣿✿⠛⢿⢿⣿⡏✿✿✿⣾⡿         ⢿⣷⣿✿⣿⣾⣷⣦⡀
       ⠸⢿✿⠛⠳⢼⡀⡇⣸⠮✿✿⣿⠇       ⣸⣄⡹⣿✿⣷⣮⣿⣵⣥⣀
         ⠈   ⠱⡷⠁  ⠛⠁        ⢹⣿✿⣿⣿⠟✿⣿⢿⠛⠉⠁
              ⡇             ⠈⢛⣿⣿⢼  ⠈
              ⡇               ⠉⠉⢸
    ▔▔▔▔▔▔▔▔▔▔▔▔▔▔▔▔▔▔▔▔▔▔▔▔▔▔▔▔▔▔▔▔▔▔▔▔▔▔▔▔
    plant    cells   words  as two-word cells  saving
    elm     13,257  13,363             26,514   49.6%
    fern    76,296  76,799            152,592   49.6%
    garden  89,553  90,162            179,106   49.6%

    Tags: 75,827 next, 13,318 end, 207 linked, 201 moved.
    Heap: 90,162 of 16,777,216 32-bit words used.

    """
  with_tool(() => {
    expect run_with_rules(file, "elm fern --seasons 8 --grafts 5 --seed 7 --width 40 --height 8")
      == CommandResult { stdout: expected }
  })
}

test "a species with a built-in one's rules gives the same output in its bed" (
  built_ins: BuiltIns,
  written_beds: u8,
  seasons: u8,
  words: u16,
  grafts: Percent,
  seed: Int,
  shares_twigs: Bool,
  view: View,
) {
  plan = Plan { beds: built_in_beds(built_ins), seasons, words, grafts, seed, shares_twigs }
  var beds = copy plan.beds
  for bed, built_in in built_ins {
    if ((written_beds >> (bed % 8)) & 1) == 0 { beds[bed] = species_of(definition_of(built_in)) }
  }

  (written, original) = (grow(Plan { ..plan, beds }), grow(plan))
  expect written.heap.words() == original.heap.words()

  expect printed(written, view) == printed(original, view)
}

test "growth stops at the first step that doesn't fit, however large" with scenarios {
  file = """
    species comb 90
    A=FZ
    Z=F[+F]F[+F]F[+F]F[+F]F[+F]F[+F]F[+F]F[+F]F[+F]F[+F]
    graft *
    species moss 45
    A=*A

    """
  expected = """
    moss: [*[*A]]
    comb: [F*Z]
    moss: [*A]
    plant   cells  words  as two-word cells  saving
    moss        5      5                 10   50.0%
    comb        4      7                  8   12.5%
    moss        3      3                  6   50.0%
    garden     12     15                 24   37.5%

    Tags: 3 next, 7 end, 1 linked, 1 moved.
    Heap: 15 of 50 32-bit words used.
    The heap filled in season 2, so growth stopped. Every plant is intact.
    Cells held: 12, where two-word cells would allow 25.
    Walked: cells 12, forwarders 1, links 2.

    """
  with_tool(() => {
    expect run_with_rules(
      file,
      "moss comb moss --seasons 5 --grafts 100 --words 50 --show lists --walk",
    ) == CommandResult { stdout: expected }
  })
}

test "the seasons after the last bud has opened take no time" with scenarios {
  file = "species daisy 60\r\nA=F[+B][-B]\r\nB=5F*\r\n"
  expected = """
    daisy: [F[+[5F*]][-[5F*]]]
    plant   cells  words  as two-word cells  saving
    daisy      14     14                 28   50.0%
    garden     14     14                 28   50.0%

    Tags: 8 next, 6 end, 0 linked, 0 moved.
    Heap: 14 of 16,777,216 32-bit words used.

    """
  with_tool(() => {
    expect run_with_rules(file, "--seasons 1000000000000 --grafts 0 --show lists")
      == CommandResult { stdout: expected }
  })
}

test "rare grafts keep their picks for the first hundred seasons" with scenarios {
  options = "--seasons 100 --show nothing --walk --grafts 0.5"
  expected = """
    plant   cells  words  as two-word cells  saving
    rope      311    373                622   40.0%
    garden    311    373                622   40.0%

    Tags: 146 next, 123 end, 22 linked, 20 moved.
    Heap: 373 of 16,777,216 32-bit words used.
    Walked: cells 311, forwarders 20, links 42.

    """
  with_tool(() => {
    expect run_with_rules("species rope 0\nA=FA\n", options) == CommandResult { stdout: expected }
  })
}

test "late, rare grafts are picked the same way in every run" with scenarios {
  file = "species post 10\nA=FFF\nB=*\nB=+\ngraft B\ngraft [-*]\nspecies stub 10\nA=F\ngraft *\n"
  options = "--seasons 4000000 --grafts 0.00005 --share --show lists --walk"
  expected = """
    post: [F[*][-*][*]F[*][+]F]
    stub: [F**]
    plant   cells  words  as two-word cells  saving
    post       15     24                 30   20.0%
    stub        4      7                  8   12.5%
    garden     19     31                 38   18.4%

    Tags: 1 next, 9 end, 6 linked, 3 moved.
    Heap: 31 of 16,777,216 32-bit words used.
    Walked: cells 19, forwarders 3, links 9.

    """
  with_tool(() => {
    expect run_with_rules(file, options) == CommandResult { stdout: expected }
  })
}

test "the buds of late, rare grafts open after the plant's other buds" with scenarios {
  file = "species vine 10\nA=F+C\nC=-C\nB=*B\ngraft B\n"
  options = "--seasons 999 --grafts 0.9 --seed 21 --words 221 --show lists --walk"
  expected = """
    vine: [F[*[*B]]+{"[-".repeat(104)}C{"]".repeat(105)}
    plant   cells  words  as two-word cells  saving
    vine      217    220                434   49.3%
    garden    217    220                434   49.3%

    Tags: 107 next, 108 end, 1 linked, 1 moved.
    Heap: 220 of 221 32-bit words used.
    The heap filled in season 105, so growth stopped. Every plant is intact.
    Cells held: 217, where two-word cells would allow 110.
    Walked: cells 217, forwarders 1, links 2.

    """
  with_tool(() => {
    expect run_with_rules(file, options) == CommandResult { stdout: expected }
  })
}
