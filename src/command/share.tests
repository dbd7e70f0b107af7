// The option --share.
import server/scenarios { CommandResult, run_command }
import /src/growth { grow }
import /src/helpers { MixedBeds, beds_of }
import /src/main { View, printed, run_with_rules, with_tool }
import /src/plan { Percent, Plan }
import /src/report

test "a shared twig's words are shown once" with scenarios {
  file = "species pole 20\nA=FFF\ngraft [+*]\n"
  expected = """
     0  end     list at 1
     1  moved   to 8
     2  moved   to 12
     3  moved   to 15
     4  next    +
     5  end     *
     6  linked  list at 4
     7          link to 2
     8  linked  F
     9          link to 6
    10  linked  list at 4
    11          link to 3
    12  linked  F
    13          link to 10
    14  end     list at 4
    15  linked  F
    16          link to 14
    plant   cells  words  as two-word cells  saving
    pole        9     17                 18    5.5%
    garden      9     17                 18    5.5%

    Tags: 1 next, 3 end, 2 linked, 3 moved.
    Heap: 17 of 16,777,216 32-bit words used.
    Walked: cells 9, forwarders 3, links 5.

    """
  with_tool(() => {
    expect run_with_rules(file, "--seasons 2 --grafts 100 --show words --walk --share")
      == CommandResult { stdout: expected }
  })
}

test "each plant has its own copies of shared twigs, and a graft of one symbol has none"
    with scenarios {
  file = "species ivy 30\nA=F[+B]A\nB=F\ngraft [+[5*]-*]\n\nspecies cane 0\nA=FF\ngraft *\n"
  expected = """
    ivy: [F[+[5*]-*][+[5*]-*][+[F[+[5*]-*]]][F[+[5*]-*][+[F]][F[+B]A]]]
    cane: [F**F**]
    ivy: [F[+[5*]-*][+[5*]-*][+[F[+[5*]-*]]][F[+[5*]-*][+[F]][F[+B]A]]]
    plant   cells  words  as two-word cells  saving
    ivy        28     37                 56   33.9%
    cane        7     14                 14    0.0%
    ivy        28     37                 56   33.9%
    garden     63     88                126   30.1%

    Tags: 22 next, 24 end, 9 linked, 8 moved.
    Heap: 88 of 16,777,216 32-bit words used.
    Walked: cells 63, forwarders 8, links 17.

    """
  with_tool(() => {
    expect run_with_rules(file, "ivy cane ivy --seasons 3 --grafts 100 --show lists --walk --share")
      == CommandResult { stdout: expected }
  })
}

test "a graft that shares may fit where a copy wouldn't" with scenarios {
  file = "species pole 20\nA=FFFF\ngraft [++++++++*]\n"
  expected = """
    pole: [F[++++++++*][++++++++*]F[++++++++*]F[++++++++*]F[++++++++*]]
    plant   cells  words  as two-word cells  saving
    pole       19     31                 38   18.4%
    garden     19     31                 38   18.4%

    Tags: 8 next, 3 end, 4 linked, 4 moved.
    Heap: 31 of 32 32-bit words used.
    The heap filled in season 3, so growth stopped. Every plant is intact.
    Cells held: 19, where two-word cells would allow 16.
    Walked: cells 19, forwarders 4, links 8.

    """
  with_tool(() => {
    expect run_with_rules(file, "--seasons 3 --grafts 100 --words 32 --show lists --walk --share")
      == CommandResult { stdout: expected }
  })
}

test "the lists show a shared twig at each of its grafts" with scenarios {
  expected = """
    pine: [F[+++*][---*][++++5[F[---*][++4[F[++4B][--4B]7B]][--4[F[++4B][--4B]7B]]7[F[++4B][--4B]7B]]][----5[F[---*][++4[F[++4B][--4B]7B]][--4[F[++4B][--4B]7B]]7[F[++4B][--4B]7B]]]8[F[+++*][++++5[F[++4B][--4B]7B]][----5[F[++4B][--4B]7B]]8[F[++++5B][----5B]8A]]]
    oak: [F[---*][+++*][+++7[F[+++*][+++7[F[+++6A][8A][---6A]]][--7[F[++7A][---7A]]]]][--7[F[---*][+++6[F[+++7A][--7A]]][8[F[+++7A][--7A]]][---6[F[++7A][---7A]]]]]]
    plant   cells  words  as two-word cells  saving
    pine      195    208                390   46.6%
    oak       117    127                234   45.7%
    garden    312    335                624   46.3%

    Tags: 225 next, 71 end, 9 linked, 7 moved.
    Heap: 335 of 16,777,216 32-bit words used.
    Walked: cells 312, forwarders 7, links 16.

    """
  with_tool(() => {
    expect run_command("pine oak --seasons 3 --grafts 100 --show lists --walk --share")
      == CommandResult { stdout: expected }
  })
}

test "the picture shows a shared twig at each of its grafts" with scenarios {
  expected = """
         ⣢⣆⢳⠑⡷⢀⠄              ✿✿⠁          ⣀⣇
        ⢠⣔✿✿⢾⣟⣯✿⡀         ⢀ ⠸✿✿⠒          ⣠⠤⡧✿
     ⢀⢀✿✿✿✿✿✿✿✿✿✿⠆⡀     ⢀ ⠘⣻✿⠛⠞⠒         ⣠✿⣀⣧✿⣄
     ✿⣿⡯✿⠈⢺⠱⡷✿✿✿⢿✿⡃     ⠐⣷⣤⢠✿✿⡳⠳⠂        ⣉✿⡀⣇✿✿
      ⠛⠋⠁✿⠺⡀⡇⡜⠓⠙⢻✿⠂   ⠠⡄⡀⠸✿✿✿⣴✿⣦⣄⡀     ⠐✿✿⠏⠉⡏✿✿⠷⠂
           ⠘⡟          ⠽✿⣴✿✿✿✿⡞⠊      ⢀⣤⣶✿⣀⣀⣧✿✿⣶✿⡀
            ⡇          ⠈⣹✿✿⡇          ✿⠻⢿✿  ⡇ ⢷⡿⠟✿
            ⡇              ⡇                ⡇
    ▔▔▔▔▔▔▔▔▔▔▔▔▔▔▔▔▔▔▔▔▔▔▔▔▔▔▔▔▔▔▔▔▔▔▔▔▔▔▔▔▔▔▔▔▔▔▔▔
    plant    cells   words  as two-word cells  saving
    oak      2,429   2,515              4,858   48.2%
    fern     8,493   8,807             16,986   48.1%
    pine     4,817   4,957              9,634   48.5%
    garden  15,739  16,279             31,478   48.2%

    Tags: 12,581 next, 2,790 end, 196 linked, 172 moved.
    Heap: 16,279 of 16,777,216 32-bit words used.

    """
  with_tool(() => {
    expect run_command("--seasons 6 --grafts 30 --seed 7 --width 48 --height 8 --share")
      == CommandResult { stdout: expected }
  })
}

test "a large garden's walk counts each shared cell once" with scenarios {
  expected = """
    plant     cells    words  as two-word cells  saving
    oak      23,532   26,229             47,064   44.2%
    fern    236,184  259,136            472,368   45.1%
    pine    132,894  144,370            265,788   45.6%
    garden  392,610  429,735            785,220   45.2%

    Tags: 301,423 next, 64,621 end, 16,007 linked, 10,559 moved.
    Heap: 429,735 of 16,777,216 32-bit words used.
    Walked: cells 392,610, forwarders 10,559, links 26,566.

    """
  with_tool(() => {
    expect run_command("--seasons 9 --grafts 100 --show nothing --walk --share")
      == CommandResult { stdout: expected }
  })
}

test "two graft lines are two twigs, even if they read alike" with scenarios {
  file = "species pole 20\nA=FFFFFFFF\ngraft [+*]\ngraft [+*]\n"
  expected = """
    pole: [F[+*]F[+*]F[+*]F[+*]F[+*]F[+*]F[+*]F[+*]]
    plant   cells  words  as two-word cells  saving
    pole       21     44                 42   -4.8%
    garden     21     44                 42   -4.8%

    Tags: 2 next, 4 end, 7 linked, 8 moved.
    Heap: 44 of 16,777,216 32-bit words used.

    """
  with_tool(() => {
    expect run_with_rules(file, "--seasons 2 --grafts 100 --show lists --share")
      == CommandResult { stdout: expected }
  })
}

test "a twig with a stem isn't shared, even in the last season" with scenarios {
  file = "species pole 30\nA=FFFFFFFF\ngraft [+F+F+F]\n"
  options = "pole --share --grafts 100 --words 50 --seasons {each(2, 3)} --show lists --walk"
  expected = """
    pole: [F[+F+F+F]F[+F+F+F]F[+F+F+F]F[+F+F+F]FFFF]
    plant   cells  words  as two-word cells  saving
    pole       37     49                 74   33.7%
    garden     37     49                 74   33.7%

    Tags: 23 next, 6 end, 4 linked, 4 moved.
    Heap: 49 of 50 32-bit words used.
    The heap filled in season 2, so growth stopped. Every plant is intact.
    Cells held: 37, where two-word cells would allow 25.
    Walked: cells 37, forwarders 4, links 8.

    """
  with_tool(() => {
    expect run_with_rules(file, options) == CommandResult { stdout: expected }
  })
}

test "a twig with a bud isn't shared, though one with no stem or bud is" with scenarios {
  file = "species budded 30\nA=FFF\nB=F\ngraft [+B]\nspecies plain 30\nA=FFF\ngraft [+*]\n"
  options = "budded plain --share --grafts 100 --words 100 --seasons 2 --show lists --walk"
  expected = """
    budded: [F[+B]F[+B]F[+B]]
    plain: [F[+*]F[+*]F[+*]]
    plant   cells  words  as two-word cells  saving
    budded     13     21                 26   19.2%
    plain       9     17                 18    5.5%
    garden     22     38                 44   13.6%

    Tags: 4 next, 8 end, 4 linked, 6 moved.
    Heap: 38 of 100 32-bit words used.
    Walked: cells 22, forwarders 6, links 10.

    """
  with_tool(() => {
    expect run_with_rules(file, options) == CommandResult { stdout: expected }
  })
}

test "the help describes --share" with scenarios {
  with_tool(() => {
    expect run_command("--help").stdout
      .lines()
      .any(line => line.starts_with("  --share ") and line.contains("twig"))
  })
}

type SeasonsUpTo6 = Int where 0 <= it <= 6

test "a garden that fits has the same picture and lists with its twigs shared" (
  row: MixedBeds,
  seasons: SeasonsUpTo6,
  grafts: Percent,
  seed: Int,
) {
  plan = Plan { beds: beds_of(row), seasons, words: 50_000, grafts, seed }
  (copied, shared) = (grow(plan), grow(Plan { ..plan, shares_twigs: true }))
  if copied.ending != :grown { return }
  for view in [View.picture, :lists] {
    expect printed(shared, view).strip_suffix(report.text(shared))
      == printed(copied, view).trim_suffix(report.text(copied))
  }
}
