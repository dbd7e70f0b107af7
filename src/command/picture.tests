// How the picture looks, and the line about narrow beds.
import server/scenarios { CommandResult, run_command }
import /src/main { default_report, run_with_rules, with_tool }

test "narrow beds are drawn as they are, with a line about the width" with scenarios {
  drawn = " ⣤⣄ ⢀⣴⡇ ⢠⣦\n⠘⢻⠛ ⠻⡟⠋ ✿⡿⠆\n▔▔▔▔▔▔▔▔▔▔▔\n"
  with_tool(() => {
    expect run_command("--width 11") == CommandResult {
      stdout: drawn + default_report,
      stderr: "garden: the beds are too narrow; try --width 12\n",
    }

    expect run_command("--width 12").stderr == ""
    expect run_command("--width 11 --show {each("lists", "words", "nothing")}").stderr == ""
  })
}

test "only the plants that were sown need room in the picture" with scenarios {
  expected = """
     ⢀   ⡀
    ▔▔▔▔▔▔▔
    plant   cells  words  as two-word cells  saving
    oak         1      1                  2   50.0%
    fern        1      1                  2   50.0%
    garden      2      2                  4   50.0%

    Tags: 0 next, 2 end, 0 linked, 0 moved.
    Heap: 2 of 2 32-bit words used.
    The heap filled before every seed was sown, so growth stopped. Every plant is intact.
    Cells held: 2, where two-word cells would allow 1.
    Walked: cells 2, forwarders 0, links 0.

    """
  with_tool(() => {
    expect run_command("--words 2 --width 7 --walk") == CommandResult {
      stdout: expected,
      stderr: "garden: the beds are too narrow; try --width 8\n",
    }

    expect run_command("--words 2 --width 8").stderr == ""
  })
}

test "if no width would do for so many plants, the advice is to sow fewer" with scenarios {
  with_tool(() => {
    crowded = run_command("{"oak ".repeat(251)}--seasons 1")
    expect crowded.exit_code == 0
      and crowded.stderr == "garden: the beds are too narrow; try 250 plants or fewer\n"
  })
}

test "a plant of short stems is scaled to its bed" with scenarios {
  file = "species big 25\nA=B\nB=F[+7B][-7B]\nspecies small 25\nA=555555B\nB=F[+7B][-7B]\n"
  expected = """
            ⢀⣠⣴⣾⣿⣿⣿⣿⣿⣿⣷⣦⣄⡀                ⢀⣠⣴⣾⣿⣿⣿⣿⣿⣿⣷⣦⣄⡀
          ⢀⣴⣿⣿⣿⠟⢿⡟⡷⢾⢻⡿⠻⣿⣿⣿⣦⡀            ⢀⣴⣿⣿⣿⠟⢿⡟⡷⢾⢻⡿⠻⣿⣿⣿⣦⡀
          ⢸⣿⣛⣢⣘⢆ ⢳⠁⠈⡞ ⡰⣃⣔⣛⣿⡇            ⢸⣿⣛⣢⣘⢆ ⢳⠁⠈⡞ ⡰⣃⣔⣛⣿⡇
          ⠸⣿⡋  ⠉⠒⢼  ⡧⠒⠉  ⢙⣿⠇            ⠸⣿⡋  ⠉⠒⢼  ⡧⠒⠉  ⢙⣿⠇
                 ⠘⢄⡠⠃                          ⠘⢄⡠⠃
                  ⠈⡇                            ⠈⡇
                   ⡇                             ⡇
                   ⡇                             ⡇
    ▔▔▔▔▔▔▔▔▔▔▔▔▔▔▔▔▔▔▔▔▔▔▔▔▔▔▔▔▔▔▔▔▔▔▔▔▔▔▔▔▔▔▔▔▔▔▔▔▔▔▔▔▔▔▔▔▔▔▔▔
    plant    cells   words  as two-word cells  saving
    big     18,425  18,425             36,850   50.0%
    small   18,431  18,431             36,862   50.0%
    garden  36,856  36,856             73,712   50.0%

    Tags: 24,570 next, 12,286 end, 0 linked, 0 moved.
    Heap: 36,856 of 16,777,216 32-bit words used.

    """
  with_tool(() => {
    expect run_with_rules(file, "--grafts 0 --seasons 12 --height 8 --width 60")
      == CommandResult { stdout: expected }
  })
}

test "a short plant is drawn no wider than one of full length would be" with scenarios {
  file = "species bush 25\nA=5F[+A][-A]\nspecies stick 30\nA=555F\n"
  expected = """
      ⢠ ⠘⡼✿  ⢣✿ ⡄
     ⠈✿⠱⢄⣇✿ ✿⣸⡠⠎✿⠁
       ✿⠉⢣   ⡜⠉✿
       ✿  ⢣ ⡜  ✿     ✿⠉⠉⠉⠉⢹⠉⠉⠉⠉✿
       ⠈⠉⠑⠒⢻⠒⠊⠉⠁          ⢸
           ⢸              ⢸
           ⢸              ⢸
           ⢸              ⢸
           ⢸              ⢸
           ⢸              ⢸
    ▔▔▔▔▔▔▔▔▔▔▔▔▔▔▔▔▔▔▔▔▔▔▔▔▔▔▔▔▔▔
    plant   cells  words  as two-word cells  saving
    bush      176    201                352   42.8%
    stick      20     24                 40   40.0%
    garden    196    225                392   42.6%

    Tags: 113 next, 62 end, 13 linked, 8 moved.
    Heap: 225 of 16,777,216 32-bit words used.

    """
  with_tool(() => {
    expect run_with_rules(file, "--grafts 100 --seasons 4 --height 10 --width 30")
      == CommandResult { stdout: expected }
  })
}

test "every built-in species is drawn side by side, in a heap that filled" with scenarios {
  options =
    "oak fern pine reed yarrow --seasons 99 --words 900000 --grafts 10 --width 60 --height 8"
  expected = """
                                 ⢀⡄          ⠴⣿⣦⣀⡀       ⢠⣴⡶⣶⣶⣦⡀
                     ⢠⣠⣦⣿⡿⡋⠁    ⢠⡯⣿⡄     ⢀⣰⣾⣿⣾✿⣿⣿⣷   ⣀⣼⣿⠏⣾✿✿✿⠉ ⠁
        ⣀⣀⣠⣄⣀      ⢀⣦⣾✿✿⣿⣍     ⢀⣾⣋⣟⣷⡀    ⠸⡿✿✿⣿⣿✿    ⢰⣿⣾✿⣶⣻✿✿
     ⢀⣿⣾✿✿⣿⣯✿⣿⡄   ⣼⣖⣿⣿✿⣿⡿⠆    ⢀⣨✿⣁✿⣿⣅⡀      ✿✿⡿⣿⣿⣿⠇ ⢈⣿✿✿⣿✿⡛⠁
    ⢀⣬✿✿⢿⣿✿✿⢿✿⣷⡀⢀⣄⢽⣿⡿✿⣿⣿⣿⡳    ⣨⣿⣟⣀⣇✿✿✿       ⢱⠁⣿✿⣟  ⠘⣿✿✿✿✿
    ⠈⢻⣿⡿⠢⢇⡇✿⠚⠚⣿⠆⢸⣿⣿⣿✿⡿⣿⣿⣿⠿⠦  ⠈⣻⣿⡗ ⡇⢺⣿⣟⠁      ⢸✿✿✿⠁   ⠙✿⠻✿
     ⠈⠉⠉  ⡏      ⢻⣿✿⣽✿⠉⠛⠁   ⠠⣾✿✿✿⠋⡗✿⣿⣿⣷⠄     ⢸⠁         ⡇
          ⡇       ⠉⠉⢸         ⠉⠉  ⡇ ⠉⠉       ⢸          ⡇
    ▔▔▔▔▔▔▔▔▔▔▔▔▔▔▔▔▔▔▔▔▔▔▔▔▔▔▔▔▔▔▔▔▔▔▔▔▔▔▔▔▔▔▔▔▔▔▔▔▔▔▔▔▔▔▔▔▔▔▔▔
    plant     cells    words  as two-word cells  saving
    oak      22,885   23,249             45,770   49.2%
    fern    231,229  234,060            462,458   49.3%
    pine    130,425  131,860            260,850   49.4%
    reed     76,956   78,407            153,912   49.0%
    yarrow  425,986  432,412            851,972   49.2%
    garden  887,481  899,988          1,774,962   49.2%

    Tags: 707,923 next, 171,166 end, 4,277 linked, 4,115 moved.
    Heap: 899,988 of 900,000 32-bit words used.
    The heap filled in season 9, so growth stopped. Every plant is intact.
    Cells held: 887,481, where two-word cells would allow 450,000.

    """
  with_tool(() => {
    expect run_command(options) == CommandResult { stdout: expected }
  })
}

test "a plant with only blossoms fills its bed" with scenarios {
  file = "species star 72\nA=*+*+*+*+*\n"
  options = "--seasons 1 --width 21 --height 5"
  expected = """
              ✿
         ✿    ⢸    ✿
          ⠉⠑⠒⠤⣼⠤⠒⠊⠉
            ⢀⠎ ⠱⡀
           ✿⠃   ⠘✿
    ▔▔▔▔▔▔▔▔▔▔▔▔▔▔▔▔▔▔▔▔▔
    plant   cells  words  as two-word cells  saving
    star       10     10                 20   50.0%
    garden     10     10                 20   50.0%

    Tags: 8 next, 2 end, 0 linked, 0 moved.
    Heap: 10 of 16,777,216 32-bit words used.

    """
  with_tool(() => {
    expect run_with_rules(file, options) == CommandResult { stdout: expected }
  })
}
