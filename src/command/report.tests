// The report that ends every run.
import server/scenarios { CommandResult, run_command }
import /src/main { with_tool }

test "with no grafts, the report shows a saving of half" with scenarios {
  // A pine's first shoot has 17 cells in 3 lists, and a fern's has 23 in 3.
  expected = """
    plant   cells  words  as two-word cells  saving
    pine       18     18                 36   50.0%
    fern       24     24                 48   50.0%
    garden     42     42                 84   50.0%

    Tags: 34 next, 8 end, 0 linked, 0 moved.
    Heap: 42 of 1,000 32-bit words used.

    """
  with_tool(() => {
    expect run_command("pine fern --seasons 1 --words 1000 --show nothing")
      == CommandResult { stdout: expected }
  })
}

test "the report counts what grafts cost" with scenarios {
  // The pine has 18 cells after one season and 17 + 2 * 13 more after two. Its one old stem gets a
  // graft, which adds 5 cells in 8 words.
  expected = """
    plant   cells  words  as two-word cells  saving
    pine       66     69                132   47.7%
    garden     66     69                132   47.7%

    Tags: 50 next, 14 end, 1 linked, 1 moved.
    Heap: 69 of 1,000 32-bit words used.

    """
  with_tool(() => {
    expect run_command("pine --seasons 2 --words 1000 --grafts 100 --show nothing")
      == CommandResult { stdout: expected }
  })
}

test "each view is printed above the same report" with scenarios {
  (view, expected) = each(
    ("picture --width 3 --height 1", "⢀ ⡀\n▔▔▔\n"),
    ("lists", "oak: A\nreed: A\n"),
    ("words", "0  end     A\n1  end     A\n"),
  )
  with_tool(() => {
    sizes = run_command("oak reed --seasons 0 --show nothing").stdout
    expect run_command("oak reed --seasons 0 --show {view}").stdout == expected + sizes
  })
}

test "a full heap is reported, and isn't an error" with scenarios {
  with_tool(() => {
    full = run_command("pine --words 20 --grafts 0")
    expect full.exit_code == 0 and full.stdout.ends_with("""
      Heap: 18 of 20 32-bit words used.
      The heap filled in season 2, so growth stopped. Every plant is intact.
      Cells held: 18, where two-word cells would allow 10.

      """)
    expect run_command("--words 0").stdout.contains("The heap filled before every seed was sown")
  })
}

test "a small garden grows in the largest heap" with scenarios {
  expected = """
    plant     cells    words  as two-word cells  saving
    oak       9,575    9,593             19,150   49.9%
    fern     75,601   75,697            151,202   49.9%
    pine     42,763   42,817             85,526   49.9%
    garden  127,939  128,107            255,878   49.9%

    Tags: 105,702 next, 22,125 end, 56 linked, 56 moved.
    Heap: 128,107 of 536,870,912 32-bit words used.

    """
  with_tool(() => {
    expect run_command("--seasons 8 --words 536870912 --show nothing")
      == CommandResult { stdout: expected }
  })
}
