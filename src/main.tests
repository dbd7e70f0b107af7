// These tests run the real main on a simulated machine.
import system { FakeEnv, FakeLog }
import unix { FakeTerminal }
import server/scenarios { CommandResult, run_command }

fn with_tool(scene: fn()) { scenarios.run(main, autostart: false, scene) }

test "with no grafts, the report shows a saving of half" with scenarios {
  // A pine's first shoot has 17 cells in 3 lists, and a fern's has 23 in 3.
  expected = """
    plant   cells  words  as two-word cells  saving
    pine       18     18                 36   50.0%
    fern       24     24                 48   50.0%
    garden     42     42                 84   50.0%

    Tags: 34 next, 8 end, 0 linked, 0 moved.
    Heap: 42 of 1,000 32-bit words used.

    """
  with_tool(() => {
    expect run_command("pine fern --seasons 1 --words 1000 --show nothing")
      == CommandResult { stdout: expected }
  })
}

test "the report counts what grafts cost" with scenarios {
  // The pine has 18 cells after one season and 17 + 2 * 13 more after two. Its one old stem gets a
  // graft, which adds 5 cells in 8 words.
  expected = """
    plant   cells  words  as two-word cells  saving
    pine       66     69                132   47.7%
    garden     66     69                132   47.7%

    Tags: 50 next, 14 end, 1 linked, 1 moved.
    Heap: 69 of 1,000 32-bit words used.

    """
  with_tool(() => {
    expect run_command("pine --seasons 2 --words 1000 --grafts 100 --show nothing")
      == CommandResult { stdout: expected }
  })
}

test "each view is printed above the same report" with scenarios {
  (view, expected) = each(
    ("picture --width 3 --height 1", "⢀ ⡀\n▔▔▔\n"),
    ("lists", "oak: A\nreed: A\n"),
    ("words", "0  end     A\n1  end     A\n"),
  )
  with_tool(() => {
    sizes = run_command("oak reed --seasons 0 --show nothing").stdout
    expect run_command("oak reed --seasons 0 --show {view}").stdout == expected + sizes
  })
}

test "a full heap is reported, and isn't an error" with scenarios {
  with_tool(() => {
    full = run_command("pine --words 20 --grafts 0")
    expect full.exit_code == 0 and full.stdout.ends_with("""
      Heap: 18 of 20 32-bit words used.
      The heap filled in season 2, so growth stopped. Every plant is intact.
      Cells held: 18, where two-word cells would allow 10.

      """)
    expect run_command("--words 0").stdout.contains("The heap filled before every seed was sown")
  })
}

test "bad options are refused" with scenarios {
  arguments = each(
    "cactus",
    "--words 536870913",
    "--words -1",
    "--seasons -1",
    "--seed x",
    "--grafts 100.1",
    "--grafts -1",
    "--grafts nan",
    "--width 0",
    "--height 1001",
  )
  with_tool(() => {
    refused = run_command(arguments)
    expect refused.exit_code == 2 and refused.stdout == "" and refused.stderr != ""
  })
}

// Standard output on a disk that has room for this many bytes.
shared type SmallDisk { room: Int, late_writes: Size = 0 }

SmallDisk is Stdout {
  fn write(edit self, data: [u8]) {
    if @room < 0 { @late_writes += 1 }
    @room -= data.size
  }

  fn flush(self) -> Stdout.flush {
    if @room < 0 { :failed(:full) } else { :done }
  }

  fn write_unbuffered(edit self, data: [u8], _more_ms: Int) -> Stdout.write_unbuffered {
    @write(data)
    if @room < 0 { :failed(:full) } else { :done }
  }
}

type Words = Int where 0 <= it <= 500_000
type Room = Int where 0 <= it <= 1_000_000

test "printing stops where the disk fills, and says why" (view: View, words: Words, room: Room) {
  arguments: List<Text> = ["--seasons", "99", "--words", "{words}", "--show", view.name]
  with Env = FakeEnv { arguments, trusts_arguments: true },
      Stdout = SmallDisk { room },
      Log = FakeLog {},
      Terminal = FakeTerminal { attached: false } {
    exit_code = main()
    expect Stdout.late_writes == 0
    if Stdout.room >= 0 {
      expect exit_code == 0 and Log.lines.is_empty()
    } else {
      expect exit_code == 1
        and Log.lines == [`garden: the output is incomplete: "standard output": the disk is full`]
    }
  }
}
