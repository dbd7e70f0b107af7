// The ways in which tests run the real main on a simulated machine, and the tests of its arguments.
// The command's other tests are in command/, with a file for each subject.
import unix { FakeTerminal }
import server/scenarios { CommandResult, run_command }

pub fn with_tool(scene: fn()) { scenarios.run(main, autostart: false, scene) }

// Runs the command with this file as own.txt.
pub fn run_with_rules(file: Str, arguments: Str) -> CommandResult {
  scenarios.write_file("own.txt", file)
  run_command("--rules own.txt {arguments}")
}

// Runs the command on the ports that the caller provides.
pub fn run_main() -> u8 { main() }

// This is the report of a run with no arguments.
pub const default_report = """
  plant    cells   words  as two-word cells  saving
  oak      1,773   1,773              3,546   50.0%
  fern     8,388   8,397             16,776   49.9%
  pine     4,772   4,781              9,544   49.9%
  garden  14,933  14,951             29,866   49.9%

  Tags: 12,285 next, 2,636 end, 6 linked, 6 moved.
  Heap: 14,951 of 16,777,216 32-bit words used.

  """

pub shared type Screen { pub bytes: List<u8> = [] }

pub Screen is Stdout {
  fn write(edit self, data: [u8]) { @bytes.extend(data) }

  fn flush(self) -> Stdout.flush { :done }

  fn write_unbuffered(edit self, data: [u8], _more_ms: Int) -> Stdout.write_unbuffered {
    @write(data)
    :done
  }
}

// Prints a garden that the test has made, as the command would.
pub fn show_view(grown: Garden, view: View, walk: Bool) {
  show(grown, Options { species: [], rules: none, share: false, show: view, walk, width: 80 })
}

pub fn printed(grown: Garden, view: View, walk: Bool = false) -> Text {
  with Stdout = Screen {}, Terminal = FakeTerminal { attached: false } {
    show_view(grown, view, walk)
    Stdout.bytes.utf8_lossy()
  }
}

test "bad options are refused" with scenarios {
  arguments = each(
    "cactus",
    "--words 536870913",
    "--words -1",
    "--seasons -1",
    "--seed x",
    "--grafts 100.1",
    "--grafts -1",
    "--grafts nan",
    "--width 0",
    "--height 1001",
    "--walk=yes",
    "--share=yes",
  )
  with_tool(() => {
    refused = run_command(arguments)
    expect refused.exit_code == 2 and refused.stdout == "" and refused.stderr != ""
  })
}

test "an unknown species is refused, with those that are known" with scenarios {
  file = each("species ivy 30\nA=F", "species ivy 30\nA=F[+B]A\nB=F\ngraft [+*]\n")
  known = "garden: SPECIES has to be one of oak, fern, pine, reed, yarrow"
  with_tool(() => {
    expect run_command("oak ivy")
      == CommandResult { exit_code: 2, stderr: "{known} (see --help)\n" }
    expect run_with_rules(file, "ivy moss")
      == CommandResult { exit_code: 2, stderr: "{known}, or a species in own.txt (see --help)\n" }
  })
}
