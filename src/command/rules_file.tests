// Which rules files are accepted, and what is said of the others.
import server/scenarios { CommandResult, run_command }
import /src/main { run_with_rules, with_tool }

test "a wrong file is refused in one line, even for a species that isn't sown" with scenarios {
  (file, why) = each(
    (
      "species ivy 30\nA=F[+B]A\nB=F\n\nspecies moss 45\nA=FA\ngraft [+B]\n",
      "line 7: the bud B has no rule in this species",
    ),
    (
      "# Nothing gives C a rule.\nspecies ivy 30\nA=F[+C]A\nB=F[]\nB=F[+A\n",
      "line 4: a list can't be empty",
    ),
    ("# species ivy 30\n", "it has no species"),
  )
  with_tool(() => {
    expect run_with_rules(file, each("", "oak", "cactus"))
      == CommandResult { exit_code: 2, stderr: "garden: own.txt: {why}\n" }
  })
}

test "files that begin with byte order marks may be joined" with scenarios {
  file = "\u{feff}species a 25\nA=F\n"
    + "\u{feff}# The second file.\r\nspecies b 25\r\nA=FF\r\n"
    + "\u{feff}\u{feff}species c 25\nA=F*\n"
  expected = """
    a: [F]
    b: [FF]
    c: [F*]
    plant   cells  words  as two-word cells  saving
    a           2      2                  4   50.0%
    b           3      3                  6   50.0%
    c           3      3                  6   50.0%
    garden      8      8                 16   50.0%

    Tags: 2 next, 6 end, 0 linked, 0 moved.
    Heap: 8 of 16,777,216 32-bit words used.

    """
  with_tool(() => {
    expect run_with_rules(file, "--seasons 1 --grafts 0 --show lists")
      == CommandResult { stdout: expected }
  })
}

test "a byte order mark within a line is refused" with scenarios {
  file = "\u{feff}species a 25\nA=F\n\u{feff}species b 25\nA=F\u{feff}F\n"
  why = "line 4: the only symbols are capital letters, +, -, * and the digits 1 to 9"
  with_tool(() => {
    expect run_with_rules(file, "--seasons 1 --grafts 0 --show lists")
      == CommandResult { exit_code: 2, stderr: "garden: own.txt: {why}\n" }
  })
}

test "a file that can't be read is refused" with scenarios {
  with_tool(() => {
    expect run_command("--rules gone.txt oak") == CommandResult {
      exit_code: 2,
      stderr: "garden: gone.txt: it can't be read: no such file or folder\n",
    }
  })
}

test "an angle of 180 is accepted, and one that's over by however little is refused"
    with scenarios {
  file = "species flat 180.0\nA=F+F\nspecies over 180.00000000000000000001\nA=F\n"
  why = "line 3: an angle is 0 to 180 degrees, in digits, with any fraction after a point"
  with_tool(() => {
    expect run_with_rules(file, "")
      == CommandResult { exit_code: 2, stderr: "garden: own.txt: {why}\n" }
  })
}
