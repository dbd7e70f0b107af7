// What happens when output can't be written.
import system { FakeEnv, FakeLog }
import unix { FakeTerminal }
import /src/main { View, run_main }

// Standard output on a disk that has room for this many bytes.
shared type SmallDisk { room: Int, late_writes: Size = 0 }

SmallDisk is Stdout {
  fn write(edit self, data: [u8]) {
    if @room < 0 { @late_writes += 1 }
    @room -= data.size
  }

  fn flush(self) -> Stdout.flush {
    if @room < 0 { :failed(:full) } else { :done }
  }

  fn write_unbuffered(edit self, data: [u8], _more_ms: Int) -> Stdout.write_unbuffered {
    @write(data)
    if @room < 0 { :failed(:full) } else { :done }
  }
}

SmallDisk is Console {
  fn print(edit self, text: Str) { @write("{text}\n") }

  fn line(edit self, text: LogLine) { @write("{text}\n") }
}

type LargeCapacity = Int where 0 <= it <= 500_000
type Room = Int where 0 <= it <= 1_000_000

test "printing stops where the disk fills, and says why" (
  view: View,
  words: LargeCapacity,
  room: Room,
) {
  var arguments: List<Text> = ["--seasons", "99", "--words", "{words}", "--show", view.name]
  if each(false, true) { arguments.push("--walk") }
  with Env = FakeEnv { arguments, trusts_arguments: true },
      Stdout = SmallDisk { room },
      Log = FakeLog {},
      Terminal = FakeTerminal { attached: false } {
    exit_code = run_main()
    expect Stdout.late_writes == 0
    if Stdout.room >= 0 {
      expect exit_code == 0 and Log.lines.is_empty()
    } else {
      expect exit_code == 1
        and Log.lines == [`garden: the output is incomplete: "standard output": the disk is full`]
    }
  }
}

table Argument | words: Str {
  help         | "--help"
  short_help   | "-h"
  oak          | "oak"
  walk         | "--walk"
  lists        | "--show lists"
  nothing      | "--show nothing"
  narrow       | "--width 1"
  no_heap      | "--words 0"
}

test "whatever is asked for, lost output exits with 1 and says why" (
  asked: List<Argument>,
  room: u8,
) {
  // Each of these prints more than the disk has room for.
  line = "--seasons 2 {asked.map(argument => argument.words).join(" ")}"
  with Env = FakeEnv { arguments: line.words().map(word => "{word}"), trusts_arguments: true },
      Stdout, Console = SmallDisk { room: Int(room) / 2 },
      Log = FakeLog {},
      Terminal = FakeTerminal { attached: false } {
    expect run_main() == 1
      and Log.lines == [`garden: the output is incomplete: "standard output": the disk is full`]
  }
}
