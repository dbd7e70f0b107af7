// The command: it reads its options, grows a garden and prints it.
import cli
import io
import system
import terminal
import ./built_in_species { BuiltInSpecies }
import ./canvas { Span }
import ./dump
import ./garden { Garden }
import ./growth { grow }
import ./heap { Capacity }
import ./listing
import ./own_species { OwnSpecies }
import ./picture { Style }
import ./plan { Percent, Plan }
import ./report
import ./rules_file { Definition, NoSpecies, WrongLine }
import ./species { Beds, Species, built_in_beds }

// Grows fractal plants in a CDR-coded list heap, draws them, and reports what their lists cost.
data Options {
  // any of oak, fern, pine, reed, yarrow and FILE's species (FILE's, or oak fern pine, by default)
  species: List<Text>,
  rules: cli.File?,              // read species of your own from this file
  seasons: Size = 6,             // how many times to rewrite every bud
  words: Capacity = 16_777_216,  // the heap's size, in 32-bit words
  grafts: Percent = 1.0,         // the percentage of stems that get a graft each season
  share: Bool,                   // let a plant's grafts share one copy of each twig that can't grow
  seed: Int = 1,                 // the same seed grows the same garden
  show: View = :picture,         // what to print above the report
  walk: Bool,                    // read every cell from the heap, and check each plant's counts
  width: Span?,                  // the picture's columns (the terminal's, or 80, by default)
  height: Span = 20,             // the most rows that a plant may take
}

pub type View = picture | lists | words | nothing

Options is cli.Cli {
  species as "SPECIES", rules as "--rules FILE", grafts as "--grafts PERCENT", show as "--show"
}

// Returns the beds that were asked for, or none if a name isn't known.
fn Options.beds(self, definitions: [Definition]) -> Beds? {
  written = definitions.map(definition => Species.own(Frozen.of(OwnSpecies(definition))))
  if @species.is_empty() {
    return if written.is_empty() { built_in_beds([:oak, :fern, :pine]) } else { written }
  }

  known = built_in_beds(BuiltInSpecies.all) + written
  by_name = Map.of(known, species => ("{species.name()}", species))
  var beds = List<Species>()
  for name in @species { beds.push(try by_name.get(name)) }
  beds
}

fn Options.unknown_species(self) -> cli.Error {
  names = system.unquoted_line(BuiltInSpecies.all.map(built_in => built_in.name).join(", "))
  file = @rules else return cli.invalid("garden", "SPECIES has to be one of {names}")
  cli.invalid("garden", "SPECIES has to be one of {names}, or a species in {file.text()}")
}

fn Options.plan(self, take beds: Beds) -> Plan {
  Plan {
    beds,
    seasons: @seasons,
    words: @words,
    grafts: @grafts,
    seed: @seed,
    shares_twigs: @share,
  }
}

fn Options.style(self) -> Style {
  in_color = terminal.palette(:output) is :ansi16 | :ansi256 | :true_color
  Style { columns: @width else terminal_width() else 80, rows: @height, in_color }
}

fn terminal_width() -> Span? {
  if not Terminal.is_terminal(:output) { return none }
  :ok(columns, _) = Terminal.size(:output) else return none
  Span.of(min(columns, canvas.max_span))  // A terminal that doesn't know its size says 0.
}

// Fails as soon as output is lost, which `Stdout.write` alone wouldn't report. Unlike io's calls,
// it can run beside the cores that fill the next pages.
fn print(bytes: [u8]) {
  Stdout.write(bytes)
  if Stdout.flush() is :failed(reason) { fail io.Error { path: "standard output", reason } }
}

fn show(grown: Garden, options: Options) {
  walked = if options.walk { some(grown.walk()) } else { none }
  var advice: Text? = none
  match options.show {
    :picture => {
      style = options.style()
      print(picture.text(grown, style))
      advice = picture.narrow_beds_advice(grown.plants.size, style.columns)
    }
    :lists if options.walk => listing.write_cell_by_cell(grown, print)
    :lists => listing.write(grown, print)
    :words => dump.write(grown.heap, print)
    :nothing => {}
  }

  print(report.text(grown, walked))
  if advice is some(text) { io.print_error("garden: the beds are too narrow; {text}") }
}

fn report_lost_output(error: io.Error) -> u8 {
  io.report(1, "garden: the output is incomplete: {error}")
}

fn main() -> u8 {
  // If cli printed the help, it wouldn't say why that was lost.
  options = cli.read<Options>("garden", prints_help: false) catch stop {
    if stop.reason != :help { return cli.report(stop) }
    print(stop.help.map(line => "{line}\n").join("")) catch e { return report_lost_output(e) }
    return 0
  }

  var definitions = List<Definition>()
  if options.rules is some(file) {
    definitions = rules_file.parse(io.read(file.path())) catch e {
      why = match e {
        io.Error(error) => "it can't be read: {error.reason}"
        NoSpecies(_) => "it has no species"
        WrongLine { line, problem } => "line {line}: {problem.message()}"
      }

      return io.report(2, "garden: {system.unquoted_line("{file.text()}: {why}")}")
    }
  }

  beds = options.beds(definitions) else return cli.report(options.unknown_species())
  grown = grow(options.plan(beds))
  show(grown, options) catch e { return report_lost_output(e) }

  0
}
