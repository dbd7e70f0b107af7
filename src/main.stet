// The command: it reads its options, grows a garden and prints it.
import cli
import io
import terminal
import ./canvas { Span }
import ./dump
import ./garden { Garden, Percent, Plan }
import ./heap { Capacity }
import ./listing
import ./picture { Style }
import ./report
import ./species { Species }

// Grows fractal plants in a CDR-coded list heap, draws them, and reports what their lists cost.
data Options {
  species: List<Species>,  // any of oak, fern, pine, reed and yarrow (oak fern pine by default)
  seasons: Size = 6,  // how many times to rewrite every bud
  words: Capacity = 16_777_216,  // the heap's size, in 32-bit words
  grafts: Percent = 1.0,  // the percentage of stems that get a graft each season
  seed: Int = 1,  // the same seed grows the same garden
  show: View = :picture,  // what to print above the report
  walk: Bool,  // read every cell from the heap, and check each plant's counts
  width: Span?,  // the picture's columns (the terminal's, or 80, by default)
  height: Span = 20,  // the most rows that a plant may take
}

type View = picture | lists | words | nothing

Options is cli.Cli {
  species as "SPECIES", grafts as "--grafts PERCENT", show as "--show"
}

fn Options.plan(self) -> Plan {
  beds = garden.built_in(if @species.is_empty() { [:oak, :fern, :pine] } else { @species })
  Plan { species: beds, seasons: @seasons, words: @words, grafts: @grafts, seed: @seed }
}

fn Options.style(self) -> Style {
  in_color = terminal.palette(:output) is :ansi16 | :ansi256 | :true_color
  Style { columns: @width else terminal_width() else 80, rows: @height, in_color }
}

fn terminal_width() -> Span? {
  if not Terminal.is_terminal(:output) { return none }
  :ok(columns, _) = Terminal.size(:output) else return none
  Span.of(min(columns, canvas.max_span))  // A terminal that doesn't know its size says 0.
}

// Fails as soon as output is lost, which `Stdout.write` alone wouldn't report. Unlike io's calls,
// it can run beside the cores that fill the next pages.
fn print(bytes: [u8]) {
  Stdout.write(bytes)
  if Stdout.flush() is :failed(reason) { fail io.Error { path: "standard output", reason } }
}

fn show(grown: Garden, options: Options) {
  walked = if options.walk { some(grown.walk()) } else { none }
  var advice: Text? = none
  match options.show {
    :picture => {
      style = options.style()
      print(picture.text(grown, style))
      advice = picture.narrow_beds_advice(grown.plants.size, style.columns)
    }
    :lists if options.walk => listing.write_walked(grown, print)
    :lists => listing.write(grown, print)
    :words => dump.write(grown.heap, print)
    :nothing => {}
  }

  print(report.text(grown, walked))
  if advice is some(text) { io.print_error("garden: the beds are too narrow; {text}") }
}

fn main() -> u8 {
  options = cli.read<Options>("garden") catch e { return cli.report(e) }
  grown = garden.grow(options.plan())
  show(grown, options) catch e { return io.report(1, "garden: the output is incomplete: {e}") }

  0
}
