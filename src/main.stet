// The command: it reads its options, grows a garden and prints it.
import cli
import io
import ./garden { Beds, Percent, Plan }
import ./heap { Capacity }
import ./report
import ./species { Species }

// Grows fractal plants in a CDR-coded list heap, and reports what their lists cost.
data Options {
  species: List<Species>,  // any of oak, fern, pine, reed and yarrow (oak fern pine by default)
  seasons: Size = 6,  // how many times to rewrite every bud
  words: Capacity = 16_777_216,  // the heap's size, in 32-bit words
  grafts: Percent = 1.0,  // the percentage of stems that get a graft each season
  seed: Int = 1,  // the same seed grows the same garden
}

Options is cli.Cli { species as "SPECIES", grafts as "--grafts PERCENT" }

fn Options.plan(self) -> Plan {
  beds: Beds = if @species.is_empty() { [:oak, :fern, :pine] } else { @species }
  Plan { species: beds, seasons: @seasons, words: @words, grafts: @grafts, seed: @seed }
}

fn main() -> u8 {
  options = cli.read<Options>("garden") catch e { return cli.report(e) }
  grown = garden.grow(options.plan())
  io.with_stdout(add => add(report.text(grown))) catch e {
    return io.report(1, "garden: the output is incomplete: {e}")
  }

  0
}
