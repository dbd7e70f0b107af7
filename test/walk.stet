// Grows ten million cells and walks every one of them, as the spec says should take seconds. It
// has every species, and run.sh times the command's own `--walk`.
import io
import /src/species { built_in_beds }
import /src/census { Census }
import /src/growth { grow }
import /src/plan { Plan }

const time_limit = 10s

fn main() -> u8 {
  for grafts in [0.0, 1.0, 100.0] {
    start = Clock.monotonic()
    plan = Plan {
      beds: built_in_beds([:oak, :fern, :pine, :reed, :yarrow]),
      seasons: 99,
      words: 12_000_000,
      grafts,
    }

    grown = grow(plan)

    var cells = 0
    for plant in grown.plants {
      // This reads each cell by `Heap.item` and `Heap.next`.
      var walked = Census {}
      walked.add_list(grown.heap, plant.root)
      if walked != plant.census {
        return io.report(1, "{grafts}% grafts: walked {walked}, but counted {plant.census}")
      }

      cells += walked.cells()
    }

    time = Clock.monotonic() - start
    Console.print("{grafts}% grafts: {cells} cells in {time}")
    if cells < 10_000_000 or time > time_limit {
      return io.report(1, "expected ten million cells within {time_limit}")
    }
  }

  0
}
