// Says what a garden's lists cost, against two-word cells.
import unicode
import ./census { Census }
import ./garden { Garden }

// `walked` is what a walk of the garden counted, if there was one.
pub fn text(grown: Garden, walked: Census? = none) -> Text {
  var rows: List<List<Text>> = [["plant", "cells", "words", "as two-word cells", "saving"]]
  var total = Census {}
  for plant in grown.plants {
    rows.push(row(plant.species.name(), plant.census))
    total.add(plant.census)
  }

  // The counts come from arithmetic, so they're checked against the heap before they're shown.
  if total.words() != grown.heap.used() { panic("the plants' counts cover every word in use") }

  rows.push(row("garden", total))
  sizes = unicode.format_table(rows, [:left, :right, :right, :right, :right])
  var report = "{sizes}\n{tags_line(total)}\n{heap_lines(grown, total)}\n"
  if walked is some(counts) { report.add("{walk_line(counts)}\n") }
  report
}

fn row(name: Str, counts: Census) -> List<Text> {
  [
    name,
    counts.cells().with_commas(),
    counts.words().with_commas(),
    counts.plain_words().with_commas(),
    if counts.saving_per_mille() is some(saving) {
      "{(F64(saving) / 10.0).to_fixed(1)}%"
    } else {
      "-"
    },
  ]
}

fn tags_line(total: Census) -> Text {
  packed = "{total.next.with_commas()} next, {total.end.with_commas()} end"
  "Tags: {packed}, {total.linked.with_commas()} linked, {total.moved.with_commas()} moved."
}

fn heap_lines(grown: Garden, total: Census) -> Text {
  capacity = grown.heap.capacity
  usage = "Heap: {grown.heap.used().with_commas()} of {capacity.with_commas()} 32-bit words used."
  when = match grown.ending {
    :grown => return usage
    :full_while_sowing => "before every seed was sown"
    :full_in_season(season) => "in season {season}"
  }

  """
    {usage}
    The heap filled {when}, so growth stopped. Every plant is intact.
    Cells held: {total.cells().with_commas()}, where two-word cells would allow {(capacity / 2).with_commas()}.
    """
}

fn walk_line(walked: Census) -> Text {
  followed = "forwarders {walked.forwarders().with_commas()}, links {walked.links().with_commas()}"
  "Walked: cells {walked.cells().with_commas()}, {followed}."
}
