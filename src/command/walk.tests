// The option --walk.
import unix { FakeTerminal }
import server/scenarios { CommandResult, run_command }
import /src/census { Census }
import /src/garden { Garden, Plant }
import /src/growth { grow }
import /src/heap { Cell, Heap }
import /src/helpers { panic_of }
import /src/main { Screen, View, default_report, printed, show_view, with_tool }
import /src/plan { Plan }
import /src/reading
import /src/species { built_in_beds }

test "a walk adds a last line to the report, in every view" with scenarios {
  view = each(View.all).name
  with_tool(() => {
    unwalked = run_command("--show {view}").stdout
    expect unwalked.ends_with(default_report)
    expect run_command("--walk --show {view}")
      == CommandResult { stdout: "{unwalked}Walked: cells 14,933, forwarders 6, links 12.\n" }
  })
}

test "a walk of no plants is reported, after the lines about a full heap" with scenarios {
  expected = """
    plant   cells  words  as two-word cells  saving
    garden      0      0                  0       -

    Tags: 0 next, 0 end, 0 linked, 0 moved.
    Heap: 0 of 0 32-bit words used.
    The heap filled before every seed was sown, so growth stopped. Every plant is intact.
    Cells held: 0, where two-word cells would allow 0.
    Walked: cells 0, forwarders 0, links 0.

    """
  with_tool(() => {
    expect run_command("--words 0 --show nothing --walk") == CommandResult { stdout: expected }
  })
}

test "a walk's lists have their grafts" with scenarios {
  expected = """
    oak: [F[+++*][---*][+++6[F[---*][+++7[F[+++6A][8A][---6A]]][--7[F[++7A][---7A]]]]][8[F[---*][+++7[F[++7A][---7A]]][--7[F[+++7A][--7A]]]]][---6[F[+++*][+++7[F[+++6A][8A][---6A]]][--7[F[+++7A][--7A]]]]]]
    plant   cells  words  as two-word cells  saving
    oak       158    171                316   45.8%
    garden    158    171                316   45.8%

    Tags: 110 next, 39 end, 5 linked, 4 moved.
    Heap: 171 of 16,777,216 32-bit words used.
    Walked: cells 158, forwarders 4, links 9.

    """
  with_tool(() => {
    expect run_command("oak --seasons 3 --grafts 100 --show lists --walk")
      == CommandResult { stdout: expected }
  })
}

test "a walk's lists are whole when the heap fills" with scenarios {
  expected = """
    fern: [F[---*][++++++4A]F[------4A]-8A]
    plant   cells  words  as two-word cells  saving
    fern       29     32                 58   44.8%
    garden     29     32                 58   44.8%

    Tags: 22 next, 5 end, 1 linked, 1 moved.
    Heap: 32 of 35 32-bit words used.
    The heap filled in season 2, so growth stopped. Every plant is intact.
    Cells held: 29, where two-word cells would allow 17.
    Walked: cells 29, forwarders 1, links 2.

    """
  with_tool(() => {
    expect run_command("fern --seasons 2 --grafts 100 --words 35 --show lists --walk")
      == CommandResult { stdout: expected }
  })
}

test "a walk's lists show a damaged atom, wherever it is" {
  plan = Plan { beds: built_in_beds([:oak]), seasons: 3, words: 16_777_216, grafts: 100.0 }
  var grown = grow(plan), cells = List<Cell>()
  healthy = printed(grown, :lists, walk: true)
  reading.each_cell(grown.heap, grown.plants[0].root, cell => cells.push(cell))

  cell = each(cells)
  :atom(atom) = grown.heap.item(cell) else return
  grown.heap.set_item(cell, :atom('?'))
  damaged = printed(grown, :lists, walk: true)
  expect damaged.count("?") == 1 and damaged.replace("?", "{Char(atom)}") == healthy
}

test "a list that's cut short stops a walk, and nothing is printed" {
  // The plant's counts are for "F+A", but its second word ends the list. No word is missing, so the
  // report's own check would pass.
  var store = Heap.new(9)
  root = store.pack([:atom('F'), :atom('+')])
  _ = store.pack([:atom('A')])
  plant = Plant { species: :built_in(:oak), root, census: Census { next: 2, end: 1 } }
  damaged = Garden { heap: store, plants: [plant], ending: :grown }

  view = each(View.all)
  with Stdout = Screen {}, Terminal = FakeTerminal { attached: false } {
    expect panic_of(() => {
      show_view(damaged, view, walk: true) catch _ {}
    }) == "each plant's walk agrees with its counts"

    expect Stdout.bytes.is_empty()
  }
}

test "a walk's lists show a reed's and a yarrow's shoots" with scenarios {
  options = "reed yarrow --seasons 2 --grafts 50 --seed 4 --show lists --walk"
  expected = """
    reed: [F[+++*][++5[F[--5A]F[++5A]-6A]]F[--5[F[++5A]F[--5A]+6A]]+6[F[--5A]F[++5A]-6A]]
    yarrow: [F[+++*]+[[5[F+[[5A]-5A]-F[-F5A]+5A]]-5[F+[[5A]-5A]-F[-F5A]+5A]]-F[-F[+++*]5[F+[[5A]-5A]-F[-F5A]+5A]]+5[F+[[5A]-5A]-F[-F5A]+5A]]
    plant   cells  words  as two-word cells  saving
    reed       66     69                132   47.7%
    yarrow    106    112                212   47.1%
    garden    172    181                344   47.3%

    Tags: 129 next, 37 end, 3 linked, 3 moved.
    Heap: 181 of 16,777,216 32-bit words used.
    Walked: cells 172, forwarders 3, links 6.

    """
  with_tool(() => {
    expect run_command(options) == CommandResult { stdout: expected }
  })
}
