import ./growth { grow }
import ./helpers { MixedBeds, beds_of }
import ./plan { Percent, Plan }
import ./species { built_in_beds }

fn expect_plain_lines(store: Heap) {
  var out = List<u8>(), plain = Page {}
  write(store, lines => out.extend(lines))
  write_plainly(store.words(), "{store.used()}".size, edit plain)
  expect out == plain.bytes[..plain.size]
}

test "every page has the lines that are written plainly" (seed: Int, grafts: Percent, words: u16) {
  expect_plain_lines(
    grow(Plan { beds: built_in_beds([:oak, :fern]), seasons: 99, words, grafts, seed }).heap
  )
}

test "in a garden of any species, every page has the lines that are written plainly" (
  row: MixedBeds,
  grafts: Percent,
) {
  plan = Plan { beds: beds_of(row), seasons: 200, words: 25_000, grafts }
  expect_plain_lines(grow(plan).heap)
}

test "pages come in order, in a heap with longer addresses" {
  words = each(10_000, 100_007, 250_000)
  expect_plain_lines(
    grow(Plan { beds: built_in_beds([:pine]), seasons: 99, words, grafts: 100.0 }).heap
  )
}

test "a page may start with a link" {
  var store = Heap.new(20_000)
  first = store.pack(List.filled(page_words - 1, heap.Item.atom('F')))
  _ = store.graft(first, :atom('*'))
  expect_plain_lines(store)
}
