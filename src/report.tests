import ./helpers { panic_of }

test "a report that would leave out a word isn't printed" {
  var grown = garden.grow(garden.Plan { species: garden.built_in([:oak]), seasons: 2, words: 999 })
  expect panic_of(() => { _ = text(grown) }) is none

  _ = grown.heap.pack([:atom('F')])
  expect panic_of(() => { _ = text(grown) }) == "the plants' counts cover every word in use"
}
