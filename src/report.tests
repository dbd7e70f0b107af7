import ./growth { grow }
import ./helpers { panic_of }
import ./plan { Plan }
import ./species { built_in_beds }

test "a report that would leave out a word isn't printed" {
  var grown = grow(Plan { beds: built_in_beds([:oak]), seasons: 2, words: 999 })
  expect panic_of(() => { _ = text(grown) }) is none

  _ = grown.heap.pack([:atom('F')])
  expect panic_of(() => { _ = text(grown) }) == "the plants' counts cover every word in use"
}
