import ./game { every_puzzle_can_be_won }
import ./samples { Sketch }

test "the next seed is the first that gives another chart" (seed: Int) {
  raindrop = Page.built_in(:raindrop)
  chart = raindrop.puzzle(seed +% 1).chart
  var wanted = seed +% 2
  while raindrop.puzzle(wanted).chart == chart { wanted = wanted +% 1 }
  expect raindrop.next_seed(seed, unlike: chart) == wanted
}

fn has_another_chart(lace: Lace, seed: Int) -> Bool {
  page = Page.loaded("sketch", :drawing(lace, none))
  chart = page.puzzle(seed).chart
  page.puzzle(page.next_seed(seed, unlike: chart)).chart != chart
}

test "any drawing has another chart" (sketch: Sketch, seed: Int) {
  expect has_another_chart(sketch.lace(), seed)
}

// A lace has the fewest charts if it's small, and repeats a pair of rows that leaves little choice.
test "so has each of the smallest that repeats two rows" {
  for tile in 1..1024 {
    holes = List.filled_by(25, at => ((tile >> (at % 10)) & 1) == 1)
    expect has_another_chart(Lace { width: 5, holes }, tile)
  }
}

test "a number of pins changes nothing else about a drawing, and never leaves too few" (
  sketch: Sketch,
  pins: PinCount,
  seed: Int,
) {
  plain = Page.loaded("sketch", :drawing(sketch.lace(), none)).puzzle(seed)
  page = Page.loaded("sketch", :drawing(sketch.lace(), pins))
  puzzle = page.puzzle(seed)
  expect puzzle.chart == plain.chart and puzzle.target == plain.target
  expect page.allowance(seed) == (max(pins, plain.pins_allowed()), plain.snags_allowed())
  expect every_puzzle_can_be_won(puzzle)
}
