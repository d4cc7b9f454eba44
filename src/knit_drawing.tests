import ./game { every_puzzle_can_be_won }
import ./knitting { splits_merges_and_crosses }
import ./lace { Lace }
import ./patterns { Pattern }
import ./samples { Sketch }

test "a drawing of one of the book's laces takes a pin, and no more snags than there" (seed: Int) {
  pattern = each(Pattern.all)
  puzzle = knit_drawing(pattern.design().lace, seed)
  expect puzzle.pins_allowed() >= 1 and puzzle.snags_allowed() <= pattern.snags
}

test "any drawing gets a chart of its own, on which it can be won" (sketch: Sketch, seed: Int) {
  lace = sketch.lace()
  puzzle = knit_drawing(lace, seed)
  expect best_chart(lace, seed) == puzzle.chart
  expect puzzle.target == lace.holes and puzzle.chart.width == lace.width
  expect every_puzzle_can_be_won(puzzle)

  // Every stitch hangs from something and holds something, but at the top and the bottom.
  held = puzzle.chart.holders.flat_map(holders => holders)
  for at, holders in puzzle.chart.holders {
    expect holders.is_empty() == (at < lace.width)
    expect held.has(at) == (at < lace.holes.size - lace.width)
  }
}

test "a lace that has no use for a crossing, a merge or a pin is knitted too" {
  tile = each("O", "O.", "O....", ".....OOOOO", "O........................", "......O")
  lace = Lace { width: 5, holes: List.filled_by(25, at => tile[at % tile.size] == 'O') }
  expect best_chart(lace, each(0..5)) is not none
}

test "the run does all the work that it can" {
  solid = knit_drawing(Lace { width: 11, holes: List.filled(220, true) }, each(0..5))
  expect solid.snags_allowed() == 11 and solid.pins_allowed() == 0
}

test "a seed always gives the same chart, and the next seed another" {
  lace = Pattern.heart.design().lace
  expect knit_drawing(lace, 7) == knit_drawing(lace, 7)
  expect knit_drawing(lace, 7) != knit_drawing(lace, 8)
}

test "the spare chart splits, merges and crosses at every size" {
  width = each(5..=11)
  lace = Lace { width, holes: List.filled(width * each(5..=20), true) }
  expect splits_merges_and_crosses(spare_chart(lace))
}
