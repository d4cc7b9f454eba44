import ./samples { Holds, chart_of, swatch, target_with }

test "a run that has to stop short takes a pin" {
  expect Puzzle(swatch(), target_with([0, 3])).solution == Marks { pins: [6], snags: [0] }
}

test "a run that a merge stops takes no pin" {
  expect Puzzle(swatch(), target_with([1])).solution == Marks { snags: [1] }
}

test "a run that has to pass a merge takes a second snag" {
  expect Puzzle(swatch(), target_with([1, 4, 8, 11])).solution == Marks { snags: [1, 4] }
}

test "a target with no holes allows nothing" {
  puzzle = Puzzle(swatch(), target_with([]))
  expect puzzle.pins_allowed() == 0 and puzzle.snags_allowed() == 0
}

test "any target can be made on any chart" (holds: Holds, target: [Bool; 12]) {
  puzzle = Puzzle(chart_of(holds), copy target[..])
  expect puzzle.chart.unravel(puzzle.solution) == target[..]
}
