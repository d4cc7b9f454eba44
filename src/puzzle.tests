import ./samples { Holds, chart_of, swatch, target_with }

test "a run that has to stop short takes a pin" {
  expect Puzzle(swatch(), target_with([0, 3])).solution == Marks { pins: [6], snags: [0] }
}

test "a run that a merge stops takes no pin" {
  expect Puzzle(swatch(), target_with([1])).solution == Marks { snags: [1] }
}

test "a run that has to pass a merge takes a second snag" {
  expect Puzzle(swatch(), target_with([1, 4, 8, 11])).solution == Marks { snags: [1, 4] }
}

test "a target with no holes allows nothing" {
  puzzle = Puzzle(swatch(), target_with([]))
  expect puzzle.pins_allowed() == 0 and puzzle.snags_allowed() == 0
}

test "any target can be made on any chart" (holds: Holds, target: [Bool; 12]) {
  puzzle = Puzzle(chart_of(holds), copy target[..])
  expect puzzle.chart.unravel(puzzle.solution) == target[..]
}

test "a chosen number of pins is allowed, unless it's too few to make the target" {
  plain = Puzzle(swatch(), target_with([0, 2, 3, 5]))
  expect plain.pins_allowed() == 2

  (chosen, allowed) = each((0, 2), (1, 2), (2, 2), (3, 3), (99, 99))
  puzzle = plain.with_pins(PinCount(chosen))
  expect puzzle.pins_allowed() == allowed and puzzle.snags_allowed() == 2
  expect puzzle.chart == plain.chart and puzzle.target == plain.target
}
