import ./samples { Holds, Spot, Step, chart_of, holes, sample_game, target_with }

test "the game is won only by an exact match" {
  var game = sample_game()
  game.play(:pin([6]))
  game.play(:snag([0]))
  expect holes(game.open()) == [0, 3] and not game.is_won()
  game.play(:snag([1]))
  expect game.is_won()

  game.play(:unpin([6]))
  expect holes(game.open()) == [0, 1, 3, 4, 6, 8, 9, 11] and not game.is_won()
}

test "a pin can't mend a hole, and a snag can't pull out a pin" {
  var game = sample_game()
  game.play(:snag([0]))
  expect game.play(:pin([6])) fails :already_open(6)
  expect game.play(:snag([3])) fails :already_open(3)

  game.play(:pin([4]))
  expect game.play(:snag([1, 4])) fails :pinned(4)
  expect game.play(:pin([4])) fails :pinned(4)
  expect game.play(:unpin([4, 5])) fails :not_pinned(5)
  expect game.marks == Marks { pins: [4], snags: [0] }
}

test "the pins and snags run out" {
  var game = sample_game()
  expect game.play(:pin([6, 7])) fails :too_few_pins
  expect game.play(:snag([0, 1, 2])) fails :too_few_snags
  expect game.pins_left() == 1 and game.snags_left() == 2
}

test "a chosen number of pins runs out too, and a win needn't use them all" {
  var game = Game(sample_game().puzzle.with_pins(3))
  expect game.play(:pin([6, 7, 9, 10])) fails :too_few_pins
  game.play(:pin([6, 7]))
  game.play(:snag([0, 1]))
  expect game.is_won() and game.pins_left() == 1

  game.play(:pin([2]))
  expect game.is_won()
  expect game.play(:pin([5])) fails :too_few_pins
}

test "a reset can be undone" {
  var game = sample_game()
  expect game.undo() fails :nothing_to_undo
  expect game.play(:reset) fails :nothing_to_reset

  game.play(:snag([0]))
  game.play(:reset)
  expect holes(game.open()).is_empty() and game.snags_left() == 2
  game.undo()
  expect holes(game.open()) == [0, 3, 6, 9] and game.snags_left() == 1
}

test "holes never close but by a reset or an undo, which retraces every move" (
  holds: Holds,
  target: List<Spot>,
  steps: List<Step>,
) {
  var game = Game(Puzzle(chart_of(holds), target_with(target))), earlier = List<Game>()
  for step in steps {
    before = copy game
    game.play(step.move()) catch _ { continue }
    if step is not :reset { expect holes(before.open()).all(at => game.open()[at]) }
    if step is :pin(_) { expect game.open() == before.open() }
    earlier.push(before)
  }

  while earlier.pop() is some(before) {
    game.undo()
    expect game == before
  }

  expect game.undo() fails :nothing_to_undo
}
