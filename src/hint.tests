import ./puzzle { PinCount, Puzzle }
import ./samples { Holds, Spot, Step, chart_of, stitches, swatch, target_with }

test "pins are suggested before snags, and a mistake before either" {
  var game = Game(Puzzle(swatch(), target_with([0, 3])))
  expect hint_for(game) == :pin(6)
  game.play(:pin([3]))
  expect hint_for(game) == :unpin_a_hole(3)
  game.play(:snag([0]))
  expect hint_for(game) == :undo(3)
  game.play(:unpin([3]))
  expect hint_for(game) == :undo(6)

  game.play(:reset)
  game.play(:pin([6]))
  expect hint_for(game) == :snag(0)
  game.play(:snag([0]))
  expect hint_for(game) == :already_won
}

// Its solution pins 6 and 7, and snags 0 and 2.
fn game_with(pins: PinCount) -> Game {
  Game(Puzzle(swatch(), target_with([0, 2, 3, 5])).with_pins(pins))
}

test "a spare pin is passed over while there are enough left to finish" {
  var game = game_with(3)
  game.play(:pin([1]))
  expect hint_for(game) == :pin(6)
  game.play(:pin([6, 7]))
  expect hint_for(game) == :snag(0)
  game.play(:snag([0]))
  expect hint_for(game) == :snag(2)
  game.play(:snag([2]))
  expect hint_for(game) == :already_won
}

test "with too few left, the earliest pin that isn't needed is a mistake" {
  var game = game_with(3)
  game.play(:pin([6, 11, 1]))
  expect hint_for(game) == :unpin_to_reuse(11)
  game.play(:snag([0]))
  expect hint_for(game) == :undo(11)
  game.play(:unpin([1]))
  expect hint_for(game) == :pin(7)
}

test "a pin in one of the holes is the first mistake, however many are left" {
  var game = game_with(each(3, 4, 99))
  game.play(:pin([1, 5, 3]))
  expect hint_for(game) == :unpin_a_hole(5)
  game.play(:snag([0]))
  expect hint_for(game) == :undo(5)
}

test "following the hints wins from any position" (
  holds: Holds,
  target: [Bool; 12],
  steps: List<Step>,
) {
  chosen_pins = each(none, 0, 2, 4, 99)
  var game = Game(Puzzle(chart_of(holds), copy target[..]).with_pins(chosen_pins))
  for step in steps {
    game.play(step.move()) catch _ {}
  }

  // Each step may have to be taken back, and then each stitch marked.
  for _ in 0..=steps.size + 12 {
    hint = hint_for(game)
    expect (hint == :already_won) == game.is_won()
    match hint {
      :undo(_) => game.undo()
      :unpin_a_hole(at) | :unpin_to_reuse(at) => game.play(:unpin([at]))
      :pin(at) => game.play(:pin([at]))
      :snag(at) => game.play(:snag([at]))
      :already_won => break
    }
  }

  expect game.is_won()
}

test "the hints pull out no more pins than have to go" (
  holds: Holds,
  target: [Bool; 12],
  spots: List<Spot>,
) {
  var game = Game(Puzzle(chart_of(holds), copy target[..]).with_pins(each(none, 2, 4, 6)))
  for at in spots {
    game.play(:pin(stitches([at]))) catch _ {}
  }

  // Only a pin in a whole stitch can stay, and only if it's needed or there's one to spare.
  (placed, needed) = (copy game.marks.pins, copy game.puzzle.solution.pins)
  harmless = placed.count(at => not target[at] and not needed.has(at))
  spare = game.puzzle.pins_allowed() - needed.size
  can_stay = placed.count(at => needed.has(at)) + min(harmless, spare)

  while hint_for(game) is :unpin_a_hole(at) | :unpin_to_reuse(at) { game.play(:unpin([at])) }
  expect game.marks.pins.size == can_stay
}
