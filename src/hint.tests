import ./puzzle { Puzzle }
import ./samples { Holds, Spot, chart_of, stitches, swatch, target_with }

test "pins are suggested before snags, and a mistake before either" {
  var game = Game(Puzzle(swatch(), target_with([0, 3])))
  expect hint_for(game) == :pin(6)
  game.play(:pin([3]))
  expect hint_for(game) == :unpin(3)
  game.play(:snag([0]))
  expect hint_for(game) == :undo(3)
  game.play(:unpin([3]))
  expect hint_for(game) == :undo(6)

  game.play(:reset)
  game.play(:pin([6]))
  expect hint_for(game) == :snag(0)
  game.play(:snag([0]))
  expect hint_for(game) == :already_won
}

type Step = pin(Spot) | unpin(Spot) | snag(Spot) | reset

test "following the hints wins from any position" (
  holds: Holds,
  target: [Bool; 12],
  steps: List<Step>,
) {
  var game = Game(Puzzle(chart_of(holds), copy target[..]))
  for step in steps {
    game.play(match step {
      :pin(at) => :pin(stitches([at]))
      :unpin(at) => :unpin(stitches([at]))
      :snag(at) => :snag(stitches([at]))
      :reset => :reset
    }) catch _ {}
  }

  // Each step may have to be taken back, and then each stitch marked.
  for _ in 0..=steps.size + 12 {
    hint = hint_for(game)
    expect (hint == :already_won) == game.is_won()
    match hint {
      :undo(_) => game.undo()
      :unpin(at) => game.play(:unpin([at]))
      :pin(at) => game.play(:pin([at]))
      :snag(at) => game.play(:snag([at]))
      :already_won => break
    }
  }

  expect game.is_won()
}
