// Suggests a next step. A player who follows every hint wins, from any position.
import ./chart { Stitch }
import ./game { Game }

pub type Hint = undo(mistake: Stitch) | unpin(Stitch) | pin(Stitch) | snag(Stitch) | already_won

// Only the solution makes the target, so any other mark is a mistake.
pub fn hint_for(game: Game) -> Hint {
  marks = game.marks
  solution = game.puzzle.solution
  if first_not_in(marks.snags, solution.snags) is some(at) { return :undo(at) }
  if first_not_in(marks.pins, solution.pins) is some(at) {
    // After a snag, pulling the pin out could let a run go too far.
    return if marks.snags.is_empty() { :unpin(at) } else { :undo(at) }
  }

  open = game.open()
  if solution.pins.first_where(pin => open[pin]) is some(at) { return :undo(at) }
  if first_not_in(solution.pins, marks.pins) is some(at) { return :pin(at) }
  if first_not_in(solution.snags, marks.snags) is some(at) { return :snag(at) }
  :already_won
}

fn first_not_in(stitches: [Stitch], others: [Stitch]) -> Stitch? {
  stitches.first_where(at => not others.has(at))
}
