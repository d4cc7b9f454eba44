// Proves that a player who follows the hints wins.
part of hint

// The pins placed and those still to place come to the solution's, and to more if one isn't needed.
proof fn pins_add_up(game: Game) {
  spec placed = game.marks.pins
  spec needed = game.puzzle.solution.pins
  claim has_all(needed, placed) == (placed.size + pins_to_place(game) <= needed.size)

  missing = needed.filter(at => not placed.has(at))
  match placed.first_where(at => not needed.has(at)) {
    some(extra) => pigeonhole(needed + [extra], at => at, placed + missing)
    none => pigeonhole(placed + missing, at => at, needed)
  }
}

spec fn has_every_mark(game: Game) -> Bool {
  has_all(game.marks.pins, game.puzzle.solution.pins)
    and has_all(game.marks.snags, game.puzzle.solution.snags)
}

// A player who's on course has no extra hole, and has won once every mark is made.
proof fn staying_on_course_wins(game: Game) {
  claim if is_on_course(game) {
    every at, is_open in game.open() {
      if is_open { game.puzzle.target[at] }
    }
  }

  claim if is_on_course(game) and has_every_mark(game) { game.is_won() }

  puzzle = game.puzzle
  if is_on_course(game) {
    the_solution_makes_the_target(puzzle)
    holes_stay_open(puzzle.chart, game.marks, puzzle.solution)

    // With every mark made, the solution's holes are all open too.
    if has_every_mark(game) { holes_stay_open(puzzle.chart, puzzle.solution, game.marks) }
  }
}

// The hints first undo, then take out stray pins, and then add the marks that are missing.
spec fn stages_left(game: Game) -> Int {
  if has_to_go_back(game) { 2 } else if is_on_course(game) { 0 } else { 1 }
}

spec fn steps_left(game: Game) -> Int {
  if has_to_go_back(game) { return game.past.size }
  if is_on_course(game) { game.pins_left() + game.snags_left() } else { game.marks.pins.size }
}

// Each hint is accepted, and leaves fewer stages, or fewer steps in this one.
fn follow_a_hint(edit game: Game) {
  require not game.is_won()
  claim succeeds
  claim stages_left(game) <= stages_left(old game)
  claim stages_left(game) < stages_left(old game) or steps_left(game) < steps_left(old game)

  // There's no extra hole, so the stitch that a hint says to snag is still whole.
  proof staying_on_course_wins(game)
  match hint_for(game) {
    :undo(_) => game.undo()
    :unpin_a_hole(at) | :unpin_to_reuse(at) => {
      spec placed = game.marks.pins
      game.play(:unpin([at]))

      // That leaves one pin fewer, which is slow to prove without this step.
      proof pigeonhole(game.marks.pins + [at], pin => pin, placed)
    }
    :pin(at) => game.play(:pin([at]))
    :snag(at) => {
      proof pigeonhole(game.marks.snags + [at], snag => snag, game.puzzle.solution.snags)
      game.play(:snag([at]))
    }
    :already_won => {}
  }
}

// From any position, a player who does what each hint says is never refused, and comes to a win.
pub fn following_the_hints_wins(start: Game) -> Bool {
  claim never panics
  claim terminates
  claim succeeds and result

  var game = copy start
  while hint_for(game) != :already_won {
    decreases (stages_left(game), steps_left(game))

    follow_a_hint(edit game)
  }

  game.is_won()
}
