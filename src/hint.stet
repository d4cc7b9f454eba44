// Suggests a next step. A player who follows every hint wins, from any position.
import ./chart { Stitch, holes_stay_open }
import ./game { Game }
import ./puzzle { a_chart_has_one_solution, the_solution_makes_the_target }

pub type Hint = undo(mistake: Stitch) | unpin(Stitch) | pin(Stitch) | snag(Stitch) | already_won

// Only the solution makes the target, so any other mark is a mistake. The exception is a spare pin
// in a stitch that the target leaves whole, so long as there are enough pins left to finish.
pub fn hint_for(game: Game) -> Hint {
  claim (result == :already_won) == game.is_won()
  claim (result is :undo(_)) == has_to_go_back(game)
  claim is_good_advice(game, result)

  // A wrong snag is named first, and then a pin in a hole.
  claim if not has_all(game.puzzle.solution.snags, game.marks.snags) {
    result is :undo(at) and game.marks.snags.has(at)
  } else if earliest_pin_in_a_hole(game) is some(at) {
    result == :undo(at) or result == :unpin(at)
  }

  proof if game.is_won() { a_chart_has_one_solution(game.puzzle, game.marks) }
  proof staying_on_course_wins(game)
  marks = game.marks
  solution = game.puzzle.solution
  if first_not_in(marks.snags, solution.snags) is some(at) { return :undo(at) }
  if first_stray_pin(game) is some(at) {
    // After a snag, pulling the pin out could let a run go too far.
    return if marks.snags.is_empty() { :unpin(at) } else { :undo(at) }
  }

  open = game.open()
  if solution.pins.first_where(pin => open[pin]) is some(at) { return :undo(at) }
  if first_not_in(solution.pins, marks.pins) is some(at) { return :pin(at) }
  if first_not_in(solution.snags, marks.snags) is some(at) { return :snag(at) }
  :already_won
}

fn first_stray_pin(game: Game) -> Stitch? {
  claim (result is none) == are_pins_in_place(game)
  claim if result is some(at) { is_stray(game, at) }
  claim if earliest_pin_in_a_hole(game) is some(at) { result == at }

  // With no pins to spare, none is passed over.
  claim if game.puzzle.pins_allowed() == game.puzzle.solution.pins.size {
    result
      == (earliest_pin_in_a_hole(game)
        else first_not_in(game.marks.pins, game.puzzle.solution.pins))
  }

  proof pins_add_up(game)
  (placed, needed) = (game.marks.pins, game.puzzle.solution.pins)

  // A pin in a hole has to go in any case, and that may leave enough to finish.
  if placed.first_where(at => game.puzzle.target[at]) is some(at) { return at }
  if game.pins_left() >= needed.count(at => not placed.has(at)) { return none }
  first_not_in(placed, needed)
}

fn first_not_in(stitches: [Stitch], others: [Stitch]) -> Stitch? {
  stitches.first_where(at => not others.has(at))
}

// The stitch that a hint names really is wrong, or really does need its mark.
spec fn is_good_advice(game: Game, hint: Hint) -> Bool {
  marks = game.marks
  solution = game.puzzle.solution
  match hint {
    :undo(at) => has_gone_wrong(game, at)
    :unpin(at) => is_stray(game, at)
    :pin(at) => is_on_course(game) and solution.pins.has(at) and not marks.pins.has(at)
    :snag(at) => is_on_course(game)
      and solution.snags.has(at)
      and not marks.snags.has(at)
      and has_all(marks.pins, solution.pins)
    :already_won => true
  }
}

// The stitch has a wrong snag or a stray pin, or a run has opened it before it was pinned.
pub spec fn has_gone_wrong(game: Game, at: Stitch) -> Bool {
  solution = game.puzzle.solution
  (game.marks.snags.has(at) and not solution.snags.has(at))
    or is_stray(game, at)
    or (solution.pins.has(at) and game.open().get(at) == true)
}

spec fn has_all(stitches: [Stitch], wanted: [Stitch]) -> Bool { wanted.all(at => stitches.has(at)) }

pub spec fn pins_to_place(game: Game) -> Int {
  game.puzzle.solution.pins.count(at => not game.marks.pins.has(at))
}

// The pins placed and those still to place come to the solution's, and to more if one isn't needed.
proof fn pins_add_up(game: Game) {
  spec placed = game.marks.pins
  spec needed = game.puzzle.solution.pins
  claim has_all(needed, placed) == (placed.size + pins_to_place(game) <= needed.size)

  missing = needed.filter(at => not placed.has(at))
  match placed.first_where(at => not needed.has(at)) {
    some(extra) => pigeonhole(needed + [extra], at => at, placed + missing)
    none => pigeonhole(placed + missing, at => at, needed)
  }
}

spec fn earliest_pin_in_a_hole(game: Game) -> Stitch? {
  game.marks.pins.first_where(at => game.puzzle.target.get(at) == true)
}

// The pin isn't needed. Either it blocks a hole, or none does and there are too few left to finish.
spec fn is_stray(game: Game, at: Stitch) -> Bool {
  game.marks.pins.has(at)
    and not game.puzzle.solution.pins.has(at)
    and (game.puzzle.target.get(at) == true
      or (earliest_pin_in_a_hole(game) is none and game.pins_left() < pins_to_place(game)))
}

spec fn are_pins_in_place(game: Game) -> Bool {
  game.pins_left() >= pins_to_place(game)
    and every at in game.marks.pins { game.puzzle.target.get(at) == false }
}

// Every mark is part of the solution or a spare pin, and no run has passed a stitch that needs a
// pin.
spec fn is_on_course(game: Game) -> Bool {
  solution = game.puzzle.solution
  has_all(solution.snags, game.marks.snags)
    and are_pins_in_place(game)
    and solution.pins.all(at => game.open().get(at) == false)
}

spec fn has_to_go_back(game: Game) -> Bool {
  not game.marks.snags.is_empty() and not is_on_course(game)
}

spec fn has_every_mark(game: Game) -> Bool {
  has_all(game.marks.pins, game.puzzle.solution.pins)
    and has_all(game.marks.snags, game.puzzle.solution.snags)
}

// A player who's on course has no extra hole, and has won once every mark is made.
proof fn staying_on_course_wins(game: Game) {
  claim if is_on_course(game) {
    every at, is_open in game.open() {
      if is_open { game.puzzle.target[at] }
    }
  }

  claim if is_on_course(game) and has_every_mark(game) { game.is_won() }

  puzzle = game.puzzle
  if is_on_course(game) {
    the_solution_makes_the_target(puzzle)
    holes_stay_open(puzzle.chart, game.marks, puzzle.solution)
    if has_every_mark(game) { holes_stay_open(puzzle.chart, puzzle.solution, game.marks) }
  }
}

// The hints first undo, then take out stray pins, and then add the marks that are missing.
spec fn stages_left(game: Game) -> Int {
  if has_to_go_back(game) { 2 } else if is_on_course(game) { 0 } else { 1 }
}

spec fn steps_left(game: Game) -> Int {
  if has_to_go_back(game) { return game.past.size }
  if is_on_course(game) { game.pins_left() + game.snags_left() } else { game.marks.pins.size }
}

// Each hint is accepted, and leaves fewer stages, or fewer steps in this one.
fn follow_a_hint(edit game: Game) {
  require not game.is_won()
  claim succeeds
  claim stages_left(game) <= stages_left(old game)
  claim stages_left(game) < stages_left(old game) or steps_left(game) < steps_left(old game)

  // There's no extra hole, so the stitch that a hint says to snag is still whole.
  proof staying_on_course_wins(game)
  match hint_for(game) {
    :undo(_) => game.undo()
    :unpin(at) => game.play(:unpin([at]))
    :pin(at) => game.play(:pin([at]))
    :snag(at) => {
      proof pigeonhole(game.marks.snags + [at], snag => snag, game.puzzle.solution.snags)
      game.play(:snag([at]))
    }
    :already_won => {}
  }
}

// From any position, a player who does what each hint says is never refused, and comes to a win.
pub fn following_the_hints_wins(start: Game) -> Bool {
  claim never panics
  claim terminates
  claim succeeds and result

  var game = copy start
  while hint_for(game) != :already_won {
    decreases (stages_left(game), steps_left(game))

    follow_a_hint(edit game)
  }

  game.is_won()
}
