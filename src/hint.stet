// Suggests a next step. A player who follows every hint wins, from any position.
part hint_proofs

import ./chart { Stitch, has_lost_its_hold, holes_stay_open }
import ./game { Game }
import ./puzzle { a_chart_has_one_solution, the_solution_makes_the_target }

// There's a case for each reason that a hint can give.
type Hint =
  | undo(mistake: Stitch)
  | unpin_a_hole(Stitch)
  | unpin_to_reuse(Stitch)
  | pin(Stitch)
  | snag(Stitch)
  | already_won

// The hint in words, which end with a command to type.
pub fn advice(game: Game) -> Text {
  claim (result == "The lace is finished.") == game.is_won()
  claim is_true_advice(game, hint_for(game), result)

  chart = game.puzzle.chart
  match hint_for(game) {
    :undo(at) => "Something has gone wrong at {chart.name(at)}. Try: undo"
    :unpin_a_hole(at) => "The target has a hole at {chart.name(at)}. Try: unpin {chart.name(at)}"
    :unpin_to_reuse(at) => "One of your pins is needed somewhere else. Try: unpin {chart.name(at)}"
    :pin(at) => "Every stitch that holds {chart.name(at)} will be a hole. Try: pin {chart.name(at)}"
    :snag(at) => "No run will open {chart.name(at)} for you. Try: snag {chart.name(at)}"
    :already_won => "The lace is finished."
  }
}

// Only the solution makes the target, so any other mark is a mistake. The exception is a spare pin
// in a stitch that the target leaves whole, so long as there are enough pins left to finish.
fn hint_for(game: Game) -> Hint {
  claim (result == :already_won) == game.is_won()
  claim (result is :undo(_)) == has_to_go_back(game)
  claim is_good_advice(game, result)

  // A wrong snag is named first, then a pin in a hole, and then any other that can't be spared.
  claim if not has_all(game.puzzle.solution.snags, game.marks.snags) {
    result is :undo(at) and game.marks.snags.has(at)
  } else if earliest_pin_in_a_hole(game) is some(at) {
    result == :undo(at) or result == :unpin_a_hole(at)
  } else if earliest_unneeded_pin(game) is some(at) and not can_spare_a_pin(game) {
    result == :undo(at) or result == :unpin_to_reuse(at)
  }

  proof if game.is_won() { a_chart_has_one_solution(game.puzzle, game.marks) }
  proof staying_on_course_wins(game)
  proof pins_add_up(game)
  marks = game.marks
  solution = game.puzzle.solution
  if first_not_in(marks.snags, solution.snags) is some(at) { return :undo(at) }

  // After a snag, pulling a pin out could let a run go too far.
  can_unpin = marks.snags.is_empty()

  // A pin in a hole has to go in any case, and that may leave enough to finish.
  if marks.pins.first_where(pin => game.puzzle.target[pin]) is some(at) {
    return if can_unpin { :unpin_a_hole(at) } else { :undo(at) }
  }

  if pin_to_reuse(game) is some(at) {
    return if can_unpin { :unpin_to_reuse(at) } else { :undo(at) }
  }

  open = game.open()
  if solution.pins.first_where(pin => open[pin]) is some(at) { return :undo(at) }
  if first_not_in(solution.pins, marks.pins) is some(at) { return :pin(at) }
  if first_not_in(solution.snags, marks.snags) is some(at) { return :snag(at) }
  :already_won
}

fn pin_to_reuse(game: Game) -> Stitch? {
  claim result == if is_short_of_pins(game) { earliest_unneeded_pin(game) } else { none }

  (placed, needed) = (game.marks.pins, game.puzzle.solution.pins)
  if game.pins_left() >= needed.count(at => not placed.has(at)) { return none }
  first_not_in(placed, needed)
}

fn first_not_in(stitches: [Stitch], others: [Stitch]) -> Stitch? {
  stitches.first_where(at => not others.has(at))
}

// What the claims above mean

// The stitch that a hint names really is wrong, or really does need its mark.
spec fn is_good_advice(game: Game, hint: Hint) -> Bool {
  marks = game.marks
  solution = game.puzzle.solution
  match hint {
    :undo(at) => has_gone_wrong(game, at)
    :unpin_a_hole(at) => is_stray(game, at) and game.puzzle.target.get(at) == true
    :unpin_to_reuse(at) => is_stray(game, at) and game.puzzle.target.get(at) == false
    :pin(at) => is_on_course(game) and solution.pins.has(at) and not marks.pins.has(at)
    :snag(at) => is_on_course(game)
      and solution.snags.has(at)
      and not marks.snags.has(at)
      and has_all(marks.pins, solution.pins)
    :already_won => true
  }
}

// The words are the hint's own, and what they say about its stitch is so.
spec fn is_true_advice(game: Game, hint: Hint, words: Str) -> Bool {
  chart = game.puzzle.chart
  target = game.puzzle.target
  match hint {
    :undo(at) => {
      name = chart.name(at)
      words == "Something has gone wrong at {name}. Try: undo" and has_gone_wrong(game, at)
    }
    :unpin_a_hole(at) => {
      name = chart.name(at)
      words == "The target has a hole at {name}. Try: unpin {name}"
        and game.marks.pins.has(at)
        and target.get(at) == true
    }
    :unpin_to_reuse(at) => {
      name = chart.name(at)
      words == "One of your pins is needed somewhere else. Try: unpin {name}"
        and game.marks.pins.has(at)
        and target.get(at) == false
        and not has_lost_its_hold(chart, target, at)
        and is_short_of_pins(game)
    }
    :pin(at) => {
      name = chart.name(at)
      words == "Every stitch that holds {name} will be a hole. Try: pin {name}"
        and target.get(at) == false
        and has_lost_its_hold(chart, target, at)
    }
    :snag(at) => {
      name = chart.name(at)
      words == "No run will open {name} for you. Try: snag {name}"
        and target.get(at) == true
        and not has_lost_its_hold(chart, target, at)
    }
    :already_won => game.is_won()
  }
}

// The stitch has a wrong snag or a stray pin, or a run has opened it before it was pinned.
spec fn has_gone_wrong(game: Game, at: Stitch) -> Bool {
  solution = game.puzzle.solution
  (game.marks.snags.has(at) and not solution.snags.has(at))
    or is_stray(game, at)
    or (solution.pins.has(at) and game.open().get(at) == true)
}

spec fn has_all(stitches: [Stitch], wanted: [Stitch]) -> Bool { wanted.all(at => stitches.has(at)) }

spec fn pins_to_place(game: Game) -> Int {
  game.puzzle.solution.pins.count(at => not game.marks.pins.has(at))
}

spec fn is_short_of_pins(game: Game) -> Bool { game.pins_left() < pins_to_place(game) }

// The lace allows more pins than it needs, and the player still has enough to finish.
spec fn can_spare_a_pin(game: Game) -> Bool {
  game.puzzle.pins_allowed() > game.puzzle.solution.pins.size and not is_short_of_pins(game)
}

spec fn earliest_unneeded_pin(game: Game) -> Stitch? {
  game.marks.pins.first_where(at => not game.puzzle.solution.pins.has(at))
}

spec fn earliest_pin_in_a_hole(game: Game) -> Stitch? {
  game.marks.pins.first_where(at => game.puzzle.target.get(at) == true)
}

// The pin isn't needed. Either it blocks a hole, or none does and there are too few left to finish.
spec fn is_stray(game: Game, at: Stitch) -> Bool {
  game.marks.pins.has(at)
    and not game.puzzle.solution.pins.has(at)
    and (game.puzzle.target.get(at) == true
      or (earliest_pin_in_a_hole(game) is none and is_short_of_pins(game)))
}

spec fn are_pins_in_place(game: Game) -> Bool {
  not is_short_of_pins(game) and every at in game.marks.pins { game.puzzle.target.get(at) == false }
}

// Every mark is part of the solution or a spare pin, and no run has passed a stitch that needs a
// pin.
spec fn is_on_course(game: Game) -> Bool {
  solution = game.puzzle.solution
  has_all(solution.snags, game.marks.snags)
    and are_pins_in_place(game)
    and solution.pins.all(at => game.open().get(at) == false)
}

spec fn has_to_go_back(game: Game) -> Bool {
  not game.marks.snags.is_empty() and not is_on_course(game)
}
