// A puzzle as it's being played.
import ./chart { Chart, Marks, Stitch, Stitches, holes_stay_open, obeys_the_rule }
import ./puzzle { Puzzle, the_solution_makes_the_target }

// The holes aren't stored. They're worked out from the marks, so the order of the moves can't
// change them, and pulling out a pin lets its run go on.
pub type Game {
  pub readonly puzzle: Puzzle,
  pub readonly marks: Marks,
  pub readonly past: List<Marks>,
}
  claim is_within_allowance(@puzzle, @marks)
  claim every marks in @past { is_within_allowance(@puzzle, marks) }
  claim is_in_order(@puzzle.chart, @marks)
  claim every marks in @past { is_in_order(@puzzle.chart, marks) }
  // Undo leads all the way back to a plain sweater.
  claim (@past.first() else @marks) == Marks {}
  claim every method { @puzzle == old @puzzle }

spec fn is_within_allowance(puzzle: Puzzle, marks: Marks) -> Bool {
  marks.pins.size <= puzzle.pins_allowed() and marks.snags.size <= puzzle.snags_allowed()
}

// Each mark is on the chart, and no stitch has two.
spec fn is_in_order(chart: Chart, marks: Marks) -> Bool {
  marks.pins.all_distinct(at => at)
    and marks.snags.all_distinct(at => at)
    and every at in marks.pins { at < chart.holders.size and not marks.snags.has(at) }
    and every at in marks.snags { at < chart.holders.size }
}

pub type Move = pin(Stitches) | unpin(Stitches) | snag(Stitches) | reset

pub type Refusal =
  | already_open(Stitch)
  | pinned(Stitch)
  | not_pinned(Stitch)
  | too_few_pins
  | too_few_snags
  | nothing_to_reset
  | nothing_to_undo

// `game` is the one that refused.
pub fn Refusal.message(self, game: Game) -> Text {
  claim terminates

  chart = game.puzzle.chart
  match self {
    :already_open(at) => "{chart.name(at)} is already a hole. Undo to knit it back up."
    :pinned(at) => "{chart.name(at)} has a pin in it."
    :not_pinned(at) => "{chart.name(at)} has no pin in it."
    :too_few_pins =>
      shortage(game.pins_left().with_noun("pin", "pins"), game.marks.pins, "Unpin or undo")
    :too_few_snags =>
      shortage(game.snags_left().with_noun("snag", "snags"), game.marks.snags, "Undo")
    :nothing_to_reset => "There are no pins or snags to take back."
    :nothing_to_undo => "There's nothing to undo."
  }
}

// Only a pin or a snag that's been placed can be got back.
fn shortage(left: Str, placed: [Stitch], remedy: Str) -> Text {
  if placed.is_empty() { return "You have {left} left, which is all that's allowed." }
  "You have {left} left. {remedy} to get one back."
}

pub fn Game.new(take puzzle: Puzzle) -> Game {
  claim result.puzzle == old puzzle and result.marks == Marks {} and result.past.is_empty()

  Game { puzzle, marks: Marks {}, past: [] }
}

pub fn Game.open(self) -> List<Bool> {
  claim obeys_the_rule(@puzzle.chart, @marks, result)

  @puzzle.chart.unravel(@marks)
}

pub fn Game.pins_left(self) -> Int { @puzzle.pins_allowed() - @marks.pins.size }
pub fn Game.snags_left(self) -> Int { @puzzle.snags_allowed() - @marks.snags.size }

pub fn Game.is_won(self) -> Bool {
  claim result == every at in 0..@puzzle.target.size { @open()[at] == @puzzle.target[at] }

  @open() == @puzzle.target
}

fn Game.check_untouched(self, stitches: [Stitch]) {
  open = @open()
  for at in stitches {
    if open[at] { fail Refusal.already_open(at) }
    if @marks.pins.has(at) { fail Refusal.pinned(at) }
  }
}

fn Game.marks_after(self, move: Move) -> Marks {
  claim succeeds == is_allowed(self, move)
  claim if fails refusal { is_true_of(self, move, refusal) }
  claim if succeeds {
    is_made(move, @marks, result) and is_in_order(@puzzle.chart, result)
  }

  match move {
    :pin(stitches) => {
      @check_untouched(stitches)
      if stitches.size > @pins_left() { fail Refusal.too_few_pins }
      Marks { ..@marks, pins: @marks.pins + stitches }
    }
    :snag(stitches) => {
      @check_untouched(stitches)
      if stitches.size > @snags_left() { fail Refusal.too_few_snags }
      Marks { ..@marks, snags: @marks.snags + stitches }
    }
    :unpin(stitches) => {
      for at in stitches {
        if not @marks.pins.has(at) { fail Refusal.not_pinned(at) }
      }

      Marks { ..@marks, pins: @marks.pins.filter(at => not stitches.has(at)) }
    }
    :reset => {
      if @marks == Marks {} { fail Refusal.nothing_to_reset }
      Marks {}
    }
  }
}

// Only a whole stitch with no pin in it can be pinned or snagged.
spec fn is_untouched(game: Game, at: Stitch) -> Bool {
  game.open().get(at) == false and not game.marks.pins.has(at)
}

// The moves that the rules allow.
pub spec fn is_allowed(game: Game, move: Move) -> Bool {
  marks = game.marks
  match move {
    :pin(stitches) => stitches.all(at => is_untouched(game, at))
      and marks.pins.size + stitches.size <= game.puzzle.pins_allowed()
    :snag(stitches) => stitches.all(at => is_untouched(game, at))
      and marks.snags.size + stitches.size <= game.puzzle.snags_allowed()
    :unpin(stitches) => stitches.all(at => marks.pins.has(at))
    :reset => marks.pins.size + marks.snags.size > 0
  }
}

// A refusal's reason is true of the game and the move.
spec fn is_true_of(game: Game, move: Move, refusal: Refusal) -> Bool {
  match (refusal, move) {
    (:already_open(at), :pin(stitches) | :snag(stitches)) =>
      stitches.has(at) and game.open().get(at) == true
    (:pinned(at), :pin(stitches) | :snag(stitches)) => stitches.has(at) and game.marks.pins.has(at)
    (:not_pinned(at), :unpin(stitches)) => stitches.has(at) and not game.marks.pins.has(at)
    (:too_few_pins, :pin(stitches)) => stitches.size > game.pins_left()
    (:too_few_snags, :snag(stitches)) => stitches.size > game.snags_left()
    (:nothing_to_reset, :reset) => game.marks == Marks {}
    else => false
  }
}

// A move changes the marks on the stitches that it names, and no others. A reset clears them all.
pub spec fn is_made(move: Move, before: Marks, after: Marks) -> Bool {
  match move {
    :pin(stitches) => after.pins == before.pins + stitches and after.snags == before.snags
    :snag(stitches) => after.snags == before.snags + stitches and after.pins == before.pins
    :unpin(stitches) => after.snags == before.snags and every at: Stitch {
      after.pins.has(at) == (before.pins.has(at) and not stitches.has(at))
    }
    :reset => after == Marks {}
  }
}

// Makes the whole move, or none of it.
pub fn Game.play(edit self, move: Move) {
  claim succeeds == is_allowed(old self, move)
  claim if fails refusal { is_true_of(old self, move, refusal) }
  claim if succeeds { is_made(move, old @marks, @marks) }
  claim if fails { self == old self } else { @past == old @past + [old @marks] }

  // A pin or a snag takes effect where it was put.
  claim if succeeds and move is :pin(stitches) {
    every at in stitches { not @open()[at] }
  }

  claim if succeeds and move is :snag(stitches) {
    every at in stitches { @open()[at] }
  }

  // Only a reset closes a hole, and it closes them all. A pin opens none.
  claim if move is not :reset {
    every at, was_open in (old self).open() {
      if was_open { @open()[at] }
    }
  }

  claim if succeeds and move is :reset { not @open().has(true) }
  claim if move is :pin(_) { @open() == (old self).open() }

  marks = @marks_after(move)
  proof if move is not :reset { holes_stay_open(@puzzle.chart, @marks, marks) }
  proof if move is :pin(_) { holes_stay_open(@puzzle.chart, marks, @marks) }
  @past.push(replace(edit @marks, marks))
}

pub fn Game.undo(edit self) {
  claim fails == (old @past).is_empty()
  claim if fails { self == old self } else { old @past == @past + [@marks] }

  @marks = @past.pop() else fail Refusal.nothing_to_undo
}

// A player who places the solution's pins and then makes its snags is never refused, and wins.
pub fn every_puzzle_can_be_won(puzzle: Puzzle) -> Bool {
  claim never panics
  claim succeeds and result

  var game = Game(puzzle)
  game.play(:pin(puzzle.solution.pins))
  game.play(:snag(puzzle.solution.snags))
  proof the_solution_makes_the_target(puzzle)
  game.is_won()
}

// Any move can be undone, and the game is then just as it was, with all of its earlier undos.
pub fn undo_is_free(before: Game, move: Move) -> Bool {
  claim succeeds and result

  var game = copy before
  game.play(move) catch _ { return game == before }
  game.undo()
  game == before
}
