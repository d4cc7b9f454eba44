// A chart with a target, and the pins and snags that make it.
import ./chart { Chart, Marks, Stitch, has_lost_its_hold, obeys_the_rule, only_one_outcome }

// How many pins a lace can say that it comes with.
pub type PinCount = Int where 0 <= it <= 99

// `target` says, for each stitch, whether it should end up open. The player is allowed as many pins
// and snags as `solution` has, and more pins if whoever drew the lace chose more.
pub type Puzzle {
  pub readonly chart: Chart,
  pub readonly target: List<Bool>,
  pub readonly solution: Marks,
  pub readonly chosen_pins: PinCount? = none,
}
  claim obeys_the_rule(@chart, @solution, @target)
  // The solution has nothing to spare.
  claim every at in @solution.pins { needs_a_pin(@chart, @target, at) }
  claim every at in @solution.snags { needs_a_snag(@chart, @target, at) }
  claim @solution.pins.all_distinct(at => at) and @solution.snags.all_distinct(at => at)

spec fn needs_a_pin(chart: Chart, target: [Bool], at: Int) -> Bool {
  0 <= at < target.size and not target[at] and has_lost_its_hold(chart, target, at)
}

spec fn needs_a_snag(chart: Chart, target: [Bool], at: Int) -> Bool {
  0 <= at < target.size and target[at] and not has_lost_its_hold(chart, target, at)
}

// Any target can be made on any chart, and it takes no search: snag each hole that the holes above
// it wouldn't open, and pin each stitch that they would open by mistake.
pub fn Puzzle.new(take chart: Chart, take target: List<Bool>) -> Puzzle {
  require target.size == chart.holders.size
  claim result.chart == old chart and result.target == old target
  claim result.chosen_pins is none

  var pins = List<Stitch>(), snags = List<Stitch>()
  for at, is_hole in target {
    invariant pins.all_distinct(pin => pin) and pins.all(pin => pin < at)
    invariant snags.all_distinct(snag => snag) and snags.all(snag => snag < at)

    is_let_go = chart.is_let_go(target, at)
    if is_hole and not is_let_go { snags.push(at) }
    if is_let_go and not is_hole { pins.push(at) }
  }

  Puzzle { chart, target, solution: Marks { pins, snags } }
}

pub fn Puzzle.with_pins(take self, chosen_pins: PinCount?) -> Puzzle {
  Puzzle { ..self, chosen_pins }
}

// A number that's too few to make the target gives way, since every target has to be makeable.
pub fn Puzzle.pins_allowed(self) -> Size {
  claim if @chosen_pins is some(chosen) and chosen >= @solution.pins.size {
    result == chosen
  } else {
    result == @solution.pins.size
  }

  if @chosen_pins is some(chosen) { max(chosen, @solution.pins.size) } else { @solution.pins.size }
}

// A lace can't choose its snags, so these are always the fewest that make the target.
pub fn Puzzle.snags_allowed(self) -> Size { @solution.snags.size }

pub proof fn the_solution_makes_the_target(puzzle: Puzzle) {
  claim puzzle.chart.unravel(puzzle.solution) == puzzle.target

  open = puzzle.chart.unravel(puzzle.solution)
  only_one_outcome(puzzle.chart, puzzle.solution, open, puzzle.target)
}

pub proof fn no_other_way_makes_the_target(puzzle: Puzzle, marks: Marks) {
  require puzzle.chart.unravel(marks) == puzzle.target
  claim every at in puzzle.solution.pins { marks.pins.has(at) }
  claim every at in puzzle.solution.snags { marks.snags.has(at) }
}

// The target can't be made with fewer snags than are allowed. Nor can it with fewer pins, unless
// the lace chose to allow that many.
pub proof fn the_allowance_is_the_fewest(puzzle: Puzzle, marks: Marks) {
  require puzzle.chart.unravel(marks) == puzzle.target
  claim marks.pins.size >= puzzle.solution.pins.size and marks.snags.size >= puzzle.snags_allowed()
  claim marks.pins.size >= puzzle.pins_allowed() or puzzle.chosen_pins == puzzle.pins_allowed()

  // The marks include all of the solution's, so what's left is to count them.
  no_other_way_makes_the_target(puzzle, marks)
  pigeonhole(puzzle.solution.pins, at => at, marks.pins)
  pigeonhole(puzzle.solution.snags, at => at, marks.snags)
}

// Marks that make the target within the allowance are the solution's. If the lace allows spare
// pins, those may be in any stitches that the target leaves whole.
pub proof fn a_chart_has_one_solution(puzzle: Puzzle, marks: Marks) {
  require puzzle.chart.unravel(marks) == puzzle.target
  require marks.pins.size <= puzzle.pins_allowed(), marks.snags.size <= puzzle.snags_allowed()
  claim if puzzle.pins_allowed() == puzzle.solution.pins.size {
    every at: Stitch { marks.pins.has(at) == puzzle.solution.pins.has(at) }
  }

  claim every at in puzzle.solution.pins { marks.pins.has(at) }
  claim every at in marks.pins { puzzle.target.get(at) != true }
  claim every at: Stitch { marks.snags.has(at) == puzzle.solution.snags.has(at) }

  // The marks include all of the solution's, so what's left is to count them.
  no_other_way_makes_the_target(puzzle, marks)
  pigeonhole(puzzle.solution.pins, at => at, marks.pins)
  pigeonhole(puzzle.solution.snags, at => at, marks.snags)
}
