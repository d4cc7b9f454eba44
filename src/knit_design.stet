// Knits a random chart on which a lace takes a given number of pins and snags.
//
// It first picks the stitches that will need them. That settles, for every stitch, whether it must
// hang from holes alone, and each row's threads can then be laid without looking at any other's.
import random
import ./chart { Chart, Stitch, Threads, can_be_drawn, is_fully_threaded }
import ./knitting { Join, Slant, cost_of_a_bend, splits_merges_and_crosses }
import ./lace { Lace }
import ./puzzle { Puzzle }

pub data Design { lace: Lace, pins: Size, snags: Size }

pub const max_attempts = 10_000

// The puzzle's target is the design's lace, and it takes just the design's pins and snags.
pub spec fn suits(puzzle: Puzzle, design: Design) -> Bool {
  puzzle.chart.width == design.lace.width
    and puzzle.target == design.lace.holes
    and puzzle.chosen_pins is none
    and puzzle.pins_allowed() == design.pins
    and puzzle.snags_allowed() == design.snags
}

// Returns none if it finds no chart that suits the design. The same seed gives the same chart.
pub fn knit_design(design: Design, seed: Int, attempts: Size = max_attempts) -> Puzzle? {
  claim if result is some(puzzle) {
    suits(puzzle, design)
      and splits_merges_and_crosses(puzzle.chart)
      and is_fully_threaded(puzzle.chart)
  }

  claim never panics
  claim terminates

  var rng = random.new(seed)
  for _ in 0..attempts {
    chart = propose_chart(design, edit rng) else continue
    puzzle = Puzzle(chart, design.lace.holes)
    is_as_designed = puzzle.pins_allowed() == design.pins and puzzle.snags_allowed() == design.snags
    if is_as_designed and splits_merges_and_crosses(puzzle.chart) { return puzzle }
  }

  none
}

fn propose_chart(design: Design, edit rng: random.Rng) -> Chart? {
  claim if result is some(chart) {
    chart.width == design.lace.width
      and chart.holders.size == design.lace.holes.size
      and is_fully_threaded(chart)
  }

  lace = design.lace
  var is_let_go = copy lace.holes
  for at in try pick_places(lace, true, design.snags, edit rng) { is_let_go[at] = false }
  for at in try pick_places(lace, false, design.pins, edit rng) { is_let_go[at] = true }

  var threads = List.filled(lace.width, Threads {})
  for first in lace.width..lace.holes.size by lace.width {
    invariant threads.size == first and first % lace.width == 0
    invariant every at in lace.width..first {
      can_be_drawn(threads[at], at % lace.width, lace.width)
    }

    threads.append(try lay_row(lace, is_let_go, first, edit rng))
  }

  Chart.from_threads(lace.width, threads)
}

// Picks `count` holes to snag, or whole stitches to pin. A stitch that's unlike all that could hold
// it has to be picked, and one that's like them all can't be.
fn pick_places(lace: Lace, among_holes: Bool, count: Size, edit rng: random.Rng) -> List<Stitch>? {
  claim if result is some(places) {
    every at in places { at < lace.holes.size }
  }

  var forced = List<Stitch>(), optional = List<Stitch>()
  for at, is_hole in lace.holes {
    if is_hole != among_holes { continue }
    above = holes_above(lace, at)
    if not above.has(is_hole) {
      forced.push(at)
    } else if above.has(not is_hole) {
      optional.push(at)
    }
  }

  if count < forced.size { return none }
  forced + rng.sample(optional, count - forced.size)
}

// Whether each of the stitches that could hold this one is a hole. The needle isn't.
fn holes_above(lace: Lace, at: Stitch) -> List<Bool> {
  require at < lace.holes.size

  if at < lace.width { return [false] }
  column = at % lace.width
  first = at - column - lace.width
  copy lace.holes[first + max(column - 1, 0)..first + min(column + 2, lace.width)]
}

// The left part of a row, which ends with the threads `last`.
data Draft { threads: List<Threads>, last: Slant, cost: Int }

// These are the threads for the first `count` stitches of a row.
spec fn start_a_row(threads: [Threads], count: Int, width: Int) -> Bool {
  threads.size == count and every column, each in threads { can_be_drawn(each, column, width) }
}

// The draft has the stitches before `column`, and no thread leans out at the left edge.
spec fn ends_before(draft: Draft, width: Int, column: Int) -> Bool {
  start_a_row(draft.threads, column, width)
    and (column > 0 or draft.last == :gap)
    and -100 * column <= draft.cost <= 100 * column  // So it can't overflow.
}

// Returns the threads of the row that starts at `first`. It works from left to right, and keeps
// the cheapest draft that ends with each kind of slant.
fn lay_row(lace: Lace, is_let_go: [Bool], first: Stitch, edit rng: random.Rng) -> List<Threads>? {
  require is_let_go.size == lace.holes.size,
    first % lace.width == 0,
    lace.width <= first <= lace.holes.size - lace.width
  claim if result is some(row) { start_a_row(row, lace.width, lace.width) }

  var drafts: List<Draft> = [Draft { threads: [], last: :gap, cost: 0 }]
  for at in first..first + lace.width {
    invariant every draft in drafts { ends_before(draft, lace.width, at - first) }

    var longer = List<Draft>()
    for slant in Slant.all {
      if slant != :gap and at + 1 == first + lace.width { continue }
      cost = slant.random_cost(edit rng)
      choices = drafts.flat_map(draft => draft.extensions(lace, at, is_let_go[at], slant))
      prove every draft in choices {
        start_a_row(draft.threads, at + 1 - first, lace.width)
          and -100 * (at - first) <= draft.cost <= 100 * (at - first) + cost_of_a_bend
      }

      if choices.min_by(draft => draft.cost) is some(best) {
        longer.push(Draft { ..best, cost: best.cost + cost })
      }
    }

    drafts = longer
  }

  // At the edge there's only a gap, so at most one draft is left.
  (try drafts.first()).threads
}

// Every way to add the stitch `at`, with `slant` on its right.
fn Draft.extensions(self, lace: Lace, at: Stitch, is_let_go: Bool, slant: Slant) -> List<Draft> {
  spec column = at % lace.width
  proved require lace.width <= at < lace.holes.size and ends_before(self, lace.width, column)
  proved require slant == :gap or column + 1 < lace.width
  claim every draft in result {
    start_a_row(draft.threads, column + 1, lace.width)
      and @cost <= draft.cost <= @cost + cost_of_a_bend
  }

  var drafts = List<Draft>()
  for is_upright in [true, false] {
    threads = Join { before: @last, is_upright, after: slant }.threads() else continue
    if threads.holders(lace.width, at).all(holder => lace.holes[holder]) != is_let_go { continue }

    cost = if is_upright { @cost } else { @cost + cost_of_a_bend }
    drafts.push(Draft { threads: @threads + [threads], last: slant, cost })
  }

  drafts
}
