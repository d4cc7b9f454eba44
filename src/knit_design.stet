// Knits a random chart on which a lace takes a given number of pins and snags.
//
// It first picks the stitches that will need them. That settles, for every stitch, whether it must
// hang from holes alone, and each row's threads can then be laid without looking at any other's.
import random
import ./chart { Chart, Stitch, Width, is_fully_threaded, is_in_reach, is_threaded, max_rows }
import ./knitting { Join, Slant, cost_of_a_bend, splits_merges_and_crosses }
import ./lace { Lace }
import ./puzzle { Puzzle }

pub data Design { lace: Lace, pins: Size, snags: Size }

pub const max_attempts = 10_000

// The puzzle's target is the design's lace, and it takes just the design's pins and snags.
pub spec fn suits(puzzle: Puzzle, design: Design) -> Bool {
  puzzle.chart.width == design.lace.width
    and puzzle.target == design.lace.holes
    and puzzle.chosen_pins is none
    and puzzle.pins_allowed() == design.pins
    and puzzle.snags_allowed() == design.snags
}

// Returns none if it finds no chart that suits the design. The same seed gives the same chart.
pub fn knit_design(design: Design, seed: Int, attempts: Size = max_attempts) -> Puzzle? {
  claim if result is some(puzzle) {
    suits(puzzle, design)
      and splits_merges_and_crosses(puzzle.chart)
      and is_fully_threaded(puzzle.chart)
  }

  claim never panics
  claim terminates

  var rng = random.new(seed)
  for _ in 0..attempts {
    chart = propose_chart(design, edit rng) else continue
    puzzle = Puzzle(chart, design.lace.holes)
    is_as_designed = puzzle.pins_allowed() == design.pins and puzzle.snags_allowed() == design.snags
    if is_as_designed and splits_merges_and_crosses(puzzle.chart) { return puzzle }
  }

  none
}

// The holders of the stitches from `first` on are all within a thread's reach, and each stitch
// below the top row has some.
spec fn are_in_reach(holders: [List<Stitch>], width: Width, first: Stitch) -> Bool {
  first + holders.size <= max_rows * width and every index, above in holders {
    is_threaded(above, width, first + index) and every holder in above {
      holder < first + index and is_in_reach(width, holder, first + index)
    }
  }
}

fn propose_chart(design: Design, edit rng: random.Rng) -> Chart? {
  claim if result is some(chart) {
    chart.width == design.lace.width
      and chart.holders.size == design.lace.holes.size
      and is_fully_threaded(chart)
  }

  lace = design.lace
  var is_let_go = copy lace.holes
  for at in try pick_places(lace, true, design.snags, edit rng) { is_let_go[at] = false }
  for at in try pick_places(lace, false, design.pins, edit rng) { is_let_go[at] = true }

  var holders = List.filled(lace.width, List<Stitch>())
  for first in lace.width..lace.holes.size by lace.width {
    invariant holders.size == first and first % lace.width == 0

    // This is what a Chart asks of its threads.
    invariant are_in_reach(holders, lace.width, 0)

    holders.append(try lay_row(lace, is_let_go, first, edit rng))
  }

  Chart { width: lace.width, holders }
}

// Picks `count` holes to snag, or whole stitches to pin. A stitch that's unlike all that could hold
// it has to be picked, and one that's like them all can't be.
fn pick_places(lace: Lace, among_holes: Bool, count: Size, edit rng: random.Rng) -> List<Stitch>? {
  claim if result is some(places) {
    every at in places { at < lace.holes.size }
  }

  var forced = List<Stitch>(), optional = List<Stitch>()
  for at, is_hole in lace.holes {
    if is_hole != among_holes { continue }
    above = holes_above(lace, at)
    if not above.has(is_hole) {
      forced.push(at)
    } else if above.has(not is_hole) {
      optional.push(at)
    }
  }

  if count < forced.size { return none }
  forced + rng.sample(optional, count - forced.size)
}

// Whether each of the stitches that could hold this one is a hole. The needle isn't.
fn holes_above(lace: Lace, at: Stitch) -> List<Bool> {
  require at < lace.holes.size

  if at < lace.width { return [false] }
  column = at % lace.width
  first = at - column - lace.width
  copy lace.holes[first + max(column - 1, 0)..first + min(column + 2, lace.width)]
}

// The left part of a row, which ends with the threads `last`.
data Draft { holders: List<List<Stitch>>, last: Slant, cost: Int }

// The draft has the stitches from `first` up to `end`, and no thread leans out at the left edge.
spec fn ends_before(draft: Draft, width: Width, first: Stitch, end: Int) -> Bool {
  draft.holders.size == end - first
    and are_in_reach(draft.holders, width, first)
    and (end > first or draft.last == :gap)
    and -100 * (end - first) <= draft.cost <= 100 * (end - first)  // So it can't overflow.
}

// Returns the holders of the row that starts at `first`. It works from left to right, and keeps
// the cheapest draft that ends with each kind of slant.
fn lay_row(
  lace: Lace,
  is_let_go: [Bool],
  first: Stitch,
  edit rng: random.Rng,
) -> List<List<Stitch>>? {
  require is_let_go.size == lace.holes.size,
    first % lace.width == 0,
    lace.width <= first <= lace.holes.size - lace.width
  claim if result is some(row) {
    row.size == lace.width and are_in_reach(row, lace.width, first)
  }

  var drafts: List<Draft> = [Draft { holders: [], last: :gap, cost: 0 }]
  for at in first..first + lace.width {
    invariant every draft in drafts { ends_before(draft, lace.width, first, at) }

    var longer = List<Draft>()
    for slant in Slant.all {
      if slant != :gap and at + 1 == first + lace.width { continue }
      cost = slant.random_cost(edit rng)
      choices = drafts.flat_map(draft => draft.extensions(lace, at, is_let_go[at], slant))
      prove every draft in choices {
        draft.holders.size == at + 1 - first
          and are_in_reach(draft.holders, lace.width, first)
          and -100 * (at - first) <= draft.cost <= 100 * (at - first) + cost_of_a_bend
      }

      if choices.min_by(draft => draft.cost) is some(best) {
        longer.push(Draft { ..best, cost: best.cost + cost })
      }
    }

    drafts = longer
  }

  // At the edge there's only a gap, so at most one draft is left.
  (try drafts.first()).holders
}

// Every way to add the stitch `at`, with `slant` on its right.
fn Draft.extensions(self, lace: Lace, at: Stitch, is_let_go: Bool, slant: Slant) -> List<Draft> {
  spec column = at % lace.width
  proved require lace.width <= at < lace.holes.size
    and ends_before(self, lace.width, at - column, at)
  proved require slant == :gap or column + 1 < lace.width
  claim every draft in result {
    draft.holders.size == column + 1
      and are_in_reach(draft.holders, lace.width, at - column)
      and @cost <= draft.cost <= @cost + cost_of_a_bend
  }

  var drafts = List<Draft>()
  for is_upright in [true, false] {
    join = Join { before: @last, is_upright, after: slant }
    holders = join.holders(at - lace.width)
    if not join.is_tidy() or holders.is_empty() { continue }
    if holders.all(holder => lace.holes[holder]) != is_let_go { continue }

    var row = copy @holders
    row.push(holders)
    cost = if is_upright { @cost } else { @cost + cost_of_a_bend }
    drafts.push(Draft { holders: row, last: slant, cost })
  }

  drafts
}
