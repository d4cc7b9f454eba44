// Knits a random chart for any lace that a player draws.
//
// A drawing comes with no number of pins and snags, and guessing where they go would hardly ever
// suit a large one. So this lays the threads a stitch at a time, in reading order, and keeps the
// best plan for each way that the chart so far can end. That finds the best of all tidy charts
// that merge and cross: one with a pin if there is any, and then with the fewest snags.
import random
import ./chart { Chart, Stitch, Threads, Width, can_be_drawn, is_fully_threaded }
import ./knitting { Join, Slant, cost_of_a_bend, splits_merges_and_crosses }
import ./lace { Lace }
import ./puzzle { Puzzle }

// The same seed gives the same chart.
pub fn knit_drawing(lace: Lace, seed: Int) -> Puzzle {
  claim never panics
  claim terminates
  claim result.chart.width == lace.width and result.target == lace.holes
  claim if lace.width >= 4 { is_fully_threaded(result.chart) }

  Puzzle(best_chart(lace, seed) else spare_chart(lace), lace.holes)
}

// In a tidy chart every stitch above holds something, so a row that merges also splits.
data Features { merges: Bool = false, crosses: Bool = false, takes_a_pin: Bool = false }

// All that matters to the rest of a chart about the part that's been laid.
data Progress {
  last: Slant = :gap,
  features: Features = Features {},
  snags: Int = 0,
  cost: Int = 0,
}

data Plan { threads: List<Threads>, progress: Progress }

// One more stitch for the plan at `plan_index`.
data Step { plan_index: Size, threads: Threads, progress: Progress }

// The numbers grow by little for each stitch, so they can't overflow.
spec fn is_bounded(progress: Progress, stitches: Int) -> Bool {
  0 <= progress.snags <= stitches and -100 * stitches <= progress.cost <= 100 * stitches
}

// The plan has threads for each stitch before `end`, and none leans out at the left edge.
spec fn ends_before(plan: Plan, width: Width, end: Int) -> Bool {
  plan.threads.size == end
    and every at in width..end { can_be_drawn(plan.threads[at], at % width, width) }
    and (end % width != 0 or plan.progress.last == :gap)
    and is_bounded(plan.progress, end)
}

const cost_of_a_pin = 6  // Without this, most runs would be stopped by a pin and few by a merge.

fn best_chart(lace: Lace, seed: Int) -> Chart? {
  claim if result is some(chart) {
    chart.width == lace.width and chart.holders.size == lace.holes.size and is_fully_threaded(chart)
  }

  var rng = random.new(seed)
  top_row = List.filled(lace.width, Threads {})
  var plans: List<Plan> = [Plan { threads: top_row, progress: Progress {} }]
  for at in lace.width..lace.holes.size {
    invariant every plan in plans { ends_before(plan, lace.width, at) }

    var longer = List<Plan>()
    for slant in Slant.all {
      if slant != :gap and (at + 1) % lace.width == 0 { continue }
      for step in best_steps(plans, lace, at, slant, slant.random_cost(edit rng)) {
        threads = plans[step.plan_index].threads + [step.threads]
        longer.push(Plan { threads, progress: step.progress })
      }
    }

    plans = longer
  }

  plans.retain(plan => plan.progress.features.merges and plan.progress.features.crosses)
  best = try plans.min_by(plan => (not plan.progress.features.takes_a_pin, plan.progress.price()))
  chart = Chart.from_threads(lace.width, best.threads)
  if splits_merges_and_crosses(chart) { chart } else { none }
}

// No saving in the threads is worth a snag.
fn Progress.price(self) -> (Int, Int) { (@snags, @cost) }

// The cheapest way to add the stitch `at` with `slant` on its right, for each set of features.
fn best_steps(plans: [Plan], lace: Lace, at: Stitch, slant: Slant, slant_cost: Int) -> List<Step> {
  require lace.width <= at < lace.holes.size
  proved require -10 <= slant_cost <= 50
    and every plan in plans { ends_before(plan, lace.width, at) }
  proved require slant == :gap or (at + 1) % lace.width != 0
  claim every step in result {
    step.plan_index < plans.size
      and is_bounded(step.progress, at + 1)
      and step.progress.last == slant
      and can_be_drawn(step.threads, at % lace.width, lace.width)
  }

  var steps = List<Step>()
  for plan_index, plan in plans {
    for is_upright in [true, false] {
      join = Join { before: plan.progress.last, is_upright, after: slant }
      threads = join.threads() else continue
      progress = plan.progress.after(lace, at, threads, slant, slant_cost)
      step = Step { plan_index, threads, progress }
      match steps.find_where(rival => rival.progress.features == progress.features) {
        some(rival) => if progress.price() < steps[rival].progress.price() { steps[rival] = step }
        none => steps.push(step)
      }
    }
  }

  steps
}

fn Progress.after(
  self,
  lace: Lace,
  at: Stitch,
  threads: Threads,
  slant: Slant,
  slant_cost: Int,
) -> Progress {
  require lace.width <= at < lace.holes.size

  holders = threads.holders(lace.width, at)
  is_let_go = holders.all(holder => lace.holes[holder])
  is_pinned = is_let_go and not lace.holes[at]
  is_snagged = lace.holes[at] and not is_let_go
  bend_cost = if threads.upright { 0 } else { cost_of_a_bend }
  pin_cost = if is_pinned { cost_of_a_pin } else { 0 }
  Progress {
    last: slant,
    features: Features {
      merges: @features.merges or holders.size > 1,
      crosses: @features.crosses or slant == :crossing,
      takes_a_pin: @features.takes_a_pin or is_pinned,
    },
    snags: if is_snagged { @snags + 1 } else { @snags },
    cost: @cost + slant_cost + bend_cost + pin_cost,
  }
}

// Straight columns, but for a crossing, a split and a merge below the top row. It's one of the
// charts that the search weighs, so the search finds something for any lace that a file can hold.
fn spare_chart(lace: Lace) -> Chart {
  threads = List.filled_by(lace.holes.size, at => match at - lace.width {
    0 => Threads { right: true }
    1 => Threads { left: true }
    3 => Threads { left: true, upright: true }
    else => Threads { upright: true }
  })

  Chart.from_threads(lace.width, threads)
}
