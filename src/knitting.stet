// What the two knitters share: what a chart has to have, and the threads that they choose among.
import random
import ./chart { Chart, Threads }

pub fn splits_merges_and_crosses(chart: Chart) -> Bool {
  has_a_split(chart) and has_a_merge(chart) and has_a_crossing(chart)
}

// Some stitch holds two others.
fn has_a_split(chart: Chart) -> Bool {
  threads = chart.holders.flat_map(holders => holders)
  threads.any(holder => threads.count(other => other == holder) > 1)
}

fn has_a_crossing(chart: Chart) -> Bool {
  for at in chart.width..chart.holders.size - 1 {
    above = at - chart.width
    if chart.holders[at].has(above + 1) and chart.holders[at + 1].has(above) { return true }
  }

  false
}

fn has_a_merge(chart: Chart) -> Bool { chart.holders.any(holders => holders.size > 1) }

// The threads between two neighboring columns. One that leans right runs from the left column down
// to the right one. Each is given a random cost of at least `least_cost`, and a row takes the
// cheapest threads that suit it, so a few that it doesn't need are knitted in as decoys.
pub table Slant | leans_right: Bool | leans_left: Bool | least_cost: Int {
  gap           | false             | false            | 0
  right         | true              | false            | -2
  left          | false             | true             | -2
  crossing      | true              | true             | -4
}

const cost_spread = 20
pub const cost_of_a_bend = 2  // A column with no upright thread is harder to follow.

pub fn Slant.random_cost(self, edit rng: random.Rng) -> Int {
  if self == :gap { 0 } else { @least_cost + rng.below(cost_spread) }
}

// The threads that meet one column.
pub data Join { before: Slant, is_upright: Bool, after: Slant }

// The threads that come down to the stitch below. Returns none if there aren't any, or if the join
// isn't tidy.
pub fn Join.threads(self) -> Threads? {
  if not @is_tidy() { return none }
  threads = Threads { left: @before.leans_right, upright: @is_upright, right: @after.leans_left }
  if threads == Threads {} { none } else { threads }
}

// The stitch above holds something, and no crossing is crowded by an upright thread.
fn Join.is_tidy(self) -> Bool {
  if @is_upright { return @before != :crossing and @after != :crossing }
  @before.leans_left or @after.leans_right
}
