// A knitted chart, and the rule by which it unravels.

// Stitches are numbered in reading order, from 0 at the top left.
pub type Stitch = Size

// A list that names each of its stitches once, so that its size is the number of stitches.
pub type Stitches = List<Stitch>
  where every i in 0..it.size {
    every j in 0..i { it[i] != it[j] }
  }

// A column is named by a letter.
pub type Width = Int where 1 <= it <= 26

// A row's number has at most two digits, so that the columns line up.
pub const max_rows = 99

// Whether a thread can run from `holder` to `at`: down one row, and over at most one column. A
// picture has no way to show any other.
fn is_in_reach(width: Width, holder: Stitch, at: Stitch) -> Bool {
  column = at % width
  above = at - width
  holder == above
    or (holder == above - 1 and column > 0)
    or (holder == above + 1 and column + 1 < width)
}

// `holders` lists, for each stitch, the stitches that hold it. They're all in the row above, so a
// run only travels down. A stitch with no holders hangs from the needle.
pub data Chart { width: Width, holders: List<List<Stitch>> }
  where holders.size % width == 0,
    holders.size <= max_rows * width,
    every at in 0..holders.size {
      every holder in holders[at] { holder < at and is_in_reach(width, holder, at) }
    }

// The threads that come down to a stitch: from its left, from straight above and from its right.
pub data Threads { left: Bool = false, upright: Bool = false, right: Bool = false }

// No thread comes from above the top row, or from beyond an edge.
pub fn Threads.holders(self, width: Width, at: Stitch) -> List<Stitch> {
  if at < width { return [] }
  var holders = List<Stitch>()
  if @left and at % width > 0 { holders.push(at - width - 1) }
  if @upright { holders.push(at - width) }
  if @right and at % width + 1 < width { holders.push(at - width + 1) }
  holders
}

// There's a thread, and none comes from beyond an edge.
pub spec fn can_be_drawn(threads: Threads, column: Int, width: Int) -> Bool {
  threads != Threads {}
    and not (column == 0 and threads.left)
    and not (column + 1 == width and threads.right)
}

// The stitch is held by just these threads, and its holders are listed from left to right.
pub spec fn is_held_by(chart: Chart, at: Int, threads: Threads) -> Bool {
  0 <= at < chart.holders.size and chart.holders[at] == threads.holders(chart.width, Stitch(at))
}

// `threads` has an item for each stitch.
pub fn Chart.from_threads(width: Width, threads: [Threads]) -> Chart {
  require threads.size % width == 0, threads.size <= max_rows * width
  claim result.width == width and result.holders.size == threads.size
  claim every at in 0..threads.size { is_held_by(result, at, threads[at]) }
  claim if every at in width..threads.size { can_be_drawn(threads[at], at % width, width) } {
    is_fully_threaded(result)
  }

  Chart { width, holders: List.filled_by(threads.size, at => threads[at].holders(width, at)) }
}

pub fn Chart.threads_to(self, at: Stitch) -> Threads {
  require at < @holders.size

  above = at - @width
  Threads {
    left: @holders[at].any(holder => holder == above - 1),
    upright: @holders[at].any(holder => holder == above),
    right: @holders[at].any(holder => holder == above + 1),
  }
}

// A stitch below the top row has a thread, and lists its holders from left to right.
spec fn is_threaded(holders: [Stitch], width: Width, at: Int) -> Bool {
  (at < width or holders.size > 0) and every i in 1..holders.size { holders[i - 1] < holders[i] }
}

pub spec fn is_fully_threaded(chart: Chart) -> Bool {
  every at, holders in chart.holders { is_threaded(holders, chart.width, at) }
}

pub fn Chart.rows(self) -> Size { @holders.size / @width }

pub fn column_letter(column: Int) -> Char {
  require 0 <= column < 26

  Char(u8('a' + column))
}

// A stitch is named by its column and its row, as in c4. The top left one is a1.
pub fn Chart.name(self, at: Stitch) -> Text { "{column_letter(at % @width)}{at / @width + 1}" }

pub fn Chart.names(self, stitches: [Stitch]) -> Text { stitches.map(at => @name(at)).join(" ") }

// What the player has done to a chart.
pub data Marks { pins: List<Stitch> = [], snags: List<Stitch> = [] }

// Everything that holds this stitch has let go. The needle never does.
pub spec fn has_lost_its_hold(chart: Chart, open: [Bool], at: Int) -> Bool {
  0 <= at < chart.holders.size
    and chart.holders[at].size > 0
    and every holder in chart.holders[at] { holder < open.size and open[holder] }
}

// The rule of the game, which `open` has to meet at every stitch.
pub spec fn obeys_the_rule(chart: Chart, marks: Marks, open: [Bool]) -> Bool {
  open.size == chart.holders.size and every at in 0..open.size {
    open[at]
      == (not marks.pins.has(at) and (marks.snags.has(at) or has_lost_its_hold(chart, open, at)))
  }
}

// Whether all of a stitch's holders are open. `open` only has to cover the stitches before it.
pub fn Chart.is_let_go(self, open: [Bool], at: Stitch) -> Bool {
  require at < @holders.size, at <= open.size
  claim result == has_lost_its_hold(self, open, at)

  not @holders[at].is_empty() and @holders[at].all(holder => open[holder])
}

// Returns, for each stitch, whether it's open once every run has finished.
pub fn Chart.unravel(self, marks: Marks) -> List<Bool> {
  claim obeys_the_rule(self, marks, result)

  // A pin always holds, and a sweater never comes apart by itself or above its highest snag.
  claim every at in 0..result.size {
    if marks.pins.has(at) { not result[at] }
  }

  claim every at in 0..result.size {
    if marks.snags.all(snag => snag > at) { not result[at] }
  }

  var open = List<Bool>()
  for at in 0..@holders.size {
    is_loose = marks.snags.has(at) or @is_let_go(open, at)
    open.push(is_loose and not marks.pins.has(at))
  }

  open
}

// The rule leaves no choice: it can be met in only one way.
pub proof fn only_one_outcome(chart: Chart, marks: Marks, one: [Bool], other: [Bool]) {
  require obeys_the_rule(chart, marks, one), obeys_the_rule(chart, marks, other)
  claim one == other

  agree_before(chart, marks, one, other, one.size)
}

proof fn agree_before(chart: Chart, marks: Marks, one: [Bool], other: [Bool], end: Int) {
  require obeys_the_rule(chart, marks, one), obeys_the_rule(chart, marks, other)
  require 0 <= end <= one.size
  claim every at in 0..end { one[at] == other[at] }

  if end > 0 { agree_before(chart, marks, one, other, end - 1) }
}

// A hole stays open under other marks, so long as they keep every snag and pin none of the holes.
pub proof fn holes_stay_open(chart: Chart, before: Marks, after: Marks) {
  require every at in before.snags { after.snags.has(at) }
  require every at, is_open in chart.unravel(before) {
    if is_open { not after.pins.has(at) }
  }

  claim every at, is_open in chart.unravel(before) {
    if is_open { chart.unravel(after)[at] }
  }

  stay_open_before(
    chart,
    before,
    after,
    chart.unravel(before),
    chart.unravel(after),
    chart.holders.size,
  )
}

proof fn stay_open_before(
  chart: Chart,
  before: Marks,
  after: Marks,
  was_open: [Bool],
  open: [Bool],
  end: Int,
) {
  require obeys_the_rule(chart, before, was_open), obeys_the_rule(chart, after, open)
  require every at in before.snags { after.snags.has(at) }
  require every at in 0..was_open.size {
    if was_open[at] { not after.pins.has(at) }
  }

  require 0 <= end <= open.size
  claim every at in 0..end {
    if was_open[at] { open[at] }
  }

  if end > 0 {
    stay_open_before(chart, before, after, was_open, open, end - 1)
  }
}
