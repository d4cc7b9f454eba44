// Draws charts and lace, as lists of lines.
import ./chart { Chart, Stitch, column_letter }
import ./game { Game }

// How a stitch is drawn.
pub table Look | symbol: Str {
  whole        | "."
  hole         | "O"
  snagged      | "@"
  pinned       | "P"
  missing      | "-"
  extra        | "+"
}

pub fn lace_looks(open: [Bool]) -> List<Look> {
  open.map(is_open => if is_open { Look.hole } else { Look.whole })
}

// The sweater as it is now, with the player's marks.
pub fn game_looks(game: Game) -> List<Look> {
  var looks = lace_looks(game.open())
  for at in game.marks.snags { looks[at] = :snagged }
  for at in game.marks.pins { looks[at] = :pinned }
  looks
}

// How a stitch compares with the target.
pub table compared(is_open: Bool, is_wanted: Bool) -> Look {
  true  | true  => :hole
  true  | false => :extra
  false | true  => :missing
  false | false => :whole
}

const margin = "    "  // This is as wide as a row's number.

fn letters_line(chart: Chart, spacing: Str) -> Text {
  margin + List.filled_by(chart.width, column => "{column_letter(column)}").join(spacing)
}

fn stitches_line(chart: Chart, looks: [Look], row: Int, spacing: Str) -> Text {
  symbols = looks[row * chart.width..(row + 1) * chart.width].map(look => look.symbol)
  "{"{row + 1}".pad_start(2)}  {symbols.join(spacing)}"
}

// The threads between the stitch above `at` and the next one, and the two stitches below them.
fn slant_symbol(chart: Chart, at: Stitch) -> Str {
  above = Stitch(at - chart.width)
  match (chart.holders[at + 1].has(above), chart.holders[at].has(above + 1)) {
    (true, true) => "X"
    (true, false) => `\`
    (false, true) => "/"
    (false, false) => " "
  }
}

// The threads that hold a row. Each has to come from the row above, from at most one column away.
fn threads_line(chart: Chart, row: Int) -> Text {
  var line = copy margin
  for column in 0..chart.width {
    at = row * chart.width + column
    line.add(if chart.holders[at].has(Stitch(at - chart.width)) { "|" } else { " " })
    if column + 1 < chart.width { line.add(" {slant_symbol(chart, at)} ") }
  }

  line.trim_end()
}

// Draws the stitches with the threads that hold them.
pub fn with_threads(chart: Chart, looks: [Look]) -> List<Text> {
  var lines: List<Text> = [letters_line(chart, "   ")]
  for row in 0..chart.rows() {
    if row > 0 { lines.push(threads_line(chart, row)) }
    lines.push(stitches_line(chart, looks, row, "   "))
  }

  lines
}

// Draws just the stitches, close together, so that the lace stands out.
pub fn compact(chart: Chart, looks: [Look]) -> List<Text> {
  var lines: List<Text> = [letters_line(chart, " ")]
  for row in 0..chart.rows() { lines.push(stitches_line(chart, looks, row, " ")) }
  lines
}

// The left and right sleeves, beside the first rows of the body.
const sleeves: List<(Text, Text)> = [
  (`  /  `, `  \`),
  (` /   `, `   \`),
  (`/   /`, `\   \`),
  (`|  | `, ` |  |`),
  (`|##| `, ` |##|`),
]

// Draws the lace on the front of a sweater.
pub fn on_a_sweater(chart: Chart, open: [Bool]) -> List<Text> {
  shoulder = "_".repeat(chart.width)
  slope = " ".repeat(chart.width)
  var lines: List<Text> = ["    {shoulder}     {shoulder}", "   /{slope}\\___/{slope}\\"]
  for row in 0..chart.rows() {
    (left, right) = sleeves.get(row) else ("     ", "")
    stitches = open[row * chart.width..(row + 1) * chart.width]
    lines.push(
      "{left}| {stitches.map(is_open => if is_open { "O" } else { " " }).join(" ")} |{right}"
    )
  }

  lines.push("     |{"#".repeat(2 * chart.width + 1)}|")
  lines
}

pub fn titled(title: Str, picture: [Text]) -> List<Text> {
  var lines: List<Text> = [margin + title]
  lines.extend(picture)
  lines
}

pub fn side_by_side(left: [Text], right: [Text]) -> List<Text> {
  width = left.map(line => line.size).max() else 0
  var lines = List<Text>()
  for index in 0..max(left.size, right.size) {
    start = left.get(index) else ""
    lines.push(if right.get(index) is some(end) { "{start.pad_end(width)}  {end}" } else { start })
  }

  lines
}
