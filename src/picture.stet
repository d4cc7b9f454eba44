// Draws charts and lace, as lists of lines.
import ./chart { Chart, Stitch, column_letter }
import ./game { Game }
import ./threads_line { threads_line }

// How a stitch is drawn.
pub table Look | symbol: Str {
  whole        | "."
  hole         | "O"
  snagged      | "@"
  pinned       | "P"
  missing      | "-"
  extra        | "+"
}

pub fn lace_looks(open: [Bool]) -> List<Look> {
  claim result.size == open.size
  claim every at, look in result {
    look == if open[at] { :hole } else { :whole }
  }

  open.map(is_open => if is_open { Look.hole } else { Look.whole })
}

// The sweater as it is now, with the player's marks.
pub fn game_looks(game: Game) -> List<Look> {
  claim result.size == game.open().size
  claim every at, look in result {
    (look is :hole | :snagged) == game.open()[at]
      and (look == :snagged) == game.marks.snags.has(at)
      and (look == :pinned) == game.marks.pins.has(at)
      and look is not :missing | :extra
  }

  var looks = lace_looks(game.open())
  for at in game.marks.snags { looks[at] = :snagged }
  for at in game.marks.pins { looks[at] = :pinned }
  looks
}

// How a stitch compares with the target.
pub table compared(is_open: Bool, is_wanted: Bool) -> Look {
  true  | true  => :hole
  true  | false => :extra
  false | true  => :missing
  false | false => :whole
}

const margin = "    "  // This is as wide as a row's number.

// Each column's letter is above its stitches, which are `pitch` places apart.
spec fn shows_the_letters(line: [u8], chart: Chart, pitch: Int) -> Bool {
  every column in 0..chart.width { seen_at(line, 4 + pitch * column) == 'a' + column }
}

fn letters_line(chart: Chart, spacing: Str) -> Text {
  claim shows_the_letters(result, chart, spacing.size + 1)

  letters = List.filled_by(chart.width, column => "{column_letter(column)}")
  proof evenly_spaced(letters, spacing)
  margin + letters.join(spacing)
}

// The line has the row's number, and then each of its stitches, `pitch` places apart.
spec fn shows_the_stitches(line: [u8], chart: Chart, looks: [Look], row: Int, pitch: Int) -> Bool {
  number = row + 1
  line.size == 5 + pitch * (chart.width - 1)
    and seen_at(line, 0) == (if number < 10 { ' ' } else { '0' + number / 10 })
    and seen_at(line, 1) == '0' + number % 10
    and every column in 0..chart.width {
      looks.get(row * chart.width + column) is some(look)
        and appears_at(line, look.symbol, 4 + pitch * column)
    }
}

fn stitches_line(chart: Chart, looks: [Look], row: Int, spacing: Str) -> Text {
  require looks.size == chart.holders.size, 0 <= row < chart.rows()
  claim shows_the_stitches(result, chart, looks, row, spacing.size + 1)

  symbols = looks[row * chart.width..(row + 1) * chart.width].map(look => look.symbol)
  proof evenly_spaced(symbols, spacing)
  "{"{row + 1}".pad_start(2)}  {symbols.join(spacing)}"
}

proof fn evenly_spaced(symbols: [[u8]], spacing: [u8]) {
  require symbols.size > 0, every symbol in symbols { symbol.size == 1 }
  claim symbols.join(spacing).size == 1 + (spacing.size + 1) * (symbols.size - 1)
  claim every i, symbol in symbols { symbols.join(spacing)[(spacing.size + 1) * i] == symbol[0] }

  if symbols.size > 1 { evenly_spaced(symbols[..symbols.size - 1], spacing) }
}

// What a player sees at a place in a line, which is blank past its end.
spec fn seen_at(line: [u8], x: Int) -> u8 { line.get(x) else ' ' }

// Whether a player sees a thread come down to a column from `step` columns to its right.
spec fn shows_a_thread(line: [u8], column: Int, step: Int) -> Bool {
  x = 4 + 4 * column
  (step == -1 and seen_at(line, x - 2) is '\\' | 'X')
    or (step == 0 and seen_at(line, x) == '|')
    or (step == 1 and seen_at(line, x + 2) is '/' | 'X')
}

// The line shows every thread that holds a stitch in the row, and no other.
spec fn shows_the_threads(line: [u8], chart: Chart, row: Int) -> Bool {
  every column in 0..chart.width {
    at = row * chart.width + column
    0 <= at < chart.holders.size and every holder: Stitch {
      chart.holders[at].has(holder) == shows_a_thread(line, column, holder - (at - chart.width))
    }
  }
}

// The threads that hold a row, under the stitches of the row above.
fn indented_threads(chart: Chart, row: Size) -> Text {
  require 0 < row < chart.rows()
  claim shows_the_threads(result, chart, row)

  margin + threads_line(chart, row)
}

// Draws the stitches with the threads that hold them.
pub fn with_threads(chart: Chart, looks: [Look]) -> List<Text> {
  require looks.size == chart.holders.size
  claim result.size == max(2 * chart.rows(), 1) and shows_the_letters(result[0], chart, 4)
  claim every row in 0..chart.rows() {
    shows_the_stitches(result[2 * row + 1], chart, looks, row, 4)
  }

  claim every row in 1..chart.rows() { shows_the_threads(result[2 * row], chart, row) }

  var lines: List<Text> = [letters_line(chart, "   ")]
  for row in 0..chart.rows() {
    if row > 0 { lines.push(indented_threads(chart, row)) }
    lines.push(stitches_line(chart, looks, row, "   "))
  }

  lines
}

// Draws just the stitches, close together, so that the lace stands out.
pub fn compact(chart: Chart, looks: [Look]) -> List<Text> {
  require looks.size == chart.holders.size
  claim result.size == chart.rows() + 1 and shows_the_letters(result[0], chart, 2)
  claim every row in 0..chart.rows() { shows_the_stitches(result[row + 1], chart, looks, row, 2) }

  var lines: List<Text> = [letters_line(chart, " ")]
  for row in 0..chart.rows() { lines.push(stitches_line(chart, looks, row, " ")) }
  lines
}

// The left and right sleeves, beside the first rows of the body.
const sleeves: List<(Text, Text)> = [
  (`  /  `, `  \`),
  (` /   `, `   \`),
  (`/   /`, `\   \`),
  (`|  | `, ` |  |`),
  (`|##| `, ` |##|`),
]

// Draws the lace on the front of a sweater.
pub fn on_a_sweater(chart: Chart, open: [Bool]) -> List<Text> {
  require open.size == chart.holders.size

  shoulder = "_".repeat(chart.width)
  slope = " ".repeat(chart.width)
  var lines: List<Text> = ["    {shoulder}     {shoulder}", "   /{slope}\\___/{slope}\\"]
  for row in 0..chart.rows() {
    (left, right) = sleeves.get(row) else ("     ", "")
    stitches = open[row * chart.width..(row + 1) * chart.width]
    lines.push(
      "{left}| {stitches.map(is_open => if is_open { "O" } else { " " }).join(" ")} |{right}"
    )
  }

  lines.push("     |{"#".repeat(2 * chart.width + 1)}|")
  lines
}

pub fn titled(title: Str, picture: [Text]) -> List<Text> {
  var lines: List<Text> = [margin + title]
  lines.extend(picture)
  lines
}

pub fn side_by_side(left: [Text], right: [Text]) -> List<Text> {
  width = left.map(line => line.size).max() else 0
  var lines = List<Text>()
  for index in 0..max(left.size, right.size) {
    start = left.get(index) else ""
    lines.push(if right.get(index) is some(end) { "{start.pad_end(width)}  {end}" } else { start })
  }

  lines
}
