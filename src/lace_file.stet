// The text of a .lace file: a drawing of a lace, or a lace with its own chart. Either may end with
// a line that says how many pins come with it. This part reads one.
part lace_file_writer

import ./chart { Chart, Threads, Width, can_be_drawn, is_fully_threaded, is_held_by }
import ./lace { Lace }
import ./puzzle { PinCount, Puzzle, the_allowance_is_the_fewest, the_solution_makes_the_target }
import ./threads_line { has_only_threads, is_in_place, pitch, read_threads, threads_line }

pub type Contents = drawing(Lace, PinCount?) | own_chart(Puzzle)

// The specs spell these numbers out again, so that a slip here doesn't change them too.
pub const max_bytes = 10_000
const min_width = 5
const max_width = 11
const min_rows = 5
const max_rows = 20

// These are short enough to follow the longest name and a line's number in 80 columns.
pub table Problem | message: Text {
  too_large       | "the file has more than {max_bytes.with_commas()} bytes."
  bad_stitch      | "a stitch has to be O, o or a dot."
  bad_spacing     | "a chart's row needs no indent and 3-space gaps."
  bad_width       | "a row needs {min_width} to {max_width} stitches."
  uneven          | "this row isn't as wide as the first."
  too_tall        | "a lace has at most {max_rows} rows."
  bad_thread      | `a thread is out of place, or isn't | / \ or X.`
  no_thread       | "a stitch below this line has no thread."
  no_row_below    | "these threads have no row below them."
  bad_pins        | "write pins 0 to 99 straight after the last row."
  too_short       | "a lace needs at least {min_rows} rows."
  no_hole         | "a lace needs at least one hole."
}

// Lines are numbered from 1.
pub data Fault { problem: Problem, line: Int? = none }

pub fn Fault.message(self, file_name: Str) -> Text {
  place = if @line is some(number) { "{file_name}, line {number}" } else { file_name }
  "{place}: {@problem.message}"
}

// The lace, and its chart if it has one, are exactly as the file draws them. Its number of pins is
// the one on the last line, if there is one.
pub spec fn is_drawn_in(contents: Contents, bytes: [u8]) -> Bool {
  Layout { lines, chosen_pins } = layout_of(bytes)
  match contents {
    :drawing(lace, pins) =>
      not has_own_chart(lines) and shows_the_lace(lines, lace) and pins == chosen_pins
    :own_chart(puzzle) =>
      has_own_chart(lines) and shows_the_puzzle(lines, puzzle) and puzzle.chosen_pins == chosen_pins
  }
}

spec fn shows_the_lace(lines: [List<u8>], lace: Lace) -> Bool {
  has_the_holes(lines.map(line => line.filter(symbol => symbol != ' ')), lace.width, lace.holes)
}

spec fn shows_the_puzzle(lines: [List<u8>], puzzle: Puzzle) -> Bool {
  chart = puzzle.chart
  lines.size == 2 * chart.rows() - 1 and every at in 0..chart.holders.size {
    (row, column) = (at / chart.width, at % chart.width)
    (lines[2 * row].size + 3) / 4 == chart.width
      and puzzle.target[at] == (lines[2 * row][4 * column] is 'O' | 'o')
      and (row == 0 or is_held_by(chart, at, read_threads(column, lines[2 * row - 1])))
  }
}

// A file has room for this lace.
spec fn lace_fits_a_file(width: Width, holes: [Bool]) -> Bool {
  5 <= width <= 11 and 5 <= holes.size / width <= 20 and holes.has(true)
}

pub spec fn puzzle_fits_a_file(puzzle: Puzzle) -> Bool {
  lace_fits_a_file(puzzle.chart.width, puzzle.target) and is_fully_threaded(puzzle.chart)
}

// Whatever chart the lace is played on, it can be saved.
pub spec fn contents_fit_a_file(contents: Contents) -> Bool {
  match contents {
    :drawing(lace, _) => lace_fits_a_file(lace.width, lace.holes)
    :own_chart(puzzle) => puzzle_fits_a_file(puzzle)
  }
}

// If the fault speaks of pins or of threads, that's true of the line that it blames. A wrong line
// that starts with "pin" is always about pins.
spec fn is_true_of(lines: [List<u8>], fault: Fault) -> Bool {
  number = fault.line else return fault.problem is :too_large | :too_short | :no_hole
  line = lines.get(number - 1) else return false
  if starts_with_pin(line) { return fault.problem == :bad_pins }

  width = (lines[0].size + 3) / 4
  match fault.problem {
    :bad_pins => every rest in lines[number - 1..] { rest.is_empty() }
    :bad_thread => not has_only_threads(line, width)
    :no_thread => has_only_threads(line, width) and not are_threads(line, width)
    :no_row_below => has_only_threads(line, width) and line.size > 0 and number == lines.size
    else => true
  }
}

// That's in either case, and after any spaces.
spec fn starts_with_pin(line: [u8]) -> Bool {
  indent = line.find_where(symbol => symbol != ' ') else return false
  line[indent..] is ['p' | 'P', 'i' | 'I', 'n' | 'N', ..]
}

pub fn decode(bytes: [u8]) -> Contents {
  spec drawn = layout_of(bytes).lines
  claim never panics
  claim terminates
  claim if succeeds { is_drawn_in(result, bytes) and contents_fit_a_file(result) }
  claim if fails fault { is_true_of(drawn, fault) }
  claim if bytes.size <= 10_000 and has_own_chart(drawn) and is_a_chart(drawn) { succeeds }

  if bytes.size > max_bytes { fail Fault { problem: :too_large } }
  Layout { lines, chosen_pins } = layout_of(bytes)
  if has_own_chart(lines) { return :own_chart(read_chart(lines).with_pins(chosen_pins)) }
  :drawing(read_drawing(lines), chosen_pins)
}

// The lines that draw the lace, and the number on the line of pins after them.
data Layout { lines: List<List<u8>>, chosen_pins: PinCount? }

fn layout_of(bytes: [u8]) -> Layout { cut_pins(lines_of(without_byte_order_mark(bytes))) }

// Some editors begin a UTF-8 file with one.
fn without_byte_order_mark(bytes: [u8]) -> [u8] {
  claim result == if bytes is [0xef, 0xbb, 0xbf, ..] { bytes[3..] } else { bytes }

  bytes.strip_prefix("\u{feff}") else bytes
}

const line_padding = ascii_set(" \r")

fn trimmed(line: [u8]) -> List<u8> {
  claim result == line.trim_end_chars(line_padding)
  claim result.size <= line.size and result.last() is not some(' ' | '\r')
  claim every x, symbol in line {
    if x < result.size { result[x] == symbol } else { symbol is ' ' | '\r' }
  }

  copy line.trim_end_chars(line_padding)
}

// Leaves out the spaces and carriage returns that end a line, and the blank lines at the end.
fn lines_of(bytes: [u8]) -> List<List<u8>> {
  claim result.size <= bytes.parts('\n').size and result.last() != []
  claim every index, part in bytes.parts('\n') {
    part.trim_end_chars(line_padding) == (result.get(index) else [])
  }

  var lines = bytes.split('\n').map(line => trimmed(line))
  while lines.last() is some(last) and last.is_empty() { _ = lines.pop() }
  lines
}

// The line is the word in either case, one space, and this number in one or two digits.
spec fn gives_pins(line: [u8], pins: Int) -> Bool {
  line is ['p' | 'P', 'i' | 'I', 'n' | 'N', 's' | 'S', ' ', ..]
    and ((line.size == 6 and pins < 10) or (line.size == 7 and line[5] == '0' + pins / 10))
    and line[line.size - 1] == '0' + pins % 10
}

// Takes off the last line if it gives a number of pins, and returns that too.
fn cut_pins(take lines: List<List<u8>>) -> Layout {
  claim every pins: PinCount {
    (result.chosen_pins == pins) == ((old lines).last() is some(last) and gives_pins(last, pins))
  }

  claim result.lines
    == if result.chosen_pins is none { old lines } else { (old lines)[..(old lines).size - 1] }

  chosen_pins = if lines.last() is some(last) { read_pins(last) } else { none }
  if chosen_pins is not none { _ = lines.pop() }
  Layout { lines, chosen_pins }
}

fn read_pins(line: [u8]) -> PinCount? {
  claim every pins: PinCount { (result == pins) == gives_pins(line, pins) }

  if not line.starts_with_no_case_ascii("pins ") or line.size > 7 { return none }
  PinCount.of(try line[5..].parse_digits(10))
}

// A good line of pins has been cut off by now. So one that's left is misspelled or out of place,
// and blank lines at the end stood between that line and the last row.
fn is_about_pins(lines: [List<u8>], index: Size) -> Bool {
  require index < lines.size

  lines[index].trim_start_chars(" ").starts_with_no_case_ascii("pin")
    or lines[index..].all(line => line.is_empty())
}

fn fault_at(index: Size, problem: Problem) -> Fault { Fault { problem, line: index + 1 } }

fn has_own_chart(lines: [List<u8>]) -> Bool {
  lines.size > 1 and lines[1].any(symbol => symbol is '|' | '/' | '\\' | 'X')
}

fn read_drawing(lines: [List<u8>]) -> Lace {
  claim if succeeds {
    shows_the_lace(lines, result) and lace_fits_a_file(result.width, result.holes)
  }

  claim if fails fault { is_true_of(lines, fault) }

  rows = lines.map(line => line.filter(symbol => symbol != ' '))
  for row in 0..rows.size {
    invariant are_rows(rows, row)

    if is_about_pins(lines, row) { fail fault_at(row, :bad_pins) }
    if row_problem(rows, row) is some(problem) { fail fault_at(row, problem) }
  }

  lace_of(rows)
}

// Each of `rows` has one symbol for each stitch, and no spaces.
fn row_problem(rows: [List<u8>], row: Size) -> Problem? {
  require row < rows.size
  claim if are_rows(rows, row) { (result is none) == are_rows(rows, row + 1) }

  if not rows[row].all(symbol => symbol is 'O' | 'o' | '.') { return :bad_stitch }
  if row == 0 and not (min_width <= rows[0].size <= max_width) { return :bad_width }
  if rows[row].size != rows[0].size { return :uneven }
  if row >= max_rows { :too_tall } else { none }
}

// There are up to 20 equal rows of 5 to 11 stitches before `end`.
spec fn are_rows(rows: [List<u8>], end: Int) -> Bool {
  0 <= end <= min(rows.size, 20) and every row in 0..end {
    5 <= rows[row].size <= 11
      and rows[row].size == rows[0].size
      and every symbol in rows[row] { symbol is 'O' | 'o' | '.' }
  }
}

// The lace has a hole just where the rows have an O.
spec fn has_the_holes(rows: [List<u8>], width: Width, holes: [Bool]) -> Bool {
  holes.size == rows.size * width
    and every row in rows { row.size == width }
    and every at in 0..holes.size { holes[at] == (rows[at / width][at % width] is 'O' | 'o') }
}

fn lace_of(rows: [List<u8>]) -> Lace {
  proved require are_rows(rows, rows.size)
  claim never panics
  claim if succeeds { has_the_holes(rows, result.width, result.holes) }
  claim if succeeds { lace_fits_a_file(result.width, result.holes) }
  claim if rows.size >= 5 and any at in 0..rows.size * rows[0].size {
    rows[at / rows[0].size][at % rows[0].size] != '.'
  } {
    succeeds
  }

  if rows.size < min_rows { fail Fault { problem: :too_short } }
  width = rows[0].size
  holes = List.filled_by(rows.size * width, at => rows[at / width][at % width] != '.')
  if not holes.has(true) { fail Fault { problem: :no_hole } }
  Lace { width, holes }
}

// The line has `width` stitches, with three spaces between them.
spec fn is_a_row(line: [u8], width: Int) -> Bool {
  line.size == 4 * width - 3 and every x, symbol in line {
    if x % 4 == 0 { symbol is 'O' | 'o' | '.' } else { symbol == ' ' }
  }
}

// These are the lines of a good file with its own chart.
spec fn is_a_chart(lines: [List<u8>]) -> Bool {
  if lines.size % 2 == 0 { return false }
  (rows, width) = ((lines.size + 1) / 2, (lines[0].size + 3) / 4)
  5 <= rows <= 20
    and 5 <= width <= 11
    and every index, line in lines {
      if index % 2 == 0 { is_a_row(line, width) } else { are_threads(line, width) }
    }
    and any at in 0..rows * width { lines[2 * (at / width)][4 * (at % width)] != '.' }
}

fn read_chart(lines: [List<u8>]) -> Puzzle {
  claim if succeeds { shows_the_puzzle(lines, result) }
  claim if succeeds { puzzle_fits_a_file(result) }
  claim if is_a_chart(lines) { succeeds }
  claim if fails fault { is_true_of(lines, fault) }

  rows = List.filled_by((lines.size + 1) / 2, row => stitches_in(lines[2 * row]))
  for index in 0..lines.size {
    // The rows and the lines of threads that have been read so far are all good.
    invariant are_rows(rows, (index + 1) / 2)
    invariant every done in 0..index { done % 2 == 0 or are_threads(lines[done], rows[0].size) }
    invariant index == 0 or index % 2 == 1 or index < lines.size

    if is_about_pins(lines, index) { fail fault_at(index, :bad_pins) }
    if line_problem(lines, rows, index) is some(problem) { fail fault_at(index, problem) }
  }

  lace = lace_of(rows)
  threads = List.filled_by(lace.holes.size, at => {
    row = at / lace.width
    if row == 0 { Threads {} } else { read_threads(at % lace.width, lines[2 * row - 1]) }
  })

  prove every at in lace.width..threads.size {
    can_be_drawn(threads[at], at % lace.width, lace.width)
  }

  Puzzle(Chart.from_threads(lace.width, threads), lace.holes)
}

fn stitches_in(line: [u8]) -> List<u8> {
  claim result.size == (line.size + 3) / 4
  claim every column, symbol in result { symbol == line[4 * column] }

  List.filled_by(line.size.ceil_div(pitch), column => line[pitch * column])
}

// The line has nothing but threads, and one comes down to each stitch.
spec fn are_threads(line: [u8], width: Int) -> Bool {
  has_only_threads(line, width)
    and every column in 0..width { read_threads(column, line) != Threads {} }
}

// Rows alternate with lines of threads.
fn line_problem(lines: [List<u8>], rows: [List<u8>], index: Size) -> Problem? {
  require index < lines.size, rows.size == (lines.size + 1) / 2
  proved require are_rows(rows, (index + 1) / 2)
  claim (result is none)
    == if index % 2 == 0 {
      is_spaced(lines[index]) and are_rows(rows, index / 2 + 1)
    } else {
      index + 1 < lines.size and are_threads(lines[index], rows[0].size)
    }

  claim match result {
    some(:bad_thread) => not has_only_threads(lines[index], rows[0].size)
    some(:no_thread) =>
      has_only_threads(lines[index], rows[0].size) and not are_threads(lines[index], rows[0].size)
    some(:no_row_below) => has_only_threads(lines[index], rows[0].size) and index + 1 == lines.size
    else => result != :bad_pins
  }

  line = lines[index]
  if index % 2 == 0 {
    return if is_spaced(line) { row_problem(rows, index / 2) } else { :bad_spacing }
  }

  width = rows[0].size
  for x, symbol in line {
    if x > pitch * (width - 1) or not is_in_place(symbol, x) { return :bad_thread }
  }

  if index + 1 == lines.size { return :no_row_below }
  for column in 0..width {
    if read_threads(column, line) == Threads {} { return :no_thread }
  }

  none
}

fn is_spaced(line: [u8]) -> Bool {
  claim result == every x, symbol in line { (symbol != ' ') == (x % 4 == 0) }

  for x, symbol in line {
    if (symbol != ' ') != (x % pitch == 0) { return false }
  }

  true
}
