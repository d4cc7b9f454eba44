// The text of a .lace file: a drawing of a lace, or a lace with its own chart.
import ./chart {
  Chart, Threads, Width, can_be_drawn, is_fully_threaded, is_held_by, threads_give_the_holders,
}
import ./knit { Lace }
import ./puzzle { Puzzle, the_allowance_is_the_fewest, the_solution_makes_the_target }

pub type Contents = drawing(Lace) | own_chart(Puzzle)

pub const max_bytes = 10_000

// These are short enough to follow the longest name and a line's number in 80 columns.
pub table Problem | message: Str {
  too_large       | "the file has more than 10,000 bytes."
  bad_stitch      | "a stitch has to be O, o or a dot."
  bad_spacing     | "a chart's row needs no indent and 3-space gaps."
  bad_width       | "a row needs 5 to 11 stitches."
  uneven          | "this row isn't as wide as the first."
  too_tall        | "a lace has at most 20 rows."
  bad_thread      | `a thread is out of place, or isn't | / \ or X.`
  no_thread       | "a stitch below this line has no thread."
  no_row_below    | "these threads have no row below them."
  too_short       | "a lace needs at least 5 rows."
  no_hole         | "a lace needs at least one hole."
}

// Lines are numbered from 1.
pub data Fault { problem: Problem, line: Int? = none }

pub fn Fault.message(self, file_name: Str) -> Text {
  place = if @line is some(number) { "{file_name}, line {number}" } else { file_name }
  "{place}: {@problem.message}"
}

// The lace, and its chart if it has one, are exactly as the file draws them.
pub spec fn is_drawn_in(contents: Contents, bytes: [u8]) -> Bool {
  lines = lines_of(bytes)
  match contents {
    :drawing(lace) => not has_own_chart(lines) and shows_the_lace(lines, lace)
    :own_chart(puzzle) => has_own_chart(lines) and shows_the_puzzle(lines, puzzle)
  }
}

spec fn shows_the_lace(lines: [List<u8>], lace: Lace) -> Bool {
  has_the_holes(lines.map(line => line.filter(symbol => symbol != ' ')), lace.width, lace.holes)
}

spec fn shows_the_puzzle(lines: [List<u8>], puzzle: Puzzle) -> Bool {
  chart = puzzle.chart
  lines.size == 2 * chart.rows() - 1 and every at in 0..chart.holders.size {
    (row, column) = (at / chart.width, at % chart.width)
    (lines[2 * row].size + 3) / 4 == chart.width
      and puzzle.target[at] == (lines[2 * row][4 * column] is 'O' | 'o')
      and (row == 0 or is_held_by(chart, at, read_threads(column, lines[2 * row - 1])))
  }
}

// Whatever chart the lace is played on, it can be saved.
pub spec fn is_sound(contents: Contents) -> Bool {
  match contents {
    :drawing(lace) => is_in_limits(lace.width, lace.holes)
    :own_chart(puzzle) => fits_a_file(puzzle)
  }
}

pub fn decode(bytes: [u8]) -> Contents {
  claim never panics
  claim terminates
  claim if succeeds { is_drawn_in(result, bytes) and is_sound(result) }
  claim if bytes.size <= 10_000 and has_own_chart(lines_of(bytes)) and is_a_chart(lines_of(bytes)) {
    succeeds
  }

  if bytes.size > max_bytes { fail Fault { problem: :too_large } }
  lines = lines_of(bytes)
  if has_own_chart(lines) { :own_chart(read_chart(lines)) } else { :drawing(read_drawing(lines)) }
}

const line_padding = ascii_set(" \r")

fn trimmed(line: [u8]) -> List<u8> {
  claim result == line.trim_end_chars(line_padding)
  claim result.size <= line.size and result.last() is not some(' ' | '\r')
  claim every x, symbol in line {
    if x < result.size { result[x] == symbol } else { symbol is ' ' | '\r' }
  }

  copy line.trim_end_chars(line_padding)
}

// Leaves out the spaces and carriage returns that end a line, and the blank lines at the end.
fn lines_of(bytes: [u8]) -> List<List<u8>> {
  claim result.size <= bytes.parts('\n').size and result.last() != []
  claim every index, part in bytes.parts('\n') {
    part.trim_end_chars(line_padding) == (result.get(index) else [])
  }

  var lines = bytes.split('\n').map(line => trimmed(line))
  while lines.last() is some(last) and last.is_empty() { _ = lines.pop() }
  lines
}

fn has_own_chart(lines: [List<u8>]) -> Bool {
  lines.size > 1 and lines[1].any(symbol => symbol is '|' | '/' | '\\' | 'X')
}

fn read_drawing(lines: [List<u8>]) -> Lace {
  claim if succeeds {
    shows_the_lace(lines, result) and is_in_limits(result.width, result.holes)
  }

  rows = lines.map(line => line.filter(symbol => symbol != ' '))
  for row in 0..rows.size {
    invariant are_rows(rows, row)

    if row_problem(rows, row) is some(problem) { fail Fault { problem, line: row + 1 } }
  }

  lace_of(rows)
}

// Each of `rows` has one symbol for each stitch, and no spaces.
fn row_problem(rows: [List<u8>], row: Size) -> Problem? {
  require row < rows.size
  claim if are_rows(rows, row) { (result is none) == are_rows(rows, row + 1) }

  if not rows[row].all(symbol => symbol is 'O' | 'o' | '.') { return :bad_stitch }
  if row == 0 and not (5 <= rows[0].size <= 11) { return :bad_width }
  if rows[row].size != rows[0].size { return :uneven }
  if row >= 20 { :too_tall } else { none }
}

// There are up to 20 equal rows of 5 to 11 stitches before `end`.
spec fn are_rows(rows: [List<u8>], end: Int) -> Bool {
  0 <= end <= min(rows.size, 20) and every row in 0..end {
    5 <= rows[row].size <= 11
      and rows[row].size == rows[0].size
      and every symbol in rows[row] { symbol is 'O' | 'o' | '.' }
  }
}

// The lace has a hole just where the rows have an O.
spec fn has_the_holes(rows: [List<u8>], width: Width, holes: [Bool]) -> Bool {
  holes.size == rows.size * width
    and every row in rows { row.size == width }
    and every at in 0..holes.size { holes[at] == (rows[at / width][at % width] is 'O' | 'o') }
}

fn lace_of(rows: [List<u8>]) -> Lace {
  proved require are_rows(rows, rows.size)
  claim never panics
  claim if succeeds { has_the_holes(rows, result.width, result.holes) }
  claim if succeeds { is_in_limits(result.width, result.holes) }
  claim if rows.size >= 5 and any at in 0..rows.size * rows[0].size {
    rows[at / rows[0].size][at % rows[0].size] != '.'
  } {
    succeeds
  }

  if rows.size < 5 { fail Fault { problem: :too_short } }
  width = rows[0].size
  holes = List.filled_by(rows.size * width, at => rows[at / width][at % width] != '.')
  if not holes.has(true) { fail Fault { problem: :no_hole } }
  Lace { width, holes }
}

// A chart's columns are four places apart, with the slanting threads halfway between them.
const pitch = 4

// The line has `width` stitches, with three spaces between them.
spec fn is_a_row(line: [u8], width: Int) -> Bool {
  line.size == 4 * width - 3 and every x, symbol in line {
    if x % 4 == 0 { symbol is 'O' | 'o' | '.' } else { symbol == ' ' }
  }
}

// These are the lines of a good file with its own chart.
spec fn is_a_chart(lines: [List<u8>]) -> Bool {
  if lines.size % 2 == 0 { return false }
  (rows, width) = ((lines.size + 1) / 2, (lines[0].size + 3) / 4)
  5 <= rows <= 20
    and 5 <= width <= 11
    and every index, line in lines {
      if index % 2 == 0 { is_a_row(line, width) } else { are_threads(line, width) }
    }
    and any at in 0..rows * width { lines[2 * (at / width)][4 * (at % width)] != '.' }
}

fn read_chart(lines: [List<u8>]) -> Puzzle {
  claim if succeeds { shows_the_puzzle(lines, result) }
  claim if succeeds { fits_a_file(result) }
  claim if is_a_chart(lines) { succeeds }

  rows = List.filled_by((lines.size + 1) / 2, row => stitches_in(lines[2 * row]))
  for index in 0..lines.size {
    invariant are_rows(rows, (index + 1) / 2)
    invariant every done in 0..index { done % 2 == 0 or are_threads(lines[done], rows[0].size) }
    invariant index == 0 or index % 2 == 1 or index < lines.size

    if line_problem(lines, rows, index) is some(problem) { fail Fault { problem, line: index + 1 } }
  }

  lace = lace_of(rows)
  prove every at in 0..lace.holes.size { at / lace.width < rows.size }
  threads = List.filled_by(lace.holes.size, at => {
    row = at / lace.width
    if row == 0 { Threads {} } else { read_threads(at % lace.width, lines[2 * row - 1]) }
  })

  prove every at in lace.width..threads.size {
    can_be_drawn(threads[at], at % lace.width, lace.width)
  }

  Puzzle(Chart.from_threads(lace.width, threads), lace.holes)
}

fn stitches_in(line: [u8]) -> List<u8> {
  claim result.size == (line.size + 3) / 4
  claim every column, symbol in result { symbol == line[4 * column] }

  List.filled_by(line.size.ceil_div(pitch), column => line[pitch * column])
}

// The line has only threads in their places, and one of them comes down to each stitch.
spec fn are_threads(line: [u8], width: Int) -> Bool {
  line.size <= max(4 * width - 3, 0)
    and every x, symbol in line { is_in_place(symbol, x) }
    and every column in 0..width { read_threads(column, line) != Threads {} }
}

// Rows alternate with lines of threads.
fn line_problem(lines: [List<u8>], rows: [List<u8>], index: Size) -> Problem? {
  require index < lines.size, rows.size == (lines.size + 1) / 2
  proved require are_rows(rows, (index + 1) / 2)
  claim (result is none)
    == if index % 2 == 0 {
      is_spaced(lines[index]) and are_rows(rows, index / 2 + 1)
    } else {
      index + 1 < lines.size and are_threads(lines[index], rows[0].size)
    }

  line = lines[index]
  if index % 2 == 0 {
    return if is_spaced(line) { row_problem(rows, index / 2) } else { :bad_spacing }
  }

  width = rows[0].size
  if index + 1 == lines.size { return :no_row_below }
  for x, symbol in line {
    if x > pitch * (width - 1) or not is_in_place(symbol, x) { return :bad_thread }
  }

  for column in 0..width {
    if read_threads(column, line) == Threads {} { return :no_thread }
  }

  none
}

fn is_spaced(line: [u8]) -> Bool {
  claim result == every x, symbol in line { (symbol != ' ') == (x % 4 == 0) }

  for x, symbol in line {
    if (symbol != ' ') != (x % pitch == 0) { return false }
  }

  true
}

fn is_in_place(symbol: u8, x: Size) -> Bool {
  match symbol {
    '|' => x % pitch == 0
    '/' | '\\' | 'X' => x % pitch == 2
    else => symbol == ' '
  }
}

fn read_threads(column: Size, line: [u8]) -> Threads {
  x = pitch * column
  Threads {
    left: line.get(x - 2) is some('\\' | 'X'),
    upright: line.get(x) is some('|'),
    right: line.get(x + 2) is some('/' | 'X'),
  }
}

// A file has room for this lace.
pub spec fn is_in_limits(width: Width, holes: [Bool]) -> Bool {
  5 <= width <= 11 and 5 <= holes.size / width <= 20 and holes.has(true)
}

pub spec fn fits_a_file(puzzle: Puzzle) -> Bool {
  is_in_limits(puzzle.chart.width, puzzle.target) and is_fully_threaded(puzzle.chart)
}

// This is the line at `index` of the puzzle's file.
spec fn is_line_of(puzzle: Puzzle, index: Int, line: [u8]) -> Bool {
  width = puzzle.chart.width
  first = (index + 1) / 2 * width
  is_whole(line)
    and if index % 2 == 0 {
      is_a_row(line, width) and every column in 0..width {
        puzzle.target.get(first + column) == (line[4 * column] != '.')
      }
    } else {
      are_threads(line, width) and every column in 0..width {
        is_held_by(puzzle.chart, first + column, read_threads(column, line))
      }
    }
}

// Reading the line back drops none of it.
spec fn is_whole(line: [u8]) -> Bool {
  line.size > 0 and line[line.size - 1] is not ' ' | '\r' and not line.has('\n')
}

// The parts are the puzzle's first `count` lines, and the nothing that follows the last newline.
spec fn are_lines_of(puzzle: Puzzle, count: Int, parts: [List<u8>]) -> Bool {
  parts.size == count + 1
    and parts.last() == []
    and every index in 0..count { is_line_of(puzzle, index, parts[index]) }
}

// Writes the chart and the target, in the form of a file with its own chart.
pub fn encode(puzzle: Puzzle) -> List<u8> {
  proved require fits_a_file(puzzle)
  claim never panics
  claim terminates
  claim result.size <= 10_000
  claim are_lines_of(puzzle, 2 * puzzle.chart.rows() - 1, result.parts('\n'))

  var bytes = List<u8>()
  for index in 0..2 * puzzle.chart.rows() - 1 {
    invariant bytes.size <= 42 * index and are_lines_of(puzzle, index, bytes.parts('\n'))
    invariant bytes.is_empty() or bytes.last() == '\n'

    line = written_line(puzzle, index)
    proof one_more_line(bytes, line)
    bytes.extend(line)
    bytes.push('\n')
  }

  bytes
}

proof fn one_more_line(bytes: [u8], line: [u8]) {
  require bytes.size == 0 or bytes[bytes.size - 1] == '\n', not line.has('\n')

  spec parts = bytes.parts('\n')
  claim (bytes + line + ['\n']).parts('\n') == parts[..parts.size - 1] + [line, []]

  parts_join(line, '\n', [])
  if bytes.size > 0 {
    before = bytes[..bytes.size - 1]
    prove bytes == before + ['\n'] + []
    prove bytes + line + ['\n'] == before + ['\n'] + (line + ['\n'] + [])
    parts_join(before, '\n', [])
    parts_join(before, '\n', line + ['\n'] + [])
  }
}

fn written_line(puzzle: Puzzle, index: Size) -> List<u8> {
  require index < 2 * puzzle.chart.rows() - 1
  proved require is_fully_threaded(puzzle.chart)
  claim is_line_of(puzzle, index, result)

  // A line of threads is about the row below it.
  (row, width) = ((index + 1) / 2, puzzle.chart.width)
  if index % 2 == 1 { return threads_line(puzzle.chart, row) }
  row_line(puzzle.target[row * width..(row + 1) * width])
}

fn row_line(holes: [Bool]) -> List<u8> {
  require 1 <= holes.size <= 26
  claim is_whole(result) and is_a_row(result, holes.size)
  claim every column, is_hole in holes { is_hole == (result[4 * column] != '.') }

  List.filled_by(pitch * (holes.size - 1) + 1, x => {
    if x % pitch != 0 { ' ' } else if holes[x / pitch] { 'O' } else { '.' }
  })
}

// The threads that hold a row.
fn threads_line(chart: Chart, row: Size) -> List<u8> {
  require 0 < row < chart.rows()
  proved require is_fully_threaded(chart)
  claim is_whole(result) and are_threads(result, chart.width)
  claim every column in 0..chart.width {
    is_held_by(chart, row * chart.width + column, read_threads(column, result))
  }

  threads = List.filled_by(chart.width, column => chart.threads_to(row * chart.width + column))
  prove every column, each in threads { is_true_to(chart, row, column, each) } by {
    threads_are_true(chart, row, column)
  }

  draw_threads(threads)
}

spec fn is_true_to(chart: Chart, row: Int, column: Int, threads: Threads) -> Bool {
  is_held_by(chart, row * chart.width + column, threads)
    and can_be_drawn(threads, column, chart.width)
}

proof fn threads_are_true(chart: Chart, row: Size, column: Size) {
  require 0 < row < chart.rows(), column < chart.width, is_fully_threaded(chart)
  claim is_true_to(chart, row, column, chart.threads_to(row * chart.width + column))

  prove (row * chart.width + column) % chart.width == column

  threads_give_the_holders(chart, row * chart.width + column)
}

fn draw_threads(threads: [Threads]) -> List<u8> {
  require 1 <= threads.size <= 26
  proved require every column, each in threads { can_be_drawn(each, column, threads.size) }
  claim is_whole(result) and are_threads(result, threads.size)
  claim every column, each in threads { read_threads(column, result) == each }

  line = List.filled_by(pitch * (threads.size - 1) + 1, x => match x % pitch {
    0 => if threads[x / pitch].upright { '|' } else { ' ' }
    2 => slant_symbol(threads[x / pitch + 1].left, threads[x / pitch].right)
    else => ' '
  })

  prove every column, each in threads { read_threads(column, line) == each }
  prove every x, symbol in line { is_in_place(symbol, x) }
  trimmed(line)
}

table slant_symbol(leans_right: Bool, leans_left: Bool) -> u8 {
  true  | true  => 'X'
  true  | false => '\\'
  false | true  => '/'
  false | false => ' '
}

// A saved puzzle loads back with the same chart, target, pins and snags allowed.
pub fn loads_back(puzzle: Puzzle) -> Bool {
  proved require fits_a_file(puzzle)
  claim never panics
  claim succeeds and result

  bytes = encode(puzzle)
  lines = lines_of(bytes)
  prove lines.size == 2 * puzzle.chart.rows() - 1
    and every index, line in lines { is_line_of(puzzle, index, line) }
  proof its_lines_are_a_chart(puzzle, lines)
  :own_chart(loaded) = decode(bytes) else return false
  proof its_lines_show_no_other(puzzle, lines, loaded)
  proof the_solution_makes_the_target(puzzle)
  proof the_solution_makes_the_target(loaded)
  prove loaded.chart == puzzle.chart and loaded.target == puzzle.target
  proof the_allowance_is_the_fewest(puzzle, loaded.solution)
  proof the_allowance_is_the_fewest(loaded, puzzle.solution)
  loaded.chart == puzzle.chart
    and loaded.target == puzzle.target
    and loaded.pins_allowed() == puzzle.pins_allowed()
    and loaded.snags_allowed() == puzzle.snags_allowed()
}

proof fn its_lines_are_a_chart(puzzle: Puzzle, lines: [List<u8>]) {
  require fits_a_file(puzzle), lines.size == 2 * puzzle.chart.rows() - 1
  require every index, line in lines { is_line_of(puzzle, index, line) }
  claim has_own_chart(lines) and is_a_chart(lines)

  width = puzzle.chart.width
  prove (lines[0].size + 3) / 4 == width
  prove read_threads(0, lines[1]) != Threads {}
  if puzzle.target.find(true) is some(hole) { its_lines_show_each_stitch(puzzle, lines, hole) }
}

proof fn its_lines_show_each_stitch(puzzle: Puzzle, lines: [List<u8>], at: Size) {
  require fits_a_file(puzzle), lines.size == 2 * puzzle.chart.rows() - 1, at < puzzle.target.size
  require every index, line in lines { is_line_of(puzzle, index, line) }

  spec row = at / puzzle.chart.width
  spec column = at % puzzle.chart.width
  claim 2 * row < lines.size and lines[2 * row].size == 4 * puzzle.chart.width - 3
  claim puzzle.target[at] == (lines[2 * row][4 * column] is 'O' | 'o')
  claim row == 0 or is_held_by(puzzle.chart, at, read_threads(column, lines[2 * row - 1]))

  prove at == row * puzzle.chart.width + column and row < puzzle.chart.rows()
  prove is_line_of(puzzle, 2 * row, lines[2 * row])
  prove row == 0 or is_line_of(puzzle, 2 * row - 1, lines[2 * row - 1])
}

proof fn its_lines_show_no_other(puzzle: Puzzle, lines: [List<u8>], loaded: Puzzle) {
  require fits_a_file(puzzle), lines.size == 2 * puzzle.chart.rows() - 1
  require every index, line in lines { is_line_of(puzzle, index, line) }
  require shows_the_puzzle(lines, loaded)
  claim loaded.chart == puzzle.chart and loaded.target == puzzle.target

  prove loaded.chart.rows() == puzzle.chart.rows() and loaded.chart.holders.size > 0

  its_lines_show_each_stitch(puzzle, lines, 0)
  prove loaded.chart.width == puzzle.chart.width
  prove loaded.target.size == puzzle.target.size
  prove every at in 0..puzzle.target.size {
    loaded.target[at] == puzzle.target[at] and loaded.chart.holders[at] == puzzle.chart.holders[at]
  } by {
    its_lines_show_each_stitch(puzzle, lines, at)
  }
}
