// Writes a .lace file, and proves that it loads back.
part of lace_file

// This is the line at `index` of the puzzle's chart.
spec fn is_line_of(puzzle: Puzzle, index: Int, line: [u8]) -> Bool {
  width = puzzle.chart.width
  first = (index + 1) / 2 * width
  is_whole(line)
    and if index % 2 == 0 {
      is_a_row(line, width) and every column in 0..width {
        puzzle.target.get(first + column) == (line[4 * column] != '.')
      }
    } else {
      are_threads(line, width) and every column in 0..width {
        is_held_by(puzzle.chart, first + column, read_threads(column, line))
      }
    }
}

// Reading the line back drops none of it.
spec fn is_whole(line: [u8]) -> Bool {
  line.size > 0 and line[line.size - 1] is not ' ' | '\r' and not line.has('\n')
}

// The parts start with the first `count` lines of the puzzle's chart, and end with the nothing that
// follows the last newline.
spec fn are_lines_of(puzzle: Puzzle, count: Int, parts: [List<u8>]) -> Bool {
  parts.size > count
    and parts.last() == []
    and every index in 0..count { is_line_of(puzzle, index, parts[index]) }
}

// The chart's lines are followed by a line of pins if the lace chose a number, and by no other.
spec fn is_file_of(puzzle: Puzzle, parts: [List<u8>]) -> Bool {
  count = 2 * puzzle.chart.rows() - 1
  count >= 0 and are_lines_of(puzzle, count, parts) and match puzzle.chosen_pins {
    some(pins) => parts.size == count + 2 and is_pins_line(parts[count], pins)
    none => parts.size == count + 1
  }
}

spec fn is_pins_line(line: [u8], pins: Int) -> Bool {
  is_whole(line) and line.starts_with("pins ") and gives_pins(line, pins)
}

// Writes the chart, the target and any chosen number of pins, as a file with its own chart.
pub fn encode(puzzle: Puzzle) -> List<u8> {
  proved require puzzle_fits_a_file(puzzle)
  claim never panics
  claim terminates
  claim result.size <= 10_000
  claim is_file_of(puzzle, result.parts('\n'))

  var bytes = List<u8>()
  for index in 0..2 * puzzle.chart.rows() - 1 {
    invariant bytes.size <= 42 * index and are_lines_of(puzzle, index, bytes.parts('\n'))
    invariant bytes.parts('\n').size == index + 1

    line = written_line(puzzle, index)
    proof one_more_line(bytes, line)
    bytes.extend(line)
    bytes.push('\n')
  }

  if puzzle.chosen_pins is some(pins) {
    line = pins_line(pins)
    bytes.extend(line)
    bytes.push('\n')
  }

  bytes
}

fn pins_line(pins: PinCount) -> List<u8> {
  claim is_pins_line(result, pins)

  "pins {pins}".into_bytes()
}

proof fn one_more_line(bytes: [u8], line: [u8]) {
  require bytes.size == 0 or bytes[bytes.size - 1] == '\n', not line.has('\n')

  spec parts = bytes.parts('\n')
  claim (bytes + line + ['\n']).parts('\n') == parts[..parts.size - 1] + [line, []]

  // The bytes end with a newline, so their last part is empty, and the line takes its place.
  if bytes.size > 0 {
    before = bytes[..bytes.size - 1]
    prove bytes == before + ['\n'] + []
  }
}

fn written_line(puzzle: Puzzle, index: Size) -> List<u8> {
  require index < 2 * puzzle.chart.rows() - 1
  proved require is_fully_threaded(puzzle.chart)
  claim is_line_of(puzzle, index, result)

  // A line of threads is about the row below it.
  (row, width) = ((index + 1) / 2, puzzle.chart.width)
  if index % 2 == 1 { return written_threads(puzzle.chart, row) }
  row_line(puzzle.target[row * width..(row + 1) * width])
}

fn row_line(holes: [Bool]) -> List<u8> {
  require 1 <= holes.size <= 26
  claim is_whole(result) and is_a_row(result, holes.size)
  claim every column, is_hole in holes { is_hole == (result[4 * column] != '.') }

  List.filled_by(pitch * (holes.size - 1) + 1, x => {
    if x % pitch != 0 { ' ' } else if holes[x / pitch] { 'O' } else { '.' }
  })
}

// The threads that hold a row.
fn written_threads(chart: Chart, row: Size) -> List<u8> {
  require 0 < row < chart.rows()
  proved require is_fully_threaded(chart)
  claim is_whole(result) and are_threads(result, chart.width)
  claim every column in 0..chart.width {
    is_held_by(chart, row * chart.width + column, read_threads(column, result))
  }

  line = threads_line(chart, row).into_bytes()
  prove every column in 0..chart.width {
    is_true_to(chart, row, column, read_threads(column, line))
  } by {
    threads_are_true(chart, row, column)
  }

  line
}

spec fn is_true_to(chart: Chart, row: Int, column: Int, threads: Threads) -> Bool {
  is_held_by(chart, row * chart.width + column, threads)
    and can_be_drawn(threads, column, chart.width)
}

proof fn threads_are_true(chart: Chart, row: Size, column: Size) {
  require 0 < row < chart.rows(), column < chart.width, is_fully_threaded(chart)
  claim is_true_to(chart, row, column, chart.threads_to(row * chart.width + column))
}

// A saved puzzle loads back with the same chart, target, pins and snags allowed.
pub fn loads_back(puzzle: Puzzle) -> Bool {
  proved require puzzle_fits_a_file(puzzle)
  claim never panics
  claim succeeds and result

  bytes = encode(puzzle)
  prove without_byte_order_mark(bytes) == bytes
  lines = layout_of(bytes).lines
  prove lines.size == 2 * puzzle.chart.rows() - 1
    and every index, line in lines { is_line_of(puzzle, index, line) }
  proof its_lines_are_a_chart(puzzle, lines)
  :own_chart(loaded) = decode(bytes) else return false
  proof its_lines_show_no_other(puzzle, lines, loaded)
  proof the_solution_makes_the_target(puzzle)
  proof the_solution_makes_the_target(loaded)
  prove loaded.chart == puzzle.chart and loaded.target == puzzle.target
  proof the_allowance_is_the_fewest(puzzle, loaded.solution)
  proof the_allowance_is_the_fewest(loaded, puzzle.solution)
  loaded.chart == puzzle.chart
    and loaded.target == puzzle.target
    and loaded.chosen_pins == puzzle.chosen_pins
    and loaded.pins_allowed() == puzzle.pins_allowed()
    and loaded.snags_allowed() == puzzle.snags_allowed()
}

proof fn its_lines_are_a_chart(puzzle: Puzzle, lines: [List<u8>]) {
  require puzzle_fits_a_file(puzzle), lines.size == 2 * puzzle.chart.rows() - 1
  require every index, line in lines { is_line_of(puzzle, index, line) }
  claim has_own_chart(lines) and is_a_chart(lines)

  width = puzzle.chart.width
  prove (lines[0].size + 3) / 4 == width
  prove read_threads(0, lines[1]) != Threads {}
  if puzzle.target.find(true) is some(hole) { its_lines_show_each_stitch(puzzle, lines, hole) }
}

proof fn its_lines_show_each_stitch(puzzle: Puzzle, lines: [List<u8>], at: Size) {
  require puzzle_fits_a_file(puzzle),
    lines.size == 2 * puzzle.chart.rows() - 1,
    at < puzzle.target.size
  require every index, line in lines { is_line_of(puzzle, index, line) }

  spec row = at / puzzle.chart.width
  spec column = at % puzzle.chart.width
  claim 2 * row < lines.size and lines[2 * row].size == 4 * puzzle.chart.width - 3
  claim puzzle.target[at] == (lines[2 * row][4 * column] is 'O' | 'o')
  claim row == 0 or is_held_by(puzzle.chart, at, read_threads(column, lines[2 * row - 1]))
}

proof fn its_lines_show_no_other(puzzle: Puzzle, lines: [List<u8>], loaded: Puzzle) {
  require puzzle_fits_a_file(puzzle), lines.size == 2 * puzzle.chart.rows() - 1
  require every index, line in lines { is_line_of(puzzle, index, line) }
  require shows_the_puzzle(lines, loaded)
  claim loaded.chart == puzzle.chart and loaded.target == puzzle.target

  prove loaded.chart.rows() == puzzle.chart.rows() and loaded.chart.holders.size > 0

  its_lines_show_each_stitch(puzzle, lines, 0)
  prove loaded.chart.width == puzzle.chart.width
  prove loaded.target.size == puzzle.target.size
  prove every at in 0..puzzle.target.size {
    loaded.target[at] == puzzle.target[at] and loaded.chart.holders[at] == puzzle.chart.holders[at]
  } by {
    its_lines_show_each_stitch(puzzle, lines, at)
  }
}
