// Proves that a saved puzzle loads back.
part of lace_file

// A saved puzzle loads back with the same chart, target, pins and snags allowed.
pub fn loads_back(puzzle: Puzzle) -> Bool {
  proved require puzzle_fits_a_file(puzzle)
  claim never panics
  claim succeeds and result

  bytes = encode(puzzle)
  prove without_byte_order_mark(bytes) == bytes
  lines = layout_of(bytes).lines
  prove lines.size == 2 * puzzle.chart.rows() - 1
    and every index, line in lines { is_line_of(puzzle, index, line) }
  proof its_lines_are_a_chart(puzzle, lines)
  :own_chart(loaded) = decode(bytes) else return false
  proof its_lines_show_no_other(puzzle, lines, loaded)
  proof the_solution_makes_the_target(puzzle)
  proof the_solution_makes_the_target(loaded)
  prove loaded.chart == puzzle.chart and loaded.target == puzzle.target
  proof the_allowance_is_the_fewest(puzzle, loaded.solution)
  proof the_allowance_is_the_fewest(loaded, puzzle.solution)
  loaded.chart == puzzle.chart
    and loaded.target == puzzle.target
    and loaded.chosen_pins == puzzle.chosen_pins
    and loaded.pins_allowed() == puzzle.pins_allowed()
    and loaded.snags_allowed() == puzzle.snags_allowed()
}

proof fn its_lines_are_a_chart(puzzle: Puzzle, lines: [List<u8>]) {
  require puzzle_fits_a_file(puzzle), lines.size == 2 * puzzle.chart.rows() - 1
  require every index, line in lines { is_line_of(puzzle, index, line) }
  claim has_own_chart(lines) and is_a_chart(lines)

  width = puzzle.chart.width
  prove (lines[0].size + 3) / 4 == width
  prove read_threads(0, lines[1]) != Threads {}
  if puzzle.target.find(true) is some(hole) { its_lines_show_each_stitch(puzzle, lines, hole) }
}

proof fn its_lines_show_each_stitch(puzzle: Puzzle, lines: [List<u8>], at: Size) {
  require puzzle_fits_a_file(puzzle),
    lines.size == 2 * puzzle.chart.rows() - 1,
    at < puzzle.target.size
  require every index, line in lines { is_line_of(puzzle, index, line) }

  spec row = at / puzzle.chart.width
  spec column = at % puzzle.chart.width
  claim 2 * row < lines.size and lines[2 * row].size == 4 * puzzle.chart.width - 3
  claim puzzle.target[at] == (lines[2 * row][4 * column] is 'O' | 'o')
  claim row == 0 or is_held_by(puzzle.chart, at, read_threads(column, lines[2 * row - 1]))
}

proof fn its_lines_show_no_other(puzzle: Puzzle, lines: [List<u8>], loaded: Puzzle) {
  require puzzle_fits_a_file(puzzle), lines.size == 2 * puzzle.chart.rows() - 1
  require every index, line in lines { is_line_of(puzzle, index, line) }
  require shows_the_puzzle(lines, loaded)
  claim loaded.chart == puzzle.chart and loaded.target == puzzle.target

  prove loaded.chart.rows() == puzzle.chart.rows() and loaded.chart.holders.size > 0

  its_lines_show_each_stitch(puzzle, lines, 0)
  prove loaded.chart.width == puzzle.chart.width
  prove loaded.target.size == puzzle.target.size
  prove every at in 0..puzzle.target.size {
    loaded.target[at] == puzzle.target[at] and loaded.chart.holders[at] == puzzle.chart.holders[at]
  } by {
    its_lines_show_each_stitch(puzzle, lines, at)
  }
}

// The writer's lemmas

proof fn one_more_line(bytes: [u8], line: [u8]) {
  require bytes.size == 0 or bytes[bytes.size - 1] == '\n', not line.has('\n')

  spec parts = bytes.parts('\n')
  claim (bytes + line + ['\n']).parts('\n') == parts[..parts.size - 1] + [line, []]

  // The bytes end with a newline, so their last part is empty, and the line takes its place.
  if bytes.size > 0 {
    before = bytes[..bytes.size - 1]
    prove bytes == before + ['\n'] + []
  }
}

spec fn is_true_to(chart: Chart, row: Int, column: Int, threads: Threads) -> Bool {
  is_held_by(chart, row * chart.width + column, threads)
    and can_be_drawn(threads, column, chart.width)
}

proof fn threads_are_true(chart: Chart, row: Size, column: Size) {
  require 0 < row < chart.rows(), column < chart.width, is_fully_threaded(chart)
  claim is_true_to(chart, row, column, chart.threads_to(row * chart.width + column))
}
