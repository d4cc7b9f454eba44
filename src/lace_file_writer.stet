// Writes a .lace file.
part of lace_file

// Writes the chart, the target and any chosen number of pins, as a file with its own chart.
pub fn encode(puzzle: Puzzle) -> List<u8> {
  proved require puzzle_fits_a_file(puzzle)
  claim never panics
  claim terminates
  claim result.size <= 10_000
  claim is_file_of(puzzle, result.parts('\n'))

  var bytes = List<u8>()
  for index in 0..2 * puzzle.chart.rows() - 1 {
    invariant bytes.size <= 42 * index and are_lines_of(puzzle, index, bytes.parts('\n'))
    invariant bytes.parts('\n').size == index + 1

    line = written_line(puzzle, index)
    proof one_more_line(bytes, line)
    bytes.extend(line)
    bytes.push('\n')
  }

  if puzzle.chosen_pins is some(pins) {
    line = pins_line(pins)
    bytes.extend(line)
    bytes.push('\n')
  }

  bytes
}

fn written_line(puzzle: Puzzle, index: Size) -> List<u8> {
  require index < 2 * puzzle.chart.rows() - 1
  proved require is_fully_threaded(puzzle.chart)
  claim is_line_of(puzzle, index, result)

  // A line of threads is about the row below it.
  (row, width) = ((index + 1) / 2, puzzle.chart.width)
  if index % 2 == 1 { return written_threads(puzzle.chart, row) }
  row_line(puzzle.target[row * width..(row + 1) * width])
}

fn row_line(holes: [Bool]) -> List<u8> {
  require 1 <= holes.size <= 26
  claim is_whole(result) and is_a_row(result, holes.size)
  claim every column, is_hole in holes { is_hole == (result[4 * column] != '.') }

  List.filled_by(pitch * (holes.size - 1) + 1, x => {
    if x % pitch != 0 { ' ' } else if holes[x / pitch] { 'O' } else { '.' }
  })
}

// The threads that hold a row.
fn written_threads(chart: Chart, row: Size) -> List<u8> {
  require 0 < row < chart.rows()
  proved require is_fully_threaded(chart)
  claim is_whole(result) and are_threads(result, chart.width)
  claim every column in 0..chart.width {
    is_held_by(chart, row * chart.width + column, read_threads(column, result))
  }

  line = threads_line(chart, row).into_bytes()
  prove every column in 0..chart.width {
    is_true_to(chart, row, column, read_threads(column, line))
  } by {
    threads_are_true(chart, row, column)
  }

  line
}

fn pins_line(pins: PinCount) -> List<u8> {
  claim is_pins_line(result, pins)

  "pins {pins}".into_bytes()
}
