// Reads a .lace file, or says what's wrong with it.
part of lace_file

pub fn decode(bytes: [u8]) -> Contents {
  spec drawn = layout_of(bytes).lines
  claim never panics
  claim terminates
  claim if succeeds { is_drawn_in(result, bytes) and contents_fit_a_file(result) }
  claim if fails fault { is_true_of(drawn, fault) }
  claim if bytes.size <= 10_000 and has_own_chart(drawn) and is_a_chart(drawn) { succeeds }

  if bytes.size > max_bytes { fail Fault { problem: :too_large } }
  Layout { lines, chosen_pins } = layout_of(bytes)
  if has_own_chart(lines) { return :own_chart(read_chart(lines).with_pins(chosen_pins)) }
  :drawing(read_drawing(lines), chosen_pins)
}

fn has_own_chart(lines: [List<u8>]) -> Bool {
  lines.size > 1 and lines[1].any(symbol => symbol is '|' | '/' | '\\' | 'X')
}

// From bytes to lines

// The lines that draw the lace, and the number on the line of pins after them.
data Layout { lines: List<List<u8>>, chosen_pins: PinCount? }

fn layout_of(bytes: [u8]) -> Layout { cut_pins(lines_of(without_byte_order_mark(bytes))) }

// Some editors begin a UTF-8 file with one.
fn without_byte_order_mark(bytes: [u8]) -> [u8] {
  claim result == if bytes is [0xef, 0xbb, 0xbf, ..] { bytes[3..] } else { bytes }

  bytes.strip_prefix("\u{feff}") else bytes
}

// Leaves out the spaces and carriage returns that end a line, and the blank lines at the end.
fn lines_of(bytes: [u8]) -> List<List<u8>> {
  claim result.size <= bytes.parts('\n').size and result.last() != []
  claim every index, part in bytes.parts('\n') {
    part.trim_end_chars(line_padding) == (result.get(index) else [])
  }

  var lines = bytes.split('\n').map(line => trimmed(line))
  while lines.last() is some(last) and last.is_empty() { _ = lines.pop() }
  lines
}

const line_padding = ascii_set(" \r")

fn trimmed(line: [u8]) -> List<u8> {
  claim result == line.trim_end_chars(line_padding)
  claim result.size <= line.size and result.last() is not some(' ' | '\r')
  claim every x, symbol in line {
    if x < result.size { result[x] == symbol } else { symbol is ' ' | '\r' }
  }

  copy line.trim_end_chars(line_padding)
}

// Takes off the last line if it gives a number of pins, and returns that too.
fn cut_pins(take lines: List<List<u8>>) -> Layout {
  claim every pins: PinCount {
    (result.chosen_pins == pins) == ((old lines).last() is some(last) and gives_pins(last, pins))
  }

  claim result.lines
    == if result.chosen_pins is none { old lines } else { (old lines)[..(old lines).size - 1] }

  chosen_pins = if lines.last() is some(last) { read_pins(last) } else { none }
  if chosen_pins is not none { _ = lines.pop() }
  Layout { lines, chosen_pins }
}

fn read_pins(line: [u8]) -> PinCount? {
  claim every pins: PinCount { (result == pins) == gives_pins(line, pins) }

  if not line.starts_with_no_case_ascii("pins ") or line.size > 7 { return none }
  PinCount.of(try line[5..].parse_digits(10))
}

// A drawing, and the checks that a chart's rows get too

fn read_drawing(lines: [List<u8>]) -> Lace {
  claim if succeeds {
    shows_the_lace(lines, result) and lace_fits_a_file(result.width, result.holes)
  }

  claim if fails fault { is_true_of(lines, fault) }

  rows = lines.map(line => line.filter(symbol => symbol != ' '))
  for row in 0..rows.size {
    invariant are_rows(rows, row)

    if is_about_pins(lines, row) { fail fault_at(row, :bad_pins) }
    if row_problem(rows, row) is some(problem) { fail fault_at(row, problem) }
  }

  lace_of(rows)
}

// A good line of pins has been cut off by now. So one that's left is misspelled or out of place,
// and blank lines at the end stood between that line and the last row.
fn is_about_pins(lines: [List<u8>], index: Size) -> Bool {
  require index < lines.size

  lines[index].trim_start_chars(" ").starts_with_no_case_ascii("pin")
    or lines[index..].all(line => line.is_empty())
}

// Each of `rows` has one symbol for each stitch, and no spaces.
fn row_problem(rows: [List<u8>], row: Size) -> Problem? {
  require row < rows.size
  claim if are_rows(rows, row) { (result is none) == are_rows(rows, row + 1) }

  if not rows[row].all(symbol => symbol is 'O' | 'o' | '.') { return :bad_stitch }
  if row == 0 and not (min_width <= rows[0].size <= max_width) { return :bad_width }
  if rows[row].size != rows[0].size { return :uneven }
  if row >= max_rows { :too_tall } else { none }
}

fn fault_at(index: Size, problem: Problem) -> Fault { Fault { problem, line: index + 1 } }

fn lace_of(rows: [List<u8>]) -> Lace {
  proved require are_rows(rows, rows.size)
  claim never panics
  claim if succeeds { has_the_holes(rows, result.width, result.holes) }
  claim if succeeds { lace_fits_a_file(result.width, result.holes) }
  claim if rows.size >= 5 and any at in 0..rows.size * rows[0].size {
    rows[at / rows[0].size][at % rows[0].size] != '.'
  } {
    succeeds
  }

  if rows.size < min_rows { fail Fault { problem: :too_short } }
  width = rows[0].size
  holes = List.filled_by(rows.size * width, at => rows[at / width][at % width] != '.')
  if not holes.has(true) { fail Fault { problem: :no_hole } }
  Lace { width, holes }
}

// A lace with its own chart

fn read_chart(lines: [List<u8>]) -> Puzzle {
  claim if succeeds { shows_the_puzzle(lines, result) }
  claim if succeeds { puzzle_fits_a_file(result) }
  claim if is_a_chart(lines) { succeeds }
  claim if fails fault { is_true_of(lines, fault) }

  rows = List.filled_by((lines.size + 1) / 2, row => stitches_in(lines[2 * row]))
  for index in 0..lines.size {
    // The rows that have been read so far are all good.
    invariant are_rows(rows, (index + 1) / 2)

    // So are the lines of threads.
    invariant every done in 0..index { done % 2 == 0 or are_threads(lines[done], rows[0].size) }

    // And each of those has a row below it.
    invariant index == 0 or index % 2 == 1 or index < lines.size

    if is_about_pins(lines, index) { fail fault_at(index, :bad_pins) }
    if line_problem(lines, rows, index) is some(problem) { fail fault_at(index, problem) }
  }

  lace = lace_of(rows)
  threads = List.filled_by(lace.holes.size, at => {
    row = at / lace.width
    if row == 0 { Threads {} } else { read_threads(at % lace.width, lines[2 * row - 1]) }
  })

  prove every at in lace.width..threads.size {
    can_be_drawn(threads[at], at % lace.width, lace.width)
  }

  Puzzle(Chart.from_threads(lace.width, threads), lace.holes)
}

fn stitches_in(line: [u8]) -> List<u8> {
  claim result.size == (line.size + 3) / 4
  claim every column, symbol in result { symbol == line[4 * column] }

  List.filled_by(line.size.ceil_div(pitch), column => line[pitch * column])
}

// Rows alternate with lines of threads.
fn line_problem(lines: [List<u8>], rows: [List<u8>], index: Size) -> Problem? {
  require index < lines.size, rows.size == (lines.size + 1) / 2
  proved require are_rows(rows, (index + 1) / 2)
  claim (result is none)
    == if index % 2 == 0 {
      is_spaced(lines[index]) and are_rows(rows, index / 2 + 1)
    } else {
      index + 1 < lines.size and are_threads(lines[index], rows[0].size)
    }

  claim match result {
    some(:bad_thread) => not has_only_threads(lines[index], rows[0].size)
    some(:no_thread) =>
      has_only_threads(lines[index], rows[0].size) and not are_threads(lines[index], rows[0].size)
    some(:no_row_below) => has_only_threads(lines[index], rows[0].size) and index + 1 == lines.size
    else => result != :bad_pins
  }

  line = lines[index]
  if index % 2 == 0 {
    return if is_spaced(line) { row_problem(rows, index / 2) } else { :bad_spacing }
  }

  width = rows[0].size
  for x, symbol in line {
    if x > pitch * (width - 1) or not is_in_place(symbol, x) { return :bad_thread }
  }

  if index + 1 == lines.size { return :no_row_below }
  for column in 0..width {
    if read_threads(column, line) == Threads {} { return :no_thread }
  }

  none
}

fn is_spaced(line: [u8]) -> Bool {
  claim result == every x, symbol in line { (symbol != ' ') == (x % 4 == 0) }

  for x, symbol in line {
    if (symbol != ' ') != (x % pitch == 0) { return false }
  }

  true
}
