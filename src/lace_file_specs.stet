// What the claims about a .lace file mean. None of this is ever run.
part of lace_file

// What a file has room for

// A file has room for this lace.
spec fn lace_fits_a_file(width: Width, holes: [Bool]) -> Bool {
  5 <= width <= 11 and 5 <= holes.size / width <= 20 and holes.has(true)
}

pub spec fn puzzle_fits_a_file(puzzle: Puzzle) -> Bool {
  lace_fits_a_file(puzzle.chart.width, puzzle.target) and is_fully_threaded(puzzle.chart)
}

// Whatever chart the lace is played on, it can be saved.
pub spec fn contents_fit_a_file(contents: Contents) -> Bool {
  match contents {
    :drawing(lace, _) => lace_fits_a_file(lace.width, lace.holes)
    :own_chart(puzzle) => puzzle_fits_a_file(puzzle)
  }
}

// What a file draws

// The lace, and its chart if it has one, are exactly as the file draws them. Its number of pins is
// the one on the last line, if there is one.
pub spec fn is_drawn_in(contents: Contents, bytes: [u8]) -> Bool {
  Layout { lines, chosen_pins } = layout_of(bytes)
  match contents {
    :drawing(lace, pins) =>
      not has_own_chart(lines) and shows_the_lace(lines, lace) and pins == chosen_pins
    :own_chart(puzzle) =>
      has_own_chart(lines) and shows_the_puzzle(lines, puzzle) and puzzle.chosen_pins == chosen_pins
  }
}

spec fn shows_the_lace(lines: [List<u8>], lace: Lace) -> Bool {
  has_the_holes(lines.map(line => line.filter(symbol => symbol != ' ')), lace.width, lace.holes)
}

// The lace has a hole just where the rows have an O.
spec fn has_the_holes(rows: [List<u8>], width: Width, holes: [Bool]) -> Bool {
  holes.size == rows.size * width
    and every row in rows { row.size == width }
    and every at in 0..holes.size { holes[at] == (rows[at / width][at % width] is 'O' | 'o') }
}

spec fn shows_the_puzzle(lines: [List<u8>], puzzle: Puzzle) -> Bool {
  chart = puzzle.chart
  lines.size == 2 * chart.rows() - 1 and every at in 0..chart.holders.size {
    (row, column) = (at / chart.width, at % chart.width)
    (lines[2 * row].size + 3) / 4 == chart.width
      and puzzle.target[at] == (lines[2 * row][4 * column] is 'O' | 'o')
      and (row == 0 or is_held_by(chart, at, read_threads(column, lines[2 * row - 1])))
  }
}

// The line is the word in either case, one space, and this number in one or two digits.
spec fn gives_pins(line: [u8], pins: Int) -> Bool {
  line is ['p' | 'P', 'i' | 'I', 'n' | 'N', 's' | 'S', ' ', ..]
    and ((line.size == 6 and pins < 10) or (line.size == 7 and line[5] == '0' + pins / 10))
    and line[line.size - 1] == '0' + pins % 10
}

// Which lines are good

// There are up to 20 equal rows of 5 to 11 stitches before `end`.
spec fn are_rows(rows: [List<u8>], end: Int) -> Bool {
  0 <= end <= min(rows.size, 20) and every row in 0..end {
    5 <= rows[row].size <= 11
      and rows[row].size == rows[0].size
      and every symbol in rows[row] { symbol is 'O' | 'o' | '.' }
  }
}

// These are the lines of a good file with its own chart.
spec fn is_a_chart(lines: [List<u8>]) -> Bool {
  if lines.size % 2 == 0 { return false }
  (rows, width) = ((lines.size + 1) / 2, (lines[0].size + 3) / 4)
  5 <= rows <= 20
    and 5 <= width <= 11
    and every index, line in lines {
      if index % 2 == 0 { is_a_row(line, width) } else { are_threads(line, width) }
    }
    and any at in 0..rows * width { lines[2 * (at / width)][4 * (at % width)] != '.' }
}

// The line has `width` stitches, with three spaces between them.
spec fn is_a_row(line: [u8], width: Int) -> Bool {
  line.size == 4 * width - 3 and every x, symbol in line {
    if x % 4 == 0 { symbol is 'O' | 'o' | '.' } else { symbol == ' ' }
  }
}

// The line has nothing but threads, and one comes down to each stitch.
spec fn are_threads(line: [u8], width: Int) -> Bool {
  has_only_threads(line, width)
    and every column in 0..width { read_threads(column, line) != Threads {} }
}

// When a refusal is true

// If the fault speaks of pins or of threads, that's true of the line that it blames. A wrong line
// that starts with "pin" is always about pins.
spec fn is_true_of(lines: [List<u8>], fault: Fault) -> Bool {
  number = fault.line else return fault.problem is :too_large | :too_short | :no_hole
  line = lines.get(number - 1) else return false
  if starts_with_pin(line) { return fault.problem == :bad_pins }

  width = (lines[0].size + 3) / 4
  match fault.problem {
    :bad_pins => every rest in lines[number - 1..] { rest.is_empty() }
    :bad_thread => not has_only_threads(line, width)
    :no_thread => has_only_threads(line, width) and not are_threads(line, width)
    :no_row_below => has_only_threads(line, width) and line.size > 0 and number == lines.size
    else => true
  }
}

// That's in either case, and after any spaces.
spec fn starts_with_pin(line: [u8]) -> Bool {
  indent = line.find_where(symbol => symbol != ' ') else return false
  line[indent..] is ['p' | 'P', 'i' | 'I', 'n' | 'N', ..]
}

// What a saved file holds

// The chart's lines are followed by a line of pins if the lace chose a number, and by no other.
spec fn is_file_of(puzzle: Puzzle, parts: [List<u8>]) -> Bool {
  count = 2 * puzzle.chart.rows() - 1
  count >= 0 and are_lines_of(puzzle, count, parts) and match puzzle.chosen_pins {
    some(pins) => parts.size == count + 2 and is_pins_line(parts[count], pins)
    none => parts.size == count + 1
  }
}

// The parts start with the first `count` lines of the puzzle's chart, and end with the nothing that
// follows the last newline.
spec fn are_lines_of(puzzle: Puzzle, count: Int, parts: [List<u8>]) -> Bool {
  parts.size > count
    and parts.last() == []
    and every index in 0..count { is_line_of(puzzle, index, parts[index]) }
}

// This is the line at `index` of the puzzle's chart.
spec fn is_line_of(puzzle: Puzzle, index: Int, line: [u8]) -> Bool {
  width = puzzle.chart.width
  first = (index + 1) / 2 * width
  is_whole(line)
    and if index % 2 == 0 {
      is_a_row(line, width) and every column in 0..width {
        puzzle.target.get(first + column) == (line[4 * column] != '.')
      }
    } else {
      are_threads(line, width) and every column in 0..width {
        is_held_by(puzzle.chart, first + column, read_threads(column, line))
      }
    }
}

spec fn is_pins_line(line: [u8], pins: Int) -> Bool {
  is_whole(line) and line.starts_with("pins ") and gives_pins(line, pins)
}

// Reading the line back drops none of it.
spec fn is_whole(line: [u8]) -> Bool {
  line.size > 0 and line[line.size - 1] is not ' ' | '\r' and not line.has('\n')
}
