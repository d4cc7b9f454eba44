// The line of threads between two rows of a chart, which is the same on the screen and in a file.
import ./chart { Chart, Threads }

// A chart's columns are four places apart, with the slanting threads halfway between them.
pub const pitch = 4

// Draws the threads that hold a row, with no spaces at the end.
pub fn threads_line(chart: Chart, row: Size) -> Text {
  require 0 < row < chart.rows()
  claim has_only_threads(result, chart.width) and result.bytes.last() != ' '
  claim every column in 0..chart.width {
    read_threads(column, result) == chart.threads_to(row * chart.width + column)
  }

  draw_threads(List.filled_by(chart.width, column => chart.threads_to(row * chart.width + column)))
}

fn draw_threads(threads: [Threads]) -> Text {
  require 1 <= threads.size <= 26
  proved require not threads[0].left and not threads[threads.size - 1].right
  claim has_only_threads(result, threads.size) and result.bytes.last() != ' '
  claim every column, each in threads { read_threads(column, result) == each }

  var line = ""
  for x in 0..pitch * (threads.size - 1) + 1 {
    invariant line.size == x and every done in 0..x { line[done] == symbol_at(threads, done) }

    line.push(symbol_at(threads, x))
  }

  prove every column, each in threads { read_threads(column, line) == each }
  line.trim_end()
}

fn symbol_at(threads: [Threads], x: Size) -> u8 {
  require x <= pitch * (threads.size - 1)

  match x % pitch {
    0 => if threads[x / pitch].upright { '|' } else { ' ' }
    2 => slant_symbol(threads[x / pitch + 1].left, threads[x / pitch].right)
    else => ' '
  }
}

table slant_symbol(leans_right: Bool, leans_left: Bool) -> u8 {
  true  | true  => 'X'
  true  | false => '\\'
  false | true  => '/'
  false | false => ' '
}

// The threads that a line shows coming down to a column.
pub fn read_threads(column: Size, line: [u8]) -> Threads {
  x = pitch * column
  Threads {
    left: line.get(x - 2) is some('\\' | 'X'),
    upright: line.get(x) is some('|'),
    right: line.get(x + 2) is some('/' | 'X'),
  }
}

pub fn is_in_place(symbol: u8, x: Size) -> Bool {
  match symbol {
    '|' => x % pitch == 0
    '/' | '\\' | 'X' => x % pitch == 2
    else => symbol == ' '
  }
}

// The line has nothing but threads in their places.
pub spec fn has_only_threads(line: [u8], width: Int) -> Bool {
  line.size <= max(4 * width - 3, 0) and every x, symbol in line { is_in_place(symbol, x) }
}
