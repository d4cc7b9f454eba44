// The small charts, games and files that the tests share.
import ./chart { Chart, Stitch }
import ./game { Game, Move }
import ./lace { Lace }
import ./puzzle { Puzzle }

//      a   b   c       The stitches' numbers
//  1   .   .   .        0   1   2
//      | \ |   |
//  2   .   .   .        3   4   5
//      |     X
//  3   .   .   .        6   7   8
//      |   |   |
//  4   .   .   .        9  10  11
pub fn swatch() -> Chart {
  Chart { width: 3, holders: [[], [], [], [0], [0, 1], [2], [3], [5], [4], [6], [7], [8]] }
}

// Which of the three stitches above it hold a stitch.
pub data Hold { left: Bool, above: Bool, right: Bool }

// A stitch of a generated chart, which is three wide and four tall.
pub type Holds = [Hold; 12]

pub fn chart_of(holds: Holds) -> Chart {
  var holders = List<List<Stitch>>()
  for at, hold in holds {
    var above = List<Stitch>()
    if at >= 3 {
      if hold.left and at % 3 > 0 { above.push(at - 4) }
      if hold.above { above.push(at - 3) }
      if hold.right and at % 3 < 2 { above.push(at - 2) }
    }

    holders.push(above)
  }

  Chart { width: 3, holders }
}

// A stitch of one of these charts.
pub type Spot = Int where 0 <= it < 12

pub fn stitches(spots: [Spot]) -> List<Stitch> { spots.map(spot => Stitch(spot)) }

pub fn holes(open: [Bool]) -> List<Int> {
  var found = List<Int>()
  for at, is_open in open {
    if is_open { found.push(at) }
  }

  found
}

pub fn target_with(spots: [Spot]) -> List<Bool> { List.filled_by(12, at => spots.has(at)) }

// It's played on the swatch. Its solution pins 6, and snags 0 and 1.
pub fn sample_game() -> Game { Game(Puzzle(swatch(), target_with([0, 1, 3, 4, 8, 11]))) }

// A move on a generated chart.
pub type Step = pin(Spot) | unpin(Spot) | snag(Spot) | reset

pub fn Step.move(self) -> Move {
  match self {
    :pin(at) => :pin(stitches([at]))
    :unpin(at) => :unpin(stitches([at]))
    :snag(at) => :snag(stitches([at]))
    :reset => :reset
  }
}

// A file with its own chart. It's made by pins at g4 and e5, and a snag at d1.
pub const kite_lines: List<Text> = [
  `.   .   .   O   .   .   .`,
  `|   | /   / | \   \ |   |`,
  `.   .   O   O   O   .   .`,
  `| /   / |   |   | \   \ |`,
  `.   O   O   O   O   O   .`,
  `| \ |   |   |   |     X`,
  `.   .   O   O   O   .   .`,
  `|   | \ |   |   |   |   |`,
  `.   .   .   O   .   .   .`,
  `|   |   |   |   |   |   |`,
  `.   .   .   O   .   .   .`,
]

pub const ring_lines: List<Text> = ["..O..", ".O.O.", ".O.O.", "..O..", "....."]

pub const bell_lines: List<Text> = [". . O . .", ". O O O .", ". O O O .", "O O O O O", ". . O . ."]

// The lines of a chart whose threads are all straight. Each word of `drawing` is one of its rows.
pub fn ladder(drawing: Str) -> List<Text> {
  var lines = List<Text>()
  for row in drawing.words() {
    if not lines.is_empty() { lines.push(row.char_list().map(_ => "|").join("   ")) }
    lines.push(row.char_list().map(symbol => "{symbol}").join("   "))
  }

  lines
}

pub fn file_of(lines: [Text], line_end: Str = "\n") -> Text {
  lines.map(line => "{line}{line_end}").join("")
}

pub type Columns = Int where 5 <= it <= 11
pub type Rows = Int where 5 <= it <= 20

// A lace of any size that a file can hold. `tile` repeats, so a short one makes stripes or checks.
pub data Sketch { width: Columns, rows: Rows, tile: List<Bool>, one_hole: u8 }

pub fn Sketch.lace(self) -> Lace {
  size = @width * @rows
  is_hole = List.filled_by(size, at => {
    at == @one_hole % size or (not @tile.is_empty() and @tile[at % @tile.size])
  })

  Lace { width: @width, holes: is_hole }
}
