// The nine patterns that the book comes with, from the easiest to the hardest.
import ./chart { is_fully_threaded }
import ./knit_design { Design, knit_design, max_attempts, suits }
import ./lace { Lace }
import ./lace_file { puzzle_fits_a_file }
import ./puzzle { Puzzle }

pub table Pattern | pins: Size | snags: Size {
  raindrop        | 1          | 1
  wishbone        | 2          | 1
  trellis         | 3          | 1
  fir             | 4          | 1
  heart           | 3          | 2
  jellyfish       | 5          | 2
  butterfly       | 5          | 3
  owl             | 5          | 4
  snowflake       | 6          | 5
}

// The build reads each drawing and knits a spare chart for it, so a pattern that can't be knitted
// stops the build and never a game. A new one may need more pins or snags than it seems to.
const designs: List<Design> = Pattern.all.map(pattern => pattern.read_design())

type Spare { puzzle: Puzzle }
  claim is_fully_threaded(@puzzle.chart)

const spares: List<Spare> = designs.map(design => knit_spare(design))

fn knit_spare(design: Design) -> Spare {
  Spare { puzzle: knit_design(design, 0) else panic("a pattern can't be knitted") }
}

pub fn Pattern.design(self) -> read Design { designs[Int(self)] }

// The knitter's attempts suit the hardest of these about one time in twenty, so no seed is known
// to need the spare.
pub fn Pattern.puzzle(self, seed: Int, attempts: Size = max_attempts) -> Puzzle {
  claim never panics
  claim terminates
  claim suits(result, @design()) and puzzle_fits_a_file(result)
  claim result.pins_allowed() == @pins and result.snags_allowed() == @snags

  knit_design(@design(), seed, attempts) else spares[Int(self)].puzzle
}

fn Pattern.read_design(self) -> Design {
  rows = @drawing().lines()
  holes = rows.flat_map(row => row.words().map(symbol => symbol == "O"))
  Design { lace: Lace { width: holes.size / rows.size, holes }, pins: @pins, snags: @snags }
}

fn Pattern.drawing(self) -> Str {
  match self {
    :raindrop => """
      . . O . .
      . . O . .
      . O O O .
      . O O O .
      . . O . .
      . . . . .
      """
    :wishbone => """
      . . . O . . .
      . . . O . . .
      . . O . O . .
      . O . . . O .
      . O . . . O .
      . O . . . O .
      . . . . . . .
      """
    :trellis => """
      . . . . . O . . . . .
      . . . . O . O . . . .
      . . . O . . . O . . .
      . . O . O . O . O . .
      . O . . . O . . . O .
      . . O . O . O . O . .
      . . . O . . . O . . .
      . . . . O . O . . . .
      . . . . . O . . . . .
      """
    :fir => """
      . . . . O . . . .
      . . . O O O . . .
      . . O O O O O . .
      . . . O O O . . .
      . . O O O O O . .
      . O O O O O O O .
      . . . . O . . . .
      . . . . O . . . .
      """
    :heart => """
      . . . O . . . O . . .
      . . O . O . O . O . .
      . O . . . O . . . O .
      . O . . . . . . . O .
      . . O . . . . . O . .
      . . . O . . . O . . .
      . . . . O . O . . . .
      . . . . . O . . . . .
      . . . . . . . . . . .
      """
    :jellyfish => """
      . . . . . O . . . . .
      . . . . O O O . . . .
      . . . O O O O O . . .
      . . O O . O . O O . .
      . . O O O O O O O . .
      . . O . O . O . O . .
      . O . . O . O . . O .
      . O . O . . . O . O .
      . . . O . . . O . . .
      """
    :butterfly => """
      . . O . . . . . O . .
      . O O O . . . O O O .
      . O O O O . O O O O .
      . . O O . O . O O . .
      . . . . O O O . . . .
      . . . O . O . O . . .
      . . O O . O . O O . .
      . . O O . . . O O . .
      . . . . . . . . . . .
      """
    :owl => """
      . O . . . . . . . O .
      . O O . . . . . O O .
      . O . O . . . O . O .
      O . . . O . O . . . O
      O . O . . O . . O . O
      O . . . O . O . . . O
      . O . O . O . O . O .
      . . O . . O . . O . .
      . . . O . . . O . . .
      """
    :snowflake => """
      . . . . O . O . . . .
      . . . . . O . . . . .
      . . O . . O . . O . .
      . . . O . O . O . . .
      . . . . O O O . . . .
      . . . O . O . O . . .
      . . O . . O . . O . .
      . . . . . O . . . . .
      . . . . O . O . . . .
      """
  }
}
