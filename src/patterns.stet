// The book of lace patterns, from the easiest to the hardest.
import ./knit { Design, Lace, knit }
import ./puzzle { Puzzle }

pub table Pattern | pins: Size | snags: Size {
  raindrop        | 1          | 1
  wishbone        | 2          | 1
  trellis         | 3          | 1
  fir             | 4          | 1
  heart           | 3          | 2
  jellyfish       | 5          | 2
  butterfly       | 5          | 3
  owl             | 5          | 4
  snowflake       | 6          | 5
}

// Patterns are numbered from 1.
pub fn Pattern.number(self) -> Int { Int(self) + 1 }

// The knitter's attempts suit the hardest of these about one time in twenty. A new pattern may need
// more pins or snags than it seems to, which the tests will show.
pub fn Pattern.puzzle(self, seed: Int) -> Puzzle {
  knit(@design(), seed) else panic("every pattern in the book can be knitted")
}

fn Pattern.design(self) -> Design {
  rows = @drawing().lines()
  holes = rows.flat_map(row => row.words().map(symbol => symbol == "O"))
  Design { lace: Lace { width: holes.size / rows.size, holes }, pins: @pins, snags: @snags }
}

fn Pattern.drawing(self) -> Str {
  match self {
    :raindrop => """
      . . O . .
      . . O . .
      . O O O .
      . O O O .
      . . O . .
      . . . . .
      """
    :wishbone => """
      . . . O . . .
      . . . O . . .
      . . O . O . .
      . O . . . O .
      . O . . . O .
      . O . . . O .
      . . . . . . .
      """
    :trellis => """
      . . . . . O . . . . .
      . . . . O . O . . . .
      . . . O . . . O . . .
      . . O . O . O . O . .
      . O . . . O . . . O .
      . . O . O . O . O . .
      . . . O . . . O . . .
      . . . . O . O . . . .
      . . . . . O . . . . .
      """
    :fir => """
      . . . . O . . . .
      . . . O O O . . .
      . . O O O O O . .
      . . . O O O . . .
      . . O O O O O . .
      . O O O O O O O .
      . . . . O . . . .
      . . . . O . . . .
      """
    :heart => """
      . . . O . . . O . . .
      . . O . O . O . O . .
      . O . . . O . . . O .
      . O . . . . . . . O .
      . . O . . . . . O . .
      . . . O . . . O . . .
      . . . . O . O . . . .
      . . . . . O . . . . .
      . . . . . . . . . . .
      """
    :jellyfish => """
      . . . . . O . . . . .
      . . . . O O O . . . .
      . . . O O O O O . . .
      . . O O . O . O O . .
      . . O O O O O O O . .
      . . O . O . O . O . .
      . O . . O . O . . O .
      . O . O . . . O . O .
      . . . O . . . O . . .
      """
    :butterfly => """
      . . O . . . . . O . .
      . O O O . . . O O O .
      . O O O O . O O O O .
      . . O O . O . O O . .
      . . . . O O O . . . .
      . . . O . O . O . . .
      . . O O . O . O O . .
      . . O O . . . O O . .
      . . . . . . . . . . .
      """
    :owl => """
      . O . . . . . . . O .
      . O O . . . . . O O .
      . O . O . . . O . O .
      O . . . O . O . . . O
      O . O . . O . . O . O
      O . . . O . O . . . O
      . O . O . O . O . O .
      . . O . . O . . O . .
      . . . O . . . O . . .
      """
    :snowflake => """
      . . . . O . O . . . .
      . . . . . O . . . . .
      . . O . . O . . O . .
      . . . O . O . O . . .
      . . . . O O O . . . .
      . . . O . O . O . . .
      . . O . . O . . O . .
      . . . . . O . . . . .
      . . . . O . O . . . .
      """
  }
}
