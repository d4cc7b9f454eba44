// The book of lace patterns, from the easiest to the hardest.
import ./chart { Chart }
import ./knit { Design, Lace, knit, max_attempts, suits }
import ./puzzle { Puzzle }

pub table Pattern | pins: Size | snags: Size {
  raindrop        | 1          | 1
  wishbone        | 2          | 1
  trellis         | 3          | 1
  fir             | 4          | 1
  heart           | 3          | 2
  jellyfish       | 5          | 2
  butterfly       | 5          | 3
  owl             | 5          | 4
  snowflake       | 6          | 5
}

// Patterns are numbered from 1.
pub fn Pattern.number(self) -> Int { Int(self) + 1 }

// The build reads each drawing and knits a spare chart for it, so a pattern that can't be knitted
// stops the build and never a game. A new one may need more pins or snags than it seems to.
const designs: List<Design> = Pattern.all.map(pattern => pattern.read_design())

const spares: List<Puzzle> =
  designs.map(design => knit(design, 0) else panic("a pattern can't be knitted"))

pub fn Pattern.design(self) -> read Design { designs[Int(self)] }

// The knitter's attempts suit the hardest of these about one time in twenty, so no seed is known
// to need the spare.
pub fn Pattern.puzzle(self, seed: Int, attempts: Size = max_attempts) -> Puzzle {
  claim never panics
  claim terminates
  claim suits(result, @design())
  claim result.pins_allowed() == @pins and result.snags_allowed() == @snags

  knit(@design(), seed, attempts) else spares[Int(self)]
}

const max_seeds_tried = 100

// The next hundred seeds all give this one chart. No seed is known to be like that.
pub spec fn is_stuck_on(chart: Chart, pattern: Pattern, seed: Int) -> Bool {
  every step in 1..=100 { pattern.puzzle(seed +% step).chart == chart }
}

// The first seed after `seed` that gives some other chart. A small lace has so few charts that
// neighboring seeds can give the same one.
pub fn Pattern.next_seed(self, seed: Int, unlike: Chart) -> Int {
  claim never panics
  claim terminates
  claim @puzzle(result).chart != unlike or is_stuck_on(unlike, self, seed)
  claim if @puzzle(seed +% 1).chart != unlike { result == seed +% 1 }

  // Seeds are only labels, so it does no harm to wrap after the largest.
  for step in 1..max_seeds_tried {
    if @puzzle(seed +% step).chart != unlike { return seed +% step }
  }

  seed +% max_seeds_tried
}

fn Pattern.read_design(self) -> Design {
  rows = @drawing().lines()
  holes = rows.flat_map(row => row.words().map(symbol => symbol == "O"))
  Design { lace: Lace { width: holes.size / rows.size, holes }, pins: @pins, snags: @snags }
}

fn Pattern.drawing(self) -> Str {
  match self {
    :raindrop => """
      . . O . .
      . . O . .
      . O O O .
      . O O O .
      . . O . .
      . . . . .
      """
    :wishbone => """
      . . . O . . .
      . . . O . . .
      . . O . O . .
      . O . . . O .
      . O . . . O .
      . O . . . O .
      . . . . . . .
      """
    :trellis => """
      . . . . . O . . . . .
      . . . . O . O . . . .
      . . . O . . . O . . .
      . . O . O . O . O . .
      . O . . . O . . . O .
      . . O . O . O . O . .
      . . . O . . . O . . .
      . . . . O . O . . . .
      . . . . . O . . . . .
      """
    :fir => """
      . . . . O . . . .
      . . . O O O . . .
      . . O O O O O . .
      . . . O O O . . .
      . . O O O O O . .
      . O O O O O O O .
      . . . . O . . . .
      . . . . O . . . .
      """
    :heart => """
      . . . O . . . O . . .
      . . O . O . O . O . .
      . O . . . O . . . O .
      . O . . . . . . . O .
      . . O . . . . . O . .
      . . . O . . . O . . .
      . . . . O . O . . . .
      . . . . . O . . . . .
      . . . . . . . . . . .
      """
    :jellyfish => """
      . . . . . O . . . . .
      . . . . O O O . . . .
      . . . O O O O O . . .
      . . O O . O . O O . .
      . . O O O O O O O . .
      . . O . O . O . O . .
      . O . . O . O . . O .
      . O . O . . . O . O .
      . . . O . . . O . . .
      """
    :butterfly => """
      . . O . . . . . O . .
      . O O O . . . O O O .
      . O O O O . O O O O .
      . . O O . O . O O . .
      . . . . O O O . . . .
      . . . O . O . O . . .
      . . O O . O . O O . .
      . . O O . . . O O . .
      . . . . . . . . . . .
      """
    :owl => """
      . O . . . . . . . O .
      . O O . . . . . O O .
      . O . O . . . O . O .
      O . . . O . O . . . O
      O . O . . O . . O . O
      O . . . O . O . . . O
      . O . O . O . O . O .
      . . O . . O . . O . .
      . . . O . . . O . . .
      """
    :snowflake => """
      . . . . O . O . . . .
      . . . . . O . . . . .
      . . O . . O . . O . .
      . . . O . O . O . . .
      . . . . O O O . . . .
      . . . O . O . O . . .
      . . O . . O . . O . .
      . . . . . O . . . . .
      . . . . O . O . . . .
      """
  }
}
