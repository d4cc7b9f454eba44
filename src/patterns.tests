import ./game { every_puzzle_can_be_won }

test "a drawing has even rows, and is the same in a mirror" {
  rows = each(Pattern.all).drawing().lines()
  for row in rows {
    expect row.size == rows[0].size and row.bytes.reversed() == row.bytes
    expect row.words().all(symbol => symbol == "O" or symbol == ".")
  }
}

test "a drawing becomes the target" {
  target = Pattern.raindrop.puzzle(1).target
  expect target.size == 30
  expect [2, 7, 11, 12, 13, 16, 17, 18, 22].all(at => target[at])
    and target.count(hole => hole) == 9
}

test "each pattern's target is its own drawing" {
  pattern = each(Pattern.all)
  puzzle = pattern.puzzle(1)
  rows = puzzle.target.chunks(puzzle.chart.width)
  drawn = rows.map(row => row.map(is_hole => if is_hole { "O" } else { "." }).join(" "))
  expect drawn.join("\n") == pattern.drawing()
}

test "every pattern can be knitted and won" {
  pattern = each(Pattern.all)
  puzzle = pattern.puzzle(each(0..10))
  expect puzzle.pins_allowed() == pattern.pins and puzzle.snags_allowed() == pattern.snags
  expect every_puzzle_can_be_won(puzzle)
}

test "the knitter finds a chart of its own for any seed" (seed: Int) {
  expect knit_design(each(Pattern.all).design(), seed) is not none
}

test "if the knitter gives up, the pattern is played on its spare chart" {
  pattern = each(Pattern.all)
  expect knit_design(pattern.design(), 7, attempts: 0) is none
  expect pattern.puzzle(7, attempts: 0) == pattern.puzzle(0)
}
