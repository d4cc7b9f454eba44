import ./puzzle { Puzzle }
import ./samples { Holds, chart_of, swatch, target_with }

test "a chart shows its threads, holes, snags and pins" {
  var game = Game(Puzzle(swatch(), target_with([0, 3])))
  game.play(:pin([6]))
  game.play(:snag([0]))
  expect with_threads(swatch(), game_looks(game)) == [
    `    a   b   c`,
    ` 1  @   .   .`,
    `    | \ |   |`,
    ` 2  O   .   .`,
    `    |     X`,
    ` 3  P   .   .`,
    `    |   |   |`,
    ` 4  .   .   .`,
  ]
}

test "pictures line up side by side" {
  lace = titled("Lace", compact(swatch(), lace_looks(target_with([1, 5]))))
  expect side_by_side(["a", "bcd"], lace) == [
    "a        Lace",
    "bcd      a b c",
    "      1  . O .",
    "      2  . . O",
    "      3  . . .",
    "      4  . . .",
  ]
  expect side_by_side(["a", "bcd"], ["e"]) == ["a    e", "bcd"]
}

test "a player can read what holds each stitch from the picture" (holds: Holds) {
  chart = chart_of(holds)
  lines = with_threads(chart, lace_looks(target_with([])))
  for at in 3..12 {
    threads = lines[2 * (at / 3)].pad_end(15)
    x = 4 + 4 * (at % 3)
    var seen = List<Stitch>()
    if threads[x - 2] is '\\' | 'X' { seen.push(at - 4) }
    if threads[x] == '|' { seen.push(at - 3) }
    if threads[x + 2] is '/' | 'X' { seen.push(at - 2) }
    expect seen == chart.holders[at]
  }
}

test "each look has a symbol of its own" {
  expect Look.all.map(look => look.symbol).join("") == ".O@P-+"
}
