import ./game { Move }
import ./puzzle { Puzzle }
import ./samples { Holds, Spot, chart_of, sample_game, stitches }

test "a run is told row by row, to where it stops" {
  var game = sample_game()
  game.play(:pin([6]))
  before = game.open()
  game.play(:snag([0]))
  expect run(game, before) == [
    "    The run",
    "    a b c",
    " 1  @ . .   a1 is snagged",
    " 2  O . .   a2 lets go, b2 hangs on",
    " 3  P . .   a3 is pinned",
  ]
}

test "a second run tells only what's new" {
  var game = sample_game()
  game.play(:snag([0]))
  before = game.open()
  game.play(:snag([4]))
  expect run(game, before)[2..]
    == [" 2  O @ .   b2 is snagged", " 3  O . O   c3 lets go", " 4  O . O   c4 lets go"]
  expect run(game, game.open()).is_empty()
}

test "a busy row's story goes on in the next line" {
  picture = " 5  O P @ . . O . . @ . O"
  clauses: List<Text> = ["c5 i5 are snagged", "a5 f5 k5 let go", "b5 is pinned", "d5 hangs on"]
  expect captioned(picture, clauses) == [
    " 5  O P @ . . O . . @ . O   c5 i5 are snagged, a5 f5 k5 let go, b5 is pinned,",
    "                            d5 hangs on",
  ]
  expect captioned(picture, []) == [picture]
}

test "a clause that's too long for any line is broken between its words" {
  picture = "10  @ @ @ @ @ @ @ @ @ @ @"
  expect captioned(picture, ["a10 b10 c10 d10 e10 f10 g10 h10 i10 j10 k10 are snagged"]) == [
    "10  @ @ @ @ @ @ @ @ @ @ @   a10 b10 c10 d10 e10 f10 g10 h10 i10 j10 k10 are",
    "                            snagged",
  ]
}

test "the comparison marks each hole that's missing or extra" {
  var game = sample_game()
  game.play(:snag([0]))
  expect comparison(game) == [
    "    Yours      Target      Compared",
    "    a b c      a b c       a b c",
    " 1  O . .   1  O O .    1  O - .",
    " 2  O . .   2  O O .    2  O - .",
    " 3  O . .   3  . . O    3  + . -",
    " 4  O . .   4  . . O    4  + . -",
    "",
    "Holes: 2 right (O), 4 missing (-), 2 extra (+).",
  ]
}

test "a run names the stitches that came loose, and no others" (
  holds: Holds,
  target: [Bool; 12],
  steps: List<(Bool, Spot)>,
) {
  chart = chart_of(holds)
  var game = Game(Puzzle(chart, copy target[..]))
  for (is_pin, spot) in steps {
    before = game.open()
    game.play(if is_pin { :pin(stitches([spot])) } else { :snag(stitches([spot])) }) catch _ {
      continue
    }

    clauses = run(game, before).join(",").split(',').map(clause => "{clause}")
    loose =
      clauses.filter(clause => clause.ends_with("snagged") or clause.ends_with("go")).join(" ")
    after = game.open()
    for at in 0..12 {
      expect loose.contains(chart.name(at)) == (after[at] and not before[at])
    }
  }
}

// What the lines of a run say of each stitch of a generated chart, in the words for one stitch.
fn read_back(lines: [Text], chart: Chart) -> List<Text> {
  var told = List.filled(12, Text(""))
  for line in lines[min(2, lines.size)..] {
    for clause in line[9..].split(',') {
      names = clause.words().filter(word => word.size == 2 and word[1].is_digit())
      words = clause.words().list()[names.size..].join(" ")
      for name in names {
        at = List.filled_by(12, each => chart.name(each)).find(name) else panic("no stitch {name}")
        expect name[1] == line[1] and told[at] == ""
        told[at] = match (words[..], names.size > 1) {
          ("are snagged", true) => "is snagged"
          ("let go", true) => "lets go"
          ("are pinned", true) => "is pinned"
          ("hang on", true) => "hangs on"
          (_, false) => words
          else => panic("\"{words}\" is said of several stitches")
        }
      }
    }
  }

  told
}

test "a run's words say what happened to each stitch that it reached" (
  holds: Holds,
  pins: List<Spot>,
  snags: List<(Spot, Spot)>,
) {
  chart = chart_of(holds)

  // A checkerboard allows several pins and snags.
  var game = Game(Puzzle(chart, List.filled_by(12, at => at % 2 == 0)))
  for spot in pins {
    game.play(:pin([spot])) catch _ {}
  }

  var moves = snags.map(((one, other)) => Move.snag(Set.of(stitches([one, other])).keys()))
  moves.extend(pins.map(spot => Move.unpin([spot])))
  for move in moves {
    before = game.open()
    game.play(move) catch _ { continue }
    after = game.open()
    expect read_back(run(game, before), chart) == List<Text>.filled_by(12, at => {
      holders = chart.holders[at]
      if after[at] {
        if before[at] { "" } else if game.marks.snags.has(at) { "is snagged" } else { "lets go" }
      } else if holders.all(holder => after[holder] == before[holder]) {
        ""
      } else if holders.all(holder => after[holder]) {
        "is pinned"
      } else {
        "hangs on"
      }
    })
  }
}
