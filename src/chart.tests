import ./samples { Holds, Spot, chart_of, holes, stitches, swatch }

fn holes_after(snags: [Stitch], pins: [Stitch] = []) -> List<Int> {
  holes(swatch().unravel(Marks { pins, snags }))
}

test "nothing comes loose without a snag" { expect holes_after([]).is_empty() }

test "a run travels down and never up" { expect holes_after([3]) == [3, 6, 9] }

test "a run follows its column through a crossing" { expect holes_after([2]) == [2, 5, 7, 10] }

test "a merged stitch lasts until both of its holders have let go" {
  expect holes_after([0]) == [0, 3, 6, 9]
  expect holes_after([1]) == [1]
  expect holes_after([0, 1]) == [0, 1, 3, 4, 6, 8, 9, 11]
}

test "a pin stops a run, and outlasts a snag" {
  expect holes_after([0], pins: [6]) == [0, 3]
  expect holes_after([0], pins: [0]).is_empty()
}

// The model lets stitches go one at a time, from the bottom up, until none will.
test "matches a slow model" (holds: Holds, pins: List<Spot>, snags: List<Spot>) {
  chart = chart_of(holds)
  var loose = List<Int>()
  for _ in 0..12 {
    for at in reverse 0..12 {
      still_holding = chart.holders[at].count(holder => not loose.has(holder))
      is_dropped = chart.holders[at].size > 0 and still_holding == 0
      if (snags.has(at) or is_dropped) and not pins.has(at) { loose.push_unique(at) }
    }
  }

  marks = Marks { pins: stitches(pins), snags: stitches(snags) }
  expect holes(chart.unravel(marks)) == loose.sorted()
}

test "a stitch is named by its column and its row" {
  expect swatch().names([0, 2, 3, 11]) == "a1 c1 a2 c4"
}

test "a thread reaches down one row and over one column, but not round an edge" {
  reach = List.filled_by(9, at => holes(List.filled_by(9, holder => is_in_reach(3, holder, at))))
  expect reach[3..] == [[0, 1], [0, 1, 2], [1, 2], [3, 4], [3, 4, 5], [4, 5]]
}
