import ./chart { Width }

fn lace_of(width: Width, drawing: Str) -> Lace {
  Lace { width, holes: drawing.bytes.filter(b => b != ' ').map(b => b == 'O') }
}

fn ring(pins: Size, snags: Size) -> Design {
  Design { lace: lace_of(5, "..O.. .O.O. .O.O. ..O.. ....."), pins, snags }
}

test "a chart takes just the pins and snags that were asked for" {
  pins = each(0..4)
  snags = each(1..4)
  puzzle = knit_design(ring(pins, snags), 1) else panic("no chart")
  expect puzzle.pins_allowed() == pins and puzzle.snags_allowed() == snags
}

test "a seed always gives the same chart, and the next seed another" {
  expect knit_design(ring(1, 1), 7) == knit_design(ring(1, 1), 7)
  expect knit_design(ring(1, 1), 7) != knit_design(ring(1, 1), 8)
}

test "a lace can't be made with no snag" { expect knit_design(ring(1, 0), 1) is none }

test "the columns split, merge and cross, and no thread ends or strays" (seed: Int) {
  chart = (knit_design(ring(2, 1), seed) else panic("no chart")).chart
  var held = List.filled(25, 0), crossings = 0
  for at, holders in chart.holders {
    expect holders.is_empty() == (at < 5)
    for holder in holders {
      expect holder / 5 == at / 5 - 1 and (holder % 5 - at % 5).abs() <= 1
      held[holder] += 1
      if holder == at - 4 and chart.holders[at + 1].has(at - 5) { crossings += 1 }
    }
  }

  expect held[..20].all(count => count >= 1)
  expect held.any(count => count > 1)
  expect chart.holders.any(holders => holders.size > 1)
  expect crossings > 0
}
