import ./knit_drawing { knit_drawing }
import ./patterns { Pattern }
import ./picture { lace_looks, with_threads }
import ./samples { Sketch, file_of, holes, kite_lines, ladder, ring_lines }

fn with_line(lines: [Text], number: Int, line: Str) -> Text {
  var changed = copy lines
  changed[number - 1] = line
  file_of(changed)
}

fn drawing_of(width: Int, rows: Int) -> Text { "{"O".repeat(width)}\n".repeat(rows) }

fn ladders(width: Int, rows: Int) -> Text { file_of(ladder(drawing_of(width, rows)), "   \n") }

fn fault_in(bytes: [u8]) -> Fault? {
  _ = decode(bytes) catch fault { return fault }
  none
}

fn check_round_trip(puzzle: Puzzle) {
  on_screen = with_threads(puzzle.chart, lace_looks(puzzle.target))[1..].map(line => "{line[4..]}")
  expect encode(puzzle) == file_of(on_screen).bytes
  expect decode(encode(puzzle)) == :own_chart(puzzle)
}

fn damaged(lines: [Text], damage: [(u16, u8)]) -> List<u8> {
  symbols = "Oo. |/\\X\n"
  var bytes = file_of(lines).into_bytes()
  for (at, choice) in damage.first_items(2) {
    bytes[at % bytes.size] = symbols[choice % symbols.size]
  }

  bytes
}

test "a drawing is read as drawn, whatever its spaces" {
  :drawing(lace, none) =
    decode("  . . O . .\r\n.o.O. \r \n. O.  o.\n..O..\n.....\n \r\n\n") else panic("not a drawing")
  expect lace.width == 5 and lace.holes.size == 25 and holes(lace.holes) == [2, 6, 8, 11, 13, 17]
  expect decode(ring_lines.join("\n")) == :drawing(lace, none)
}

test "an own chart is the one that the screen shows" {
  :own_chart(puzzle) = decode(file_of(kite_lines)) else panic("no chart")
  expect with_threads(puzzle.chart, lace_looks(puzzle.target))[1..].map(line => "{line[4..]}")
    == kite_lines
  expect puzzle.chart.names(puzzle.solution.pins) == "g4 e5"
  expect puzzle.chart.names(puzzle.solution.snags) == "d1"
  expect decode("{kite_lines.join(" \r\n").replace("O", "o")}\r\n\r\n") == :own_chart(puzzle)
}

test "a line of threads may start with a gap, and a stitch may hold nothing" {
  :own_chart(puzzle) =
    decode(with_line(kite_lines, 2, `  X   \       / | X | \`)) else panic("no chart")
  expect puzzle.chart.holders[7..14] == [[1], [0], [1], [4], [4, 5], [4, 5], [5]]
}

test "a lace has 5 to 20 rows of 5 to 11 stitches" {
  (width, rows) = (each(4, 5, 11, 12), each(4, 5, 20, 21))
  (file, line_of_row_21) = each((drawing_of(width, rows), 21), (ladders(width, rows), 41))
  if width is 4 | 12 {
    expect decode(file) fails Fault { problem: :bad_width, line: some(1) }
  } else if rows == 4 {
    expect decode(file) fails Fault { problem: :too_short, line: none }
  } else if rows == 21 {
    expect fault_in(file) == Fault { problem: :too_tall, line: line_of_row_21 }
  } else {
    expect fault_in(file) is none
  }
}

test "a file has a hole, and at most 10,000 bytes" {
  expect fault_in(each("", "\n\n", "..O..")) == Fault { problem: :too_short }
  expect fault_in(each(drawing_of(5, 5), ladders(5, 5)).replace("O", "."))
    == Fault { problem: :no_hole }
  expect fault_in(file_of(ring_lines).pad_end(10_000)) is none
  expect fault_in(file_of(ring_lines).pad_end(10_001)) == Fault { problem: :too_large }
}

test "a drawing's wrong line is named" {
  cases: List<(Int, Text, Problem)> = [
    (1, "", :bad_width),
    (1, "\u{feff}\u{feff}..O..", :bad_stitch),
    (1, " \u{feff}..O..", :bad_stitch),
    (2, "\u{feff}.O.O.", :bad_stitch),
    (2, ".x.O.", :bad_stitch),
    (3, "", :uneven),
    (3, ".O.O", :uneven),
    (3, ".O.O..", :uneven),
    (3, ".O\r.O.", :bad_stitch),
    (4, "| | | | |", :bad_stitch),
    (5, ".....\t", :bad_stitch),
  ]

  for (line, text, problem) in cases {
    expect fault_in(with_line(ring_lines, line, text)) == Fault { problem, line }
  }
}

test "a chart's wrong line is named" {
  cases: List<(Int, Text, Problem)> = [
    (1, `. . . O . . .`, :bad_spacing),
    (3, `    .   O   O   O   .   .`, :bad_spacing),
    (3, `.   .   O   @   O   .   .`, :bad_stitch),
    (3, `.   .   O   O   O   .`, :uneven),
    (3, "", :uneven),
    (4, "", :no_thread),
    (4, `| /   / |       | \   \ |`, :no_thread),
    (4, `|   |   |   |   |   | /`, :no_thread),
    (4, `|   |   |   |   |   |   | \`, :bad_thread),
    (4, `|   |   |   |   |   |   |   |`, :bad_thread),
    (4, `| | |   |   |   |   |   |`, :bad_thread),
    (4, `|/  |   |   |   |   |   |`, :bad_thread),
    (4, `X   |   |   |   |   |   |`, :bad_thread),
    (4, `| x |   |   |   |   |   |`, :bad_thread),
    (4, `.   .   O   O   O   .   .`, :bad_thread),
    (12, `|   |   |   |   |   |   |`, :no_row_below),
  ]

  for (line, text, problem) in cases {
    expect fault_in(with_line(kite_lines + [""], line, text)) == Fault { problem, line }
  }
}

test "either form may end with a number of pins" {
  :drawing(lace, _) = decode(file_of(ring_lines)) else panic("not a drawing")
  :own_chart(puzzle) = decode(file_of(kite_lines)) else panic("no chart")
  (line, pins) = each(("pins 0", 0), ("Pins 4\n", 4), ("PINS 07", 7), ("pINs 99 \r\n \r\n", 99))
  expect decode(file_of(ring_lines) + line) == :drawing(lace, PinCount(pins))
  expect decode(file_of(kite_lines) + line) == :own_chart(puzzle.with_pins(PinCount(pins)))
}

test "any other line that starts with pins is wrong" {
  lines = each(ring_lines, kite_lines)
  line: Text = each(
    "pins",
    "pins4",
    "pins  4",
    "pins\t4",
    "Pins 100",
    "pins 004",
    "pins -1",
    "pins +4",
    "pins 4x",
    "pins 4\t",
    "pinsx 4",
  )
  expect fault_in(file_of(lines + [line])) == Fault { problem: :bad_pins, line: lines.size + 1 }
}

test "the line of pins has to be last, and straight after the last row" {
  lines = each(ring_lines, kite_lines)
  for index in 0..lines.size {
    var moved = copy lines
    moved.insert(index, "pins 4")
    expect fault_in(file_of(moved)) == Fault { problem: :bad_pins, line: index + 1 }
  }

  for ending in ["pins 4\npins 4", "\npins 4", " \r\n\npins 4"] {
    expect fault_in(file_of(lines) + ending) == Fault { problem: :bad_pins, line: lines.size + 1 }
  }

  expect fault_in(file_of(lines) + " pins 4")?.line == lines.size + 1
}

test "the line of pins isn't a row" {
  expect fault_in("{each(drawing_of(11, 20), ladders(11, 20))}pins 4") is none
  expect fault_in("{each("", drawing_of(5, 4), ladders(5, 4))}pins 4")
    == Fault { problem: :too_short }
  expect fault_in("{file_of(kite_lines[..10])}pins 4") == Fault { problem: :no_row_below, line: 10 }
}

test "the first wrong line is the one that's named, before any fault of the whole" {
  expect fault_in("..O..\n. O O O .\n..O.\n..O..\n..x..\n")?.line == 3
  expect fault_in(".....\n..x..\n")?.line == 2
  expect fault_in(with_line(kite_lines, 4, "|") + "?")?.line == 4
}

test "a fault is told in one line, which fits in 80 columns on standard error too" {
  expect Fault { problem: :uneven, line: 3 }.message("rag.lace")
    == "rag.lace, line 3: this row isn't as wide as the first."
  expect Fault { problem: :no_hole }.message("rag.lace")
    == "rag.lace: a lace needs at least one hole."
  expect "lace: {Fault { problem: each(Problem.all), line: 41 }.message("abcdefghij.lace")}".size
    <= 80
}

test "a puzzle is written with O, no trailing spaces, and a newline after each line" {
  :own_chart(puzzle) = decode(kite_lines.join(" \r\n").replace("O", "o")) else panic("no chart")
  expect encode(puzzle) == file_of(kite_lines).bytes
}

test "a chosen number of pins is written last, in lower case, even if it's too few" {
  (line, written) = each(("PINS 04 \r", "pins 4"), ("Pins 99", "pins 99"), ("pins 0", "pins 0"))
  :own_chart(puzzle) = decode(file_of(kite_lines) + line) else panic("no chart")
  expect encode(puzzle) == "{file_of(kite_lines)}{written}\n".bytes
}

test "a number of pins reads back, even where the chart needs more than 99" {
  bars = Lace { width: 11, holes: List.filled_by(220, at => at / 11 % 2 == 0) }
  puzzle = knit_drawing(bars, 1).with_pins(PinCount(each(0..=99)))
  expect puzzle.pins_allowed() == 110 and decode(encode(puzzle)) == :own_chart(puzzle)
}

test "a pattern is written as it's shown, and reads back" (seed: Int) {
  check_round_trip(each(Pattern.all).puzzle(seed))
}

test "so is a drawing" (sketch: Sketch, seed: Int) {
  check_round_trip(knit_drawing(sketch.lace(), seed))
}

test "what an editor adds unseen changes neither a lace nor a refusal" (damage: List<(u16, u8)>) {
  plain = damaged(each(ring_lines, kite_lines) + each([], ["pins 4"]), damage)
  edited = concat([each("", "\u{feff}"), plain.replace("\n", each("\n", " \r\n")), each("", "\n")])
  expect fault_in(edited) == fault_in(plain)
  if fault_in(plain) is none { expect decode(edited) == decode(plain) }
}

test "a damaged chart is refused, or else is read as it now stands" (damage: List<(u16, u8)>) {
  bytes = damaged(kite_lines, damage)
  :own_chart(puzzle) = (decode(bytes) catch _ { return }) else return
  check_round_trip(puzzle)
  expect encode(puzzle).split('\n').map(line => copy line)[..11]
    == bytes.replace("o", "O").split('\n').map(line => copy line.trim_end())[..11]
}
