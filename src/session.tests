import system { FakeDisk }
import ./chart { Stitch }
import ./guide { welcome }
import ./patterns { Pattern }
import ./samples { file_of, kite_lines, ring_lines }

fn disk_with_laces() -> FakeDisk {
  var disk = FakeDisk.new()
  disk.files["kite.lace"] = file_of(kite_lines).into_bytes()
  disk.files["ring.lace"] = file_of(ring_lines).into_bytes()
  disk
}

with Fs, Disk, FileInfo, FileControl = disk_with_laces()

fn session_on(pattern: Pattern, seed: Int) -> Session { Session(Book(), Int(pattern), seed) }

// With this seed, the raindrop is made by a pin at e5 and a snag at c1.
fn raindrop() -> Session { session_on(:raindrop, 1) }

// Returns the reply to the last move.
fn type_the_solution(edit session: Session) -> Text {
  puzzle = session.game.puzzle
  expect not session.respond("pin {puzzle.chart.names(puzzle.solution.pins)}").contains("That's")
  session.respond("snag {puzzle.chart.names(puzzle.solution.snags)}")
}

fn Session.title_after(edit self, line: Str) -> Text { @respond(line).lines()[0] }

type Verb = pin | unpin | snag | undo | reset

// A step names a stitch of the solution if `is_right`, since a drawn one is nearly always wrong.
data Step { verb: Verb, is_right: Bool, choice: u8 }

type Steps = List<Step> where it.size <= 12

fn Session.line_for(self, step: Step) -> Text {
  puzzle = @game.puzzle
  if step.verb is :undo | :reset { return step.verb.name }
  right = if step.verb == :snag { puzzle.solution.snags } else { puzzle.solution.pins }
  at = if step.is_right {
    right[step.choice % right.size]
  } else {
    step.choice % puzzle.target.size
  }

  "{step.verb.name} {puzzle.chart.name(at)}"
}

// Whether the game comes to meet `is_wanted` if the player keeps typing undo.
fn undoing_leads_to(start: Session, is_wanted: fn(Game) -> Bool) -> Bool {
  var session = copy start
  while session.respond("undo") != "There's nothing to undo." {
    if is_wanted(session.game) { return true }
  }

  false
}

// A move also names this many stitches in the top row, which can be more than any pattern allows.
type Extra = Int where 0 <= it <= 7
type WideSteps = List<(Step, Extra)> where it.size <= 12

// Moves

test "a snag prints the run, then the comparison, and offers an undo" {
  var session = raindrop()
  expect session.respond("snag c1") == """
        The run
        a b c d e
     1  . . @ . .   c1 is snagged
     2  . . O . .   c2 lets go
     3  . O O O .   b3 c3 d3 let go
     4  . O O O .   b4 c4 d4 let go
     5  . . O . O   c5 e5 let go, b5 hangs on
     6  . . . . O   e6 lets go, c6 hangs on

        Yours          Target         Compared
        a b c d e      a b c d e      a b c d e
     1  . . O . .   1  . . O . .   1  . . O . .
     2  . . O . .   2  . . O . .   2  . . O . .
     3  . O O O .   3  . O O O .   3  . O O O .
     4  . O O O .   4  . O O O .   4  . O O O .
     5  . . O . O   5  . . O . .   5  . . O . +
     6  . . . . O   6  . . . . .   6  . . . . +

    Holes: 9 right (O), 0 missing (-), 2 extra (+).

    Pins left: 1 of 1. Snags left: 0 of 1. Undo is free.
    """
  expect session.respond("undo") == raindrop().board()
}

test "a match wins, and pulling out the pin lets the run go on" {
  var session = raindrop()
  expect session.respond("pin e5").contains(" 5  .   .   .   .   P")
  expect session.respond("snag c1").contains("That's the raindrop, stitch for stitch!")
  reply = session.respond("unpin e5")
  expect reply.contains("e6 lets go") and not reply.contains("stitch for stitch")
  expect session.respond("reset") == raindrop().board()
}

test "a win shows the finished sweater" {
  var session = raindrop()
  expect type_the_solution(edit session).contains(
    [
      `    _____     _____`,
      `   /     \___/     \`,
      `  /  |     O     |  \`,
      ` /   |     O     |   \`,
      `/   /|   O O O   |\   \`,
      `|  | |   O O O   | |  |`,
      `|##| |     O     | |##|`,
      `     |           |`,
      `     |###########|`,
    ].join("\n")
  )
}

test "every pattern is won by typing its solution" {
  var session = session_on(each(Pattern.all), each(0..3))
  expect type_the_solution(edit session).contains("That's")
}

test "a refused move is explained" {
  var session = raindrop()
  expect session.respond("undo") == "There's nothing to undo."
  expect session.respond("reset") == "There are no pins or snags to take back."
  expect session.respond("unpin a1") == "a1 has no pin in it."
  expect session.respond("pin a1 a2") == "You have 1 pin left, which is all that's allowed."
  expect session.respond("snag a1 b1") == "You have 1 snag left, which is all that's allowed."
  _ = session.respond("pin a1")
  expect session.respond("pin a2") == "You have 0 pins left. Unpin or undo to get one back."
  expect session.respond("snag a1") == "a1 has a pin in it."
  _ = session.respond("snag c1")
  expect session.respond("snag e1") == "You have 0 snags left. Undo to get one back."
  expect session.respond("pin c2") == "c2 is already a hole. Undo to knit it back up."
}

test "a reply that says to unpin or undo is right about what that gives back" (
  pattern: Pattern,
  steps: WideSteps,
) {
  var session = session_on(pattern, 1)
  for (step, extra) in steps {
    chart = session.game.puzzle.chart
    names = chart.names(List.filled_by(min(extra, chart.width), at => Stitch(at)))
    line = session.line_for(step)
    reply = session.respond(if step.verb is :undo | :reset { line } else { "{line} {names}" })

    marks = session.game.marks
    if reply.contains("Unpin") { expect not marks.pins.is_empty() }
    if reply.contains("Undo is free") { expect undoing_leads_to(session, _ => true) }
    if reply.contains("get one back") and step.verb == :pin {
      expect undoing_leads_to(session, game => game.marks.pins.size < marks.pins.size)
    }

    if reply.contains("get one back") and step.verb == :snag {
      expect undoing_leads_to(session, game => game.marks.snags.size < marks.snags.size)
    }

    if reply.contains("knit it back up") {
      all_names = List.filled_by(chart.holders.size, at => chart.name(at))
      hole = all_names.find(reply.cut(' ').0) else panic("no stitch is named")
      expect undoing_leads_to(session, game => not game.open()[hole])
    }
  }
}

// Hints

test "each hint ends with a command to type" {
  var session = raindrop(), typed = List<Text>()
  _ = session.respond("pin a1")
  _ = session.respond("snag c1")
  while session.respond("hint").cut_text("Try: ") is (_, some(command)) {
    _ = session.respond(command)
    typed.push(command)
  }

  expect typed == ["undo", "unpin a1", "pin e5", "snag c1"]
  expect session.respond("hint") == "The lace is finished."
}

test "a hint to undo names the stitch that's wrong" {
  (line, name) = each(("snag d2", "d2"), ("snag c1", "e5"))
  var session = raindrop()
  _ = session.respond(line)
  expect session.respond("hint") == "Something has gone wrong at {name}. Try: undo"
}

test "typing what the hints say wins a pattern from any position" (
  pattern: Pattern,
  seed: Int,
  steps: Steps,
) {
  var session = session_on(pattern, seed)
  for step in steps { _ = session.respond(session.line_for(step)) }

  // Each step may have to be taken back, and then each mark made.
  for _ in 0..steps.size + pattern.pins + pattern.snags {
    (advice, some(command)) = session.respond("hint").cut_text("Try: ") else break
    if command.cut(' ') is (_, some(name)) and not command.starts_with("unpin") {
      expect advice.contains(" {name} ")
    }

    before = copy session
    _ = session.respond(command)
    expect session != before
  }

  expect session.respond("hint") == "The lace is finished."
  expect session.respond("show").contains("That's the {pattern.name}")
    and session.book.made == [Int(pattern)]
}

// Going through the book

test "next goes through the book, and then starts it again on new charts" {
  var session = raindrop()
  for pattern in Pattern.all {
    reply = type_the_solution(edit session)
    expect reply.contains("That's the {pattern.name}")
    expect reply.contains("every pattern") == (pattern == :snowflake)
    _ = session.respond("next")
  }

  expect session.board() == session_on(:raindrop, 2).board()
}

test "the title names the pattern and the seed that knit this chart again" {
  var session = session_on(:owl, -7)
  expect session.board().lines()[0] == "Pattern 8 of 9: owl (seed -7)"
  expect session.respond("reknit").lines()[0] == "Pattern 8 of 9: owl (seed -6)"
  expect session.respond("next").lines()[0] == "Pattern 9 of 9: snowflake (seed -6)"
}

test "reknit moves on to the next seed" {
  var session = raindrop(), last = session_on(:raindrop, Int.max_value())
  expect session.respond("reknit") == session_on(:raindrop, 2).board()
  expect last.respond("reknit") == session_on(:raindrop, Int.min_value()).board()
}

test "a new chart isn't the old one, even where the next seed knits that again" {
  chart = Pattern.raindrop.puzzle(445).chart
  expect Pattern.raindrop.puzzle(446).chart == chart

  (pattern, line) = each((Pattern.raindrop, "reknit"), (Pattern.snowflake, "next"))
  var session = session_on(pattern, 445)
  reply = session.respond(line)
  expect session.game.puzzle.chart != chart
  expect reply == session_on(:raindrop, 447).board()
}

test "reknit gives a drawing another chart, and leaves an own chart as it is" {
  var session = raindrop()
  _ = session.respond("load ring")
  drawn = copy session.game.puzzle
  expect session.title_after("reknit") == "Pattern 10 of 10: ring (seed 2)"
  expect session.game.puzzle.chart != drawn.chart and session.game.puzzle.target == drawn.target

  _ = session.respond("load kite")
  _ = session.respond("pin a1")
  before = copy session
  expect session.respond("reknit") == "The kite has its own chart." and session == before
}

// The list of patterns, and its marks

test "the list marks the patterns that have been made" {
  var session = raindrop()
  _ = type_the_solution(edit session)
  expect session.respond("play owl") == session_on(:owl, 1).board()
  expect session.respond("undo") == "There's nothing to undo."
  expect session.respond("patterns").lines()[..3]
    == ["   Pattern    Pins  Snags", "1  raindrop      1      1  made", "2  wishbone      2      1"]
}

test "a miss isn't marked as made, and a win is marked once" {
  var session = raindrop()
  _ = session.respond("snag c1")
  expect not session.respond("patterns").contains("made")

  _ = session.respond("undo")
  _ = type_the_solution(edit session)
  expect not session.respond("undo").contains("That's")
  expect session.respond("snag c1").contains("That's")
  expect session.respond("patterns").count("made") == 1
}

test "every pattern is made only once the loaded ones are too" {
  var session = raindrop()
  _ = session.respond("load kite")
  for number in 1..=10 {
    _ = session.respond("play {number}")
    expect type_the_solution(edit session).contains("every pattern") == (number == 10)
  }

  _ = session.respond("load kite")
  _ = session.respond("play 1")
  expect not type_the_solution(edit session).contains("every pattern")
}

test "the list has the counts of the chart that play would start" (seed: Int) {
  var session = session_on(:raindrop, seed)
  for line in ["load ring", "play 1", "reknit"] { _ = session.respond(line) }
  listed = session.respond("patterns").lines()[10].words().list()[2..].join(" ")
  _ = session.respond("play ring")
  expect listed == "{session.game.pins_left()} {session.game.snags_left()}"
}

test "the list keeps its columns for long names and large counts" {
  Fs.files["abcdefghij.lace"] = copy "OOOOOOOOOOO\n...........\n".repeat(10).bytes
  var session = raindrop()
  _ = session.respond("load abcdefghij")
  expect session.respond("patterns").lines()[9..11]
    == ["9  snowflake     6      5", "10 abcdefghij  110    110"]
}

test "the welcome, the help and the list of patterns fit in 80 columns" {
  var session = raindrop()
  for text in [copy welcome, session.respond("help"), session.respond("patterns")] {
    expect text.lines().all(line => line.size <= 80)
  }
}

// Loading

test "a loaded lace joins the book, and counts like any other" {
  var session = raindrop()
  expect session.title_after("load Kite") == "Pattern 10 of 10: kite (own chart)"
  expect session.title_after("load ring") == "Pattern 11 of 11: ring (seed 1)"
  expect session.title_after("play 9") == "Pattern 9 of 11: snowflake (seed 1)"
  expect session.title_after("next") == "Pattern 10 of 11: kite (own chart)"
  expect session.title_after("play 11") == "Pattern 11 of 11: ring (seed 1)"
  expect session.title_after("next") == "Pattern 1 of 11: raindrop (seed 2)"
  expect session.title_after("play KITE") == "Pattern 10 of 11: kite (own chart)"
  expect session.title_after("next") == "Pattern 11 of 11: ring (seed 2)"
}

test "loading a name again reads it afresh, keeps its number and clears its mark" {
  var session = raindrop()
  for line in ["show", "load kite", "load ring"] {
    _ = session.respond(line)
    _ = type_the_solution(edit session)
  }

  Fs.files["kite.lace"] = file_of(ring_lines).into_bytes()
  expect session.title_after("play kite") == "Pattern 10 of 11: kite (own chart)"
  expect session.title_after("load kite") == "Pattern 10 of 11: kite (seed 1)"
  expect session.book.made == [0, 10]
}

test "a lace's number of pins holds after play, next and reknit, until it's loaded again" {
  Fs.files["ring.lace"] = file_of(ring_lines + ["pins 12"]).into_bytes()
  var session = raindrop()
  for line in ["load ring", "reknit", "play ring"] {
    expect session.respond(line).contains("Pins left: 12 of 12.")
  }

  expect session.respond("play 9").contains("Pins left: 6 of 6.")
  expect session.respond("patterns").contains("10 ring         12 ")
  expect session.respond("next").contains("Pins left: 12 of 12.")

  Fs.files["ring.lace"] = file_of(kite_lines).into_bytes()
  expect session.respond("load ring").contains("Pins left: 2 of 2.")
}

test "a lace that gives too few pins gets enough to be made" {
  Fs.files["kite.lace"] = file_of(kite_lines + ["pins {each(0, 1)}"]).into_bytes()
  var session = raindrop()
  expect session.respond("load kite").contains("Pins left: 2 of 2.")
  expect session.respond("patterns").contains("10 kite          2      1")
  expect type_the_solution(edit session).contains("That's the kite")
}

test "a refused load costs nothing, even if that name is in the book" {
  var session = raindrop()
  _ = session.respond("load kite")
  _ = type_the_solution(edit session)
  before = copy session

  Fs.files["kite.lace"] = copy "not a lace\n".bytes
  expect session.respond("load kite") == "kite.lace, line 1: a stitch has to be O, o or a dot."
  Fs.files["kite.lace"] = file_of(ring_lines).pad_end(10_001).into_bytes()
  expect session.respond("load kite") == "kite.lace: the file has more than 10,000 bytes."
  Fs.denied = ["kite.lace"]
  expect session.respond("load kite") == "Can't read kite.lace."
  expect session.respond("load Nope") == "Can't read nope.lace."
  expect session == before
}

// Saving. What a save leaves on the disk is tested in folder.tests.

test "a save changes nothing, and loads back without the pins and snags" {
  var session = raindrop()
  _ = type_the_solution(edit session)
  before = copy session
  expect session.respond("save Drop") == "Saved drop.lace." and session == before
  expect session.title_after("load drop") == "Pattern 10 of 10: drop (own chart)"
  expect session.game == raindrop().game
}

test "a refused save costs nothing" {
  var session = raindrop()
  _ = session.respond("pin e5")
  before = copy session
  expect session.respond("save kite") == "kite.lace already exists."
  Fs.free_bytes = 0
  expect session.respond("save drop") == "Can't write drop.lace."
  expect session == before
}
