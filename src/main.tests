// These tests run the real main on a simulated machine.
import server/scenarios {
  CommandResult, becomes_true, main_host, read_file, run_command, start_command, write_file,
}
import sim
import ./guide { help }
import ./patterns { Pattern }
import ./samples { bell_lines, file_of, kite_lines, ladder }

fn with_tool(scene: fn()) { scenarios.run(main, autostart: false, scene) }

// The board that the game opens with, and then the reply to each line.
fn replies(arguments: Str, typed: [Text]) -> List<Text> {
  played = run_command(arguments, input: file_of(typed))
  expect played.exit_code == 0 and played.stderr == ""
  played.stdout.trim_prefix(welcome).trim().split_text("\n\n\n").map(reply => "{reply}")
}

// A reply's first line and its last.
fn outline_of(reply: Str) -> Text {
  lines = reply.lines()
  if lines.size == 1 { "{reply}" } else { "{lines[0].trim()} … {lines[lines.size - 1]}" }
}

fn outline(arguments: Str, typed: [Text]) -> List<Text> {
  replies(arguments, typed).map(reply => outline_of(reply))
}

// A line to type, and the outline of its reply.
type Turn = (Text, Text)

// Plays the turns and checks them. Returns the opening board and the replies in full.
fn play_turns(arguments: Str, turns: [Turn]) -> List<Text> {
  shown = replies(arguments, turns.map(turn => turn.0))
  expect shown[1..].map(reply => outline_of(reply)) == turns.map(turn => turn.1)
  shown
}

// The lines of threads in a board whose chart has this many columns.
fn threads_in(board: Str, width: Int) -> List<Text> {
  lines = board.split_text("\n\n").list()[1].lines()[2..]
  List.filled_by(
    lines.size / 2,
    row => "{lines[2 * row + 1].first_bytes(4 * width + 1)[4..].trim_end()}",
  )
}

// The replies to just the hints among these lines.
fn hints(arguments: Str, typed: [Text]) -> List<Text> {
  outline(arguments, typed).filter(reply => reply.contains("Try: "))
}

fn write_kite(last_line: Str) { write_file("kite.lace", file_of(kite_lines) + last_line) }

// How `outline` gives the kite's board before its snag.
fn kite_board(pins_left: Str) -> Text {
  "Pattern 10 of 10: kite (own chart) … Pins left: {pins_left}. Snags left: 1 of 1."
}

// The same for the raindrop.
fn raindrop_board(pins_left: Str) -> Text {
  "Pattern 1 of 9: raindrop (seed 1) … Pins left: {pins_left}. Snags left: 1 of 1."
}

const winning_run = "The run … Type next, reknit or patterns."

const pattern_list =
  "Pattern    Pins  Snags … Choose one by its name or its number, as in: play heart"

// The files of two laces that are made by a snag at a1. The shorter run needs a pin at a4.
const short_run = file_of(ladder("O.... O.... O.... ..... ....."))
const long_run = file_of(ladder("O.... O.... O.... O.... O...."))

// This one is made by a snag at b2.
const low_run_lines = ladder("..... .O... .O... .O... .O...")

// A disk may lack hard links, or a rename that refuses a taken name, or both.
fn use_each_disk() {
  (has_links, has_new_renames) = (each(true, false), each(true, false))
  main_host().edit_disk(disk => {
    disk.supports_links = has_links
    disk.supports_new_renames = has_new_renames
  })
}

// Returns false if the name is taken.
fn create_theirs(path: Path) -> Bool {
  file = io.create_new(path, none) catch io.Error { reason: :exists, .. } { return false }
  file.add("theirs")
  true
}

// Starting and ending

test "a game is played to the end of the input, or until quit" with scenarios {
  with_tool(() => {
    won = run_command("--seed 1", input: "pin e5\r\nsnag c1")
    expect won.exit_code == 0 and won.stderr == "" and won.stdout.contains("stitch for stitch")

    left = run_command("--seed 1", input: "quit\nsnag c1\n")
    expect left.exit_code == 0 and left.stdout.ends_with("Goodbye!\n\n")
  })
}

test "each line is answered in whole lines before the next is read" with scenarios {
  with_tool(() => {
    game = start_command("heart")
    expect becomes_true(1s, () => game.stdout().ends_with("Snags left: 2 of 2.\n\n"))
    game.type_bytes([0xff, '\n'])
    expect becomes_true(1s, () => game.stdout().ends_with("Type help for the commands.\n\n"))
    game.close_input()
    expect game.wait_for_exit(1s) == 0
  })
}

test "a wrong argument exits with 2" with scenarios {
  with_tool(() => {
    expect run_command("paisley").exit_code == 2
    expect run_command("--seed many").exit_code == 2
  })
}

test "the command line takes whatever play or load does" with scenarios {
  with_tool(() => {
    write_file("kite.lace", file_of(kite_lines))
    for pattern in ["heart", "Heart", "5"] {
      expect run_command("{pattern} --seed 1").stdout.contains("Pattern 5 of 9: heart (seed 1)")
    }

    expect run_command("KITE").stdout.contains("Pattern 10 of 10: kite (own chart)")
  })
}

// Playing

test "a refused move is explained, and the game goes on" with scenarios {
  with_tool(() => {
    turns: List<Turn> = [
      ("undo", "There's nothing to undo."),
      ("reset", "There are no pins or snags to take back."),
      ("unpin a1", "a1 has no pin in it."),
      ("pin a1 a2", "You have 1 pin left, which is all that's allowed."),
      ("snag a1 b1", "You have 1 snag left, which is all that's allowed."),
      ("pin a1", raindrop_board("0 of 1")),
      ("snag a1", "a1 has a pin in it."),
      ("snag c1", "The run … Pins left: 0 of 1. Snags left: 0 of 1. Undo is free."),
      ("snag e1", "You have 0 snags left. Undo to get one back."),
      ("pin c2", "c2 is already a hole. Undo to knit it back up."),
      ("hint", "Something has gone wrong at a1. Try: undo"),
      (
        "unpin a1",
        "Pattern 1 of 9: raindrop (seed 1) … Pins left: 1 of 1. Snags left: 0 of 1. Undo is free.",
      ),
      ("hint", "Something has gone wrong at e5. Try: undo"),
      ("reset", raindrop_board("1 of 1")),
      (
        "undo",
        "Pattern 1 of 9: raindrop (seed 1) … Pins left: 1 of 1. Snags left: 0 of 1. Undo is free.",
      ),
    ]

    _ = play_turns("--seed 1", turns)
  })
}

test "a mistyped line is explained, and a command may be short" with scenarios {
  with_tool(() => {
    turns: List<Turn> = [
      ("purl a1", `I don't know "purl". Type help for the commands.`),
      ("undo 3", "Type undo by itself."),
      ("s", "Say which stitches, as in: snag c2"),
      ("pin e5 f1", `There's no stitch "f1". They run from a1 to e6.`),
      ("play 10", "Give a pattern's name or number. Type patterns for the list."),
      ("?", outline_of(help)),
      ("P E5,e05", raindrop_board("0 of 1")),
      ("s c1", winning_run),
      ("u", raindrop_board("0 of 1")),
      ("", raindrop_board("0 of 1")),
      ("q", "Cast off. Goodbye!"),
    ]

    shown = play_turns("--seed 1", turns)
    expect shown[6] == help
    expect replies("--seed 1", turns.map(turn => turn.0) + ["snag c1"]) == shown
  })
}

test "a lace with its own chart is played from the command line" with scenarios {
  with_tool(() => {
    write_file("kite.lace", file_of(kite_lines))
    expect outline("kite", ["snag d1", "undo", "pin g4 e5", "snag d1", "reknit", "quit"]) == [
      "Pattern 10 of 10: kite (own chart) … Pins left: 2 of 2. Snags left: 1 of 1.",
      "The run … Pins left: 2 of 2. Snags left: 0 of 1. Undo is free.",
      "Pattern 10 of 10: kite (own chart) … Pins left: 2 of 2. Snags left: 1 of 1.",
      "Pattern 10 of 10: kite (own chart) … Pins left: 0 of 2. Snags left: 1 of 1.",
      "The run … Type next, reknit or patterns.",
      "The kite has its own chart.",
      "Cast off. Goodbye!",
    ]
  })
}

test "a lace is made with pins left over, or with a spare one in it" with scenarios {
  with_tool(() => {
    write_kite("pins 4\n")
    expect outline("kite", ["pin g4 e5", "snag d1"])
      == [kite_board("4 of 4"), kite_board("2 of 4"), winning_run]
    expect run_command("kite", input: "pin g4 e5\nsnag d1\npatterns\n").stdout
      .contains("10 kite          4      1  made\n")

    write_kite("Pins 3")
    expect outline("kite", ["pin a1 g4 e5", "pin b1", "snag d1", "undo"]) == [
      kite_board("3 of 3"),
      kite_board("0 of 3"),
      "You have 0 pins left. Unpin or undo to get one back.",
      winning_run,
      kite_board("0 of 3"),
    ]
  })
}

test "pulling out pins lets their runs go on, and the lace stays marked as made" with scenarios {
  with_tool(() => {
    write_kite("pins 0\n")
    turns: List<Turn> = [
      ("pin g4 e5", kite_board("0 of 2")),
      ("snag d1", winning_run),
      ("unpin g4 e5", "The run … Pins left: 2 of 2. Snags left: 0 of 1. Undo is free."),
      ("hint", "Something has gone wrong at g4. Try: undo"),
      ("save copy", "Saved copy.lace."),
      ("patterns", pattern_list),
      ("load copy", "Pattern 11 of 11: copy (own chart) … Pins left: 2 of 2. Snags left: 1 of 1."),
    ]

    shown = play_turns("kite --seed 3", turns)
    expect shown[3].lines()[2..5] == [
      " 4  . . O O O . O   g4 lets go",
      " 5  . . . O O . O   e5 g5 let go",
      " 6  . . . O O . O   e6 g6 let go",
    ]
    expect shown[3].contains("Holes: 14 right (O), 0 missing (-), 5 extra (+).")
    expect shown[6].contains("10 kite          2      1  made\n")
    expect read_file("copy.lace") == read_file("kite.lace")
  })
}

test "a long line in a run goes on in the next" with scenarios {
  with_tool(() => {
    whole_row = "........... "
    write_file("band.lace", file_of(ladder("{whole_row.repeat(9)}OOOOOOOOOOO {whole_row}")))
    turns: List<Turn> = [
      (
        "pin a11 b11 c11 d11 e11 f11 g11 h11 i11 j11 k11",
        "Pattern 10 of 10: band (own chart) … Pins left: 0 of 11. Snags left: 11 of 11.",
      ),
      ("snag a10 b10 c10 d10 e10 f10 g10 h10 i10 j10 k10", winning_run),
    ]

    expect play_turns("band", turns)[2].lines()[2..6] == [
      "10  @ @ @ @ @ @ @ @ @ @ @   a10 b10 c10 d10 e10 f10 g10 h10 i10 j10 k10 are",
      "                            snagged",
      "11  P P P P P P P P P P P   a11 b11 c11 d11 e11 f11 g11 h11 i11 j11 k11 are",
      "                            pinned",
    ]
  })
}

test "the whole book is made, and then starts again on a new chart" with scenarios {
  with_tool(() => {
    solutions: List<(Text, Text)> = [
      ("pin d6", "snag c1"),
      ("pin e2 e7", "snag d1"),
      ("pin e3 g3 i8", "snag f1"),
      ("pin c7 d7 f7 g7", "snag e1"),
      ("pin h2 d3 g8", "snag d1 h1"),
      ("pin e4 g4 d6 f6 h6", "snag f1 f5"),
      ("pin a4 k4 b5 h9 i9", "snag c1 i1 h2"),
      ("pin b5 d5 j6 g8 c9", "snag b1 j1 c5 i5"),
      ("pin h2 i4 c5 i5 b8 g8", "snag e1 g1 c3 i3 d6"),
    ]

    var typed = List<Text>()
    for (pins, snags) in solutions { typed.append([pins, snags, "next"]) }
    shown = replies("--seed 445", typed + ["patterns"])
    for place, pattern in Pattern.all {
      ending = if pattern == :snowflake { "You've made every pattern! " } else { "" }
      expect shown[3 * place].contains("Pattern {place + 1} of 9: {pattern.name} (seed 445)\n")
      expect shown[3 * place + 2].ends_with(
        "That's the {pattern.name}, stitch for stitch!\n{ending}Type next, reknit or patterns."
      )
    }

    expect shown[27].starts_with("Pattern 1 of 9: raindrop (seed 447)\n")
    expect shown[28].count("  made\n") == 9
  })
}

// Hints

test "hints pass over one spare pin, but not over two" with scenarios {
  with_tool(() => {
    write_kite("pins 3\n")
    turns: List<Turn> = [
      ("pin d2", kite_board("2 of 3")),
      ("hint", "The target has a hole at d2. Try: unpin d2"),
      ("undo", kite_board("3 of 3")),
      ("pin a1", kite_board("2 of 3")),
      ("hint", "Every stitch that holds g4 will be a hole. Try: pin g4"),
      ("pin b1", kite_board("1 of 3")),
      ("hint", "One of your pins is needed somewhere else. Try: unpin a1"),
      ("unpin a1", kite_board("2 of 3")),
      ("pin g4 e5", kite_board("0 of 3")),
      ("hint", "No run will open d1 for you. Try: snag d1"),
      ("snag d1", winning_run),
      ("hint", "The lace is finished."),
    ]

    _ = play_turns("kite", turns)
  })
}

test "a hint to unpin one of the target's holes gives that as its reason" with scenarios {
  with_tool(() => {
    write_file("ladder.lace", "{long_run}pins 4\n")
    typed: List<Text> = ["pin a3", "hint", "pin a2", "hint", "unpin a3", "hint", "unpin a2", "hint"]
    expect hints("ladder", typed) == [
      "The target has a hole at a3. Try: unpin a3",
      "The target has a hole at a3. Try: unpin a3",
      "The target has a hole at a2. Try: unpin a2",
      "No run will open a1 for you. Try: snag a1",
    ]
  })
}

test "a hint names a pin in a hole before a harmless one, and after a wrong snag" with scenarios {
  with_tool(() => {
    write_file("ladder.lace", "{short_run}pins 2\n")
    expect hints("ladder", ["pin e5", "pin a2", "hint", "unpin a2", "hint", "pin a4", "hint"]) == [
      "The target has a hole at a2. Try: unpin a2",
      "Every stitch that holds a4 will be a hole. Try: pin a4",
      "No run will open a1 for you. Try: snag a1",
    ]
    expect hints("ladder", ["pin e5", "pin a2", "snag a1", "hint", "undo", "snag c4", "hint"])
      == ["Something has gone wrong at a2. Try: undo", "Something has gone wrong at c4. Try: undo"]
    expect hints("wishbone --seed 1", ["pin a1", "hint", "pin f6", "hint", "unpin f6", "hint"]) == [
      "One of your pins is needed somewhere else. Try: unpin a1",
      "The target has a hole at f6. Try: unpin f6",
      "One of your pins is needed somewhere else. Try: unpin a1",
    ]
  })
}

// A drawing's charts

test "a drawing takes a second snag so that it takes a pin, on each of its charts" with scenarios {
  with_tool(() => {
    write_file("stairs.lace", "O....\nOO...\nOOO..\nOOOO.\nOOOO.\n")
    turns: List<Turn> = [
      ("hint", "Every stitch that holds e5 will be a hole. Try: pin e5"),
      ("pin e5", "Pattern 10 of 10: stairs (seed 2) … Pins left: 0 of 1. Snags left: 2 of 2."),
      ("snag a1 d5", winning_run),
      ("reknit", "Pattern 10 of 10: stairs (seed 3) … Pins left: 1 of 1. Snags left: 2 of 2."),
      ("reknit", "Pattern 10 of 10: stairs (seed 4) … Pins left: 1 of 1. Snags left: 2 of 2."),
    ]

    shown = play_turns("stairs --seed 2", turns)
    expect [0, 4, 5].map(turn => threads_in(shown[turn], 5)) == [
      [`| \   \ |   |   |`, `|   | \   \ |   |`, `|   |   | \   \ |`, `| \ |   |     X`],
      [`| \   \ |   |   |`, `|   | \   \ |   |`, `|   |   | \   \ |`, `|   |   |     X`],
      [`| \   \ |   | / |`, `|   | \   \ | \ |`, `|   |   | \   \ |`, `|   | / |     X`],
    ]
  })
}

test "the largest drawing gets the chart that its seed has always given" with scenarios {
  with_tool(() => {
    rows = """
      ......OO... OOO..OOO..O .O.OO.OO..O ...O....OOO OOO.O.OO.OO
      O.O.O..O.O. OOO.O...OO. .O...O.OO.. O..OOOOO..O O..OO..OOO.
      OO.O....OOO .OO...OO.OO OOO...OOOO. .O.....O.OO ..O...O.O.O
      ...O...O... ....O..O... O...O....OO O.O..OOOOOO OOOOO..O.OO
      """
    write_file("moss.lace", rows.replace(" ", "\n"))
    turns: List<Turn> = [
      ("reknit", "Pattern 10 of 10: moss (seed 0) … Pins left: 23 of 23. Snags left: 27 of 27."),
      ("patterns", pattern_list),
      ("save fern", "Saved fern.lace."),
      (
        "load fern",
        "Pattern 11 of 11: fern (own chart) … Pins left: 23 of 23. Snags left: 27 of 27.",
      ),
    ]

    shown = play_turns("moss --seed -1", turns)
    expect shown[0].ends_with("Pins left: 21 of 21. Snags left: 27 of 27.")
    expect threads_in(shown[0], 11) == [
      `|   |   |   |   | /   / |   |   |   |   |`,
      `|   |     X       X   X   X     |   |   |`,
      `| \ |   |   |   | / | \   X   X     |   |`,
      `|   |     X   X     |   |     X     |   |`,
      `|   |   |   |   |   | \ |   | \ |   |   |`,
      `|   |   | \ |   |   | / |     X     |   |`,
      `|   | \   X   X   \   \ | /   / |   |   |`,
      `  X     |   | /   / |   |   |     X   / |`,
      `|   | \ |   |   |   |   |   |   |     X`,
      `| \   \ |   |   | / |   | \ |   | \ | \ |`,
      `|   |     X   \ |   |   | /   / |   |   |`,
      `|   | / |   |   |   |   |   | \ |   |   |`,
      `|   |   |   |   |   |   | \ |   |   |   |`,
      `| \   X     |   |   |     X   X     |   |`,
      `|   |   | \   \ |   |     X   \ |   | \ |`,
      `| /   X   X   \   \ |   |   | \ |   |   |`,
      `|   | / |   | / |   |   |   |   | / |   |`,
      `|   |   |   |   | \   \ |   | /   / |   |`,
      `|     X   X       X     |   | / | \ |   |`,
    ]
    expect shown[2].contains("10 moss         23     27\n")
    expect threads_in(shown[4], 11) == threads_in(shown[1], 11)
  })
}

// Loading

test "loaded laces follow the nine, and one may take no pins" with scenarios {
  with_tool(() => {
    write_file("kite.lace", file_of(kite_lines))
    write_file("ladder.lace", "{file_of(low_run_lines, "  \r\n").replace("O", "o")}\r\n")
    expect outline("9 --seed 4", ["load kite", "load ladder", "play snowflake", "next", "next"])
      == [
        "Pattern 9 of 9: snowflake (seed 4) … Pins left: 6 of 6. Snags left: 5 of 5.",
        "Pattern 10 of 10: kite (own chart) … Pins left: 2 of 2. Snags left: 1 of 1.",
        "Pattern 11 of 11: ladder (own chart) … Pins left: 0 of 0. Snags left: 1 of 1.",
        "Pattern 9 of 11: snowflake (seed 4) … Pins left: 6 of 6. Snags left: 5 of 5.",
        "Pattern 10 of 11: kite (own chart) … Pins left: 2 of 2. Snags left: 1 of 1.",
        "Pattern 11 of 11: ladder (own chart) … Pins left: 0 of 0. Snags left: 1 of 1.",
      ]

    listed = "9  snowflake     6      5\n10 kite          2      1\n11 ladder        0      1"
    typed = "load ladder\nsnag b2\npatterns\nload ladder\npatterns\n"
    shown = run_command("kite", input: typed).stdout
    expect shown.contains("{listed}  made\n\n") and shown.contains("{listed}\n\n")
  })
}

test "each lace keeps its own number of pins, and so does a saved copy" with scenarios {
  with_tool(() => {
    write_kite("pins 99\n")
    write_file("ladder.lace", file_of(low_run_lines + ["pins 0"]))
    expect outline("kite", ["pin a1", "save copy", "load copy", "load ladder", "play 10", "next"])
      == [
        kite_board("99 of 99"),
        kite_board("98 of 99"),
        "Saved copy.lace.",
        "Pattern 11 of 11: copy (own chart) … Pins left: 99 of 99. Snags left: 1 of 1.",
        "Pattern 12 of 12: ladder (own chart) … Pins left: 0 of 0. Snags left: 1 of 1.",
        "Pattern 10 of 12: kite (own chart) … Pins left: 99 of 99. Snags left: 1 of 1.",
        "Pattern 11 of 12: copy (own chart) … Pins left: 99 of 99. Snags left: 1 of 1.",
      ]
    expect read_file("copy.lace") == read_file("kite.lace")
    expect run_command("kite", input: "load copy\nload ladder\npatterns\n").stdout
      .contains("10 kite         99      1\n11 copy         99      1\n12 ladder        0      1\n")
  })
}

test "a drawing keeps its number of pins on a new chart, and when it's saved" with scenarios {
  with_tool(() => {
    bell = file_of(bell_lines + [". . . . ."], "\r\n")
    write_file("bell.lace", "{bell}pins 12 \r\n\r\n")
    expect outline("bell --seed 7", ["reknit", "save chime", "load chime"]) == [
      "Pattern 10 of 10: bell (seed 7) … Pins left: 12 of 12. Snags left: 3 of 3.",
      "Pattern 10 of 10: bell (seed 8) … Pins left: 12 of 12. Snags left: 3 of 3.",
      "Saved chime.lace.",
      "Pattern 11 of 11: chime (own chart) … Pins left: 12 of 12. Snags left: 3 of 3.",
    ]
    expect run_command("bell --seed 8", input: "load chime\npatterns\n").stdout
      .contains("10 bell         12      3\n11 chime        12      3\n")

    write_file("bell.lace", bell)
    _ = run_command("bell --seed 7", input: "reknit\nsave plain\n")
    expect read_file("plain.lace") is some(plain) and read_file("chime.lace") == "{plain}pins 12\n"
  })
}

test "a file may start with a byte order mark, which isn't saved" with scenarios {
  with_tool(() => {
    write_file("bell.lace", "\u{feff}{file_of(bell_lines, "\r\n")}")
    write_file("ladder.lace", "\u{feff}{short_run}pins 2\n")
    expect outline("bell --seed 7", ["load ladder", "save copy", "load copy"]) == [
      "Pattern 10 of 10: bell (seed 7) … Pins left: 4 of 4. Snags left: 3 of 3.",
      "Pattern 11 of 11: ladder (own chart) … Pins left: 2 of 2. Snags left: 1 of 1.",
      "Saved copy.lace.",
      "Pattern 12 of 12: copy (own chart) … Pins left: 2 of 2. Snags left: 1 of 1.",
    ]
    expect read_file("copy.lace") == "{short_run}pins 2\n"
  })
}

// Refused files

test "a refusal on the command line goes to standard error, with no output" with scenarios {
  with_tool(() => {
    write_file("rag.lace", "..O..\n. O O O .\n..O.\n..O..\n..x..\n")
    write_file("blank.lace", ".....\n".repeat(5))
    var loose = copy kite_lines
    loose[3] = `| /   / |       | \   \ |`
    write_file("loose.lace", file_of(loose))
    cases: List<(Text, Text)> = [
      ("rag", "rag.lace, line 3: this row isn't as wide as the first."),
      ("loose", "loose.lace, line 4: a stitch below this line has no thread."),
      ("blank", "blank.lace: a lace needs at least one hole."),
      ("nope", "Can't read nope.lace."),
      ("10", "Give a name of 1 to 10 letters that isn't one of the book's nine."),
      ("./rag", "Give a name of 1 to 10 letters that isn't one of the book's nine."),
    ]

    for (pattern, message) in cases {
      expect run_command(pattern) == CommandResult { exit_code: 2, stderr: "lace: {message}\n" }
    }
  })
}

test "refused loads and saves leave a move to undo, and the file as it was" with scenarios {
  with_tool(() => {
    write_file("kite.lace", "not a lace\n")
    names: List<Text> = ["load heart", "load", "save ../kite", "save elevenchars", "save two words"]
    replies = outline("Heart --seed 1", names + ["pin a1", "load nope", "save kite", "undo"])
    expect replies[1..6].all(
      reply => reply == "Give a name of 1 to 10 letters that isn't one of the book's nine."
    )
    expect replies[6..] == [
      "Pattern 5 of 9: heart (seed 1) … Pins left: 2 of 3. Snags left: 2 of 2.",
      "Can't read nope.lace.",
      "kite.lace already exists.",
      "Pattern 5 of 9: heart (seed 1) … Pins left: 3 of 3. Snags left: 2 of 2.",
    ]
    expect read_file("kite.lace") == "not a lace\n"
  })
}

test "each bad file is refused for its own reason, and the game goes on" with scenarios {
  with_tool(() => {
    column = ladder(".O... ".repeat(5))
    files: List<(Text, List<Text>)> = [
      ("tight", [". O . . ."] + column[1..]),
      ("narrow", List.filled(5, Text(".O.."))),
      ("wide", List.filled(5, Text(".O.........."))),
      ("tall", ladder(".O... ".repeat(21))),
      ("short", List.filled(4, Text(".O...")) + ["pins 4"]),
      ("ragged", column[..4] + [".   O   .   ."] + column[5..]),
      ("loose", column[..1] + ["|   |       |   |"] + column[2..]),
      ("gap", column + ["", "pins 4"]),
      ("plain", ladder("..... ".repeat(5))),
    ]

    for (name, lines) in files { write_file("{name}.lace", file_of(lines)) }
    turns: List<Turn> = [
      ("pin e5", raindrop_board("0 of 1")),
      ("load tight", "tight.lace, line 1: a chart's row needs no indent and 3-space gaps."),
      ("load narrow", "narrow.lace, line 1: a row needs 5 to 11 stitches."),
      ("load wide", "wide.lace, line 1: a row needs 5 to 11 stitches."),
      ("load tall", "tall.lace, line 41: a lace has at most 20 rows."),
      ("load short", "short.lace: a lace needs at least 5 rows."),
      ("load ragged", "ragged.lace, line 5: this row isn't as wide as the first."),
      ("load loose", "loose.lace, line 2: a stitch below this line has no thread."),
      ("load gap", "gap.lace, line 10: write pins 0 to 99 straight after the last row."),
      ("load plain", "plain.lace: a lace needs at least one hole."),
      ("snag c1", winning_run),
    ]

    _ = play_turns("--seed 1", turns)
  })
}

test "a wrong line of pins is refused" with scenarios {
  with_tool(() => {
    write_kite("pins 100\n")
    write_file("bell.lace", file_of(bell_lines + ["pins 9", ". . . . ."]))
    for (name, line) in [("kite", 12), ("bell", 6)] {
      stderr = "lace: {name}.lace, line {line}: write pins 0 to 99 straight after the last row.\n"
      expect run_command(name) == CommandResult { exit_code: 2, stderr }
    }
  })
}

test "a stray last line isn't taken for threads" with scenarios {
  with_tool(() => {
    cases: List<(Text, Text)> = [
      ("{short_run}pin 4\n", "line 10: write pins 0 to 99 straight after the last row."),
      ("{short_run}  Pins 4\n", "line 10: write pins 0 to 99 straight after the last row."),
      ("{file_of(bell_lines)}pin 4\n", "line 6: write pins 0 to 99 straight after the last row."),
      ("{short_run}for a scarf\n", `line 10: a thread is out of place, or isn't | / \ or X.`),
      ("{short_run}|   |   |\n", "line 10: these threads have no row below them."),
    ]

    for (file, refusal) in cases {
      write_file("typo.lace", file)
      expect outline("--seed 1", ["load typo"])[1] == "typo.lace, {refusal}"
    }
  })
}

test "a byte order mark is wrong anywhere else, and counts toward the size" with scenarios {
  with_tool(() => {
    bell = file_of(bell_lines)
    write_file("twice.lace", "\u{feff}\u{feff}{bell}")
    write_file("late.lace", ". . O . .\n\u{feff}{bell}")
    write_file("big.lace", "\u{feff}{bell.pad_end(9998)}")
    write_file("full.lace", "\u{feff}{bell.pad_end(9997)}")
    expect outline("--seed 7", ["load twice", "load late", "load big", "load full"])[1..] == [
      "twice.lace, line 1: a stitch has to be O, o or a dot.",
      "late.lace, line 2: a stitch has to be O, o or a dot.",
      "big.lace: the file has more than 10,000 bytes.",
      "Pattern 10 of 10: full (seed 7) … Pins left: 4 of 4. Snags left: 3 of 3.",
    ]
  })
}

// Saving

test "a puzzle that one game saves is played by the next" with scenarios {
  with_tool(() => {
    expect run_command("--seed 1", input: "pin e5\nsave Drop\n").stdout
      .ends_with("Saved drop.lace.\n\n")
    next = run_command("DROP --seed 1", input: "pin e5\nsnag c1\nnext\n").stdout
    expect next.contains("That's the drop,") and next.contains("Pattern 1 of 10: raindrop (seed 2)")
  })
}

test "a file that another program creates at any point of a save is kept" with scenarios {
  with_tool(() => {
    use_each_disk()
    operation = each(1..=30)
    (reply, was_created) = sim.pause_at_file_operation(
      operation,
      1m,
      () => outline("--seed 1", ["save k"])[1],
      _ => main_host().run_function(() => create_theirs("k.lace")),
    )

    if operation == 30 { expect was_created is none }  // So no operation was left out.
    if was_created == true {
      expect reply == "k.lace already exists." and read_file("k.lace") == "theirs"
    } else {
      expect reply == "Saved k.lace." and run_command("k").exit_code == 0
    }
  })
}

test "of several games that save under one name at once, just one does" with scenarios {
  with_tool(() => {
    use_each_disk()
    games = [1, 2, 3].map(number => start_command("{number} --seed 1"))
    for game in games { game.type_bytes("save mine\nquit\n") }
    for game in games { expect game.wait_for_exit(5s) == 0 }

    expect games.count(game => game.stdout().contains("mine.lace already exists.")) == 2
    winner = games.find_where(game => game.stdout().contains("Saved")) else panic("none saved")
    _ = run_command("{winner + 1} --seed 1", input: "save again\n")
    expect read_file("mine.lace") is some(saved) and read_file("again.lace") == saved
  })
}
