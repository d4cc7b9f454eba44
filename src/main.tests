// These tests run the real main on a simulated machine.
import server/scenarios {
  CommandResult, becomes_true, main_host, read_file, run_command, start_command, write_file,
}
import sim
import ./samples { bell_lines, file_of, kite_lines, ladder }

fn with_tool(scene: fn()) { scenarios.run(main, autostart: false, scene) }

// The first line and the last of each reply, after the welcome.
fn outline(arguments: Str, typed: [Text]) -> List<Text> {
  played = run_command(arguments, input: file_of(typed))
  expect played.exit_code == 0 and played.stderr == ""
  played.stdout.trim_prefix(welcome).trim().split_text("\n\n\n").map(reply => {
    lines = reply.lines()
    if lines.size == 1 { "{reply}" } else { "{lines[0].trim()} … {lines[lines.size - 1]}" }
  })
}

// The replies to just the hints among these lines.
fn hints(arguments: Str, typed: [Text]) -> List<Text> {
  outline(arguments, typed).filter(reply => reply.contains("Try: "))
}

fn write_kite(last_line: Str) { write_file("kite.lace", file_of(kite_lines) + last_line) }

// How `outline` gives the kite's board before its snag.
fn kite_board(pins_left: Str) -> Text {
  "Pattern 10 of 10: kite (own chart) … Pins left: {pins_left}. Snags left: 1 of 1."
}

const winning_run = "The run … Type next, reknit or patterns."

// The files of two laces that are made by a snag at a1. The shorter run needs a pin at a4.
const short_run = file_of(ladder("O.... O.... O.... ..... ....."))
const long_run = file_of(ladder("O.... O.... O.... O.... O...."))

// This one is made by a snag at b2.
const low_run_lines = ladder("..... .O... .O... .O... .O...")

// A disk may lack hard links, or a rename that refuses a taken name, or both.
fn use_each_disk() {
  (has_links, has_new_renames) = (each(true, false), each(true, false))
  main_host().edit_disk(disk => {
    disk.supports_links = has_links
    disk.supports_new_renames = has_new_renames
  })
}

// Returns false if the name is taken.
fn create_theirs(path: Path) -> Bool {
  file = io.create_new(path, none) catch io.Error { reason: :exists, .. } { return false }
  file.add("theirs")
  true
}

// Starting and ending

test "a game is played to the end of the input, or until quit" with scenarios {
  with_tool(() => {
    won = run_command("--seed 1", input: "pin e5\r\nsnag c1")
    expect won.exit_code == 0 and won.stderr == "" and won.stdout.contains("stitch for stitch")

    left = run_command("--seed 1", input: "quit\nsnag c1\n")
    expect left.exit_code == 0 and left.stdout.ends_with("Goodbye!\n\n")
  })
}

test "each line is answered in whole lines before the next is read" with scenarios {
  with_tool(() => {
    game = start_command("heart")
    expect becomes_true(1s, () => game.stdout().ends_with("Snags left: 2 of 2.\n\n"))
    game.type_bytes([0xff, '\n'])
    expect becomes_true(1s, () => game.stdout().ends_with("Type help for the commands.\n\n"))
    game.close_input()
    expect game.wait_for_exit(1s) == 0
  })
}

test "a wrong argument exits with 2" with scenarios {
  with_tool(() => {
    expect run_command("paisley").exit_code == 2
    expect run_command("--seed many").exit_code == 2
  })
}

test "the command line takes whatever play or load does" with scenarios {
  with_tool(() => {
    write_file("kite.lace", file_of(kite_lines))
    for pattern in ["heart", "Heart", "5"] {
      expect run_command("{pattern} --seed 1").stdout.contains("Pattern 5 of 9: heart (seed 1)")
    }

    expect run_command("KITE").stdout.contains("Pattern 10 of 10: kite (own chart)")
  })
}

// Playing

test "a lace with its own chart is played from the command line" with scenarios {
  with_tool(() => {
    write_file("kite.lace", file_of(kite_lines))
    expect outline("kite", ["snag d1", "undo", "pin g4 e5", "snag d1", "reknit", "quit"]) == [
      "Pattern 10 of 10: kite (own chart) … Pins left: 2 of 2. Snags left: 1 of 1.",
      "The run … Pins left: 2 of 2. Snags left: 0 of 1. Undo is free.",
      "Pattern 10 of 10: kite (own chart) … Pins left: 2 of 2. Snags left: 1 of 1.",
      "Pattern 10 of 10: kite (own chart) … Pins left: 0 of 2. Snags left: 1 of 1.",
      "The run … Type next, reknit or patterns.",
      "The kite has its own chart.",
      "Cast off. Goodbye!",
    ]
  })
}

test "a lace is made with pins left over, or with a spare one in it" with scenarios {
  with_tool(() => {
    write_kite("pins 4\n")
    expect outline("kite", ["pin g4 e5", "snag d1"])
      == [kite_board("4 of 4"), kite_board("2 of 4"), winning_run]
    expect run_command("kite", input: "pin g4 e5\nsnag d1\npatterns\n").stdout
      .contains("10 kite          4      1  made\n")

    write_kite("Pins 3")
    expect outline("kite", ["pin a1 g4 e5", "pin b1", "snag d1", "undo"]) == [
      kite_board("3 of 3"),
      kite_board("0 of 3"),
      "You have 0 pins left. Unpin or undo to get one back.",
      winning_run,
      kite_board("0 of 3"),
    ]
  })
}

// Hints

test "hints pass over one spare pin, but not over two" with scenarios {
  with_tool(() => {
    write_kite("pins 3\n")
    turns: List<(Text, Text)> = [
      ("pin d2", kite_board("2 of 3")),
      ("hint", "The target has a hole at d2. Try: unpin d2"),
      ("undo", kite_board("3 of 3")),
      ("pin a1", kite_board("2 of 3")),
      ("hint", "Every stitch that holds g4 will be a hole. Try: pin g4"),
      ("pin b1", kite_board("1 of 3")),
      ("hint", "One of your pins is needed somewhere else. Try: unpin a1"),
      ("unpin a1", kite_board("2 of 3")),
      ("pin g4 e5", kite_board("0 of 3")),
      ("hint", "No run will open d1 for you. Try: snag d1"),
      ("snag d1", winning_run),
      ("hint", "The lace is finished."),
    ]

    expect outline("kite", turns.map(turn => turn.0))[1..] == turns.map(turn => turn.1)
  })
}

test "a hint to unpin one of the target's holes gives that as its reason" with scenarios {
  with_tool(() => {
    write_file("ladder.lace", "{long_run}pins 4\n")
    typed: List<Text> = ["pin a3", "hint", "pin a2", "hint", "unpin a3", "hint", "unpin a2", "hint"]
    expect hints("ladder", typed) == [
      "The target has a hole at a3. Try: unpin a3",
      "The target has a hole at a3. Try: unpin a3",
      "The target has a hole at a2. Try: unpin a2",
      "No run will open a1 for you. Try: snag a1",
    ]
  })
}

test "a hint names a pin in a hole before a harmless one, and after a wrong snag" with scenarios {
  with_tool(() => {
    write_file("ladder.lace", "{short_run}pins 2\n")
    expect hints("ladder", ["pin e5", "pin a2", "hint", "unpin a2", "hint", "pin a4", "hint"]) == [
      "The target has a hole at a2. Try: unpin a2",
      "Every stitch that holds a4 will be a hole. Try: pin a4",
      "No run will open a1 for you. Try: snag a1",
    ]
    expect hints("ladder", ["pin e5", "pin a2", "snag a1", "hint", "undo", "snag c4", "hint"])
      == ["Something has gone wrong at a2. Try: undo", "Something has gone wrong at c4. Try: undo"]
    expect hints("wishbone --seed 1", ["pin a1", "hint", "pin f6", "hint", "unpin f6", "hint"]) == [
      "One of your pins is needed somewhere else. Try: unpin a1",
      "The target has a hole at f6. Try: unpin f6",
      "One of your pins is needed somewhere else. Try: unpin a1",
    ]
  })
}

// Loading

test "loaded laces follow the nine, and one may take no pins" with scenarios {
  with_tool(() => {
    write_file("kite.lace", file_of(kite_lines))
    write_file("ladder.lace", "{file_of(low_run_lines, "  \r\n").replace("O", "o")}\r\n")
    expect outline("9 --seed 4", ["load kite", "load ladder", "play snowflake", "next", "next"])
      == [
        "Pattern 9 of 9: snowflake (seed 4) … Pins left: 6 of 6. Snags left: 5 of 5.",
        "Pattern 10 of 10: kite (own chart) … Pins left: 2 of 2. Snags left: 1 of 1.",
        "Pattern 11 of 11: ladder (own chart) … Pins left: 0 of 0. Snags left: 1 of 1.",
        "Pattern 9 of 11: snowflake (seed 4) … Pins left: 6 of 6. Snags left: 5 of 5.",
        "Pattern 10 of 11: kite (own chart) … Pins left: 2 of 2. Snags left: 1 of 1.",
        "Pattern 11 of 11: ladder (own chart) … Pins left: 0 of 0. Snags left: 1 of 1.",
      ]

    listed = "9  snowflake     6      5\n10 kite          2      1\n11 ladder        0      1"
    typed = "load ladder\nsnag b2\npatterns\nload ladder\npatterns\n"
    shown = run_command("kite", input: typed).stdout
    expect shown.contains("{listed}  made\n\n") and shown.contains("{listed}\n\n")
  })
}

test "each lace keeps its own number of pins, and so does a saved copy" with scenarios {
  with_tool(() => {
    write_kite("pins 99\n")
    write_file("ladder.lace", file_of(low_run_lines + ["pins 0"]))
    expect outline("kite", ["pin a1", "save copy", "load copy", "load ladder", "play 10", "next"])
      == [
        kite_board("99 of 99"),
        kite_board("98 of 99"),
        "Saved copy.lace.",
        "Pattern 11 of 11: copy (own chart) … Pins left: 99 of 99. Snags left: 1 of 1.",
        "Pattern 12 of 12: ladder (own chart) … Pins left: 0 of 0. Snags left: 1 of 1.",
        "Pattern 10 of 12: kite (own chart) … Pins left: 99 of 99. Snags left: 1 of 1.",
        "Pattern 11 of 12: copy (own chart) … Pins left: 99 of 99. Snags left: 1 of 1.",
      ]
    expect read_file("copy.lace") == read_file("kite.lace")
    expect run_command("kite", input: "load copy\nload ladder\npatterns\n").stdout
      .contains("10 kite         99      1\n11 copy         99      1\n12 ladder        0      1\n")
  })
}

test "a drawing keeps its number of pins on a new chart, and when it's saved" with scenarios {
  with_tool(() => {
    bell = file_of(bell_lines + [". . . . ."], "\r\n")
    write_file("bell.lace", "{bell}pins 12 \r\n\r\n")
    expect outline("bell --seed 7", ["reknit", "save chime", "load chime"]) == [
      "Pattern 10 of 10: bell (seed 7) … Pins left: 12 of 12. Snags left: 3 of 3.",
      "Pattern 10 of 10: bell (seed 8) … Pins left: 12 of 12. Snags left: 3 of 3.",
      "Saved chime.lace.",
      "Pattern 11 of 11: chime (own chart) … Pins left: 12 of 12. Snags left: 3 of 3.",
    ]
    expect run_command("bell --seed 8", input: "load chime\npatterns\n").stdout
      .contains("10 bell         12      3\n11 chime        12      3\n")

    write_file("bell.lace", bell)
    _ = run_command("bell --seed 7", input: "reknit\nsave plain\n")
    expect read_file("plain.lace") is some(plain) and read_file("chime.lace") == "{plain}pins 12\n"
  })
}

test "a file may start with a byte order mark, which isn't saved" with scenarios {
  with_tool(() => {
    write_file("bell.lace", "\u{feff}{file_of(bell_lines, "\r\n")}")
    write_file("ladder.lace", "\u{feff}{short_run}pins 2\n")
    expect outline("bell --seed 7", ["load ladder", "save copy", "load copy"]) == [
      "Pattern 10 of 10: bell (seed 7) … Pins left: 4 of 4. Snags left: 3 of 3.",
      "Pattern 11 of 11: ladder (own chart) … Pins left: 2 of 2. Snags left: 1 of 1.",
      "Saved copy.lace.",
      "Pattern 12 of 12: copy (own chart) … Pins left: 2 of 2. Snags left: 1 of 1.",
    ]
    expect read_file("copy.lace") == "{short_run}pins 2\n"
  })
}

// Refused files

test "a refusal on the command line goes to standard error, with no output" with scenarios {
  with_tool(() => {
    write_file("rag.lace", "..O..\n. O O O .\n..O.\n..O..\n..x..\n")
    write_file("blank.lace", ".....\n".repeat(5))
    var loose = copy kite_lines
    loose[3] = `| /   / |       | \   \ |`
    write_file("loose.lace", file_of(loose))
    cases: List<(Text, Text)> = [
      ("rag", "rag.lace, line 3: this row isn't as wide as the first."),
      ("loose", "loose.lace, line 4: a stitch below this line has no thread."),
      ("blank", "blank.lace: a lace needs at least one hole."),
      ("nope", "Can't read nope.lace."),
      ("10", "Give a name of 1 to 10 letters that isn't one of the book's nine."),
      ("./rag", "Give a name of 1 to 10 letters that isn't one of the book's nine."),
    ]

    for (pattern, message) in cases {
      expect run_command(pattern) == CommandResult { exit_code: 2, stderr: "lace: {message}\n" }
    }
  })
}

test "refused loads and saves leave a move to undo, and the file as it was" with scenarios {
  with_tool(() => {
    write_file("kite.lace", "not a lace\n")
    names: List<Text> = ["load heart", "load", "save ../kite", "save elevenchars", "save two words"]
    replies = outline("Heart --seed 1", names + ["pin a1", "load nope", "save kite", "undo"])
    expect replies[1..6].all(
      reply => reply == "Give a name of 1 to 10 letters that isn't one of the book's nine."
    )
    expect replies[6..] == [
      "Pattern 5 of 9: heart (seed 1) … Pins left: 2 of 3. Snags left: 2 of 2.",
      "Can't read nope.lace.",
      "kite.lace already exists.",
      "Pattern 5 of 9: heart (seed 1) … Pins left: 3 of 3. Snags left: 2 of 2.",
    ]
    expect read_file("kite.lace") == "not a lace\n"
  })
}

test "a wrong line of pins is refused" with scenarios {
  with_tool(() => {
    write_kite("pins 100\n")
    write_file("bell.lace", file_of(bell_lines + ["pins 9", ". . . . ."]))
    for (name, line) in [("kite", 12), ("bell", 6)] {
      stderr = "lace: {name}.lace, line {line}: write pins 0 to 99 straight after the last row.\n"
      expect run_command(name) == CommandResult { exit_code: 2, stderr }
    }
  })
}

test "a stray last line isn't taken for threads" with scenarios {
  with_tool(() => {
    cases: List<(Text, Text)> = [
      ("{short_run}pin 4\n", "line 10: write pins 0 to 99 straight after the last row."),
      ("{short_run}  Pins 4\n", "line 10: write pins 0 to 99 straight after the last row."),
      ("{file_of(bell_lines)}pin 4\n", "line 6: write pins 0 to 99 straight after the last row."),
      ("{short_run}for a scarf\n", `line 10: a thread is out of place, or isn't | / \ or X.`),
      ("{short_run}|   |   |\n", "line 10: these threads have no row below them."),
    ]

    for (file, refusal) in cases {
      write_file("typo.lace", file)
      expect outline("--seed 1", ["load typo"])[1] == "typo.lace, {refusal}"
    }
  })
}

test "a byte order mark is wrong anywhere else, and counts toward the size" with scenarios {
  with_tool(() => {
    bell = file_of(bell_lines)
    write_file("twice.lace", "\u{feff}\u{feff}{bell}")
    write_file("late.lace", ". . O . .\n\u{feff}{bell}")
    write_file("big.lace", "\u{feff}{bell.pad_end(9998)}")
    write_file("full.lace", "\u{feff}{bell.pad_end(9997)}")
    expect outline("--seed 7", ["load twice", "load late", "load big", "load full"])[1..] == [
      "twice.lace, line 1: a stitch has to be O, o or a dot.",
      "late.lace, line 2: a stitch has to be O, o or a dot.",
      "big.lace: the file has more than 10,000 bytes.",
      "Pattern 10 of 10: full (seed 7) … Pins left: 4 of 4. Snags left: 3 of 3.",
    ]
  })
}

// Saving

test "a puzzle that one game saves is played by the next" with scenarios {
  with_tool(() => {
    expect run_command("--seed 1", input: "pin e5\nsave Drop\n").stdout
      .ends_with("Saved drop.lace.\n\n")
    next = run_command("DROP --seed 1", input: "pin e5\nsnag c1\nnext\n").stdout
    expect next.contains("That's the drop,") and next.contains("Pattern 1 of 10: raindrop (seed 2)")
  })
}

test "a file that another program creates at any point of a save is kept" with scenarios {
  with_tool(() => {
    use_each_disk()
    operation = each(1..=30)
    (reply, was_created) = sim.pause_at_file_operation(
      operation,
      1m,
      () => outline("--seed 1", ["save k"])[1],
      _ => main_host().run_function(() => create_theirs("k.lace")),
    )

    if operation == 30 { expect was_created is none }  // So no operation was left out.
    if was_created == true {
      expect reply == "k.lace already exists." and read_file("k.lace") == "theirs"
    } else {
      expect reply == "Saved k.lace." and run_command("k").exit_code == 0
    }
  })
}

test "of several games that save under one name at once, just one does" with scenarios {
  with_tool(() => {
    use_each_disk()
    games = [1, 2, 3].map(number => start_command("{number} --seed 1"))
    for game in games { game.type_bytes("save mine\nquit\n") }
    for game in games { expect game.wait_for_exit(5s) == 0 }

    expect games.count(game => game.stdout().contains("mine.lace already exists.")) == 2
    winner = games.find_where(game => game.stdout().contains("Saved")) else panic("none saved")
    _ = run_command("{winner + 1} --seed 1", input: "save again\n")
    expect read_file("mine.lace") is some(saved) and read_file("again.lace") == saved
  })
}
