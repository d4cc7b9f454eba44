// These tests run the real main on a simulated machine.
import server/scenarios {
  CommandResult, becomes_true, read_file, run_command, start_command, write_file,
}
import ./samples { file_of, kite_lines }

fn with_tool(scene: fn()) { scenarios.run(main, autostart: false, scene) }

test "a game is played to the end of the input, or until quit" with scenarios {
  with_tool(() => {
    won = run_command("--seed 1", input: "pin e5\r\nsnag c1")
    expect won.exit_code == 0 and won.stderr == "" and won.stdout.contains("stitch for stitch")

    left = run_command("--seed 1", input: "quit\nsnag c1\n")
    expect left.exit_code == 0 and left.stdout.ends_with("Goodbye!\n\n")
  })
}

test "each line is answered in whole lines before the next is read" with scenarios {
  with_tool(() => {
    game = start_command("heart")
    expect becomes_true(1s, () => game.stdout().ends_with("Snags left: 2 of 2.\n\n"))
    game.type_bytes([0xff, '\n'])
    expect becomes_true(1s, () => game.stdout().ends_with("Type help for the commands.\n\n"))
    game.close_input()
    expect game.wait_for_exit(1s) == 0
  })
}

test "a wrong argument exits with 2" with scenarios {
  with_tool(() => {
    expect run_command("paisley").exit_code == 2
    expect run_command("--seed many").exit_code == 2
  })
}

test "the command line takes whatever play or load does" with scenarios {
  with_tool(() => {
    write_file("kite.lace", file_of(kite_lines))
    for pattern in ["heart", "Heart", "5"] {
      expect run_command("{pattern} --seed 1").stdout.contains("Pattern 5 of 9: heart (seed 1)")
    }

    expect run_command("KITE").stdout.contains("Pattern 10 of 10: kite (own chart)")
  })
}

test "a refusal on the command line goes to standard error, with no output" with scenarios {
  with_tool(() => {
    write_file("rag.lace", "..O..\n. O O O .\n..O.\n..O..\n..x..\n")
    write_file("blank.lace", ".....\n".repeat(5))
    var loose = copy kite_lines
    loose[3] = `| /   / |       | \   \ |`
    write_file("loose.lace", file_of(loose))
    cases: List<(Text, Text)> = [
      ("rag", "rag.lace, line 3: this row isn't as wide as the first."),
      ("loose", "loose.lace, line 4: a stitch below this line has no thread."),
      ("blank", "blank.lace: a lace needs at least one hole."),
      ("nope", "Can't read nope.lace."),
      ("10", "Give a name of 1 to 10 letters that isn't one of the book's nine."),
      ("./rag", "Give a name of 1 to 10 letters that isn't one of the book's nine."),
    ]

    for (pattern, message) in cases {
      expect run_command(pattern) == CommandResult { exit_code: 2, stderr: "lace: {message}\n" }
    }
  })
}

test "a puzzle that one game saves is played by the next" with scenarios {
  with_tool(() => {
    expect run_command("--seed 1", input: "pin e5\nsave Drop\n").stdout
      .ends_with("Saved drop.lace.\n\n")
    next = run_command("DROP --seed 1", input: "pin e5\nsnag c1\nnext\n").stdout
    expect next.contains("That's the drop,") and next.contains("Pattern 1 of 10: raindrop (seed 2)")
  })
}

test "of several games that save under one name at once, just one does" with scenarios {
  with_tool(() => {
    games = [1, 2, 3].map(number => start_command("{number} --seed 1"))
    for game in games { game.type_bytes("save mine\nquit\n") }
    for game in games { expect game.wait_for_exit(5s) == 0 }

    expect games.count(game => game.stdout().contains("mine.lace already exists.")) == 2
    winner = games.find_where(game => game.stdout().contains("Saved")) else panic("none saved")
    _ = run_command("{winner + 1} --seed 1", input: "save again\n")
    expect read_file("mine.lace") is some(saved) and read_file("again.lace") == saved
  })
}

// The first line and the last of each reply, after the welcome.
fn outline(arguments: Str, typed: [Text]) -> List<Text> {
  played = run_command(arguments, input: file_of(typed))
  expect played.exit_code == 0 and played.stderr == ""
  played.stdout.trim_prefix(welcome).trim().split_text("\n\n\n").map(reply => {
    lines = reply.lines()
    if lines.size == 1 { "{reply}" } else { "{lines[0].trim()} … {lines[lines.size - 1]}" }
  })
}

test "a lace with its own chart is played from the command line" with scenarios {
  with_tool(() => {
    write_file("kite.lace", file_of(kite_lines))
    expect outline("kite", ["snag d1", "undo", "pin g4 e5", "snag d1", "reknit", "quit"]) == [
      "Pattern 10 of 10: kite (own chart) … Pins left: 2 of 2. Snags left: 1 of 1.",
      "The run … Pins left: 2 of 2. Snags left: 0 of 1. Undo is free.",
      "Pattern 10 of 10: kite (own chart) … Pins left: 2 of 2. Snags left: 1 of 1.",
      "Pattern 10 of 10: kite (own chart) … Pins left: 0 of 2. Snags left: 1 of 1.",
      "The run … Type next, reknit or patterns.",
      "The kite has its own chart.",
      "Cast off. Goodbye!",
    ]
  })
}

test "loaded laces follow the nine, and one may take no pins" with scenarios {
  with_tool(() => {
    write_file("kite.lace", file_of(kite_lines))
    holes = "|   |   |   |   | \r\n.   o   .   .   .  \r\n".repeat(4)
    write_file("ladder.lace", ".   .   .   .   .\r\n{holes}\r\n")
    expect outline("9 --seed 4", ["load kite", "load ladder", "play snowflake", "next", "next"])
      == [
        "Pattern 9 of 9: snowflake (seed 4) … Pins left: 6 of 6. Snags left: 5 of 5.",
        "Pattern 10 of 10: kite (own chart) … Pins left: 2 of 2. Snags left: 1 of 1.",
        "Pattern 11 of 11: ladder (own chart) … Pins left: 0 of 0. Snags left: 1 of 1.",
        "Pattern 9 of 11: snowflake (seed 4) … Pins left: 6 of 6. Snags left: 5 of 5.",
        "Pattern 10 of 11: kite (own chart) … Pins left: 2 of 2. Snags left: 1 of 1.",
        "Pattern 11 of 11: ladder (own chart) … Pins left: 0 of 0. Snags left: 1 of 1.",
      ]

    listed = "9  snowflake     6      5\n10 kite          2      1\n11 ladder        0      1"
    typed = "load ladder\nsnag b2\npatterns\nload ladder\npatterns\n"
    shown = run_command("kite", input: typed).stdout
    expect shown.contains("{listed}  made\n\n") and shown.contains("{listed}\n\n")
  })
}

test "refused loads and saves leave a move to undo, and the file as it was" with scenarios {
  with_tool(() => {
    write_file("kite.lace", "not a lace\n")
    names: List<Text> = ["load heart", "load", "save ../kite", "save elevenchars", "save two words"]
    replies = outline("Heart --seed 1", names + ["pin a1", "load nope", "save kite", "undo"])
    expect replies[1..6].all(
      reply => reply == "Give a name of 1 to 10 letters that isn't one of the book's nine."
    )
    expect replies[6..] == [
      "Pattern 5 of 9: heart (seed 1) … Pins left: 2 of 3. Snags left: 2 of 2.",
      "Can't read nope.lace.",
      "kite.lace already exists.",
      "Pattern 5 of 9: heart (seed 1) … Pins left: 3 of 3. Snags left: 2 of 2.",
    ]
    expect read_file("kite.lace") == "not a lace\n"
  })
}
