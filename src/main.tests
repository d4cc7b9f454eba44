// These tests run the real main on a simulated machine.
import server/scenarios { becomes_true, run_command, start_command }

fn with_tool(scene: fn()) { scenarios.run(main, autostart: false, scene) }

test "a game is played to the end of the input, or until quit" with scenarios {
  with_tool(() => {
    won = run_command("--seed 1", input: "pin e5\r\nsnag c1")
    expect won.exit_code == 0 and won.stderr == "" and won.stdout.contains("stitch for stitch")

    left = run_command("--seed 1", input: "quit\nsnag c1\n")
    expect left.exit_code == 0 and left.stdout.ends_with("Goodbye!\n\n")
  })
}

test "each line is answered in whole lines before the next is read" with scenarios {
  with_tool(() => {
    game = start_command("heart")
    expect becomes_true(1s, () => game.stdout().ends_with("Snags left: 2 of 2.\n\n"))
    game.type_bytes([0xff, '\n'])
    expect becomes_true(1s, () => game.stdout().ends_with("Type help for the commands.\n\n"))
    game.close_input()
    expect game.wait_for_exit(1s) == 0
  })
}

test "a wrong argument exits with 2" with scenarios {
  with_tool(() => {
    expect run_command("paisley").exit_code == 2
    expect run_command("--seed many").exit_code == 2
  })
}
