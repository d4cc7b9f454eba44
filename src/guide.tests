test "the help tells of loading, saving and choosing the pins" {
  expect help.contains("  load kite  ") and help.contains("  save kite  ")
  expect help.contains("pins 4")
}
