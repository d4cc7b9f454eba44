import ./book { Book }
import ./samples { swatch }

fn parsed(line: Str) -> Command { parse(line, swatch(), Book().pages) }

fn complaint(line: Str) -> Text {
  _ = parsed(line) catch mistake { return mistake.message }
  "none"
}

test "case, commas, spaces and repeats don't matter" {
  expect parsed("  PIN a1,C4 \t a1 ") == :move(:pin([0, 11]))
  expect parsed("s b2") == :move(:snag([4]))
  expect parsed("unpin b2") == :move(:unpin([4]))
  expect parsed("U") == :undo
  expect parsed("") == :show
}

test "every stitch can be typed by the name that's printed" {
  at = each(0..12)
  expect parsed("snag {swatch().name(at)}") == :move(:snag([at]))
}

test "a stitch has to be on the chart" {
  name = each("d1", "a0", "a5", "a", "1", "1a", "a-1", "a+1", "é1", "aé", "a99999999999999999999")
  expect complaint("pin a1 {name}") == "There's no stitch \"{name}\". They run from a1 to c4."
}

test "a pattern is chosen by its name or its number" {
  expect parsed("play Heart") == :choose(4)
  expect parsed("play 1") == :choose(0)
  expect complaint(each("play", "play 0", "play 10", "play owl fir"))
    .starts_with("Give a pattern's")
}

test "other mistakes are explained" {
  expect complaint("snag") == "Say which stitches, as in: snag c2"
  expect complaint("undo 3") == "Type undo by itself."
  expect complaint("purl a1") == "I don't know \"purl\". Type help for the commands."
  expect not complaint("\u{1b}[2J").has(0x1b)
}

test "no line crashes the reader" (verb: Text, name: Text) {
  _ = complaint(verb)
  _ = complaint("pin {name}")
}

test "each word and its short form give their own command" {
  cases: List<(Text, Command)> = [
    ("pin a2", :move(:pin([3]))),
    ("p a2", :move(:pin([3]))),
    ("unpin a2 a2", :move(:unpin([3]))),
    ("snag a2 A2 a02", :move(:snag([3]))),
    ("reset", :move(:reset)),
    ("undo", :undo),
    ("hint", :hint),
    ("show", :show),
    ("patterns", :list_patterns),
    ("next", :next_pattern),
    ("reknit", :reknit),
    ("help", :help),
    ("?", :help),
    ("quit", :quit),
    ("q", :quit),
  ]

  for (line, command) in cases {
    expect parsed(line) == command
    expect complaint("{line} now") != "none"
  }
}

test "a name is 1 to 10 letters in either case, and isn't one of the book's" {
  expect parsed("load K") == :load("k")
  expect parsed("SAVE  abcdeFGHIJ ") == :save("abcdefghij")
  name =
    each("", "elevenchars", "two words", "../kite", "kite.lace", "k9", "5", "é", "Heart", "fir")
  expect complaint("{each("load", "save")} {name}")
    == "Give a name of 1 to 10 letters that isn't one of the book's nine."
}
