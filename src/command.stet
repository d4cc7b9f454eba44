// Reads a line that the player typed.
import printf
import ./chart { Chart, Stitch, Stitches, column_letter }
import ./game { Move }
import ./mistake { Mistake }
import ./page { Name, Page }

pub type Command =
  | move(Move)
  | undo
  | hint
  | show
  | list_patterns
  | choose(place: Size)
  | next_pattern
  | reknit
  | load(Name)
  | save(Name)
  | help
  | quit

pub fn parse(line: Str, chart: Chart, pages: [Page]) -> Command {
  claim terminates
  claim if succeeds and result is :choose(place) { place < pages.size }
  claim if succeeds and result is :move(:pin(stitches) | :unpin(stitches) | :snag(stitches)) {
    every at in stitches { at < chart.holders.size }
  }

  words = words_of(line)
  verb = words.first() else return :show
  rest = words[1..]
  match verb[..] {
    "pin" | "p" => :move(:pin(parse_stitches("pin", rest, chart)))
    "unpin" => :move(:unpin(parse_stitches("unpin", rest, chart)))
    "snag" | "s" => :move(:snag(parse_stitches("snag", rest, chart)))
    "reset" => alone(:move(:reset), verb, rest)
    "undo" | "u" => alone(:undo, verb, rest)
    "hint" => alone(:hint, verb, rest)
    "show" => alone(:show, verb, rest)
    "patterns" => alone(:list_patterns, verb, rest)
    "play" => :choose(parse_pattern(rest.join(" "), pages))
    "next" => alone(:next_pattern, verb, rest)
    "reknit" => alone(:reknit, verb, rest)
    "load" => :load(parse_name(rest.join(" ")))
    "save" => :save(parse_name(rest.join(" ")))
    "help" | "?" => alone(:help, verb, rest)
    "quit" | "q" => alone(:quit, verb, rest)
    else => fail Mistake { message: "I don't know {quoted(verb)}. Type help for the commands." }
  }
}

// Where the game starts: with a pattern of the book, or with a lace to load.
pub type Opening = choose(place: Size) | load(Name)

// Reads the command line's PATTERN, which is whatever may follow play or load.
pub fn parse_opening(argument: Str, pages: [Page]) -> Opening {
  claim if succeeds and result is :choose(place) { place < pages.size }

  choice = words_of(argument).join(" ")
  place = parse_pattern(choice, pages) catch _ { return :load(parse_name(choice)) }
  :choose(place)
}

fn words_of(line: Str) -> List<Text> {
  line.lower_ascii().replace(",", " ").words().map(word => "{word}")
}

fn alone(command: Command, verb: Str, rest: [Text]) -> Command {
  if not rest.is_empty() { fail Mistake { message: "Type {verb} by itself." } }
  command
}

// Returns its place in the book. Patterns are numbered from 1.
fn parse_pattern(choice: Str, pages: [Page]) -> Size {
  for place, page in pages {
    if choice == page.name() or choice.to_int() == place + 1 { return place }
  }

  fail Mistake { message: "Give a pattern's name or number. Type patterns for the list." }
}

fn parse_name(words: Str) -> Name {
  Name.of(words) else fail Mistake {
    message: "Give a name of 1 to 10 letters that isn't one of the book's nine.",
  }
}

// A stitch that's named twice counts once.
fn parse_stitches(verb: Str, names: [Text], chart: Chart) -> Stitches {
  claim succeeds
    == (not names.is_empty() and names.all(name => parse_stitch(name, chart) is not none))
  claim if succeeds {
    every at: Stitch {
      result.has(at) == names.any(name => parse_stitch(name, chart) == at)
    }
  }

  if names.is_empty() {
    fail Mistake { message: "Say which stitches, as in: {verb} c2" }
  }

  var stitches = List<Stitch>()
  for name in names {
    at = parse_stitch(name, chart) else fail Mistake {
      message: "There's no stitch {quoted(name)}. They run from a1 to {last_name(chart)}.",
    }

    stitches.push_unique(at)
  }

  stitches
}

fn parse_stitch(name: Str, chart: Chart) -> Stitch? {
  claim if result is some(at) { at < chart.holders.size }

  // The letter is the stitch's column, and the number is its row.
  claim if result is some(at) {
    name.get(0) is some(letter)
      and letter == 'a' + at % chart.width
      and name.bytes[1..].parse_digits(10) is some(row)
      and row == at / chart.width + 1
  }

  column = Int(try name.get(0)) - 'a'
  if not (0 <= column < chart.width) { return none }
  row = try name[1..].parse_digits(10)
  if not (1 <= row <= chart.rows()) { return none }
  (Int(row) - 1) * chart.width + column
}

// Every stitch can be typed by the name that's printed for it.
pub proof fn a_name_reads_back(chart: Chart, at: Stitch) {
  require at < chart.holders.size
  claim parse_stitch(chart.name(at), chart) == at
}

fn last_name(chart: Chart) -> Text { "{column_letter(chart.width - 1)}{chart.rows()}" }

fn quoted(word: Str) -> Text { "\"{printf.replace_control_chars(word)}\"" }
