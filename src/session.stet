// The conversation with the player: a line comes in, and lines go out.
part session_specs

import ./book { Book, is_added }
import ./chart { Chart, Marks }
import ./command { Command, parse, parse_opening }
import ./folder
import ./game { Game, Move, is_allowed, is_made }
import ./guide { help }
import ./hint { advice }
import ./lace_file { Contents, contents_fit_a_file, puzzle_fits_a_file }
import ./page { Name, Page, is_from, is_stuck_on }
import ./picture {
  compact, game_looks, lace_looks, on_a_sweater, side_by_side, titled, with_threads,
}
import ./report

// `place` is the present pattern's, in the book.
pub type Session {
  book: Book,
  place: Size,
  seed: Int,
  game: Game,
  pub readonly is_over: Bool = false,
}
  // The game's target is the lace of the pattern that it's named for.
  claim @place < @book.pages.size and is_from(@game.puzzle, @book.pages[@place])
  claim puzzle_fits_a_file(@game.puzzle)
  // A pattern is only marked as made while its lace is matched exactly, and it then stays marked
  // until it's loaded again.
  claim every method {
    @book.made == old @book.made
      or (@game.is_won() and @book.made == old @book.made + [@place])
      or (@page() is :loaded(_, _)
        and @book.made == (old @book.made).filter(place => place != @place))
  }

fn Session.new(take book: Book, place: Size, seed: Int) -> Session {
  require place < book.pages.size
  claim result.book == old book and is_fresh(result, place, seed)

  game = Game(book.pages[place].puzzle(seed))
  Session { book, place, seed, game }
}

// Starts with the pattern that the command line names, or fails with a Mistake.
pub fn Session.open(argument: Str, seed: Int) -> Session {
  claim if succeeds {
    is_fresh(result, result.place, seed) and result.book.made.is_empty()
  }

  claim if succeeds {
    every parse_opening(_, _) returned opening {
      if opening is :choose(place) { result.book == Book() and result.place == place }
    }
  }

  claim if succeeds {
    every folder.load(name) returned contents { result.page() == :loaded(name, contents) }
  }

  var book = Book()
  place = match parse_opening(argument, book.pages) {
    :choose(chosen) => chosen
    :load(name) => book.add(name, folder.load(name))
  }

  Session(book, place, seed)
}

fn Session.page(self) -> read Page { @book.pages[@place] }

fn Session.start(edit self, place: Size, seed: Int) -> Text {
  require place < @book.pages.size

  self = Session(@book, place, seed)
  @board()
}

// After the last pattern, the book starts again on new charts.
fn Session.start_next(edit self) -> Text {
  if @place + 1 < @book.pages.size { return @start(@place + 1, @seed) }
  first = @book.pages[0]
  @start(0, first.next_seed(@seed, unlike: first.puzzle(@seed).chart))
}

fn Session.reknit(edit self) -> Text {
  if @page().has_own_chart() { return "The {@page().name()} has its own chart." }
  @start(@place, @page().next_seed(@seed, unlike: @game.puzzle.chart))
}

// Adds a lace to the book, or replaces the one that has its name, and starts it.
fn Session.add(edit self, name: Name, contents: Contents) -> Text {
  proved require contents_fit_a_file(contents)
  claim terminates
  claim is_loaded(name, contents, old self, self)

  place = @book.add(name, contents)
  self = Session(@book, place, @seed)
  @board()
}

// The chart and the target, and what the player has left.
pub fn Session.board(self) -> Text {
  claim result.ends_with(@status())

  chart = @game.puzzle.chart
  sweater = titled("Chart", with_threads(chart, game_looks(@game)))
  target = titled("Target", compact(chart, lace_looks(@game.puzzle.target)))
  source = if @page().has_own_chart() { "own chart" } else { "seed {@seed}" }
  paragraphs([
    "Pattern {@place + 1} of {@book.pages.size}: {@page().name()} ({source})",
    side_by_side(sweater, target).join("\n"),
    @status(),
  ])
}

fn Session.status(self) -> Text {
  spec pin_limit = @game.puzzle.pins_allowed()
  spec snag_limit = @game.puzzle.snags_allowed()
  spec pin_count = "{pin_limit - @game.marks.pins.size} of {pin_limit}"
  spec snag_count = "{snag_limit - @game.marks.snags.size} of {snag_limit}"

  // A win is announced exactly when the holes match the target.
  claim if @game.is_won() {
    result.starts_with("That's the {@page().name()}, stitch for stitch!\n")
  } else {
    result.starts_with("Pins left: {pin_count}. Snags left: {snag_count}.")
  }

  if @game.is_won() {
    ending = if @book.is_all_made() { "You've made every pattern! " } else { "" }
    return "That's the {@page().name()}, stitch for stitch!\n{ending}Type next, reknit or patterns."
  }

  puzzle = @game.puzzle
  pins = "Pins left: {@game.pins_left()} of {puzzle.pins_allowed()}."
  snags = "Snags left: {@game.snags_left()} of {puzzle.snags_allowed()}."
  if @game.marks.snags.is_empty() { "{pins} {snags}" } else { "{pins} {snags} Undo is free." }
}

// Returns the reply, which is one or more lines with no line break at the end.
pub fn Session.respond(edit self, line: Str) -> Text {
  spec chart = (old @game).puzzle.chart
  spec pages = (old @book).pages
  claim never panics

  // A mistyped line or a refusal changes nothing, and any other line does just what it says.
  claim if parse(line, chart, pages) fails _ { self == old self }
  claim if parse(line, chart, pages) returns command and command is not :load(_) | :save(_) {
    if accepts(old @game, command) { is_obeyed(command, old self, self) } else { self == old self }
  }

  // A load starts the lace that's in its file, and if it's refused it changes nothing.
  claim if parse(line, chart, pages) returns command and command is :load(name) {
    folder.load(name) called
      and every folder.load(_) returned contents { is_loaded(name, contents, old self, self) }
      and (folder.load returned _ or self == old self)
  }

  // A save is of the present puzzle, and changes nothing.
  claim if parse(line, chart, pages) returns command and command is :save(name) {
    self == old self and folder.save(name, @game.puzzle) returned result
  }

  // The reply to a move, an undo or a look at the chart ends by saying how the game now stands.
  claim if parse(line, chart, pages) returns command {
    if command is :move(_) | :undo | :show and accepts(old @game, command) {
      result.ends_with(@status())
    }
  }

  command = parse(line, @game.puzzle.chart, @book.pages) catch mistake { return mistake.message }
  match command {
    :load(name) => @add(name, folder.load(name)) catch mistake { mistake.message }
    :save(name) => folder.save(name, @game.puzzle)
    else => @obey(command) catch refusal { refusal.message(@game) }
  }
}

// A command that's about a file is left to `respond`, so that nothing here can wait.
fn Session.obey(edit self, command: Command) -> Text {
  proved require command is not :load(_) | :save(_)
  proved require if command is :choose(place) { place < @book.pages.size }
  claim terminates
  claim succeeds == accepts(old @game, command)
  claim if succeeds { is_obeyed(command, old self, self) } else { self == old self }
  claim if succeeds and command is :move(_) | :undo | :show { result.ends_with(@status()) }

  match command {
    :move(move) => @play(move)
    :undo => {
      @game.undo()
      @board()
    }
    :hint => advice(@game)
    :show => @board()
    :list_patterns => @book.listing(@seed)
    :choose(place) => @start(place, @seed)
    :next_pattern => @start_next()
    :reknit => @reknit()
    :help => help
    :quit => {
      @is_over = true
      "Cast off. Goodbye!"
    }
    :load(_) | :save(_) => never
  }
}

fn Session.play(edit self, move: Move) -> Text {
  claim succeeds == is_allowed(old @game, move)
  claim if succeeds { is_obeyed(:move(move), old self, self) } else { self == old self }
  claim if succeeds { result.ends_with(@status()) }

  // If a stitch comes loose, the reply starts with that run, and then has the comparison.
  claim if succeeds {
    story = report.run(@game, (old @game).open())
    story.is_empty()
      or result.starts_with("{story.join("\n")}\n\n{report.comparison(@game).join("\n")}\n\n")
  }

  // The finished sweater is shown only for a win.
  claim before on_a_sweater(_, open) { open == (old @game).puzzle.target }

  before = @game.open()
  @game.play(move)
  if @game.is_won() { @book.mark_as_made(@place) }
  run = report.run(@game, before)
  if run.is_empty() { return @board() }

  var parts: List<Text> = [run.join("\n"), report.comparison(@game).join("\n")]
  if @game.is_won() {
    parts.push(on_a_sweater(@game.puzzle.chart, @game.open()).join("\n"))
  }

  parts.push(@status())
  paragraphs(parts)
}

fn paragraphs(parts: [Text]) -> Text {
  claim if parts.last() is some(last) { result.ends_with(last) }
  claim if parts is [first, second, _, ..] { result.starts_with("{first}\n\n{second}\n\n") }

  proof if parts.size >= 3 { first_two_lead(parts) }
  parts.join("\n\n")
}

proof fn first_two_lead(parts: [Text]) {
  require parts.size >= 3
  claim parts.join("\n\n").starts_with("{parts[0]}\n\n{parts[1]}\n\n")

  if parts.size > 3 { first_two_lead(parts[..parts.size - 1]) }
}
