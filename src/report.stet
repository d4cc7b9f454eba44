// Tells the player what a run did, and how the sweater compares with the target.
import ./chart { Chart, Stitch, has_lost_its_hold }
import ./game { Game }
import ./picture { Look, compact, compared, game_looks, lace_looks, side_by_side, titled }

// What a run does to a stitch that it reaches, with the words for one such stitch and for several.
table Event | one: Str     | several: Str {
  snagged   | "is snagged" | "are snagged"
  lets_go   | "lets go"    | "let go"
  pinned    | "is pinned"  | "are pinned"
  hangs_on  | "hangs on"   | "hang on"
}

// What each event's words mean. `before` says which stitches were open before the move.
spec fn has_happened(game: Game, before: [Bool], at: Stitch, event: Event) -> Bool {
  chart = game.puzzle.chart
  open = game.open()
  if at >= chart.holders.size or before.get(at) != false { return false }
  is_reached = chart.holders[at].any(holder => open[holder] and before.get(holder) == false)
  match event {
    :snagged => open[at] and game.marks.snags.has(at)
    :lets_go => open[at] and not game.marks.snags.has(at) and has_lost_its_hold(chart, open, at)
    :pinned =>
      is_reached and not open[at] and game.marks.pins.has(at) and has_lost_its_hold(chart, open, at)
    :hangs_on => is_reached and not open[at] and chart.holders[at].any(holder => not open[holder])
  }
}

// `before` and `after` say which stitches were open on either side of the move.
fn event_at(game: Game, before: [Bool], after: [Bool], at: Stitch) -> Event? {
  proved require after == game.open()
  require before.size == after.size, at < after.size
  claim every event: Event { (result == event) == has_happened(game, before, at, event) }

  chart = game.puzzle.chart
  if before[at] { return none }
  if after[at] {
    return if game.marks.snags.has(at) { :snagged } else { :lets_go }
  }

  if not chart.holders[at].any(holder => after[holder] and not before[holder]) { return none }
  if chart.is_let_go(after, at) { :pinned } else { :hangs_on }
}

// The stitches in a row that had the same thing happen to them.
data Clause { event: Event, stitches: List<Stitch> }

fn Clause.words(self, chart: Chart) -> Text {
  "{chart.names(@stitches)} {if @stitches.size == 1 { @event.one } else { @event.several }}"
}

spec fn is_in_row(chart: Chart, at: Int, row: Int) -> Bool {
  row * chart.width <= at < (row + 1) * chart.width
}

fn clause_for(game: Game, before: [Bool], after: [Bool], row: Int, event: Event) -> Clause {
  proved require after == game.open()
  require before.size == after.size, 0 <= row < game.puzzle.chart.rows()
  claim result.event == event
  claim every at: Stitch {
    result.stitches.has(at)
      == (is_in_row(game.puzzle.chart, at, row) and has_happened(game, before, at, event))
  }

  width = game.puzzle.chart.width
  var stitches = List<Stitch>()
  for at in row * width..(row + 1) * width {
    if event_at(game, before, after, at) == event { stitches.push(at) }
  }

  Clause { event, stitches }
}

// Returns a clause for each kind of event in the row.
fn row_story(game: Game, before: [Bool], after: [Bool], row: Int) -> List<Clause> {
  proved require after == game.open()
  require before.size == after.size, 0 <= row < game.puzzle.chart.rows()

  // It tells nothing but what happened in this row, and leaves nothing out.
  claim every clause in result {
    not clause.stitches.is_empty() and every at in clause.stitches {
      is_in_row(game.puzzle.chart, at, row) and has_happened(game, before, at, clause.event)
    }
  }

  claim every at: Stitch {
    every event in Event.all {
      if is_in_row(game.puzzle.chart, at, row) and has_happened(game, before, at, event) {
        any clause in result { clause.event == event and clause.stitches.has(at) }
      }
    }
  }

  var clauses = List<Clause>()
  for event in Event.all {
    clause = clause_for(game, before, after, row, event)
    if not clause.stitches.is_empty() { clauses.push(clause) }
  }

  clauses
}

const screen_width = 80

// Puts the clauses beside a row's picture, and carries those that don't fit over to the next line.
// One that's too long for any line is broken between its words.
fn captioned(picture: Str, clauses: [Text]) -> List<Text> {
  var lines = List<Text>(), line = "{picture}  "
  for index, clause in clauses {
    whole = if index + 1 < clauses.size { " {clause}," } else { " {clause}" }
    is_too_long = picture.size + 2 + whole.size > screen_width
    pieces: List<Text> = if is_too_long { whole.words().map(word => " {word}") } else { [whole] }
    for piece in pieces {
      if line.size + piece.size > screen_width {
        lines.push(replace(edit line, " ".repeat(picture.size + 2)))
      }

      line.add(piece)
    }
  }

  lines.push(line.trim_end())
  lines
}

// The run that the last move set off, a row at a time, from where it starts to where it stops.
pub fn run(game: Game, before: [Bool]) -> List<Text> {
  require before.size == game.puzzle.target.size

  // There's a run to tell exactly when a stitch has come loose.
  claim result.is_empty() == every at, is_open in game.open() { before[at] or not is_open }

  chart = game.puzzle.chart
  after = game.open()
  stories = List.filled_by(chart.rows(), row => row_story(game, before, after, row))
  prove every at, is_open in after {
    if is_open and not before[at] { not stories[at / chart.width].is_empty() }
  }

  first = stories.find_where(story => not story.is_empty()) else return []
  last = stories.find_last_where(story => not story.is_empty()) else return []

  spec told = stories[first][0]
  prove has_happened(game, before, told.stitches[0], told.event)

  picture = compact(chart, game_looks(game))
  var lines: List<Text> = [picture[0]]
  for row in first..=last {
    lines.append(captioned(picture[row + 1], stories[row].map(clause => clause.words(chart))))
  }

  titled("The run", lines)
}

// How each stitch compares with the target.
fn differences(game: Game) -> List<Look> {
  claim result.size == game.puzzle.target.size
  claim every at, look in result {
    (look is :hole | :extra) == game.open()[at]
      and (look is :hole | :missing) == game.puzzle.target[at]
      and look is not :snagged | :pinned
  }

  claim game.is_won() == not (result.has(:missing) or result.has(:extra))

  open = game.open()
  List.filled_by(open.size, at => compared(open[at], game.puzzle.target[at]))
}

// How many stitches are open or not, and are wanted open or not.
spec fn stitch_count(game: Game, is_open: Bool, is_wanted: Bool) -> Int {
  target = game.puzzle.target
  range_list(0, target.size)
    .count(at => game.open().get(at) == is_open and target.get(at) == is_wanted)
}

pub fn comparison(game: Game) -> List<Text> {
  spec matched = stitch_count(game, true, true)
  spec lacking = stitch_count(game, false, true)
  spec unwanted = stitch_count(game, true, false)
  claim result.last() is some(line)
    and line == "Holes: {matched} right (O), {lacking} missing (-), {unwanted} extra (+)."

  chart = game.puzzle.chart
  target = game.puzzle.target
  open = game.open()
  looks = differences(game)
  yours = titled("Yours", compact(chart, lace_looks(open)))
  wanted = titled("Target", compact(chart, lace_looks(target)))
  difference = titled("Compared", compact(chart, looks))

  right = looks.count(look => look == :hole)
  missing = looks.count(look => look == :missing)
  extra = looks.count(look => look == :extra)
  var lines = side_by_side(side_by_side(yours, wanted), difference)
  lines.push("")
  lines.push("Holes: {right} right (O), {missing} missing (-), {extra} extra (+).")
  lines
}
