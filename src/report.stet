// Tells the player what a run did, and how the sweater compares with the target.
import ./chart { Stitch }
import ./game { Game }
import ./picture { compact, compared, game_looks, lace_looks, side_by_side, titled }

// What a run does to a stitch that it reaches, with the words for one such stitch and for several.
table Event | one: Str     | several: Str {
  snagged   | "is snagged" | "are snagged"
  lets_go   | "lets go"    | "let go"
  pinned    | "is pinned"  | "are pinned"
  hangs_on  | "hangs on"   | "hang on"
}

// `before` and `after` say which stitches were open on either side of the move.
fn event_at(game: Game, before: [Bool], after: [Bool], at: Stitch) -> Event? {
  chart = game.puzzle.chart
  if before[at] { return none }
  if after[at] {
    return if game.marks.snags.has(at) { :snagged } else { :lets_go }
  }

  if not chart.holders[at].any(holder => after[holder] and not before[holder]) { return none }
  if chart.is_let_go(after, at) { :pinned } else { :hangs_on }
}

// Returns a clause for each kind of event in the row.
fn row_story(game: Game, before: [Bool], after: [Bool], row: Int) -> List<Text> {
  chart = game.puzzle.chart
  stitches = List.filled_by(chart.width, column => Stitch(row * chart.width + column))
  var clauses = List<Text>()
  for event in Event.all {
    met = stitches.filter(at => event_at(game, before, after, at) == event)
    if met.is_empty() { continue }
    clauses.push("{chart.names(met)} {if met.size == 1 { event.one } else { event.several }}")
  }

  clauses
}

const screen_width = 80

// Puts the clauses beside a row's picture, and carries those that don't fit over to the next line.
fn captioned(picture: Str, clauses: [Text]) -> List<Text> {
  var lines = List<Text>(), line = "{picture}  "
  for index, clause in clauses {
    piece = if index + 1 < clauses.size { " {clause}," } else { " {clause}" }
    if line.size + piece.size > screen_width {
      lines.push(replace(edit line, " ".repeat(picture.size + 2)))
    }

    line.add(piece)
  }

  lines.push(line.trim_end())
  lines
}

// The run that the last move set off, a row at a time, from where it starts to where it stops.
pub fn run(game: Game, before: [Bool]) -> List<Text> {
  chart = game.puzzle.chart
  after = game.open()
  stories = List.filled_by(chart.rows(), row => row_story(game, before, after, row))
  first = stories.find_where(story => not story.is_empty()) else return []
  last = stories.find_last_where(story => not story.is_empty()) else return []

  picture = compact(chart, game_looks(game))
  var lines: List<Text> = [picture[0]]
  for row in first..=last { lines.append(captioned(picture[row + 1], stories[row])) }
  titled("The run", lines)
}

pub fn comparison(game: Game) -> List<Text> {
  chart = game.puzzle.chart
  target = game.puzzle.target
  open = game.open()
  looks = List.filled_by(open.size, at => compared(open[at], target[at]))
  yours = titled("Yours", compact(chart, lace_looks(open)))
  wanted = titled("Target", compact(chart, lace_looks(target)))
  difference = titled("Compared", compact(chart, looks))

  right = looks.count(look => look == :hole)
  missing = looks.count(look => look == :missing)
  extra = looks.count(look => look == :extra)
  var lines = side_by_side(side_by_side(yours, wanted), difference)
  lines.push("")
  lines.push("Holes: {right} right (O), {missing} missing (-), {extra} extra (+).")
  lines
}
