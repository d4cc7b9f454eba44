// A page of the book: one of the nine patterns that it comes with, or a lace that a player loaded.
import ./chart { Chart }
import ./knit_design { suits }
import ./knit_drawing { knit_drawing }
import ./lace { Lace }
import ./lace_file { Contents, contents_fit_a_file, puzzle_fits_a_file }
import ./patterns { Pattern }
import ./puzzle { PinCount, Puzzle }

// What a player may call a lace of their own.
pub type Name = Text
  where 1 <= it.size <= 10,
    it.bytes.all(letter => letter is 'a'..='z'),
    Pattern.all.all(pattern => pattern.name != it)

pub type Page = built_in(Pattern) | loaded(Name, Contents)

pub fn Page.name(self) -> Str {
  match self {
    :built_in(pattern) => pattern.name
    :loaded(name, _) => name
  }
}

pub fn Page.has_own_chart(self) -> Bool { self is :loaded(_, :own_chart(_)) }

// The puzzle's target is the page's lace, and any number of pins that was chosen is the page's.
pub spec fn is_from(puzzle: Puzzle, page: Page) -> Bool {
  match page {
    :built_in(pattern) => suits(puzzle, pattern.design())
    :loaded(_, :drawing(lace, pins)) => puzzle.chart.width == lace.width
      and puzzle.target == lace.holes
      and puzzle.chosen_pins == pins
    :loaded(_, :own_chart(own)) => puzzle == own
  }
}

pub spec fn page_fits_a_file(page: Page) -> Bool {
  if page is :loaded(_, contents) { contents_fit_a_file(contents) } else { true }
}

pub fn Page.puzzle(self, seed: Int) -> Puzzle {
  claim never panics
  claim terminates
  claim is_from(result, self)
  claim if page_fits_a_file(self) { puzzle_fits_a_file(result) }

  match self {
    :built_in(pattern) => pattern.puzzle(seed)
    :loaded(_, :drawing(lace, pins)) => knit_drawing(lace, seed).with_pins(pins)
    :loaded(_, :own_chart(puzzle)) => puzzle
  }
}

// Whatever the seed, a drawing's number of pins changes neither its chart, its target nor its
// snags.
pub proof fn only_the_pins_differ(name: Name, lace: Lace, pins: PinCount, seed: Int) {
  spec plain = Page.loaded(name, :drawing(lace, none)).puzzle(seed)
  spec chosen = Page.loaded(name, :drawing(lace, pins)).puzzle(seed)
  claim chosen.chart == plain.chart and chosen.target == plain.target
  claim chosen.snags_allowed() == plain.snags_allowed()
  claim chosen.pins_allowed() == max(pins, plain.pins_allowed())
}

// The pins and the snags allowed. One of the nine needn't be knitted to tell.
pub fn Page.allowance(self, seed: Int) -> (Size, Size) {
  claim if @puzzle(seed) returns started {
    result == (started.pins_allowed(), started.snags_allowed())
  }

  if self is :built_in(pattern) { return (pattern.pins, pattern.snags) }
  puzzle = @puzzle(seed)
  (puzzle.pins_allowed(), puzzle.snags_allowed())
}

const max_seeds_tried = 100

// The next hundred seeds all give this one chart. No seed is known to be like that.
pub spec fn is_stuck_on(chart: Chart, page: Page, seed: Int) -> Bool {
  every step in 1..=100 { page.puzzle(seed +% step).chart == chart }
}

// The first seed after `seed` that gives some other chart. A small lace has so few charts that
// neighboring seeds can give the same one.
pub fn Page.next_seed(self, seed: Int, unlike: Chart) -> Int {
  claim never panics
  claim terminates
  claim @puzzle(result).chart != unlike or is_stuck_on(unlike, self, seed)
  claim if @puzzle(seed +% 1).chart != unlike { result == seed +% 1 }

  // Seeds are only labels, so it does no harm to wrap after the largest.
  for step in 1..max_seeds_tried {
    if @puzzle(seed +% step).chart != unlike { return seed +% step }
  }

  seed +% max_seeds_tried
}
