// The book of patterns, and which of them the player has made.
import ./lace_file { Contents, contents_fit_a_file }
import ./page { Name, Page, page_fits_a_file }
import ./patterns { Pattern }

// `made` has places in the book, which are counted from 0.
pub type Book { pub readonly pages: List<Page>, pub readonly made: List<Size> = [] }
  claim every page in @pages { page_fits_a_file(page) }
  claim @made.all_distinct(place => place) and @made.all(place => place < @pages.size)

pub fn Book.new() -> Book {
  claim result.pages.size == Pattern.all.size and result.made.is_empty()
  claim every pattern: Pattern { result.pages[Int(pattern)] == :built_in(pattern) }

  Book { pages: Pattern.all.map(pattern => Page.built_in(pattern)) }
}

// Adds a lace, or replaces the one that has its name, and returns its place.
pub fn Book.add(edit self, name: Name, contents: Contents) -> Size {
  proved require contents_fit_a_file(contents)
  claim terminates
  claim is_added(name, contents, result, old self, self)
  claim @made == (old @made).filter(other => other != result)

  place = @pages.find_where(page => page.name() == name) else @pages.size
  page = Page.loaded(name, contents)
  if place < @pages.size { @pages[place] = page } else { @pages.push(page) }
  @made = @made.filter(other => other != place)
  place
}

// The lace took the place of the one with its name, or else the next one, and it isn't marked as
// made. The rest of the book is as it was.
pub spec fn is_added(
  name: Name,
  contents: Contents,
  place: Int,
  before: Book,
  after: Book,
) -> Bool {
  place == (before.pages.find_where(page => page.name() == name) else before.pages.size)
    and after.pages.size == max(before.pages.size, place + 1)
    and after.pages[place] == :loaded(name, contents)
    and every other, page in before.pages { other == place or after.pages[other] == page }
    and every other: Size {
      after.made.has(other) == (before.made.has(other) and other != place)
    }
}

pub fn Book.mark_as_made(edit self, place: Size) {
  require place < @pages.size

  @made.push_unique(place)
}

pub fn Book.is_all_made(self) -> Bool { @made.size == @pages.size }

// A line for each pattern, with the pins and snags that it allows on this seed's chart.
pub fn Book.listing(self, seed: Int) -> Text {
  var lines: List<Text> = ["   Pattern    Pins  Snags"]
  for place, page in @pages {
    (pins, snags) = page.allowance(seed)
    label = "{"{place + 1}".pad_end(2)} {page.name()}"
    line = "{label.pad_end(14)}{"{pins}".pad_start(4)}{"{snags}".pad_start(7)}"
    lines.push(if @made.has(place) { "{line}  made" } else { line })
  }

  "{lines.join("\n")}\n\nChoose one by its name or its number, as in: play heart"
}
