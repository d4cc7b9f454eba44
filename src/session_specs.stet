// What the claims about a session mean. None of this is ever run.
part of session

// The session has just started this pattern, with nothing placed and nothing to undo.
spec fn is_fresh(session: Session, place: Int, seed: Int) -> Bool {
  session.place == place
    and session.seed == seed
    and not session.is_over
    and session.game.puzzle == session.page().puzzle(seed)
    and session.game.marks == Marks {}
    and session.game.past.is_empty()
}

// The session has just started this pattern again, and the player hasn't got the old chart back.
spec fn is_reknitted(session: Session, place: Int, old_seed: Int, old_chart: Chart) -> Bool {
  is_fresh(session, place, session.page().next_seed(old_seed, old_chart))
    and (session.game.puzzle.chart != old_chart or is_stuck_on(old_chart, session.page(), old_seed))
}

spec fn is_on_the_same_chart(before: Session, after: Session) -> Bool {
  after.place == before.place
    and after.seed == before.seed
    and after.game.puzzle == before.game.puzzle
    and after.is_over == before.is_over
}

// The book has the same pages, and none has lost its mark.
spec fn is_book_kept(before: Session, after: Session) -> Bool {
  after.book.pages == before.book.pages
    and every place in before.book.made { after.book.made.has(place) }
}

// Whether the game accepts a command.
spec fn accepts(game: Game, command: Command) -> Bool {
  match command {
    :move(move) => is_allowed(game, move)
    :undo => not game.past.is_empty()
    else => true
  }
}

// All that a command does once it's accepted, unless it's about a file.
spec fn is_obeyed(command: Command, before: Session, after: Session) -> Bool {
  is_book_kept(before, after) and match command {
    :move(move) => is_on_the_same_chart(before, after)
      and is_made(move, before.game.marks, after.game.marks)
      and after.game.past == before.game.past + [before.game.marks]
      and (after.book.made.has(after.place) or not after.game.is_won())
    :undo => is_on_the_same_chart(before, after)
      and before.game.past == after.game.past + [after.game.marks]
    :hint | :show | :list_patterns | :help => after == before
    :choose(place) => is_fresh(after, place, before.seed)
    :next_pattern if before.place + 1 < before.book.pages.size =>
      is_fresh(after, before.place + 1, before.seed)
    :next_pattern =>
      is_reknitted(after, 0, before.seed, before.book.pages[0].puzzle(before.seed).chart)
    :reknit if before.page().has_own_chart() => after == before
    :reknit => is_reknitted(after, before.place, before.seed, before.game.puzzle.chart)
    :quit => after.is_over and after.game == before.game
    :load(_) | :save(_) => false
  }
}

// The session has just added this lace to its book, and started it.
spec fn is_loaded(name: Name, contents: Contents, before: Session, after: Session) -> Bool {
  is_added(name, contents, after.place, before.book, after.book)
    and is_fresh(after, after.place, before.seed)
}
