# Notes

## Rules that must always hold
1. A pinned stitch never comes loose. Any other does exactly when it is snagged or everything
   holding it has let go.
2. I win exactly when the open stitches match the target, with no hole missing and none extra.
3. Every target is exactly as it was drawn, and can be made with the pins and snags allowed.
4. The pins and snags allowed are the fewest that make the target. A `pins` line can add pins, and
   changes nothing else about the puzzle.
5. I can never use more pins or snags than are allowed, and a refused move, load or save costs me
   nothing.
6. Undo is free: it gives back the sweater, the pins and the snags just as they were.
7. What's printed is true: the chart shows what holds what, the run shows what came loose, and a
   hint gives a true reason.
8. Following the hints wins from any position.
9. A lace and a seed always give the same chart.
10. A puzzle that I save loads back with the same chart, target, pins and snags allowed.
11. Saving never replaces or removes a file that it didn't make, on any disk.

## Other rules
### Moves and hints
- The top row hangs from the needle, which never lets go, so only a snag drops a stitch there.
- An unpin needs a pin in each of its stitches, and a reset needs something to take back.
- A run starts as soon as its snag is made, so a pin has to be there first. Pulling out a pin lets
  go the run that it held, so one pin can't do the work of two.
- A command that names several stitches is one move: it's made, refused or undone as a whole. A
  stitch that's named twice counts once.
- A reset can be undone. Starting a pattern, a new chart or a loaded lace can't, and drops the game
  in progress.
- Hints cost nothing. `hint` names a wrong snag first, and then the earliest pin in one of the
  holes. It passes over spare pins while the pins left cover those still to be placed, and otherwise
  names the earliest. One that says to unpin a hole gives the reason `The target has a hole at a3.`

### The book and its charts
- Every pattern is open from the start. Those that were made are marked until the program ends, or
  until their name is loaded again. Marks and moves are never saved.
- Two seeds may happen to give the same chart. `reknit` moves on to the first later seed that
  changes it, and tries at most 100. After the last pattern, `next` goes back to the first and
  reknits that.
- If the knitter finds no chart for a seed, one of the book's nine is played on seed 0's, which the
  build knits.
- No drawing is refused as too hard. Its chart splits, merges and crosses, and lets the run do the
  work: of the charts that the knitter can lay, it takes a pin if any does, and then the fewest
  snags.
- `play` and `next` start a loaded lace as it was read. Loading its name again reads the file
  afresh, and keeps its number in the book.

### Files
- A name may be typed in either case. In lower case, it stands for NAME.lace.
- A file has its own chart if its second line has `|`, `/`, `\` or `X`.
- Spaces and carriage returns that end a line are ignored, and so are blank lines at the end. So is
  one UTF-8 byte order mark at the very start, which counts toward the size. `save` writes none.
- A `pins` line is the word in either case, one space, and one or two digits. It holds on every
  chart of its lace. Any other line that starts with `pin`, after any spaces, is refused with how to
  write this one.
- A number of pins that's too low for the chart gives way, with no notice. `Pins left` and
  `patterns` show the number allowed. `save` writes the line's own, with no leading zero, and writes
  no `pins` line for a lace that has none.
- A bad file is refused for its size first, then for its first wrong line, and last for having too
  few rows or no hole. The first row sets the width. A 21st row is a wrong line, and so is a line of
  threads with no row below it, or a blank line before the `pins` line.
- Only a last line that has nothing but threads in their places, within the chart's width, is said
  to have no row below it. Any other line there has a thread out of place, unless it's about pins.
- A folder or a pipe with a lace's name can't be read. To `save`, it already exists, as does any
  link.
- A link that leads to anything but a .lace file in the current folder gets `Can't read`, and the
  runtime says why on standard error.
- If the disk fails once the whole file is in place and synced, that counts as saved.

### The terminal
- Case and commas in a command don't matter. A mistake is explained on standard output, and the game
  goes on.
- The command line tries PATTERN as `play` would, and then as `load` would, whose refusal it gives.
- The game ends with 0 at `quit` or at the end of the input, won or not. A wrong argument, a PATTERN
  that's refused, or input that can't be read, ends it with 2, and is explained on standard error.
  Output that can't be written ends it with 101, or quietly with 141 if that's a closed pipe.
- A reply takes under a second, even for the largest lace.
- It prints whole lines, with no prompt. They fit in 80 columns, unless one quotes a long mistake.
