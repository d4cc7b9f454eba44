# Notes

## Open questions
- When does a disk count as having no hard links? Some shared folders refuse one with an error that
  looks just like a failing disk's. Saving has to work there, so a disk counts if it refuses the
  link twice running, and then does remove the temporary file. A disk with hard links that failed
  in just that way, and then again as the file was written, could leave it cut short.

## Rules that must always hold
1. A stitch comes loose exactly when it is snagged or everything holding it has let go.
2. A pinned stitch never comes loose.
3. I win exactly when the open stitches match the target, with no hole missing and none extra.
4. Every target can be made with the pins and snags allowed.
5. I can never use more pins or snags than are allowed, and a refused move costs me nothing.
6. Undo is free: it gives back the sweater, the pins and the snags just as they were.
7. What's printed is true: the chart shows what holds what, and the run shows what came loose.
8. A puzzle that I save loads back with the same chart, target, pins and snags allowed, and saving
   never replaces or removes a file that it didn't make, on any disk.
9. Every lace that loads is my target exactly as drawn, and can be made with the pins and snags
   allowed.
10. A refused load or save costs me nothing.
11. A `pins` line changes neither the target nor the snags allowed, and a drawing gets the same
    chart for each seed as it does without it.
12. The book's nine, and every file without that line, allow the fewest pins that make the target,
    and are saved without the line.
13. The reason that a hint gives is true, and following the hints wins from any position.
14. A file that loaded in an earlier version gives the same puzzle for each seed.

## Other rules
- The top row hangs from the needle, which never lets go, so only a snag drops a stitch there.
- The snags allowed are the fewest that make the target. A chart has one solution, apart from spare
  pins in stitches that the target leaves whole.
- A thread goes down one row, and over at most one column.
- Any stitch can be snagged or pinned, in any row, unless it's already a hole or has a pin in it.
- A run starts as soon as its snag is made, so a pin has to be there first.
- Pulling out a pin lets go the run that it held, so one pin can't do the work of two.
- A command that names several stitches is one move: it's made, refused or undone as a whole. A
  stitch that's named twice counts once.
- Case and commas in a command don't matter. A mistake is explained on standard output, and the game
  goes on.
- A reset can be undone. Starting a pattern or a new chart can't, and clears the moves to undo.
- Hints cost nothing. One that says to unpin a hole gives the reason `The target has a hole at a3.`
- `hint` names a wrong snag first, and then the earliest pin in one of the holes. It passes over
  spare pins while the pins left cover those still to be placed, and otherwise names the earliest.
- A pattern and a seed always give the same chart, and two seeds may happen to give the same one.
  `reknit` moves on to the first later seed that changes the chart, and tries at most 100. After the
  last pattern, `next` goes back to the first and reknits that.
- If the knitter finds no chart for a seed, one of the book's nine is played on seed 0's, which the
  build knits.
- Every pattern is open from the start. Those that were made are marked until the program ends, or
  until their name is loaded again. Marks and moves are never saved.
- No drawing is refused as too hard. Its chart splits, merges and crosses, and lets the run do the
  work: of the charts that the knitter can lay, it takes a pin if any does, and then the fewest
  snags. So a drawing of one of the book's laces takes a pin, and no more snags than there.
- `play` and `next` start a loaded lace as it was read. A load, like them, drops the game in
  progress.
- A folder or a pipe with a lace's name can't be read. To `save`, it already exists, as does any
  link.
- A link that leads to anything but a .lace file in the current folder gets `Can't read`, and the
  runtime says why on standard error.
- A number of pins that's too low for the chart gives way, with no notice. `Pins left` and
  `patterns` show the number allowed. `save` writes the line's own, with no leading zero.
- If the disk fails once the whole file is in place and synced, that counts as saved.
- The command line tries PATTERN as `play` would, and then as `load` would, whose refusal it gives.
- A bad file is refused for its size first, then for its first wrong line, and last for having too
  few rows or no hole. The first row sets the width. A 21st row is a wrong line, and so is a line of
  threads with no row below it, or a blank line before the `pins` line.
- Only a last line that has nothing but threads in their places, within the chart's width, is said
  to have no row below it. Any other line there has a thread out of place, unless it's about pins.
- The game ends with 0 at `quit` or at the end of the input, won or not. A wrong argument, a PATTERN
  that's refused, or input that can't be read, ends it with 2. Output that can't be written ends it
  with 101, or quietly with 141 if that's a closed pipe.
- A reply takes under a second, even for the largest lace.
- It prints whole lines, with no prompt. They fit in 80 columns, unless one quotes a long mistake.
