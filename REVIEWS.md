# Reviews
The owner has since decided all nine points below. Points 2, 3, 6 and 9 are fixed, 4 and 5 are given
as limits in README.md, and 1, 7 and 8 stay as they are.

## 2027-01-07, at 14b92de
**No bug found.**

### What was tried, on the built program
- Odd commands, names, arguments and seeds, bytes that aren't text, and the game piped into itself.
- Hints with spare pins, with too few left, with a pin in a hole, and after a win.
- 5,759 random drawings, each reknitted 7 times, and 500 reknits of a drawing of each of the nine.
  A separate count of the possible charts picked 120 drawings that have few, and each was reknitted
  300 times. `reknit` always changed the chart, and those 120 always took the fewest snags.
- The largest saved file, cut short at every byte. A file replaced during a game, and files with a
  byte-order mark, tabs or only carriage returns.
- Loading and saving through 14 kinds of link, on a pipe and a folder, and in folders that have odd
  names or have been removed.
- Eight games saving under the same 300 names at once. Each name was saved just once.
- 60 games stopped while they saved. No .lace file was left cut short.
- 1,000 of the largest drawings in the book. `patterns` takes about 0.6 s.

### For the owner to decide
1. **A `pins` line that gives too few is overruled without a word.** This is the open question in
   NOTES.md. On a chart that needs one pin, `pins 0` shows `Pins left: 1 of 1`, and `save` writes
   `pins 0`. Whoever drew the lace isn't told that their number wasn't used. Should they be?
2. **A hint can give a reason that's untrue.** Take a chart with only straight threads, a target of
   all of column a, and `pins 4`. After `pin a3`, `hint` says `One of your pins is needed somewhere
   else. Try: unpin a3`. The advice is right, but this chart needs no pin anywhere: the pin is
   blocking a hole. The ticket's third case expects these words with pins to spare, so it isn't
   counted as a bug, but a beginner may go looking for where the pin belongs.
3. **A hint can blame a harmless pin.** With those threads, a target of a1 to a3 and `pins 2`, type
   `pin e5` and `pin a2`. `hint` says to unpin e5, and then a2, though unpinning a2 alone would do.
   NOTES.md gives this rule. It costs the player one move.
4. **A file that's cut short can load as another puzzle.** If the cut falls at the end of the fifth
   row or a later one, it's a shorter lace with no `pins` line, and `pins 45` can be cut to `pins 4`.
   The format has no way to tell, so this could happen to a puzzle that's passed on.
5. **Ctrl-C or a kill during a save can leave a hidden file,** such as
   `.kite.lace.899e72d5d87de950.saving~`. The game never loads it, and the next save under that name
   removed it. The ticket says that a failed save leaves no part of a file. Does that cover this?
6. **On some shared folders, a save could replace a file that another program creates at that same
   moment.** The library's page on `save_new` says so, of disks with neither hard links nor a rename
   that refuses a taken name. This couldn't be tried here.

## 2027-01-07, at a2c7879
**No bug found.** This review looked where the one above didn't.

### What was tried, on the built program
- 200 whole sessions against a model, with 196,000 replies. They mixed moves and hints with `load`,
  `save`, `play`, `next`, `reknit` and `patterns`, made every pattern, and passed the largest seed.
  They had own charts that the knitter never lays, such as all crossings, and files that were
  rewritten, or removed and saved again, between loads.
- A separate count of the best charts for every 5 by 5 drawing. Each has at least 208. The 34 that
  have the fewest were reknitted 1,000 times each, always changed, and took the snags expected.
- Each file call of a save and a load, made to fail in turn by `strace --inject`. `Saved` always
  meant a whole file, `Can't write` left no new .lace file, and a refusal kept the game as it was.
- A folder that's renamed or swapped during a game, reached through a link, locked, or holding
  100,000 files. A file of 64 GB, too few file handles, and a save while another game's is stalled.
- A terminal: stopping and resuming, resizing, arrow keys, and Ctrl-D within a line. Pipes that are
  driven a line at a time or read slowly, CR LF, and laces named `help`, `quit` or `pins`.

### For the owner to decide
The six points above still stand. These two add to points 6 and 5:
- **The overwrite in point 6 has now been seen, on a simulated disk.** With hard links and the
  refusing rename both made to fail, and the plain rename held up for a second, a k.lace that
  another program wrote in that second was replaced, and the game said `Saved k.lace.` With either
  one working, it said `k.lace already exists.` It isn't counted as a bug, since it took a staged
  disk and README.md warns of it, but rule 8 says "never". Should `save` refuse on such a disk?
- **A failing disk can leave the hidden file of point 5 too,** after `Can't write k.lace.` That was
  seen only when asking for the file's details failed, and not when a write, sync or rename did.

These are new:

7. **A drawing can take an extra snag just so that it takes a pin.** The rows `O....`, `OO...`,
   `OOO..`, `OOOO.` and `OOOO.` get 1 pin and 2 snags, though the knitter could lay a chart that
   takes no pin and one snag. NOTES.md gives this rule, but the ticket asks for a pin only in the
   book's laces, and says to let the run do the work. By the count above, it costs about 1 in 1,400
   of the 5 by 5 drawings a snag or two.
8. **`reknit` loses an unsaved chart, and changes the other patterns' too.** With `--seed 1`, type
   `pin e5` and `reknit`. `undo` says `There's nothing to undo.`, as NOTES.md has it, and `play 1`
   and `play heart` now start on seed 2. To get the old chart back, the player has to restart with
   its seed, which loses the `made` marks.
9. **A misspelled `pins` line can be blamed on threads.** Add `pin 4`, or `pins 4` with an indent,
   to a saved raindrop. The refusal is `line 12: these threads have no row below them.` That's the
   right line, but it has no threads.
