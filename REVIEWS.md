# Reviews

## 2027-01-07, at 14b92de
**No bug found.**

### What was tried, on the built program
- Odd commands, names, arguments and seeds, bytes that aren't text, and the game piped into itself.
- Hints with spare pins, with too few left, with a pin in a hole, and after a win.
- 5,759 random drawings, each reknitted 7 times, and 500 reknits of a drawing of each of the nine.
  A separate count of the possible charts picked 120 drawings that have few, and each was reknitted
  300 times. `reknit` always changed the chart, and those 120 always took the fewest snags.
- The largest saved file, cut short at every byte. A file replaced during a game, and files with a
  byte-order mark, tabs or only carriage returns.
- Loading and saving through 14 kinds of link, on a pipe and a folder, and in folders that have odd
  names or have been removed.
- Eight games saving under the same 300 names at once. Each name was saved just once.
- 60 games stopped while they saved. No .lace file was left cut short.
- 1,000 of the largest drawings in the book. `patterns` takes about 0.6 s.

### For the owner to decide
1. **A `pins` line that gives too few is overruled without a word.** This is the open question in
   NOTES.md. On a chart that needs one pin, `pins 0` shows `Pins left: 1 of 1`, and `save` writes
   `pins 0`. Whoever drew the lace isn't told that their number wasn't used. Should they be?
2. **A hint can give a reason that's untrue.** Take a chart with only straight threads, a target of
   all of column a, and `pins 4`. After `pin a3`, `hint` says `One of your pins is needed somewhere
   else. Try: unpin a3`. The advice is right, but this chart needs no pin anywhere: the pin is
   blocking a hole. The ticket's third case expects these words with pins to spare, so it isn't
   counted as a bug, but a beginner may go looking for where the pin belongs.
3. **A hint can blame a harmless pin.** With those threads, a target of a1 to a3 and `pins 2`, type
   `pin e5` and `pin a2`. `hint` says to unpin e5, and then a2, though unpinning a2 alone would do.
   NOTES.md gives this rule. It costs the player one move.
4. **A file that's cut short can load as another puzzle.** If the cut falls at the end of the fifth
   row or a later one, it's a shorter lace with no `pins` line, and `pins 45` can be cut to `pins 4`.
   The format has no way to tell, so this could happen to a puzzle that's passed on.
5. **Ctrl-C or a kill during a save can leave a hidden file,** such as
   `.kite.lace.899e72d5d87de950.saving~`. The game never loads it, and the next save under that name
   removed it. The ticket says that a failed save leaves no part of a file. Does that cover this?
6. **On some shared folders, a save could replace a file that another program creates at that same
   moment.** The library's page on `save_new` says so, of disks with neither hard links nor a rename
   that refuses a taken name. This couldn't be tried here.
