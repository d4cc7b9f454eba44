# Lace from One Snag

This is a chain reaction puzzle for the terminal. In knitting, a dropped stitch lets go of the
stitch below it, and the run travels down the fabric. You pin a few stitches and snag others, so
that a plain sweater unravels into lace. The book has nine patterns, each on many different charts,
and you can draw your own.

## Your first puzzle
Build the game, and start it.

```sh
stet build
tmp/main --seed 1
```

It shows the chart of a sweater, and the lace to make.

```text
    Chart                  Target
    a   b   c   d   e      a b c d e
 1  .   .   .   .   .   1  . . O . .
    |   |   |   |   |   2  . . O . .
 2  .   .   .   .   .   3  . O O O .
    | /   / | \   \ |   4  . O O O .
 3  .   .   .   .   .   5  . . O . .
    |   |   |   |   |   6  . . . . .
 4  .   .   .   .   .
    | \ | / |     X
 5  .   .   .   .   .
    |   |   | / |   |
 6  .   .   .   .   .
```

Each stitch (`.`) is held by the threads that come down to it. It lets go when you snag it, or when
everything holding it has let go, but never while it's pinned. You win when the holes (`O`) match
the target, and here you have one pin and one snag to do it with.

1. Type `snag c1`. The run splits three ways, but one branch slips through the crossing to e5.
2. Type `undo`, which is always free.
3. Type `pin e5` to stop that branch, and then `snag c1` to win.

| Command | What it does |
|-|-|
| `pin e5`, `unpin e5` | Places pins in the stitches that you name, or takes them back |
| `snag c1` | Snags the stitches that you name, prints the run, and compares it with the target |
| `undo`, `reset` | Takes back the last move, or all pins and snags |
| `hint` | Suggests a next step |
| `show`, or an empty line | Shows the chart and the target |
| `patterns`, `play heart`, `next` | Lists the patterns, or starts one |
| `reknit` | Starts this pattern on a new chart |
| `save mine` | Writes this puzzle to mine.lace, unless that exists |
| `load mine` | Adds mine.lace to the book until the program ends, and starts it |
| `help`, `quit` | Explains the game, or ends it |

Without `--seed`, you get fresh charts each time. To start with another pattern, give its name or
its number, as in `tmp/main heart`.

## Your own lace
Draw a lace with `O` or `o` for a hole and `.` for a whole stitch. Spaces don't matter. The game
knits a chart for it, and allows the fewest pins and snags that make it on that chart.

```sh
cat > ring.lace <<'END'
. . O . .
. O . O .
. O . O .
. . O . .
. . . . .
END
tmp/main ring
```

A lace can also have its own chart, which is what `save` writes, and which can't be reknitted. Its
rows have no indent and three spaces between stitches, with a line of threads between each two.
Every stitch below the top row needs a thread.

```sh
cat > kite.lace <<'END'
.   .   O   .   .
|   | /   X   \ |
.   O   .   O   .
|   |   |   |   |
.   O   .   O   .
|     X     |   |
.   .   O   .   .
|   |   | / |   |
.   .   .   .   .
pins 4
END
tmp/main kite
```

Either kind may end with a line such as `pins 4`, straight after its last row, to allow from 0 to 99
pins. You needn't use them all, and if the chart needs more, you get as many as it needs.

A lace has 5 to 20 equal rows of 5 to 11 stitches, and at least one hole. Its file is in the current
folder, and has at most 10,000 bytes. Its name is 1 to 10 letters from a to z, and isn't one of the
book's nine. If a file is refused, the game says why, and names its first wrong line.

### Limits on saving
`save` never replaces or removes a file that it didn't make, on any disk. But it has these limits.
- On a disk without hard links, a save that's killed or whose disk fails may leave its new file cut
  short. Delete that before you save under its name again.
- A disk counts as having no hard links if it refuses a link twice running, and then does remove the
  temporary file. So one that has them, but fails in just that way and again as the file is written,
  could leave it cut short too.
- A file that's cut short may load as a smaller lace.
- A kill or a failing disk may leave a hidden temporary file, such as `.saving-123.lace`. The game
  never loads one, and you can delete it.

## What's proved
`stet prove` proves the following for every target, on every chart of up to 26 columns and 99 rows
whose threads go down one row and over at most one column. No other chart can be made.

**The puzzle is fair.** Stitches come loose just as the rule above says, and you win exactly when
the holes match the target. Every target can be made with the pins and snags allowed, which are the
fewest that make it unless its file adds pins. Apart from spare pins, it has only one solution.

**Moves are safe.** You can pin or snag any whole stitch that has no pin, so long as you have enough
left. That marks no other stitch. A refused move or a mistyped line changes nothing, and undo gives
back the game exactly as it was.

**Hints work.** The reason that each one gives is true, and following them wins from any position.

**Charts and runs are true.** A chart shows every thread and no other, and each row of a run tells
what happened to just the stitches that the run reached. The counts of right, missing and extra
holes are correct, and so are those of the pins and snags that you have left.

**Files are faithful.** A lace that loads has just the holes, threads and number of pins that its
file gives. If the game says `Saved`, it has written a text that loads back as the same puzzle. A
save or a refused load changes nothing in the game. A file's name is only ever taken by calls that
the system refuses if it's in use.

**Every line is answered.** No argument or line crashes the program, so long as it has memory and
can write its output.

## What's only tested
`stet test --scripts` tests the rest, partly against separate models of the rules and of the files.

**Knitting.** Each chart is checked as it's knitted, for a split, a merge and a crossing, and each
of the book's for its pattern's pins and snags. If the knitter gives up, you get a spare chart. Only
samples show that no seed needs one, that `reknit` finds another chart within a hundred seeds, and
that a seed gives the chart that it always has. The same goes for a drawing of one of the book's
laces taking a pin, and no more snags than there.

**Loading.** It's only tested that every good drawing loads, and that every bad file is refused at
the right line. A reason about pins or threads is proved true of its line, and the others are
tested.

**The disk.** It's only tested that `load` and `save` use the file that you named and succeed when
they should, that just one of several games can save under a name, and that a failed save leaves no
part of a file on a disk with hard links. One of these tests is skipped where strace can't run.

**Words and layout.** Reading a command, the arguments and the book's drawings is only tested. So
are the exit codes, the speed, the wording of runs, refusals and lists, the picture of the finished
sweater, and how pictures are put together into a reply of at most 80 columns.
