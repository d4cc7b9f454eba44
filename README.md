# Lace from One Snag

A chain reaction puzzle for the terminal. Pin a few stitches and snag others, so that a plain
sweater unravels into lace. There are nine patterns, and each can be knitted on many different
charts. You can also draw your own lace, and save a puzzle to pass on.

    stet build
    tmp/main                # starts with the first pattern, on a fresh chart
    tmp/main heart          # starts with the one that you name or number
    tmp/main kite           # loads kite.lace, and starts with that
    tmp/main --seed 1       # knits the chart below

## How to play
Each stitch (`.`) is held by the threads that come down to it. It lets go when you snag it, or when
everything holding it has let go, but never while it's pinned. Make the holes (`O`) match the
target.

        Chart                  Target
        a   b   c   d   e      a b c d e
     1  .   .   .   .   .   1  . . O . .
        |   |   |   |   |   2  . . O . .
     2  .   .   .   .   .   3  . O O O .
        | /   / | \   \ |   4  . O O O .
     3  .   .   .   .   .   5  . . O . .
        |   |   |   |   |   6  . . . . .
     4  .   .   .   .   .
        | \ | / |     X
     5  .   .   .   .   .
        |   |   | / |   |
     6  .   .   .   .   .

Type `snag c1`, and the run splits three ways, but one branch slips through the crossing to e5. Type
`undo`, `pin e5` and `snag c1` to win.

| Command | What it does |
|-|-|
| `pin c4 e2`, `unpin c4` | Places pins, or takes them back |
| `snag c1` | Snags one or more stitches, prints the run, and compares it with the target |
| `undo`, `reset` | Takes back the last move, or all pins and snags, for free |
| `hint` | Suggests a next step |
| `show`, or an empty line | Shows the chart and the target |
| `patterns`, `play heart`, `next` | Lists the patterns, or starts one |
| `reknit` | Starts this pattern on a new chart |
| `load kite` | Adds kite.lace to the book until the program ends, and starts it |
| `save kite` | Writes this chart and its target to kite.lace, unless that exists |
| `help`, `quit` | Explains the game, or ends it |

## Your own lace
A name is 1 to 10 letters, a to z in either case, and isn't one of the book's nine. In lower case,
it stands for NAME.lace in the current folder. The file has 5 to 20 equal rows of 5 to 11 stitches,
with `O` or `o` for a hole and `.` for a whole stitch. It needs at least one hole, and has at most
10,000 bytes. Spaces and carriage returns that end a line are ignored, and so are blank lines at the
end. So is one UTF-8 byte order mark at the very start, which counts toward the size. `save` writes
none.

    A drawing       A lace with its own chart
    . . O . .       .   .   O   .   .
    . O . O .       |   | /   X   \ |
    . O . O .       .   O   .   O   .
    . . O . .       |   |   |   |   |
    . . . . .       .   O   .   O   .
                    |     X     |   |
                    .   .   O   .   .
                    |   |   | / |   |
                    .   .   .   .   .

- A **drawing** has only rows, and spaces don't matter. The program knits a chart for it, and allows
  the fewest pins and snags that make it on that chart, which may vary by seed.
- A file whose second line has `|`, `/`, `\` or `X` has its **own chart**, which is what `save`
  writes. Its rows have no indent and three spaces between stitches, and alternate with lines of
  threads, as on the screen. Every stitch below the top row needs a thread. It can't be reknitted.

Either form may end with one more line, straight after its last row, such as `pins 4`: the word in
either case, one space, and a number from 0 to 99 in one or two digits. The lace then allows that
many pins on every chart, and `save` writes the line too. On a chart that needs more, you get as
many as it needs. You needn't use them all, and `hint` passes over a spare one in a stitch that the
target leaves whole, so long as you have enough left to finish. Any other line that starts with
`pin`, after any spaces, is refused with how to write this one.

Loading a name again reads the file afresh, keeps its number and clears its `made` mark. A bad file
is refused with what's wrong, and its first wrong line. On the command line, a refusal goes to
standard error, and the exit code is 2.

`save` never replaces or removes a file that it didn't make, on any disk. It has these limits:
- On a disk without hard links, a save that's killed or whose disk fails may leave
  its new file cut short. Delete that before you save under its name again.
- A disk counts as having no hard links if it refuses a link twice running, and then does remove the
  temporary file. So one that has them, but fails in just that way and again as the file is written,
  could leave it cut short too.
- A file that's cut short may load as a smaller lace.
- A kill or a failing disk may leave a hidden temporary file, such as `.saving-123.lace`. The game
  never loads one, and you can delete it.

## What's proved
These hold for every target, on every chart of up to 26 columns and 99 rows whose threads each go
down one row and over at most one column. No other chart can be made.

**The puzzle**
- A stitch is open exactly when it has no pin, and is snagged or has lost everything that held it.
  Nothing opens above the highest snag.
- The game is won exactly when the open stitches match the target.
- Every target can be made with the pins and snags allowed, by moves that the game accepts. It can't
  be made with fewer snags.
- The pins allowed are the fewest that make the target, or the number on the lace's `pins` line if
  that's more. The book's nine have no such number.
- Only one choice of stitches makes the target within the allowance, apart from any spare pins in
  stitches that it leaves whole.
- From any position, a player who makes the move that each hint suggests is never refused, and wins.
- The reason that a hint gives is true of the stitch that it names. It says that a pin is needed
  somewhere else only if the target leaves that stitch whole, and you have too few left to finish.
- A hint names a wrong snag first, and then the earliest pin in one of the target's holes. It blames
  any other pin only if that isn't needed and you have too few left to finish. If the lace allows no
  spare pins, hints overlook no unneeded one.

**Moves**
- A pin or a snag is accepted exactly when its stitches are whole and unpinned, and you have enough
  left. An unpin needs a pin in each of its stitches, and a reset needs something to take back. The
  reason that the game finds for a refusal is true.
- A pin, a snag or an unpin changes the marks on the stitches that it names, and no others. A reset
  clears them all. No stitch has two marks, and you never have more than are allowed.
- A hole closes only by an undo or a reset, until you start another chart. A pin opens nothing.
- A refused move changes nothing, and undoing a move gives back the game exactly as it was.

**The conversation**
- Lines are read until you quit, or the input ends or can't be read. Each is answered, and the
  answer is printed. No argument or line crashes the program, so long as it has memory and can write
  its output.
- A mistyped line, a refusal, `hint`, `show`, `patterns` and `help` change nothing. `play`, `next`
  and `reknit` start a plain sweater, with that pattern's lace as its target.
- `reknit` changes the chart, unless the next hundred seeds all give that same one. On a lace with
  its own chart, it changes nothing.
- If a move sets off a run, the game writes a reply that starts with that run, and then has the
  comparison. That this is the reply that gets printed is only tested.
- A stitch's printed name is read as that stitch, and a list of names as just those stitches.
- The reply to a move that's made, an undo or `show` ends by announcing a win if the holes match the
  target, and otherwise with how many pins and snags are left. A pattern is marked as made exactly
  when a move has matched it, and only a load of its name clears the mark.

**Loading and saving**
- A lace that loads has just the holes that its file draws, and just its threads if it has its own
  chart. That `/` and `\` mean the same in a file as on the screen is only tested.
- It's started on a plain sweater, so all of the above holds: it can be made with the pins and snags
  allowed.
- It has a number of pins exactly when its last line gives one, and keeps that after `play`, `next`
  and `reknit`. On every seed, a drawing has the same chart, target and snags allowed with the
  number as without it.
- It takes the place of the lace with its name, or else the next number, and isn't marked as made.
  The rest of the book stays as it was.
- The reason that the game finds for refusing a file is true of the line that it blames, if it's
  about pins or threads. If that line starts with `pin`, after any spaces, the reason is about pins.
- A refused load changes nothing in the game or the book, and nor does any save.
- If the game says `Saved`, it has written the present puzzle. Whichever puzzle that is, the text is
  a good .lace file, which gives the same chart, target, pins and snags allowed. It ends with a
  `pins` line, in lower case, exactly when the lace has a number.
- The program takes a name only by creating a new file or a hard link, both of which the system
  refuses if the name is taken. It renames nothing, opens no other file for writing, and removes a
  name only after creating a file under it.

**The pictures**
- The picture of a chart shows every thread and no other, and has each stitch under its column's
  letter, beside its row's number.
- The stitches that are picked to be drawn as holes, snags and pins, or as missing and extra, are
  the right ones. So are the comparison's three counts.
- There's a run to tell exactly when a stitch came loose. Each row's story has just the stitches
  that were snagged, let go, were saved by a pin or hung on by another thread.

## What's only tested or checked
- That a chart for one of the nine takes just its pattern's number of pins and snags, and has a
  split, a merge and a crossing, is checked each time that one is knitted. If the knitter gives up,
  you get a spare chart that the build knitted and checked. That no seed needs the spare, and that
  `reknit` finds another chart within its hundred seeds, are only tested, on a sample of seeds.
- That a drawing's chart has a split, a merge and a crossing is checked each time too. Failing that,
  you'd get a plain spare chart, which is tested at every size. That no drawing needs it, that
  `reknit` finds another chart, and that a drawing of one of the book's laces takes a pin and no
  more snags than there, are only tested, on samples.
- That every good drawing loads, that every bad file is refused, which line is blamed, and the other
  reasons for a refusal, are only tested. One test compares 4,000 files with a separate model of
  the format.
- That `save` succeeds when the name is free, that `load` can read a file that's there, and that
  both use the file with the name that you typed, are only tested.
- That a failed or killed save leaves no part of a file on a disk with hard links, and that just one
  of several games can save under a name, are only tested. So is the reply when another program
  takes the name during a save. One test has that happen after each system call, on a disk that's
  made to refuse hard links, and is skipped where strace can't run.
- Splitting a line into words, which word is which command, and which pattern a name or a number
  picks, are only tested. So are reading the book's drawings, the arguments, the exit codes, and the
  speed on the largest laces.
- Putting single pictures and stories together into a board, a run or a comparison is only tested:
  which ones are shown, how they stand side by side, and that they fit in 80 columns. So are the
  words of a title, a run, a refusal and the list of patterns, and the drawing of the finished
  sweater.
- One test wins 1,800 charts from nothing but the built program's output. Another makes 28,000
  random moves, and checks each reply, and a hint after it, against a separate model of the rules.
