# Lace from One Snag

A chain reaction puzzle for the terminal. Pin a few stitches and snag others, so that a plain sweater
unravels into lace. There are nine patterns, and each can be knitted on many different charts.

    stet build
    tmp/main                # starts with the first pattern, on a fresh chart
    tmp/main heart          # starts with the one that you name
    tmp/main --seed 1       # knits the chart below

## How to play
Each stitch (`.`) is held by the threads that come down to it. It lets go when you snag it, or when
everything holding it has let go, but never while it's pinned. Make the holes (`O`) match the target.

        Chart                  Target
        a   b   c   d   e      a b c d e
     1  .   .   .   .   .   1  . . O . .
        |   |   |   |   |   2  . . O . .
     2  .   .   .   .   .   3  . O O O .
        | /   / | \   \ |   4  . O O O .
     3  .   .   .   .   .   5  . . O . .
        |   |   |   |   |   6  . . . . .
     4  .   .   .   .   .
        | \ | / |     X
     5  .   .   .   .   .
        |   |   | / |   |
     6  .   .   .   .   .

Type `snag c1`, and the run splits three ways, but one branch slips through the crossing to e5. Type
`undo`, `pin e5` and `snag c1` to win.

| Command | What it does |
|-|-|
| `pin c4 e2`, `unpin c4` | Places pins, or takes them back |
| `snag c1` | Snags one or more stitches, prints the run, and compares it with the target |
| `undo`, `reset` | Takes back the last move, or all pins and snags, for free |
| `hint` | Suggests a next step |
| `show`, or an empty line | Shows the chart and the target |
| `patterns`, `play heart`, `next` | Lists the patterns, or starts one |
| `reknit` | Starts this pattern on a new chart |
| `help`, `quit` | Explains the game, or ends it |

## What's proved
These hold for every chart and target, in each call that returns:
- A stitch is open exactly when it has no pin, and is snagged or has lost everything that held it.
  Nothing opens above the highest snag.
- The game is won exactly when the open stitches match the target.
- Every target can be made with the pins and snags allowed, by moves that the game accepts.
- You never have more pins or snags in the sweater than are allowed.
- A refused move changes nothing, and undoing a move gives back the game exactly as it was.

## What's only tested or checked
- That a chart takes just its pattern's number of pins and snags, and has a merge and a crossing, is
  checked each time that one is knitted. That the knitter always finds such a chart is only tested.
- Reading commands, the hints, and all that's printed are only tested. One test wins 1,800 charts
  from nothing but the built program's output.
