// What the game tells a player about itself.

pub const welcome = """
  LACE FROM ONE SNAG

  Snag a stitch, and a run travels down the threads: a stitch lets go once
  everything holding it has. A pinned stitch never does. Place your pins, then
  snag, so that the holes (O) match the target exactly.

  Type one command on each line, such as "pin b4", "snag c1", "undo" or "help".
  """

pub const help = """
  Each stitch (.) is held by the threads that come down to it from the row above:

    .          .          .   .       .   .
    |          | \\        | /           X
    .          .   .      .           .   .
    plain      split      merge       cross

  A run takes both sides of a split, and changes sides at a cross. It passes a
  merge only if all of the stitches above have let go. The top row is on the
  needle, so only a snag can drop it. You can snag a stitch in any row.
  A hole is O, a snagged stitch is @, and a pin is P.

    pin c4 e2    (p)  pin one or more stitches, before a run gets there
    snag c1      (s)  snag one or more stitches, and watch the run
    unpin c4          take a pin back, which lets go any run that it held
    undo         (u)  take back your last move, for free
    reset             take back all of your pins and snags
    hint              suggest a next step
    show              show the chart and the target, as an empty line does
    patterns          list the patterns
    play heart        start a pattern, by its name or its number
    next              start the next pattern
    reknit            start this pattern on a new chart
    load kite         add kite.lace to the book, and start it
    save kite         write this chart and its target to a new file, kite.lace
    quit         (q)  stop

  To draw a lace of your own, make a file such as kite.lace with 5 to 20 equal
  rows of 5 to 11 stitches. Write O for a hole, and a dot for a whole stitch.
  To choose how many pins come with it, from 0 to 99, put a line such as
  "pins 4" straight after the last row. You always get enough to make it.
  """
