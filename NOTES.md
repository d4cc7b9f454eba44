# Notes

## Open questions
- SPEC.md says that a stitch comes loose *only if* it is snagged or everything holding it has let go.
  We take that as *exactly when*, unless it's pinned. The top row hangs from the needle, which never
  lets go, so a stitch there comes loose only by a snag.
- SPEC.md doesn't say who chooses the lace. Here the player picks it from a book of patterns, and the
  program knits a chart for it.

## Rules that must always hold
1. A stitch comes loose exactly when it is snagged or everything holding it has let go.
2. A pinned stitch never comes loose.
3. I win exactly when the open stitches match the target, with no hole missing and none extra.
4. Every target can be made with the pins and snags allowed.
5. I can never use more pins or snags than are allowed, and a refused move costs me nothing.
6. Undo is free: it gives back the sweater, the pins and the snags just as they were.
7. What's printed is true: the chart shows what holds what, and the run shows what came loose.
