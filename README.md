# Lace from One Snag

A chain reaction puzzle for the terminal. SPEC.md describes it.
