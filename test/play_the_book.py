#!/usr/bin/env python3
"""Wins every pattern of the built program, knowing only what it prints.

It reads the threads and the target off the screen, so a chart that was drawn wrongly would lose.
"""
from program import replies

PATTERNS = 9
CHARTS_PER_PATTERN = 200


def play(pattern_number, commands):
    """Returns the pattern's first board, and then the reply to each command."""
    return replies([f"play {pattern_number}", *commands], "--seed", 0)[1:]


def solve(board):
    """Returns the commands that win a board."""
    lines = board.split("\n\n")[1].splitlines()
    split = lines[0].index("Target") - 4
    chart = [line[:split].ljust(split) for line in lines[2:]]
    target = [line[split:].split()[1:] for line in lines[2:] if line[split:]]
    pins, snags, threads = [], [], "".join(chart)
    assert "X" in threads and ("/" in threads or "\\" in threads)

    for row, symbols in enumerate(target):
        above = chart[2 * row - 1] if row > 0 else " " * split
        for column, symbol in enumerate(symbols):
            x = 4 + 4 * column
            leads = [(-1, above[x - 2] in "\\X"), (0, above[x] == "|"), (1, above[x + 2] in "/X")]
            holders = [target[row - 1][column + step] for step, is_there in leads if is_there]
            assert bool(holders) == (row > 0)
            is_let_go = set(holders) == {"O"}
            if is_let_go != (symbol == "O"):
                (pins if is_let_go else snags).append(f"{chr(ord('a') + column)}{row + 1}")

    # The snags are made one at a time, from the bottom up, which has to work too.
    return ["pin " + " ".join(pins)] + [f"snag {name}" for name in reversed(snags)]


for number in range(1, PATTERNS + 1):
    boards = play(number, ["reknit"] * (CHARTS_PER_PATTERN - 1))
    # A knitter that gave up would hand out its spare chart, which is seed 0's.
    charts = [board.split("\n\n")[1] for board in boards]
    assert charts.count(charts[0]) == 1, number
    commands = [command for board in boards for command in solve(board) + ["reknit"]]
    wins = sum("stitch for stitch!" in reply for reply in play(number, commands))
    assert wins == CHARTS_PER_PATTERN, number
