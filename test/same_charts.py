#!/usr/bin/env python3
"""Holds each seed to the chart that it has always given, so that a seed can be passed on.

A digest covers all that was printed. If only the words have changed, take the new one from a build
whose knitters haven't been touched.
"""
import hashlib
import itertools
import random

from program import output, write_lace

BOOK_DIGEST = "c04eb0a4e61d44788c9d1a7397666ab0bb2199c71f30aab75dea93600710496a"
DRAWINGS_DIGEST = "cc05c9528daf8c55963c2763dee1256d14fb41a5fe894697f5776ac775f1c52d"


def digest(games):
    return hashlib.sha256("".join(games).encode()).hexdigest()


def check_the_book():
    reknits = ["reknit"] * 100
    games = [output([f"play {number}", *reknits], "--seed", -50) for number in range(1, 10)]
    assert digest(games) == BOOK_DIGEST, digest(games)


def random_drawing(rng, width, height, density):
    """Its first stitch is a hole, since a lace needs one."""
    others = ["O" if rng.random() < density else "." for _ in range(width * height - 1)]
    stitches = "".join(["O", *others])
    return "\n".join(stitches[at:at + width] for at in range(0, len(stitches), width))


def check_drawings():
    """Knits a sparse, a middling and a dense drawing of every size, each on several seeds."""
    rng, commands = random.Random(1), []
    shapes = itertools.product(range(5, 12), range(5, 21), [0.1, 0.5, 0.9])
    for shape, letters in zip(shapes, itertools.product("abcdefg", repeat=3)):
        name = "".join(letters)
        write_lace(name, random_drawing(rng, *shape))
        commands += [f"load {name}", "reknit"]
    games = [output(commands, "--seed", seed) for seed in (-200, 2**63 - 200)]
    assert digest(games) == DRAWINGS_DIGEST, digest(games)


check_the_book()
check_drawings()
