#!/usr/bin/env python3
"""Holds each seed to the chart that it has always given, so that a seed can be passed on.

A digest covers all that was printed. If only the words have changed, take the new one from a build
whose knitters haven't been touched.
"""
import hashlib

from program import output

BOOK_DIGEST = "c04eb0a4e61d44788c9d1a7397666ab0bb2199c71f30aab75dea93600710496a"


def digest(games):
    return hashlib.sha256("".join(games).encode()).hexdigest()


def check_the_book():
    reknits = ["reknit"] * 100
    games = [output([f"play {number}", *reknits], "--seed", -50) for number in range(1, 10)]
    assert digest(games) == BOOK_DIGEST, digest(games)


check_the_book()
