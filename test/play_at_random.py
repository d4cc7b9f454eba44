#!/usr/bin/env python3
"""Makes random moves in the built program, and checks each reply against a model of the rules.

The model learns the threads and the target from the first screen. This covers what the proofs leave
out: the words of a reply, and how its pictures are put together on charts of the real size.
"""
import random
import re

from program import replies, write_lace

PATTERNS = "raindrop wishbone trellis fir heart jellyfish butterfly owl snowflake".split()
CHARTS_PER_PATTERN = 10
MOVES = 200

# Drawings of the largest size. Each row of the bars takes 11 pins or 11 snags.
DRAWINGS = {
    "noise": ["".join(random.Random(row).choices("O.", k=11)) for row in range(20)],
    "bars": ["O" * 11, "." * 11] * 10,
}

# These end with a line of pins, which may be too few for the chart, or leave some to spare.
DROP = ["..O..", ".OOO.", ".OOO.", "OOOOO", "..O..", "....."]
CHOSEN_PINS = {"bare": 0, "snug": 5, "roomy": 99}
DRAWINGS.update({lace: DROP + [f"pins {pins}"] for lace, pins in CHOSEN_PINS.items()})

# Each list has its stitches in the order that they were marked.
NO_MARKS = {"pin": [], "snag": []}

# What a run says of one stitch, and of several.
EVENTS = {
    "is snagged": "are snagged",
    "lets go": "let go",
    "is pinned": "are pinned",
    "hangs on": "hang on",
}


def name(row, column):
    return f"{chr(ord('a') + column)}{row + 1}"


def read_pictures(paragraph):
    """Returns the pictures that stand side by side, each as a symbol for every stitch's name."""
    letters, *lines = paragraph.splitlines()[1:]
    pictures = []
    for heading in re.finditer(r"a(?: +[b-z])+", letters):
        places = [x for x in range(*heading.span()) if letters[x] != " "]
        rows = [(line[places[0] - 4:places[0]].strip(), line) for line in lines]
        pictures.append({letters[x] + row: line[x] for row, line in rows if row for x in places})
    return pictures


def read_run(paragraph):
    """Returns what a run says of each stitch, in the words for one stitch."""
    told = {}
    unwrapped = " ".join(paragraph.split())
    for names, words in re.findall(r"((?:[a-z]\d+ )+)([a-z]+ [a-z]+)", unwrapped):
        one = next(one for one, several in EVENTS.items() if words in (one, several))
        assert (words == one) == (len(names.split()) == 1) and not told.keys() & names.split()
        told.update(dict.fromkeys(names.split(), one))
    return told


class Model:
    def __init__(self, pattern, board):
        paragraph = board.split("\n\n")[1]
        symbols = read_pictures(paragraph)[1]
        self.pattern = pattern
        self.target = {at for at in symbols if symbols[at] == "O"}
        self.holders = {}
        lines = [line.ljust(80) for line in paragraph.splitlines()[1:]]
        width = sum(at[1:] == "1" for at in symbols)
        for row in range(len(symbols) // width):
            for column in range(width):
                above, x = lines[2 * row] if row else " " * 80, 4 + 4 * column
                leads = [above[x - 2] in "\\X", above[x] == "|", above[x + 2] in "/X"]
                steps = [step for step in (-1, 0, 1) if leads[step + 1]]
                self.holders[name(row, column)] = {name(row - 1, column + step) for step in steps}

        let_go = {at for at, holders in self.holders.items() if holders and holders <= self.target}
        self.solution = {"pin": let_go - self.target, "snag": self.target - let_go}
        self.allowed = {verb: len(stitches) for verb, stitches in self.solution.items()}
        self.allowed["pin"] = max(self.allowed["pin"], CHOSEN_PINS.get(pattern, 0))
        self.marks, self.past = NO_MARKS, []

    def holes(self):
        holes = set(self.marks["snag"])
        while True:
            let_go = {at for at, holders in self.holders.items() if holders and holders <= holes}
            loose = let_go.difference(holes, self.marks["pin"])
            if not loose:
                return holes
            holes |= loose

    def left(self, verb):
        return self.allowed[verb] - len(self.marks[verb])

    def refusal(self, verb, names):
        """Returns how the reply starts if the move is refused."""
        if verb == "undo":
            return None if self.past else "There's nothing to undo."
        if verb == "reset":
            return None if any(self.marks.values()) else "There are no pins or snags to take back."
        for at in names:
            if verb == "unpin" and at not in self.marks["pin"]:
                return f"{at} has no pin in it."
            if verb != "unpin" and at in self.holes():
                return f"{at} is already a hole."
            if verb != "unpin" and at in self.marks["pin"]:
                return f"{at} has a pin in it."
        if verb != "unpin" and len(set(names)) > self.left(verb):
            return f"You have {self.left(verb)} {verb}"

    def play(self, verb, names):
        if verb == "undo":
            self.marks = self.past.pop()
            return
        self.past.append(self.marks)
        if verb == "reset":
            self.marks = NO_MARKS
        elif verb == "unpin":
            self.marks = {**self.marks, "pin": [at for at in self.marks["pin"] if at not in names]}
        else:
            self.marks = {**self.marks, verb: self.marks[verb] + list(dict.fromkeys(names))}

    def check_hint(self, reply):
        """A hint deals with the first kind of thing that's wrong or missing."""
        pins, snags = self.marks["pin"], self.marks["snag"]
        to_pin = self.solution["pin"].difference(pins)
        in_holes = [at for at in pins if at in self.target]
        unneeded = [at for at in pins if at not in self.solution["pin"]]
        one_too_many = unneeded[:1] if self.left("pin") < len(to_pin) else []
        undo = "Something has gone wrong at {0}. Try: undo"
        unblock = "The target has a hole at {0}. Try: unpin {0}"
        free_a_pin = "One of your pins is needed somewhere else. Try: unpin {0}"
        for words, stitches in [
            (undo, set(snags) - self.solution["snag"]),
            (undo if snags else unblock, in_holes[:1]),
            (undo if snags else free_a_pin, one_too_many),
            (undo, to_pin & self.holes()),
            ("Every stitch that holds {0} will be a hole. Try: pin {0}", to_pin),
            ("No run will open {0} for you. Try: snag {0}", self.solution["snag"] - set(snags)),
        ]:
            if stitches:
                assert reply in map(words.format, stitches)
                return
        assert reply == "The lace is finished."

    def picture(self, *layers):
        """Each layer is a symbol and its stitches, and covers the layers before it."""
        symbols = dict.fromkeys(self.holders, ".")
        for symbol, stitches in layers:
            symbols.update(dict.fromkeys(stitches, symbol))
        return symbols

    def story(self, loose, holes):
        told = {at: "is snagged" if at in self.marks["snag"] else "lets go" for at in loose}
        for at, holders in self.holders.items():
            if at not in holes and holders & loose:
                told[at] = "is pinned" if holders <= holes else "hangs on"
        return told

    def check(self, verb, names, reply):
        """Makes the move, and returns which kind of reply it got."""
        if refusal := self.refusal(verb, names):
            assert reply.startswith(refusal) and "\n" not in reply
            return "refusal"

        before = self.holes()
        self.play(verb, names)
        holes, target = self.holes(), self.target
        parts = reply.split("\n\n")
        sweater = self.picture(("O", holes), ("@", self.marks["snag"]), ("P", self.marks["pin"]))
        wanted = self.picture(("O", target))
        assert ("That's" in reply) == (holes == target)
        if holes == target:
            assert parts[-1].startswith(f"That's the {self.pattern},")
        else:
            counts = [n for v in ("pin", "snag") for n in (self.left(v), self.allowed[v])]
            status = "Pins left: {} of {}. Snags left: {} of {}.".format(*counts)
            assert parts[-1].startswith(status)

        if verb == "undo" or holes <= before:
            assert len(parts) == 3 and read_pictures(parts[1]) == [sweater, wanted]
            return "board"

        told = self.story(holes - before, holes)
        assert read_run(parts[0]) == told
        rows = range(min(int(at[1:]) for at in told), max(int(at[1:]) for at in told) + 1)
        shown = {at: sweater[at] for at in sweater if int(at[1:]) in rows}
        assert read_pictures(parts[0]) == [shown]
        right, missing, extra = holes & target, target - holes, holes - target
        compared = self.picture(("O", right), ("-", missing), ("+", extra))
        assert read_pictures(parts[1]) == [self.picture(("O", holes)), wanted, compared]
        assert re.findall(r"\d+", parts[2]) == [str(len(each)) for each in (right, missing, extra)]
        assert len(parts) == (5 if holes == target else 4)
        if holes != target:
            return "run"

        body = parts[3].splitlines()[2:-1]
        places = [(row, x) for row, line in enumerate(body) for x, c in enumerate(line) if c == "O"]
        assert {name(row, (x - 7) // 2) for row, x in places} == target
        return "win"


def draw_moves(model, rng):
    """Half of the stitches are the solution's, and the last moves win."""
    for verb in rng.choices(["pin", "snag", "unpin", "undo", "reset"], [4, 4, 2, 2, 1], k=MOVES):
        right = sorted(model.solution["snag" if verb == "snag" else "pin"])
        count = 0 if verb in ("undo", "reset") else rng.choice([1, 1, 2, 4])
        yield verb, [rng.choice(rng.choice([right, list(model.holders)])) for _ in range(count)]
    yield "reset", []
    yield from ((verb, sorted(stitches)) for verb, stitches in model.solution.items())


for pattern, drawing in DRAWINGS.items():
    write_lace(pattern, "\n".join(drawing))

for pattern in [*PATTERNS, *DRAWINGS]:
    for seed in range(CHARTS_PER_PATTERN):
        model = Model(pattern, replies([], pattern, "--seed", seed)[0])
        moves = list(draw_moves(model, random.Random(seed)))
        typed = [line for verb, names in moves for line in (" ".join([verb, *names]), "hint")]
        answers = replies(typed, pattern, "--seed", seed)[1:]
        kinds = set()
        for (verb, names), reply, hint in zip(moves, answers[::2], answers[1::2], strict=True):
            try:
                kinds.add(model.check(verb, names, reply))
                model.check_hint(hint)
            except AssertionError as error:
                move = f"{pattern} --seed {seed}: {verb} {names}"
                raise AssertionError(f"{move}\n{reply}\n{hint}") from error
        assert kinds == {"refusal", "board", "run", "win"}, (pattern, seed)
