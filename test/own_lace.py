#!/usr/bin/env python3
"""Loads and saves real files with the built program, and times it on the largest laces."""
import itertools
import os
import random
import re
import resource

from program import replies, write_lace

FILES = 4000
MARK = "\ufeff"  # A byte order mark
BAD_PINS = "write pins 0 to 99 straight after the last row."
STRAY_LINES = ["pin 4", "  Pins 4", " PIN", "\tpins 4", "pi", "for a scarf", "|   | X", "| |", ""]


def names():
    return map("".join, itertools.product("abcdefghij", repeat=10))


def pins_in(text):
    """Returns the number on a file's last line, or None."""
    found = re.search(r"(?:^|\n)pins ([0-9]{1,2})[ \r\n]*\Z", text, re.IGNORECASE)
    return found and int(found[1])


def model(text):
    """Returns a file's rows, or else how its refusal goes on after the file's name."""
    lines = [line.rstrip(" \r") for line in text.removeprefix(MARK).split("\n")]
    while lines and not lines[-1]:
        lines.pop()
    if pins_in(text) is not None:
        lines.pop()
    has_chart = len(lines) > 1 and re.search(r"[|/\\X]", lines[1])
    rows = []
    for number, line in enumerate(lines, 1):
        if has_chart and number % 2 == 0:
            problem = threads_problem(line, len(rows[0]), is_last=number == len(lines))
        else:
            rows.append(line.replace(" ", "").upper())
            problem = row_problem(line, rows, has_chart)
        if problem:
            is_about_pins = re.match(" *pin", line, re.IGNORECASE) or not any(lines[number - 1:])
            return f", line {number}: {BAD_PINS if is_about_pins else problem}"
    if len(rows) < 5:
        return ": a lace needs at least 5 rows."
    return rows if "O" in "".join(rows) else ": a lace needs at least one hole."


def threads_problem(line, width, is_last):
    padded = line.ljust(4 * width - 3)
    near = [f"  {padded}  "[x:x + 5] for x in range(0, len(padded), 4)]
    if not re.fullmatch(r"[| ]( [/\\X ] [| ]){%d}" % (width - 1), padded):
        return "a thread is out of place, or isn't | / \\ or X."
    if is_last:
        return "these threads have no row below them."
    if not all(n[0] in "\\X" or n[2] == "|" or n[4] in "/X" for n in near):
        return "a stitch below this line has no thread."


def row_problem(line, rows, has_chart):
    if has_chart and not re.fullmatch(r"([^ ](   [^ ])*)?", line.encode().decode("latin-1")):
        return "a chart's row needs no indent and 3-space gaps."
    if not re.fullmatch(r"[Oo. ]*", line):
        return "a stitch has to be O, o or a dot."
    if not 5 <= len(rows[0]) <= 11:
        return "a row needs 5 to 11 stitches."
    if len(rows[-1]) != len(rows[0]):
        return "this row isn't as wide as the first."
    if len(rows) > 20:
        return "a lace has at most 20 rows."


def random_file(rng):
    """A drawing or a chart of about the right size, with up to two slips."""
    width, height = rng.randint(4, 12), rng.randint(4, 21)
    symbols = rng.choice(["Oo..", "O" + "." * 100])
    has_chart, lines = rng.random() < 0.6, []
    for row in range(height):
        if has_chart and row > 0:
            slants = [f" {slant} " for slant in rng.choices("   /\\X", k=width - 1)] + [""]
            lines.append("".join("| "[rng.random() < 0.01] + slant for slant in slants))
        gap = " " * (3 if has_chart else rng.randrange(3))
        lines.append(gap.join(rng.choices(symbols, k=width)))
    if rng.random() < 0.15:
        place = rng.choice([len(lines), rng.randrange(len(lines))])
        lines.insert(place, rng.choice([*STRAY_LINES, "|   " * (width + 1)]))
    if rng.random() < 0.4:
        number = rng.choice([rng.randrange(10), f"0{rng.randrange(10)}", rng.randrange(110)])
        place = rng.choice([len(lines)] * 9 + [rng.randrange(len(lines))])
        lines.insert(place, f"{rng.choice(['pins', 'Pins', 'PINS'])} {number}")
    text = rng.choice(["\n", " \r\n"]).join(lines) + "\n" * rng.randrange(3)
    text = rng.choices(["", MARK, MARK * 2], [70, 28, 2])[0] + text
    for _ in range(rng.randrange(3)):
        at = rng.randrange(len(text))
        slip = rng.choice(["", MARK, *"Oo. |/\\Xx\t\r\n"])
        text = text[:at] + slip + text[at + rng.randrange(2):]
    return text


def check_against_the_model():
    rng, kinds, reasons = random.Random(1), set(), set()
    files = {name: random_file(rng) for name in itertools.islice(names(), FILES)}
    for name, text in files.items():
        write_lace(name, text)
    steps = ["load {0}", "save z{1}", "load z{1}"]
    commands = [step.format(name, name[1:]) for name in files for step in steps]

    # A load takes longer as the book grows, so each game gets 500 of the files.
    games = [commands[start:start + 1500] for start in range(0, len(commands), 1500)]
    answers = [reply for game in games for reply in replies(game, "--seed", 1)[1:]]
    for index, (name, text) in enumerate(files.items()):
        reply, saved, again = answers[3 * index:3 * index + 3]
        wanted = model(text)
        assert saved == f"Saved z{name[1:]}.lace."
        if isinstance(wanted, str):
            assert reply == f"{name}.lace{wanted}", (text, reply)
            reasons.add(wanted.split(": ")[1])
            continue

        title, pictures, allowance = reply.split("\n\n")
        lines = pictures.splitlines()
        split = lines[0].index("Target")
        assert [line[split:].replace(" ", "") for line in lines[2:] if line[split:]] == wanted, text
        assert again.split("\n\n")[1:] == [pictures, allowance], text
        drawn = text.rstrip().split("\n")
        if (pins := pins_in(text)) is not None:
            drawn.pop()
            kinds.add(check_the_pins(name, reply, drawn, pins))
        is_own = title.endswith("(own chart)")
        kinds.add("own chart" if is_own else "drawing")
        if is_own:
            threads = [line[4:split - 4].rstrip() for line in lines[3::2]]
            assert threads == [line.rstrip() for line in drawn[1::2]], text
    assert kinds == {"own chart", "drawing", "spare pins", "too few pins"}
    assert len(reasons) == 11  # That's every one but a file's size.


def check_the_pins(name, board, drawn, pins):
    """Compares a lace with the same one without its line of pins, and says how they differ."""
    write_lace(name, "\n".join(drawn))
    plain = replies([f"load {name}", f"save y{name[1:]}"], "--seed", 1)[1].split("\n\n")
    needed = int(plain[2].split()[2])
    allowed = max(pins, needed)
    assert board.split("\n\n")[1:] == [plain[1], re.sub(r"\d+", str(allowed), plain[2], count=2)]
    with open(f"y{name[1:]}.lace") as without, open(f"z{name[1:]}.lace") as saved:
        assert saved.read() == f"{without.read()}pins {pins}\n"
    return "spare pins" if pins >= needed else "too few pins"


def check_the_largest():
    """Loading 120 of the largest laces and listing them takes under a second of work in all."""
    rng = random.Random(2)
    loads = []
    tiles = ["O", "O.", "O" * 11 + "." * 11, "O.........."] * 15 + [""] * 60
    for name, tile in zip(names(), tiles):
        stitches = (tile * 220)[:220] or "".join(rng.choices("O.", k=220))
        write_lace(name, "\n".join(re.findall(".{11}", stitches)).ljust(10_000))
        loads.append(f"load {name}")
    start = os.times().children_user
    for line in replies(loads + ["reknit", "patterns"])[-1].splitlines()[1:130]:
        assert re.fullmatch(r"\d+ +[a-z]+ +\d+", line[:18]) and re.fullmatch(r" +\d+", line[18:25])
    assert os.times().children_user - start < 1


def check_odd_files():
    os.mkfifo("pipe.lace")
    os.mkdir("folder.lace")
    os.symlink("nowhere.lace", "link.lace")
    before = sorted(os.listdir())
    for name in ["pipe", "folder", "link"]:
        wanted = [f"Can't read {name}.lace.", f"{name}.lace already exists."]
        assert replies([f"load {name}", f"save {name}"])[1:] == wanted

    def allow_half_a_file():
        resource.setrlimit(resource.RLIMIT_FSIZE, (100, 100))

    assert replies(["save half"], preexec_fn=allow_half_a_file)[1:] == ["Can't write half.lace."]
    assert sorted(os.listdir()) == before


check_odd_files()
check_against_the_model()
check_the_largest()
