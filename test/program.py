"""Runs the built program for the other scripts, and writes the files that it loads."""
import os
import subprocess

PROGRAM = os.environ["PROGRAM"]


def output(commands, *arguments, **options):
    """Types the commands, and returns all that's printed, which has to fit in 80 columns."""
    done = subprocess.run(
        [PROGRAM, *map(str, arguments)],
        input="".join(f"{command}\n" for command in commands),
        capture_output=True,
        text=True,
        timeout=120,
        check=True,
        **options,
    )
    assert all(len(line) <= 80 for line in done.stdout.splitlines())
    return done.stdout


def replies(commands, *arguments, **options):
    """Returns the board that the game opens with, and then the reply to each command."""
    printed = output(commands, *arguments, **options)
    return printed[printed.index("Pattern "):].rstrip("\n").split("\n\n\n")


def write_lace(name, text):
    with open(f"{name}.lace", "w", encoding="utf-8", newline="") as file:
        file.write(text)
