#!/usr/bin/env python3
"""Saves on disks that may have neither hard links nor a rename that refuses a taken name.

strace makes those calls fail, and stops the program after each of its calls in turn. The simulated
machine can't show this, since it doesn't stop between the calls that make up one file operation.
"""
import os
import re
import shutil
import signal
import subprocess
import sys
import tempfile

from program import PROGRAM

# The ways in which a disk says that it has no hard links.
LINK_ERRORS = ["EPERM", "EOPNOTSUPP", "ENOSYS", "EACCES", "EXDEV", "EMLINK"]


def save(errors, stop_after=None):
    """Types `save k` in a new folder. If the game stops, another program tries to create k.lace.

    Returns the reply, the folder's files, whether that program made one, and the game's calls.
    """
    rules = {call: f":error={error}" for call, error in errors.items()}
    if stop_after:
        call, count = stop_after
        rules[call] = rules.get(call, f":when={count}") + ":signal=SIGSTOP"
    command = ["strace", "-f", "-o", "/dev/stderr"]
    command += [f"--inject={call}{rule}" for call, rule in rules.items()]
    command += [PROGRAM, "--seed", "1"]

    folder, was_created, calls = tempfile.mkdtemp(dir="."), False, []
    pipes = dict.fromkeys(["stdin", "stdout", "stderr"], subprocess.PIPE)
    with subprocess.Popen(command, cwd=folder, text=True, **pipes) as game:
        game.stdin.write("save k\n")
        game.stdin.close()
        for line in game.stderr:
            pid, event = line.split(maxsplit=1)
            if event.startswith("--- stopped"):
                was_created |= create(f"{folder}/k.lace")
                os.kill(int(pid), signal.SIGCONT)
            elif found := re.match(r"(\w+)\(", event):
                calls.append((found[1], event))
        reply = game.stdout.read().splitlines()[-2]
    assert game.returncode == 0
    files = {name: read(f"{folder}/{name}") for name in os.listdir(folder)}
    return reply, files, was_created, calls


def create(path):
    try:
        with open(path, "x") as file:
            file.write("theirs")
    except FileExistsError:
        return False
    return True


def read(path):
    with open(path) as file:
        return file.read()


def calls_of_the_save(calls):
    """Returns each one's name, and how many times the game has made that call by then."""
    names = [name for name, _ in calls]
    start = next(at for at, (_, event) in enumerate(calls) if "save k" in event)
    return [(names[at], names[:at + 1].count(names[at])) for at in range(start, len(names) - 1)]


def check_a_file_that_arrives(errors):
    saved = ("Saved k.lace.", save({})[1])
    kept = ("k.lace already exists.", {"k.lace": "theirs"})
    reply, files, _, calls = save(errors)
    assert (reply, files) == saved and list(files) == ["k.lace"], (errors, reply, files)

    outcomes = set()
    for call in calls_of_the_save(calls):
        reply, files, was_created, _ = save(errors, call)
        assert (reply, files) == (kept if was_created else saved), (errors, call, reply, files)
        outcomes.add(was_created)
    assert outcomes == {True, False}


if not shutil.which("strace") or subprocess.run(["strace", "-o", os.devnull, "true"]).returncode:
    with open(os.environ["SKIP_FILE"], "w") as file:
        file.write("This needs strace, and permission to trace.")
    sys.exit()

check_a_file_that_arrives({})
for link_error in LINK_ERRORS:
    check_a_file_that_arrives({"renameat2": "EINVAL", "linkat": link_error})
