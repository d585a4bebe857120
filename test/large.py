#!/usr/bin/env python3
"""Browses a list far larger than any archive's in the built program, $PROGRAM.

The list is a real history of 200 prints and 5,000 flaws, with some findings written down wrongly.
The sound flaws should outvote those, so there should be no more contradictions than mistakes.
"""
import fcntl
import os
import pty
import random
import re
import select
import struct
import subprocess
import termios
import time

PRINTS, FLAWS, SCENES, MISTAKES = 200, 5000, 100, 250


def write_list(path):
    rng = random.Random(1927)
    lineages = [{0}]
    for reel in range(1, PRINTS * 3 // 2):
        lineages.append(rng.choice(lineages) | {reel})
    survivors = rng.sample(range(len(lineages)), PRINTS)
    lost_scenes = [set(rng.sample(range(SCENES), rng.randrange(SCENES // 4))) for _ in survivors]

    rows = []
    for flaw in range(FLAWS):
        damaged = rng.randrange(len(lineages))
        rows.append([
            "m" if flaw % SCENES in lost else "p" if reel == damaged else "c" if damaged in lineages[reel] else "a"
            for reel, lost in zip(survivors, lost_scenes)
        ])

    # Only a print that has no copies is given a false flaw. On any other, it would rightly bar
    # every copy from being placed below that print.
    leaves = [at for at, reel in enumerate(survivors) if sum(reel in each for each in lineages) == 1]
    for row in rng.sample(rows, MISTAKES):
        row[rng.choice(leaves)] = "c"

    with open(path, "w") as file:
        print("flaw,scene", *(f"Print {at}" for at in range(PRINTS)), sep=",", file=file)
        for flaw, row in enumerate(rows):
            print(f"Flaw {flaw},Scene {flaw % SCENES}", *row, sep=",", file=file)


def wait_for(pattern):
    """Reads the program's output until it matches, and prints how long that took."""
    began, output = time.monotonic(), b""
    while not (found := re.search(pattern, output)):
        assert select.select([keyboard], [], [], 60)[0], f"it didn't show {pattern}"
        output += os.read(keyboard, 1 << 16)
    print(f"{time.monotonic() - began:.2f} s until {found[0].decode()}")
    return found


write_list("large.csv")
keyboard, terminal = pty.openpty()
fcntl.ioctl(terminal, termios.TIOCSWINSZ, struct.pack("4H", 40, 120, 0, 0))
program = subprocess.Popen([os.environ["PROGRAM"], "large.csv"], stdin=terminal, stdout=terminal)
os.close(terminal)

try:
    contradictions = int(wait_for(rb"Contradictions \((\d+)\)")[1])
    assert 0 < contradictions <= MISTAKES, contradictions
    for keys, shown in [(b"c", rb"It fits best"), (b"s", rb"Nearest the original"), (b"\r", rb"#1")]:
        os.write(keyboard, keys)
        wait_for(shown)

    os.write(keyboard, b"q")
    try:
        while os.read(keyboard, 1 << 16):
            pass
    except OSError:
        pass  # On Linux, this is how a read says that the program has closed the terminal.
    assert program.wait() == 0
finally:
    program.kill()
