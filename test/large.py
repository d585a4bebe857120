#!/usr/bin/env python3
"""Runs the built program, $PROGRAM, on a terminal, with lists far larger than any archive's.

Most have 200 prints and 5,000 flaws. Some come from a real history of copying, and others are
shaped to be slow, with each flaw on many prints. Most have findings that were written down wrongly.

The lists come first, then the ways to use the program, and then the checks. Each check is given
its list, and shares nothing else with the others.
"""
import contextlib
import fcntl
import os
import pty
import random
import re
import select
import signal
import struct
import subprocess
import termios
import time
from collections import namedtuple
from types import SimpleNamespace

PRINTS, FLAWS, SCENES, MISTAKES = 200, 5000, 100, 250

# How many lines there are, whether their sources survive, and how much footage is missing.
LINE_SHAPES = [
    (line_count, survives, decay)
    for line_count in [1, 3]
    for survives, decay in [(True, 0), (True, 0.3), (True, 0.8), (False, 0), (False, 0.1)]
]

# A flaw in the list touches the panel's border, unlike one that the text beside it mentions.
LISTED_FLAW = re.compile(r"│\x1b\[[\d;]*mFlaw (\d+) ".encode())


# The lists. Each is a row of findings for each flaw, with a letter for each print.

# `truth` is the list with no mistakes, and `leaves` are the prints that were never copied. A flaw's
# ancestry is the print on which it began, unless that's lost, and the prints above it.
History = namedtuple("History", "truth ancestries leaves")


def prints_with(row, findings):
    return {at for at, finding in enumerate(row) if finding in findings}


def real_history(rng):
    lineages = [{0}]
    for reel in range(1, PRINTS * 3 // 2):
        lineages.append(rng.choice(lineages) | {reel})
    survivors = rng.sample(range(len(lineages)), PRINTS)
    lost_scenes = [set(rng.sample(range(SCENES), rng.randrange(SCENES // 4))) for _ in survivors]

    rows, ancestries = [], []
    print_of = {reel: at for at, reel in enumerate(survivors)}
    for flaw in range(FLAWS):
        damaged = rng.randrange(len(lineages))
        above = [print_of[reel] for reel in lineages[damaged] - {damaged} if reel in print_of]
        ancestries.append((print_of.get(damaged), above))
        rows.append([
            "m" if flaw % SCENES in lost else "p" if reel == damaged else "c" if damaged in lineages[reel] else "a"
            for reel, lost in zip(survivors, lost_scenes)
        ])

    leaves = [at for at, reel in enumerate(survivors) if sum(reel in each for each in lineages) == 1]
    return History(rows, ancestries, leaves)


def miswritten(rng, truth, prints, findings):
    rows = [list(row) for row in truth]
    for row in rng.sample(rows, MISTAKES):
        row[rng.choice(prints)] = rng.choice(findings)
    return rows


def with_one_false_flaw(rng, truth):
    """Gives a print with three copies a flaw from another branch, which all four of them lack."""
    copies = [set() for _ in range(PRINTS)]
    for row in truth:
        if "p" in row:
            copies[row.index("p")] |= prints_with(row, "c")

    source = rng.choice([at for at in range(PRINTS) if len(copies[at]) == 3])
    rows = [list(row) for row in truth]
    elsewhere = [row for row in rows if "c" in row and copies[source] | {source} <= prints_with(row, "a")]
    rng.choice(elsewhere)[source] = "c"
    return rows


def negative_and_copies(rng):
    """The last print is a negative, which gathered damage while the others were made from it."""
    rows = []
    for flaw in range(FLAWS):
        first = rng.randrange(PRINTS - 1)
        row = ["m" if (at + flaw) % 10 == 0 else "c" if at >= first else "a" for at in range(PRINTS - 1)]
        if flaw % 20 == 0:
            row[rng.randrange(PRINTS - 1)] = rng.choice("ca")
        rows.append(row + ["p"])
    return rows


def long_lines(rng, line_count, survives, decay):
    """Splits the prints into lines, in each of which a print has all the flaws of those before it.

    A line is a surviving reel and its direct copies, or else a chain of lost sources.
    """
    prints = rng.sample(range(PRINTS), PRINTS)
    lines = [prints[start::line_count] for start in range(line_count)]
    rows = []
    for _ in range(FLAWS):
        line, row = rng.choice(lines), ["a"] * PRINTS
        for at in line[rng.randrange(len(line) - 1):]:
            row[at] = "c"
        row = ["m" if rng.random() < decay else finding for finding in row]
        row[line[-1]] = "p" if survives else "c"
        rows.append(row)
    return miswritten(rng, rows, [at for line in lines for at in line[:-1]], "ca")


def draw_lists():
    """Draws every list before any is checked. The same ones come each time."""
    rng = random.Random(1927)
    history = real_history(rng)
    truth, leaves = history.truth, history.leaves
    sources = [at for at in range(PRINTS) if at not in leaves]
    return SimpleNamespace(
        history=history,
        false_on_leaves=miswritten(rng, truth, leaves, "c"),
        false_on_sources=miswritten(rng, truth, sources, "c"),
        many_mistakes=miswritten(rng, truth, range(PRINTS), "pcam"),
        one_false_flaw=with_one_false_flaw(rng, truth),
        twenty_prints=[row[:20] for row in miswritten(rng, truth[:250], range(20), "pca")],
        negative=negative_and_copies(random.Random(1)),
        lines={shape: long_lines(rng, *shape) for shape in LINE_SHAPES},
    )


# The ways to use the program.

def wait_for(keyboard, pattern, patience=60):
    """Reads the program's output until it matches, and prints how long that took."""
    began, output = time.monotonic(), b""
    while not (found := re.search(pattern, output)):
        left = began + patience - time.monotonic()
        assert left > 0 and select.select([keyboard], [], [], left)[0], f"no {pattern} in {patience} s"
        output += os.read(keyboard, 1 << 16)
    print(f"{time.monotonic() - began:.2f} s until {found[0].decode()}")
    return found


def resize(keyboard, rows, columns):
    fcntl.ioctl(keyboard, termios.TIOCSWINSZ, struct.pack("4H", rows, columns, 0, 0))


@contextlib.contextmanager
def running(rows, patience=60):
    """Opens the list, and then quits. Gives the program, its keyboard and the contradictions' count."""
    with open("large.csv", "w") as file:
        print("flaw,scene", *(f"Print {at}" for at in range(len(rows[0]))), sep=",", file=file)
        for flaw, row in enumerate(rows):
            print(f"Flaw {flaw},Scene {flaw % SCENES}", *row, sep=",", file=file)

    keyboard, terminal = pty.openpty()
    resize(keyboard, 40, 120)
    program = subprocess.Popen([os.environ["PROGRAM"], "large.csv"], stdin=terminal, stdout=terminal)
    os.close(terminal)

    try:
        yield program, keyboard, int(wait_for(keyboard, rb"Contradictions \((\d+)\)", patience)[1])

        os.write(keyboard, b"q")
        try:
            while os.read(keyboard, 1 << 16):
                pass
        except OSError:
            pass  # On Linux, this is how a read says that the program has closed the terminal.
        assert program.wait() == 0
    finally:
        program.kill()
        os.close(keyboard)


def browse(rows):
    """Visits the tree, the contradictions and the scenes, and returns the flaws that are listed."""
    with running(rows) as (program, keyboard, count):
        os.write(keyboard, b"c")
        wait_for(keyboard, rb"It fits best" if count else rb"contradicts")

        # A new size has the whole screen drawn again, and this one has room for all of the list.
        resize(keyboard, 2 * count + 40, 100)
        program.send_signal(signal.SIGWINCH)
        listed, output = set(), b""
        while len(listed) < count:
            assert select.select([keyboard], [], [], 60)[0], f"it only listed {len(listed)} of {count}"
            output = output[-40:] + os.read(keyboard, 1 << 16)
            listed.update(int(flaw) for flaw in LISTED_FLAW.findall(output))
        assert len(listed) == count

        for keys, shown in [(b"s", rb"Nearest the original"), (b"\r", rb"#1")]:
            os.write(keyboard, keys)
            wait_for(keyboard, shown)
    return listed


def take_first_suggestion(rows):
    """Takes it and saves it. It has to come within 15 seconds, and to change one byte of the file.

    Returns how many contradictions there were, how many it promised, and how many the file has now.
    """
    with running(rows) as (_, keyboard, count):
        with open("large.csv", "rb") as file:
            before = file.read()

        began = time.monotonic()
        os.write(keyboard, b"r")
        promised = int(wait_for(keyboard, rb"leaves (\d+) contradiction")[1])
        assert time.monotonic() - began < 15

        os.write(keyboard, b"\rtw")
        wait_for(keyboard, rb"Saved 1 finding")

    with open("large.csv", "rb") as file:
        after = file.read()
    assert len(after) == len(before) and sum(a != b for a, b in zip(after, before)) == 1

    saved = [line.split(",")[2:] for line in after.decode().splitlines()[1:]]
    with running(saved) as (_, _, left):
        return count, promised, left


def compare_two_prints(rows):
    """Marks a print that's in a contradiction, and returns its comparison with the tree's last."""
    with running(rows) as (program, keyboard, _):
        os.write(keyboard, b"c\rma\x1b[F")
        wait_for(keyboard, rb"cleaner")

        resize(keyboard, 1000, 120)
        program.send_signal(signal.SIGWINCH)
        return wait_for(keyboard, rb"(?s)Comparison(?=(.*)quit)")[1].decode()


def correct_and_undo(rows):
    """Opens the list and does each, in 2 seconds apiece. Returns how many contradictions it had."""
    with running(rows, patience=2) as (_, keyboard, count):
        change = b"3" if rows[0][0] == "c" else b"2"
        for keys, shown in [(b"f", rb"On each print"), (change, rb"1 unsaved finding"), (b"u", rb"Took back")]:
            os.write(keyboard, keys)
            wait_for(keyboard, shown, patience=2)
    return count


def prints_under_top(rows):
    """Returns the top of the tree, and the prints with no copies that are directly under it."""
    with running(rows) as (program, keyboard, _):
        resize(keyboard, PRINTS + 40, 120)
        program.send_signal(signal.SIGWINCH)
        screen = wait_for(keyboard, "(?s)Print(?=.*└─ .*quit)".encode())

    text = re.sub(r"\x1b\[[\d;]*m", "", screen.string.decode(errors="replace"))
    return int(re.search(r"│▾ Print (\d+)", text)[1]), {int(at) for at in re.findall(r"│[├└]─ • Print (\d+)", text)}


# The checks.

def check_nothing_is_listed(rows):
    assert not browse(rows)


def check_mistakes_are_outvoted(history, rows, max_listed=FLAWS):
    """The sound flaws should outvote the mistakes, so each contradiction is a mistake's doing."""
    certain, allowed = consequences(history, rows)
    listed = browse(rows)
    assert certain and certain <= listed, f"not listed: {sorted(certain - listed)}"
    assert listed <= allowed, f"wrongly listed: {sorted(listed - allowed)}"
    assert len(listed) <= max_listed, len(listed)


def consequences(history, rows):
    """Returns the flaws that the mistakes have to turn into contradictions, and those that they may.

    A mistake can make a copy seem to lack one of its source's copied flaws, which bars it from
    being placed below that source. Then even a sound flaw that it has from there doesn't fit. Nor
    need one that it shares with another copy, if that one isn't barred and stays behind.
    """
    allowed = {flaw for flaw in range(FLAWS) if rows[flaw] != history.truth[flaw]}
    barred = [set() for _ in range(PRINTS)]
    for flaw in allowed:
        for source in prints_with(rows[flaw], "c"):
            barred[source] |= prints_with(rows[flaw], "ap")

    certain = set()
    for flaw, (holder, sources) in enumerate(history.ancestries):
        row = rows[flaw]
        carriers, bearers = prints_with(row, "c"), prints_with(row, "pc")
        if row.count("p") > 1 or "p" in row and carriers & barred[row.index("p")]:
            certain.add(flaw)
        if holder is not None and carriers & barred[holder]:
            allowed.add(flaw)
        if any(bearers & barred[source] and bearers - barred[source] for source in sources):
            allowed.add(flaw)

    return certain, allowed


def check_comparison(rows):
    """Two prints should compare as their columns say."""
    top, one, under_one, other, under_other = re.split(r"Only in Print (\d+)", compare_two_prints(rows))
    words = {"p": "physical", "c": "copied"}
    for mine, theirs, text in [(int(one), int(other), under_one), (int(other), int(one), under_other)]:
        own = [(str(flaw), words[row[mine]]) for flaw, row in enumerate(rows) if row[mine] in words and row[theirs] == "a"]
        assert own and re.findall(r"Flaw (\d+) \(Scene \d+\), (\w+)", text) == own

    shared = sum(row[int(one)] in words and row[int(other)] in words for row in rows)
    assert f"They share {shared} flaws." in top


def check_recheck(rows):
    count, promised, left = take_first_suggestion(rows)
    assert left == promised < count, (left, promised, count)


def check_recheck_clears_all(rows):
    count, promised, left = take_first_suggestion(rows)
    assert left == promised == 0 and count > 1, (left, promised, count)


def check_negative_heads_its_copies(rows):
    assert prints_under_top(rows) == (PRINTS - 1, set(range(PRINTS - 1)))


def check_is_quick(rows, max_listed):
    assert correct_and_undo(rows) <= max_listed


def run(title, check, *arguments):
    print(title)
    check(*arguments)


def main():
    lists = draw_lists()
    history = lists.history
    run("No mistakes", check_nothing_is_listed, history.truth)
    run("False flaws on prints that have no copies", check_mistakes_are_outvoted, history, lists.false_on_leaves, MISTAKES)
    run("False flaws on prints that have copies", check_mistakes_are_outvoted, history, lists.false_on_sources)
    run("Mistakes of every kind, on any print", check_mistakes_are_outvoted, history, lists.many_mistakes)
    run("Comparing two prints", check_comparison, lists.many_mistakes)

    run("Rechecking mistakes of every kind", check_recheck, lists.many_mistakes)
    run("Rechecking one false flaw on a print with three copies", check_recheck_clears_all, lists.one_false_flaw)
    run("Rechecking the largest list for which every change is tried", check_recheck, lists.twenty_prints)

    run("Correcting a negative with 199 direct copies", check_is_quick, lists.negative, 113)
    run("That negative's tree", check_negative_heads_its_copies, lists.negative)
    run("Rechecking that negative", check_recheck, lists.negative)

    for (line_count, survives, decay), rows in lists.lines.items():
        sources = "surviving" if survives else "lost"
        run(f"Long lines: {line_count}, with {sources} sources and {decay:.0%} missing", check_is_quick, rows, MISTAKES)


if __name__ == "__main__":
    main()
