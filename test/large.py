#!/usr/bin/env python3
"""Searches, judges and edits khipus of 2,000 pendants, more than any real one has, in the built program."""
import fcntl
import json
import os
import pty
import random
import select
import struct
import subprocess
import termios
import time

PENDANTS = 2000
VERDICTS = 500


def cord(number):
    units, *higher = [int(digit) for digit in reversed(str(number))]
    lowest = [] if units == 0 else ["figure_eight"] if units == 1 else [{"long": units}]
    clusters = [lowest] + [["single"] * digit for digit in higher]
    return {
        "depth": 0,
        "observed": {
            "color": "white",
            "clusters": [{"knots": knots, "is_doubtful": False} for knots in clusters],
            "is_broken": False,
            "is_unreadable": False,
            "is_doubtful": False,
            "note": f"ñ\t{number}\n",
        },
    }


def count_sums(values):
    """Counts the runs, anywhere in the row, that equal another cord. No value may be zero."""
    places = {}
    for at, value in enumerate(values):
        places.setdefault(value, []).append(at)
    count, largest = 0, max(values)
    for first, total in enumerate(values):
        for last in range(first + 1, len(values)):
            total += values[last]
            if total > 2 * largest:
                break
            count += sum(not first <= at <= last for at in places.get(total, []))
            if total % 2 == 0:
                count += sum(first < at < last for at in places.get(total // 2, []))
    return count


def press(keyboard, keys, expected):
    started, shown = time.monotonic(), b""
    os.write(keyboard, keys.encode())
    while expected.encode() not in shown:
        assert select.select([keyboard], [], [], 60)[0], f"no {expected!r} in {shown[-2000:]!r}"
        shown += os.read(keyboard, 65536)
    print(f"{expected}: {time.monotonic() - started:.2f} s")


def check(values):
    cords = [cord(value) for value in values]
    with open("large.json", "w") as file:
        json.dump({"khipu": {"cords": cords}}, file)

    keyboard, terminal = pty.openpty()
    fcntl.ioctl(terminal, termios.TIOCSWINSZ, struct.pack("4H", 50, 200, 0, 0))
    settings = termios.tcgetattr(terminal)
    program = subprocess.Popen([os.environ["PROGRAM"], "large.json"], stdin=terminal, stdout=terminal)
    try:
        press(keyboard, "", "P1 · white")
        sums = count_sums(values)
        press(keyboard, "F", f"Possible sum 1 of {sums} ")
        press(keyboard, "p", f"Possible sum {sums} of {sums} ")
        press(keyboard, "n" + "kojo" * (VERDICTS // 2) + "K", f"Judged sum 1 of {VERDICTS} ")
        press(keyboard, "w", "khipu-report-1.txt")
        press(keyboard, "\x1b", f"Possible sum {VERDICTS + 1} of {sums} · unjudged")
        press(keyboard, "\x1b", "Proposed value")
        press(keyboard, "u", "A verdict was undone: P")
        press(keyboard, "\x1b[H", "pendant")
        press(keyboard, "U", "A verdict was redone: P")

        # A cord at the left end moves every cord of every verdict.
        press(keyboard, "\x1b[H" + "A" * 20 + "X" * 19 + "r", "Value unknown: unreadable.")
        press(keyboard, "X", "Removed 1 cord.")

        # The first pendant is carried through the judged sums, and then back.
        press(keyboard, "\x1b[H" + ">" * 200 + "r", "Value unknown: unreadable.")
        press(keyboard, "r" + "<" * 201, "This cord has no neighbor on its left")
        press(keyboard, "\x1b[H" + "D" * 200 + "x", "Value unknown: broken.")
        os.write(keyboard, b"q")
        deadline = time.monotonic() + 60
        while program.poll() is None and time.monotonic() < deadline:
            if select.select([keyboard], [], [], 0.1)[0]:
                os.read(keyboard, 65536)
        assert program.poll() == 0
    finally:
        program.kill()

    assert termios.tcgetattr(terminal) == settings, "the terminal wasn't put back"
    cords[0]["observed"]["is_broken"] = True
    with open("large.json") as file:
        saved = json.load(file)["khipu"]
    assert saved["cords"] == cords
    assert [verdict["decision"] for verdict in saved["verdicts"]] == ["kept", "rejected"] * (VERDICTS // 2)
    for verdict in saved["verdicts"]:
        assert values[verdict["cords"]["total"]] == sum(values[at] for at in verdict["cords"]["run"])

    with open("khipu-report-1.txt") as file:
        report = file.read()
    os.remove("khipu-report-1.txt")
    half = VERDICTS // 2
    assert f"{sums} sums found: {half} kept, {half} rejected and {sums - VERDICTS} unjudged" in report
    assert sum(line.startswith("P") for line in report.splitlines()) == PENDANTS + half


numbers = random.Random(1)
check([numbers.randint(1, 10 ** numbers.randint(1, 4)) for _ in range(PENDANTS)])

# This has half a million matches, each of 500 terms.
check([1] * (PENDANTS // 2) + [500] * (PENDANTS // 2))
