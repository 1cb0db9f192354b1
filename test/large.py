#!/usr/bin/env python3
"""Searches, judges and edits khipus of 2,000 pendants, more than any real one has, in the built program."""
import os
import random
import time

from harness import ESCAPE, HOME, Terminal, read_khipu, write_khipu

PENDANTS = 2000
VERDICTS = 500


def cord(number):
    units, *higher = [int(digit) for digit in reversed(str(number))]
    lowest = [] if units == 0 else ["figure_eight"] if units == 1 else [{"long": units}]
    clusters = [lowest] + [["single"] * digit for digit in higher]
    return {
        "depth": 0,
        "observed": {
            "color": "white",
            "clusters": [{"knots": knots, "is_doubtful": False} for knots in clusters],
            "is_broken": False,
            "is_unreadable": False,
            "is_doubtful": False,
            "note": f"ñ\t{number}\n",
        },
    }


def count_sums(values):
    """Counts the runs, anywhere in the row, that equal another cord. No value may be zero."""
    places = {}
    for at, value in enumerate(values):
        places.setdefault(value, []).append(at)
    count, largest = 0, max(values)
    for first, total in enumerate(values):
        for last in range(first + 1, len(values)):
            total += values[last]
            if total > 2 * largest:
                break
            count += sum(not first <= at <= last for at in places.get(total, []))
            if total % 2 == 0:
                count += sum(first < at < last for at in places.get(total // 2, []))
    return count


def press(terminal, keys, expected):
    started = time.monotonic()
    terminal.type(keys)
    terminal.wait_for(expected)
    print(f"{expected}: {time.monotonic() - started:.2f} s")


def check(values):
    cords = [cord(value) for value in values]
    write_khipu("large.json", cords)

    terminal = Terminal(columns=200, rows=50, seconds_to_wait=60)
    with terminal.run("large.json") as program:
        press(terminal, "", "P1 · white")
        sums = count_sums(values)
        press(terminal, "F", f"Possible sum 1 of {sums} ")
        press(terminal, "p", f"Possible sum {sums} of {sums} ")
        press(terminal, "n" + "kojo" * (VERDICTS // 2) + "K", f"Judged sum 1 of {VERDICTS} ")
        press(terminal, "w", "khipu-report-1.txt")
        press(terminal, ESCAPE, f"Possible sum {VERDICTS + 1} of {sums} · unjudged")
        press(terminal, ESCAPE, "Proposed value")
        press(terminal, "u", "A verdict was undone: P")
        press(terminal, HOME, "pendant")
        press(terminal, "U", "A verdict was redone: P")

        # A cord at the left end moves every cord of every verdict.
        press(terminal, HOME + "A" * 20 + "X" * 19 + "r", "Value unknown: unreadable.")
        press(terminal, "X", "Removed 1 cord.")

        # The first pendant is carried through the judged sums, and then back.
        press(terminal, HOME + ">" * 200 + "r", "Value unknown: unreadable.")
        press(terminal, "r" + "<" * 201, "This cord has no neighbor on its left")
        press(terminal, HOME + "D" * 200 + "x", "Value unknown: broken.")
        terminal.type("q")
        assert terminal.wait_for_exit(program) == 0

    terminal.assert_put_back()
    cords[0]["observed"]["is_broken"] = True
    saved = read_khipu("large.json")
    assert saved["cords"] == cords
    assert [verdict["decision"] for verdict in saved["verdicts"]] == ["kept", "rejected"] * (VERDICTS // 2)
    for verdict in saved["verdicts"]:
        assert values[verdict["cords"]["total"]] == sum(values[at] for at in verdict["cords"]["run"])

    with open("khipu-report-1.txt") as file:
        report = file.read()
    os.remove("khipu-report-1.txt")
    half = VERDICTS // 2
    assert f"{sums} sums found: {half} kept, {half} rejected and {sums - VERDICTS} unjudged" in report
    assert sum(line.startswith("P") for line in report.splitlines()) == PENDANTS + half


numbers = random.Random(1)
check([numbers.randint(1, 10 ** numbers.randint(1, 4)) for _ in range(PENDANTS)])

# This has half a million matches, each of 500 terms.
check([1] * (PENDANTS // 2) + [500] * (PENDANTS // 2))
