#!/usr/bin/env python3
"""Opens khipus through symbolic links in the built program, whose limits have to allow them."""
import itertools
import os
import tempfile

from harness import Terminal, bare_cords, cords_in, write_khipu

SAMPLE_CORDS = 17


def add_pendant(arguments, folder, once_open=lambda: None, then=""):
    terminal = Terminal()
    with terminal.run(*arguments, cwd=folder) as program:
        terminal.wait_for("quit")
        once_open()
        terminal.type(f"p{then}q")
        exit_code = terminal.wait_for_exit(program)
    terminal.close()
    return exit_code


def write_invented(path, cords):
    """--sample opens only an invented khipu."""
    write_khipu(path, bare_cords(cords), is_invented=True)


def check(arguments, link, target, exists):
    """Runs in home/, where `link` leads to `target`. The khipu is drive/k.json."""
    top = os.path.abspath(tempfile.mkdtemp(dir="."))
    home, real = f"{top}/home", f"{top}/drive/k.json"
    os.makedirs(f"{home}/inner")
    os.mkdir(f"{top}/drive")
    os.symlink(f"{top}/{target}", f"{home}/{link}")
    if exists:
        write_invented(real, 100)

    case = (arguments, link, exists)
    assert add_pendant([word.format(home=home) for word in arguments], home) == 0, case
    assert os.path.islink(f"{home}/{link}"), case
    before = 100 if exists else SAMPLE_CORDS if "--sample" in arguments else 0
    assert cords_in(real) == before + 1, case


# However the user names the file, a link on the way to it is followed, and stays a link.
for exists in [True, False]:
    check([], "khipu.json", "drive/k.json", exists)
    check(["--sample"], "invented-sample.json", "drive/k.json", exists)
    for options, start, place in itertools.product(
        [[], ["--sample"]], ["", "{home}/"], ["", "inner/", "../"]
    ):
        check(options + [f"{start}{place}k.json"], f"{place}k.json", "drive/k.json", exists)
        check(options + [f"{start}{place}museum/k.json"], f"{place}museum", "drive", exists)

# The limits allow a rescue too, but it never goes through a link that has taken its name.
os.mkdir("home")
write_invented("other.json", 7)
os.symlink("../other.json", "home/rescued-khipu-1.json")
assert add_pendant([], "home", lambda: write_invented("home/khipu.json", 5)) == 1
assert [cords_in(name) for name in ["other.json", "home/khipu.json"]] == [7, 5]
assert cords_in("home/rescued-khipu-2.json") == 1

# Nor does a report, and it passes over a link that leads nowhere and a folder.
os.symlink("../other.json", "home/khipu-report-1.txt")
os.symlink("../missing.txt", "home/khipu-report-2.txt")
os.mkdir("home/khipu-report-3.txt")
assert add_pendant([], "home", then="w") == 0
assert cords_in("other.json") == 7 and not os.path.exists("missing.txt")
with open("home/khipu-report-4.txt") as report:
    assert "6 cords" in report.read()
