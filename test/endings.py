#!/usr/bin/env python3
"""Ends the built program abruptly, before its timer saves, and checks that the last knot is kept."""
import fcntl
import json
import os
import pty
import select
import struct
import subprocess
import termios


def wait_for(keyboard, expected):
    shown = b""
    while expected not in shown:
        assert select.select([keyboard], [], [], 30)[0], shown
        shown += os.read(keyboard, 65536)


os.mkdir("work")
for ending in ["closed", "terminated"]:
    keyboard, terminal = pty.openpty()
    fcntl.ioctl(terminal, termios.TIOCSWINSZ, struct.pack("4H", 24, 80, 0, 0))
    settings = termios.tcgetattr(terminal)

    # The file is outside the working folder, which the program's limits have to allow.
    command = [os.environ["PROGRAM"], f"../{ending}.json"]
    program = subprocess.Popen(command, cwd="work", stdin=terminal, stdout=terminal)
    try:
        wait_for(keyboard, b"A bare main cord")
        os.write(keyboard, b"pl5")
        wait_for(keyboard, b"Proposed value 5")
        if ending == "closed":
            os.close(keyboard)
            program.wait(30)
        else:
            program.terminate()
            wait_for(keyboard, b"\x1b[?1049l")  # This leaves the full screen.
            assert program.wait(30) == -15
            assert termios.tcgetattr(terminal) == settings, "the terminal wasn't put back"
    finally:
        program.kill()

    with open(f"{ending}.json") as file:
        [cord] = json.load(file)["khipu"]["cords"]
    assert cord["observed"]["clusters"][0]["knots"] == [{"long": 5}], cord

assert os.listdir("work") == []
