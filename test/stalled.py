#!/usr/bin/env python3
"""Sends the built program a signal after its terminal has stalled, and checks that no work is lost."""
import array
import fcntl
import json
import multiprocessing
import os
import pty
import select
import signal
import struct
import subprocess
import sys
import tempfile
import termios
import time

# The program gets five seconds, and then the runtime gives its last output up to eight more.
SECONDS_TO_END = 15


def cords_in(path):
    with open(path) as file:
        return len(json.load(file)["khipu"]["cords"])


class Desk:
    """The program, on a khipu of one cord."""

    def __init__(self):
        with open("k.json", "w") as file:
            json.dump({"khipu": {"cords": [{"depth": 0}]}}, file)
        self.cords, self.is_replaced = 1, False
        self.keyboard, self.terminal = pty.openpty()
        fcntl.ioctl(self.terminal, termios.TIOCSWINSZ, struct.pack("4H", 24, 80, 0, 0))
        streams = dict.fromkeys(["stdin", "stdout", "stderr"], self.terminal)
        self.program = subprocess.Popen([os.environ["PROGRAM"], "k.json"], **streams)

    def wait_for(self, expected):
        shown = b""
        while expected not in shown:
            assert select.select([self.keyboard], [], [], 30)[0], shown
            shown += os.read(self.keyboard, 65536)

    def press(self, keys, seconds=30):
        """Returns whether the program read the keys in that time."""
        os.write(self.keyboard, keys)
        deadline, unread = time.monotonic() + seconds, array.array("i", [1])
        while unread[0] > 0 and time.monotonic() < deadline:
            time.sleep(0.05)
            fcntl.ioctl(self.terminal, termios.FIONREAD, unread)
        return unread[0] == 0

    def add_cord(self):
        assert self.press(b"p")
        self.cords += 1

    def lose_file(self):
        with open("k.json", "w") as file:
            file.write("{}")
        self.is_replaced = True
        for _ in range(3):
            self.add_cord()
        self.wait_for(b"NOT SAVED")

    def stop_output(self):
        termios.tcflow(self.terminal, termios.TCOOFF)

    def stop_reading(self):
        """Opens and closes the help until the terminal is full, in the middle of a frame."""
        while self.press(b"?", seconds=1):
            pass

    def end(self, sent):
        time.sleep(0.05)
        self.program.send_signal(sent)
        assert self.program.wait(SECONDS_TO_END) == -sent
        if self.is_replaced:
            assert sorted(os.listdir()) == ["k.json", "rescued-khipu-1.json"], os.listdir()
            assert cords_in("rescued-khipu-1.json") == self.cords
            with open("k.json") as file:
                assert file.read() == "{}"
        else:
            assert os.listdir() == ["k.json"], os.listdir()
            assert cords_in("k.json") == self.cords


def check(steps, sent):
    os.chdir(tempfile.mkdtemp(dir="."))
    desk = Desk()
    try:
        desk.wait_for(b"quit")
        for step in steps.split():
            getattr(desk, step)()
        desk.end(sent)
    finally:
        desk.program.kill()


CASES = ["lose_file stop_output", "lose_file stop_reading", "stop_output add_cord"]

# Each case mostly waits, so they run side by side.
start = multiprocessing.get_context("fork").Process
runs = [
    start(target=check, args=(steps, sent), name=f"{steps} {sent.name}")
    for steps in CASES
    for sent in [signal.SIGTERM, signal.SIGHUP]
]
for run in runs:
    run.start()
for run in runs:
    run.join()
failed = [run.name for run in runs if run.exitcode != 0]
if failed:
    sys.exit(f"{len(failed)} of {len(runs)} failed:\n" + "\n".join(failed))
