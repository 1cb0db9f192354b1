#!/usr/bin/env python3
"""Sends the built program a signal after its terminal has stalled, and checks that no work is lost."""
import fcntl
import json
import multiprocessing
import os
import pty
import select
import signal
import struct
import subprocess
import sys
import tempfile
import termios
import time

# The program gets five seconds, and then the runtime gives its last message five more.
SECONDS_TO_END = 15


def cords_in(path):
    with open(path) as file:
        return len(json.load(file)["khipu"]["cords"])


def take_foreground():
    os.setpgrp()
    os.tcsetpgrp(0, os.getpid())
    signal.signal(signal.SIGTTOU, signal.SIG_DFL)


class Desk:
    """The program, on a khipu of one cord. It's started as a shell would, so that Ctrl-Z works."""

    def __init__(self):
        with open("k.json", "w") as file:
            json.dump({"khipu": {"cords": [{"depth": 0}]}}, file)
        self.cords, self.is_replaced, self.is_stopped = 1, False, False
        self.keyboard, self.terminal = pty.openpty()
        fcntl.ioctl(self.terminal, termios.TIOCSWINSZ, struct.pack("4H", 24, 80, 0, 0))
        os.setsid()
        signal.signal(signal.SIGTTOU, signal.SIG_IGN)
        fcntl.ioctl(self.terminal, termios.TIOCSCTTY, 0)
        command = [os.environ["PROGRAM"], "k.json"]
        streams = dict.fromkeys(["stdin", "stdout", "stderr"], self.terminal)
        self.program = subprocess.Popen(command, preexec_fn=take_foreground, **streams)

    def wait_for(self, *expected):
        shown = b""
        while not all(part in shown for part in expected):
            assert select.select([self.keyboard], [], [], 30)[0], shown
            shown += os.read(self.keyboard, 65536)

    def press(self, keys, seconds=30):
        """Returns whether the program read the keys in that time."""
        os.write(self.keyboard, keys)
        deadline = time.monotonic() + seconds
        while time.monotonic() < deadline:
            time.sleep(0.05)
            if not select.select([self.terminal], [], [], 0)[0]:
                return True
        return False

    def add_cord(self, then=b""):
        assert self.press(b"p" + then)
        self.cords += 1

    def add_and_quit(self):
        self.add_cord(then=b"q")

    def add_and_interrupt(self):
        self.add_cord(then=b"\x03")

    def add_and_ask_to_suspend(self):
        self.add_cord(then=b"\x1a")

    def ask_to_suspend(self):
        assert self.press(b"\x1a")

    def suspend(self):
        """The shell has to get its screen and its settings back before the program stops."""
        self.add_and_ask_to_suspend()
        self.wait_for_stop()
        self.wait_for(b"\x1b[?1049l")
        assert termios.tcgetattr(self.terminal)[3] & termios.ICANON

    def stop_from_outside(self):
        self.program.send_signal(signal.SIGSTOP)
        self.wait_for_stop()

    def wait_for_stop(self):
        assert os.WIFSTOPPED(os.waitpid(self.program.pid, os.WUNTRACED)[1])
        self.is_stopped = True

    def resume(self):
        self.program.send_signal(signal.SIGCONT)
        self.is_stopped = False

    def redraw(self):
        self.wait_for(b"\x1b[?1049h", b"quit")

    def resize(self):
        fcntl.ioctl(self.terminal, termios.TIOCSWINSZ, struct.pack("4H", 50, 200, 0, 0))

    def lose_file(self):
        with open("k.json", "w") as file:
            file.write("{}")
        self.is_replaced = True
        assert self.press(b"ppp")
        self.cords += 3
        self.wait_for(b"NOT SAVED")

    def stop_output(self):
        termios.tcflow(self.terminal, termios.TCOOFF)

    def start_output(self):
        termios.tcflow(self.terminal, termios.TCOON)

    def stop_reading(self):
        """Opens and closes the help until the terminal is full, in the middle of a frame."""
        while self.press(b"?", seconds=1):
            pass

    def end(self, sent):
        time.sleep(0.05)
        self.program.send_signal(sent)
        if self.is_stopped:
            self.resume()  # as a shell's kill does
        assert self.program.wait(SECONDS_TO_END) == -sent
        if self.is_replaced:
            assert sorted(os.listdir()) == ["k.json", "rescued-khipu-1.json"], os.listdir()
            assert cords_in("rescued-khipu-1.json") == self.cords
            with open("k.json") as file:
                assert file.read() == "{}"
        else:
            assert os.listdir() == ["k.json"], os.listdir()
            assert cords_in("k.json") == self.cords, "a change was lost"


def check(steps, sent):
    os.chdir(tempfile.mkdtemp(dir="."))
    desk = Desk()
    try:
        desk.wait_for(b"quit")
        for step in steps.split():
            getattr(desk, step)()
        desk.end(sent)
    finally:
        desk.program.kill()


# The terminal stalls before each thing that makes the program write to it.
STALLS = [
    "stop_output",
    "stop_output add_cord",
    "stop_output add_and_quit",
    "stop_output add_and_interrupt",
    "stop_output add_and_ask_to_suspend",
    "stop_output ask_to_suspend",
    "stop_output add_cord resize",
    "stop_output stop_from_outside resume",
    "stop_output add_cord start_output add_cord stop_output",
    "add_cord stop_reading",
    "add_cord stop_reading stop_from_outside resume",
    "suspend stop_output",
    "suspend stop_output resume",
    "suspend resume redraw stop_output",
]

# Each case mostly waits, so they run side by side.
start = multiprocessing.get_context("fork").Process
runs = [
    start(target=check, args=(file + stall, sent), name=f"{file}{stall} {sent.name}")
    for file in ["", "lose_file "]
    for stall in STALLS
    for sent in [signal.SIGTERM, signal.SIGHUP]
]
for run in runs:
    run.start()
for run in runs:
    run.join()
failed = [run.name for run in runs if run.exitcode != 0]
if failed:
    sys.exit(f"{len(failed)} of {len(runs)} failed:\n" + "\n".join(failed))
