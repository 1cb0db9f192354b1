#!/usr/bin/env python3
"""Sends the built program a signal after its terminal has stalled, and checks that no work is lost."""
import fcntl
import multiprocessing
import os
import select
import signal
import sys
import tempfile
import termios
import time

from harness import CTRL_C, CTRL_Z, ENTER_FULL_SCREEN, LEAVE_FULL_SCREEN, Terminal
from harness import bare_cords, cords_in, write_khipu

# The program gets five seconds, and then the runtime gives its last message five more.
SECONDS_TO_END = 15


def start_as_shell(terminal):
    """Runs the program as a shell would, so that Ctrl-Z works."""
    os.setsid()
    signal.signal(signal.SIGTTOU, signal.SIG_IGN)
    fcntl.ioctl(terminal.device, termios.TIOCSCTTY, 0)
    return terminal.run("k.json", stderr=terminal.device, preexec_fn=take_foreground)


def take_foreground():
    os.setpgrp()
    os.tcsetpgrp(0, os.getpid())
    signal.signal(signal.SIGTTOU, signal.SIG_DFL)


class Desk:
    """The running program, and how many cords it has accepted. Its methods are the steps of a case."""

    def __init__(self, terminal, program, cords):
        self.terminal, self.program, self.cords = terminal, program, cords
        self.is_replaced, self.is_stopped = False, False

    def press(self, keys, seconds=30):
        """Returns whether the program read the keys in that time."""
        self.terminal.type(keys)
        deadline = time.monotonic() + seconds
        while time.monotonic() < deadline:
            time.sleep(0.05)
            if not select.select([self.terminal.device], [], [], 0)[0]:
                return True
        return False

    def add_cord(self, then=""):
        assert self.press("p" + then)
        self.cords += 1

    def add_and_quit(self):
        self.add_cord(then="q")

    def add_and_interrupt(self):
        self.add_cord(then=CTRL_C)

    def add_and_ask_to_suspend(self):
        self.add_cord(then=CTRL_Z)

    def ask_to_suspend(self):
        assert self.press(CTRL_Z)

    def suspend(self):
        """The shell has to get its screen and its settings back before the program stops."""
        self.add_and_ask_to_suspend()
        self.wait_for_stop()
        self.terminal.wait_for(LEAVE_FULL_SCREEN)
        assert termios.tcgetattr(self.terminal.device)[3] & termios.ICANON

    def stop_from_outside(self):
        self.program.send_signal(signal.SIGSTOP)
        self.wait_for_stop()

    def wait_for_stop(self):
        assert os.WIFSTOPPED(os.waitpid(self.program.pid, os.WUNTRACED)[1])
        self.is_stopped = True

    def resume(self):
        self.program.send_signal(signal.SIGCONT)
        self.is_stopped = False

    def redraw(self):
        self.terminal.wait_for(ENTER_FULL_SCREEN, "quit")

    def resize(self):
        self.terminal.resize(columns=200, rows=50)

    def lose_file(self):
        with open("k.json", "w") as file:
            file.write("{}")
        self.is_replaced = True
        assert self.press("ppp")
        self.cords += 3
        self.terminal.wait_for("NOT SAVED")

    def stop_output(self):
        termios.tcflow(self.terminal.device, termios.TCOOFF)

    def start_output(self):
        termios.tcflow(self.terminal.device, termios.TCOON)

    def stop_reading(self):
        """Opens and closes the help until the terminal is full, in the middle of a frame."""
        while self.press("?", seconds=1):
            pass

    def end(self, sent):
        time.sleep(0.05)
        self.program.send_signal(sent)
        if self.is_stopped:
            self.resume()  # as a shell's kill does
        assert self.program.wait(SECONDS_TO_END) == -sent
        if self.is_replaced:
            assert sorted(os.listdir()) == ["k.json", "rescued-khipu-1.json"], os.listdir()
            assert cords_in("rescued-khipu-1.json") == self.cords
            with open("k.json") as file:
                assert file.read() == "{}"
        else:
            assert os.listdir() == ["k.json"], os.listdir()
            assert cords_in("k.json") == self.cords, "a change was lost"


def check(steps, sent):
    os.chdir(tempfile.mkdtemp(dir="."))
    write_khipu("k.json", bare_cords(1))
    terminal = Terminal()
    with start_as_shell(terminal) as program:
        terminal.wait_for("quit")
        desk = Desk(terminal, program, cords=1)
        for step in steps.split():
            getattr(desk, step)()
        desk.end(sent)


# The terminal stalls before each thing that makes the program write to it.
STALLS = [
    "stop_output",
    "stop_output add_cord",
    "stop_output add_and_quit",
    "stop_output add_and_interrupt",
    "stop_output add_and_ask_to_suspend",
    "stop_output ask_to_suspend",
    "stop_output add_cord resize",
    "stop_output stop_from_outside resume",
    "stop_output add_cord start_output add_cord stop_output",
    "add_cord stop_reading",
    "add_cord stop_reading stop_from_outside resume",
    "suspend stop_output",
    "suspend stop_output resume",
    "suspend resume redraw stop_output",
]

# Each case mostly waits, so they run side by side.
start = multiprocessing.get_context("fork").Process
runs = [
    start(target=check, args=(file + stall, sent), name=f"{file}{stall} {sent.name}")
    for file in ["", "lose_file "]
    for stall in STALLS
    for sent in [signal.SIGTERM, signal.SIGHUP]
]
for run in runs:
    run.start()
for run in runs:
    run.join()
failed = [run.name for run in runs if run.exitcode != 0]
if failed:
    sys.exit(f"{len(failed)} of {len(runs)} failed:\n" + "\n".join(failed))
