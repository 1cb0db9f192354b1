"""What the scripts share: a terminal to run the built program on, and its files."""
import contextlib
import fcntl
import json
import os
import pty
import select
import struct
import subprocess
import termios
import time

ENTER_FULL_SCREEN = "\x1b[?1049h"
LEAVE_FULL_SCREEN = "\x1b[?1049l"

ESCAPE = "\x1b"
HOME = "\x1b[H"
CTRL_C = "\x03"
CTRL_Z = "\x1a"


class Terminal:
    """The program has `device`. A script types on `keyboard`, and reads what's drawn from it."""

    def __init__(self, columns=80, rows=24, seconds_to_wait=30):
        self.keyboard, self.device = pty.openpty()
        self.resize(columns, rows)
        self.first_settings = termios.tcgetattr(self.device)
        self.seconds_to_wait = seconds_to_wait

    def resize(self, columns, rows):
        fcntl.ioctl(self.device, termios.TIOCSWINSZ, struct.pack("4H", rows, columns, 0, 0))

    @contextlib.contextmanager
    def run(self, *arguments, **options):
        """Starts the program, and kills it if it outlasts the block. `options` are Popen's."""
        command = [os.environ["PROGRAM"], *arguments]
        program = subprocess.Popen(command, stdin=self.device, stdout=self.device, **options)
        try:
            yield program
        finally:
            program.kill()

    def type(self, keys):
        os.write(self.keyboard, keys.encode())

    def read(self, seconds):
        """Returns what's drawn next, or nothing if that takes longer."""
        is_ready = select.select([self.keyboard], [], [], seconds)[0]
        return os.read(self.keyboard, 65536) if is_ready else b""

    def wait_for(self, *expected):
        shown = b""
        while not all(part.encode() in shown for part in expected):
            more = self.read(self.seconds_to_wait)
            assert more, f"no {expected!r} in {shown[-2000:]!r}"
            shown += more

    def wait_for_exit(self, program):
        """Returns the exit code. It keeps reading, since a full terminal would hold the program up."""
        deadline = time.monotonic() + self.seconds_to_wait
        while program.poll() is None:
            assert time.monotonic() < deadline, "the program didn't end"
            self.read(0.05)
        return program.returncode

    def assert_put_back(self):
        assert termios.tcgetattr(self.device) == self.first_settings, "the terminal wasn't put back"

    def close(self):
        os.close(self.keyboard)
        os.close(self.device)


def bare_cords(count):
    return [{"depth": 0}] * count


def write_khipu(path, cords, **fields):
    with open(path, "w") as file:
        json.dump({"khipu": {**fields, "cords": cords}}, file)


def read_khipu(path):
    with open(path) as file:
        return json.load(file)["khipu"]


def cords_in(path):
    return len(read_khipu(path)["cords"])
