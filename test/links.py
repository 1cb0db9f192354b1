#!/usr/bin/env python3
"""Opens khipus through symbolic links in the built program, whose limits have to allow them."""
import fcntl
import json
import os
import pty
import select
import struct
import subprocess
import termios
import time


def add_pendant(arguments, folder):
    keyboard, terminal = pty.openpty()
    fcntl.ioctl(terminal, termios.TIOCSWINSZ, struct.pack("4H", 24, 80, 0, 0))
    command = [os.environ["PROGRAM"], *arguments]
    program = subprocess.Popen(command, cwd=folder, stdin=terminal, stdout=terminal)
    try:
        shown, deadline = b"", time.monotonic() + 30
        while program.poll() is None:
            assert time.monotonic() < deadline, shown
            if select.select([keyboard], [], [], 0.05)[0]:
                shown += os.read(keyboard, 65536)
            if b"quit" in shown:
                os.write(keyboard, b"pq")
                shown = b""
        return program.returncode
    finally:
        program.kill()
        os.close(keyboard)
        os.close(terminal)


def cords_in(path):
    with open(path) as file:
        return len(json.load(file)["khipu"]["cords"])


os.mkdir("home")
os.mkdir("drive")
with open("drive/k.json", "w") as file:
    json.dump({"khipu": {"cords": [{"depth": 0}]}}, file)
os.symlink("../drive", "home/museum")
assert add_pendant(["museum/k.json"], "home") == 0
assert cords_in("drive/k.json") == 2
