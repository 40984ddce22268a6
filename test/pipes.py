#!/usr/bin/env python3
"""Runs the built program, $PROGRAM, with a real named pipe in place of payroll.csv."""
import fcntl
import os
import pty
import select
import stat
import struct
import subprocess
import termios


def run(*steps):
    """Waits for each step's text and types its keys. Returns the exit code."""
    keyboard, terminal = pty.openpty()
    fcntl.ioctl(terminal, termios.TIOCSWINSZ, struct.pack("4H", 24, 160, 0, 0))
    program = subprocess.Popen([os.environ["PROGRAM"], "office"], stdin=terminal, stdout=terminal)
    try:
        for text, keys in steps:
            screen = b""
            while text not in screen:
                assert select.select([keyboard], [], [], 10)[0], f"no {text} in {screen}"
                screen += os.read(keyboard, 4096)
            os.write(keyboard, keys)

        # Keep reading, since it can't end while the terminal's buffer is full.
        for _ in range(1000):
            if program.poll() is not None:
                break
            if select.select([keyboard], [], [], 0.01)[0]:
                os.read(keyboard, 4096)
        return program.poll()
    finally:
        program.kill()


assert run((b"quit", b"nElko\ra7\rAda\t\t0\ra8\rBo\t\t0\rq")) == 0
os.mkdir("office/payroll.csv")
assert run((b"quit", b">q")) == 1

os.rmdir("office/payroll.csv")
os.mkfifo("office/payroll.csv")
assert run((b"missed", b">"), (b"Called", b"q")) == 1
assert stat.S_ISFIFO(os.stat("office/payroll.csv").st_mode)

os.remove("office/payroll.csv")
assert run((b"quit", b"q")) == 0
with open("office/payroll.csv") as file:
    assert [row[:3] for row in file][1:] == ["1,7", "2,8"]
