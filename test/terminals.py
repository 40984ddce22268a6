"""Drives the built program, $PROGRAM, on a terminal of its own, for the scripts beside this."""
import collections
import fcntl
import os
import pty
import select
import struct
import subprocess
import termios
import time

Outcome = collections.namedtuple("Outcome", "exit_code screen")


def run(folder, *steps, columns=80, patience=None):
    """Waits for each step's text and types its keys, and then waits for the program to end.

    The outcome's screen is what was drawn during the last step's wait. With `patience`, the
    program may keep it waiting for no more than that many seconds at a time."""
    keyboard, terminal = pty.openpty()
    fcntl.ioctl(terminal, termios.TIOCSWINSZ, struct.pack("4H", 24, columns, 0, 0))
    program = subprocess.Popen([os.environ["PROGRAM"], folder], stdin=terminal, stdout=terminal)
    os.close(terminal)
    try:
        for text, keys in steps:
            screen = b""
            for output in outputs(keyboard, patience):
                screen += output
                if text in screen:
                    break
            assert text in screen, f"no {text} in {screen}"
            os.write(keyboard, keys)

        # Keep reading, since it can't end while the terminal's buffer is full.
        for _ in outputs(keyboard, patience):
            pass
        return Outcome(program.wait(patience), screen)
    finally:
        program.kill()
        os.close(keyboard)


def outputs(keyboard, patience):
    """Yields what the program draws, until it closes the terminal."""
    deadline = None if patience is None else time.monotonic() + patience
    while True:
        left = None if deadline is None else max(deadline - time.monotonic(), 0)
        if not select.select([keyboard], [], [], left)[0]:
            raise TimeoutError(f"the program took over {patience} seconds")
        try:
            output = os.read(keyboard, 4096)
        except OSError:
            return  # On Linux, this is how a read says that the program has closed the terminal.
        if not output:
            return
        yield output
