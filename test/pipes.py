#!/usr/bin/env python3
"""Runs the built program, $PROGRAM, with a real named pipe in place of payroll.csv."""
import os
import stat

import terminals


def run(*steps):
    """Returns the exit code. The terminal is wide, so that no warning wraps."""
    return terminals.run("office", *steps, columns=160, patience=10).exit_code


assert run((b"quit", b"nElko\ra7\rAda\t\t0\ra8\rBo\t\t0\rq")) == 0
os.mkdir("office/payroll.csv")
assert run((b"quit", b">q")) == 1

os.rmdir("office/payroll.csv")
os.mkfifo("office/payroll.csv")
assert run((b"missed", b">"), (b"Called", b"q")) == 1
assert stat.S_ISFIFO(os.stat("office/payroll.csv").st_mode)

os.remove("office/payroll.csv")
assert run((b"quit", b"q")) == 0
with open("office/payroll.csv") as file:
    assert [row[:3] for row in file][1:] == ["1,7", "2,8"]
