#!/usr/bin/env python3
"""Runs the built program, $PROGRAM, on a board and a payroll file far larger than an office's,
and compares who is called, and their pay, with the spec's rules."""
import calendar
import csv
import fcntl
import json
import os
import pty
import random
import re
import shutil
import struct
import subprocess
import tempfile
import termios
import time

TERMINALS, CREWS, OLD_LINES, TRAINS, THRESHOLD = 100, 10_000, 200_000, 20, 960
NEVER_RESTED = 100_000
LISTED = 500

rng = random.Random(1)
now = int(time.time()) // 60
terminals = [{"name": f"Terminal {n:03}", "crews": []} for n in range(TERMINALS)]
for index, number in enumerate(rng.sample(range(CREWS), CREWS)):
    terminals[index % TERMINALS]["crews"].append({
        "number": number,
        "name": f"Crew {number}",
        "arrived": now - rng.choice([700, 900, 1100, 1300]),  # Most arrivals are tied.
        "rest": rng.choice([600, NEVER_RESTED]),
    })
terminals[42]["crews"][0]["name"] = "Zebulon Pike"


def type_into_program(folder, keys, exit_code=0):
    """Returns what the program drew before the keys were typed."""
    keyboard, terminal = pty.openpty()
    fcntl.ioctl(terminal, termios.TIOCSWINSZ, struct.pack("4H", 24, 80, 0, 0))
    program = subprocess.Popen([os.environ["PROGRAM"], folder], stdin=terminal, stdout=terminal)
    os.close(terminal)

    screen = b""
    while b"quit" not in screen:
        screen += os.read(keyboard, 4096)
    os.write(keyboard, keys)
    try:
        while os.read(keyboard, 4096):
            pass
    except OSError:
        pass  # On Linux, this is how a read says that the program has closed the terminal.
    assert program.wait() == exit_code
    return screen


with tempfile.TemporaryDirectory() as folder:
    with open(f"{folder}/board.json", "w") as file:
        json.dump({
            "terms": {"usual_rest": 600, "threshold": THRESHOLD},
            "terminals": terminals,
            "last_called": [],
            "line_count": OLD_LINES,
            "unsent": [],
        }, file)
    with open(f"{folder}/payroll.csv", "w") as file:
        file.write("line,crew,name,terminal,arrived,called,held_minutes,threshold_minutes,pay_minutes\n")
        for line in range(1, OLD_LINES + 1):
            file.write(f"{line},7,Ada,Elko,2020-01-07T08:00:00Z,2020-01-08T00:45:00Z,1005,960,45\n")

    type_into_program(folder, b"/pike\r=Wells\r" + b">" * TRAINS + b"a10000\rAda\rq")

    with open(f"{folder}/payroll.csv") as file:
        lines = list(csv.DictReader(file))[OLD_LINES:]
    with open(f"{folder}/board.json") as file:
        waiting = [crew["number"] for each in json.load(file)["terminals"] for crew in each["crews"]]

    # With no board, the program has to read every old line.
    os.remove(f"{folder}/board.json")
    type_into_program(folder, b"nElko\ra10001\rBo\t\t0\r>q")
    with open(f"{folder}/payroll.csv") as file:
        numbers = [int(line["line"]) for line in csv.DictReader(file)]
    assert numbers == list(range(1, OLD_LINES + TRAINS + 2)), numbers[-3:]

    # A quote at the very end holds lines back, until the file is moved away.
    with open(f"{folder}/payroll.csv", "a") as file:
        file.write('"checked by Sue\n')
    size = os.path.getsize(f"{folder}/payroll.csv")
    type_into_program(folder, b"".join(b"a%d\rBo\t\t0\r>" % (20_000 + n) for n in range(3)) + b"q", 1)
    assert os.path.getsize(f"{folder}/payroll.csv") == size
    os.rename(f"{folder}/payroll.csv", f"{folder}/january.csv")
    type_into_program(folder, b"q")
    with open(f"{folder}/payroll.csv") as file:
        assert [line["crew"] for line in csv.DictReader(file)] == ["20000", "20001", "20002"]

# A full list of calls from a terminal that's then renamed. The oldest are taken back, and then a
# copy from before that is put back.
with tempfile.TemporaryDirectory() as folder:
    crews = [{"number": n, "name": "Ada", "arrived": now - 1000, "rest": 0} for n in range(LISTED + 1)]
    with open(f"{folder}/board.json", "w") as file:
        json.dump({
            "terms": {"usual_rest": 600, "threshold": THRESHOLD},
            "terminals": [{"name": "Elko", "crews": crews}],
            "last_called": [],
            "line_count": 0,
            "unsent": [],
        }, file)

    type_into_program(folder, b">" * (LISTED + 1) + b"=Carlin\rnElko\rq")
    shutil.copy(f"{folder}/board.json", f"{folder}/copy.json")
    type_into_program(folder, b"".join(b"<%d\r!" % n for n in range(1, TRAINS + 1)) + b"q")
    shutil.copy(f"{folder}/copy.json", f"{folder}/board.json")
    type_into_program(folder, b"q")

    with open(f"{folder}/payroll.csv") as file:
        notes = [line["note"] for line in csv.DictReader(file)]
    assert notes == [""] * (LISTED + 1) + [f"cancels {n + 2}" for n in range(TRAINS)], notes[-3:]
    with open(f"{folder}/board.json") as file:
        assert json.load(file)["terminals"] == [
            {"name": "Carlin", "crews": crews[1:TRAINS + 1]},
            {"name": "Elko", "crews": []},
        ]

    # Only the header and line 1 are left, so the whole list is missing.
    with open(f"{folder}/payroll.csv", "r+") as file:
        file.truncate(len(file.readline() + file.readline()))
    words = re.sub(rb"(\x1b\[[0-9;?]*[a-zA-Z]| )+", b" ", type_into_program(folder, b"q"))
    assert b"500 lines are missing from payroll.csv, the lowest being line 2." in words, words

rested = [crew for crew in terminals[42]["crews"] if crew["rest"] != NEVER_RESTED]
expected = sorted(rested, key=lambda crew: (crew["arrived"], crew["number"]))[:TRAINS]
assert [int(line["crew"]) for line in lines] == [crew["number"] for crew in expected], lines
for line, crew in zip(lines, expected):
    called = calendar.timegm(time.strptime(line["called"], "%Y-%m-%dT%H:%M:%SZ")) // 60
    assert line["terminal"] == "Wells", line
    assert now <= called <= time.time() / 60, line
    assert int(line["pay_minutes"]) == max(called - crew["arrived"] - THRESHOLD, 0), line
assert sorted(waiting + [crew["number"] for crew in expected]) == list(range(CREWS + 1))
