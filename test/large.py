#!/usr/bin/env python3
"""Runs the built program, $PROGRAM, on a board and a payroll file far larger than an office's,
and compares who is called, and their pay, with the spec's rules."""
import calendar
import csv
import json
import os
import random
import re
import shutil
import tempfile
import time

import terminals

TERMINALS, CREWS, OLD_LINES, TRAINS, THRESHOLD = 100, 10_000, 200_000, 20, 960
NEVER_RESTED = 100_000
LISTED = 500

now = int(time.time()) // 60


def type_into_program(folder, keys, exit_code=0):
    """Returns what the program drew before the keys were typed."""
    outcome = terminals.run(folder, (b"quit", keys))
    assert outcome.exit_code == exit_code
    return outcome.screen


def write_board(folder, stations, line_count):
    with open(f"{folder}/board.json", "w") as file:
        json.dump({
            "terms": {"usual_rest": 600, "threshold": THRESHOLD},
            "terminals": stations,
            "last_called": [],
            "line_count": line_count,
            "unsent": [],
        }, file)


def saved_stations(folder):
    with open(f"{folder}/board.json") as file:
        return json.load(file)["terminals"]


def pay_lines(folder):
    with open(f"{folder}/payroll.csv") as file:
        return list(csv.DictReader(file))


def crowded_stations():
    rng = random.Random(1)
    stations = [{"name": f"Terminal {n:03}", "crews": []} for n in range(TERMINALS)]
    for index, number in enumerate(rng.sample(range(CREWS), CREWS)):
        stations[index % TERMINALS]["crews"].append({
            "number": number,
            "name": f"Crew {number}",
            "arrived": now - rng.choice([700, 900, 1100, 1300]),  # Most arrivals are tied.
            "rest": rng.choice([600, NEVER_RESTED]),
        })
    return stations


def check_trains_on_a_crowded_board(folder):
    stations = crowded_stations()
    stations[42]["crews"][0]["name"] = "Zebulon Pike"
    write_board(folder, stations, OLD_LINES)
    with open(f"{folder}/payroll.csv", "w") as file:
        file.write("line,crew,name,terminal,arrived,called,held_minutes,threshold_minutes,pay_minutes\n")
        for line in range(1, OLD_LINES + 1):
            file.write(f"{line},7,Ada,Elko,2020-01-07T08:00:00Z,2020-01-08T00:45:00Z,1005,960,45\n")

    type_into_program(folder, b"/pike\r=Wells\r" + b">" * TRAINS + b"a10000\rAda\rq")

    lines = pay_lines(folder)[OLD_LINES:]
    rested = [crew for crew in stations[42]["crews"] if crew["rest"] != NEVER_RESTED]
    expected = sorted(rested, key=lambda crew: (crew["arrived"], crew["number"]))[:TRAINS]
    assert [int(line["crew"]) for line in lines] == [crew["number"] for crew in expected], lines
    for line, crew in zip(lines, expected):
        called = calendar.timegm(time.strptime(line["called"], "%Y-%m-%dT%H:%M:%SZ")) // 60
        assert line["terminal"] == "Wells", line
        assert now <= called <= time.time() / 60, line
        assert int(line["pay_minutes"]) == max(called - crew["arrived"] - THRESHOLD, 0), line
    waiting = [crew["number"] for each in saved_stations(folder) for crew in each["crews"]]
    assert sorted(waiting + [crew["number"] for crew in expected]) == list(range(CREWS + 1))


def check_a_lost_board(folder):
    """With no board, the program has to read every old line."""
    os.remove(f"{folder}/board.json")
    type_into_program(folder, b"nElko\ra10001\rBo\t\t0\r>q")
    numbers = [int(line["line"]) for line in pay_lines(folder)]
    assert numbers == list(range(1, OLD_LINES + TRAINS + 2)), numbers[-3:]


def check_an_open_quote(folder):
    """A quote at the very end holds lines back, until the file is moved away."""
    with open(f"{folder}/payroll.csv", "a") as file:
        file.write('"checked by Sue\n')
    size = os.path.getsize(f"{folder}/payroll.csv")
    type_into_program(folder, b"".join(b"a%d\rBo\t\t0\r>" % (20_000 + n) for n in range(3)) + b"q", 1)
    assert os.path.getsize(f"{folder}/payroll.csv") == size
    os.rename(f"{folder}/payroll.csv", f"{folder}/january.csv")
    type_into_program(folder, b"q")
    assert [line["crew"] for line in pay_lines(folder)] == ["20000", "20001", "20002"]


def check_a_full_list_of_calls(folder):
    """Their terminal is renamed, the oldest are taken back, and a copy from before is put back."""
    crews = [{"number": n, "name": "Ada", "arrived": now - 1000, "rest": 0} for n in range(LISTED + 1)]
    write_board(folder, [{"name": "Elko", "crews": crews}], 0)

    type_into_program(folder, b">" * (LISTED + 1) + b"=Carlin\rnElko\rq")
    shutil.copy(f"{folder}/board.json", f"{folder}/copy.json")
    type_into_program(folder, b"".join(b"<%d\r!" % n for n in range(1, TRAINS + 1)) + b"q")
    shutil.copy(f"{folder}/copy.json", f"{folder}/board.json")
    type_into_program(folder, b"q")

    notes = [line["note"] for line in pay_lines(folder)]
    assert notes == [""] * (LISTED + 1) + [f"cancels {n + 2}" for n in range(TRAINS)], notes[-3:]
    assert saved_stations(folder) == [
        {"name": "Carlin", "crews": crews[1:TRAINS + 1]},
        {"name": "Elko", "crews": []},
    ]


def check_a_wiped_list(folder):
    """Only the header and line 1 are left, so the whole list is wiped."""
    with open(f"{folder}/payroll.csv", "r+") as file:
        file.truncate(len(file.readline() + file.readline()))
    words = re.sub(rb"(\x1b\[[0-9;?]*[a-zA-Z]| )+", b" ", type_into_program(folder, b"q"))
    assert b"500 lines are missing from payroll.csv, the lowest being line 2." in words, words


# Each check goes on from the files that the one above it left.
with tempfile.TemporaryDirectory() as office:
    check_trains_on_a_crowded_board(office)
    check_a_lost_board(office)
    check_an_open_quote(office)

with tempfile.TemporaryDirectory() as office:
    check_a_full_list_of_calls(office)
    check_a_wiped_list(office)
