#!/usr/bin/env python3
"""Kills the built program with SIGKILL at random moments, and checks the meet after each kill.

Kills come one after another, so some land while the run is recovering from the one before.
"""
import os
import random
import subprocess
import time

COMMAND = [os.environ["PROGRAM"], "meet"]
JUDGES = ["a", "b", "c", "d", "e"]


def scores(*arguments):
    return subprocess.run([*COMMAND, *arguments], check=True, capture_output=True, text=True).stdout


def shown_marks():
    """Returns Ann's marks, after checking her average against them."""
    _, average, *cells = scores("show").splitlines()[1].split()
    pairs = [cell.strip("()").split("=") for cell in cells]
    marks = {judge: float(mark) for judge, mark in pairs}
    assert average == f"{sum(sorted(marks.values())[1:-1]) / 3:.2f}", (average, marks)
    return marks


scores("trim", "3m", "--lowest", "1", "--highest", "1")
started = time.monotonic()
for judge in JUDGES:
    scores("record", "3m", "Ann", judge, "5")
usual_seconds = (time.monotonic() - started) / len(JUDGES)

rng = random.Random(1)
marks = shown_marks()
kills = 0
for _ in range(300):
    judge, mark = rng.choice(JUDGES), rng.randrange(21) / 2
    process = subprocess.Popen(
        [*COMMAND, "correct", "3m", "Ann", judge, str(mark)], stdout=subprocess.PIPE
    )
    time.sleep(rng.uniform(0, usual_seconds * 1.2))
    process.kill()
    is_acknowledged = process.communicate()[0].startswith(b"saved")
    assert process.returncode in (0, -9), process.returncode
    kills += process.returncode == -9

    corrected = {**marks, judge: mark}
    found = shown_marks()
    assert found == corrected or (found == marks and not is_acknowledged), (found, marks, corrected)
    marks = found

assert kills > 0, "every run ended before its kill"
print(f"{kills} of 300 runs were killed")
