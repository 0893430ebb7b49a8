#!/usr/bin/env python3
"""Runs each command on a meet far larger than a real one, and prints how long it took.

The files are written here, as README.md describes them, so this also checks their layout.
"""
import json
import os
import subprocess
import sys
import time
import zlib

EVENTS = 10
COMPETITORS = int(sys.argv[1]) if len(sys.argv) > 1 else 1000
MARKS = [7, 6, 9.5, 8, 7.5, 5, 8.5]
AVERAGES = [None, None, 7, 7.5, 7.5, 7.13, 7.4]  # after each mark, with one dropped from each end
ROUNDS = 20
FINALISTS = COMPETITORS // 2


def add_marks(dive):
    """A dive in the first round needn't name it."""
    named = {key: value for key, value in dive.items() if key != "event"}
    for judge, (mark, average) in enumerate(zip(MARKS, AVERAGES)):
        change = {"record": [{**dive, "judge": f"j{judge}"}, mark]}
        entries.append({"change": change, "averages": [{**named, "average": average}]})


entries = []
for event in [*(f"e{number}" for number in range(EVENTS)), "final"]:
    entries.append({"change": {"trim": [event, {"lowest": 1, "highest": 1}]}, "averages": []})

for event in (f"e{number}" for number in range(EVENTS)):
    for number in range(COMPETITORS):
        add_marks({"event": event, "competitor": f"c{number}"})

# The finalists differ only in their difficulties, so many of them tie.
tenths = {f"f{number}": 10 + number % 90 for number in range(FINALISTS)}
entries.append({"change": {"rounds": ["final", ROUNDS]}, "averages": []})
for round_number in range(1, ROUNDS + 1):
    for competitor in tenths:
        dive = {"event": "final", "competitor": competitor, "round": round_number}
        entries.append({"change": {"difficulty": [dive, tenths[competitor] / 10]}, "averages": []})
        add_marks(dive)

log = "".join(json.dumps(entry) + "\n" for entry in entries).encode()
os.mkdir("meet")
with open("meet/changes.jsonl", "wb") as file:
    file.write(log)
with open("meet/head.json", "w") as file:
    json.dump({"size": len(log), "crc32": zlib.crc32(log)}, file)


def lines_from(arguments):
    started = time.monotonic()
    output = subprocess.check_output([os.environ["PROGRAM"], "meet", *arguments.split()], text=True)
    print(f"{arguments}: {time.monotonic() - started:.3f} s")
    return output.splitlines()


def averages_from(arguments):
    return [line.split()[1] for line in lines_from(arguments) if line.startswith("c")]


assert averages_from("show") == ["7.40"] * EVENTS * COMPETITORS
assert averages_from("record e0 c0 j7 10") == ["7.75"]
assert averages_from("correct e0 c0 j7 0") == ["7.00"]
assert averages_from("withdraw e0 c0 j7") == ["7.40"]
assert averages_from("trim e0 --lowest 3 --highest 3") == ["7.50"] * COMPETITORS
assert averages_from("show e0") == ["7.50"] * COMPETITORS

# The panel's spelling isn't the marks', so each of them has to be matched.
panel = " ".join(f"J{judge}" for judge in range(len(MARKS) + 1))
assert averages_from(f"panel e1 {panel}") == ["7.40"] * COMPETITORS
assert averages_from("record e1 c0 j7 10") == ["7.75"]
assert averages_from("show e1") == ["7.75"] + ["7.40"] * (COMPETITORS - 1)


def check_standings():
    rows, places = [], {}
    for name in sorted(tenths, key=lambda name: (-tenths[name], name)):
        place = places.setdefault(tenths[name], len(rows) + 1)
        points = 7.4 * 3 * tenths[name] / 10
        rows.append([str(place), name, f"{points * ROUNDS:.2f}", *[f"{points:.2f}"] * ROUNDS])
    assert [line.split() for line in lines_from("standings final")[1:]] == rows


check_standings()
assert "no DD" in lines_from("difficulty final F0 none --round 20")[2]
assert "DD 1.0: 22.20" in lines_from("difficulty final F0 1 --round 20")[2]
assert "DD 1.0: 23.25" in lines_from("record final F0 j7 10 --round 20")[2]
assert "DD 1.0: 21.00" in lines_from("correct final F0 j7 0 --round 20")[2]
assert "DD 1.0: 22.20" in lines_from("withdraw final F0 j7 --round 20")[2]
assert len(lines_from("rounds final 20")) == ROUNDS * (FINALISTS + 2)
lines_from("panel final " + " ".join(f"J{judge}" for judge in range(len(MARKS))))
check_standings()

# Every finalist has the same marks, so any two can be joined. The second one's difficulties stand.
assert len(lines_from("rename final F0 Zoe")) == ROUNDS * (FINALISTS + 2)
assert len(lines_from("rename final F1 ZOE")) == ROUNDS * (FINALISTS + 1)
tenths["Zoe"] = tenths.pop("f0")
del tenths["f1"]
check_standings()
assert "J0=?" in lines_from("withdraw final ZOE J0 --round 20")[2]
