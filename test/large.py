#!/usr/bin/env python3
"""Runs each command on a meet far larger than a real one, and prints how long it took.

The files are written here, as README.md describes them, so this also checks their layout.
"""
import json
import os
import subprocess
import sys
import time
import zlib

EVENTS = 10
COMPETITORS = int(sys.argv[1]) if len(sys.argv) > 1 else 1000
MARKS = [7, 6, 9.5, 8, 7.5, 5, 8.5]
AVERAGES = [None, None, 7, 7.5, 7.5, 7.13, 7.4]  # after each mark, with one dropped from each end

entries = []
for event in (f"e{number}" for number in range(EVENTS)):
    entries.append({"change": {"trim": [event, {"lowest": 1, "highest": 1}]}, "averages": []})
    for competitor in (f"c{number}" for number in range(COMPETITORS)):
        for judge, (mark, average) in enumerate(zip(MARKS, AVERAGES)):
            slot = {"event": event, "competitor": competitor, "judge": f"j{judge}"}
            averages = [{"competitor": competitor, "average": average}]
            entries.append({"change": {"record": [slot, mark]}, "averages": averages})

log = "".join(json.dumps(entry) + "\n" for entry in entries).encode()
os.mkdir("meet")
with open("meet/changes.jsonl", "wb") as file:
    file.write(log)
with open("meet/head.json", "w") as file:
    json.dump({"size": len(log), "crc32": zlib.crc32(log)}, file)


def averages_from(arguments):
    started = time.monotonic()
    output = subprocess.check_output([os.environ["PROGRAM"], "meet", *arguments.split()], text=True)
    print(f"{arguments}: {time.monotonic() - started:.3f} s")
    return [line.split()[1] for line in output.splitlines() if line.startswith("c")]


assert averages_from("show") == ["7.40"] * EVENTS * COMPETITORS
assert averages_from("record e0 c0 j7 10") == ["7.75"]
assert averages_from("correct e0 c0 j7 0") == ["7.00"]
assert averages_from("withdraw e0 c0 j7") == ["7.40"]
assert averages_from("trim e0 --lowest 3 --highest 3") == ["7.50"] * COMPETITORS
assert averages_from("show e0") == ["7.50"] * COMPETITORS

# The panel's spelling isn't the marks', so each of them has to be matched.
panel = " ".join(f"J{judge}" for judge in range(len(MARKS) + 1))
assert averages_from(f"panel e1 {panel}") == ["7.40"] * COMPETITORS
assert averages_from("record e1 c0 j7 10") == ["7.75"]
assert averages_from("show e1") == ["7.75"] + ["7.40"] * (COMPETITORS - 1)
