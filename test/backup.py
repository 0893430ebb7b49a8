#!/usr/bin/env python3
"""Backs up meets with the command that README.md gives."""
import os
import re
import subprocess
import tempfile
import unittest
from pathlib import Path

PROGRAM = os.environ["PROGRAM"]
README = (Path(__file__).resolve().parent.parent / "README.md").read_text(encoding="utf-8")
TOP = os.getcwd()


def command_under(heading):
    """Returns the first indented block after the heading."""
    return re.search(r"(^    .*\n)+", README.split(f"### {heading}\n")[1], re.MULTILINE)[0]


BACK_UP = command_under("Backing up")


def shell(command):
    subprocess.run(command, shell=True, check=True)


def record(competitor):
    shell(f'"$PROGRAM" meet record 3m {competitor} J1 7 > /dev/null')


def competitors(folder="meet"):
    shown = subprocess.check_output([PROGRAM, folder, "show"], text=True)
    return [row.split()[0] for row in shown.splitlines()[1:]]


def start_meet():
    """Moves to a new folder, whose meet has a mark for Ann."""
    os.chdir(tempfile.mkdtemp(dir=TOP))
    shell('"$PROGRAM" meet trim 3m --lowest 0 --highest 0 > /dev/null')
    record("Ann")


class Backups(unittest.TestCase):
    def test_a_second_backup_replaces_the_first(self):
        start_meet()
        shell(BACK_UP)
        record("Bo")
        shell(BACK_UP)
        shell("cp backup/changes.jsonl backup/head.json meet")
        self.assertEqual(competitors(), ["Ann", "Bo"])


unittest.main()
