#!/usr/bin/env python3
"""Backs up and restores meets with the commands that README.md gives."""
import contextlib
import itertools
import json
import os
import re
import shutil
import signal
import subprocess
import tempfile
import time
import unittest
import zlib
from pathlib import Path

PROGRAM = os.environ["PROGRAM"]
README = (Path(__file__).resolve().parent.parent / "README.md").read_text(encoding="utf-8")
TOP = os.getcwd()


def command_under(heading):
    """Returns the first indented block after the heading."""
    return re.search(r"(^    .*\n)+", README.split(f"### {heading}\n")[1], re.MULTILINE)[0]


BACK_UP = command_under("Backing up")
RESTORE = command_under("Restoring")


def shell(command):
    subprocess.run(command, shell=True, check=True)


def fails(command):
    return subprocess.run(command, shell=True, capture_output=True).returncode != 0


def record(competitor):
    shell(f'"$PROGRAM" meet record 3m {competitor} J1 7 > /dev/null')


def competitors(folder="meet"):
    shown = subprocess.check_output([PROGRAM, folder, "show"], text=True)
    return [row.split()[0] for row in shown.splitlines()[1:]]


def start_meet():
    """Moves to a new folder, whose meet has a mark for Ann."""
    os.chdir(tempfile.mkdtemp(dir=TOP))
    shell('"$PROGRAM" meet trim 3m --lowest 0 --highest 0 > /dev/null')
    record("Ann")


def files(folder):
    return [Path(folder, name).read_bytes() for name in ["changes.jsonl", "head.json"]]


def start_large_meet():
    """Ann's mark is recorded so many times that a change takes long enough to be caught running."""
    start_meet()
    log = files("meet")[0]
    log += log.splitlines(keepends=True)[-1] * 500_000
    Path("meet/changes.jsonl").write_bytes(log)
    Path("meet/head.json").write_text(json.dumps({"size": len(log), "crc32": zlib.crc32(log)}))


@contextlib.contextmanager
def running_record(competitor):
    """Holds a `record` still, at a moment when it has the meet's lock."""
    arguments = [PROGRAM, "meet", "record", "3m", competitor, "J1", "7"]
    with subprocess.Popen(arguments, stdout=subprocess.DEVNULL) as process:
        try:
            process.send_signal(signal.SIGSTOP)
            while not fails("flock --nonblock meet/ true"):
                assert process.poll() is None, "it ended without being seen to hold the lock"
                process.send_signal(signal.SIGCONT)
                time.sleep(0.001)
                process.send_signal(signal.SIGSTOP)
            yield
        finally:
            process.send_signal(signal.SIGCONT)
    assert process.returncode == 0


@contextlib.contextmanager
def paused_before(tool, command):
    """Runs the command as far as its call of the tool, and the rest of it afterward."""
    os.mkdir("shims")
    os.mkfifo("pause")
    shim = Path("shims", tool)
    shim.write_text(f'#!/bin/sh\ncat pause\nexec {shutil.which(tool)} "$@"\n')
    shim.chmod(0o755)
    with subprocess.Popen(f'PATH="$PWD/shims:$PATH"\n{command}', shell=True) as process:
        with open("pause", "w"):
            yield
    assert process.returncode == 0


def start_waiting(command):
    process = subprocess.Popen(command, shell=True, stdout=subprocess.DEVNULL)
    time.sleep(0.5)
    assert process.poll() is None, f"this didn't wait: {command}"
    return process


MEETS = {
    "a folder": ":",
    "a link": "mv meet real && ln -s real meet",
    "a crashed one": "printf torn >> meet/changes.jsonl",
}
EARLIER_BACKUPS = {
    "none": ":",
    "an empty folder": "mkdir backup",
    "a copy": "cp -rL meet backup",
    "hard links": "cp -rlL meet backup",
    "a link to the meet": "ln -s meet backup",
    "links to its files": 'mkdir backup && ln -s "$PWD"/meet/* backup',
    "a link to another folder": "mkdir other && ln -s other backup",
}


class Backups(unittest.TestCase):
    def test_a_second_backup_replaces_the_first(self):
        start_meet()
        shell(BACK_UP)
        record("Bo")
        shell(BACK_UP)
        shell("cp backup/changes.jsonl backup/head.json meet")
        self.assertEqual(competitors(), ["Ann", "Bo"])

    def test_each_backup_is_a_separate_copy_of_the_meet_as_it_stands(self):
        for meet, earlier in itertools.product(MEETS, EARLIER_BACKUPS):
            with self.subTest(meet=meet, earlier=earlier):
                start_meet()
                shell(MEETS[meet])
                shell(EARLIER_BACKUPS[earlier])
                for competitor in ["Bo", "Cy", "Di"]:
                    saved = files("meet")
                    shell(BACK_UP)
                    self.assertEqual(files("meet"), saved)
                    record(competitor)
                    self.assertEqual(files("backup"), saved)

    def test_a_backup_that_fails_keeps_the_last_one(self):
        for loss in ["meet", "meet/head.json", "meet/changes.jsonl"]:
            with self.subTest(loss=loss):
                start_meet()
                shell(BACK_UP)
                saved = files("backup")
                record("Bo")
                shell(f"rm -r {loss}")
                self.assertTrue(fails(BACK_UP))
                self.assertEqual(files("backup"), saved)


class Restores(unittest.TestCase):
    def test_a_restore_waits_for_a_running_change(self):
        start_large_meet()
        shell(BACK_UP)
        with running_record("Bo"):
            restore = start_waiting(RESTORE)
        self.assertEqual(restore.wait(), 0)
        self.assertEqual(competitors(), ["Ann"])

    def test_a_restore_leaves_a_separate_copy_whatever_became_of_the_meet(self):
        mishaps = ["rm -r meet", "rm meet/*", "echo > meet/head.json", "cp -fl backup/* meet"]
        for mishap in [*MEETS.values(), *mishaps]:
            with self.subTest(mishap=mishap):
                start_meet()
                shell(BACK_UP)
                record("Bo")
                shell(mishap)
                folder = os.path.realpath("meet")
                shell(RESTORE)
                record("Cy")
                self.assertEqual(competitors(folder), ["Ann", "Cy"])
                self.assertNotIn(b"Cy", files("backup")[0])

    def test_half_a_backup_is_not_restored(self):
        for loss in ["backup/head.json", "backup/changes.jsonl"]:
            with self.subTest(loss=loss):
                start_meet()
                shell(BACK_UP)
                record("Bo")
                os.remove(loss)
                self.assertTrue(fails(RESTORE))
                self.assertEqual(competitors(), ["Ann", "Bo"])


class Turns(unittest.TestCase):
    def test_a_backup_waits_for_a_running_change(self):
        start_large_meet()
        with running_record("Bo"):
            backup = start_waiting(BACK_UP)
        self.assertEqual(backup.wait(), 0)
        self.assertEqual(competitors("backup"), ["Ann", "Bo"])

    def test_a_new_change_waits_for_either_command(self):
        for command, expected in [(BACK_UP, ["Ann", "Bo", "Cy"]), (RESTORE, ["Ann", "Cy"])]:
            for tool in re.findall(r"\b(cp|mv) ", command):
                with self.subTest(command=command, tool=tool):
                    start_meet()
                    shell(MEETS["a link"])
                    shell(BACK_UP)
                    record("Bo")
                    with paused_before(tool, command):
                        change = start_waiting('"$PROGRAM" real record 3m Cy J1 7')
                    self.assertEqual(change.wait(), 0)
                    self.assertEqual(competitors(), expected)


unittest.main()
