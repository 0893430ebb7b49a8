#!/usr/bin/env python3
"""Runs README.md's first example in an empty folder, and compares its output with the one shown."""
import os
import re
import subprocess
import textwrap
from pathlib import Path

README = (Path(__file__).resolve().parent.parent / "README.md").read_text(encoding="utf-8")

section = README.split("## A first example\n")[1].split("\n## ")[0]
commands, shown = map(textwrap.dedent, re.findall(r"(?:^    .*\n)+", section, re.MULTILINE))

os.mkdir("empty")
script = 'scores() { "$PROGRAM" "$@"; }\n' + commands
output = subprocess.check_output(["sh", "-ec", script], cwd="empty", text=True)
assert output.endswith("\n" + shown), output
