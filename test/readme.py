#!/usr/bin/env python3
"""Runs each example in README.md, and compares what it prints. A line of "..." stands for any lines."""
import os
import pathlib
import re
import subprocess
import textwrap

project = pathlib.Path(__file__).resolve().parent.parent
readme = (project / "README.md").read_text(encoding="utf-8")
examples = re.findall(r"^    \$ tmp/main (.*)\n((?:    .*\n|\n)*)", readme, re.MULTILINE)
assert examples and len(examples) == readme.count("$ ")

for arguments, shown in examples:
    command = [os.environ["PROGRAM"], *arguments.split()]
    printed = subprocess.run(command, cwd=project, check=True, stdout=subprocess.PIPE, text=True).stdout
    parts = (textwrap.dedent(shown).rstrip("\n") + "\n").split("...\n")
    assert re.fullmatch(r"(?:.*\n)+".join(map(re.escape, parts)), printed), f"{arguments}\n{printed}"
