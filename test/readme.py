#!/usr/bin/env python3
"""Runs README.md's examples in order, and checks that each command prints what's shown there."""
import os
import pathlib
import re
import subprocess

README = (pathlib.Path(__file__).resolve().parent.parent / "README.md").read_text()

# A command, with its here-document if it has one, and then the lines before the next prompt.
STEP = re.compile(r"\$ (.*<<END\n(?:.*\n)*?END\n|.*\n)((?:[^$].*\n)*)")

os.mkdir("tmp")
os.symlink(os.environ["PROGRAM"], "tmp/flights")

steps = STEP.findall("".join(re.findall("```console\n(.*?)```", README, re.DOTALL)))
assert len(steps) == README.count("\n$ ") > 0
for command, shown in steps:
    if command.startswith("cd "):
        os.chdir(command.split()[1])
        continue
    result = subprocess.run(["sh", "-c", command], capture_output=True, text=True)
    assert (result.returncode, result.stdout, result.stderr) == (0, shown, ""), result
