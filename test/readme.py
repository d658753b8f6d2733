#!/usr/bin/env python3
# Runs each command that README.md shows after a $, in a folder that has only the example and the
# program. It has to succeed, and print just the lines that are shown below it.
import os
import pathlib
import re
import subprocess

project = pathlib.Path(__file__).resolve().parent.parent
os.symlink(project / "example", "example")
os.mkdir("out")
os.symlink(os.environ["PROGRAM"], "out/stationlog")

readme = (project / "README.md").read_text(encoding="utf-8")
examples = re.findall(r"^    \$ (.*)\n((?:    (?!\$ ).*\n)*)", readme, re.MULTILINE)
assert examples
for command, shown in examples:
    expected = "".join(line[4:] for line in shown.splitlines(keepends=True))
    result = subprocess.run(command, shell=True, capture_output=True, text=True)
    assert (result.returncode, result.stdout, result.stderr) == (0, expected, ""), result
