#!/usr/bin/env python3
# Checks the large log with two more files, which each place one sensor 30,000 times for one time.
# Every line of the second disagrees with the first.
import os
import subprocess

import large_log
from large_log import VISITS, installed, time_text

large_log.write("log")
for name in "first", "second":
    with open(name, "w") as log:
        log.write(f"visit {time_text(2 * VISITS + 2)} V0\n")
        log.writelines(f"place {installed[0]} depth={depth}\n" for depth in range(VISITS))

command = [os.environ["PROGRAM"], "check", "log", "first"]
assert subprocess.run(command, capture_output=True).returncode == 0
refused = subprocess.run(command + ["second"], capture_output=True)
assert refused.returncode == 1 and refused.stderr.count(b"for the same time at first:") == VISITS
