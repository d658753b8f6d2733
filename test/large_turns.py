#!/usr/bin/env python3
# Exports two names that --location makes one channel. They take turns at each of 30,000 visits, and
# are recorded at once only at the end.
import os
import subprocess

from large_log import VISITS, time_text


def export_at_00(*logs):
    command = [os.environ["PROGRAM"], "stationxml", *logs, "--network", "VO", "--location", "00"]
    return subprocess.run(command, capture_output=True)


names = "HHZ", "00.HHZ"
with open("turns", "w") as log:
    log.write("recorder R input=V gain=1\ninstrument R1 model=R\n")
    log.write("station V latitude=0 longitude=0 elevation=0\n")
    log.write(f"visit {time_text(0)} V\ninstall R1\nrecord HHZ R1 rate=1\n")
    for hour in range(1, VISITS + 1):
        log.write(f"visit {time_text(hour)} V\nstop {names[1 - hour % 2]}\n")
        log.write(f"record {names[hour % 2]} R1 rate=1\n")
with open("both", "w") as log:
    log.write(f"visit {time_text(VISITS + 1)} V\nrecord {names[1 - VISITS % 2]} R1 rate=1\n")

assert export_at_00("turns").stdout.count(b'<Channel code="HHZ" locationCode="00"') == VISITS + 1
refused = export_at_00("turns", "both")
assert (refused.returncode, refused.stdout) == (1, b"")
assert refused.stderr.decode().endswith(f"would both be 00.HHZ at {time_text(VISITS + 1)}\n")
