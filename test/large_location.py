#!/usr/bin/env python3
# Exports the large log with and without --location, which has to change nothing but locations.
import os
import subprocess

import large_log

large_log.write("log")
command = [os.environ["PROGRAM"], "stationxml", "log", "--network", "VO"]
plain = subprocess.check_output(command)
located = subprocess.check_output(command + ["--location", "00"])
assert located == plain.replace(b'locationCode=""', b'locationCode="00"')
