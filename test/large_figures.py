#!/usr/bin/env python3
# Builds and exports the large log. It checks every row, station file and exported channel against
# figures that were worked out without the program.
import csv
import decimal
import json
import os
import subprocess
import time
from decimal import Decimal
from xml.etree import ElementTree

import large_log
from large_log import ELEVATION, PATHS, STATIONS, periods, sensors

FACTOR_ROUNDING = decimal.Context(prec=12, rounding=decimal.ROUND_HALF_EVEN)

large_log.write("log")

started = time.monotonic()
subprocess.run([os.environ["PROGRAM"], "build", "log", "--out", "history"], check=True)
print(f"built in {time.monotonic() - started:.1f} s")

started = time.monotonic()
with open("export.xml", "w") as export:
    command = [os.environ["PROGRAM"], "stationxml", "log", "--network", "VO"]
    subprocess.run(command, stdout=export, check=True)
print(f"exported in {time.monotonic() - started:.1f} s")


def exported_figures(channel):
    tags = "Value", "Azimuth", "Dip", "Depth", "Elevation"
    numbers = {part.tag.split("}")[1]: part.text for part in channel.iter()}
    sensitivity, azimuth, dip, depth, elevation = (Decimal(numbers[tag]) for tag in tags)
    assert elevation == ELEVATION - depth
    return channel.get("startDate"), channel.get("endDate", ""), sensitivity, (azimuth, dip, depth)


exported = {}
for _, element in ElementTree.iterparse("export.xml"):
    if element.tag.endswith("}Station"):
        for channel in element.iterfind("{*}Channel"):
            key = element.get("code"), channel.get("code")
            exported.setdefault(key, []).append(exported_figures(channel))
        element.clear()

rows = {}
with open("history/factors.csv") as table:
    for row in csv.DictReader(table):
        rows.setdefault((row["station"], row["channel"]), []).append(row)
assert len(rows) == len(periods)
assert list(exported) == list(rows)


def figures(period):
    numbers = Decimal(period["sensitivity"]), Decimal(period["conversion_factor"])
    return period["start"], period.get("end", ""), *numbers


for n in range(STATIONS):
    with open(f"history/stations/V{n}.json") as file:
        station = json.load(file, parse_float=Decimal)
    described = {channel["channel"]: channel["periods"] for channel in station["channels"]}
    for path in PATHS:
        starts, serials, sensitivities, placements = zip(*periods[n, path])
        factors = [FACTOR_ROUNDING.divide(1, sensitivity) for sensitivity in sensitivities]
        ends = starts[1:] + ("",)
        expected = list(zip(starts, ends, sensitivities, factors))
        channel = f"HH{path}"
        assert [figures(row) for row in rows[f"V{n}", channel]] == expected, (n, channel)
        assert [figures(period) for period in described[channel]] == expected, (n, channel)
        assert tuple(period["stages"][0]["serial"] for period in described[channel]) == serials
        placed = [(it["azimuth"], it["dip"], it.get("depth", 0)) for it in described[channel]]
        assert tuple(placed) == placements, (n, channel)
        assert exported[f"V{n}", channel] == list(zip(starts, ends, sensitivities, placements))

assert len(os.listdir("history/instruments")) == len(sensors) + 2 * STATIONS
