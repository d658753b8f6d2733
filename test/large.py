#!/usr/bin/env python3
# Builds and exports a log of 300 stations and 30,000 visits, in which sensors move between stations
# and are placed and calibrated. It checks every row, station file and exported channel against
# figures that it works out itself.
import csv
import datetime
import decimal
import json
import os
import random
import subprocess
import time
from decimal import Decimal
from xml.etree import ElementTree

STATIONS, SPARES, VISITS = 300, 50, 30_000
PATHS = "ZNE"
AXES = {"Z": (0, -90), "N": (0, 0), "E": (90, 0)}
ELEVATION = Decimal("2890.1")
AMPLIFIER_GAIN, RECORDER_GAIN = Decimal("-10.02"), Decimal("419430.4")
FACTOR_ROUNDING = decimal.Context(prec=12, rounding=decimal.ROUND_HALF_EVEN)

random.seed(1)
sensors = [f"S{n}" for n in range(STATIONS + SPARES)]
installed, spares = sensors[:STATIONS], sensors[STATIONS:]
gains = {(sensor, path): Decimal(1200) for sensor in sensors for path in PATHS}
periods = {(n, path): [] for n in range(STATIONS) for path in PATHS}
azimuths, depths = [0] * STATIONS, [0] * STATIONS
entries = [
    "sensor S input=m/s output=V gain=1200 paths=Z,N,E axes=0/-90,0/0,90/0",
    f"amplifier A input=V output=V gain={AMPLIFIER_GAIN} paths=Z,N,E",
    f"recorder R input=V gain={RECORDER_GAIN} paths=Z,N,E",
] + [f"instrument {sensor} model=S" for sensor in sensors]


def time_text(hour):
    moment = datetime.datetime(1990, 1, 1) + datetime.timedelta(hours=hour)
    return f"{moment.isoformat()}Z"


def begin_period(n, path, now):
    sensor = installed[n]
    sensitivity = gains[sensor, path] * AMPLIFIER_GAIN * RECORDER_GAIN
    azimuth, dip = AXES[path]
    placement = 0 if path == "Z" else (azimuth + azimuths[n]) % 360, dip, depths[n]
    periods[n, path].append((now, sensor, sensitivity, placement))


for n in range(STATIONS):
    entries.append(f"station V{n} latitude=-8.3421 longitude=115.5072 elevation={ELEVATION}")
    entries += [f"instrument A{n} model=A", f"instrument R{n} model=R"]
    visit = [f"visit {time_text(0)} V{n}", f"install S{n} A{n} R{n}"]
    for path in PATHS:
        visit += [f"plug S{n}:{path} A{n}:{path}", f"plug A{n}:{path} R{n}:{path}"]
        visit += [f"record HH{path} R{n}:{path} rate=100"]
        begin_period(n, path, time_text(0))
    entries.append("\n".join(visit))

for number in range(1, VISITS + 1):
    n, spare, now = random.randrange(STATIONS), random.randrange(SPARES), time_text(2 * number)
    visit = f"visit {now} V{n}\nswap {installed[n]} {spares[spare]}"
    installed[n], spares[spare] = spares[spare], installed[n]
    if random.randrange(2):
        azimuths[n] = Decimal(random.randrange(36_000)) / 100
        visit += f"\nplace {installed[n]} azimuth={azimuths[n]}"
    if random.randrange(2):
        depths[n] = Decimal(random.randrange(-20, 1000)) / 10
        visit += f"\nplace {installed[n]} depth={depths[n]}"
    entries.append(visit)
    for path in PATHS:
        begin_period(n, path, now)

    sensor, path, now = random.choice(sensors), random.choice(PATHS), time_text(2 * number + 1)
    gain = Decimal(random.randrange(11_990, 12_010)) / 10
    entries.append(f"calibration {now} {sensor}:{path} gain={gain}")
    is_changed = gain != gains[sensor, path]
    gains[sensor, path] = gain
    if is_changed and sensor in installed:
        begin_period(installed.index(sensor), path, now)

random.shuffle(entries)
with open("log", "w") as log:
    log.write("\n".join(entries) + "\n")

started = time.monotonic()
subprocess.run([os.environ["PROGRAM"], "build", "log", "--out", "history"], check=True)
print(f"built in {time.monotonic() - started:.1f} s")

started = time.monotonic()
with open("export.xml", "w") as export:
    command = [os.environ["PROGRAM"], "stationxml", "log", "--network", "VO"]
    subprocess.run(command, stdout=export, check=True)
print(f"exported in {time.monotonic() - started:.1f} s")


def exported_figures(channel):
    tags = "Value", "Azimuth", "Dip", "Depth", "Elevation"
    numbers = {part.tag.split("}")[1]: part.text for part in channel.iter()}
    sensitivity, azimuth, dip, depth, elevation = (Decimal(numbers[tag]) for tag in tags)
    assert elevation == ELEVATION - depth
    return channel.get("startDate"), channel.get("endDate", ""), sensitivity, (azimuth, dip, depth)


exported = {}
for _, element in ElementTree.iterparse("export.xml"):
    if element.tag.endswith("}Station"):
        for channel in element.iterfind("{*}Channel"):
            key = element.get("code"), channel.get("code")
            exported.setdefault(key, []).append(exported_figures(channel))
        element.clear()

rows = {}
with open("history/factors.csv") as table:
    for row in csv.DictReader(table):
        rows.setdefault((row["station"], row["channel"]), []).append(row)
assert len(rows) == len(periods)
assert list(exported) == list(rows)


def figures(period):
    numbers = Decimal(period["sensitivity"]), Decimal(period["conversion_factor"])
    return period["start"], period.get("end", ""), *numbers


for n in range(STATIONS):
    with open(f"history/stations/V{n}.json") as file:
        station = json.load(file, parse_float=Decimal)
    described = {channel["channel"]: channel["periods"] for channel in station["channels"]}
    for path in PATHS:
        starts, serials, sensitivities, placements = zip(*periods[n, path])
        factors = [FACTOR_ROUNDING.divide(1, sensitivity) for sensitivity in sensitivities]
        ends = starts[1:] + ("",)
        expected = list(zip(starts, ends, sensitivities, factors))
        channel = f"HH{path}"
        assert [figures(row) for row in rows[f"V{n}", channel]] == expected, (n, channel)
        assert [figures(period) for period in described[channel]] == expected, (n, channel)
        assert tuple(period["stages"][0]["serial"] for period in described[channel]) == serials
        placed = [(it["azimuth"], it["dip"], it.get("depth", 0)) for it in described[channel]]
        assert tuple(placed) == placements, (n, channel)
        assert exported[f"V{n}", channel] == list(zip(starts, ends, sensitivities, placements))

assert len(os.listdir("history/instruments")) == len(sensors) + 2 * STATIONS


def export_at_00(*logs):
    command = [os.environ["PROGRAM"], "stationxml", *logs, "--network", "VO", "--location", "00"]
    return subprocess.run(command, capture_output=True)


# A location changes nothing else in the document.
located = export_at_00("log")
assert located.returncode == 0
with open("export.xml", "rb") as export:
    assert located.stdout == export.read().replace(b'locationCode=""', b'locationCode="00"')

# Two names for one channel take turns at every visit, and are recorded at once only at the end.
names = "HHZ", "00.HHZ"
with open("turns", "w") as log:
    log.write("recorder R input=V gain=1\ninstrument R1 model=R\n")
    log.write("station V latitude=0 longitude=0 elevation=0\n")
    log.write(f"visit {time_text(0)} V\ninstall R1\nrecord HHZ R1 rate=1\n")
    for hour in range(1, VISITS + 1):
        log.write(f"visit {time_text(hour)} V\nstop {names[1 - hour % 2]}\n")
        log.write(f"record {names[hour % 2]} R1 rate=1\n")
with open("both", "w") as log:
    log.write(f"visit {time_text(VISITS + 1)} V\nrecord {names[1 - VISITS % 2]} R1 rate=1\n")

assert export_at_00("turns").stdout.count(b'<Channel code="HHZ" locationCode="00"') == VISITS + 1
refused = export_at_00("turns", "both")
assert (refused.returncode, refused.stdout) == (1, b"")
assert refused.stderr.decode().endswith(f"would both be 00.HHZ at {time_text(VISITS + 1)}\n")

# Two files place one sensor over and over for one time, and every line of the second disagrees.
for name in "first", "second":
    with open(name, "w") as log:
        log.write(f"visit {time_text(2 * VISITS + 2)} V0\n")
        log.writelines(f"place {installed[0]} depth={depth}\n" for depth in range(VISITS))

command = [os.environ["PROGRAM"], "check", "log", "first"]
assert subprocess.run(command, capture_output=True).returncode == 0
refused = subprocess.run(command + ["second"], capture_output=True)
assert refused.returncode == 1 and refused.stderr.count(b"for the same time at first:") == VISITS
