# A log of 300 stations and 30,000 visits, in which sensors move between stations and are placed and
# calibrated, for the large_*.py scripts to share. Importing this draws the log, and works out its
# periods without the program.
import datetime
import random
from decimal import Decimal

STATIONS, SPARES, VISITS = 300, 50, 30_000
PATHS = "ZNE"
AXES = {"Z": (0, -90), "N": (0, 0), "E": (90, 0)}
ELEVATION = Decimal("2890.1")
AMPLIFIER_GAIN, RECORDER_GAIN = Decimal("-10.02"), Decimal("419430.4")

random.seed(1)
sensors = [f"S{n}" for n in range(STATIONS + SPARES)]
installed, spares = sensors[:STATIONS], sensors[STATIONS:]
gains = {(sensor, path): Decimal(1200) for sensor in sensors for path in PATHS}
periods = {(n, path): [] for n in range(STATIONS) for path in PATHS}
azimuths, depths = [0] * STATIONS, [0] * STATIONS
entries = [
    "sensor S input=m/s output=V gain=1200 paths=Z,N,E axes=0/-90,0/0,90/0",
    f"amplifier A input=V output=V gain={AMPLIFIER_GAIN} paths=Z,N,E",
    f"recorder R input=V gain={RECORDER_GAIN} paths=Z,N,E",
] + [f"instrument {sensor} model=S" for sensor in sensors]


def time_text(hour):
    moment = datetime.datetime(1990, 1, 1) + datetime.timedelta(hours=hour)
    return f"{moment.isoformat()}Z"


def begin_period(n, path, now):
    sensor = installed[n]
    sensitivity = gains[sensor, path] * AMPLIFIER_GAIN * RECORDER_GAIN
    azimuth, dip = AXES[path]
    placement = 0 if path == "Z" else (azimuth + azimuths[n]) % 360, dip, depths[n]
    periods[n, path].append((now, sensor, sensitivity, placement))


for n in range(STATIONS):
    entries.append(f"station V{n} latitude=-8.3421 longitude=115.5072 elevation={ELEVATION}")
    entries += [f"instrument A{n} model=A", f"instrument R{n} model=R"]
    visit = [f"visit {time_text(0)} V{n}", f"install S{n} A{n} R{n}"]
    for path in PATHS:
        visit += [f"plug S{n}:{path} A{n}:{path}", f"plug A{n}:{path} R{n}:{path}"]
        visit += [f"record HH{path} R{n}:{path} rate=100"]
        begin_period(n, path, time_text(0))
    entries.append("\n".join(visit))

for number in range(1, VISITS + 1):
    n, spare, now = random.randrange(STATIONS), random.randrange(SPARES), time_text(2 * number)
    visit = f"visit {now} V{n}\nswap {installed[n]} {spares[spare]}"
    installed[n], spares[spare] = spares[spare], installed[n]
    if random.randrange(2):
        azimuths[n] = Decimal(random.randrange(36_000)) / 100
        visit += f"\nplace {installed[n]} azimuth={azimuths[n]}"
    if random.randrange(2):
        depths[n] = Decimal(random.randrange(-20, 1000)) / 10
        visit += f"\nplace {installed[n]} depth={depths[n]}"
    entries.append(visit)
    for path in PATHS:
        begin_period(n, path, now)

    sensor, path, now = random.choice(sensors), random.choice(PATHS), time_text(2 * number + 1)
    gain = Decimal(random.randrange(11_990, 12_010)) / 10
    entries.append(f"calibration {now} {sensor}:{path} gain={gain}")
    is_changed = gain != gains[sensor, path]
    gains[sensor, path] = gain
    if is_changed and sensor in installed:
        begin_period(installed.index(sensor), path, now)

random.shuffle(entries)


def write(name):
    with open(name, "w") as log:
        log.write("\n".join(entries) + "\n")
