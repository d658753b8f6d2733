# stationlog

Expands a field log of instrument installations and swaps into dated channel descriptions. It traces each signal chain through time, divides it into periods with constant properties, and gives each the combined sensitivity of the equipment then connected.

    stet release -o out/stationlog
    out/stationlog check example/equipment.txt example/visits.txt
    out/stationlog build example/equipment.txt example/visits.txt --out tmp/history

Both commands list the periods that have no conversion factor, and why. `build` also writes:

| File | What it holds |
|-|-|
| `stations/CODE.json` | The station's channels, their periods, and every stage of each period's chain |
| `factors.csv` | A row for each period, with its sensitivity and conversion factor, or else its problem |
| `instruments/SERIAL.txt` | Where the instrument has been, its calibrations, and the periods that it was part of |

A sensitivity is in counts per `unit`. Multiply a reading in counts by the conversion factor to get it in that unit. A period includes its start and not its end, and has no end if it's still going on.

`build` replaces the whole folder, along with any edits to its files. It refuses a folder that holds anything that a build didn't write.

The exit code is 1 for a mistake in the log, which is reported with its file and line, 2 for a wrong option or a log that can't be read, and 3 if the folder can't be written. A period with no factor is part of the history, so the code is still 0.

## The log

    sensor    L4C   input=m/s output=V gain=171
    amplifier PRE30 input=V   output=V gain=30
    recorder  DL24  input=V   gain=400000 paths=1,2,3,4

    instrument L-88  model=L4C
    instrument L-91  model=L4C
    instrument P-3   model=PRE30
    instrument D-102 model=DL24

    station FLNK name="North flank" latitude=-8.3105 longitude=115.4988 elevation=1410

    visit 2023-06-02T11:00 FLNK
      install L-88 P-3 D-102
      plug L-88 P-3
      plug P-3 D-102:1
      record EHZ D-102:1 rate=100

    calibration 2024-05-20 L-88 gain=168.2 note="Weight lift test"

    visit 2024-09-03T08:45 FLNK note="Lightning"  # A comment
      swap L-88 L-91

A log may be spread over several files, and its descriptions, calibrations and visits may come in any order. Put double quotes around a value that has spaces or an apostrophe.

- A model's **gain** is in output units per input unit, and is negative if it reverses polarity. A recorder's output is counts.
- A model's **paths** each carry one signal, as a sensor's components or a recorder's inputs do. Name one as `SERIAL:PATH`, or just `SERIAL` if it's the only one. Without `paths=`, there's one, called 1.
- A **calibration** sets the gain of one path of one instrument from then on, wherever it is.
- A **time** is `2024-03-09`, which means midnight, or `2024-03-09T14:30`, with seconds if you like. It's in UTC unless it has an offset, such as `-10:00`.
- A station's settings and all notes are optional.

| A visit's step | What it does |
|-|-|
| `install SERIAL...` | Brings instruments to the station. They can't still be installed anywhere |
| `remove SERIAL...` | Takes them away, unplugs their cables, and ends the channels that they record |
| `swap OLD NEW` | Replaces an instrument with another of its kind, which takes over its cables and channels, path by path |
| `plug FROM TO`, `unplug FROM TO` | Connects or disconnects an output and an input. An output can feed several inputs, and an input takes one cable |
| `record CHANNEL SERIAL:PATH rate=N` | Starts a channel on a recorder's path, at N samples a second |
| `stop CHANNEL...` | Ends channels. To change a channel's rate or path, stop it and record it again in one visit |

## What's proved, and what's tested

Proved, for every input:

- A channel's periods never overlap, and none is empty.
- Given a channel's traced chain and sample rate at each moment, its periods hold exactly those, and a new one begins exactly when they change.
- As the log is replayed, no instrument is ever installed at two stations, no cable or channel is attached to an instrument that's elsewhere, and two stations' chains have no instrument in common.
- Tracing follows the cables, and goes back as far as they do.
- A period gets a conversion factor if its chain starts at a sensor and its units match at every cable, and otherwise gets none.
- A chain's sensitivity is the exact product of its stages' gains.
- `check` never saves the folder, and `build` saves it only after the log has been read with no mistake found.

Only tested:

- Reading the log, what each step does to the wiring and when it's refused, which gain a stage has, and that every affected channel is traced again after each event. Besides examples, generated logs are compared with a plain model.
- Rounding the conversion factor, printing numbers, and the text of the files, including the instruments' histories. The figures from a log of 30,000 visits and as many calibrations are compared with a separate calculation.
- That the folder is the old one or the new one after a kill, a power cut, a failing disk or two builds at once, and that a folder with someone's own file is left alone.
