# stationlog

stationlog tells a volcano observatory what its recorded numbers mean at any date. A recorder stores counts, and the ground motion or pressure that one count stands for changes whenever a sensor, an amplifier or a recorder is swapped or calibrated.

Staff keep a log in plain text of their equipment and of each visit to a station. The program follows each channel's chain of instruments through that log, and divides the channel's life into **periods** in which nothing changes. For each period it works out the chain's **sensitivity**, in counts for each unit that the sensor measures, and the **conversion factor** that turns counts back into that unit.

A small log looks like this:

    sensor    L4C   input=m/s output=V gain=171 axes=0/-90 frequency=5
    amplifier PRE30 input=V   output=V gain=30
    recorder  DL24  input=V   gain=400000 paths=1,2,3,4

    instrument L-88  model=L4C
    instrument L-91  model=L4C
    instrument P-3   model=PRE30
    instrument D-102 model=DL24

    station FLNK name="North flank" latitude=-8.3105 longitude=115.4988 elevation=1410

    visit 2023-06-02T11:00 FLNK
      install L-88 P-3 D-102
      place L-88 depth=0.5
      plug L-88 P-3
      plug P-3 D-102:1
      record EHZ D-102:1 rate=100

    calibration 2024-05-20 L-88 gain=168.2 note="Weight lift test"

    visit 2024-09-03T08:45 FLNK note="Lightning"  # A comment
      swap L-88 L-91

## Try it

The folder example/ has a longer log, of two stations, in two files. Run these commands from the top of the project. The first compiles the program with Stet, and prints a report on its proofs and tests.

    stet release -o out/stationlog

The program's main job is `build`, which writes the history into a folder. It prints the periods that have no conversion factor, with the reason, and then the totals.

    $ mkdir -p tmp
    $ out/stationlog build example/equipment.txt example/visits.txt --out tmp/history
    FLNK BDF 2023-06-02T11:00:00Z to 2023-07-19T10:15:00Z: mismatched units: M-12:1 gives mV but D-102:4 takes V
    FLNK EHZ 2024-09-03T08:45:00Z to 2024-09-17T12:00:00Z: missing link: nothing is plugged into D-102:1
    2 stations, 8 instruments, 12 periods, 2 with no conversion factor

The factors are in a table. These rows show that the channel HHZ at the station RIM got a new one when its sensor was swapped. Before that, one count was about 2.089e-9 m/s.

    $ grep -e ^station -e ^RIM,HHZ tmp/history/factors.csv
    station,channel,start,end,sample_rate,unit,sensitivity,conversion_factor,problem
    RIM,HHZ,2023-03-14T09:30:00Z,2024-01-08T14:00:00Z,100,m/s,478600000,2.08942749687e-9,
    RIM,HHZ,2024-01-08T14:00:00Z,,100,m/s,480000000,2.08333333333e-9,

`check` looks for mistakes in a log and prints the same summary, but writes no file.

    $ out/stationlog check example/equipment.txt example/visits.txt
    FLNK BDF 2023-06-02T11:00:00Z to 2023-07-19T10:15:00Z: mismatched units: M-12:1 gives mV but D-102:4 takes V
    FLNK EHZ 2024-09-03T08:45:00Z to 2024-09-17T12:00:00Z: missing link: nothing is plugged into D-102:1
    2 stations, 8 instruments, 12 periods, 2 with no conversion factor

`stationxml` exports the history as StationXML, the format that seismic data centers use. This is how one period begins there.

    $ out/stationlog stationxml example/equipment.txt example/visits.txt --network VO --location 00 > tmp/VO.xml
    $ grep -m 1 -A 7 'code="HHE"' tmp/VO.xml
          <Channel code="HHE" locationCode="00" startDate="2023-03-14T09:30:00Z" endDate="2024-01-08T14:00:00Z">
            <Latitude>-8.3421</Latitude>
            <Longitude>115.5072</Longitude>
            <Elevation>2888.5</Elevation>
            <Depth>1.5</Depth>
            <Azimuth>102</Azimuth>
            <Dip>0</Dip>
            <SampleRate>100</SampleRate>

The working out of periods and factors is proved, while reading the log and printing the results are only tested. [The last section](#whats-proved-and-whats-tested) gives the details.

## The log

A `sensor`, `amplifier` or `recorder` line describes a model, an `instrument` line gives the serial number of one that you own, and a `station` line describes a site. A `calibration` and a `visit` have a time, and the lines below a visit are its steps.

A log may be spread over several files, and its descriptions, calibrations and visits may come in any order, but for a date alone (below). Put double quotes around a value that has spaces, an apostrophe or a double quote, and write that quote as `\"`. Outside quotes, a word that begins with `#` starts a comment. Outside quotes and comments, any white space but a plain space or a tab is a mistake, such as a pasted no-break space (U+00A0).

- A model's **gain** is in output units per input unit, and is negative if it reverses polarity. A recorder's output is counts.
- A model's **paths** each carry one signal, as a sensor's components or a recorder's inputs do. Name one as `SERIAL:PATH`, or just `SERIAL` if it's the only one. Without `paths=`, there's one, called 1.
- A sensor's **axes** are an azimuth/dip in degrees for each path, in order, as in `paths=Z,N,E axes=0/-90,0/0,90/0`. An azimuth is clockwise from north, from 0 to below 360, and a dip is from -90 (up) to 90. Without `axes=`, its paths have no direction.
- A sensor's **frequency** is the one at which its gain holds, in hertz. It's 0 or more, and 1 if it isn't given.
- A **calibration** sets the gain of one path of one instrument from then on, wherever it is.
- A **time** is `2024-03-09`, which means midnight, or `2024-03-09T14:30`, with seconds if you like. It's in UTC unless it has an offset, such as `-10:00`.
- A **date alone** is a mistake in a visit if its station has a visit later on that day in UTC, higher up in the same file. So it is in a calibration, below a later one of that path and day. Give a time of day, even if it's `T00:00`. **In any other case a date still means midnight,** so it comes before that day's timed lines in other files, or for other stations and paths.
- A station's settings and all notes are optional.

| A visit's step | What it does |
|-|-|
| `install SERIAL...` | Brings instruments to the station. They can't still be installed anywhere. A sensor starts at azimuth 0 and depth 0 |
| `remove SERIAL...` | Takes them away, unplugs their cables, and ends the channels that they record |
| `swap OLD NEW` | Replaces an instrument with another of its kind, which takes over its cables and channels, path by path, and a sensor's azimuth and depth |
| `place SERIAL azimuth=DEGREES depth=METERS` | Says how far clockwise from north a sensor at the station stands, and how far below ground (negative if above). Give either or both, and the other stays as it was. Only a sensor with axes can be given an azimuth |
| `plug FROM TO`, `unplug FROM TO` | Connects or disconnects an output and an input. An output can feed several inputs, and an input takes one cable |
| `record CHANNEL SERIAL:PATH rate=N` | Starts a channel on a recorder's path, at N samples a second |
| `stop CHANNEL...` | Ends channels. To change a channel's rate or path, stop it and record it again in one visit |

A step belongs to the `visit` line above it. **If you comment out only a `visit` line, its steps go to the visit above,** and take that visit's time and station. That's noticed only if a step is impossible there, so comment out its steps too.

Two placings in different files, of one sensor at one station and time, are a mistake if they give different depths or different azimuths. Within one file, the later wins.

A channel has its sensor's depth and its path's dip. Its azimuth is the path's plus the sensor's, modulo 360, but always 0 for a dip of 90 or -90. With no sensor, it has depth 0 and no direction. A change in any of the three begins a period, so turning a sensor doesn't split a vertical channel.

Every command warns on standard error of a log file that isn't empty and doesn't end with LF, since it may be cut off. The output and the exit code stay the same. **A cut between two lines goes unnoticed.**

## The files that `build` writes

| File | What it holds |
|-|-|
| `stations/CODE.json` | The station's channels, their periods, and every stage of each period's chain. A period has its `azimuth` and `dip` if it has a direction, and its `depth` unless that's 0 |
| `factors.csv` | A row for each period, with its sensitivity and conversion factor, or else its problem |
| `instruments/SERIAL.txt` | Where the instrument has been, its placings and calibrations, and the periods that it was part of |

A sensitivity is in counts per `unit`. Multiply a reading in counts by the conversion factor to get it in that unit. A period includes its start and not its end, and has no end if it's still going on.

### Building again

`build` replaces the whole folder, along with any edits to its files or their permissions. It knows its own files by name, and refuses a folder that holds anything else. It looks just before it syncs the new folder and swaps it in, so don't save your own files there, or change its permissions, while it runs.

The folder itself keeps its permissions, less the umask. Where they'd be lost, `build` says why, exits with 3 and leaves it untouched. It refuses a folder that:

- has an access list, or a default list, other than what it would inherit from the folder above. That includes having none where it would inherit one. A list that's only inherited is fine, even if `chmod` has narrowed it.
- doesn't let its owner read, write and enter it, such as one of 555.
- has a sticky or set-user-ID bit, or a set-group-ID bit that the folder above lacks.
- belongs to another user.
- isn't of the group that a new folder would get, if it has an access list or gives its group other rights than everyone else.

To share a private folder with a colleague, put the access list on a folder above it, and leave this one open. `build` sees only the lists that `setfacl` sets on Linux. **Other kinds, such as those of macOS and NFSv4, go unnoticed and are lost,** so keep those on a folder above too.

## The export

`stationxml` prints StationXML 1.2, and writes no file. The network's code is one to eight capital letters or digits.

`--location LOCATION` gives a location to every channel whose name has no dot, so with `--location 00`, `HHZ` is exported at location 00 and `10.HHZ` stays at 10. It's one to eight capital letters or digits too, and is kept as written, so `0` and `00` differ. It may be left out. `check` and `build` don't take it, and their files keep the log's names.

**An export holds no frequency response.** It has each period's overall sensitivity, at the sensor's `frequency`, and no poles, zeros or filter stages.

- Each period is one Channel, in the order of `factors.csv`, which goes by the names in the log. The channel `00.HHZ` has location 00 and code HHZ, and one without a dot has the one from `--location`, or else an empty one. Its elevation is the station's less its depth.
- Amplifiers are listed as Equipment, in the signal's order. A period with no factor has its problem as a Comment, and no Response.
- A station with no period is left out. The others run from their earliest start to their latest end, and have no end while a period is open. A station with no name has its code as its site's name.
- Created is the document's latest start or end, or 1970-01-01T00:00:00Z if there's none, so the same log always gives the same document.

An exported station needs a latitude, a longitude and an elevation, and an exported channel's name can't have several dots or end in one. With `--location 00`, a station's `HHZ` and `00.HHZ` become one channel, so they can't be recorded at the same time, though they may take turns. Otherwise `stationxml` names all that's wrong, prints no XML and exits with 1.

## Exit codes

| Code | What it means |
|-|-|
| 0 | The command did its job. A period with no factor is part of the history, so the code is still 0. |
| 1 | The log has a mistake, which is reported with its file and line, or `stationxml` can't export it. |
| 2 | An option is wrong, or a log can't be read. |
| 3 | The folder can't be written. |
| 101 | The program can't write its standard output, as on a full disk. By then, `build` has already written its folder. A pipe that's closed early, as by `head`, gives 141 instead. |

## What's proved, and what's tested

A proof shows that a rule holds for every log, and a test tries it on some. `stet prove` checks the proofs, and `stet test --scripts` runs the tests.

The program reads the log, works out the history, and prints it. **The proofs cover the working out. Reading and printing are only tested.** So each rule below is about the figures before they're printed, and assumes that the log was read correctly. It holds whenever the program gives an answer.

These rules are proved of visits and calibrations (src/steps.stet says what each step means):

- They're applied in order of time, starting with nothing installed.
- A step is accepted exactly if it's possible at that time. A step or a calibration changes the instruments, cables, channels, azimuth, depth or gain that it should, and nothing else.
- No instrument is ever installed at two stations, and no cable or channel is attached to an instrument that's elsewhere.
- Cables never form a loop. A channel's chain follows them back from its recorder as far as they go.

These are proved of the periods:

- A channel's periods never overlap, and none is empty.
- At any time, a channel has a period exactly if it's being recorded. That period has the rate, direction, depth and whole chain that the channel had then.
- A period begins exactly when recording starts, or the rate, the direction, the depth or anything in the chain changes.
- A channel's azimuth is the exact sum of its path's and its sensor's, modulo 360, or 0 if it's vertical. So turning a sensor changes the azimuth of all but its vertical channels.
- Each instrument in a chain has its model's units. Its gain is that of its path's latest calibration, or else its model's.
- No instrument is in periods of two stations at once.

These are proved of the figures for `build`:

- Every period is listed for its station's file, with its own times, rate, direction, depth and chain.
- Every period is listed for `factors.csv` and the summary, under its own station and channel.
- A period has a conversion factor if its chain starts at a sensor and its units match at every cable. Otherwise it has none, and names the first fault.
- Its sensitivity is the exact product of its chain's gains. Its conversion factor is 1 divided by that, rounded to 12 significant digits, with ties to even.
- An instrument's history ends with it where the log leaves it. All through each period that it lists, the instrument was at that period's station. It shows an installation only when the instrument is free, and a removal only from the station where it is.

These are proved of the figures for the export:

- Every period is listed exactly once, with the times, rate, direction, depth and sensitivity that `build` has. It has no sensitivity where there's no factor.
- A period's elevation is exactly its station's exported elevation less its depth. That the station's coordinates are the log's is only tested.
- A station runs from its earliest start to its latest end, and has no end exactly if a period is open.
- A name with a dot, such as `10.HHZ`, keeps its location and code. Any other name becomes the code, and gets the location from `--location`, or else an empty one.
- With `--location`, no location is empty. The proof leaves out names that begin with a dot: they're a mistake in the log, and refusing them is only tested.
- With `--location`, two of a station's channels that get the same location and code never overlap in time.
- A log with no mistakes is refused in just three cases, and always in those: a station with channels lacks a coordinate, a channel's name has several dots or ends in one, or `--location` would make one channel of two that are recorded at once.
- Escaping text for XML leaves only characters that XML allows, and no `<`, `>` or bare `&`, nor a `"` in an attribute. That the whole document is well formed is only tested.

These are proved of writing files:

- `check` and `stationxml` write no file. `build` writes only its folder, and only if no mistake was found in the log.
- `build` replaces the old folder only after a check for files of your own has passed, and makes that check after writing its last new file. That the check finds them is only tested, and a file that you save there after it can be lost.
- The same goes for its check of the folder's permissions. That this refuses the right folders is only tested, and a change that you make after it can be lost.

The rest is only tested:

- Reading the log is only tested. That covers its lines, words, numbers and times, that 1200 and 1.2e3 count as the same, and the order of lines with the same time.
- So is finding the mistakes that don't depend on what's installed, such as a cable into a sensor, a swap for another kind of instrument, the placing of anything but a sensor, a date that needs a time of day or placings that disagree.
- So are the warning of a file that may be cut off, the exit codes, reading the options, and passing `--location` on to the export.
- Printing the files and the summary is only tested. That covers numbers, times, problems, JSON, a station's name and coordinates, and which text goes in which file. It also covers that the table has one row for each period, in order, with its figures in the right columns.
- Printing the export is only tested. That covers its numbers and times, that each period is printed once, with the right elements in the right order, that its text reads back as the log's, and that `--location` changes nothing but locations. It also covers Created, a station's name, the frequency, and which faults a refusal names.
- The rest of an instrument's history is only tested: its wording, that no event or period is left out, and each period's channel, path and gain.
- Only tests show that the folder is the old one or the new one after a kill, a power cut, a failing disk or two builds at once.

Besides examples, generated logs are compared with a plain model (src/model.tests), on each refusal's line, the summary, all three kinds of file and the export, with and without a location. The figures from a log of 30,000 visits and as many calibrations are compared with a separate calculation. Python's XML parser reads that log's export, and one whose text has every character that a log can hold. A thousand folders with random permissions are rebuilt on a real disk, and what each person may do is worked out before and after.

It isn't proved that the program never panics. That every serial and station in an event was described, that a sensitivity isn't zero, that an exported station has a period, that a turned azimuth is in range, and that a number prints as valid JSON are checked at run time.
