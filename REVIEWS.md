# Reviews

## 2027-01-09, second review, of a5088e0

**One bug, in the output folder's permissions. No wrong figure was found.**

### Bug: a build can open its folder to people who were kept out
NOTES.md says that the output folder "keeps its own permissions, less the umask, and one that was opened to another group is refused".

**Input.** On Linux, with umask 022, build the example into `history`, make that private, let one colleague in by an access list, and build again:

    stationlog build example/equipment.txt example/visits.txt --out history
    chmod 700 history
    setfacl -m u:1234:rx history
    stationlog build example/equipment.txt example/visits.txt --out history

I had no `setfacl`, so I set the same list (`user::rwx, user:1234:r-x, group::---, mask::r-x, other::---`) as the attribute `system.posix_acl_access`.

**Right answer.** The folder has the same permissions afterwards, or else the build is refused with exit code 3. Either way, the owner's group still can't read it.

**What it did.** It exits with 0 and no warning. The list is gone and the folder is a plain 750, with files of 644. So **the owner's whole group may now read everything**, including the stations' coordinates, and the colleague's own access is lost. I read that from the permissions, and didn't try it as another user.

The same rule fails in these cases too, each with exit code 0:
- A folder that's opened to another group by a list (`g:50:rx` in place of `u:1234:rx`) isn't refused, though one that's opened by `chgrp` is. That group loses its access, and the owner's group gains it.
- A folder of 755 whose list shuts one user out (`u:1234:---`) loses the list, which lets that user in.
- A folder that was made read-only (555 or 500) is replaced, and comes back writable (755 or 700). One of 2750 comes back as 750.

### For the owner to decide
None of these goes against SPEC.md, README.md or NOTES.md, and none gives a warning. Each example is a further log file, given after the two in example/. The earlier review's four points are still open.

1. **A visit with only a date comes before one with a time on that day, even if it's written after it.** With `visit 2025-01-01T10:00 RIM`, `place T-0533 depth=1`, `visit 2025-01-01 RIM note="afternoon"` and `place T-0533 depth=2`, the sensor stays at depth 1 for good. A date means midnight, as README.md says. Should mixing the two at one station on one day get a warning?
2. **A no-break space, as in text that's pasted from a data sheet, hides the setting after a unit.** In `sensor Q input=m/s frequency=5 output=V gain=1`, with U+00A0 before `frequency`, the export has the unit `m/s frequency=5` and a frequency of 1. `axes=` is lost in the same way. Should such a space outside quotes be a mistake?
3. **The note of a visit that only changes cables or channels is in no output.** `visit 2025-01-01 RIM note="N and E were crossed"` with `unplug T-0533:N D-101:2` begins a period, but no file says why.

Smaller things:
- `station X name=Vent #3 latitude=1 longitude=2 elevation=3` is a station called Vent with no coordinates, since `#3` starts a comment. Only the export would notice.
- A unit that begins with `=` goes into factors.csv as it is, where a spreadsheet would take it for a formula.
- If a build can't print its summary, it exits with 101 although the folder has been written.

### What was tried
All of it ran on the built program, and it looks where the earlier review didn't.

- **A separate replay, in Python, of 1,000 random logs with changing wiring** (about 69,000 periods): moves between stations, swaps across models, amplifiers in series, shared outputs, broken chains, placings and calibrations, shuffled over three files. The periods and figures agreed in the table, the station files and the export, and so did the events and periods of every instrument's history.
- **10,000 of those logs with a line or word dropped, repeated, moved or replaced.** None panicked, and no refusal printed XML.
- **`--out`** as a file, a pipe, a dangling link, the working folder, a folder inside a build, and with `/`, `/.` or `/..` at its end.
- **Files of one's own** with hidden, non-UTF-8 or nearly matching names, hard links, and a folder with the name of a build's temporary one. None was lost.
- **Damage:** the list of a build's files cut short, removed or given CR LF, a write that fails partway, and a log that's replaced during 300 exports.
- **Text and times:** stations called CON or `A..B`, notes in other scripts, leap seconds with offsets, and malformed clocks and offsets.
- **Size:** 50,000 instruments, 50,000 swaps, 50,000 placings, 1,000 swaps in one visit, 10,000 channel names in turn, two names that take 40,000 turns under `--location`, 200,000 mistakes, and a note of 10 MB. The most was 2 s and 600 MB.

## 2027-01-09, of 19a6e19

**No bug found.**

### For the owner to decide
None of these goes against SPEC.md, README.md or NOTES.md, but the first three give a wrong figure with no warning. Each example is a further log file, given after the two in example/.

1. **A log that's cut off inside its last number is accepted.** `calibration 2025-01-01 T-0533:Z gain=1196.5`, cut to `gain=119` with no line end, builds with exit code 0. RIM's HHZ gets a sensitivity of 47600000, not 478600000. Should a last line with no line end get a warning? Some editors save whole files that way.
2. **Two placings of one sensor at the same time may disagree, and the later in the log wins.** One file has `visit 2025-01-01 RIM` and `place T-0533 depth=1`, and another has the same with `depth=2`. The exported depth is 2 or 1, by the order of the files. NOTES.md gives that order, but makes two calibrations for the same time a mistake. Should these be one too?
3. **If only a visit's first line is commented out, its steps join the visit above.** With `visit 2025-01-01 RIM`, `place T-0533 depth=1`, `# visit 2025-06-01 RIM` and `place T-0533 depth=2`, the sensor is at depth 2 from January. It's noticed only if a step is impossible at the earlier visit.
4. **Renaming `HHZ` to `00.HHZ` splits a period in an export with `--location 00`.** This is NOTES.md's second open question. With `visit 2025-01-01 RIM`, `stop HHZ` and `record 00.HHZ D-101:1 rate=100`, nothing else changes, yet a period begins. The channel's periods are also out of time order (2025, 2023, 2024), since the ticket orders them by the log's names.

Smaller things:
- An export to a full disk fails with a message, but with exit code 101, which README.md doesn't list.
- `--location 00 --location 10` uses 10, with no warning.
- A tab inside a note shows as U+FFFD in an instrument's history.
- A file saved in the output folder during a build was lost in 1 of 20 timed tries. The owner has already accepted that (rule 6).

### What was tried
All of it ran on the built program.

- **Times and numbers:** years 0 and 9999, offsets, dates that don't exist, and gains, coordinates and azimuths from 5e-324 to the largest float, and malformed ones.
- **Text:** quotes, `#`, backslashes, XML's special characters, control characters, a byte order mark, CR LF, UTF-16, and long or odd names.
- **Rules that meet:** a swap and a calibration at one time, a swap that's undone, a swap for a model with other axes, installing a sensor again, and a channel that's stopped in the visit that starts it.
- **`--location`:** bad and empty values, `0` beside `00`, and two names for one channel, both at once and in turn.
- **A separate calculation** of 3,000 stations with random gains, angles, depths and offsets, and many tied times on both sides of 1970. The table's starts, sensitivities and factors agreed with it, and so did the export's starts, sensitivities, elevations and azimuths. `--location` changed only the empty locations.
- **Files:** the same log twice, logs from pipes, the export piped back in, a log or another build inside the output folder, and `--out` through a link. After 20 kills at different times and 10 pairs of builds at once, the folder was always one whole build.
- **Size:** 10,000 stations, 100,000 calibrations of one path, a chain of 1,000 amplifiers, a station with 3,000 channels and 2,000 visits, and a log of 300 MB that's mostly comments. No run took over 4 s.
