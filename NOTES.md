# Notes

## Open questions
SPEC.md is a brief, so these were decided here. The owner may want them otherwise.

- **Does a swap for an instrument with the same gain begin a period?** Yes: other equipment makes the readings. A calibration that finds the same gain doesn't.
- **Does a calibration reach back in time?** No. It holds from its own time until the next one. Before the first, the model's gain holds.
- **Are V and mV mismatched?** Yes. Units are compared as they're written, and never converted.
- **Which format do the station files have?** JSON. StationXML would need what the brief doesn't have staff describe, such as orientations and frequency responses.
- **Can a chain span stations,** as with a radio link to a central recorder? No. A cable joins two instruments at one station.
- **Should a file that's saved in the output folder during a build always survive?** Rule 6 asks for that, and there's still a gap: one that's saved between the build's last look at the folder and the swap, while the new folder is being synced, is lost, and the build still exits with 0. That time was measured at a few milliseconds for the example, and 0.1 to 0.2 s for 30,000 visits. Closing it means moving the old folder aside and removing only what a build wrote. That needs the right to write beside `--out`, which package.stet can only give by letting the program write in far more places.
- **Is a build's file mine once I've changed it?** No. A build knows its files by name, so notes added to `instruments/L-88.txt` are lost without a word. So is anything saved under such a name, even a log that the build has just read. The alternative is to keep a checksum of each file, and refuse to build until a changed one is moved away.
- **Do several people share the output folder?** It's taken to be one person's. A build resets the permissions of everything inside, so a private `stations/` becomes readable again. The folder itself keeps its own, less the umask. One that was opened to another group is refused with "access is denied". The alternative is to replace files one by one, and then a kill could leave some old and some new.
- **Can two stations exchange instruments at the same time?** Not with a `swap` at each, which is refused in either order. Staff have to give times of day, or write the removals as visits of their own, above the installations. The alternative is to replay all of a moment's removals first.

## Rules that must always hold
1. A channel's periods never overlap.
2. A new period begins exactly when something that affects the channel's readings changes.
3. No instrument is in two places at once.
4. A chain with a missing link or mismatched units gets no conversion factor, and every other chain gets one.
5. A period's sensitivity is the product of the gains of the equipment that was connected then.
6. I never get files that are partly from an old log, or from a log with a mistake, and writing them never destroys a file of my own.

## Other rules
- What affects a channel's readings is its sample rate, and the instruments, paths and gains that lead to its recorder. Equipment beyond a missing link doesn't.
- Everything with the same time takes effect together, so wiring that's undone within a visit makes no period.
- Visits with the same time are replayed in the order of the log, and files in the order given. So to move an instrument within a day, write its removal first, or give times of day.
- Two calibrations of one path for the same time are a mistake, and so is a cable that closes a loop, leads into a sensor or leads out of a recorder.
- A chain with several faults is reported by the first along the signal's way.
- A log is UTF-8, and its lines end with LF or CR LF. Any other line break inside a line, such as a CR by itself, is a mistake, even in a comment.
- An apostrophe outside double quotes is a mistake, and so are quotes around part of a value. A backslash is an ordinary character except in `\"`, so a value in quotes can't end with one.
- Names of models, instruments, paths, stations and channels have only A-Z, a-z, 0-9, `.`, `-` and `_`, and begin with a letter or a digit.
- A serial number is unique across all models. Two instruments, stations or models can't have names that differ only in case.
- A gain or a rate is read as a 64-bit float, which keeps at least 15 digits at any ordinary size. It can't be zero, and a rate can't be negative.
- A conversion factor is 1 divided by the sensitivity, rounded to 12 significant digits, with ties to even.
- A log is checked in rounds: its lines, its models and stations, its instruments, its dated lines, and the replay. Only the first round with mistakes is reported, and the replay stops at its first.
- A leap second, such as 23:59:60, is read as the second after it.
- A link in the output folder is never a build's. Nor is a file in place of one of its folders, or the reverse.
- Every described station and instrument gets a file, even if it was never used.
- The folder above `--out` has to exist, and `--out` can't be `.` or a link.
