# Notes

## Open questions
There are none.

## Rules that must always hold
1. A channel's periods never overlap. In the export, a channel is a station's location and code.
2. A new period begins exactly when something that affects the channel's readings changes: its sample rate, azimuth, dip or depth, or the instruments, paths and gains that lead to its recorder. So a swap begins one even if the gain stays the same. A calibration that finds the same gain doesn't, nor does a placing that changes nothing, nor anything beyond a missing link. This rule is about the log's channels, so two names that `--location` makes one channel keep their own periods.
3. No instrument is in two places at once.
4. A chain with a missing link or mismatched units gets no conversion factor, and every other chain gets one.
5. A period's sensitivity is the product of the gains of the equipment that was connected then.
6. I never get files that are partly from an old log, or from a log with a mistake. Writing them never destroys a file of my own, except that a build replaces whatever has its files' names, and can lose a file that's saved in its folder meanwhile.
7. A build never gives anyone more access to an existing output folder than they had, by its mode or by Linux's access lists. This is about the folder itself: its files and subfolders are made anew, and it may gain the set-group-ID bit of the folder above, which gives nobody access. A build can miss a change that's made after its last check.
8. The export has every period exactly once, with the times and sensitivity that `build` gives, and no sensitivity where there's no factor.
9. The export is well-formed XML, whatever text the log has. A character that XML can't hold, such as a control character, is exported as U+FFFD.
10. In an export made with `--location`, no channel has an empty location, and one that the log gave is never changed.

## Other rules

### Reading the log
- A log is UTF-8, and its lines end with LF or CR LF. Any other line break inside a line, such as a CR by itself, is a mistake, even in a comment. A CR that ends the file counts as a CR LF that was cut off, and gets only the warning.
- White space is what Unicode calls White_Space, so it includes a form feed at either end of a line, and not a zero-width space (U+200B).
- An apostrophe outside double quotes is a mistake, and so are quotes around part of a value. A backslash is an ordinary character except in `\"`, so a value in quotes can't end with one.
- Names of models, instruments, paths, stations and channels have only A-Z, a-z, 0-9, `.`, `-` and `_`, and begin with a letter or a digit. Two models, two stations or two instruments, even of different models, can't have names that are the same or differ only in case.
- Every number is read as a 64-bit float, which keeps at least 15 digits at any ordinary size. Sums and products of what was read are exact. A gain or a rate can't be zero, and a rate can't be negative.
- A leap second, such as 23:59:60, is read as the second after it.
- A log is checked in rounds: its lines, its models and stations, its instruments, its dated lines, and the replay. Only the first round with mistakes is reported, and the replay stops at its first. What only the export refuses comes last, and is reported by station and channel and not by line.

### Working out the history
- Visits with the same time are replayed in the order of the log, and files in the order given, and then take effect together. So wiring that's undone within a visit makes no period. To move an instrument within a day, write its removal first, or give times of day. Two stations can't exchange instruments by a `swap` each at the same time.
- Two calibrations of one path for the same time are a mistake.
- A placing is compared with every placing for its time in the earlier files, even one that a later line of that file overrides. Files are told apart by their names on the command line.
- A cable that leads to another station, closes a loop, leads into a sensor or leads out of a recorder is a mistake.
- Units are compared as they're written, and never converted, so V and mV are mismatched.
- A chain with several faults is reported by the first along the signal's way.
- A sensor without axes keeps the azimuth that it takes over in a swap, and passes it on to the next.

### Writing
- Every described station and instrument gets a file, even if it was never used.
- An instrument's history lists a placing even if it changes nothing. It doesn't list what a sensor takes over in a swap.
- The folder above `--out` has to exist, and `--out` can't be `.` or a link.
- A link in the output folder is never a build's. Nor is a file in place of one of its folders, or the reverse.
- Station files and the export spell some coordinates differently: a station's file has 0.00001 and -0.0 where the export has 1e-5 and 0.
- In the export, a station whose name is blank counts as having none, and an amplifier is listed each time that the signal passes through it.
