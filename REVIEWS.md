# Reviews

## 2027-01-09, of 19a6e19

**No bug found.**

### For the owner to decide
None of these goes against SPEC.md, README.md or NOTES.md, but the first three give a wrong figure with no warning. Each example is a further log file, given after the two in example/.

1. **A log that's cut off inside its last number is accepted.** `calibration 2025-01-01 T-0533:Z gain=1196.5`, cut to `gain=119` with no line end, builds with exit code 0. RIM's HHZ gets a sensitivity of 47600000, not 478600000. Should a last line with no line end get a warning? Some editors save whole files that way.
2. **Two placings of one sensor at the same time may disagree, and the later in the log wins.** One file has `visit 2025-01-01 RIM` and `place T-0533 depth=1`, and another has the same with `depth=2`. The exported depth is 2 or 1, by the order of the files. NOTES.md gives that order, but makes two calibrations for the same time a mistake. Should these be one too?
3. **If only a visit's first line is commented out, its steps join the visit above.** With `visit 2025-01-01 RIM`, `place T-0533 depth=1`, `# visit 2025-06-01 RIM` and `place T-0533 depth=2`, the sensor is at depth 2 from January. It's noticed only if a step is impossible at the earlier visit.
4. **Renaming `HHZ` to `00.HHZ` splits a period in an export with `--location 00`.** This is NOTES.md's second open question. With `visit 2025-01-01 RIM`, `stop HHZ` and `record 00.HHZ D-101:1 rate=100`, nothing else changes, yet a period begins. The channel's periods are also out of time order (2025, 2023, 2024), since the ticket orders them by the log's names.

Smaller things:
- An export to a full disk fails with a message, but with exit code 101, which README.md doesn't list.
- `--location 00 --location 10` uses 10, with no warning.
- A tab inside a note shows as U+FFFD in an instrument's history.
- A file saved in the output folder during a build was lost in 1 of 20 timed tries. The owner has already accepted that (rule 6).

### What was tried
All of it ran on the built program.

- **Times and numbers:** years 0 and 9999, offsets, dates that don't exist, and gains, coordinates and azimuths from 5e-324 to the largest float, and malformed ones.
- **Text:** quotes, `#`, backslashes, XML's special characters, control characters, a byte order mark, CR LF, UTF-16, and long or odd names.
- **Rules that meet:** a swap and a calibration at one time, a swap that's undone, a swap for a model with other axes, installing a sensor again, and a channel that's stopped in the visit that starts it.
- **`--location`:** bad and empty values, `0` beside `00`, and two names for one channel, both at once and in turn.
- **A separate calculation** of 3,000 stations with random gains, angles, depths and offsets, and many tied times on both sides of 1970. The table's starts, sensitivities and factors agreed with it, and so did the export's starts, sensitivities, elevations and azimuths. `--location` changed only the empty locations.
- **Files:** the same log twice, logs from pipes, the export piped back in, a log or another build inside the output folder, and `--out` through a link. After 20 kills at different times and 10 pairs of builds at once, the folder was always one whole build.
- **Size:** 10,000 stations, 100,000 calibrations of one path, a chain of 1,000 amplifiers, a station with 3,000 channels and 2,000 visits, and a log of 300 MB that's mostly comments. No run took over 4 s.
