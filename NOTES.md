# Notes

## Open questions
SPEC.md is a brief, so these were decided here. The owner may want them otherwise.

- **Does a swap for an instrument with the same gain begin a period?** Yes: other equipment makes the readings. A calibration that finds the same gain doesn't.
- **Does a calibration reach back in time?** No. It holds from its own time until the next one. Before the first, the model's gain holds.
- **Are V and mV mismatched?** Yes. Units are compared as they're written, and never converted.
- **Which format do the station files have?** JSON. StationXML would need what the brief doesn't have staff describe, such as orientations and frequency responses.
- **Can a chain span stations,** as with a radio link to a central recorder? No. A cable joins two instruments at one station.

## Rules that must always hold
1. A channel's periods never overlap.
2. A new period begins exactly when something that affects the channel's readings changes.
3. No instrument is in two places at once.
4. A chain with a missing link or mismatched units gets no conversion factor, and every other chain gets one.
5. A period's sensitivity is the product of the gains of the equipment that was connected then.
6. I never get files that are partly from an old log, or from a log with a mistake, and writing them never destroys a file of my own.
