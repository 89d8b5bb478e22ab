# Notes

## Open questions
- **What does a handwritten check hold?** The spec doesn't say. Here it has the real time, with a temperature, or what the logger's clock showed, or both.
- **Is every power cut on the list of outages?** Taken as no. A piece never spans a listed outage, but a reset needn't match one.
- **Does the logger record during a cut?** Taken as no, since it loses its clock.
- **Does an impossible stamp reject its line, or the whole log?** Its line. The report lists it, and its time is unknown.

## Rules that must always hold
1. Time without a reading is never counted as safely cold.
2. Readings keep their order and their spacing within each piece.
3. Minutes in range, out of range and unknown add up exactly to the period reviewed.
4. An impossible stamp, such as 30 February, is rejected, and never moved to a day that exists.
5. A time for a piece is never ruled out while the order, the checks and the outages allow it.
6. The true time out of range is never below the least that's printed, nor above the greatest.
