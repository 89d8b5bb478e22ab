# Notes

## Open questions
- **How many readings can a logger miss without leaving a line?** Taken as any number, except just after a reset. If the log could hide a whole run of the clock, of any length, hardly any check of the clock could be used. So rules 5 and 6 can't cover the resets that README.md lists under "What it can't see".
- **Can a log hold the same readings twice, as from two downloads joined together?** Taken as no. A repeat that goes back to the factory date looks like a reset, so its cold time counts twice if there's room for it. Refusing a piece whose first stamp needs more time than there was would catch some repeats, and narrow the bounds, but one garbled stamp could then refuse a log.
- **Can the fridge be warm between two cold readings?** Taken as no. So a true check of 12 °C between two readings of 5 °C moves a reset piece away from where it was, or refuses the run. The alternative is to give such a check only a note, and lose what temperatures say about the pieces.
- **Does the logger ever read faster than `--every`, as in an alarm?** Taken as not just after a reset, where that looks like another reset. If it does, those readings become pieces with no length, and up to two intervals become unknown.
- **Should a listed outage cut short the reading before it, in a set clock's piece?** Taken as no. If the clock was set again before the next reading, the one before the cut stands for a whole interval, and the outage gets a note.
- **Should `--readings` show the notes and the rejected lines?** Taken as no. It only counts the rejected lines, so evidence that wasn't used goes unmentioned.
- **What does a handwritten check hold?** The spec doesn't say. Here it has the real time, with a temperature, or what the logger's clock showed, or both.
- **Is every power cut on the list of outages?** Taken as no. A piece never spans a listed outage, but a reset needn't match one.
- **Does the logger record during a cut?** Taken as no, since it loses its clock.
- **Does an impossible stamp reject its line, or the whole log?** Its line. The report lists it, and its time is unknown.

## Rules that must always hold
1. Time without a reading is never counted as safely cold.
2. Readings keep their order and their spacing within each piece.
3. Minutes in range, out of range and unknown add up exactly to the period reviewed.
4. An impossible stamp, such as 30 February, is rejected, and never moved to a day that exists.
5. A time for a piece is never ruled out while the order, the checks and the outages allow it.
6. The true time out of range is never below the least that's printed, nor above the greatest.

## Other rules
- A stamp from `--started` to `--downloaded` is from a set clock. One from the factory date to halfway to `--started` is from a reset clock. Any other is rejected, as is one that would make a piece longer than the log.
- The factory date has to be more than twice the log's length, plus two days, before `--started`, so that the two kinds can't be confused.
- A piece begins where the clock changes between set and reset, and where a reset clock goes back to, or repeats, a time on the factory date. It also begins after rejected lines that could hide a reset, and at a reading in a reset clock's first two intervals that comes less than half an interval after the one before.
- Any other repeated stamp is rejected. Any other step back refuses the whole log, since either line could be the wrong one.
- A time that ends its line, and could take another digit, as `07:4` could, is taken for torn and isn't read.
- A temperature that isn't a number from -273.15 to 500, with at most four decimal places, is listed as rejected. Its stamp still counts for splitting.
- Both ends of the safe range are in range, and too cold is as out of range as too warm.
- A line that can't be read in the checks or the outages refuses the run.
- An outage or a written temperature that disagrees with a set clock's piece gets a note. One that leaves a reset piece nowhere to go refuses the run, and so does a `logger_clock` that no piece can have shown, however many readings it missed.
- A `logger_clock` is left out, with a note, if it fits several pieces, could be from a run that left no reading in the log, or is far from its piece's readings. Far is more than one interval, plus one for each of the most lines rejected in a row. A run at either end of the log counts, even if only the slack puts the check there. One written before `--started` or after `--downloaded` is ignored.
- A written temperature that's out of range gets a note, and adds no minutes.
- A gap's printed length is a safe bound, and may be wider than any placement gives.
- `--format` has to give the date, the hour and the minute, and can't name a time zone.
