# Notes

## Rules that must always hold
1. Time without a reading is never counted as safely cold.
2. Readings keep their order and their spacing within each piece.
3. Minutes in range, out of range and unknown add up exactly to the period reviewed. So do the hours that are printed for them.
4. An impossible stamp, such as 30 February, is rejected, and never moved to a day that exists.
5. A time for a piece is never ruled out while the order, the checks and the outages allow it.
6. The true time out of range is never below the least that's printed, nor above the greatest.
7. However the pieces really lay, an alarm that may have been reached between the outer ends, by a spell that touches the period, is never ruled out.
8. An alarm is `CERTAIN` only if readings past its limit stand for its whole length, unbroken.
9. `--alarms` adds its two sections, and changes neither the rest of the report nor the exit code.
10. `--hours` changes only the lengths and the tables' padding. Rules 1, 3 and 6 hold of the rounded figures too.
11. Readings from a reset clock never share a piece with readings from the other side of a reset, if a rejected line is next to that reset, however it was torn. This assumes that the logger is first due to read within one interval of starting, inclusive, and then misses one reading at most. Readings from a set clock may share a piece across a cut, since their stamps are real times.

## Other rules
- A logger may miss any number of readings without leaving a line, except just after a reset. If the log could hide a whole run of the clock, hardly any check of the clock could be used. So rules 5 to 8 can't cover the resets that README.md lists under "What it can't see".
- A log is taken never to hold the same readings twice. A repeat that goes back to the factory date looks like a reset, so its time counts twice if there's room for it.
- The fridge is taken never to be warm between two cold readings. So a check of 12 °C between two readings of 5 °C moves a reset piece away, or refuses the run.
- The logger is taken not to read faster than `--every` just after a reset. If it does, those readings become pieces with no length, and up to two intervals become unknown.
- A listed outage doesn't cut short the reading before it in a set clock's piece. That reading stands for a whole interval, and the outage gets a note.
- `--readings` shows neither the notes nor the rejected lines. It only counts the rejected lines.
- A handwritten check has the real time, with a temperature, or what the logger's clock showed, or both.
- The list of outages needn't have every power cut. A reset piece never spans a listed outage, but a reset needn't match one.
- The logger records nothing during a cut.
- An impossible stamp rejects its line, and not the whole log. The report lists the line, and its time is unknown.
- A stamp from `--started` to `--downloaded` is from a set clock. One from the factory date to halfway to `--started` is from a reset clock. Any other is rejected, as is one that would make a piece longer than the log.
- The factory date has to be more than twice the log's length, plus two days, before `--started`, so that the two kinds can't be confused.
- A piece begins where the clock changes between set and reset, and where a reset clock goes back to, or repeats, a time on the factory date.
- A reset clock's stamp may be a new clock's first if it's no more than two intervals after the factory date, plus one for each line just before it that gave no usable stamp. Exactly that far counts. Such a stamp also begins a piece if the line before it is rejected, if its own temperature is, or if it isn't at least half an interval after the stamp before.
- Any other repeated stamp is rejected. Any other step back refuses the whole log, since either line could be the wrong one.
- A time that ends its line, and could take another digit, as `07:4` could, is taken for torn and isn't read.
- A temperature that isn't a number from -273.15 to 500, with at most four decimal places, is listed as rejected. Its line keeps its stamp, so it may be a piece by itself.
- Both ends of the safe range are in range, and too cold is as out of range as too warm.
- A line that can't be read in the checks or the outages refuses the run.
- An outage or a written temperature that disagrees with a set clock's piece gets a note. One that leaves a reset piece nowhere to go refuses the run, and so does a `logger_clock` that no piece can have shown, however many readings it missed.
- A `logger_clock` within `--slack` of its check's time says that the clock was set then. Each reset piece has to end by the check's time plus the slack, or begin no earlier than that time less the slack. If that leaves a piece nowhere, the run is refused, naming the check. These are applied before the other clocks, so if one of each kind clash, the other is named.
- Any other `logger_clock` is left out, with a note, if it fits several pieces, could be from a run that left no reading in the log, or is far from its piece's readings. Far is more than one interval, plus one for each of the most lines rejected in a row. A run at either end of the log counts, even if only the slack puts the check there.
- A `logger_clock` written before `--started` or after `--downloaded` is ignored, right or wrong.
- A written temperature that's out of range gets a note, and adds no minutes.
- A gap's printed length is a safe bound, and may be wider than any placement gives.
- Any repeated option but `--checks` and `--outages` takes its last value.
- `--format` has to give the date, the hour and the minute, and can't name a time zone.
- `--format` is refused with exit 2 if it has `%p` with a 24-hour hour (`%H`, `%k`, `%R`, `%T`, `%X` or `%c`), or a 12-hour hour (`%I` or `%l`) with neither `%p` nor `%r`.

### Alarms
- A temperature is past the heat limit if it's above `--high`, and past the freeze limit if it's at or below `--freeze-at` (-0.5). `--heat-for` (10h) and `--freeze-for` (60m) give the alarms' lengths.
- These are refused with exit 2, naming the option: a length that isn't a whole number of seconds above 0, a `--freeze-at` that isn't below `--low` (even the default one), any of those three options without `--alarms`, and `--alarms` with `--readings`.
- Time is clear if a reading that isn't past the limit stands for it. A spell is all that lies between one stretch of clear time and the next, across gaps and resets, so a reading that stands for no time ends none. The outer ends are `--started` and `--downloaded`, or `--from` and `--to` where those are wider.
- Where no placement leaves any time and no reading is past the limit, there's no spell, whatever was written down.
- A spell's least length is its longest unbroken run, in one piece, that readings past the limit stand for. Its greatest runs from its earliest start to its latest end, or by the piece's clock if both ends are in one piece. One that reaches an outer end with something seen has no greatest.
- Seen is the worst temperature past the limit among all of a spell's readings, and the checks timed from its earliest start to its latest end, inclusive and without slack. A check adds no minutes and ends no spell.
- A spell is `CERTAIN` if its least is at least the alarm's length. Otherwise it's `ruled out` if its greatest is less than that, and else `POSSIBLE` if something was seen, or `UNKNOWN` if nothing was.
- Each spell that may touch the period, if only at one end, is listed whole, unless it's ruled out with nothing seen. The heading gives the worst verdict listed, or `ruled out` with no table.

### Hours
- A row that's in range is rounded down, though its length is exact (rule 1). Two ends of a length that differ never print as one figure.
- "At most" is always "Out of range" plus "Unknown", as printed. To keep that, a period that isn't a whole number of tenths gets the tenth on either side, depending on the readings: 100 min is `1.6 h` if it's all in range, and `1.7 h` if it's all unknown.
- An alarm's length goes to the nearest tenth and a spell's least goes down, so a certain spell may print a tenth shorter than its alarm.
- `--hours` with `--readings` is refused with exit 2, naming both.
