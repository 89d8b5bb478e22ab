# Notes

## Rules that must always hold
1. Time without a reading is never counted as safely cold.
2. Readings keep their order and their spacing within each piece.
3. Minutes in range, out of range and unknown add up exactly to the period reviewed.
4. An impossible stamp, such as 30 February, is rejected, and never moved to a day that exists.
5. A time for a piece is never ruled out while the order, the checks and the outages allow it.
6. The true time out of range is never below the least that's printed, nor above the greatest.
7. However the pieces really lay, an alarm that may have been reached between the outer ends, by a spell that touches the period, is never ruled out.
8. An alarm is `CERTAIN` only if readings past its limit stand for its whole length, unbroken.
9. `--alarms` adds its two sections, and changes neither the rest of the report nor the exit code.
10. `--hours` changes only the lengths and the tables' padding. Rules 1, 3 and 6 hold of the rounded figures too.
11. Readings from a reset clock never share a piece with readings from the other side of a reset, if a rejected line is next to that reset, however it was torn. This assumes that the logger is first due to read within one interval of starting, inclusive, and then misses one reading at most. Readings from a set clock may share a piece across a cut, since their stamps are real times.

Rules 5 to 8 can't cover the resets that README.md lists under "What it can't see". If the log could hide a whole run of the clock, hardly any check of the clock could be used.

## Other rules

### Options
- The factory date has to be more than twice the log's length, plus two days, before `--started`, so that a reset clock can't pass for a set one.
- `--format` has to give the date, the hour and the minute. It's refused if it names a time zone, has `%p` with a 24-hour hour (`%H`, `%k`, `%R`, `%T`, `%X` or `%c`), or has a 12-hour hour (`%I` or `%l`) with neither `%p` nor `%r`.
- `--heat-for`, `--freeze-at` and `--freeze-for` need `--alarms`, and an alarm's length has to be a whole number of seconds above 0. A refusal of these, or of two options that can't go together, names the options.

### Reading the files
- A time that ends its line, and could take another digit, as `07:4` could, is taken for torn and isn't read.
- A line of the log is *lost* if it gave no usable stamp. One that's only rejected for its temperature keeps its stamp, so it may be a piece by itself.
- A line that can't be read in the checks or the outages refuses the run.

### Splitting the log
- A stamp from `--started` to `--downloaded` is from a set clock. One from the factory date to halfway to `--started` is from a reset clock. Any other is rejected, as is one that would make a piece longer than the log.
- A piece begins where the clock changes between set and reset, and where a reset clock goes back to, or repeats, a time on the factory date.
- A reset clock's stamp may be a new clock's first if it's no more than two intervals after the factory date, plus one for each lost line just before it. Exactly that far counts. Such a stamp also begins a piece if the line before it is rejected, if its own temperature is, or if it isn't at least half an interval after the stamp before. So a logger that reads that fast just after a reset leaves pieces with no length, and up to two intervals become unknown.
- Any other repeated stamp is rejected. Any other step back refuses the whole log, since either line could be the wrong one.

### Checks and outages
- An outage or a written temperature that disagrees with a set piece only gets a note, so the reading before such an outage isn't cut short.
- Evidence that leaves a reset piece nowhere to go refuses the run, naming its line. So does a `logger_clock` that no piece can have shown, however many readings it missed.
- A `logger_clock` is right if it's within `--slack` of its check's time. Right clocks are applied before wrong ones, so if one of each clash, the wrong one is named. Either kind is ignored if it was written before `--started` or after `--downloaded`.
- A wrong `logger_clock` is left out, with a note, if it fits several pieces, could be from a run that left no reading in the log, or is far from its piece's readings. Far is more than one interval, plus one for each of the most lines lost in a row. A run at either end of the log counts, even if only the slack puts the check there.
- A written temperature adds no minutes and ends no spell. One in the period that's out of range gets a note.

### The report
- Both ends of the safe range are in range, and too cold is as out of range as too warm.
- A gap's printed length is a safe bound, and may be wider than any placement gives.

### Alarms
- Where no placement leaves any time and no reading is past the limit, there's no spell, whatever was written down.
- A spell's unbroken run lies in one piece. Its greatest length runs from its earliest start to its latest end, or by the piece's clock if both ends are in one piece.
- "Seen" takes in all of a spell's readings, even those that stand for no time, and the checks timed from its earliest start to its latest end, inclusive and without slack.
- A spell touches the period even if it only meets one end of it. With no spell to list, the heading says `ruled out` and there's no table.

### Hours
- "At most" is always "Out of range" plus "Unknown", as printed. To keep that, a period that isn't a whole number of tenths gets the tenth on either side, depending on the readings: 100 min is `1.6 h` if it's all in range, and `1.7 h` if it's all unknown.
- An alarm's length goes to the nearest tenth and a spell's least goes down, so a certain spell may print a tenth shorter than its alarm.
