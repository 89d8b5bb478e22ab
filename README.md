# Fridge Log Clock Repair
A clinic keeps its vaccine in a fridge, and a logger records the fridge's temperature. The logger records nothing during a power cut, and each cut sends its clock back to its factory date. After that, the log no longer says when its readings were taken.

This command puts the readings back on the real timeline, as nearly as the log's order, the staff's handwritten checks and the known outages allow. It prints that timeline, with the least and the greatest time that the fridge can have spent outside its safe range. Time without a reading is shown as unknown, and is never counted as cold.

## Words used here
- A *stamp* is the date and time that the logger wrote beside a reading.
- The logger's clock is *set* while it shows the real time, because the staff have set it.
- A *reset* is the clock's jump back to the factory date at a power cut. A *reset clock* counts on from that date, so its stamps say how far apart the readings were, but not when they were taken.
- A *piece* is a run of readings that the clock stamped without being reset or set in between. A *set piece* stays where its stamps say. A *reset piece* moves as a whole, and the command works out when it can really have begun.

Readings from a set clock may share a piece across a cut, if the staff set the clock again before it logs a usable stamp. Their stamps are real times, so none of them is misplaced.

## Running it
You need Stet, a C compiler and glibc, whose strptime and timegm read the stamps. The build writes tmp/main and tmp/main.foreign, which have to stay together. From the top of the project, these commands build the program and review a day with two power cuts:

    stet build
    tmp/main example/log.csv --every 30m \
      --started "2026-03-02 06:00" --downloaded "2026-03-02 17:00" \
      --checks example/checks.csv --outages example/outages.csv

```
Period reviewed: 2026-03-02 06:00 to 2026-03-02 17:00
Safe range: 2 to 8 C

Piece  Log lines  Clock    Lasts  Really began
1      2-5        set     90 min  2026-03-02 06:00
2      6-10       reset  120 min  2026-03-02 10:55 to 2026-03-02 11:15
3      11-14      reset  120 min  2026-03-02 12:55 to 2026-03-02 15:00

Earliest start    Latest start                   Lasts  State         Basis
2026-03-02 06:00  2026-03-02 06:00              90 min  in range      piece 1, 4.5 to 5.1 C
2026-03-02 07:30  2026-03-02 07:30  205 min to 225 min  UNKNOWN       nothing logged
2026-03-02 10:55  2026-03-02 11:15              60 min  OUT OF RANGE  piece 2, 9.4 to 11.2 C
2026-03-02 11:55  2026-03-02 12:15              60 min  in range      piece 2, 5 to 7.1 C
2026-03-02 12:55  2026-03-02 13:15    0 min to 125 min  UNKNOWN       nothing logged
2026-03-02 12:55  2026-03-02 15:00              30 min  OUT OF RANGE  piece 3, 8.6 C
2026-03-02 13:25  2026-03-02 15:30              30 min  in range      piece 3, 6.9 C
2026-03-02 13:55  2026-03-02 16:00              30 min  UNKNOWN       piece 3, no reading
2026-03-02 14:25  2026-03-02 16:30              30 min  in range      piece 3, 4.4 to 4.7 C
2026-03-02 14:55  2026-03-02 17:00    0 min to 125 min  UNKNOWN       nothing logged

In range      210 min
Out of range   90 min
Unknown       360 min
Period        660 min

Time outside the range: at least 90 min, at most 450 min
```

The first table lists the pieces. Piece 2 was pinned to within 20 minutes, because the staff wrote down what the logger's clock showed. The second table is the timeline. The last line is the answer: the fridge was outside its range for at least 90 minutes, and for at most 450.

A reading *stands for* the time until the next one, up to one interval of `--every`. The last reading of a piece stands for no time, and nor does one before a line with no usable stamp. If only a line's temperature is rejected, the reading before it in its piece still stands. "In range" and "Out of range" are what the period holds however the pieces are placed, and the rest is unknown. The least time outside the range takes unknown time as cold, and the greatest takes it as out of range.

The exit code is 0 for a report, even of a warm fridge, and 1 for a report with rejected lines. It's 2 if there's no report, because of a bad option or file, or evidence that contradicts itself.

## Options
Three options are required. `--started` and `--downloaded` say when the log really began and ended, and `--every` says how often the logger takes a reading. `--help` lists all the others.

- `--started` and `--downloaded` have to cover the whole log, or reset pieces from outside them are moved inside. `--from` and `--to` are the way to review one month, or any other period.
- The safe range is 2 to 8 °C, unless you give `--low` and `--high`.
- The factory date is 2000-01-01, unless you give `--factory`. That option takes no time of day, so the clock is taken to restart at midnight.
- `--readings` prints each reading's earliest and latest real time as CSV, in place of the report. It shows no notes, and only counts the rejected lines.
- `--checks` and `--outages` each take one file, and are refused if they're given twice. Any other repeated option takes its last value.

## Files
The files are CSV with a header, and example/ has one of each. Times are the clinic's own, as in `2026-03-02 06:00`, with the year in full, and with or without seconds. If the log's stamps are written another way, give strptime's format, as in `--format "%d/%m/%y %H:%M"`. For a 12-hour clock, `%I` and `%p` go together, as in `%I:%M %p` or `%r`.

| File | Columns | How it bounds a piece |
|-|-|-|
| The log | `time,temperature` | The pieces keep their order, and a set piece stays where its stamps say. |
| `--outages` | `start,end` | No reset piece spans an outage. The list needn't have every power cut. |
| `--checks` | `time,temperature,logger_clock` | A check has the real time, and either of the other cells may be left empty. A temperature rules out times at which the logger would differ from it by more than `--tolerance` (2 °C). What the logger's clock showed pins its piece. If it showed the right time, no reset piece spans the check. |

A time in the checks or the outages may be off by `--slack`, which is 10 minutes unless you say otherwise.

A line of the log is *rejected* if its stamp is torn or impossible, or its temperature can't be read. The report lists the line, and its time is unknown. A loose wire makes the probe log -127, so in the log that number is rejected just as `ERR` is, however it's written.

## Heat and freeze alarms
Vaccine is judged by how long it was too warm or too cold without a break. The heat alarm is reached by staying above `--high` for `--heat-for` (10h), and the freeze alarm by staying at or below `--freeze-at` (-0.5 °C) for `--freeze-for` (60m). `--alarms` adds a section on each. For the example above, it adds these:

```
Heat alarm (above 8 C for 600 min): ruled out
Earliest start    Latest end                    Lasts  Verdict    Seen
2026-03-02 07:30  2026-03-02 12:15  60 min to 285 min  ruled out  11.2 C
2026-03-02 12:55  2026-03-02 15:30  30 min to 155 min  ruled out  8.6 C

Freeze alarm (-0.5 C or below for 60 min): UNKNOWN
Earliest start    Latest end                   Lasts  Verdict  Seen
2026-03-02 07:30  2026-03-02 11:15  0 min to 225 min  UNKNOWN  nothing
2026-03-02 12:55  2026-03-02 15:00  0 min to 125 min  UNKNOWN  nothing
2026-03-02 14:55  2026-03-02 17:00  0 min to 125 min  UNKNOWN  nothing
```

Time is *clear* if a reading that isn't past the alarm's limit stands for it. A *spell* is all that lies between one stretch of clear time and the next, across gaps and resets. Its least length is its longest unbroken run of readings past the limit, and its greatest is the most time that it can have held. "Seen" is its worst temperature past the limit, from the log or the checks.

| Verdict | The spell |
|-|-|
| `CERTAIN` | has a least length that's at least the alarm's. |
| `POSSIBLE` | may have been as long as the alarm, and something was seen. |
| `UNKNOWN` | may have been as long as the alarm, and nothing was seen. |
| `ruled out` | was too short. If nothing was seen, it isn't listed. |

Each spell that may touch the period is measured whole, and the heading gives the worst verdict. The *outer ends* are `--started` and `--downloaded`, or `--from` and `--to` where those are wider. A spell that reaches one with something seen may go on beyond the log, so it lasts "60 min or more" and is never ruled out. With nothing seen, it's only measured up to that end.

`--freeze-at` has to be below `--low`, so a freezer needs its own. `--alarms` can't be used with `--readings`, and doesn't change the exit code.

## Lengths in hours
`--hours` gives every length in the report in hours, to one decimal place, including the alarms'. Nothing else changes, and lengths in options are written as before. It can't be used with `--readings`. The example's totals become:

```
In range       3.5 h
Out of range   1.5 h
Unknown        6.0 h
Period        11.0 h

Time outside the range: at least 1.5 h, at most 7.5 h
```

Rounding never counts unread time as cold or narrows a bound, so a figure may differ from the one that you'd get by hand.

| Length | How it's rounded |
|-|-|
| Time in range, "Out of range", "at least", and the first figure of "… to …" or "… or more" | It goes down, so 10 min is `0.1 h`. |
| "At most", and the second figure of "… to …" | It goes up, so 2 min is `0.1 h`. |
| "Unknown" | It takes what the others lose, so that the totals add up. It may be up to 0.2 h over, even if nothing was unknown. |
| "Period" | It's the sum of the three. That's exact for a whole number of tenths, such as a month, and otherwise within 0.1 h. |
| Any other | It goes to the nearest tenth, with a half going up. |

So the timeline's rows needn't add up to the totals. Verdicts come from the exact lengths: a spell of 58 min is shown as `1.0 h`, and is still ruled out for an alarm of `1.0 h`.

## What it can't see
A logger may miss any number of readings, and checks of its clock allow for that. But a reset has to leave a trace, and there are two ways in which it may not.
- The stamps may not step back after a reset. The reset is still seen if it left a rejected line, or two stamps less than half an interval apart, so long as the logger was first due to read within one interval of starting, and then missed at most one reading without leaving a line. Otherwise two pieces are taken for one.
- A clock may give the log no usable stamp at all. If it ran during the log for more than an interval, plus one for each line that it lost, a check of that clock may be taken for another piece's.

The bounds and the alarms' verdicts can be wrong in those cases.

It has these limits too:
- It doesn't allow for a clock that drifts.
- A reset clock that shows more time than can have passed is believed.
- Readings that are in the log twice can pass for a new piece, and are counted twice if there's room for them.
- A warm or cold spell that falls wholly between two readings is taken not to happen. A check that saw one can misplace a reset piece, or refuse the run.
- Any numeric error code other than -127, such as 85, is believed, unless it's outside -273.15 to 500.
- A temperature that was torn to another number, as 25 is to 2, is believed. If it ends its piece, it's shown but stands for no time.
- A temperature with more than four decimal places is rejected.
- A check or an outage with the wrong year gets no note.
- A stamp that's a second late breaks an alarm's unbroken run, so a spell that would be `CERTAIN` may only be `POSSIBLE`.

## When it's slow
A year of readings usually takes a few seconds at most. But a year of a stuck clock with outages listed, or several years with written temperatures, can take minutes. Thousands of checks that found the clock right, among thousands of reset pieces, are slow too.

## What's proved
A *placement* gives every piece a real start, and the *bounds* are the starts that the report leaves open for each piece.

The proofs take the options, the checks, the outages and the log's pieces as they were read, and each piece for one run of the clock. Reading the files, finding the resets and printing the results are only tested. So a missed reset, or anything else under "What it can't see", can still make the times, the totals and the verdicts wrong.

- **No possible time is ruled out.** If the order, the outages and the checks allow a placement, it's within the bounds, and the run isn't refused for a contradiction. src/possible.stet says what they allow.
- **No reset piece is left across an outage, or a check that found the clock right.** Every placement within the bounds keeps it to one side, to within the slack, or else the run is refused. That the other checks narrow the bounds as they should, and are refused if they contradict the log, is only tested.
- **The bounds keep the pieces in order.** The pieces can all start at their earliest, or all at their latest. Any start within a piece's bounds leaves room for the other pieces.
- **Time without a reading is never counted as cold.** A reading stands for one interval at most. "In range" is the least time that readings in range stand for, over all placements within the bounds, and likewise "Out of range". "At least" is the time out of range, and "at most" is all of the period that isn't counted in range.
- **The totals add up** exactly to the period, with unknown as the remainder, and none is negative.
- **The totals in hours are still safe.** They add up, "In range", "Out of range" and "at least" are no more than the readings stand for, and "at most" has room for all that wasn't read as cold. Rounding to hours moves a total by less than 0.1 h, or 0.2 h for "Unknown". That the report rounds no more than that, and only with `--hours`, is only tested. So is rounding the pieces, the rows and the alarms.
- **Each moment of a piece gets the right state.** It's in range, or out of range, exactly when such a reading stands for it, and otherwise unknown. Making the timeline's rows from those states is only tested.
- **Readings keep their order and spacing.** Splitting the log keeps each reading that it accepts, unchanged and in order, and a piece's stamps always rise. `--readings` has one line for each, in that order. Within a piece, their earliest times are as far apart as their stamps, and so are their latest.
- **An alarm that may have been reached between the outer ends is never ruled out.** If some placement within the bounds leaves no clear time for as long as the alarm, and that time touches the period, then a spell covers it and isn't ruled out. Time beyond the outer ends doesn't count, so a power cut that began before the log may be `ruled out`, however long it really was.
- **An alarm is `CERTAIN` only if** readings past its limit stand for its whole length, unbroken, somewhere in the log. That the right spell is marked, and that such a run always gets `CERTAIN`, are only tested.

## What's only tested
- The C code is tested against Stet's own calendar and a list of impossible stamps.
- Tests cover reading the options and the files, which lines are rejected, and where the log is split. The line on either side of a reset is torn at every byte, and if it's rejected, no reset piece may span the reset.
- How far the order narrows the bounds is tested against a list of every placement of small logs. How far written temperatures and wrong clocks narrow them is tested on examples and small generated pieces. Two checks of the clock have to give the same result in either order.
- Tests cover the timeline's rows, and that numbers and times are written correctly, under the right labels.
- The rest of what the alarms say is tested: each spell's exact ends and lengths, what was seen, `POSSIBLE` against `UNKNOWN`, spells that may go on beyond the log, and what's left off the list. These are compared with a slow model on generated histories, and the verdicts with what really happened. That the report shows those spells under their worst verdict, and that `--alarms` leaves the rest of it alone, are tested on examples.
- Tests show that `--hours` changes only the lengths. On generated histories, the report is compared word by word with the one in minutes, and each length has to be rounded the right way.
- The review as a whole is tested on generated histories of cuts, slow starts, checks, torn lines, lost temperatures and missed readings, leaving out only those with a reset that can't be seen. The printed output is read back. Each reading's true time, and the true time out of range, have to be within the bounds. The timeline has to cover the period in order, within its printed starts and lengths, with the right state for every minute.
- Speed is tested by test/year.py, which runs a year of readings, one a minute, whose report takes a second or less, with or without `--alarms`.

Overflow and indexes are checked at run time wherever the compiler can't rule out a fault, so the proofs are about runs that don't panic.
