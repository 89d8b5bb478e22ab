# Reviews

## 2027-01-08, of 9b90a2a
**Tried, on the built program, and found nothing wrong:**
- 3,000 random histories with cuts, clocks set by hand, torn and missed lines, shuffled checks and outages, and `--from` and `--to`. The true times, the bounds in minutes and hours, and the alarms' headings all held. These had no line torn or missed just after a reset.
- A byte order mark, CR and CRLF line ends, NULs, bad UTF-8, open quotes, decimal commas, repeated columns, odd numbers, empty files, and `--readings` piped back in.
- Impossible stamps, also with `%j` and `%p`, a period from the year 0 to 9999, and huge lengths.
- A year of noisy readings with two checks a day: 450,000 lines, or 2,600 resets. Each took about 3 s or less.

### Bugs, worst first
**1. A line that's torn after its comma hides a reset, and a heat alarm is wrongly ruled out.**

    time,temperature
    2000-01-01 00:00,5
    2000-01-01 00:30,
    2000-01-01 00:50,15
    2000-01-01 01:20,14
    2000-01-01 01:50,6
    2000-01-01 02:20,5

Run it with `--started "2026-03-02 04:15" --downloaded "2026-03-02 17:00" --every 30m --alarms`, and the one check `2026-03-02 15:00,,2000-01-01 01:00`.

- What happened: line 2 was read at 04:15, and a cut tore line 3 at 04:45. The power came back at 14:00. The logger was 20 minutes slow to start and missed one reading, so line 4 was read at 14:50. Nothing cold was read for over 11 hours, until 15:50.
- The right answer: a new piece at line 4, and a heat alarm that's `POSSIBLE`. README.md says that a reset is "still seen if it left a rejected line", so long as at most one reading was missed. The program does answer that way if line 3 is torn one character earlier, before its comma.
- What it did: it lists line 3 as rejected, but makes one piece, which began from 13:50 to 14:10. So line 2 is over 9 hours late, and 30 minutes with no reading are `in range`. It prints `Heat alarm (above 8 C for 600 min): ruled out`, with a spell of "60 min to 80 min".

**2. A reset that left a rejected line is missed if the logger first reads one whole interval after it starts.**

    time,temperature
    2000-01-01 00:30,5
    2000-01-01 01:00,5
    2000-01-01 00:3
    2000-01-01 01:30,5
    2000-01-01 02:00,5

Run it with `--started "2026-03-02 06:00" --downloaded "2026-03-02 17:00" --every 30m --from "2026-03-02 13:00"`, and the one check `2026-03-02 15:00,,2000-01-01 01:30`.

- What happened: lines 2 and 3 were read at 06:30 and 07:00. After a cut, the power came back at 13:30. The new clock's first line was torn, and its second was missed.
- The right answer: two pieces, by the same sentence of README.md, and no more than 30 min in range, since only line 5 stands for time in the period. With every stamp a minute earlier, the program does find two pieces.
- What it did: one piece, with line 2 from 13:50 to 14:10, and `In range 60 min`. It says "at most 180 min" outside the range, though 210 min had no cold reading.

**3. A logger whose clock is stuck takes minutes, once outages are listed.** The log is 90,000 lines of `2000-01-01 00:00,5`, and there's an outage from 10:00 to 13:00 on each day of 2026. Run it with `--started "2026-01-01 00:00" --downloaded "2027-01-01 00:00" --every 5m`.

- The right answer: a report in seconds. It takes 0.4 s without `--outages`, and a like year with a running clock takes 0.2 s with them.
- What it did: it took 102 s and 1.4 GB. A month of such a log is quick, so this is unlikely to be met.

**4. A reading before a rejected temperature is counted, though README.md says that it isn't.** The log has `2026-03-02 06:00,5`, `2026-03-02 06:30,ERR` and `2026-03-02 07:00,5`, with `--every 30m`.

- The right answer, by README.md: `In range 0 min`, since a reading "before a rejected line" stands for no time.
- What it did: it lists line 3 as rejected, and prints `In range 30 min`. That figure is safe, so it may be the sentence that's wrong.

### Known gaps, for the owner to decide
README.md or NOTES.md names each of these. I tried them, and each could hurt a clinic.
- **A reset with no trace can rule out an alarm, with exit 0 and no note.** Bug 1's log does so with no torn line, if the new clock just misses its first reading: `00:00,5`, `00:30,15`, `01:00,14`, `01:30,6`, `02:00,5`.
- **A gap at either end of the log is `ruled out` if the part inside is short.** Nine unread hours after `--started` rule out the heat alarm, and aren't listed, though the same cut may have begun in the last log.
- **A written temperature past the limit doesn't count between two cold readings.** A check of -3 °C between two readings of 5 °C leaves the freeze alarm `ruled out` and "at most 0 min", with only notes. For a reset piece, such a check moves the piece away from that time.
- **A stamp that's a second late breaks a run.** Twelve hours at 15 °C, read every 601 s with `--every 10m`, are only `POSSIBLE`, for "10 min or more".
- **Readings that are in the log twice count twice.** An hour in range, pasted twice, gives 120 min in range.
- **A temperature torn to another number is believed.** A `2` between two readings of `25` gives 30 min in range.
- **A listed outage doesn't end a set clock's reading.** With a cut from 06:31, the reading of 06:30 is in range until 07:00, with a note.
- **One doubtful line can cost the whole report.** A set clock that a check found 11 minutes fast refuses the run, and so does one stamp that jumps ahead.
- **`--readings` doesn't show what was rejected.** A reading of 25 °C with an impossible stamp appears only in the count.
- **`--hours` can print a real excursion as nothing.** Two minutes at -3 °C are `Out of range 0.0 h`, beside `Unknown 0.1 h` when no time was unknown. NOTES.md's open question covers this.

One more isn't named anywhere. `--factory` takes no time of day, and a logger that resets to noon loses the protection of a rejected line: `12:00,12`, a torn line and `12:30,5` are one piece.

## 2027-01-08, a second review, of dae8a3a
The code hasn't changed since the review above, so its bugs still stand.

**Tried, on the built program, and found nothing new:**
- 19,000 random histories timed to the second, with lines torn or missed just after a reset, torn lines joined to the next, clocks reset before the log began, and checks at the edge of the slack. They left out bugs 1 and 2 above, and resets that can't be seen. Every true time was within its bounds, and shuffling and doubling the evidence moved none. Eleven had too much time in range, and each of those had a cut inside a set clock's piece, which is a gap listed above.
- Formats with weekdays, week numbers, `%c`, `%r` and no separators, other time zones in `TZ`, a line of 70 MB, and a freezer's range.
- A piped log, a folder as the log, the program through a link, and output to a full disk.
- A year of a fridge whose temperature cycles, with up to 2,200 cuts or hourly checks. Each took 15 s or less.

### Bugs, worst first
**5. A check that found the logger's clock right is ignored, even when the log contradicts it.**

    time,temperature
    2000-01-01 00:00,5
    2000-01-01 00:30,5
    2000-01-01 01:00,5
    2000-01-01 01:30,5
    2000-01-01 02:00,5

Run it with `--started "2026-03-02 06:00" --downloaded "2026-03-02 08:00" --every 30m`, and the one check `2026-03-02 07:00,,2026-03-02 07:00`.

- The right answer: exit 2, naming the check. The reset piece fills both hours, so the clock can't have shown 2026 at 07:00. Either the check is wrong or this is another day's log. NOTES.md says that "a `logger_clock` that no piece can have shown" refuses the run, and the program does refuse it if the clock showed `07:11`.
- What it did: exit 0 with no note, `In range 120 min`, and "at most 0 min" outside the range.
- Such a check narrows nothing either. With `--downloaded "2026-03-02 10:30"` and a clock that was right at 09:00, the piece must have begun by 07:10. The report says 06:00 to 08:30, which is safe but too wide. A test in placement.tests expects a right clock to pin nothing, but neither README.md nor NOTES.md tells the user.

**6. A log of several years takes minutes, once the checks have temperatures.** This writes three years of readings, with a cut each evening, a fridge that cycles between 2.1 and 7.9 °C, and two true checks a day:

    import datetime as d, math
    at = lambda year, m: f"{d.datetime(year, 1, 1) + d.timedelta(minutes=m):%F %R}"
    deg = lambda m: round(5 + 2.9 * math.sin(m / 10), 1)
    log, checks = open("log.csv", "w"), open("checks.csv", "w")
    log.write("time,temperature\n")
    checks.write("time,temperature,logger_clock\n")
    for day in range(0, 1096 * 1440, 1440):
        for m in range(0, 1020, 5): log.write(f"{at(2000, m)},{deg(day + m)}\n")
        for m in (480, 960): checks.write(f"{at(2024, day + m)},{deg(day + m)},{at(2000, m)}\n")

Run it with `--started "2024-01-01 00:00" --downloaded "2027-01-01 00:00" --every 5m --checks checks.csv`.

- The right answer: a report in seconds. The log's 224,000 lines are fewer than test/year.py's, and it takes 0.5 s with the checks' temperatures left empty.
- What it did: it took 109 s, and as long with `--from` for just the last month. One year of the same takes 5 s, so only a logger that's left unemptied for years meets this.

### More gaps, for the owner to decide
I tried each of these. Each could be meant, but could hurt a clinic.
- **A sensor's error code of -127 can rule out a heat alarm.** The usual library for DS18B20 probes gives it for a loose wire, and it's taken for a temperature. One in the middle of 11 hours at 15 °C makes two short spells, `ruled out` with exit 0. With `ERR` in its place, the alarm is `POSSIBLE`.
- **A second `--checks` or `--outages` drops the first file without a word.** A written 15 °C in the first file lost its note, and the heat alarm went from `POSSIBLE` to `ruled out`.
- **Reset pieces from outside `--started` and `--downloaded` are moved inside, even when the log shows that they can't be.** A cold reset piece followed by the line `2026-02-20 09:00,5` counts as in range on 2 March, and only that line is rejected. Staff would meet this by giving the month's dates for a logger that wasn't emptied.
- **A reset clock may show more time than has passed since its reset.** In an 11-hour log, `2000-01-01 20:00` and `20:30` after a set piece add 30 min in range, with exit 0. A stamp whose year slipped to 2006 also becomes a piece, and isn't rejected.
- **A temperature with more than four decimal places isn't seen.** An hour of `-3.0999999`, as a float may be printed, is rejected. The freeze alarm is then `UNKNOWN`, with "nothing" seen.
- **A check or an outage with the wrong year gets no note.** A written -3 °C dated 2025 for 2026 appears nowhere in the report.
