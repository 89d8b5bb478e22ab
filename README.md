# Fridge Log Clock Repair
Each power cut sends a clinic fridge's logger back to its factory date. This command splits the log at each reset, works out when each piece can really have been, and prints the timeline with the least and the greatest possible time outside the safe range.

## Running it
`stet build` needs a C compiler and glibc, whose strptime and timegm read the stamps. It writes tmp/main and tmp/main.foreign, which have to stay together.

    tmp/main example/log.csv --every 30m \
      --started "2026-03-02 06:00" --downloaded "2026-03-02 17:00" \
      --checks example/checks.csv --outages example/outages.csv

```
Period reviewed: 2026-03-02 06:00 to 2026-03-02 17:00
Safe range: 2 to 8 C

Piece  Log lines  Clock    Lasts  Really began
1      2-5        set     90 min  2026-03-02 06:00
2      6-10       reset  120 min  2026-03-02 10:55 to 2026-03-02 11:15
3      11-14      reset  120 min  2026-03-02 12:55 to 2026-03-02 15:00

Earliest start    Latest start                   Lasts  State         Basis
2026-03-02 06:00  2026-03-02 06:00              90 min  in range      piece 1, 4.5 to 5.1 C
2026-03-02 07:30  2026-03-02 07:30  205 min to 225 min  UNKNOWN       nothing logged
2026-03-02 10:55  2026-03-02 11:15              60 min  OUT OF RANGE  piece 2, 9.4 to 11.2 C
2026-03-02 11:55  2026-03-02 12:15              60 min  in range      piece 2, 5 to 7.1 C
2026-03-02 12:55  2026-03-02 13:15    0 min to 125 min  UNKNOWN       nothing logged
2026-03-02 12:55  2026-03-02 15:00              30 min  OUT OF RANGE  piece 3, 8.6 C
2026-03-02 13:25  2026-03-02 15:30              30 min  in range      piece 3, 6.9 C
2026-03-02 13:55  2026-03-02 16:00              30 min  UNKNOWN       piece 3, no reading
2026-03-02 14:25  2026-03-02 16:30              30 min  in range      piece 3, 4.4 to 4.7 C
2026-03-02 14:55  2026-03-02 17:00    0 min to 125 min  UNKNOWN       nothing logged

In range      210 min
Out of range   90 min
Unknown       360 min
Period        660 min

Time outside the range: at least 90 min, at most 450 min
```

`--started` and `--downloaded` say when the log really began and ended, and `--every` how often the logger takes a reading. `--from` and `--to` choose another period to review, and `--readings` prints each reading's earliest and latest real time as CSV. The range is 2 to 8 °C and the factory date is 2000-01-01, unless you say otherwise: see `--help`.

The files are CSV with a header. Times are the clinic's own, as in `2026-03-02 06:00`, with or without seconds. If the log's differ, give strptime's format, as in `--format "%d/%m/%y %H:%M"`.

| File | Columns | How it bounds a piece |
|-|-|-|
| The log | `time,temperature` | Pieces keep their order. One whose clock was set stays where its stamps say. |
| `--outages` | `start,end` | No piece with a reset clock spans an outage. The list needn't be complete. |
| `--checks` | `time,temperature,logger_clock` | A temperature rules out times at which the logger would differ from it by more than `--tolerance` (2 °C). What the logger's clock showed pins its piece. Either may be left empty. |

A time in the checks or the outages may be off by `--slack` (10 minutes).

**Reading the totals.** A reading stands for the time until the next one, up to one interval. The last of a piece stands for no time, and nor does one before a rejected line. "In range" and "Out of range" are what the period holds however the pieces are placed, and the rest is unknown. The least time outside the range takes unknown time as cold, and the greatest takes it as out of range.

The exit code is 0 for a report, even of a warm fridge, and 1 for a report with rejected lines. It's 2 if there's no report, because of a bad option or file, or evidence that contradicts itself.

## What it can't see
A logger may miss any number of readings, and checks of its clock allow for that. But a reset has to leave a trace, and these may not:
- A reset after which the stamps don't step back, if it left no rejected line, or if the logger then missed more than one reading without leaving a line. Two pieces are then taken for one.
- A reset whose clock never gave a whole reading, if it missed more than one without leaving a line. A check of that clock may then be taken for another piece's.

The bounds can be wrong in those cases. Clock drift isn't allowed for either.

## What's proved
- A moment of a piece is marked in range exactly when a reading in range stands for it, and likewise out of range. All the rest of the piece is marked unknown.
- Splitting keeps each reading that it accepts, unchanged and in order, and a piece's stamps always rise. Which lines it accepts, and where it splits, are only tested.
- The three totals add up exactly to the period, with unknown as the remainder, and the greatest time outside the range is all of the period that isn't counted in range. That no total is negative is checked on every run.
- Narrowing the pieces' bounds by their order loses no placement that was possible, and finds no room only if there is none.
- The starts that an outage rules out never include one that puts the piece wholly before or after the real cut, if its times are within the slack. Applying that to the pieces is only tested.

## What's only tested
- The C code, against Stet's own calendar and a list of impossible stamps.
- That the least and the greatest are those of the best and the worst placement, against a list of every placement of small logs.
- The use of checks, and the review as a whole, on generated histories of cuts, checks, torn lines and missed readings: each reading's true time, and the true time out of range, have to be within the bounds. The printed timeline has to cover the period in order, with the right state for every minute.
- Reading the files and printing, including the spacing of the printed readings. test/year.py runs a year of readings, one a minute, whose report takes about half a second.
