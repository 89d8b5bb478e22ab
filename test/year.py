#!/usr/bin/env python3
# Runs the built program on a year of readings, one a minute, with a power cut every day.
import os
import subprocess
from datetime import datetime, timedelta

DAYS, POWERED, WARM = 365, 20 * 60, 45


def stamp(origin, minutes):
    return (origin + timedelta(minutes=minutes)).isoformat(" ", "minutes")


def real(day, minute):
    return stamp(datetime(2026, 1, 1), day * 1440 + minute)


def shown(minute):
    return stamp(datetime(2000, 1, 1), minute)


with open("log", "w") as log, open("checks", "w") as checks, open("outages", "w") as outages:
    log.write("time,temperature\n")
    checks.write("time,temperature,logger_clock\n")
    outages.write("start,end\n")
    for day in range(DAYS):
        log.writelines(f"{shown(m)},{11 if m < WARM else 5}\n" for m in range(POWERED + 1))
        checks.write(f"{real(day, 480)},5,{shown(480)}\n{real(day, 960)},5,\n")
        if day % 2 == 0:
            outages.write(f"{real(day, POWERED)},{real(day + 1, 0)}\n")

command = [os.environ["PROGRAM"], "log", "--checks", "checks", "--outages", "outages"]
command += ["--started", real(0, 0), "--downloaded", real(DAYS, 0), "--every", "1m", "--slack", "0s"]

report = subprocess.check_output(command, text=True)
least, greatest = DAYS * WARM, DAYS * (WARM + 1440 - POWERED)
assert report.endswith(f"at least {least} min, at most {greatest} min\n"), report[-500:]

rows = subprocess.check_output(command + ["--readings"], text=True).splitlines()[1:]
assert len(rows) == DAYS * (POWERED + 1)
for index, row in enumerate(rows):
    assert row.split(",")[3:5] == [real(*divmod(index, POWERED + 1))] * 2, row

# Each day's cut runs into the next day's warm start, which makes one spell of heat.
cut = 1440 - POWERED
alarms = subprocess.check_output(command + ["--alarms", "--heat-for", f"{cut + WARM}m"], text=True)
assert alarms.startswith(report + "\n")
heat, freeze = ([" ".join(line.split()) for line in section.splitlines()]
                for section in alarms[len(report) + 1:].split("\n\n"))
assert heat[0] == f"Heat alarm (above 8 C for {cut + WARM} min): POSSIBLE", heat[0]
assert heat[2:] == [f"{real(0, 0)} {real(0, WARM)} {WARM} min or more POSSIBLE 11 C"] + [
    f"{real(day - 1, POWERED)} {real(day, WARM)} {WARM} min to {cut + WARM} min POSSIBLE 11 C"
    for day in range(1, DAYS)
]
assert freeze[0] == "Freeze alarm (-0.5 C or below for 60 min): UNKNOWN", freeze[0]
assert freeze[2:] == [
    f"{real(day, POWERED)} {real(day + 1, 0)} 0 min to {cut} min UNKNOWN nothing"
    for day in range(DAYS)
]

# The warm time comes to 273.75 h, and the cold to 7026.25 h.
hours = subprocess.check_output(command + ["--alarms", "--hours"], text=True)
assert " min" not in hours and hours.count("\n") == alarms.count("\n")
assert hours.count(" 0.7 h to 4.8 h ") == DAYS - 1
assert """
In range      7026.2 h
Out of range   273.7 h
Unknown       1460.1 h
Period        8760.0 h

Time outside the range: at least 273.7 h, at most 1733.8 h
""" in hours

# With no other evidence, checks that found the clock right in each gap hold a piece to two hours.
with open("right", "w") as right:
    right.write("time,temperature,logger_clock\n")
    for day in range(DAYS):
        right.writelines(f"{real(day, m)},,{real(day, m)}\n" for m in range(POWERED + 60, 1440, 60))

command = [os.environ["PROGRAM"], "log", "--checks", "right"] + command[command.index("--started"):]
pieces = subprocess.check_output(command, text=True).split("\n\n")[1].splitlines()[1:]
assert len(pieces) == DAYS
for day, piece in enumerate(pieces):
    assert piece.endswith(f"min  {real(day, -60 if day else 0)} to {real(day, 60)}"), piece
