#!/usr/bin/env python3
"""Charts and advises on two years of five-minute readings from eight probes, watered every four days."""
import datetime
import os
import subprocess

DEPTHS = range(15, 135, 15)
CYCLE_MINUTES = 4 * 24 * 60
CYCLES = 183


def clock(minute):
    return f"{datetime.datetime(2025, 1, 1) + datetime.timedelta(minutes=minute):%Y-%m-%d %H:%M}"


def moisture(minute, depth):
    since_arrival = (minute - 360 - 10 * depth) % CYCLE_MINUTES
    return f"{30 - 8 * since_arrival / CYCLE_MINUTES:.2f}"


with open("readings.csv", "w") as file:
    print("time", *DEPTHS, sep=",", file=file)
    for minute in range(0, CYCLES * CYCLE_MINUTES, 5):
        print(clock(minute), *(moisture(minute, depth) for depth in DEPTHS), sep=",", file=file)

with open("log.csv", "w") as file:
    print("start,kind", file=file)
    for cycle in range(CYCLES):
        print(f"{clock(cycle * CYCLE_MINUTES + 360)},watering", file=file)

command = [os.environ["PROGRAM"], "readings.csv", "--log", "log.csv", "--roots", "100"]
chart = subprocess.check_output(command, text=True, timeout=60)
assert f"{CYCLES} seen to sink below the roots. 0 unexplained rises." in chart
assert len(chart) < 1_000_000, len(chart)

with open("levels.csv", "w") as file:
    print("depth,full,thirsty", *(f"{depth},30,20" for depth in DEPTHS), sep="\n", file=file)

command += ["--advise", "--levels", "levels.csv"]
advice = subprocess.check_output(command, text=True, timeout=60)
assert "Water by 2027-01-03.\nThere's room now for 67 mm, counting 6 of 6 probes." in advice, advice

timed = subprocess.check_output(command + ["--rate", "0.01"], text=True, timeout=60)
assert timed == advice + "That's 6700 h 0 min of watering.\n", timed
