#!/usr/bin/env python3
"""Runs a festival's worth of one-second readings, about two million, through the built program,
and checks every row of the report against figures that are added up here, second by second."""
import json
import math
import os
import random
import re
import subprocess
import tempfile
from datetime import datetime, timedelta

FIRST_DAY = datetime(2026, 9, 14)
DAYS = 12
DECLARED_DAYS = [1, 5, 7, 11]
ALLOWED = 3
ZONES = {"homes": {"day": 55, "night": 45}, "silence": {"day": 50, "night": 40}}


def stamp(day, hour):
    return f"{FIRST_DAY + timedelta(days=day, hours=hour):%Y-%m-%d %H:%M}"


def periods(zone, day):
    limits = ZONES[zone]
    yield "day", 6, 22, limits["day"]
    if zone == "homes" and day in DECLARED_DAYS[:ALLOWED]:
        yield "extension", 22, 25, limits["day"]
        yield "night", 25, 30, limits["night"]
    else:
        yield "night", 22, 30, limits["night"]


plan = {
    "extensions_per_year": ALLOWED,
    "zones": ZONES,
    "sites": {zone: zone for zone in ZONES},
    "extensions": [
        {"name": "Ganeshotsav", "zones": ["homes"], "from": stamp(day, 22), "until": stamp(day, 25)}
        for day in DECLARED_DAYS
    ],
}

rng = random.Random(1)
readings, expected = [], []
for zone in ZONES:
    for day in range(DAYS):
        for kind, start, end, limit in periods(zone, day):
            seconds = range(start * 3600, end * 3600)
            share, typical = rng.choice([0.7, 0.9, 1, 1]), rng.randint(300, 550)
            levels = []
            for second in seconds:
                if rng.random() < share:
                    levels.append((typical + rng.randint(-150, 150)) / 10)
                    at = FIRST_DAY + timedelta(days=day, seconds=second)
                    readings.append(f"{zone},{at},1,{levels[-1]}\n")

            energy = math.fsum(10 ** (level / 10) for level in levels)
            average = round(10 * math.log10(energy / len(levels)), 1)
            percent = len(levels) * 100 // len(seconds)
            minutes_above = sum(level > limit for level in levels) / 60
            verdict = "too little data" if percent < 75 else "OVER" if average > limit else "within"
            expected.append([kind, stamp(day, start), stamp(day, end), f"{percent}%",
                             f"{average:.1f}", f"{limit:.1f}", f"{minutes_above:.2f}", verdict])

rng.shuffle(readings)
with tempfile.TemporaryDirectory() as scratch:
    with open(f"{scratch}/plan.json", "w") as file:
        json.dump(plan, file)
    with open(f"{scratch}/readings.csv", "w") as file:
        file.writelines(["site,start,seconds,level\n"] + readings)

    command = [os.environ["PROGRAM"], "plan.json", "readings.csv"]
    report = subprocess.check_output(command, cwd=scratch, text=True)

rows = [re.split("  +", line) for line in report.splitlines() if "%" in line]
assert len(rows) == len(expected), f"expected {len(expected)} rows, but got {len(rows)}"
for row, wanted in zip(rows, expected):
    assert row == wanted, f"expected {wanted}, but got {row}"
assert "Extensions in 2026: 3 of 3 used" in report
