#!/usr/bin/env python3
"""Runs a festival's worth of one-second readings, about two million, through the built program,
and checks every row of the report, and every episode, against figures that are added up here,
second by second. With --handover, giving them all twice has to change nothing."""
import json
import math
import os
import random
import re
import subprocess
import tempfile
from datetime import datetime, timedelta
from itertools import groupby

FIRST_DAY = datetime(2026, 9, 14)
DAYS = 12
DECLARED_DAYS = [1, 5, 7, 11]
ALLOWED = 3
DIP = 10
ZONES = {"homes": {"day": 55, "night": 45}, "silence": {"day": 50, "night": 40}}


def stamp(day, hour):
    return f"{FIRST_DAY + timedelta(days=day, hours=hour):%Y-%m-%d %H:%M}"


def periods(zone, day):
    limits = ZONES[zone]
    yield "day", 6, 22, limits["day"]
    if zone == "homes" and day in DECLARED_DAYS[:ALLOWED]:
        yield "extension", 22, 25, limits["day"]
        yield "night", 25, 30, limits["night"]
    else:
        yield "night", 22, 30, limits["night"]


def average_of(levels):
    energy = math.fsum(10 ** (level / 10) for level in levels)
    return round(10 * math.log10(energy / len(levels)), 1)


def loud_groups(heard, limit):
    """Returns the loud seconds of each episode, given the level of each measured second."""
    groups = []
    for second in (second for second, level in heard.items() if level > limit):
        between = range(groups[-1][-1] + 1, second) if groups else None
        if groups and len(between) <= DIP and all(other in heard for other in between):
            groups[-1].append(second)
        else:
            groups.append([second])
    return groups


def episode_cells(day, heard, loud, limit):
    def at(second):
        return FIRST_DAY + timedelta(days=day, seconds=second)

    levels = [heard[second] for second in range(loud[0], loud[-1] + 1)]
    loudest_at = loud[0] + levels.index(max(levels))
    return (f"{at(loud[0])},{at(loud[-1] + 1)},{average_of(levels):.1f},{max(levels):.1f},"
            f"{at(loudest_at)},{limit:.1f},{len(loud)}")


def overlap_line(zone, seconds):
    """Returns what's told of a site if all of these seconds, in order, are measured twice."""
    def at(second):
        return f"{FIRST_DAY + timedelta(seconds=second)}".removesuffix(":00")

    runs = groupby(enumerate(seconds), lambda pair: pair[1] - pair[0])
    longest = max(([second for _, second in run] for _, run in runs), key=len)
    return (f'noise: seconds measured more than once at "{zone}": {len(seconds)}, '
            f"the longest stretch from {at(longest[0])} until {at(longest[-1] + 1)}\n")


plan = {
    "extensions_per_year": ALLOWED,
    "zones": ZONES,
    "sites": {zone: zone for zone in ZONES},
    "extensions": [
        {"name": "Ganeshotsav", "zones": ["homes"], "from": stamp(day, 22), "until": stamp(day, 25)}
        for day in DECLARED_DAYS
    ],
}

rng = random.Random(1)
readings, expected, expected_episodes = [], [], []
measured = {zone: [] for zone in ZONES}
for zone in ZONES:
    for day in range(DAYS):
        for kind, start, end, limit in periods(zone, day):
            seconds = range(start * 3600, end * 3600)
            share, typical = rng.choice([0.7, 0.9, 1, 1]), rng.randint(300, 550)
            heard = {}
            for second in seconds:
                if rng.random() < share:
                    heard[second] = (typical + rng.randint(-150, 150)) / 10
                    at = FIRST_DAY + timedelta(days=day, seconds=second)
                    readings.append(f"{zone},{at},1,{heard[second]}\n")

            measured[zone] += [day * 86400 + second for second in heard]
            levels = list(heard.values())
            average = average_of(levels)
            percent = len(levels) * 100 // len(seconds)
            minutes_above = sum(level > limit for level in levels) / 60
            verdict = "too little data" if percent < 75 else "OVER" if average > limit else "within"
            expected.append([kind, stamp(day, start), stamp(day, end), f"{percent}%",
                             f"{average:.1f}", f"{limit:.1f}", f"{minutes_above:.2f}", verdict])
            expected_episodes += [
                f"{zone},{zone},{kind},{episode_cells(day, heard, loud, limit)},{verdict}"
                for loud in loud_groups(heard, limit)
            ]

rng.shuffle(readings)
with tempfile.TemporaryDirectory() as scratch:
    with open(f"{scratch}/plan.json", "w") as file:
        json.dump(plan, file)
    with open(f"{scratch}/readings.csv", "w") as file:
        file.writelines(["site,start,seconds,level\n"] + readings)

    command = [os.environ["PROGRAM"], "plan.json", "readings.csv"]
    report = subprocess.check_output(command, cwd=scratch, text=True)
    episodes = subprocess.check_output(command + ["--episodes", "--csv"], cwd=scratch, text=True)

    told = "".join(overlap_line(zone, measured[zone]) for zone in ZONES)
    for options, once in [([], report), (["--episodes", "--csv"], episodes)]:
        twice = subprocess.run(command + ["readings.csv", "--handover"] + options,
                               cwd=scratch, text=True, capture_output=True, check=True)
        assert twice.stdout == once, f"the output of {options} changed with --handover"
        assert twice.stderr == told, f"expected {told}, but got {twice.stderr}"

rows = [re.split("  +", line) for line in report.splitlines() if "%" in line]
assert len(rows) == len(expected), f"expected {len(expected)} rows, but got {len(rows)}"
for row, wanted in zip(rows, expected):
    assert row == wanted, f"expected {wanted}, but got {row}"
assert "Extensions in 2026: 3 of 3 used" in report

rows = episodes.splitlines()[1:]
assert len(rows) == len(expected_episodes), f"expected {len(expected_episodes)}, got {len(rows)}"
for row, wanted in zip(rows, expected_episodes):
    assert row == wanted, f"expected {wanted}, but got {row}"
