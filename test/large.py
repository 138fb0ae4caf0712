#!/usr/bin/env python3
"""Runs each command of the built program on a busy season, and on the longest possible advisory."""

import os
import random
import subprocess
import sys
from datetime import datetime, timedelta, timezone
from pathlib import Path

sys.dont_write_bytecode = True
sys.path.insert(0, str(Path(__file__).resolve().parent.parent / "python"))
from advisory_code import KNOTS, QUARTERS, Advisory, Point, Reach, encode

rng = random.Random(1)


def wrapped(tenths):
    return (tenths + 1800) % 3600 - 1800


def random_winds():
    """Returns winds that are never flagged, with about one distance in a hundred unknown."""
    return {
        (knots, quarter): Reach(None if rng.random() < 0.01 else miles + rng.choice([0, 0, 20]))
        for knots, miles in zip(KNOTS, [120, 60, 0])
        for quarter in QUARTERS
    }


def busy_season():
    """Yields 60 five-day forecasts for each of 30 storms that cross the date line."""
    for storm in range(1, 31):
        for number in range(1, 61):
            issued = datetime(2026, 6, 1, tzinfo=timezone.utc) + timedelta(days=5 * storm, hours=6 * number)
            points = []
            for hour in [0, 12, 24, 36, 48, 72, 96, 120]:
                age = 6 * number + hour + rng.randint(-5, 5)
                points.append(Point(hour, 80 + storm + age // 2, wrapped(2100 - 2 * age), random_winds()))
            yield Advisory(202600 + storm, number, issued, points)


def longest_advisory():
    """Returns the latest advisory there can be, which leaps across the globe in each of its 999 hours."""
    points = [Point(hour, rng.randint(-900, 900), rng.randint(-1800, 1800), random_winds()) for hour in range(1000)]
    return Advisory(999999, 999, datetime(9998, 12, 31, 23, tzinfo=timezone.utc), points)


def run(*arguments):
    return subprocess.check_output([os.environ["PROGRAM"], *arguments], text=True).splitlines()


def check(file, advisories):
    Path(file).write_bytes(encode(advisories))
    assert len(run("decode", file)) == 1 + sum(len(each.points) for each in advisories)
    assert run("compare", file)[0].startswith(f"The readers agree on every field of {len(advisories):,} ")

    # A town has an arrival in just those advisories that give it a spell.
    with_spell = {tuple(row.split()[:3]) for row in run("winds", file, "towns.csv")[1:]}
    with_arrival = {tuple(row.split()[:3]) for row in run("shifts", file, "towns.csv")[1:] if not row.endswith("none")}
    assert with_spell and with_spell == with_arrival


towns = [f"T{at},{rng.uniform(0, 40):.2f},{wrapped(rng.randint(1100, 2100)) / 10}\n" for at in range(200)]
Path("towns.csv").write_text("name,latitude,longitude\n" + "".join(towns))
check("season.txt", list(busy_season()))
check("longest.txt", [longest_advisory()])
