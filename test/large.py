#!/usr/bin/env python3
"""Runs each command of the built program on a busy season, and on the longest possible advisory and storms."""

import os
import random
import re
import subprocess
import sys
from collections import Counter
from datetime import datetime, timedelta, timezone
from pathlib import Path

sys.dont_write_bytecode = True
sys.path.insert(0, str(Path(__file__).resolve().parent.parent / "python"))
from advisory_code import KNOTS, QUARTERS, Advisory, Point, Reach, encode

rng = random.Random(1)


def wrapped(tenths):
    return (tenths + 1800) % 3600 - 1800


def random_winds():
    """Returns winds that are never flagged, with about one distance in a hundred unknown."""
    return {
        (knots, quarter): Reach(None if rng.random() < 0.01 else miles + rng.choice([0, 0, 20]))
        for knots, miles in zip(KNOTS, [120, 60, 0])
        for quarter in QUARTERS
    }


def busy_season():
    """Yields 60 five-day forecasts for each of 30 storms that cross the date line."""
    for storm in range(1, 31):
        for number in range(1, 61):
            issued = datetime(2026, 6, 1, tzinfo=timezone.utc) + timedelta(days=5 * storm, hours=6 * number)
            points = []
            for hour in [0, 12, 24, 36, 48, 72, 96, 120]:
                age = 6 * number + hour + rng.randint(-5, 5)
                points.append(Point(hour, 80 + storm + age // 2, wrapped(2100 - 2 * age), random_winds()))
            yield Advisory(202600 + storm, number, issued, points)


def longest_advisory():
    """Returns the latest advisory there can be, which leaps across the globe in each of its 999 hours."""
    points = [Point(hour, rng.randint(-900, 900), rng.randint(-1800, 1800), random_winds()) for hour in range(1000)]
    return Advisory(999999, 999, datetime(9998, 12, 31, 23, tzinfo=timezone.utc), points)


def flickering_advisory():
    """Returns an advisory whose winds are only known for a minute in every two hours, so its stays are in doubt."""
    reaches = [{(knots, quarter): Reach(miles) for knots in KNOTS for quarter in QUARTERS} for miles in [999, None]]
    points = [Point(hour, 200, 1600, reaches[hour % 2]) for hour in range(1000)]
    return Advisory(1, 1, datetime(2027, 1, 4, tzinfo=timezone.utc), points)


def longest_storms():
    """Yields two storms of 999 advisories, which are a day apart in one and ten years apart in the other."""
    for storm, days in [(1, 1), (2, 3650)]:
        for number in range(1, 1000):
            issued = datetime(1, 1, 1, tzinfo=timezone.utc) + timedelta(days=days * number)
            points = [Point(hour, 200, wrapped(1500 + (24 * number + hour) % 400), random_winds()) for hour in [0, 24, 48]]
            yield Advisory(storm, number, issued, points)


class Archive:
    """An archive's file, and the warnings that every command has to give for it."""

    def __init__(self, file, advisories, warnings=""):
        self.file, self.advisories, self.warnings = file, advisories, warnings
        Path(file).write_bytes(encode(advisories))

    def run(self, command, *arguments):
        ran = subprocess.run([os.environ["PROGRAM"], command, self.file, *arguments], capture_output=True, text=True)
        due = (1 if self.warnings else 0, self.warnings)
        assert (ran.returncode, ran.stderr) == due, (command, self.file, ran.returncode, ran.stderr)
        return ran.stdout.splitlines()

    def timed_rows(self, command, *options):
        """Returns the cells of a command's rows for the towns, and the processor time that it took."""
        before = os.times().children_user
        lines = self.run(command, "towns.csv", *options)
        return [re.split("  +", line) for line in lines[1:]], os.times().children_user - before


def is_short_stay(row):
    """Says whether a row of `winds` is a stay of under 1440 minutes that ends before its forecast does."""
    if row[3] != "inside" or row[5].endswith("(forecast ends)"):
        return False
    return datetime.fromisoformat(row[5]) - datetime.fromisoformat(row[4]) < timedelta(minutes=1439)


def check(archive):
    file, advisories = archive.file, archive.advisories
    assert len(archive.run("decode")) == 1 + sum(len(each.points) for each in advisories)
    assert archive.run("compare")[0].startswith(f"The readers agree on every field of {len(advisories):,} ")

    # A town has an arrival in just those advisories that give it a spell.
    spells, spells_time = archive.timed_rows("winds")
    with_spell = {tuple(row[:3]) for row in spells}
    shifts, shifts_time = archive.timed_rows("shifts")
    with_arrival = {tuple(row[:3]) for row in shifts if row[4] != "none"}
    assert with_spell and with_spell == with_arrival

    # The longest --lasting only takes out short stays, and the arrivals go by the spells that are left.
    lasting, lasting_time = archive.timed_rows("winds", "--lasting", "1440")
    kept = set(map(tuple, lasting))
    assert lasting == [row for row in spells if tuple(row) in kept]
    assert all(is_short_stay(row) for row in spells if tuple(row) not in kept)
    late, late_time = archive.timed_rows("shifts", "--lasting", "1440")
    assert {tuple(row[:3]) for row in late if row[4] != "none"} == {row[:3] for row in kept}
    assert lasting_time < 2 * spells_time + 1 and late_time < 2 * shifts_time + 1, (file, lasting_time, late_time)

    # Every arrival that's still to come is verified, and the summary counts each row.
    verdicts, verify_time = archive.timed_rows("verify")
    predicted = [row[:3] + [row[4]] for row in shifts if row[4] not in ("none", "already inside")]
    assert [row[:3] + [row[5]] for row in verdicts if row[5] != "none"] == predicted
    totals, summary_time = archive.timed_rows("verify", "--summary")
    counted = Counter({row[0]: sum(map(int, [row[1], *row[3:]])) for row in totals})
    assert counted == Counter([row[1] for row in verdicts] + ["all towns"] * len(verdicts))
    assert max(verify_time, summary_time) < 3 * shifts_time + 1, (file, shifts_time, verify_time, summary_time)


towns = [f"T{at},{rng.uniform(0, 40):.2f},{wrapped(rng.randint(1100, 2100)) / 10}\n" for at in range(200)]
Path("towns.csv").write_text("name,latitude,longitude\n" + "".join(towns))
check(Archive("season.txt", list(busy_season())))
check(Archive("longest.txt", [longest_advisory()], "cyclone: storm 999999 advisories 001 to 998: missing\n"))
check(Archive("storms.txt", list(longest_storms())))

# No calm minute ends the search from any of these stays, and none of them is a brush.
flickering = Archive("flickering.txt", [flickering_advisory()])
plain, plain_time = flickering.timed_rows("shifts")
late, late_time = flickering.timed_rows("shifts", "--lasting", "1440")
assert late == plain and late_time < 2 * plain_time + 1, (plain_time, late_time)
