#!/usr/bin/env python3
"""Tests the Python module by itself."""

import random
import sys
import unittest
from datetime import datetime, timedelta, timezone
from pathlib import Path

sys.dont_write_bytecode = True
sys.path.insert(0, str(Path(__file__).resolve().parent.parent / "python"))
from advisory_code import KNOTS, QUARTERS, Advisory, Point, Reach, Rejection, decode, encode

ISSUED = datetime(2027, 1, 4, 6, tzinfo=timezone.utc)


def point(hour, northeast, longitude=1792):
    """Returns a point that's calm, but for winds of 34 knots to the northeast."""
    winds = {(knots, quarter): Reach(0) for knots in KNOTS for quarter in QUARTERS}
    return Point(hour, -165, longitude, winds | {(34, "NE"): Reach(northeast)})


def northeast_reaches(archive):
    return [[each.winds[34, "NE"] for each in advisory.points] for advisory in decode(archive)[0]]


def meaning(advisory):
    """Returns all that an advisory says, without which of its groups were omitted."""
    return advisory.storm, advisory.number, advisory.issued, [
        (each.hour, each.latitude, each.longitude, {wind: reach.miles for wind, reach in each.winds.items()})
        for each in advisory.points
    ]


def random_season(rng):
    """Returns advisories in any order, which often follow one another and repeat a distance."""
    names = rng.sample([(storm, number) for storm in [7, 202607] for number in [1, 2, 3]], rng.randint(1, 6))
    return [
        Advisory(storm, number, ISSUED, [point(12 * at, rng.choice([0, 120, None])) for at in range(rng.randint(1, 3))])
        for storm, number in names
    ]


def spoil(rng, advisory):
    """Changes one part of an advisory, to what the code may be unable to hold."""
    value = rng.choice([-1, 2, 1000, 10**6, 12.0, 12.5, "12", "///", None])
    some_point = rng.choice(advisory.points)
    match rng.choice(["storm", "number", "issued", "hour", "latitude", "longitude", "miles", "extra", "missing"]):
        case "storm" | "number" as field:
            setattr(advisory, field, value)
        case "issued":
            zone = timezone(timedelta(minutes=rng.choice([-300, 0, 300, 330])))
            advisory.issued = rng.choice([datetime.min, ISSUED, datetime(9999, 12, 31, 23)]).replace(tzinfo=zone)
        case "miles":
            some_point.winds[34, "NE"] = Reach(value)
        case "extra":
            some_point.winds[48, "NE"] = Reach(80)
        case "missing":
            del some_point.winds[34, "NE"]
        case field:
            setattr(some_point, field, value)


class AdvisoryCode(unittest.TestCase):
    def test_unchanged_groups_are_omitted_and_restored(self):
        archive = encode([
            Advisory(202607, 1, ISSUED, [point(0, 120), point(12, None, -1789), point(24, None)]),
            Advisory(202607, 2, ISSUED, [point(0, 120)]),
        ])
        self.assertEqual(archive.decode().splitlines(), [
            "CYCLONE 202607 001 2027010406",
            "90000 13165 21792 31120 32000 33000 34000 51000 52000 53000 54000 61000 62000 63000 64000",
            "90012 15165 21789 31///",
            "90024 13165 21792 =",
            "CYCLONE 202607 002 2027010406",
            "90000 13165 21792 =",
        ])
        self.assertEqual(
            northeast_reaches(archive),
            [[Reach(120), Reach(None), Reach(None, True)], [Reach(120, True)]],
        )

    def test_nothing_is_carried_across_a_rejected_advisory(self):
        archive = b"""CYCLONE 202607 001 2027010400 90000 13165 21792 31000=
                      CYCLONE 202607 002 2027010406 90000 13165 21792
                      CYCLONE 202607 003 2027010412 90000 13165 21792="""
        self.assertEqual(northeast_reaches(archive), [[Reach(0)], [Reach(None, True)]])
        self.assertEqual(decode(archive)[1], [Rejection(2, "no_end")])

    def test_advisories_may_come_from_a_generator(self):
        season = [Advisory(202607, number, ISSUED, [point(0, 120)]) for number in [1, 2]]
        self.assertEqual(encode(each for each in season), encode(season))

    def test_a_wind_that_has_no_group_is_refused(self):
        start = point(0, 120)
        start.winds[48, "NE"] = Reach(80)
        with self.assertRaises(ValueError):
            encode([Advisory(202607, 1, ISSUED, [start])])

    def test_a_distance_given_as_text_is_refused(self):
        with self.assertRaises(ValueError):
            encode([Advisory(202607, 1, ISSUED, [point(0, "12")])])

    def test_an_archive_says_just_what_was_given_or_else_is_refused(self):
        for seed in range(2000):
            rng = random.Random(seed)
            season = random_season(rng)
            is_spoiled = rng.random() < 0.7
            if is_spoiled:
                spoil(rng, rng.choice(season))

            with self.subTest(seed=seed):
                try:
                    archive = encode(rng.choice([list, tuple, iter])(season))
                except ValueError:
                    self.assertTrue(is_spoiled)
                else:
                    advisories, rejections = decode(archive)
                    self.assertEqual(rejections, [])
                    self.assertCountEqual(map(meaning, advisories), map(meaning, season))

    def test_what_the_code_cannot_hold_is_refused(self):
        for issued, points in [
            (ISSUED, []),
            (ISSUED, [point(6, 10)]),
            (ISSUED, [point(0, 1000)]),
            (ISSUED, [point(0, -1)]),
            (ISSUED, [point(0, "120\rx")]),
            (ISSUED, [point(0, 10, 1801)]),
            (ISSUED.replace(minute=30), [point(0, 10)]),
            (ISSUED.replace(tzinfo=None), [point(0, 10)]),
        ]:
            with self.subTest(issued=issued, points=points), self.assertRaises(ValueError):
                encode([Advisory(202607, 1, issued, points)])


unittest.main()
