"""Encodes and decodes the cyclone advisories that FORMAT.md describes.

This is the older reader. It stands alone, and needs only Python's standard library.
"""

import re
from collections import Counter, deque
from dataclasses import dataclass
from datetime import datetime, timezone

KNOTS = (34, 50, 64)
QUARTERS = ("NE", "SE", "SW", "NW")

# The first two digits of each wind group, by its knots and quarter.
_PREFIXES = {
    (knots, quarter): f"{knots // 10}{digit}"
    for knots in KNOTS
    for digit, quarter in enumerate(QUARTERS, 1)
}
_WINDS = {prefix: wind for wind, prefix in _PREFIXES.items()}

# The signs of the latitude and the longitude in each part of the globe.
_SIGNS = {"1": (1, 1), "3": (-1, 1), "5": (-1, -1), "7": (1, -1)}
_GLOBE_PARTS = {signs: digit for digit, signs in _SIGNS.items()}


@dataclass(frozen=True)
class Reach:
    miles: int | None  # None is unknown, and 0 is calm.
    is_restored: bool = False  # Its group was omitted.


@dataclass
class Point:
    hour: int
    latitude: int  # Tenths of a degree north.
    longitude: int  # Tenths of a degree east.
    winds: dict[tuple[int, str], Reach]  # By knots and quarter, as in (34, "NE").


@dataclass
class Advisory:
    storm: int
    number: int
    issued: datetime
    points: list[Point]


@dataclass
class Rejection(Exception):
    line: int
    problem: str


def encode(advisories):
    """Returns an archive's bytes, omitting each wind group that a reader can restore.

    Raises ValueError if the code can't hold the advisories.
    """
    advisories = list(advisories)
    try:
        lines = _encode_lines(advisories)
    except (KeyError, OverflowError, TypeError) as error:
        raise ValueError(f"a field is missing, out of range or of the wrong type: {error!r}") from error

    archive = "".join(line + "\n" for line in lines).encode()
    written, rejections = decode(archive)
    if rejections:
        raise ValueError(f"{rejections[0].problem}: {_lines(archive.decode())[rejections[0].line - 1]}")

    contents = {(each.storm, each.number): _contents(each) for each in written}
    for advisory in advisories:
        if contents.get((advisory.storm, advisory.number)) != _contents(advisory):
            raise ValueError(f"storm {advisory.storm!r} advisory {advisory.number!r} would read back differently")
    return archive


def _contents(advisory):
    """Returns what an advisory forecasts, without which of its groups were omitted."""
    return advisory.issued.astimezone(timezone.utc), [
        (point.hour, point.latitude, point.longitude, {wind: reach.miles for wind, reach in point.winds.items()})
        for point in advisory.points
    ]


def _encode_lines(advisories):
    starts = {(each.storm, each.number): each.points[0] for each in advisories if each.points}
    lines = []
    for advisory in advisories:
        lines.append(f"CYCLONE {advisory.storm:06} {advisory.number:03} {_encode_time(advisory.issued)}")
        before = starts.get((advisory.storm, advisory.number - 1))
        for point in advisory.points:
            lines.append(_encode_point(point, before))
            before = point
        lines[-1] += " ="
    return lines


def _encode_time(issued):
    utc = issued.astimezone(timezone.utc)
    if issued.tzinfo is None or utc.minute or utc.second or utc.microsecond:
        raise ValueError(f"{issued} isn't a whole hour of UTC")
    return f"{utc.year:04}{utc:%m%d%H}"


def _encode_point(point, before):
    part = _GLOBE_PARTS[-1 if point.latitude < 0 else 1, -1 if point.longitude < 0 else 1]
    groups = [f"90{point.hour:03}", f"1{part}{abs(point.latitude):03}", f"2{abs(point.longitude):04}"]
    for wind, prefix in _PREFIXES.items():
        miles = point.winds[wind].miles
        if before is None or before.winds[wind].miles != miles:
            groups.append(prefix + ("///" if miles is None else f"{miles:03}"))
    return " ".join(groups)


def decode(archive):
    """Returns the advisories in an archive's bytes by storm and number, and its rejections by line."""
    readable, rejections = [], []
    for message, next_group in _messages(archive):
        try:
            readable.append((message[0][0], _read_advisory(message, next_group)))
        except Rejection as rejection:
            rejections.append(rejection)

    copies = Counter((advisory.storm, advisory.number) for _, advisory in readable)
    kept = {}
    for line, advisory in readable:
        if copies[advisory.storm, advisory.number] == 1:
            kept[advisory.storm, advisory.number] = advisory
        else:
            rejections.append(Rejection(line, "repeated_advisory"))

    for storm, number in sorted(kept):
        _restore(kept[storm, number], kept.get((storm, number - 1)))
    return [kept[key] for key in sorted(kept)], sorted(rejections, key=lambda each: each.line)


def _lines(text):
    """Splits at each line feed, with any carriage returns just before it, and at every other carriage return."""
    return [line for piece in text.split("\n") for line in piece.rstrip("\r").split("\r")]


def _messages(archive):
    """Yields each advisory, or run of stray text, as a list of (line number, group), and the group after it."""
    text = archive.removeprefix(b"\xef\xbb\xbf").decode("latin-1")
    message = []
    for number, line in enumerate(_lines(text), 1):
        for group in re.findall(r"=|[^= \t]+", line):
            if message and (group == "CYCLONE" or message[-1][1] == "="):
                yield message, group
                message = []
            message.append((number, group))
    if message:
        yield message, ""


class _Groups:
    """The groups of a message that are still to be read."""

    def __init__(self, message):
        self.rest = deque(message)
        self.line = message[0][0]

    def peek(self):
        return self.rest[0][1]

    def take(self, pattern, problem):
        self.line, group = self.rest.popleft()
        match = re.fullmatch(pattern, group, re.ASCII)
        self.check(match, problem)
        return match

    def check(self, condition, problem):
        if not condition:
            raise Rejection(self.line, problem)


def _read_advisory(message, next_group):
    groups = _Groups(message)
    groups.take("CYCLONE", "no_start")
    groups.check(message[-1][1] == "=", "no_end")
    storm = int(groups.take(r"\d{6}", "bad_storm")[0])
    number = int(groups.take(r"(?!000)\d{3}", "bad_number")[0])
    time = groups.take(r"(?!9999)(\d{4})(\d\d)(\d\d)([01]\d|2[0-3])", "bad_time")
    try:
        issued = datetime(*map(int, time.groups()), tzinfo=timezone.utc)
    except ValueError:
        raise Rejection(groups.line, "bad_time") from None

    points = [_read_point(groups, None)]
    while groups.peek() != "=":
        points.append(_read_point(groups, points[-1].hour))
    if re.fullmatch(r"(?!90000)[0-9/]{4,5}", next_group):
        raise Rejection(message[-1][0], "early_end")
    return Advisory(storm, number, issued, points)


def _read_point(groups, last_hour):
    hour = int(groups.take(r"90(\d{3})", "bad_hour")[1])
    groups.check(hour == 0 if last_hour is None else hour > last_hour, "hour_out_of_order")
    part, latitude = groups.take(r"1([1357])([0-8]\d\d|900)", "bad_latitude").groups()
    longitude = int(groups.take(r"2(\d{4})", "bad_longitude")[1])
    groups.check(longitude <= 1800, "bad_longitude")

    winds = {}
    while not groups.peek().startswith(("9", "=")):
        prefix, miles = groups.take(r"([356][1-4])(\d{3}|///)", "bad_wind").groups()
        groups.check(_WINDS[prefix] not in winds, "repeated_wind")
        winds[_WINDS[prefix]] = Reach(None if miles == "///" else int(miles))

    north, east = _SIGNS[part]
    return Point(hour, north * int(latitude), east * longitude, winds)


def _restore(advisory, previous):
    before = previous.points[0] if previous else None
    for point in advisory.points:
        for wind in _PREFIXES:
            if wind not in point.winds:
                point.winds[wind] = Reach(before.winds[wind].miles if before else None, is_restored=True)
        before = point
