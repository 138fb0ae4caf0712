"""The Python side of old_reader.stet, which converts between advisory_code's types and Stet's."""

import advisory_code
from stet import Advisory, Answer, Distance, Point, Problem, Reach, Rejection

SLOTS = [(knots, quarter) for knots in advisory_code.KNOTS for quarter in advisory_code.QUARTERS]


def decode(text):
    advisories, rejections = advisory_code.decode(text)
    return Answer(
        [
            Advisory(each.storm, each.number, each.issued, [to_stet(point) for point in each.points])
            for each in advisories
        ],
        [Rejection(each.line, Problem(each.problem)) for each in rejections],
    )


def encode(advisories):
    return advisory_code.encode([
        advisory_code.Advisory(each.storm, each.number, each.issued, [from_stet(point) for point in each.points])
        for each in advisories
    ])


def to_stet(point):
    winds = []
    for slot in SLOTS:
        reach = point.winds[slot]
        distance = Distance.unknown if reach.miles is None else Distance.miles(reach.miles)
        winds.append(Reach(distance, is_given=not reach.is_restored))
    return Point(point.hour, point.latitude, point.longitude, winds)


def from_stet(point):
    winds = {}
    for slot, reach in zip(SLOTS, point.winds, strict=True):
        match reach.distance:
            case Distance.miles(miles):
                winds[slot] = advisory_code.Reach(miles)
            case _:
                winds[slot] = advisory_code.Reach(None)
    return advisory_code.Point(point.hour, point.latitude, point.longitude, winds)
