#!/usr/bin/env python3
"""Reads the circles and the shading back from charts of random timetables, and compares them with
a slow model. The model has no clock that goes round: its trains run in the seconds either side of
zero, which the program sees as either side of midnight."""
import os
import random
import subprocess
from collections import namedtuple
from fractions import Fraction
from math import ceil
from xml.etree import ElementTree

SVG = "{http://www.w3.org/2000/svg}"
EDGE = 600  # The chart shows this many seconds each side of midnight, at a pixel for each.

Call = namedtuple("Call", "station arrives leaves")
Line = namedtuple("Line", "km passing headway clearance")


def random_line(rng):
    km = sorted(rng.sample(range(100), rng.randint(2, 5)))
    return Line(km, [rng.choice([0, 0, 1, 2]) for _ in km], rng.randint(1, 8), rng.randint(1, 8))


def random_train(rng, line):
    first, last = rng.sample(range(len(line.km)), 2)
    step = 1 if first < last else -1
    calls, time = [], rng.randint(-80, 40)
    for station in range(first, last + step, step):
        leaves = time + rng.choice([0, 0, rng.randint(1, 25)])
        calls.append(Call(station, time, leaves))
        time = leaves + rng.randint(1, 30)
    return calls


def timetable_text(line, trains, extra):
    def clock(time):
        time %= 86400
        return f"{time // 3600}:{time // 60 % 60:02}:{time % 60:02}"

    rows = [f"headway {line.headway}s", f"clearance {line.clearance}s"]
    rows += [f"station {km} S{at} passing {line.passing[at]}" for at, km in enumerate(line.km)]
    for at, train in enumerate(trains + [extra]):
        rows.append(f"train {at}" if at < len(trains) else "extra X")
        rows += [f"{clock(call.arrives)} {clock(call.leaves)} S{call.station}" for call in train]
    return "\n".join(rows)


def same_way(train, others):
    def is_down(calls):
        return calls[0].station < calls[1].station

    return [other for other in others if other is not train and is_down(other) == is_down(train)]


def between_stations(line, train, other):
    """Yields the time and km of each thing that `train` does wrong by following `other`."""
    for start, end in zip(train, train[1:]):
        for other_start, other_end in zip(other, other[1:]):
            if start.station != other_start.station:
                continue
            before, after = start.leaves - other_start.leaves, end.arrives - other_end.arrives
            if 0 <= before < line.headway:
                yield start.leaves, line.km[start.station]
            if 0 <= after < line.headway:
                yield end.arrives, line.km[end.station]
            if after < 0 < before:
                share = Fraction(before, before - after)
                length = line.km[end.station] - line.km[start.station]
                time = start.leaves + share * (end.arrives - start.leaves)
                yield ceil(time), line.km[start.station] + share * length


def is_full(line, others, station, time):
    present = [
        call
        for other in others
        for call in other
        if call.station == station and call.arrives <= time < call.leaves + line.clearance
    ]
    return len(present) >= 1 + line.passing[station]


def conflicts(line, trains):
    for train in trains:
        others = same_way(train, trains)
        for other in others:
            yield from between_stations(line, train, other)
        for call in train:
            if is_full(line, others, call.station, call.arrives):
                yield call.arrives, line.km[call.station]


def fits(line, trains, extra, departure):
    delay = departure - extra[0].leaves
    moved = [Call(call.station, call.arrives + delay, call.leaves + delay) for call in extra]
    others = same_way(moved, trains)
    return not any(
        any(between_stations(line, moved, other)) or any(between_stations(line, other, moved))
        for other in others
    ) and not any(
        is_full(line, others, call.station, time)
        for call in moved
        for time in range(call.arrives, call.leaves + line.clearance)
    )


def read_chart(line, svg):
    """Returns the times and km of the circles, and the departures that are shaded."""
    page = ElementTree.fromstring(svg)
    midnight = page.find(f".//{SVG}line[@class='midnight']")
    x_zero, top, bottom = (float(midnight.get(name)) for name in ("x1", "y1", "y2"))

    def time_at(x):
        return round(float(x) - x_zero)

    def km_at(y):
        return line.km[0] + (float(y) - top) / (bottom - top) * (line.km[-1] - line.km[0])

    circles = [
        (time_at(circle.get("cx")), km_at(circle.get("cy")))
        for circle in page.findall(f"{SVG}g[@id='conflicts']//{SVG}circle")
    ]
    shaded = set()
    for bar in page.findall(f".//{SVG}rect[@class='departures']"):
        first = time_at(bar.get("x"))
        last = first + round(float(bar.get("width")))
        shaded.update(range(max(first, -EDGE), min(last, EDGE) + 1))
    return circles, shaded


def unmatched(spots, others):
    return [
        (time, km)
        for time, km in spots
        if not any(time == other_time and abs(km - other_km) < 0.01 for other_time, other_km in others)
    ]


def main():
    rng = random.Random(1)
    command = [os.environ["PROGRAM"], "chart", "-", "--from", "23:50", "--to", "00:10", "--scale", "60"]
    for _ in range(200):
        line = random_line(rng)
        trains = [random_train(rng, line) for _ in range(rng.randint(0, 10))]
        extra = random_train(rng, line)
        text = timetable_text(line, trains, extra)
        svg = subprocess.run(command, input=text, text=True, capture_output=True, check=True).stdout
        circles, shaded = read_chart(line, svg)

        expected = list(conflicts(line, trains))
        assert not unmatched(expected, circles), f"not circled: {unmatched(expected, circles)}\n{text}"
        assert not unmatched(circles, expected), f"no conflict: {unmatched(circles, expected)}\n{text}"
        fitting = {time for time in range(-EDGE, EDGE + 1) if fits(line, trains, extra, time)}
        assert shaded == fitting, f"wrongly shaded or not: {sorted(shaded ^ fitting)}\n{text}"


main()
