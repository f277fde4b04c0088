#!/usr/bin/env python3
"""Reads back the charts of random timetables, in random views, and compares them with the slow model
in railway.py."""
import os
import random
import subprocess
import sys
from collections import Counter
from functools import lru_cache

sys.dont_write_bytecode = True

import railway
from picture import ROUNDING, Picture
from railway import DAY, Call, Line

EDGE = 600  # Every departure is tried for this many seconds each side of a timetable's centre.

seen = Counter()  # The kinds of case that the random timetables have reached.


def clock(time):
    time %= DAY
    return f"{time // 3600:02}:{time // 60 % 60:02}:{time % 60:02}"


class Timetable:
    """Its trains are crowded round `centre`. Times are close to multiples of `unit`, so that ties and
    near misses are common. With the longest unit, a train may run for over a day."""

    def __init__(self, rng, centre, unit):
        self.rng, self.centre, self.unit = rng, centre, unit
        km = sorted(rng.sample(range(100), rng.randint(2, 5)))
        self.line = Line(
            [1000 * each + rng.choice([0, 0, 125, 500]) for each in km],
            [rng.choice([0, 0, 1, 2]) for _ in km],
            self.length(1, 8),
            self.length(1, 8),
        )
        self.written = [self.random_calls() for _ in range(rng.randint(1, 11))]
        *self.trains, self.extra = [railway.with_passing_times(self.line, w) for w in self.written]
        self.fits = lru_cache(None)(lambda time: railway.fits(self.line, self.trains, self.extra, time))

    def length(self, least, most):
        jitter = self.rng.choice([0, 0, -1, 1]) if self.unit > 1 else 0
        return self.rng.randint(least, most) * self.unit + jitter

    def random_calls(self):
        rng = self.rng
        first, last = rng.sample(range(len(self.line.metres)), 2)
        step = 1 if first < last else -1
        calls, time = [], self.centre + self.length(-80, 40)
        for station in range(first, last + step, step):
            if station in (first, last) or rng.random() < 0.6:
                leaves = time + rng.choice([0, 0, self.length(1, 25)])
                calls.append(Call(station, time, leaves))
                time = leaves + self.length(1, 30)
        return calls

    def is_too_fast(self):
        trains = self.trains + [self.extra]
        return any(start.leaves == end.arrives for t in trains for start, end in zip(t, t[1:]))

    def text(self):
        line = self.line
        rows = [f"headway {line.headway}s", f"clearance {line.clearance}s"]
        for at, metres in enumerate(line.metres):
            rows.append(f"station {metres / 1000} S{at} passing {line.passing[at]}")
        for at, calls in enumerate(self.written):
            rows.append(f"train T{at}" if at < len(self.trains) else "extra X")
            for call in calls:
                times = [clock(time) for time in sorted({call.arrives, call.leaves})]
                rows.append(f"{' '.join(times)} S{call.station}")
        return "\n".join(rows)

    def run(self, command, *options):
        arguments = [os.environ["PROGRAM"], command, "-", *options]
        return subprocess.run(arguments, input=self.text(), text=True, capture_output=True)

    def chart(self, view):
        options = []
        if view:
            start, length, scale = view
            options = ["--from", clock(start), "--to", clock(start + length), "--scale", str(scale)]
        result = self.run("chart", *options)
        assert result.returncode == 0, result.stderr
        return Picture(result.stdout, self.line, view)

    def departures_to_try(self, windows):
        """Returns times of day, which include those on both sides of each edge of these windows."""
        reach = EDGE if self.unit == 1 else DAY // 2
        times = list(range(self.centre - reach, self.centre + reach + 1, self.unit))
        times += [time for first, last in windows for time in (first - 1, first, last, last + 1)]
        return {time % DAY for time in times}


def on_each_day(time, first, last):
    return range(first + (time - first) % DAY, last + 1, DAY)


def unmatched(spots, others):
    return [
        spot
        for spot in spots
        if not any(spot[0] == other[0] and abs(spot[1] - other[1]) < ROUNDING for other in others)
    ]


def check_circles(timetable, picture):
    expected = [
        (shown, picture.y(metres))
        for time, metres in railway.conflicts(timetable.line, timetable.trains)
        for shown in on_each_day(time, picture.start, picture.end)
    ]
    circles = picture.circles()
    assert not unmatched(expected, circles), f"not circled: {unmatched(expected, circles)}"
    assert not unmatched(circles, expected), f"no conflict: {unmatched(circles, expected)}"


def check_shading(timetable, picture):
    bars = picture.bars()
    for time in timetable.departures_to_try(bars):
        for departure in on_each_day(time, picture.start, picture.end):
            is_shaded = any(first <= departure <= last for first, last in bars)
            assert is_shaded == timetable.fits(time), f"the shading at {clock(time)}"


def random_view(rng, timetable):
    start = timetable.centre + timetable.length(-120, 120)
    length = rng.choice([DAY, rng.randint(1, DAY), min(timetable.length(1, 100), DAY)])
    return start, length, rng.choice([2, 7, 120])


def check(rng, timetable):
    """Returns False if the timetable is rightly refused."""
    if timetable.is_too_fast():
        result = timetable.run("chart")
        assert result.returncode == 2 and "in no time at all" in result.stderr and not result.stdout
        seen["a train that's too fast"] += 1
        return False

    for written, train in zip(timetable.written, timetable.trains):
        seen["a passing time"] += len(written) < len(train)
        seen["a run of over a day"] += train[-1].leaves - train[0].arrives > DAY
    for view in [(timetable.centre - EDGE, 2 * EDGE, 60), None, random_view(rng, timetable)]:
        picture = timetable.chart(view)
        check_circles(timetable, picture)
        check_shading(timetable, picture)
    return True


def main():
    rng = random.Random(1)
    for count, unit, is_at_midnight in [(200, 1, True), (30, 1, False), (30, 60, False), (40, 1200, False)]:
        while count > 0:
            timetable = Timetable(rng, 0 if is_at_midnight else rng.randrange(DAY), unit)
            try:
                count -= check(rng, timetable)
            except AssertionError:
                print(timetable.text())
                raise
    assert min(seen.values()) >= 5, f"some cases are seldom tried: {seen}"


main()
