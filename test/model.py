#!/usr/bin/env python3
"""Reads back the reports and the charts of random timetables, in random views, and compares them
with the slow model in railway.py."""
import random
import re
import sys
from collections import Counter
from functools import lru_cache
from math import atan2, degrees, hypot

sys.dont_write_bytecode = True

import legibility
from helpers import program, railway
from helpers.picture import ROUNDING, Picture, seconds_in
from helpers.railway import DAY, Call, Line, clock
from helpers.svg import NO_TRACK, OVERTAKE, TOO_CLOSE
from helpers.trials import shown_on_failure

EDGE = 600  # Every departure is tried for this many seconds each side of a timetable's centre.

WORDINGS = ["leaves", "arrives", "passes", "same second", "same track", "no passing", "no free"]

seen = Counter()  # The kinds of case that the random timetables have reached.


class Timetable:
    """Its trains are crowded round `centre`. Times are close to multiples of `unit`, so that ties
    and near misses are common. With the longest unit, a train may run for over a day."""

    allowance = 0

    def __init__(self, rng, centre, unit):
        self.rng, self.centre, self.unit = rng, centre, unit
        km = sorted(rng.sample(range(100), rng.randint(2, 5)))
        self.line = Line(
            [1000 * each + rng.choice([0, 0, 125, 500]) for each in km],
            [rng.choice([0, 0, 1, 2]) for _ in km],
            self.length(1, 8),
            self.length(1, 8),
        )
        self.written = [self.random_calls() for _ in range(rng.randint(1, 11))]
        *self.trains, self.extra = [railway.with_passing_times(self.line, w) for w in self.written]
        self.named = {f"T{at}": train for at, train in enumerate(self.trains)}

    @lru_cache(None)
    def run_from(self, time):
        if not 0 <= time < DAY:
            run = self.run_from(time % DAY)
            return run and railway.leaving_at(run, time)
        return railway.earliest_run(self.line, self.trains, self.extra, self.allowance, time)

    def fits(self, time):
        return self.run_from(time) is not None

    def wait_from(self, time):
        """Returns the total, or None if the departure doesn't fit."""
        run = self.run_from(time)
        return run and run[-1].arrives - railway.leaving_at(self.extra, time)[-1].arrives

    def has_to_wait(self, time):
        return self.wait_from(time) > 0 if self.fits(time) else None

    def first_fit(self, wanted, windows):
        fitting = filter(self.fits, self.departures_to_try(windows) | {wanted % DAY})
        return min(fitting, key=lambda time: (time - wanted) % DAY, default=None)

    def length(self, least, most):
        jitter = self.rng.choice([0, 0, -1, 1]) if self.unit > 1 else 0
        return self.rng.randint(least, most) * self.unit + jitter

    def random_calls(self):
        rng = self.rng
        first, last = rng.sample(range(len(self.line.metres)), 2)
        step = 1 if first < last else -1
        calls, time = [], self.centre + self.length(-80, 40)
        for station in range(first, last + step, step):
            if station in (first, last) or rng.random() < 0.6:
                leaves = time + rng.choice([0, 0, self.length(1, 25)])
                calls.append(Call(station, time, leaves))
                time = leaves + self.length(1, 30)
        return calls

    def is_too_fast(self):
        trains = self.trains + [self.extra]
        return any(start.leaves == end.arrives for t in trains for start, end in zip(t, t[1:]))

    def text(self):
        line = self.line
        rows = [f"headway {line.headway}s", f"clearance {line.clearance}s"]
        for at, metres in enumerate(line.metres):
            rows.append(f"station {metres / 1000} S{at} passing {line.passing[at]}")
        for at, calls in enumerate(self.written):
            rows.append(f"train T{at}" if at < len(self.trains) else "extra X")
            if at == len(self.trains) and self.allowance:
                rows.append(f"wait {self.allowance}s")
            for call in calls:
                times = [clock(time) for time in sorted({call.arrives, call.leaves})]
                rows.append(f"{' '.join(times)} S{call.station}")
        return "\n".join(rows)

    def run(self, command, *options):
        return program.run(self.text(), command, *options)

    def chart(self, view):
        options = program.view_options(*view) if view else []
        return Picture(program.chart(self.text(), *options), self.line, view)

    def departures_to_try(self, windows):
        """Returns times of day, which include those on both sides of each edge of these windows."""
        reach = EDGE if self.unit == 1 else DAY // 2
        times = list(range(self.centre - reach, self.centre + reach + 1, self.unit))
        times += [time for first, last in windows for time in (first - 1, first, last, last + 1)]
        return {time % DAY for time in times}


def on_each_day(time, first, last):
    return range(first + (time - first) % DAY, last + 1, DAY)


def read_report(report):
    """Returns the time, the location and the reasons of each conflict, and the windows."""
    marks, windows = [], []
    for row in report.splitlines()[2:]:
        cells = re.split(r" {2,}", row.strip())
        if len(cells) == 4:
            assert int(cells[0]) == len(marks) + 1, "the conflicts' numbers"
            marks.append((seconds_in(cells[1]), cells[2], [cells[3]]))
        elif cells[0].startswith("T"):
            marks[-1][2].append(cells[0])
        elif cells[0] == "at any time":
            windows.append((0, DAY - 1))
        elif row.startswith("  "):
            times = [seconds_in(time) for time in re.findall(r"[\d:]+", cells[0])]
            windows.append((times[0], times[0] + (times[-1] - times[0]) % DAY))
    return marks, windows


def metres_of(line, spot):
    return line.metres[spot.station] + spot.step * spot.metres_on


def location_of(line, spot):
    if spot.metres_on == 0:
        return f"S{spot.station}"
    return f"S{spot.station} to S{spot.station + spot.step}, km {metres_of(line, spot) / 1000:g}"


def colour_for(reasons):
    """Returns that of the most serious."""
    worst_first = [("overtakes", OVERTAKE), ("no free track", NO_TRACK), ("headway", TOO_CLOSE)]
    return next(colour for words, colour in worst_first if any(words in each for each in reasons))


def check_report(timetable):
    """Returns the spot and the reasons of each conflict, in the report's order, and the windows."""
    line = timetable.line
    expected = railway.conflicts(line, timetable.named)
    result = timetable.run("check")
    assert result.returncode == (1 if expected else 0), "the exit code"
    seen["a safe timetable"] += not expected

    listed, windows = read_report(result.stdout)
    marks = []
    for time, location, reasons in listed:
        spots = [
            spot
            for spot, truths in expected.items()
            if (spot.time, location_of(line, spot)) == (time, location)
            and truths.issuperset(reasons)
        ]
        assert spots and len(set(reasons)) == len(reasons), f"untrue or repeated: {reasons}"
        truths = expected.pop(spots[0])
        overtakes = {truth for truth in truths if "on the same track" in truth}
        assert overtakes.issubset(reasons), f"not all named: {overtakes}"
        if colour_for(truths) == OVERTAKE:
            assert colour_for(reasons) == OVERTAKE, f"no overtake: {reasons}"
        marks.append((spots[0], reasons))
        for words in WORDINGS:
            seen[words] += any(words in reason for reason in reasons)
    assert not expected, f"not listed: {expected}"

    for time in timetable.departures_to_try(windows):
        count = sum((time - first) % DAY <= last - first for first, last in windows)
        assert count == timetable.fits(time), f"the windows at {clock(time)}"
    for first, last in windows:
        kind = timetable.has_to_wait(first)
        assert last - first == DAY - 1 or timetable.has_to_wait(last + 1) != kind, "a window is split"
    return marks, windows


def check_circles(timetable, picture, marks):
    expected = [
        (number, time, spot, reasons)
        for number, (spot, reasons) in enumerate(marks, 1)
        for time in on_each_day(spot.time, picture.start, picture.end)
    ]
    circles = picture.circles()
    assert [circle[:2] for circle in circles] == [each[:2] for each in expected], "the circles"
    for (number, time, height, colour, tooltip), (_, _, spot, reasons) in zip(circles, expected):
        metres = metres_of(timetable.line, spot)
        assert abs(height - picture.y(metres)) < ROUNDING, f"circle {number}'s height"
        assert colour == colour_for(reasons), f"circle {number}'s colour"
        location = location_of(timetable.line, spot)
        assert tooltip == f"{number}. {clock(time)}, {location}: {'; '.join(reasons)}", tooltip
    legibility.check_circles(picture.page)


def corners_of(run):
    return [(time, call.station) for call in run for time in sorted({call.arrives, call.leaves})]


def check_strip(timetable, corners):
    """Returns its first and last departure."""
    origin = timetable.extra[0]
    first, last = (corner[0] + origin.leaves - origin.arrives for corner in (corners[0], corners[-1]))
    early, late = timetable.run_from(first), timetable.run_from(last)
    assert corners == corners_of(early) + corners_of(late)[::-1], f"the band from {clock(first)}"
    for other in railway.runs_near(timetable.line, early + late, timetable.trains):
        leaving = {call.station: call.leaves for call in other[:-1]}
        for left, right in zip(early[:-1], late):
            if left.station in leaving:
                assert not left.leaves <= leaving[left.station] <= right.leaves, "a train is shaded"

    # Every second between its edges is on some departure's run.
    if last - first <= EDGE and timetable.has_to_wait(first):
        runs = [timetable.run_from(time) for time in range(first, last + 1)]
        for calls in zip(*runs):
            taken = sorted({call.leaves for call in calls})
            assert taken == list(range(calls[0].leaves, calls[-1].leaves + 1)), "too much is shaded"
    return first, last


def check_shading(timetable, picture):
    extra, bars = timetable.extra, picture.bars()
    for (first, last), (strips, bar_height) in zip(bars, picture.bands()):
        spans = [check_strip(timetable, corners) for _, corners in strips]
        assert [start for start, _ in spans] + [last + 1] == [first] + [end + 1 for _, end in spans]
        kind = "window waiting" if timetable.has_to_wait(first) else "window"
        assert {name for name, _ in strips} == {kind}, f"the colour of the band from {clock(first)}"
        assert abs(bar_height - picture.station_heights[extra[0].station]) < ROUNDING, "its bar"
        seen["a band"] += 1
        if timetable.allowance:
            seen["a band that parts"] += len(strips) > 1
        else:
            assert len(strips) == 1, "a band is split"

    # A departure has a band if any of its run is on the plot.
    earliest = picture.start - (extra[-1].leaves - extra[0].leaves)
    latest = picture.end + (extra[0].leaves - extra[0].arrives)
    for time in timetable.departures_to_try(bars):
        for departure in on_each_day(time, earliest - (timetable.wait_from(time) or 0), latest):
            is_shaded = any(first <= departure <= last for first, last in bars)
            assert is_shaded == timetable.fits(time), f"the shading at {clock(time)}"


def lines_for(number, train, picture):
    runs = railway.runs_during(train, picture.start, picture.end)
    return [(number, corners_of(run)) for run in runs]


def check_trains(timetable, picture):
    expected = [
        line for name, train in timetable.named.items() for line in lines_for(name, train, picture)
    ]
    assert picture.lines("trains") == sorted(expected), "the trains' lines"


def check_extra(timetable, picture, windows):
    wanted = timetable.extra[0].leaves
    first = timetable.first_fit(wanted, windows)
    expected = []
    if first is not None:
        expected = lines_for("X", timetable.run_from(first), picture)
    assert picture.lines("extra") == expected, "the extra's line"
    seen["an extra that never fits"] += first is None
    seen["an extra that's moved"] += first not in (None, wanted % DAY)
    seen["an extra that fits as it is"] += first == wanted % DAY


def lies_along(picture, corners, x, y, angle):
    points = [(picture.x(time), picture.station_heights[station]) for time, station in corners]
    for (left, start), (right, end) in zip(points, points[1:]):
        across, down = right - left, end - start
        distance = abs((x - left) * down - (y - start) * across) / hypot(across, down)
        is_turned = abs(angle - degrees(atan2(down, across))) < 0.1
        if left - ROUNDING < x < right + ROUNDING and distance < 2 * ROUNDING and is_turned:
            return True
    return False


def check_numbers(picture):
    labels = picture.train_numbers()
    shown = [
        (number, corners)
        for number, corners in picture.lines("trains") + picture.lines("extra")
        if corners[0][0] < picture.end and corners[-1][0] > picture.start
    ]
    assert len(labels) == len(shown), "how many trains are numbered"
    for number, corners in shown:
        assert any(
            text == number
            and picture.left <= x <= picture.x(picture.end) + ROUNDING
            and lies_along(picture, corners, x, y, angle)
            for text, x, y, angle in labels
        ), f"the number of {number}"


def check_default_view(timetable, picture):
    if picture.end - picture.start == DAY:
        return
    for number, corners in picture.lines("trains") + picture.lines("extra"):
        assert picture.start <= corners[0][0] < corners[-1][0] <= picture.end, f"{number} is cut off"
    assert len(picture.lines("trains")) == len(timetable.trains), "a train is out of view"


def random_view(rng, timetable):
    start = timetable.centre + timetable.length(-120, 120)
    length = rng.choice([DAY, rng.randint(1, DAY), min(timetable.length(1, 100), DAY)])
    return start, length, rng.choice([2, 7, 120])


def check(rng, timetable):
    """Returns False if the timetable is rightly refused."""
    if timetable.is_too_fast():
        result = timetable.run("chart")
        assert result.returncode == 2 and "in no time at all" in result.stderr and not result.stdout
        seen["a train that's too fast"] += 1
        return False

    for written, train in zip(timetable.written, timetable.trains):
        seen["a passing time"] += len(written) < len(train)
        seen["a run of over a day"] += train[-1].leaves - train[0].arrives > DAY
    marks, windows = check_report(timetable)
    close_up = (timetable.centre - EDGE, 2 * EDGE, 60)
    for view in [close_up, None, (0, DAY, 2), random_view(rng, timetable)]:
        picture = timetable.chart(view)
        check_circles(timetable, picture, marks)
        check_shading(timetable, picture)
        check_trains(timetable, picture)
        check_extra(timetable, picture, windows)
        check_numbers(picture)
        if view is None:
            check_default_view(timetable, picture)
    return True


def main():
    rng = random.Random(1)
    batches = [(200, 1, True), (30, 1, False), (30, 60, False), (40, 1200, False)]
    for count, unit, is_at_midnight in batches:
        while count > 0:
            timetable = Timetable(rng, 0 if is_at_midnight else rng.randrange(DAY), unit)
            with shown_on_failure(timetable.text()):
                count -= check(rng, timetable)
    assert min(seen.values()) >= 5, f"some cases are seldom tried: {seen}"


if __name__ == "__main__":
    main()
