"""Compares a timetable's charts with the slow model in railway.py, and with its report."""
from math import atan2, degrees, hypot

from . import crowding, railway
from .picture import ROUNDING
from .railway import DAY, clock, on_each_day
from .report_checks import check_report, colour_for, location_of, metres_of
from .timetables import EDGE
from .trials import seen


def check_circles(timetable, picture, marks):
    expected = [
        (number, time, spot, reasons)
        for number, (spot, reasons) in enumerate(marks, 1)
        for time in on_each_day(spot.time, picture.start, picture.end)
    ]
    circles = picture.circles()
    assert [circle[:2] for circle in circles] == [each[:2] for each in expected], "the circles"
    for (number, time, height, colour, tooltip), (_, _, spot, reasons) in zip(circles, expected):
        metres = metres_of(timetable.line, spot)
        assert abs(height - picture.y(metres)) < ROUNDING, f"circle {number}'s height"
        assert colour == colour_for(reasons), f"circle {number}'s colour"
        location = location_of(timetable.line, spot)
        assert tooltip == f"{number}. {clock(time)}, {location}: {'; '.join(reasons)}", tooltip
    crowding.check_circles(picture.page)


def corners_of(run):
    return [(time, call.station) for call in run for time in sorted({call.arrives, call.leaves})]


def check_strip(timetable, corners):
    """Returns its first and last departure."""
    origin = timetable.extra[0]
    first, last = (corner[0] + origin.leaves - origin.arrives for corner in (corners[0], corners[-1]))
    early, late = timetable.run_from(first), timetable.run_from(last)
    assert corners == corners_of(early) + corners_of(late)[::-1], f"the band from {clock(first)}"
    for other in railway.runs_near(timetable.line, early + late, timetable.trains):
        leaving = {call.station: call.leaves for call in other[:-1]}
        for left, right in zip(early[:-1], late):
            if left.station in leaving:
                assert not left.leaves <= leaving[left.station] <= right.leaves, "a train is shaded"

    # Every second between its edges is on some departure's run.
    if last - first <= EDGE and timetable.has_to_wait(first):
        runs = [timetable.run_from(time) for time in range(first, last + 1)]
        for calls in zip(*runs):
            taken = sorted({call.leaves for call in calls})
            assert taken == list(range(calls[0].leaves, calls[-1].leaves + 1)), "too much is shaded"
    return first, last


def check_shading(timetable, picture):
    extra, bars = timetable.extra, picture.bars()
    for (first, last), (strips, bar_height) in zip(bars, picture.bands()):
        spans = [check_strip(timetable, corners) for _, corners in strips]
        assert [start for start, _ in spans] + [last + 1] == [first] + [end + 1 for _, end in spans]
        kind = "window waiting" if timetable.has_to_wait(first) else "window"
        assert {name for name, _ in strips} == {kind}, f"the colour of the band from {clock(first)}"
        assert abs(bar_height - picture.station_heights[extra[0].station]) < ROUNDING, "its bar"
        seen["a band"] += 1
        if timetable.allowance:
            seen["a band that parts"] += len(strips) > 1
        else:
            assert len(strips) == 1, "a band is split"

    # A departure has a band if any of its run is on the plot.
    earliest = picture.start - (extra[-1].leaves - extra[0].leaves)
    latest = picture.end + (extra[0].leaves - extra[0].arrives)
    for time in timetable.departures_to_try(bars):
        for departure in on_each_day(time, earliest - (timetable.wait_from(time) or 0), latest):
            is_shaded = any(first <= departure <= last for first, last in bars)
            assert is_shaded == timetable.fits(time), f"the shading at {clock(time)}"


def lines_for(number, train, picture):
    runs = railway.runs_during(train, picture.start, picture.end)
    return [(number, corners_of(run)) for run in runs]


def check_trains(timetable, picture):
    expected = [
        line for name, train in timetable.named.items() for line in lines_for(name, train, picture)
    ]
    assert picture.lines("trains") == sorted(expected), "the trains' lines"


def check_extra(timetable, picture, windows):
    wanted = timetable.extra[0].leaves
    first = timetable.first_fit(wanted, windows)
    expected = []
    if first is not None:
        expected = lines_for("X", timetable.run_from(first), picture)
    assert picture.lines("extra") == expected, "the extra's line"
    seen["an extra that never fits"] += first is None
    seen["an extra that's moved"] += first not in (None, wanted % DAY)
    seen["an extra that fits as it is"] += first == wanted % DAY


def lies_along(picture, corners, x, y, angle):
    points = [(picture.x(time), picture.station_heights[station]) for time, station in corners]
    for (left, start), (right, end) in zip(points, points[1:]):
        across, down = right - left, end - start
        distance = abs((x - left) * down - (y - start) * across) / hypot(across, down)
        is_turned = abs(angle - degrees(atan2(down, across))) < 0.1
        if left - ROUNDING < x < right + ROUNDING and distance < 2 * ROUNDING and is_turned:
            return True
    return False


def check_numbers(picture):
    labels = picture.train_numbers()
    shown = [
        (number, corners)
        for number, corners in picture.lines("trains") + picture.lines("extra")
        if corners[0][0] < picture.end and corners[-1][0] > picture.start
    ]
    assert len(labels) == len(shown), "how many trains are numbered"
    for number, corners in shown:
        assert any(
            text == number
            and picture.left <= x <= picture.x(picture.end) + ROUNDING
            and lies_along(picture, corners, x, y, angle)
            for text, x, y, angle in labels
        ), f"the number of {number}"


def check_default_view(timetable, picture):
    if picture.end - picture.start == DAY:
        return
    for number, corners in picture.lines("trains") + picture.lines("extra"):
        assert picture.start <= corners[0][0] < corners[-1][0] <= picture.end, f"{number} is cut off"
    assert len(picture.lines("trains")) == len(timetable.trains), "a train is out of view"


def random_view(rng, timetable):
    start = timetable.centre + timetable.length(-120, 120)
    length = rng.choice([DAY, rng.randint(1, DAY), min(timetable.length(1, 100), DAY)])
    return start, length, rng.choice([2, 7, 120])


def check_report_and_charts(rng, timetable):
    """Returns False if the timetable is rightly refused."""
    if timetable.is_too_fast():
        result = timetable.run("chart")
        assert result.returncode == 2 and "in no time at all" in result.stderr and not result.stdout
        seen["a train that's too fast"] += 1
        return False

    for written, train in zip(timetable.written, timetable.trains):
        seen["a passing time"] += len(written) < len(train)
        seen["a run of over a day"] += train[-1].leaves - train[0].arrives > DAY
    marks, windows = check_report(timetable)
    close_up = (timetable.centre - EDGE, 2 * EDGE, 60)
    for view in [close_up, None, (0, DAY, 2), random_view(rng, timetable)]:
        picture = timetable.chart(view)
        check_circles(timetable, picture, marks)
        check_shading(timetable, picture)
        check_trains(timetable, picture)
        check_extra(timetable, picture, windows)
        check_numbers(picture)
        if view is None:
            check_default_view(timetable, picture)
    return True
