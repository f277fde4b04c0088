"""Compares what `check` and `path` print with the slow model in railway.py."""
import re

from . import program, railway
from .picture import seconds_in
from .railway import DAY, clock, length_text
from .svg import NO_TRACK, OVERTAKE, TOO_CLOSE
from .trials import seen

WORDINGS = ["leaves", "arrives", "passes", "same second", "same track", "no passing", "no free"]


def read_report(report):
    """Returns the time, the location and the reasons of each conflict, and the windows."""
    marks, windows = [], []
    for row in report.splitlines()[2:]:
        cells = re.split(r" {2,}", row.strip())
        if len(cells) == 4:
            assert int(cells[0]) == len(marks) + 1, "the conflicts' numbers"
            marks.append((seconds_in(cells[1]), cells[2], [cells[3]]))
        elif cells[0].startswith("T"):
            marks[-1][2].append(cells[0])
        elif cells[0] == "at any time":
            windows.append((0, DAY - 1))
        elif row.startswith("  "):
            times = [seconds_in(time) for time in re.findall(r"[\d:]+", cells[0])]
            windows.append((times[0], times[0] + (times[-1] - times[0]) % DAY))
    return marks, windows


def metres_of(line, spot):
    return line.metres[spot.station] + spot.step * spot.metres_on


def location_of(line, spot):
    if spot.metres_on == 0:
        return f"S{spot.station}"
    return f"S{spot.station} to S{spot.station + spot.step}, km {metres_of(line, spot) / 1000:g}"


def colour_for(reasons):
    """Returns that of the most serious."""
    worst_first = [("overtakes", OVERTAKE), ("no free track", NO_TRACK), ("headway", TOO_CLOSE)]
    return next(colour for words, colour in worst_first if any(words in each for each in reasons))


def check_report(timetable):
    """Returns the spot and the reasons of each conflict, in the report's order, and the windows."""
    line = timetable.line
    expected = railway.conflicts(line, timetable.named)
    result = timetable.run("check")
    assert result.returncode == (1 if expected else 0), "the exit code"
    seen["a safe timetable"] += not expected

    listed, windows = read_report(result.stdout)
    marks = []
    for time, location, reasons in listed:
        spots = [
            spot
            for spot, truths in expected.items()
            if (spot.time, location_of(line, spot)) == (time, location)
            and truths.issuperset(reasons)
        ]
        assert spots and len(set(reasons)) == len(reasons), f"untrue or repeated: {reasons}"
        truths = expected.pop(spots[0])
        overtakes = {truth for truth in truths if "on the same track" in truth}
        assert overtakes.issubset(reasons), f"not all named: {overtakes}"
        if colour_for(truths) == OVERTAKE:
            assert colour_for(reasons) == OVERTAKE, f"no overtake: {reasons}"
        marks.append((spots[0], reasons))
        for words in WORDINGS:
            seen[words] += any(words in reason for reason in reasons)
    assert not expected, f"not listed: {expected}"

    for time in timetable.departures_to_try(windows):
        count = sum((time - first) % DAY <= last - first for first, last in windows)
        assert count == timetable.fits(time), f"the windows at {clock(time)}"
    for first, last in windows:
        kind = timetable.has_to_wait(first)
        assert last - first == DAY - 1 or timetable.has_to_wait(last + 1) != kind, "a window is split"
    return marks, windows


def check_printed(timetable, result, run, conflicts):
    rows = ["train X"]
    for call, written in zip(run, timetable.extra):
        times = " ".join(clock(time) for time in sorted({call.arrives, call.leaves}))
        wait = (call.leaves - call.arrives) - (written.leaves - written.arrives)
        rows.append(f"  {times} S{call.station}" + (f" # waits {length_text(wait)}" if wait else ""))
    assert (result.returncode, result.stdout.splitlines()) == (0, rows), f"{result.args} gave {result.stdout}"
    seen["a run with two waits"] += result.stdout.count("waits") > 1

    pasted = timetable.text().partition("extra X")[0] + result.stdout
    after = program.run(pasted, "check")
    assert after.returncode == (1 if conflicts else 0), after.stderr
    assert sorted(read_report(after.stdout)[0]) == sorted(conflicts), "a conflict is added"
