#!/usr/bin/env python3
"""Puts random timetables with a `wait` through the same checks as read_back.py. It also compares what
`check` says of the waits, and what `path` prints, with the slow model in railway.py."""
import random
import sys

sys.dont_write_bytecode = True

from helpers.chart_checks import check_report_and_charts
from helpers.picture import seconds_in
from helpers.railway import DAY, clock, length_text, on_each_day
from helpers.report_checks import check_printed, read_report
from helpers.timetables import WithWaits
from helpers.trials import check_often_seen, seen, shown_on_failure

CASES = [
    "a band that parts",
    "a run with two waits",
    "a window with waits across midnight",
    "a least wait before the window's end",
]


def check_least_waits(timetable, report, windows):
    tried = timetable.departures_to_try(windows)
    for row, (first, last) in zip(report.splitlines()[::-1], windows[::-1]):
        _, _, least = row.partition("  least wait ")
        said = {seconds_in(least.split()[-1])} if least else set()
        times = sorted(t for time in tried | said for t in on_each_day(time, first, last))
        assert {timetable.has_to_wait(time) for time in times} == {bool(least)}, f"the kind of {row}"
        if least:
            best = min(times, key=timetable.wait_from)
            assert least == f"{length_text(timetable.wait_from(best))} at {clock(best)}", row
            seen["a least wait before the window's end"] += best < last
            seen["a window with waits across midnight"] += last >= DAY


def check_sentence(timetable, report, windows):
    wanted = timetable.extra[0].leaves % DAY
    first = timetable.first_fit(wanted, windows)
    if first is None:
        assert report.endswith("at any time of day.\n")
        return
    moved = f"doesn't fit at {clock(wanted)}, and next " if first != wanted else ""
    wait = timetable.wait_from(first)
    waiting = f", waiting {length_text(wait)}" if wait else ""
    assert f". It {moved}fits at {clock(first)}{waiting}.\n" in report, "the sentence"


def check_path(timetable, wanted, windows, conflicts):
    result = timetable.run("path", "--at", clock(wanted))
    first = timetable.first_fit(wanted, windows)
    if first is None:
        assert result.returncode == 1 and result.stderr and not result.stdout
        return
    check_printed(timetable, result, timetable.run_from(first), conflicts)


def check(rng, timetable):
    if not check_report_and_charts(rng, timetable):
        return False
    report = timetable.run("check").stdout
    conflicts, windows = read_report(report)
    check_least_waits(timetable, report, windows)
    check_sentence(timetable, report, windows)
    for wanted in [timetable.extra[0].leaves] + [first for first, _ in windows]:
        check_path(timetable, wanted, windows, conflicts)
    return True


def main():
    rng = random.Random(1)
    for count, unit, is_at_midnight in [(60, 1, True), (4, 60, False), (10, 1200, False)]:
        while count > 0:
            timetable = WithWaits(rng, 0 if is_at_midnight else rng.randrange(DAY), unit)
            with shown_on_failure(timetable.text()):
                count -= check(rng, timetable)
    check_often_seen(CASES)


if __name__ == "__main__":
    main()
