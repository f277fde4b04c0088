#!/usr/bin/env python3
"""Puts random timetables with a `wait` through model.py's checks. It also compares what `check` says
of the waits, and what `path` prints, with the slow model in railway.py."""
import random
import sys

sys.dont_write_bytecode = True

import model
from helpers import program, railway
from model import Timetable, seen
from helpers.picture import seconds_in
from helpers.railway import DAY, Call, Line, clock, length_text
from helpers.trials import shown_on_failure

CASES = [
    "a band that parts",
    "a run with two waits",
    "a window with waits across midnight",
    "a least wait before the window's end",
]


class WithWaits(Timetable):
    """The extra stops at most stations, and the other trains run its way over any part of the line."""

    def __init__(self, rng, centre, unit):
        self.rng, self.centre, self.unit = rng, centre, unit
        passing = [rng.choice([0, 1, 1, 1, 2]) for _ in range(rng.randint(3, 6))]
        metres = [10_000 * at for at in range(len(passing))]
        self.line = Line(metres, passing, self.length(1, 4), self.length(1, 4))
        stations = range(len(passing))[:: rng.choice([1, -1])]
        self.written = []
        for _ in range(rng.randint(2, 8)):
            first, last = sorted(rng.sample(range(len(stations)), 2))
            self.written.append(self.calls_at(stations[first : last + 1], 0.2))
        while not (stops := railway.stops_of(extra := self.calls_at(stations, 0.8))):
            pass
        self.written.append(extra)
        *self.trains, self.extra = self.written
        self.named = {f"T{at}": train for at, train in enumerate(self.trains)}
        most = DAY // 2 - 1 - max(stop.leaves - stop.arrives for stop in stops)
        self.allowance = min(self.length(1, 60), most)

    def calls_at(self, stations, chance_to_stop):
        calls, time = [], self.centre + self.length(-30, 30)
        for station in stations:
            leaves = time + (self.length(1, 10) if self.rng.random() < chance_to_stop else 0)
            calls.append(Call(station, time, leaves))
            time = leaves + self.length(1, 15)
        return calls


def check_least_waits(timetable, report, windows):
    tried = timetable.departures_to_try(windows)
    for row, (first, last) in zip(report.splitlines()[::-1], windows[::-1]):
        _, _, least = row.partition("  least wait ")
        said = {seconds_in(least.split()[-1])} if least else set()
        times = sorted(t for time in tried | said for t in model.on_each_day(time, first, last))
        assert {timetable.has_to_wait(time) for time in times} == {bool(least)}, f"the kind of {row}"
        if least:
            best = min(times, key=timetable.wait_from)
            assert least == f"{length_text(timetable.wait_from(best))} at {clock(best)}", row
            seen["a least wait before the window's end"] += best < last
            seen["a window with waits across midnight"] += last >= DAY


def check_sentence(timetable, report, windows):
    wanted = timetable.extra[0].leaves % DAY
    first = timetable.first_fit(wanted, windows)
    if first is None:
        assert report.endswith("at any time of day.\n")
        return
    moved = f"doesn't fit at {clock(wanted)}, and next " if first != wanted else ""
    wait = timetable.wait_from(first)
    waiting = f", waiting {length_text(wait)}" if wait else ""
    assert f". It {moved}fits at {clock(first)}{waiting}.\n" in report, "the sentence"


def check_path(timetable, wanted, windows, conflicts):
    result = timetable.run("path", "--at", clock(wanted))
    first = timetable.first_fit(wanted, windows)
    if first is None:
        assert result.returncode == 1 and result.stderr and not result.stdout
        return
    check_printed(timetable, result, timetable.run_from(first), conflicts)


def check_printed(timetable, result, run, conflicts):
    rows = ["train X"]
    for call, written in zip(run, timetable.extra):
        times = " ".join(clock(time) for time in sorted({call.arrives, call.leaves}))
        wait = (call.leaves - call.arrives) - (written.leaves - written.arrives)
        rows.append(f"  {times} S{call.station}" + (f" # waits {length_text(wait)}" if wait else ""))
    assert (result.returncode, result.stdout.splitlines()) == (0, rows), f"{result.args} gave {result.stdout}"
    seen["a run with two waits"] += result.stdout.count("waits") > 1

    pasted = timetable.text().partition("extra X")[0] + result.stdout
    after = program.run(pasted, "check")
    assert after.returncode == (1 if conflicts else 0), after.stderr
    assert sorted(model.read_report(after.stdout)[0]) == sorted(conflicts), "a conflict is added"


def check(rng, timetable):
    if not model.check(rng, timetable):
        return False
    report = timetable.run("check").stdout
    conflicts, windows = model.read_report(report)
    check_least_waits(timetable, report, windows)
    check_sentence(timetable, report, windows)
    for wanted in [timetable.extra[0].leaves] + [first for first, _ in windows]:
        check_path(timetable, wanted, windows, conflicts)
    return True


def main():
    rng = random.Random(1)
    for count, unit, is_at_midnight in [(60, 1, True), (4, 60, False), (10, 1200, False)]:
        while count > 0:
            timetable = WithWaits(rng, 0 if is_at_midnight else rng.randrange(DAY), unit)
            with shown_on_failure(timetable.text()):
                count -= check(rng, timetable)
    assert all(seen[case] >= 5 for case in CASES), f"some cases are seldom tried: {seen}"


if __name__ == "__main__":
    main()
