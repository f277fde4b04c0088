#!/usr/bin/env python3
"""Compares what `path --round` prints for random timetables with the slow model in railway.py,
which tries every second of every wait."""
import random
import sys

sys.dont_write_bytecode = True

from helpers import railway
from helpers.railway import DAY, Call, clock, length_text
from helpers.report_checks import check_printed, read_report
from helpers.timetables import WithWaits
from helpers.trials import check_often_seen, seen, shown_on_failure

CASES = [
    "a written time that isn't round",
    "an extra with no wait",
    "a passing time with odd seconds",
    "a run across midnight",
    "a run with two waits",
    "a departure that's more than rounded up",
    "a wait that gets shorter",
]


class InRoundTimes(WithWaits):
    """The other trains keep their odd seconds. Some of the stations that the extra passes are left
    out, and now and then one of its times is a second late."""

    def __init__(self, rng, unit, step):
        super().__init__(rng, 0, unit)
        self.step = step
        self.allowance *= rng.random() < 0.8
        timed = [self.extra[0], *railway.stops_of(self.extra), self.extra[-1]]
        calls, delay = [], 0
        for call in self.extra:
            arrives, leaves = call.arrives + delay, call.leaves + delay
            if call in timed:
                leaves += -arrives % step
                arrives += -arrives % step
                leaves += -leaves % step
            elif rng.random() < 0.5:
                continue
            calls.append(Call(call.station, arrives, leaves + (rng.random() < 0.03)))
            delay = leaves - call.leaves
        self.written[-1] = calls
        self.extra = railway.with_passing_times(self.line, calls)

    def first_run(self, wanted, step):
        runs = (
            railway.earliest_run(self.line, self.trains, self.extra, self.allowance, time, step)
            for time in range(wanted, wanted + DAY)
        )
        return next(run for run in runs if run)


def note_cases(timetable, run, exact):
    step = timetable.step
    seen["an extra with no wait"] += not timetable.allowance
    seen["a passing time with odd seconds"] += any(call.leaves % step for call in run)
    seen["a run across midnight"] += run[0].leaves < 0 < run[-1].arrives
    seen["a departure that's more than rounded up"] += run[0].leaves >= exact[0].leaves + step
    unrounded = timetable.run_from(run[0].leaves)
    seen["a wait that gets shorter"] += any(
        call.leaves - call.arrives < was.leaves - was.arrives for call, was in zip(run, unrounded)
    )


def check(rng, timetable):
    step = timetable.step
    if odd := railway.not_round(timetable.extra, step):
        result = timetable.run("path", "--round", length_text(step))
        assert (result.returncode, result.stdout) == (2, "")
        assert f" at S{odd[0].station} " in result.stderr, result.stderr
        seen["a written time that isn't round"] += 1
        return

    conflicts, _ = read_report(timetable.run("check").stdout)
    for wanted in [timetable.extra[0].leaves] + [timetable.length(-60, 30) for _ in range(3)]:
        at = [] if wanted == timetable.extra[0].leaves else ["--at", clock(wanted)]
        run, exact = timetable.first_run(wanted, step), timetable.first_run(wanted, 1)
        assert not railway.not_round(run, step)
        for option, expected in [(length_text(step), run), ("1s", exact)]:
            result = timetable.run("path", *at, "--round", option)
            check_printed(timetable, result, expected, conflicts)
        note_cases(timetable, run, exact)


def main():
    rng = random.Random(1)
    for count, unit, steps in [(200, 1, [2, 3, 4, 5, 6]), (50, 7, [10, 12, 15, 20, 30, 60])]:
        while count > 0:
            timetable = InRoundTimes(rng, unit, rng.choice(steps))
            if timetable.is_too_fast():
                continue
            with shown_on_failure(timetable.text()):
                check(rng, timetable)
            count -= 1
    check_often_seen(CASES)


if __name__ == "__main__":
    main()
