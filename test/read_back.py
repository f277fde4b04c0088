#!/usr/bin/env python3
"""Reads back the reports and the charts of random timetables, in random views, and compares them
with the slow model in railway.py."""
import random
import sys

sys.dont_write_bytecode = True

from helpers.chart_checks import check_report_and_charts
from helpers.railway import DAY
from helpers.report_checks import WORDINGS
from helpers.timetables import Timetable
from helpers.trials import check_often_seen, shown_on_failure

CASES = [
    *WORDINGS,
    "a safe timetable",
    "a train that's too fast",
    "a passing time",
    "a run of over a day",
    "a band",
    "an extra that fits as it is",
    "an extra that's moved",
    "an extra that never fits",
]


def main():
    rng = random.Random(1)
    batches = [(200, 1, True), (30, 1, False), (30, 60, False), (40, 1200, False)]
    for count, unit, is_at_midnight in batches:
        while count > 0:
            timetable = Timetable(rng, 0 if is_at_midnight else rng.randrange(DAY), unit)
            with shown_on_failure(timetable.text()):
                count -= check_report_and_charts(rng, timetable)
    check_often_seen(CASES)


if __name__ == "__main__":
    main()
