"""Keeps track of a script's random trials."""
from collections import Counter
from contextlib import contextmanager

seen = Counter()  # The kinds of case that the random timetables have reached.


def check_often_seen(cases):
    seldom = {case: seen[case] for case in cases if seen[case] < 5}
    assert not seldom, f"some cases are seldom tried: {seldom}"


@contextmanager
def shown_on_failure(timetable, *options):
    """Prints what the program was given if a check fails, so that it can be tried by hand."""
    try:
        yield
    except AssertionError:
        print(timetable, *options, sep="\n")
        raise
