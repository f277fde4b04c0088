"""Keeps track of a script's random trials."""
from contextlib import contextmanager


@contextmanager
def shown_on_failure(timetable, *options):
    """Prints what the program was given if a check fails, so that it can be tried by hand."""
    try:
        yield
    except AssertionError:
        print(timetable, *options, sep="\n")
        raise
