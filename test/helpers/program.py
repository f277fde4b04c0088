"""Starts the built program."""
import os
import subprocess
from xml.etree import ElementTree

from .railway import clock


def run(timetable, command, *options):
    """Gives it the timetable's text as its standard input."""
    arguments = [os.environ["PROGRAM"], command, "-", *options]
    return subprocess.run(arguments, input=timetable, encoding="utf-8", capture_output=True)


def chart(timetable, *options):
    """Returns the page, with no namespace on its tags."""
    result = run(timetable, "chart", *options)
    assert result.returncode == 0, result.stderr
    return ElementTree.fromstring(result.stdout.replace(' xmlns="', ' ignored="', 1))


def view_options(start, length, scale):
    return ["--from", clock(start), "--to", clock(start + length), "--scale", str(scale)]
