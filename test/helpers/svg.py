"""Finds the parts of a chart's page, in pixels."""
import re
from collections import namedtuple

# The colours of the circles, with the most serious last.
COLOURS = TOO_CLOSE, NO_TRACK, OVERTAKE = "#e8730c", "#c2188f", "#d91e1e"

# `rank` is its colour's place in COLOURS. `text` is the element with its number, or None.
Circle = namedtuple("Circle", "number colour rank centre tooltip text")


def numbers(element, names):
    return [float(element.get(name)) for name in names.split()]


def numbers_in(transform):
    return [float(number) for number in re.findall(r"-?[\d.]+", transform)]


def station_lines(page):
    lines = page.findall("g[@id='grid']/line")
    return [line for line in lines if line.get("class") in ("plain", "passing")]


def plot_of(page):
    """Returns its left, top, right and bottom."""
    rows = station_lines(page)
    return numbers(rows[0], "x1 y1") + numbers(rows[-1], "x2 y2")


def circles_of(page):
    """Returns them in the order in which they're drawn."""
    for group in page.findall("g[@id='conflicts']/g"):
        tooltip, ring, text = group.findtext("title"), group.find("circle"), group.find("text")
        number, colour = tooltip.split(".")[0], ring.get("stroke")
        assert text is None or text.text == number, f"circle {number} has another's number"
        yield Circle(int(number), colour, COLOURS.index(colour), numbers(ring, "cx cy"), tooltip, text)
