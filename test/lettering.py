#!/usr/bin/env python3
"""Measures a chart's words in its own font, and checks that they have room."""
import os
import re
import subprocess
from xml.etree import ElementTree

# Helvetica Bold's widths from the space to the tilde, in thousandths of the font's size. Arial's are
# the same, and ordinary type is narrower.
BOLD = """
    278 333 474 556 556 889 722 238 333 333 389 584 278 333 278 278 556 556 556 556 556 556 556 556
    556 556 333 333 584 584 584 611 975 722 722 722 722 667 611 778 722 278 556 722 611 833 722 778
    667 778 722 667 611 722 667 944 667 667 611 333 278 333 584 556 333 556 611 556 611 556 333 611
    611 278 278 556 278 889 611 611 611 611 389 556 333 611 556 778 556 556 500 389 280 389 584"""
WIDTHS = {chr(code): int(width) for code, width in enumerate(BOLD.split(), 32)}
WIDTHS |= {"Ö": 778, "Æ": 1000, "é": 556, "Ж": 904, "ш": 833, "東": 1000}


def chart(timetable, *options):
    arguments = [os.environ["PROGRAM"], "chart", "-", *options]
    svg = subprocess.run(arguments, input=timetable.encode(), capture_output=True, check=True).stdout
    return ElementTree.fromstring(svg.replace(b' xmlns="', b' ignored="', 1))


def extent(page, text):
    """Returns the left and right ends of the words."""
    classes = text.get("class", "").split()
    sizes = dict(re.findall(r"(\w+) {[^}]*font-size: (\d+)px", page.findtext("style")))
    size = next(int(sizes[name]) for name in classes + ["text"] if name in sizes)
    width = sum(WIDTHS[letter] for letter in "".join(text.itertext())) * size / 1000
    left = float(text.get("x")) - (width if "end" in classes else 0)
    return left, left + width


def check(page):
    for text in page.findall("text") + page.findall("g[@id='grid']/text"):
        left, right = extent(page, text)
        assert 0 <= left and right <= float(page.get("width")), f"cut off: {text.text}"


check(chart("headway 3m\nstation 0 Aachen\nstation 60 MÖNCHENGLADBACH HAUPTBAHNHOF passing 1"))
