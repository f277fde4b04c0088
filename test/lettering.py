#!/usr/bin/env python3
"""Measures a chart's words in its own font, and checks that they have room."""
import random
import sys
from string import ascii_lowercase, ascii_uppercase

sys.dont_write_bytecode = True

from helpers.ink import WIDTHS, extent, shape_of
from helpers.program import chart
from helpers.svg import numbers_in


def check(page):
    for text in page.findall("text") + page.findall("g[@id='grid']/text"):
        left, right = extent(shape_of(page, text))
        assert 0 <= left and right <= float(page.get("width")), f"cut off: {text.text}"

    key = [entry for entry in page.findall("g") if entry.get("transform")]
    starts = [numbers_in(entry.get("transform"))[0] for entry in key]
    for entry, start, limit in zip(key, starts, starts[1:] + [float(page.get("width"))]):
        text = entry.find("text")
        assert start + extent(shape_of(page, text))[1] <= limit, f"no room in the key: {text.text}"


def random_timetable(rng):
    letters = [letter for letter in WIDTHS if letter not in " #:"]
    alphabet = rng.choice([letters, ascii_uppercase, ascii_lowercase, rng.choice(letters)])

    def words(count):
        return " ".join("".join(rng.choices(alphabet, k=rng.randint(1, 14))) for _ in range(count))

    first, last = f"A{words(rng.randint(1, 3))}", f"B{words(rng.randint(1, 3))}"
    return f"""
        title {words(rng.randint(1, 12))}
        headway 3m
        station 0 {first} passing 1
        station 60 {last}
        train 1{words(1)} {words(2)}\n 06:00 {first}\n 06:30 {last}
        train 2{words(1)} {words(3)}\n 06:01 {first}\n 06:29 {last}
        extra X{words(1)}\n 06:00 {first}\n 06:30 {last}"""


def main():
    check(chart("headway 3m\nstation 0 Aachen\nstation 60 MÖNCHENGLADBACH HAUPTBAHNHOF passing 1"))
    rng = random.Random(1)
    for _ in range(200):
        check(chart(random_timetable(rng), *rng.choice([[], ["--scale", "1"]])))


if __name__ == "__main__":
    main()
