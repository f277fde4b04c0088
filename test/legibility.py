#!/usr/bin/env python3
"""Draws crowded timetables in random views, and checks that what's on each chart can be read."""
import random
import sys

sys.dont_write_bytecode = True

from helpers.crowding import check_circles, circle_numbers
from helpers.ink import distance, extent, is_inside, overlap, shape_of
from helpers.program import chart, view_options
from helpers.railway import DAY, clock
from helpers.svg import numbers, plot_of, station_lines
from helpers.trials import check_often_seen, seen, shown_on_failure

CASES = [
    "rings of two kinds that overlap",
    "a number on a lesser ring",
    "a number that's left out",
    "a window's label",
    "a train's number that's moved",
    "a join in a margin",
    "a join on the plot",
]


def labels_of(page, kind):
    """Returns the words and the shape of each label of this class."""
    return [
        (text.text, shape_of(page, text, group.get("transform")))
        for group in page.findall("g[@id='labels']/g")
        for text in group
        if kind in text.get("class").split()
    ]


def check_window_labels(page):
    for words, shape in labels_of(page, "times"):
        assert is_inside(shape, *plot_of(page)), f"out of the plot: {words}"
        seen["a window's label"] += 1


def check_train_numbers(page):
    """One that's been moved off its line is still by it, at an edge of the plot."""
    left, _, right, _ = plot_of(page)
    for group in page.findall("g[@id='labels']/g"):
        if group[0].get("x"):
            start, end = extent(shape_of(page, group[0], group.get("transform")))
            gap = min(start - left, right - end)
            assert 0 <= gap < 8, f"{group[0].text} is moved too little or too far"
            seen["a train's number that's moved"] += 1


def check_names(page):
    """Each name is level with its station's line, or a stroke leads from the line to it."""
    left, _, right, _ = plot_of(page)
    texts = page.findall("g[@id='grid']/text")
    strokes = [
        [numbers(line, "x1 y1"), numbers(line, "x2 y2")]
        for line in page.findall("g[@id='grid']/line[@class='join']")
    ]
    unused = list(strokes)
    for index, line in enumerate(station_lines(page)):
        height = float(line.get("y1"))
        names = [text for text in texts if text.text == f"S{index}"]
        if abs(float(names[0].get("y")) - 4.5 - height) < 0.005:
            continue
        for name in names:
            x, shape = float(name.get("x")), shape_of(page, name)
            if x < left:  # The distance is between the name and the plot.
                x, shape = left, shape_of(page, texts[texts.index(name) + 1])
            joins = [
                [start, end]
                for start, end in unused
                if start[1] == height
                and (left < start[0] < right if left < x < right else start[0] in (left, right))
                and shape[0][1] < end[1] < shape[2][1]
                and distance(end, shape) < 5
            ]
            assert joins, f"nothing joins S{index} to its line"
            unused.remove(joins[0])
            seen["a join on the plot" if left < x < right else "a join in a margin"] += 1
    assert not unused, "a stroke joins nothing"

    words = [(text.text, shape_of(page, text)) for text in texts]
    labels = labels_of(page, "number") + labels_of(page, "times")
    labels += [(text.text, shape) for text, shape in circle_numbers(page).items()]
    for stroke in strokes:
        is_in_margin = not left < stroke[0][0] < right
        for text, shape in words + (labels if is_in_margin else []):
            assert not overlap(stroke, shape), f"a stroke crosses {text}"


def random_timetable(rng, start):
    """Some of its stations are close together, and so are its trains."""
    km = [0]
    for _ in range(rng.randint(1, 8)):
        km.append(km[-1] + rng.choice([0.125, 2, 6, 30, 200]))
    rows = [f"station {at} S{index} passing {rng.choice([0, 0, 1])}" for index, at in enumerate(km)]
    spread = rng.choice([5, 600, 3600])
    for train in range(rng.choice([2, 3, 5, 8, 12, 25])):
        first, last = rng.sample(range(len(km)), 2)
        step = 1 if first < last else -1
        rows.append(f"train T{train}{'x' * rng.choice([0, 0, 9])}" if train else "extra X")
        time = start + rng.randrange(spread)
        for station in range(first, last + step, step):
            leaves = time + rng.choice([0, 0, 60, 400])
            rows.append(f"{clock(time)} {clock(leaves)} S{station}")
            time = leaves + rng.choice([60, 300, 600]) + rng.randrange(3)
    return "\n".join([f"headway {rng.choice([1, 3])}m"] + rows)


def random_view(rng, start):
    left = start + rng.randint(-900, 1800)
    length, scale = rng.choice([(1200, 60), (1800, 8), (3600, 3), (7200, 8), (DAY, 1)])
    if rng.random() < 0.2:
        left, length, scale = start - 9600, 18000, 8  # The stations are named again among the trains.
    return view_options(left, length, scale)


def check(timetable, view):
    with shown_on_failure(timetable, *view):
        page = chart(timetable, *view)
        check_circles(page)
        check_window_labels(page)
        check_train_numbers(page)
        check_names(page)


def main():
    rng = random.Random(1)
    for _ in range(200):
        start = rng.randrange(DAY)
        timetable = random_timetable(rng, start)
        for view in [[], random_view(rng, start), random_view(rng, start)]:
            check(timetable, view)
    check_often_seen(CASES)


if __name__ == "__main__":
    main()
