#!/usr/bin/env python3
"""Draws crowded timetables in random views, and checks that what's on each chart can be read."""
import random
import sys
from collections import Counter
from itertools import combinations
from math import dist

sys.dont_write_bytecode = True

from helpers.ink import distance, extent, is_inside, overlap, shape_of
from helpers.program import chart, view_options
from helpers.railway import DAY, clock
from helpers.svg import circles_of, numbers, plot_of, station_lines
from helpers.trials import shown_on_failure

RING = 12.1  # To the outside of its stroke.

# A number is within NEAR pixels of its circle's centre. It's left out only if CROWD circles or more
# that are as serious, with its own, are within 100.
NEAR, CROWD = 75, 6

seen = Counter()  # The kinds of case that the random timetables have reached.


def circle_numbers(page):
    """Returns the shape of the element with each circle's number."""
    texts = [circle.text for circle in circles_of(page) if circle.text is not None]
    return {text: shape_of(page, text) for text in texts}


def check_circles(page):
    circles, labels = list(circles_of(page)), circle_numbers(page)
    for under, over in combinations(circles, 2):
        apart = dist(under.centre, over.centre)
        if apart > 4 * NEAR:
            continue
        pair = f"{over.number} over {under.number}"
        if apart < 2 * RING:
            assert over.rank >= under.rank, f"a lesser ring: {pair}"
            seen["rings of two kinds that overlap"] += over.rank != under.rank
        lower, upper = labels.get(under.text), labels.get(over.text)
        if lower:
            assert distance(over.centre, lower) > RING, f"a ring on a number: {pair}"
            assert not (upper and overlap(upper, lower)), f"two numbers: {pair}"
        if upper and distance(under.centre, upper) <= RING:
            assert over.rank > under.rank, f"a number on a ring that's as serious: {pair}"
            seen["a number on a lesser ring"] += 1

    left, _, right, _ = plot_of(page)
    margins = [
        shape_of(page, text)
        for text in page.findall("g[@id='grid']/text")
        if "time" in text.get("class") or not left < float(text.get("x")) < right
    ]
    for number, _, rank, centre, _, text in circles:
        if label := labels.get(text):
            assert distance(centre, label) < NEAR, f"{number} is far from its circle"
            assert is_inside(label, 0, 0, *numbers(page, "width height")), f"{number} is cut off"
            near = [shape for shape in margins if distance(centre, shape) < 2 * NEAR]
            assert not any(overlap(label, shape) for shape in near), f"{number} is on the margin"
        else:
            crowd = sum(c.rank >= rank and dist(c.centre, centre) < 100 for c in circles)
            assert crowd >= CROWD, f"{number} is left out, in a crowd of {crowd}"
            seen["a number that's left out"] += 1


def labels_of(page, kind):
    """Returns the words and the shape of each label of this class."""
    return [
        (text.text, shape_of(page, text, group.get("transform")))
        for group in page.findall("g[@id='labels']/g")
        for text in group
        if kind in text.get("class").split()
    ]


def check_window_labels(page):
    for words, shape in labels_of(page, "times"):
        assert is_inside(shape, *plot_of(page)), f"out of the plot: {words}"
        seen["a window's label"] += 1


def check_train_numbers(page):
    """One that's been moved off its line is still by it, at an edge of the plot."""
    left, _, right, _ = plot_of(page)
    for group in page.findall("g[@id='labels']/g"):
        if group[0].get("x"):
            start, end = extent(shape_of(page, group[0], group.get("transform")))
            gap = min(start - left, right - end)
            assert 0 <= gap < 8, f"{group[0].text} is moved too little or too far"
            seen["a train's number that's moved"] += 1


def check_names(page):
    """Each name is level with its station's line, or a stroke leads from the line to it."""
    left, _, right, _ = plot_of(page)
    texts = page.findall("g[@id='grid']/text")
    strokes = [
        [numbers(line, "x1 y1"), numbers(line, "x2 y2")]
        for line in page.findall("g[@id='grid']/line[@class='join']")
    ]
    unused = list(strokes)
    for index, line in enumerate(station_lines(page)):
        height = float(line.get("y1"))
        names = [text for text in texts if text.text == f"S{index}"]
        if abs(float(names[0].get("y")) - 4.5 - height) < 0.005:
            continue
        for name in names:
            x, shape = float(name.get("x")), shape_of(page, name)
            if x < left:  # The distance is between the name and the plot.
                x, shape = left, shape_of(page, texts[texts.index(name) + 1])
            joins = [
                [start, end]
                for start, end in unused
                if start[1] == height
                and (left < start[0] < right if left < x < right else start[0] in (left, right))
                and shape[0][1] < end[1] < shape[2][1]
                and distance(end, shape) < 5
            ]
            assert joins, f"nothing joins S{index} to its line"
            unused.remove(joins[0])
            seen["a join on the plot" if left < x < right else "a join in a margin"] += 1
    assert not unused, "a stroke joins nothing"

    words = [(text.text, shape_of(page, text)) for text in texts]
    labels = labels_of(page, "number") + labels_of(page, "times")
    labels += [(text.text, shape) for text, shape in circle_numbers(page).items()]
    for stroke in strokes:
        is_in_margin = not left < stroke[0][0] < right
        for text, shape in words + (labels if is_in_margin else []):
            assert not overlap(stroke, shape), f"a stroke crosses {text}"


def random_timetable(rng, start):
    """Some of its stations are close together, and so are its trains."""
    km = [0]
    for _ in range(rng.randint(1, 8)):
        km.append(km[-1] + rng.choice([0.125, 2, 6, 30, 200]))
    rows = [f"station {at} S{index} passing {rng.choice([0, 0, 1])}" for index, at in enumerate(km)]
    spread = rng.choice([5, 600, 3600])
    for train in range(rng.choice([2, 3, 5, 8, 12, 25])):
        first, last = rng.sample(range(len(km)), 2)
        step = 1 if first < last else -1
        rows.append(f"train T{train}{'x' * rng.choice([0, 0, 9])}" if train else "extra X")
        time = start + rng.randrange(spread)
        for station in range(first, last + step, step):
            leaves = time + rng.choice([0, 0, 60, 400])
            rows.append(f"{clock(time)} {clock(leaves)} S{station}")
            time = leaves + rng.choice([60, 300, 600]) + rng.randrange(3)
    return "\n".join([f"headway {rng.choice([1, 3])}m"] + rows)


def random_view(rng, start):
    left = start + rng.randint(-900, 1800)
    length, scale = rng.choice([(1200, 60), (1800, 8), (3600, 3), (7200, 8), (DAY, 1)])
    if rng.random() < 0.2:
        left, length, scale = start - 9600, 18000, 8  # The stations are named again among the trains.
    return view_options(left, length, scale)


def check(timetable, view):
    with shown_on_failure(timetable, *view):
        page = chart(timetable, *view)
        check_circles(page)
        check_window_labels(page)
        check_train_numbers(page)
        check_names(page)


def main():
    rng = random.Random(1)
    for _ in range(200):
        start = rng.randrange(DAY)
        timetable = random_timetable(rng, start)
        for view in [[], random_view(rng, start), random_view(rng, start)]:
            check(timetable, view)
    assert min(seen.values()) >= 5, f"some cases are seldom tried: {seen}"


if __name__ == "__main__":
    main()
