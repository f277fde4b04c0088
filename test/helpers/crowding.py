"""Checks that a chart's circles and their numbers can be read, however crowded they are."""
from itertools import combinations
from math import dist

from .ink import distance, is_inside, overlap, shape_of
from .svg import circles_of, numbers, plot_of
from .trials import seen

RING = 12.1  # To the outside of its stroke.

# A number is within NEAR pixels of its circle's centre. It's left out only if CROWD circles or more
# that are as serious, with its own, are within 100.
NEAR, CROWD = 75, 6


def circle_numbers(page):
    """Returns the shape of the element with each circle's number."""
    texts = [circle.text for circle in circles_of(page) if circle.text is not None]
    return {text: shape_of(page, text) for text in texts}


def check_circles(page):
    circles, labels = list(circles_of(page)), circle_numbers(page)
    for under, over in combinations(circles, 2):
        apart = dist(under.centre, over.centre)
        if apart > 4 * NEAR:
            continue
        pair = f"{over.number} over {under.number}"
        if apart < 2 * RING:
            assert over.rank >= under.rank, f"a lesser ring: {pair}"
            seen["rings of two kinds that overlap"] += over.rank != under.rank
        lower, upper = labels.get(under.text), labels.get(over.text)
        if lower:
            assert distance(over.centre, lower) > RING, f"a ring on a number: {pair}"
            assert not (upper and overlap(upper, lower)), f"two numbers: {pair}"
        if upper and distance(under.centre, upper) <= RING:
            assert over.rank > under.rank, f"a number on a ring that's as serious: {pair}"
            seen["a number on a lesser ring"] += 1

    left, _, right, _ = plot_of(page)
    margins = [
        shape_of(page, text)
        for text in page.findall("g[@id='grid']/text")
        if "time" in text.get("class") or not left < float(text.get("x")) < right
    ]
    for number, _, rank, centre, _, text in circles:
        if label := labels.get(text):
            assert distance(centre, label) < NEAR, f"{number} is far from its circle"
            assert is_inside(label, 0, 0, *numbers(page, "width height")), f"{number} is cut off"
            near = [shape for shape in margins if distance(centre, shape) < 2 * NEAR]
            assert not any(overlap(label, shape) for shape in near), f"{number} is on the margin"
        else:
            crowd = sum(c.rank >= rank and dist(c.centre, centre) < 100 for c in circles)
            assert crowd >= CROWD, f"{number} is left out, in a crowd of {crowd}"
            seen["a number that's left out"] += 1
