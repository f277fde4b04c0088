"""Where a chart puts its ink, with words measured in its own font. A shape is a list of corners."""
import re
from functools import lru_cache
from math import cos, hypot, radians, sin

from .svg import numbers, numbers_in

# Helvetica Bold's widths from the space to the tilde, in thousandths of the font's size. Arial's are
# the same, and ordinary type is narrower. They check the program's estimate, so aren't taken from it.
BOLD = """
    278 333 474 556 556 889 722 238 333 333 389 584 278 333 278 278 556 556 556 556 556 556 556 556
    556 556 333 333 584 584 584 611 975 722 722 722 722 667 611 778 722 278 556 722 611 833 722 778
    667 778 722 667 611 722 667 944 667 667 611 333 278 333 584 556 333 556 611 556 611 556 333 611
    611 278 278 556 278 889 611 611 611 611 389 556 333 611 556 778 556 556 500 389 280 389 584"""
WIDTHS = {chr(code): int(width) for code, width in enumerate(BOLD.split(), 32)}
WIDTHS |= {"Ö": 778, "Æ": 1000, "é": 556, "Ж": 904, "ш": 833, "東": 1000}

ASCENT, DESCENT, FIGURE_HEIGHT = 0.905, 0.212, 0.73  # As shares of the font's size.


@lru_cache(None)
def font_sizes(style):
    return dict(re.findall(r"(\w+) {[^}]*font-size: (\d+)px", style))


def shape_of(page, text, transform=None):
    """`transform` is that of the group that the text is in, which may leave it no x of its own."""
    classes = text.get("class", "").split()
    sizes = font_sizes(page.findtext("style"))
    size = next(int(sizes[name]) for name in classes + ["text"] if name in sizes)
    width = sum(WIDTHS[letter] for letter in "".join(text.itertext())) * size / 1000
    x, y = numbers({"x": 0, **text.attrib} if transform else text, "x y")
    x -= width if "end" in classes else width / 2 if {"number", "time", "times"} & {*classes} else 0
    is_on_time_axis = re.fullmatch(r"\d\d:\d\d|km", text.text)  # These have no tails or accents.
    ascent, descent = (FIGURE_HEIGHT, 0) if is_on_time_axis else (ASCENT, DESCENT)
    top, bottom = y - ascent * size, y + descent * size
    dx, dy, angle = numbers_in(transform or "0 0 0")
    across, down = cos(radians(angle)), sin(radians(angle))
    corners = [(x, top), (x + width, top), (x + width, bottom), (x, bottom)]
    return [(dx + x * across - y * down, dy + x * down + y * across) for x, y in corners]


def extent(shape):
    """Returns its left and right ends."""
    return min(x for x, _ in shape), max(x for x, _ in shape)


def sides(shape):
    return zip(shape, shape[1:] + shape[:1])


def overlap(first, second):
    """Two convex shapes overlap unless a side of one of them divides them."""
    for (x1, y1), (x2, y2) in [*sides(first), *sides(second)]:
        one, other = ([x * (y2 - y1) - y * (x2 - x1) for x, y in s] for s in (first, second))
        if max(one) < min(other) or max(other) < min(one):
            return False
    return True


def distance(point, upright):
    (x, y), (left, top), (right, bottom) = point, upright[0], upright[2]
    return hypot(max(left - x, 0, x - right), max(top - y, 0, y - bottom))


def is_inside(shape, left, top, right, bottom):
    return all(left <= x <= right and top <= y <= bottom for x, y in shape)
