"""Reads a chart back into times and stations."""
from .railway import DAY
from .svg import circles_of, numbers, numbers_in, station_lines

ROUNDING = 0.011  # Coordinates are written to a hundredth of a pixel.


def seconds_in(text):
    return sum(int(part) * unit for part, unit in zip(text.split(":"), (3600, 60, 1)))


def points(shape):
    return [map(float, point.split(",")) for point in shape.get("points").split()]


class Picture:
    """`view` is the first time, the length and the scale that were asked for, or None."""

    def __init__(self, page, line, view):
        self.page = page
        self.line = line
        self.left, width = numbers(self.page.find("clipPath/rect"), "x width")
        times = [
            (float(text.get("x")), seconds_in(text.text))
            for text in self.in_group("grid", "text")
            if "time" in text.get("class")
        ]
        if view:
            self.start, length, scale = view
            self.pixels_a_second = scale / 60
        else:
            (x, time), (next_x, next_time) = sorted(set(times))[:2]
            length = 600 * round(width / (next_x - x) * ((next_time - time) % DAY) / 600)
            self.pixels_a_second = width / length
            self.start = time - round((x - self.left) / self.pixels_a_second)
        self.end = self.start + length
        self.station_heights = [float(row.get("y1")) for row in station_lines(page)]

        # The axes agree with what's written on them.
        assert abs(self.x(self.end) - self.left - width) < ROUNDING, "the plot's width"
        assert all(self.time_at(x) % DAY == time for x, time in times), "the times on the grid"
        assert len(self.station_heights) == len(line.metres), "the number of stations"
        for height, metres in zip(self.station_heights, line.metres):
            assert abs(height - self.y(metres)) < ROUNDING, "a station's height"

    def in_group(self, name, tag):
        return self.page.findall(f"g[@id='{name}']//{tag}")

    def x(self, time):
        return self.left + (time - self.start) * self.pixels_a_second

    def y(self, metres):
        top, bottom = self.station_heights[0], self.station_heights[-1]
        first, last = self.line.metres[0], self.line.metres[-1]
        return top + (bottom - top) * (metres - first) / (last - first)

    def time_at(self, x):
        time = self.start + round((x - self.left) / self.pixels_a_second)
        assert abs(self.x(time) - x) < ROUNDING, f"x = {x} isn't at a whole second"
        return time

    def circles(self):
        """Returns the number, the time, the height, the colour and the tooltip of each."""
        return sorted(
            (number, self.time_at(x), y, colour, tooltip)
            for number, colour, _, (x, y), tooltip, _ in circles_of(self.page)
        )

    def bars(self):
        """Returns the first and last departure of each."""
        sizes = [numbers(bar, "x width") for bar in self.in_group("windows", "rect")]
        return [
            (self.time_at(x), self.time_at(x) + round(width / self.pixels_a_second))
            for x, width in sizes
        ]

    def corners(self, shape):
        """Returns the time and the station of each."""
        return [(self.time_at(x), self.station_heights.index(y)) for x, y in points(shape)]

    def bands(self):
        """Returns the class and corners of each one's strips, and the height of its bar's middle."""
        return [
            (
                [(strip.get("class"), self.corners(strip)) for strip in band.findall("polygon")],
                top + height / 2,
            )
            for band in self.page.findall("g[@id='windows']/g")
            for top, height in [numbers(band.find("rect"), "y height")]
        ]

    def lines(self, group):
        """Returns the number and the corners of each train in the group."""
        shapes = self.in_group(group, "polyline")
        return sorted((shape.findtext("title"), self.corners(shape)) for shape in shapes)

    def train_numbers(self):
        """Returns each with its place on the page, and its angle."""
        return [
            (label.findtext("text"), *numbers_in(label.get("transform")))
            for label in self.in_group("labels", "g")
            if label.find("text").get("class") == "number"
        ]
