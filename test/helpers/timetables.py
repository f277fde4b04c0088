"""Random timetables, each with what the slow model in railway.py makes of it."""
from functools import lru_cache

from . import program, railway
from .picture import Picture
from .railway import DAY, Call, Line, clock

EDGE = 600  # Every departure is tried for this many seconds each side of a timetable's centre.


class Timetable:
    """Its trains are crowded round `centre`. Times are close to multiples of `unit`, so that ties
    and near misses are common. With the longest unit, a train may run for over a day."""

    allowance = 0

    def __init__(self, rng, centre, unit):
        self.rng, self.centre, self.unit = rng, centre, unit
        km = sorted(rng.sample(range(100), rng.randint(2, 5)))
        self.line = Line(
            [1000 * each + rng.choice([0, 0, 125, 500]) for each in km],
            [rng.choice([0, 0, 1, 2]) for _ in km],
            self.length(1, 8),
            self.length(1, 8),
        )
        self.written = [self.random_calls() for _ in range(rng.randint(1, 11))]
        *self.trains, self.extra = [railway.with_passing_times(self.line, w) for w in self.written]
        self.named = {f"T{at}": train for at, train in enumerate(self.trains)}

    @lru_cache(None)
    def run_from(self, time):
        if not 0 <= time < DAY:
            run = self.run_from(time % DAY)
            return run and railway.leaving_at(run, time)
        return railway.earliest_run(self.line, self.trains, self.extra, self.allowance, time)

    def fits(self, time):
        return self.run_from(time) is not None

    def wait_from(self, time):
        """Returns the total, or None if the departure doesn't fit."""
        run = self.run_from(time)
        return run and run[-1].arrives - railway.leaving_at(self.extra, time)[-1].arrives

    def has_to_wait(self, time):
        return self.wait_from(time) > 0 if self.fits(time) else None

    def first_fit(self, wanted, windows):
        fitting = filter(self.fits, self.departures_to_try(windows) | {wanted % DAY})
        return min(fitting, key=lambda time: (time - wanted) % DAY, default=None)

    def length(self, least, most):
        jitter = self.rng.choice([0, 0, -1, 1]) if self.unit > 1 else 0
        return self.rng.randint(least, most) * self.unit + jitter

    def random_calls(self):
        rng = self.rng
        first, last = rng.sample(range(len(self.line.metres)), 2)
        step = 1 if first < last else -1
        calls, time = [], self.centre + self.length(-80, 40)
        for station in range(first, last + step, step):
            if station in (first, last) or rng.random() < 0.6:
                leaves = time + rng.choice([0, 0, self.length(1, 25)])
                calls.append(Call(station, time, leaves))
                time = leaves + self.length(1, 30)
        return calls

    def is_too_fast(self):
        trains = self.trains + [self.extra]
        return any(start.leaves == end.arrives for t in trains for start, end in zip(t, t[1:]))

    def text(self):
        line = self.line
        rows = [f"headway {line.headway}s", f"clearance {line.clearance}s"]
        for at, metres in enumerate(line.metres):
            rows.append(f"station {metres / 1000} S{at} passing {line.passing[at]}")
        for at, calls in enumerate(self.written):
            rows.append(f"train T{at}" if at < len(self.trains) else "extra X")
            if at == len(self.trains) and self.allowance:
                rows.append(f"wait {self.allowance}s")
            for call in calls:
                times = [clock(time) for time in sorted({call.arrives, call.leaves})]
                rows.append(f"{' '.join(times)} S{call.station}")
        return "\n".join(rows)

    def run(self, command, *options):
        return program.run(self.text(), command, *options)

    def chart(self, view):
        options = program.view_options(*view) if view else []
        return Picture(program.chart(self.text(), *options), self.line, view)

    def departures_to_try(self, windows):
        """Returns times of day, which include those on both sides of each edge of these windows."""
        reach = EDGE if self.unit == 1 else DAY // 2
        times = list(range(self.centre - reach, self.centre + reach + 1, self.unit))
        times += [time for first, last in windows for time in (first - 1, first, last, last + 1)]
        return {time % DAY for time in times}


class WithWaits(Timetable):
    """The extra stops at most stations, and the other trains run its way over any part of the line."""

    def __init__(self, rng, centre, unit):
        self.rng, self.centre, self.unit = rng, centre, unit
        passing = [rng.choice([0, 1, 1, 1, 2]) for _ in range(rng.randint(3, 6))]
        metres = [10_000 * at for at in range(len(passing))]
        self.line = Line(metres, passing, self.length(1, 4), self.length(1, 4))
        stations = range(len(passing))[:: rng.choice([1, -1])]
        self.written = []
        for _ in range(rng.randint(2, 8)):
            first, last = sorted(rng.sample(range(len(stations)), 2))
            self.written.append(self.calls_at(stations[first : last + 1], 0.2))
        while not (stops := railway.stops_of(extra := self.calls_at(stations, 0.8))):
            pass
        self.written.append(extra)
        *self.trains, self.extra = self.written
        self.named = {f"T{at}": train for at, train in enumerate(self.trains)}
        most = DAY // 2 - 1 - max(stop.leaves - stop.arrives for stop in stops)
        self.allowance = min(self.length(1, 60), most)

    def calls_at(self, stations, chance_to_stop):
        calls, time = [], self.centre + self.length(-30, 30)
        for station in stations:
            leaves = time + (self.length(1, 10) if self.rng.random() < chance_to_stop else 0)
            calls.append(Call(station, time, leaves))
            time = leaves + self.length(1, 15)
        return calls
