"""A slow model of the rules, for model.py. It has no clock that goes round: a time is any number of
seconds from one midnight, and each day's run of a train is a train of its own."""
from collections import namedtuple
from fractions import Fraction
from math import ceil, floor

DAY = 86400

Call = namedtuple("Call", "station arrives leaves")
Line = namedtuple("Line", "metres passing headway clearance")


def with_passing_times(line, written):
    """Adds a call for each station that's left out."""
    calls = [written[0]]
    for start, end in zip(written, written[1:]):
        step = 1 if start.station < end.station else -1
        origin = line.metres[start.station]
        for station in range(start.station + step, end.station, step):
            share = Fraction(line.metres[station] - origin, line.metres[end.station] - origin)
            time = floor(start.leaves + share * (end.arrives - start.leaves) + Fraction(1, 2))
            calls.append(Call(station, time, time))
        calls.append(end)
    return calls


def is_down(train):
    return train[0].station < train[1].station


def later(train, delay):
    return [Call(call.station, call.arrives + delay, call.leaves + delay) for call in train]


def leaving_at(train, departure):
    return later(train, departure - train[0].leaves)


def runs_during(train, first, last):
    """Returns each day's run of the train that's under way at any time from `first` to `last`."""
    days = range(-((train[-1].leaves - first) // DAY), (last - train[0].arrives) // DAY + 1)
    return [later(train, day * DAY) for day in days]


def runs_near(line, train, others):
    margin = max(line.headway, line.clearance)
    return [
        run
        for other in others
        if other is not train and is_down(other) == is_down(train)
        for run in runs_during(other, train[0].arrives - margin, train[-1].leaves + margin)
    ]


def between_stations(line, train, other):
    """Yields the time and metres of each thing that `train` does wrong by following `other`."""
    for start, end in zip(train, train[1:]):
        for other_start, other_end in zip(other, other[1:]):
            if start.station != other_start.station:
                continue
            before, after = start.leaves - other_start.leaves, end.arrives - other_end.arrives
            if 0 <= before < line.headway:
                yield start.leaves, line.metres[start.station]
            if 0 <= after < line.headway:
                yield end.arrives, line.metres[end.station]
            if after < 0 < before:
                share = Fraction(before, before - after)
                length = line.metres[end.station] - line.metres[start.station]
                time = start.leaves + share * (end.arrives - start.leaves)
                beyond = ceil(share * abs(length)) * (1 if length > 0 else -1)
                yield ceil(time), line.metres[start.station] + beyond


def calls_at(station, runs):
    return [call for run in runs for call in run if call.station == station]


def holders(line, calls, time):
    return [call for call in calls if call.arrives <= time < call.leaves + line.clearance]


def conflicts(line, trains):
    for train in trains:
        others = runs_near(line, train, trains)
        for other in others:
            yield from between_stations(line, train, other)
        for call in train:
            present = holders(line, calls_at(call.station, others), call.arrives)
            if len(present) > line.passing[call.station]:
                yield call.arrives, line.metres[call.station]


def has_track_throughout(line, call, others):
    # A station can only become full when a train arrives.
    there = calls_at(call.station, others)
    return all(
        len(holders(line, there, time)) <= line.passing[call.station]
        for time in [call.arrives] + [other.arrives for other in there]
        if call.arrives <= time < call.leaves + line.clearance
    )


def fits(line, trains, extra, departure):
    moved = leaving_at(extra, departure)
    others = runs_near(line, moved, trains)
    return not any(
        any(between_stations(line, moved, other)) or any(between_stations(line, other, moved))
        for other in others
    ) and all(has_track_throughout(line, call, others) for call in moved)
