"""A slow model of the rules. It has no clock that goes round: a time is any number of seconds from
one midnight, and each day's run of a train is a train of its own."""
from collections import defaultdict, namedtuple
from fractions import Fraction
from functools import lru_cache
from itertools import chain
from math import ceil, floor

DAY = 86400

Call = namedtuple("Call", "station arrives leaves")
Line = namedtuple("Line", "metres passing headway clearance")
Spot = namedtuple("Spot", "time station step metres_on")


def clock(time):
    time %= DAY
    return f"{time // 3600:02}:{time // 60 % 60:02}:{time % 60:02}"


def length_text(seconds):
    parts = zip((seconds // 3600, seconds // 60 % 60, seconds % 60), "hms")
    return "".join(f"{count}{unit}" for count, unit in parts if count)


def on_each_day(time, first, last):
    return range(first + (time - first) % DAY, last + 1, DAY)


def spot(train, time, station, metres_on=0):
    return Spot(time % DAY, station, 1 if is_down(train) else -1, metres_on)


def with_passing_times(line, written):
    """Adds a call for each station that's left out."""
    calls = [written[0]]
    for start, end in zip(written, written[1:]):
        step = 1 if start.station < end.station else -1
        origin = line.metres[start.station]
        for station in range(start.station + step, end.station, step):
            share = Fraction(line.metres[station] - origin, line.metres[end.station] - origin)
            time = floor(start.leaves + share * (end.arrives - start.leaves) + Fraction(1, 2))
            calls.append(Call(station, time, time))
        calls.append(end)
    return calls


def is_down(train):
    return train[0].station < train[1].station


def later(train, delay):
    return [Call(call.station, call.arrives + delay, call.leaves + delay) for call in train]


def leaving_at(train, departure):
    return later(train, departure - train[0].leaves)


def runs_during(train, first, last):
    """Returns each day's run of the train that's under way at any time from `first` to `last`."""
    days = range(-((train[-1].leaves - first) // DAY), (last - train[0].arrives) // DAY + 1)
    return [later(train, day * DAY) for day in days]


def runs_near(line, train, others):
    margin = max(line.headway, line.clearance)
    return [
        run
        for other in others
        if other is not train and is_down(other) == is_down(train)
        for run in runs_during(other, train[0].arrives - margin, train[-1].leaves + margin)
    ]


def between_stations(line, train, other):
    """Yields the spot, verb and gap of each thing that `train` does wrong by following `other`."""
    for start, end in zip(train, train[1:]):
        for other_start, other_end in zip(other, other[1:]):
            if start.station != other_start.station:
                continue
            before, after = start.leaves - other_start.leaves, end.arrives - other_end.arrives
            if 0 <= before < line.headway:
                yield spot(train, start.leaves, start.station), "leaves", before
            if 0 <= after < line.headway:
                yield spot(train, end.arrives, end.station), "arrives", after
            if after < 0 < before:
                share = Fraction(before, before - after)
                length = abs(line.metres[end.station] - line.metres[start.station])
                time = start.leaves + share * (end.arrives - start.leaves)
                crossing = spot(train, ceil(time), start.station, ceil(share * length))
                yield crossing, "overtakes", None


def calls_at(station, runs):
    return [call for run in runs for call in run if call.station == station]


def holders(line, calls, time):
    return [call for call in calls if call.arrives <= time < call.leaves + line.clearance]


def said_between_stations(line, train, name, other):
    runs = runs_near(line, train, [other])
    faults = [fault for run in runs for fault in between_stations(line, train, run)]
    for where, verb, gap in faults:
        if verb == "overtakes":
            yield where, f"overtakes {name} on the same track"
            continue
        if (where, "arrives", gap) in faults and (where, "leaves", gap) in faults:
            yield where, f"passes {too_close(line, name, gap)}"
        yield where, f"{verb} {too_close(line, name, gap)}"


def too_close(line, name, gap):
    when = f"{length_text(gap)} behind" if gap else "in the same second as"
    return f"{when} {name}, {length_text(line.headway - gap)} short of the headway"


def passes_at(station, train, other):
    """Whether `train` is behind on its way into the station, and ahead on its way out."""
    there = {call.station: call for call in other}
    lags = {
        call.station: (call.arrives - its.arrives, call.leaves - its.leaves)
        for call in train
        if (its := there.get(call.station))
    }
    step = 1 if is_down(train) else -1
    coming = lags[station][0] or lags.get(station - step, (0, 0))[1]
    going = lags[station][1] or lags.get(station + step, (0, 0))[0]
    return going < 0 < coming


def said_at_station(line, train, call, trains):
    present = [
        (name, run, holder)
        for name, other in trains.items()
        for run in runs_near(line, train, [other])
        for holder in holders(line, calls_at(call.station, [run]), call.arrives)
    ]
    spare = line.passing[call.station]
    if len(present) <= spare:
        return
    where = spot(train, call.arrives, call.station)
    overtaken = [name for name, run, _ in present if passes_at(call.station, train, run)]
    if spare == 0 and overtaken:
        yield from ((where, f"overtakes {name} with no passing track") for name in overtaken)
        return
    clear = {name: holder.leaves + line.clearance for name, _, holder in present}
    free_at = min(time for time in clear.values() if sum(t > time for t in clear.values()) <= spare)
    for name in clear:
        if clear[name] == free_at:
            yield where, f"finds no free track until {name} is clear at {clock(free_at)}"


def conflicts(line, trains):
    """Returns each spot that has a conflict, with all that could truly be said of it."""
    found = defaultdict(set)
    for number, train in trains.items():
        said = [said_between_stations(line, train, name, other) for name, other in trains.items()]
        said += [said_at_station(line, train, call, trains) for call in train]
        for where, words in chain(*said):
            found[where].add(f"{number} {words}")
    return found


def has_track_throughout(line, call, others):
    # A station can only become full when a train arrives.
    there = calls_at(call.station, others)
    return all(
        len(holders(line, there, time)) <= line.passing[call.station]
        for time in [call.arrives] + [other.arrives for other in there]
        if call.arrives <= time < call.leaves + line.clearance
    )


def keeps_apart(line, run, others):
    return not any(
        any(between_stations(line, run, other)) or any(between_stations(line, other, run))
        for other in others
    )


def fits(line, trains, extra, departure):
    moved = leaving_at(extra, departure)
    others = runs_near(line, moved, trains)
    return keeps_apart(line, moved, others) and all(
        has_track_throughout(line, call, others) for call in moved
    )


def stops_of(train):
    return [call for call in train[1:-1] if call.leaves > call.arrives]


def totals_to_try(line, run, others, allowance):
    """Every second of a short allowance. Of a long one, those that just clear another train."""
    if allowance <= 60:
        return range(allowance + 1)
    totals = {
        total
        for call in run
        for other in calls_at(call.station, others)
        for total in (
            other.leaves + line.headway - call.leaves,
            other.arrives + line.headway - call.arrives,
            other.leaves + line.clearance - call.arrives,
        )
    }
    return sorted(total for total in totals if 0 < total <= allowance)


def not_round(train, step):
    """Returns the calls that should be at round times and aren't."""
    calls = [train[0], *stops_of(train), train[-1]]
    return [call for call in calls if call.arrives % step or call.leaves % step]


def earliest_run(line, trains, extra, allowance, departure, step=1):
    """Tries the waits at each stop in turn, shortest first. Returns None if no choice fits."""
    if departure % step:
        return None
    moved = leaving_at(extra, departure)
    if fits(line, trains, extra, departure):
        return moved
    if not allowance:
        return None
    others = runs_near(line, moved + later(moved, allowance), trains)
    totals = range(allowance + 1) if step > 1 else totals_to_try(line, moved, others, allowance)

    @lru_cache(None)
    def rest_from(at, waited):
        if at == len(moved):
            return []
        call = moved[at]
        longer = [total for total in totals if total > waited] if call in stops_of(moved) else []
        for total in [waited] + longer:
            held = Call(call.station, call.arrives + waited, call.leaves + total)
            if not has_track_throughout(line, held, others):
                return None
            if call in stops_of(moved) and held.leaves % step:
                continue
            if keeps_apart(line, later(moved[at : at + 2], total), others):
                if (rest := rest_from(at + 1, total)) is not None:
                    return [held] + rest
        return None

    return rest_from(0, 0)
