// What it means for trains to be safe, for the claims in other modules. These definitions lay the
// days end to end, and so share none of the program's arithmetic on a clock that goes round.
import ./clock { Time, day }
import ./timetable { Leg, Margin, Place, Station, Stay, Timetable, Traffic, Train }

// The second at which something ends, counted from the midnight before it starts.
pub spec fn end_of(starts: Int, ends: Int) -> Int {
  if ends >= starts { ends } else { ends + day }
}

// Whether `later` is less than a headway after `earlier`, on the same day or the next.
pub spec fn is_within(earlier: Int, later: Int, headway: Int) -> Bool {
  end_of(earlier, later) - earlier < headway
}

pub spec fn share_a_track(first: Leg, second: Leg) -> Bool {
  first.from == second.from and first.train != second.train
}

// Returns the nearer and the further end of a train's leg, in metres along the line.
spec fn stretch_of(train: Train, leg: Int, stations: [Station]) -> (Int, Int) {
  from = stations.get(train.calls.get(leg)?.station else 0)?.metres else 0
  to = stations.get(train.calls.get(leg + 1)?.station else 0)?.metres else 0
  (min(from, to), max(from, to))
}

// `share_a_track` only asks where two legs start. That's enough: it's true exactly if two trains
// run the same way over any of the same ground.
pub proof fn tracks_are_shared_ground(timetable: Timetable, one: Size, other: Size) {
  require one < timetable.trains.size and other < timetable.trains.size and one != other

  spec first = timetable.trains[one]
  spec second = timetable.trains[other]

  claim every at, leg in first.legs(one) {
    every other_at, other_leg in second.legs(other) {
      spec here = stretch_of(first, at, timetable.stations)
      spec there = stretch_of(second, other_at, timetable.stations)
      share_a_track(leg, other_leg)
        == (first.direction == second.direction and max(here.0, there.0) < min(here.1, there.1))
    }
  }
}

// How long after `first` does `second` leave and arrive, if it runs `delay` seconds later?
pub spec fn lag_leaving(first: Leg, second: Leg, delay: Int) -> Int {
  second.leaves + delay - first.leaves
}

pub spec fn lag_arriving(first: Leg, second: Leg, delay: Int) -> Int {
  end_of(second.leaves, second.arrives) + delay - end_of(first.leaves, first.arrives)
}

// Whether `fast`, on some day, leaves after `slow` and arrives before it. A leg lasts under a day.
pub spec fn gets_ahead(fast: Leg, slow: Leg) -> Bool {
  lag_leaving(slow, fast, 0) > 0 and lag_arriving(slow, fast, 0) < 0
    or lag_leaving(slow, fast, day) > 0 and lag_arriving(slow, fast, day) < 0
}

// Whether one of the two is at least a headway behind the other from end to end.
pub spec fn keep_apart(first: Leg, second: Leg, delay: Int, headway: Int) -> Bool {
  min(lag_leaving(first, second, delay), lag_arriving(first, second, delay)) >= headway
    or max(lag_leaving(first, second, delay), lag_arriving(first, second, delay)) <= -headway
}

// Whether the train has a track at this time of day, having arrived that day or the day before.
pub spec fn holds_track(stay: Stay, time: Int, clearance: Int) -> Bool {
  end_of(stay.arrives, time) < end_of(stay.arrives, stay.leaves) + clearance
}

pub spec fn is_in_the_way(other: Stay, stay: Stay, time: Int, clearance: Int) -> Bool {
  other.place == stay.place and other.train != stay.train and holds_track(other, time, clearance)
}

// Whether other trains have the main track and all the passing tracks when this one arrives.
pub spec fn finds_no_track(stay: Stay, stays: [Stay], stations: [Station], clearance: Int) -> Bool {
  stations.get(stay.place.station) is some(station)
    and stays.count(other => is_in_the_way(other, stay, stay.arrives, clearance))
      > station.passing_tracks
}

// Whether the train comes after the other and goes before it, where there's no passing track. Of
// two that arrive in the same second, the quicker was behind. Of two that leave, it gets ahead.
pub spec fn passes_through(stay: Stay, other: Stay, stations: [Station]) -> Bool {
  arrives = end_of(other.arrives, stay.arrives)
  leaves = arrives + end_of(stay.arrives, stay.leaves) - stay.arrives
  other_leaves = end_of(other.arrives, other.leaves)
  other.place == stay.place
    and other.train != stay.train
    and stations.get(stay.place.station)?.passing_tracks == 0
    and (other.arrives < arrives or takes_less(stay.run_in, other.run_in))
    and (leaves < other_leaves
      or leaves == other_leaves and takes_less(stay.run_out, other.run_out))
}

spec fn takes_less(first: Int?, second: Int?) -> Bool {
  first is some(seconds) and second is some(other_seconds) and seconds < other_seconds
}

// No overtake falls between `gets_ahead` and `passes_through`. If a train leaves one station behind
// another and is ahead of it two stations on, with no passing track between, one of them says so.
pub proof fn no_overtake_goes_unseen(
  timetable: Timetable,
  one: Size,
  other: Size,
  at: Size,
  other_at: Size,
) {
  require one < timetable.trains.size and other < timetable.trains.size and one != other
  require 0 < at < timetable.trains[one].calls.size - 1
  require 0 < other_at < timetable.trains[other].calls.size - 1

  spec fast = timetable.trains[one]
  spec slow = timetable.trains[other]
  spec lag = end_of(slow.calls[other_at - 1].leaves, fast.calls[at - 1].leaves)
    - slow.calls[other_at - 1].leaves

  claim if fast.direction == slow.direction
      and fast.calls[at].station == slow.calls[other_at].station
      and timetable.stations[fast.calls[at].station].passing_tracks == 0
      and lag > 0
      and lag + time_across(fast, at) < time_across(slow, other_at) {
    gets_ahead(fast.legs(one)[at - 1], slow.legs(other)[other_at - 1])
      or passes_through(fast.stays(one)[at], slow.stays(other)[other_at], timetable.stations)
      or gets_ahead(fast.legs(one)[at], slow.legs(other)[other_at])
  }
}

// How long the train takes from leaving the station before this call to reaching the one after it.
spec fn time_across(train: Train, at: Int) -> Int {
  before = train.calls.get(at - 1) else return 0
  here = train.calls.get(at) else return 0
  after = train.calls.get(at + 1) else return 0
  (end_of(before.leaves, here.arrives) - before.leaves)
    + (end_of(here.arrives, here.leaves) - here.arrives)
    + (end_of(here.leaves, after.arrives) - here.leaves)
}

// Whether all trains on a track stay a headway apart, on any two days, and each has a track at each
// station.
pub spec fn is_safe(traffic: Traffic) -> Bool {
  (every first in traffic.legs {
    every second in traffic.legs {
      if share_a_track(first, second) { clears(second, 0, first, traffic.headway) }
    }
  })
    and every stay in traffic.stays {
      not finds_no_track(stay, traffic.stays, traffic.stations, traffic.clearance)
    }
}

// Whether the leg, run `delay` seconds later, keeps apart from the other one on every day.
pub spec fn clears(leg: Leg, delay: Int, other: Leg, headway: Int) -> Bool {
  every days: Int { keep_apart(other, leg, delay + days * day, headway) }
}

pub spec fn leg_fits(leg: Leg, delay: Int, legs: [Leg], headway: Int) -> Bool {
  every other in legs {
    if other.from == leg.from { clears(leg, delay, other, headway) }
  }
}

pub spec fn tracks_taken(place: Place, time: Int, stays: [Stay], clearance: Int) -> Int {
  stays.count(other => other.place == place and holds_track(other, time, clearance))
}

// Whether the stay, made `delay` seconds later, has a free track in every second that it needs one.
pub spec fn stay_fits(stay: Stay, delay: Int, traffic: Traffic) -> Bool {
  traffic.stations.get(stay.place.station) is some(station) and every time in 0..day {
    if holds_track(stay, (time - delay).floor_mod(day), traffic.clearance) {
      tracks_taken(stay.place, time, traffic.stays, traffic.clearance) <= station.passing_tracks
    }
  }
}

pub spec fn legs_fit(legs: [Leg], delay: Int, traffic: Traffic) -> Bool {
  every leg in legs { leg_fits(leg, delay, traffic.legs, traffic.headway) }
}

pub spec fn stays_fit(stays: [Stay], delay: Int, traffic: Traffic) -> Bool {
  every stay in stays { stay_fits(stay, delay, traffic) }
}

// Whether the train fits from end to end with no waits, if it leaves at this time.
pub spec fn fits_at(time: Time, train: Train, traffic: Traffic) -> Bool {
  delay = time - train.departure()
  legs_fit(train.legs(0), delay, traffic) and stays_fit(train.stays(0), delay, traffic)
}

// Whether the extra may run like this, and then conflicts with nothing at the run's own times.
pub spec fn is_possible(run: Train, allowance: Int, extra: Train, traffic: Traffic) -> Bool {
  run.runs_like(extra, allowance)
    and run.is_round(traffic.step)
    and fits_at(run.departure(), run, traffic)
}

pub spec fn fits_waiting(time: Time, allowance: Int, extra: Train, traffic: Traffic) -> Bool {
  opaque
  any run: Train {
    run.departure() == time and is_possible(run, allowance, extra, traffic)
  }
}

// Whether the run is possible, and no other from the same departure is ever ahead of it.
pub spec fn is_earliest(run: Train, extra: Train, traffic: Traffic) -> Bool {
  is_possible(run, traffic.allowance, extra, traffic) and every other: Train {
    if other.departure() == run.departure()
        and is_possible(other, traffic.allowance, extra, traffic) {
      every at in 0..=extra.calls.size {
        run.waited_before(at, extra) <= other.waited_before(at, extra)
      }
    }
  }
}
