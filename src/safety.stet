// What it means for trains to be safe, for the claims in other modules. These definitions lay the
// days end to end, and so share none of the program's arithmetic on a clock that goes round.
import ./clock { day }
import ./timetable { Leg, Station, Stay }

// The second at which something ends, counted from the midnight before it starts.
pub spec fn end_of(starts: Int, ends: Int) -> Int {
  if ends >= starts { ends } else { ends + day }
}

// Whether `later` is less than a headway after `earlier`, on the same day or the next.
pub spec fn is_within(earlier: Int, later: Int, headway: Int) -> Bool {
  end_of(earlier, later) - earlier < headway
}

pub spec fn share_a_track(first: Leg, second: Leg) -> Bool {
  first.from == second.from and first.train != second.train
}

// How long after `first` does `second` leave and arrive, if it runs `days` later?
pub spec fn lag_leaving(first: Leg, second: Leg, days: Int) -> Int {
  second.leaves + days * day - first.leaves
}

pub spec fn lag_arriving(first: Leg, second: Leg, days: Int) -> Int {
  end_of(second.leaves, second.arrives) + days * day - end_of(first.leaves, first.arrives)
}

// Whether `fast`, on some day, leaves after `slow` and arrives before it. A leg lasts under a day.
pub spec fn gets_ahead(fast: Leg, slow: Leg) -> Bool {
  lag_leaving(slow, fast, 0) > 0 and lag_arriving(slow, fast, 0) < 0
    or lag_leaving(slow, fast, 1) > 0 and lag_arriving(slow, fast, 1) < 0
}

// Whether one of the two is at least a headway behind the other from end to end.
pub spec fn keep_apart(first: Leg, second: Leg, days: Int, headway: Int) -> Bool {
  min(lag_leaving(first, second, days), lag_arriving(first, second, days)) >= headway
    or max(lag_leaving(first, second, days), lag_arriving(first, second, days)) <= -headway
}

// Whether the train has a track at this time of day, having arrived that day or the day before.
pub spec fn holds_track(stay: Stay, time: Int, clearance: Int) -> Bool {
  end_of(stay.arrives, time) < end_of(stay.arrives, stay.leaves) + clearance
}

pub spec fn is_in_the_way(other: Stay, stay: Stay, time: Int, clearance: Int) -> Bool {
  other.place == stay.place and other.train != stay.train and holds_track(other, time, clearance)
}

// Whether other trains have the main track and all the passing tracks when this one arrives.
pub spec fn finds_no_track(stay: Stay, stays: [Stay], stations: [Station], clearance: Int) -> Bool {
  stations.get(stay.place.station) is some(station)
    and stays.count(other => is_in_the_way(other, stay, stay.arrives, clearance))
      > station.passing_tracks
}
