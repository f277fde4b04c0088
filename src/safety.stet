// What it means for trains to be safe, for the claims in other modules. These definitions lay the
// days end to end, and so share none of the program's arithmetic on a clock that goes round.
import ./clock { day }
import ./timetable { Leg }

// The second at which something ends, counted from the midnight before it starts.
pub spec fn end_of(starts: Int, ends: Int) -> Int {
  if ends >= starts { ends } else { ends + day }
}

// Whether `later` is less than a headway after `earlier`, on the same day or the next.
pub spec fn is_within(earlier: Int, later: Int, headway: Int) -> Bool {
  end_of(earlier, later) - earlier < headway
}

pub spec fn share_a_track(first: Leg, second: Leg) -> Bool {
  first.from == second.from and first.train != second.train
}

// How long after `first` does `second` leave and arrive, if it runs `days` later?
pub spec fn lag_leaving(first: Leg, second: Leg, days: Int) -> Int {
  second.leaves + days * day - first.leaves
}

pub spec fn lag_arriving(first: Leg, second: Leg, days: Int) -> Int {
  end_of(second.leaves, second.arrives) + days * day - end_of(first.leaves, first.arrives)
}

// Whether `fast`, on some day, leaves after `slow` and arrives before it. A leg lasts under a day.
pub spec fn gets_ahead(fast: Leg, slow: Leg) -> Bool {
  lag_leaving(slow, fast, 0) > 0 and lag_arriving(slow, fast, 0) < 0
    or lag_leaving(slow, fast, 1) > 0 and lag_arriving(slow, fast, 1) < 0
}

// Whether one of the two is at least a headway behind the other from end to end.
pub spec fn keep_apart(first: Leg, second: Leg, days: Int, headway: Int) -> Bool {
  min(lag_leaving(first, second, days), lag_arriving(first, second, days)) >= headway
    or max(lag_leaving(first, second, days), lag_arriving(first, second, days)) <= -headway
}
