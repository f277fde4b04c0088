// What it means for marks to be true to the conflicts that were found, for the claims in other
// modules. These definitions cover a reason's place, time, kind and trains, but not its words.
import ./clock
import ./conflicts { Conflict, Conflicts, End, NoTrack }
import ./marks { Mark, Reason, Spot }
import ./timetable { Leg, Station, Stay, Timetable }

// No conflict is lost, and no mark is made up.
pub spec fn account_for(marks: [Mark], found: Conflicts, timetable: Timetable) -> Bool {
  (every conflict in found.between_stations {
    any mark in marks {
      any reason in mark.reasons { tells_of(reason, conflict, timetable.stations) }
    }
  })
    and (every conflict in found.at_stations {
      any mark in marks {
        any reason in mark.reasons { tells_of_stay(reason, conflict, timetable) }
      }
    })
    and every mark in marks {
      is_true_to_reasons(mark, timetable.stations)
        and every reason in mark.reasons { is_among(reason, found, timetable.stations) }
    }
}

// A mark is where its reasons are, and has the kind of the most serious.
pub spec fn is_true_to_reasons(mark: Mark, stations: [Station]) -> Bool {
  stations.get(mark.spot.place.station) is some(station)
    and mark.metres == station.metres + mark.spot.place.direction.step * mark.spot.metres_on
    and (any reason in mark.reasons { reason.kind == mark.kind })
    and every reason in mark.reasons {
      reason.spot == mark.spot and Int(reason.kind) <= Int(mark.kind)
    }
}

pub spec fn is_among(reason: Reason, found: Conflicts, stations: [Station]) -> Bool {
  (any conflict in found.between_stations { tells_of(reason, conflict, stations) })
    or any conflict in found.at_stations { tells_of_no_track(reason, conflict) }
}

// Two trains in the same second may be named either way round.
pub spec fn tells_of(reason: Reason, conflict: Conflict, stations: [Station]) -> Bool {
  trains = (reason.train, reason.other)
  match conflict {
    :too_close(end, behind, ahead) => reason.kind == :too_close
      and is_at_end(reason.spot, end, behind)
      and (trains == (behind.train, ahead.train)
        or end.time_of(behind) == end.time_of(ahead) and trains == (ahead.train, behind.train))
    :overtake(fast, slow) => reason.kind == :overtake
      and is_at_crossing(reason.spot, fast, slow, stations)
      and trains == (fast.train, slow.train)
  }
}

pub spec fn tells_of_no_track(reason: Reason, conflict: NoTrack) -> Bool {
  is_at_arrival(reason.spot, conflict.stay)
    and reason.train == conflict.stay.train
    and if conflict.overtaken is some(standing) {
      reason.kind == :overtake and reason.other == standing.train
    } else {
      reason.kind == :no_track and reason.other == conflict.holder.train
    }
}

// A train with no track may be called too close instead, if keeping the headway would mend both.
pub spec fn tells_of_stay(reason: Reason, conflict: NoTrack, timetable: Timetable) -> Bool {
  tells_of_no_track(reason, conflict)
    or headway_would_mend(conflict, timetable)
      and reason.kind == :too_close
      and is_at_arrival(reason.spot, conflict.stay)
      and (reason.train, reason.other) == (conflict.stay.train, conflict.holder.train)
}

pub spec fn headway_would_mend(conflict: NoTrack, timetable: Timetable) -> Bool {
  timetable.stations.get(conflict.stay.place.station)?.passing_tracks == 0
    and conflict.overtaken is none
    and conflict.holder.arrives == conflict.holder.leaves
    and timetable.clearance <= timetable.headway
}

pub spec fn is_at_arrival(spot: Spot, stay: Stay) -> Bool {
  spot.place == stay.place and spot.metres_on == 0 and spot.time == stay.arrives
}

pub spec fn is_at_end(spot: Spot, end: End, leg: Leg) -> Bool {
  direction = leg.from.direction
  spot.place.direction == direction
    and spot.place.station == leg.from.station + (if end is :arriving { direction.step } else { 0 })
    and spot.metres_on == 0
    and spot.time == end.time_of(leg)
}

// The first whole metre and second at which the fast train has made up the time that it left
// behind.
pub spec fn is_at_crossing(spot: Spot, fast: Leg, slow: Leg, stations: [Station]) -> Bool {
  from = stations.get(slow.from.station) else return false
  to = stations.get(slow.from.station + slow.from.direction.step) else return false
  lag = clock.elapsed(slow.leaves, fast.leaves)
  lead = clock.elapsed(fast.arrives, slow.arrives)
  spot.place == slow.from
    and rounds_up_to(spot.metres_on, (to.metres - from.metres).abs() * lag, lag + lead)
    and rounds_up_to(clock.elapsed(slow.leaves, spot.time), slow.running_time() * lag, lag + lead)
}

pub spec fn rounds_up_to(whole_number: Int, numerator: Int, denominator: Int) -> Bool {
  (whole_number - 1) * denominator < numerator <= whole_number * denominator
}
