// Finds the times at which one more train could depart. Each train in its way rules out a span of
// departures, and the windows are what's left of the day.
import ./clock { Time, day }
import ./safety
import ./spans { Span, cover }
import ./timetable { Leg, Margin, Place, Station, Stay, Timetable, Traffic, Train }

// The extra keeps the running and stopping times that it's written with.
pub fn find(timetable: Timetable, extra: Train) -> List<Span> {
  // A second is in a window exactly if the extra, leaving then, fits from end to end.
  claim every time in 0..day {
    spec delay = time - extra.calls[0].leaves
    cover(result, time)
      == (safety.legs_fit(extra.legs(timetable.trains.size), delay, timetable.traffic())
        and safety.stays_fit(extra.stays(timetable.trains.size), delay, timetable.traffic()))
  }

  traffic = timetable.traffic()
  position = timetable.trains.size
  on_the_line = ruled_out_on_the_line(extra.legs(position), extra.departure(), traffic)
  at_stations = ruled_out_at_stations(extra.stays(position), extra.departure(), traffic)
  spans.gaps(on_the_line + at_stations)
}

// Here and below, `departure` is when the extra starts its run as it's written.
fn ruled_out_on_the_line(extra: [Leg], departure: Time, traffic: Traffic) -> List<Span> {
  claim every time in 0..day {
    cover(result, time) == not safety.legs_fit(extra, time - departure, traffic)
  }

  var ruled_out = List<Span>()
  for leg in extra {
    ruled_out += ruled_out_on_track(leg, departure, traffic.legs, traffic.headway)
  }

  ruled_out
}

fn ruled_out_on_track(leg: Leg, departure: Time, legs: [Leg], headway: Margin) -> List<Span> {
  claim every time in 0..day {
    cover(result, time) == not safety.leg_fits(leg, time - departure, legs, headway)
  }

  var ruled_out = List<Span>()
  for other in legs {
    if other.from == leg.from {
      ruled_out.push(ruled_out_by_leg(leg, departure, other, headway))
    }
  }

  ruled_out
}

// To go first, the extra needs a headway, and as long again as it loses to the other train on this
// leg. To go second, it needs a headway and as long as it gains.
fn ruled_out_by_leg(leg: Leg, departure: Time, other: Leg, headway: Margin) -> Span {
  claim every time in 0..day {
    result.covers(time) == not safety.clears(leg, time - departure, other, headway)
  }

  loses = leg.running_time() - other.running_time()
  needs_ahead = headway + max(loses, 0)
  needs_behind = headway + max(-loses, 0)
  side_by_side = other.leaves - leg.leaves
  first = side_by_side - needs_ahead + 1
  span = Span { start: clock.after(departure, first), length: needs_ahead + needs_behind - 1 }

  // A departure in the span is too close on the day that puts it just after `first`.
  prove every time in 0..day {
    spec days = -(time - departure - first).floor_div(day)
    if span.covers(time) {
      not safety.keep_apart(other, leg, time - departure + days * day, headway)
    }
  }

  span
}

fn ruled_out_at_stations(extra: [Stay], departure: Time, traffic: Traffic) -> List<Span> {
  claim every time in 0..day {
    cover(result, time) == not safety.stays_fit(extra, time - departure, traffic)
  }

  var ruled_out = List<Span>()
  for stay in extra { ruled_out += ruled_out_at_station(stay, departure, traffic) }

  ruled_out
}

fn ruled_out_at_station(stay: Stay, departure: Time, traffic: Traffic) -> List<Span> {
  claim every time in 0..day {
    cover(result, time) == not safety.stay_fits(stay, time - departure, traffic)
  }

  clearance = traffic.clearance
  full = when_full(stay.place, traffic.stations[stay.place.station], traffic.stays, clearance)
  var ruled_out = List<Span>()
  for span in full {
    ruled_out.push(ruled_out_while_full(stay, departure, span, clearance))
  }

  ruled_out
}

// Returns the spans in which every track is taken.
fn when_full(place: Place, station: Station, stays: [Stay], clearance: Margin) -> List<Span> {
  claim every time in 0..day {
    cover(result, time)
      == (safety.tracks_taken(place, time, stays, clearance) > station.passing_tracks)
  }

  var held = List<Span>()
  for at, stay in stays {
    invariant every time in 0..day {
      held.count(span => span.covers(time))
        == safety.tracks_taken(place, time, stays[..at], clearance)
    }

    if stay.place == place {
      held.push(Span { start: stay.arrives, length: stay.holding_time(clearance) })
    }
  }

  spans.deeper_than(held, station.passing_tracks)
}

spec fn runs_into(stay: Stay, delay: Int, full: Span, clearance: Int) -> Bool {
  any time in 0..day {
    full.covers(time) and safety.holds_track(stay, (time - delay).floor_mod(day), clearance)
  }
}

// The extra has to be clear before the station fills, or else arrive once a track is free.
fn ruled_out_while_full(stay: Stay, departure: Time, full: Span, clearance: Margin) -> Span {
  claim every time in 0..day {
    result.covers(time) == runs_into(stay, time - departure, full, clearance)
  }

  holds_for = stay.holding_time(clearance)
  span = Span {
    start: clock.after(departure, full.start - stay.arrives - holds_for + 1),
    length: full.length + holds_for - 1,
  }

  // If they overlap, they do so when the extra arrives or when the station fills.
  prove every time in 0..day {
    if span.covers(time) { runs_into(stay, time - departure, full, clearance) }
  } by {
    spec arrival = (stay.arrives + time - departure).floor_mod(day)
    spec meeting = if full.covers(arrival) { arrival } else { full.start }
    prove if span.covers(time) {
      full.covers(meeting)
        and safety.holds_track(stay, (meeting - (time - departure)).floor_mod(day), clearance)
    }
  }

  span
}
