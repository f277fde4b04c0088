// Finds the times at which one more train could depart. Each train in its way rules out a span of
// departures, and the windows are what's left of the day, or can be got round by waiting.
import ./clock { Time, day }
import ./safety
import ./spans { Span, cover }
import ./timetable { Leg, Margin, Place, Station, Stay, Timetable, Traffic, Train }
import ./waiting { Plan, Stage }

// Either all of a window's departures have to wait, or none does and its least wait is 0.
// `least_at` is the first of them that has the least wait.
pub data Window { departures: Span, least_wait: Int, least_at: Time }

pub fn Window.has_to_wait(self) -> Bool { @least_wait > 0 }

// The windows have just the departures that fit, and each is true to its least wait.
pub spec fn are_right(windows: [Window], extra: Train, timetable: Timetable) -> Bool {
  (every time in 0..day {
    (any window in windows { window.departures.covers(time) })
      == safety.fits_waiting(time, timetable.allowance, extra, timetable)
  }) and every window in windows { is_true(window, extra, timetable) }
}

spec fn is_true(window: Window, extra: Train, timetable: Timetable) -> Bool {
  Window { departures, least_wait, least_at } = window
  departures.covers(least_at)
    and safety.fits_waiting(least_at, least_wait, extra, timetable)
    and every time in 0..day {
      is_sooner = clock.elapsed(departures.start, time) < clock.elapsed(departures.start, least_at)
      if departures.covers(time) {
        window.has_to_wait() == not safety.fits_at(time, extra, timetable)
          and not safety.fits_waiting(time, least_wait - 1, extra, timetable)
          and not (is_sooner and safety.fits_waiting(time, least_wait, extra, timetable))
      }
    }
}

// Whether it's the earliest run from the first departure that fits, or none if nothing does.
pub spec fn is_first_fit(found: Train?, wanted: Time, extra: Train, timetable: Timetable) -> Bool {
  (if found is some(run) { safety.is_earliest(run, extra, timetable) }) and every time in 0..day {
    if safety.fits_waiting(time, timetable.allowance, extra, timetable) {
      found is some(run) and clock.elapsed(wanted, run.departure()) <= clock.elapsed(wanted, time)
    }
  }
}

// The run that the extra takes from each departure that fits.
pub type Runs { pub readonly extra: Train, pub readonly plan: Plan }

pub fn Runs.new(timetable: Timetable, extra: Train) -> Runs {
  Runs { extra, plan: Plan(stages_of(extra, timetable), timetable.allowance) }
}

pub fn Runs.from(self, departure: Time) -> Train {
  @extra.departing_at(departure, @plan.waited(departure))
}

// Returns the run at the first departure that fits, from `wanted` on.
pub fn Runs.first_from(self, wanted: Time) -> Train? {
  for seconds in 0..day {
    departure = clock.after(wanted, seconds)
    if @plan.total_wait(departure) is not none { return @from(departure) }
  }

  none
}

pub fn Runs.windows(self) -> List<Window> {
  totals = List.filled_by(day, time => @plan.total_wait(time))
  straight = spans.runs(totals.map(total => total == 0))
  waiting = spans.runs(totals.map(total => total is some(seconds) and seconds > 0))
  (straight + waiting).map(departures => window_of(departures, @plan))
}

fn window_of(departures: Span, plan: Plan) -> Window {
  var least_at = departures.start
  for seconds in 1..departures.length {
    time = clock.after(departures.start, seconds)
    if wait_from(time, plan) < wait_from(least_at, plan) { least_at = time }
  }

  Window { departures, least_wait: wait_from(least_at, plan), least_at }
}

fn wait_from(departure: Time, plan: Plan) -> Int {
  plan.total_wait(departure) else panic("every departure in a window fits")
}

fn stages_of(extra: Train, timetable: Timetable) -> List<Stage> {
  traffic = timetable.traffic()
  legs = extra.legs(timetable.trains.size)
  stays = extra.stays(timetable.trains.size)
  List.filled_by(stays.size, at => Stage {
    may_wait: timetable.allowance > 0 and extra.stops_at(at),
    no_track: ruled_out_at_station(stays[at], extra.departure(), traffic),
    no_way_on: if legs.get(at) is some(leg) {
      ruled_out_on_track(leg, extra.departure(), traffic.legs, traffic.headway)
    } else {
      []
    },
  })
}

// Here and below, `departure` is when the extra starts its run as it's written.
fn ruled_out_on_track(leg: Leg, departure: Time, legs: [Leg], headway: Margin) -> List<Span> {
  claim every time in 0..day {
    cover(result, time) == not safety.leg_fits(leg, time - departure, legs, headway)
  }

  var ruled_out = List<Span>()
  for other in legs {
    if other.from == leg.from {
      ruled_out.push(ruled_out_by_leg(leg, departure, other, headway))
    }
  }

  ruled_out
}

// To go first, the extra needs a headway, and as long again as it loses to the other train on this
// leg. To go second, it needs a headway and as long as it gains.
fn ruled_out_by_leg(leg: Leg, departure: Time, other: Leg, headway: Margin) -> Span {
  claim every time in 0..day {
    result.covers(time) == not safety.clears(leg, time - departure, other, headway)
  }

  loses = leg.running_time() - other.running_time()
  needs_ahead = headway + max(loses, 0)
  needs_behind = headway + max(-loses, 0)
  side_by_side = other.leaves - leg.leaves
  first = side_by_side - needs_ahead + 1
  span = Span { start: clock.after(departure, first), length: needs_ahead + needs_behind - 1 }

  // A departure in the span is too close on the day that puts it just after `first`.
  prove every time in 0..day {
    spec days = -(time - departure - first).floor_div(day)
    if span.covers(time) {
      not safety.keep_apart(other, leg, time - departure + days * day, headway)
    }
  }

  span
}

fn ruled_out_at_station(stay: Stay, departure: Time, traffic: Traffic) -> List<Span> {
  claim every time in 0..day {
    cover(result, time) == not safety.stay_fits(stay, time - departure, traffic)
  }

  clearance = traffic.clearance
  full = when_full(stay.place, traffic.stations[stay.place.station], traffic.stays, clearance)
  var ruled_out = List<Span>()
  for span in full {
    ruled_out.push(ruled_out_while_full(stay, departure, span, clearance))
  }

  ruled_out
}

// Returns the spans in which every track is taken.
fn when_full(place: Place, station: Station, stays: [Stay], clearance: Margin) -> List<Span> {
  claim every time in 0..day {
    cover(result, time)
      == (safety.tracks_taken(place, time, stays, clearance) > station.passing_tracks)
  }

  var held = List<Span>()
  for at, stay in stays {
    invariant every time in 0..day {
      held.count(span => span.covers(time))
        == safety.tracks_taken(place, time, stays[..at], clearance)
    }

    if stay.place == place {
      held.push(Span { start: stay.arrives, length: stay.holding_time(clearance) })
    }
  }

  spans.deeper_than(held, station.passing_tracks)
}

spec fn runs_into(stay: Stay, delay: Int, full: Span, clearance: Int) -> Bool {
  any time in 0..day {
    full.covers(time) and safety.holds_track(stay, (time - delay).floor_mod(day), clearance)
  }
}

// The extra has to be clear before the station fills, or else arrive once a track is free.
fn ruled_out_while_full(stay: Stay, departure: Time, full: Span, clearance: Margin) -> Span {
  claim every time in 0..day {
    result.covers(time) == runs_into(stay, time - departure, full, clearance)
  }

  holds_for = stay.holding_time(clearance)
  span = Span {
    start: clock.after(departure, full.start - stay.arrives - holds_for + 1),
    length: full.length + holds_for - 1,
  }

  // If they overlap, they do so when the extra arrives or when the station fills.
  prove every time in 0..day {
    if span.covers(time) { runs_into(stay, time - departure, full, clearance) }
  } by {
    spec arrival = (stay.arrives + time - departure).floor_mod(day)
    spec meeting = if full.covers(arrival) { arrival } else { full.start }
    prove if span.covers(time) {
      full.covers(meeting)
        and safety.holds_track(stay, (meeting - (time - departure)).floor_mod(day), clearance)
    }
  }

  span
}
