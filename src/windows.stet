// Finds the times at which one more train could depart. Each train in its way rules out a span of
// departures, and the windows are what's left of the day, or can be got round by waiting.
part proofs/windows

import ./clock { Step, Time, day }
import ./safety
import ./spans { Span, cover }
import ./timetable {
  Leg, Margin, Place, Station, Stay, Timetable, Traffic, Train, has_a_run, is_delayed_by_its_waits,
  stays_round, waits_of, waits_only_grow,
}
import ./waiting { Plan, Stage, can_finish, is_way, later }

// Either all of a window's departures have to wait, or none does and its least wait is 0.
// `least_at` is the first of them that has the least wait.
pub data Window { departures: Span, least_wait: Int, least_at: Time }

pub fn Window.has_to_wait(self) -> Bool { @least_wait > 0 }

// The windows have just the departures that fit, and each is true to its least wait.
pub spec fn are_right(windows: [Window], extra: Train, traffic: Traffic) -> Bool {
  (every time in 0..day {
    (any window in windows { window.departures.covers(time) })
      == safety.fits_waiting(time, traffic.allowance, extra, traffic)
  }) and every window in windows { is_true(window, extra, traffic) }
}

spec fn is_true(window: Window, extra: Train, traffic: Traffic) -> Bool {
  opaque
  Window { departures, least_wait, least_at } = window
  departures.covers(least_at)
    and safety.fits_waiting(least_at, least_wait, extra, traffic)
    and every time in 0..day {
      is_sooner = clock.elapsed(departures.start, time) < clock.elapsed(departures.start, least_at)
      if departures.covers(time) {
        window.has_to_wait() == not safety.fits_at(time, extra, traffic)
          and not safety.fits_waiting(time, least_wait - 1, extra, traffic)
          and not (is_sooner and safety.fits_waiting(time, least_wait, extra, traffic))
      }
    }
}

// Whether it's the earliest run from the first departure that fits, or none if nothing does.
pub spec fn is_first_fit(found: Train?, wanted: Time, extra: Train, traffic: Traffic) -> Bool {
  (if found is some(run) { safety.is_earliest(run, extra, traffic) }) and every time in 0..day {
    if safety.fits_waiting(time, traffic.allowance, extra, traffic) {
      found is some(run) and clock.elapsed(wanted, run.departure()) <= clock.elapsed(wanted, time)
    }
  }
}

// The run that the extra takes from each departure that fits.
pub type Runs {
  pub readonly extra: Train,
  pub readonly plan: Plan,
  pub readonly traffic: ProofOnly<Traffic>,
}
  claim @plan.allowance == @traffic.allowance and describe(@plan.stages, @extra, @traffic)

pub fn Runs.new(timetable: Timetable, extra: Train, step: Step = 1) -> Runs {
  proved require timetable.extra == extra and extra.is_round(step)
  claim result.extra == extra and result.traffic == timetable.traffic(step)

  traffic = timetable.traffic(step)
  plan = Plan(stages_of(extra, traffic), traffic.allowance)
  Runs { extra, plan, traffic: proof_only(traffic) }
}

pub fn Runs.from(self, departure: Time) -> Train {
  require @plan.total_wait(departure) is not none
  claim result.departure() == departure and safety.is_earliest(result, @extra, @traffic)

  waited = @plan.waited(departure)
  proof waiting.finds_a_way(@plan, departure, @plan.allowance)
  proof a_way_waits_at_stops(waited, departure, @plan.stages, @extra, @traffic)
  run = @extra.departing_at(departure, waited)
  proof the_way_is_earliest(self, run, waited)
  run
}

// Returns the run at the first departure that fits, from `wanted` on.
pub fn Runs.first_from(self, wanted: Time) -> Train? {
  claim is_first_fit(result, wanted, @extra, @traffic)

  proof totals_are_right(self)
  for seconds in 0..day {
    invariant every time in 0..day {
      if clock.elapsed(wanted, time) < seconds { @plan.total_wait(time) is none }
    }

    departure = clock.after(wanted, seconds)
    if @plan.total_wait(departure) is not none { return @from(departure) }
  }

  none
}

pub fn Runs.windows(self) -> List<Window> {
  claim are_right(result, @extra, @traffic)

  proof totals_are_right(self)
  totals = List.filled_by(day, time => @plan.total_wait(time))
  straight = spans.runs(totals.map(total => total == 0))
  held = spans.runs(totals.map(total => total is some(seconds) and seconds > 0))
  both = straight + held
  found = both.map(departures => window_of(departures, self))
  prove every time in 0..day {
    (any window in found { window.departures.covers(time) }) == cover(both, time)
  }

  found
}

fn window_of(departures: Span, runs: Runs) -> Window {
  proved require are_alike(departures, runs.plan)
  claim result.departures == departures and is_true(result, runs.extra, runs.traffic)

  plan = runs.plan
  var least_at = departures.start
  for seconds in 1..departures.length {
    // Only a shorter wait replaces the best so far, so a tie goes to the first.
    invariant is_least_of_first(seconds, least_at, departures.start, plan)

    time = clock.after(departures.start, seconds)
    if wait_from(time, plan) < wait_from(least_at, plan) { least_at = time }
  }

  window = Window { departures, least_wait: wait_from(least_at, plan), least_at }
  proof least_is_true(window, runs)
  window
}

fn wait_from(departure: Time, plan: Plan) -> Int {
  plan.total_wait(departure) else panic("every departure in a window fits")
}

// Whether each stage has just the times at which the extra, as it's written, doesn't fit there,
// and those that it may not choose because they aren't round.
spec fn describe(stages: [Stage], extra: Train, traffic: Traffic) -> Bool {
  extra.can_spend(traffic.allowance)
    and extra.is_round(traffic.step)
    and stages.size == extra.calls.size
    and every at, stage in stages { describes(stage, at, extra, traffic) }
}

spec fn describes(stage: Stage, at: Int, extra: Train, traffic: Traffic) -> Bool {
  stay = extra.stays(0).get(at) else return false
  stage.may_wait == (traffic.allowance > 0 and extra.stops_at(at))
    and are_without_track(stage.no_track, stay, extra.departure(), traffic)
    and if extra.legs(0).get(at) is some(leg) {
      are_without_way(stage.no_way_on, leg, at == 0 or stage.may_wait, extra.departure(), traffic)
    } else {
      stage.no_way_on.is_empty()
    }
}

spec fn are_without_track(times: [Span], stay: Stay, departure: Time, traffic: Traffic) -> Bool {
  every time in 0..day {
    cover(times, time) == not safety.stay_fits(stay, time - departure, traffic)
  }
}

spec fn are_without_way(
  times: [Span],
  leg: Leg,
  can_choose: Bool,
  departure: Time,
  traffic: Traffic,
) -> Bool {
  every time in 0..day {
    is_odd = can_choose and not clock.is_on_step(time, traffic.step)
    cover(times, time)
      == (is_odd or not safety.leg_fits(leg, time - departure, traffic.legs, traffic.headway))
  }
}

fn stages_of(extra: Train, traffic: Traffic) -> List<Stage> {
  proved require extra.can_spend(traffic.allowance) and extra.is_round(traffic.step)
  claim describe(result, extra, traffic)

  legs = extra.legs(0)
  stays = extra.stays(0)
  not_round = spans.between_steps(traffic.step)
  List.filled_by(stays.size, at => {
    may_wait = traffic.allowance > 0 and extra.stops_at(at)
    no_track = ruled_out_at_station(stays[at], extra.departure(), traffic)
    leg = legs.get(at) else return Stage { may_wait, no_track, no_way_on: [] }
    var no_way_on = ruled_out_on_track(leg, extra.departure(), traffic.legs, traffic.headway)

    // Wherever it can choose when to leave, it has to choose a round time. The rest follow.
    if at == 0 or may_wait { no_way_on.extend(not_round) }
    Stage { may_wait, no_track, no_way_on }
  })
}

// Here and below, `departure` is when the extra starts its run as it's written.
fn ruled_out_on_track(leg: Leg, departure: Time, legs: [Leg], headway: Margin) -> List<Span> {
  claim every time in 0..day {
    cover(result, time) == not safety.leg_fits(leg, time - departure, legs, headway)
  }

  var ruled_out = List<Span>()
  for other in legs {
    if other.from == leg.from {
      ruled_out.push(ruled_out_by_leg(leg, departure, other, headway))
    }
  }

  ruled_out
}

// To go first, the extra needs a headway, and as long again as it loses to the other train on this
// leg. To go second, it needs a headway and as long as it gains.
fn ruled_out_by_leg(leg: Leg, departure: Time, other: Leg, headway: Margin) -> Span {
  claim every time in 0..day {
    result.covers(time) == not safety.clears(leg, time - departure, other, headway)
  }

  loses = leg.running_time() - other.running_time()
  needs_ahead = headway + max(loses, 0)
  needs_behind = headway + max(-loses, 0)
  side_by_side = other.leaves - leg.leaves
  first = side_by_side - needs_ahead + 1
  span = Span { start: clock.after(departure, first), length: needs_ahead + needs_behind - 1 }

  // A departure in the span is too close on the day that puts it just after `first`.
  prove every time in 0..day {
    spec days = -(time - departure - first).floor_div(day)
    if span.covers(time) {
      not safety.keep_apart(other, leg, time - departure + days * day, headway)
    }
  }

  span
}

fn ruled_out_at_station(stay: Stay, departure: Time, traffic: Traffic) -> List<Span> {
  claim every time in 0..day {
    cover(result, time) == not safety.stay_fits(stay, time - departure, traffic)
  }

  clearance = traffic.clearance
  full = when_full(stay.place, traffic.stations[stay.place.station], traffic.stays, clearance)
  var ruled_out = List<Span>()
  for span in full {
    ruled_out.push(ruled_out_while_full(stay, departure, span, clearance))
  }

  ruled_out
}

// Returns the spans in which every track is taken.
fn when_full(place: Place, station: Station, stays: [Stay], clearance: Margin) -> List<Span> {
  claim every time in 0..day {
    cover(result, time)
      == (safety.tracks_taken(place, time, stays, clearance) > station.passing_tracks)
  }

  var held = List<Span>()
  for at, stay in stays {
    invariant every time in 0..day {
      held.count(span => span.covers(time))
        == safety.tracks_taken(place, time, stays[..at], clearance)
    }

    if stay.place == place {
      held.push(Span { start: stay.arrives, length: stay.holding_time(clearance) })
    }
  }

  spans.deeper_than(held, station.passing_tracks)
}

spec fn runs_into(stay: Stay, delay: Int, full: Span, clearance: Int) -> Bool {
  any time in 0..day {
    full.covers(time) and safety.holds_track(stay, (time - delay).floor_mod(day), clearance)
  }
}

// The extra has to be clear before the station fills, or else arrive once a track is free.
fn ruled_out_while_full(stay: Stay, departure: Time, full: Span, clearance: Margin) -> Span {
  claim every time in 0..day {
    result.covers(time) == runs_into(stay, time - departure, full, clearance)
  }

  holds_for = stay.holding_time(clearance)
  span = Span {
    start: clock.after(departure, full.start - stay.arrives - holds_for + 1),
    length: full.length + holds_for - 1,
  }

  // If they overlap, they do so when the extra arrives or when the station fills.
  prove every time in 0..day {
    if span.covers(time) { runs_into(stay, time - departure, full, clearance) }
  } by {
    spec arrival = (stay.arrives + time - departure).floor_mod(day)
    spec meeting = if full.covers(arrival) { arrival } else { full.start }
    prove if span.covers(time) {
      full.covers(meeting)
        and safety.holds_track(stay, (meeting - (time - departure)).floor_mod(day), clearance)
    }
  }

  span
}
