// Why the ways through the plan's stages are just the runs that conflict with nothing.
part of windows

proof fn clears_once_moved(
  leg: Leg,
  delay: Int,
  moved: Leg,
  moved_delay: Int,
  other: Leg,
  headway: Margin,
) {
  require -day < delay < day and -day < moved_delay < day
  require later(leg.leaves, delay) == later(moved.leaves, moved_delay)
  require leg.running_time() == moved.running_time() and safety.clears(leg, delay, other, headway)
  claim safety.clears(moved, moved_delay, other, headway)

  spec midnights = (leg.leaves + delay).floor_div(day) - (moved.leaves + moved_delay).floor_div(day)
  prove every days: Int {
    safety.keep_apart(other, moved, moved_delay + days * day, headway)
  } by {
    if -5 <= days <= 5 {
      prove safety.keep_apart(other, leg, delay + (days - midnights) * day, headway)
    }
  }
}

proof fn leg_fits_once_moved(leg: Leg, delay: Int, moved: Leg, traffic: Traffic) {
  require -day < delay < day and moved.from == leg.from
  require moved.leaves == later(leg.leaves, delay) and leg.running_time() == moved.running_time()
  claim safety.leg_fits(leg, delay, traffic.legs, traffic.headway)
    == safety.leg_fits(moved, 0, traffic.legs, traffic.headway)

  prove every other in traffic.legs {
    safety.clears(leg, delay, other, traffic.headway)
      == safety.clears(moved, 0, other, traffic.headway)
  } by {
    if safety.clears(leg, delay, other, traffic.headway) {
      clears_once_moved(leg, delay, moved, 0, other, traffic.headway)
    }

    if safety.clears(moved, 0, other, traffic.headway) {
      clears_once_moved(moved, 0, leg, delay, other, traffic.headway)
    }
  }
}

// A stay that's `wait` seconds longer needs a track whenever the written one would, if it came at
// any of those seconds.
proof fn stay_fits_once_held(
  stay: Stay,
  departure: Time,
  time: Time,
  wait: Int,
  held: Stay,
  traffic: Traffic,
) {
  require held.place == stay.place and held.arrives == later(stay.arrives, time - departure)
  require 0 <= wait and held.standing_time() == stay.standing_time() + wait < day / 2
  claim safety.stay_fits(held, 0, traffic) == every second in 0..day {
    if clock.elapsed(time, second) <= wait { safety.stay_fits(stay, second - departure, traffic) }
  }

  if not safety.stay_fits(held, 0, traffic) {
    if every second in 0..day {
      if clock.elapsed(time, second) <= wait { safety.stay_fits(stay, second - departure, traffic) }
    } {
      prove every now in 0..day {
        if safety.holds_track(held, (now - 0).floor_mod(day), traffic.clearance) {
          safety.tracks_taken(stay.place, now, traffic.stays, traffic.clearance)
            <= traffic.stations[stay.place.station].passing_tracks
        }
      } by {
        spec second = later(time, min(clock.elapsed(held.arrives, now), wait))
        prove safety.stay_fits(stay, second - departure, traffic)
        prove safety.holds_track(
          stay,
          (now - (second - departure)).floor_mod(day),
          traffic.clearance,
        )
      }
    }
  }
}

spec fn call_fits(run: Train, at: Int, traffic: Traffic) -> Bool {
  stay = run.stays(0).get(at) else return false
  safety.stay_fits(stay, 0, traffic)
    and if run.legs(0).get(at) is some(leg) {
      safety.leg_fits(leg, 0, traffic.legs, traffic.headway)
    }
}

// Whether the run fits at this call, and leaves it at a round time if it has the choice.
spec fn call_is_right(run: Train, waited: Int, at: Int, stage: Stage, traffic: Traffic) -> Bool {
  call_fits(run, at, traffic)
    and if at == 0 or stage.may_wait {
      clock.is_on_step(later(run.departure(), waited), traffic.step)
    }
}

proof fn call_fits_if_allowed(
  run: Train,
  waited: [Int],
  at: Int,
  stage: Stage,
  extra: Train,
  traffic: Traffic,
) {
  require 0 <= at < extra.calls.size and describes(stage, at, extra, traffic)
  require run.runs_like(extra, traffic.allowance) and run.has_waited(waited, extra)
  claim call_is_right(run, waited[at + 1], at, stage, traffic)
    == stage.allows(later(run.departure(), waited[at]), waited[at + 1] - waited[at])

  is_delayed_by_its_waits(run, extra, traffic.allowance, waited)
  waits_only_grow(extra, waited, at + 1, extra.calls.size)
  spec time = later(run.departure(), waited[at])
  spec wait = waited[at + 1] - waited[at]
  stay_fits_once_held(extra.stays(0)[at], extra.departure(), time, wait, run.stays(0)[at], traffic)
  if at < extra.calls.size - 1 {
    leg_fits_once_moved(
      extra.legs(0)[at],
      later(time, wait) - extra.departure(),
      run.legs(0)[at],
      traffic,
    )
  }
}

proof fn fits_if_a_way(run: Train, waited: [Int], stages: [Stage], extra: Train, traffic: Traffic) {
  require describe(stages, extra, traffic)
  require run.runs_like(extra, traffic.allowance) and run.has_waited(waited, extra)
  claim (safety.fits_at(run.departure(), run, traffic) and run.is_round(traffic.step))
    == is_way(waited, run.departure(), stages)

  stays_round(run, extra, traffic.allowance, waited, traffic.step)
  prove every at in 0..stages.size {
    call_is_right(run, waited[at + 1], at, stages[at], traffic)
      == stages[at].allows(later(run.departure(), waited[at]), waited[at + 1] - waited[at])
  } by {
    call_fits_if_allowed(run, waited, at, stages[at], extra, traffic)
  }
}

proof fn a_way_only_grows(waited: [Int], departure: Time, stages: [Stage], from: Int, to: Int) {
  require is_way(waited, departure, stages) and 0 <= from <= to <= stages.size
  decreases to
  claim waited[from] <= waited[to]

  if from < to { a_way_only_grows(waited, departure, stages, from, to - 1) }
}

proof fn a_way_waits_at_stops(
  waited: [Int],
  departure: Time,
  stages: [Stage],
  extra: Train,
  traffic: Traffic,
) {
  require describe(stages, extra, traffic) and is_way(waited, departure, stages)
  require waited[stages.size] <= traffic.allowance
  claim extra.can_wait(waited)

  prove every at, call in extra.calls {
    spec wait = waited[at + 1] - waited[at]
    wait == 0 or wait > 0 and extra.stops_at(at) and call.standing_time() + wait < day / 2
  } by {
    a_way_only_grows(waited, departure, stages, 0, at)
  }
}

proof fn the_way_is_earliest(runs: Runs, run: Train, waited: [Int]) {
  spec extra = runs.extra
  spec traffic = runs.traffic

  require waited == runs.plan.way(run.departure(), runs.plan.stages.size)
  require is_way(waited, run.departure(), runs.plan.stages)
  require run.runs_like(extra, traffic.allowance) and run.has_waited(waited, extra)

  claim safety.is_earliest(run, extra, traffic)

  fits_if_a_way(run, waited, runs.plan.stages, extra, traffic)
  prove every other: Train {
    if other.departure() == run.departure()
        and safety.is_possible(other, traffic.allowance, extra, traffic) {
      every at in 0..=extra.calls.size {
        run.waited_before(at, extra) <= other.waited_before(at, extra)
      }
    }
  } by {
    spec theirs = waits_of(other, extra)
    prove every call in 0..=extra.calls.size { waited[call] <= theirs[call] } by {
      waiting.no_way_is_ahead(runs.plan, run.departure(), theirs, call)
    }
  }
}

proof fn fits_if_it_can_finish(runs: Runs, time: Time, spare: Int) {
  spec extra = runs.extra
  spec traffic = runs.traffic
  spec stages = runs.plan.stages

  require spare <= traffic.allowance

  claim safety.fits_waiting(time, spare, extra, traffic) == can_finish(stages, 0, time, spare)

  if can_finish(stages, 0, time, spare) {
    spec waited = runs.plan.way(time, stages.size)
    waiting.finds_a_way(runs.plan, time, spare)
    a_way_waits_at_stops(waited, time, stages, extra, traffic)
    has_a_run(extra, time, waited)
    prove every run: Train {
      if run.departure() == time
          and run.runs_like(extra, waited[stages.size])
          and run.has_waited(waited, extra) {
        safety.is_possible(run, spare, extra, traffic)
      }
    } by {
      fits_if_a_way(run, waited, stages, extra, traffic)
    }
  } else {
    prove every run: Train {
      if run.departure() == time and safety.is_possible(run, spare, extra, traffic) {
        can_finish(stages, 0, time, spare)
      }
    } by {
      waiting.a_way_finishes(waits_of(run, extra), time, stages, 0, spare)
    }
  }
}

proof fn fits_if_unhindered(stages: [Stage], time: Time, extra: Train, traffic: Traffic) {
  require describe(stages, extra, traffic)
  require clock.is_on_step(time, traffic.step)
  claim safety.fits_at(time, extra, traffic) == can_finish(stages, 0, time, 0)

  waiting.finishes_unhindered(stages, 0, time)
  spec delay = time - extra.departure()
  prove every at, stay in extra.stays(0) {
    cover(stages[at].no_track, time) == not safety.stay_fits(stay, delay, traffic)
  }

  prove every at, leg in extra.legs(0) {
    cover(stages[at].no_way_on, time)
      == not safety.leg_fits(leg, delay, traffic.legs, traffic.headway)
  }
}

proof fn total_is_right(runs: Runs, time: Time, spare: Int) {
  require spare <= runs.plan.allowance
  claim safety.fits_waiting(time, spare, runs.extra, runs.traffic)
    == (runs.plan.total_wait(time) is some(total) and total <= spare)
  claim if runs.plan.total_wait(time) is some(total) {
    safety.fits_at(time, runs.extra, runs.traffic) == (total == 0)
  }

  fits_if_it_can_finish(runs, time, spare)
  if runs.plan.total_wait(time) is not none {
    prove can_finish(runs.plan.stages, 0, time, runs.plan.allowance)
    fits_if_unhindered(runs.plan.stages, time, runs.extra, runs.traffic)
  }
}

proof fn totals_are_right(runs: Runs) {
  claim every time in 0..day {
    safety.fits_waiting(time, runs.traffic.allowance, runs.extra, runs.traffic)
      == (runs.plan.total_wait(time) is not none)
  } by {
    total_is_right(runs, time, runs.plan.allowance)
  }
}

// Whether they all fit, and either all have to wait or none does.
spec fn are_alike(departures: Span, plan: Plan) -> Bool {
  (every time in 0..day {
    if departures.covers(time) { plan.total_wait(time) == 0 }
  })
    or every time in 0..day {
      if departures.covers(time) { (plan.total_wait(time) else 0) > 0 }
    }
}

spec fn is_least_of_first(count: Int, least_at: Time, start: Time, plan: Plan) -> Bool {
  least = plan.total_wait(least_at) else 0
  every time in 0..day {
    total = plan.total_wait(time) else 0
    (if clock.elapsed(start, time) < count { least <= total })
      and if clock.elapsed(start, time) < clock.elapsed(start, least_at) { least < total }
  }
}

proof fn least_is_true(window: Window, runs: Runs) {
  spec departures = window.departures

  require are_alike(departures, runs.plan) and departures.covers(window.least_at)
  require runs.plan.total_wait(window.least_at) == window.least_wait
  require is_least_of_first(departures.length, window.least_at, departures.start, runs.plan)

  claim is_true(window, runs.extra, runs.traffic)

  prove every time in 0..day {
    spec total = runs.plan.total_wait(time)
    (if total is not none {
      safety.fits_at(time, runs.extra, runs.traffic) == (total == 0)
    })
      and safety.fits_waiting(time, window.least_wait, runs.extra, runs.traffic)
        == (total is some(seconds) and seconds <= window.least_wait)
      and safety.fits_waiting(time, window.least_wait - 1, runs.extra, runs.traffic)
        == (total is some(less) and less < window.least_wait)
  } by {
    total_is_right(runs, time, window.least_wait - 1)
  }
}
