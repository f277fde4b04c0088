// Works out how long the extra has to wait at each stop, for every second at which it could depart.
//
// A time here is always a departure. An extra that leaves at 06:00 and then waits five minutes runs
// on like one that left at 06:05, so from that stop on its time is 06:05.
import ./clock { Time, day }
import ./spans { Span }
import ./timetable { Allowance }

// What's in the extra's way at one of its calls: the times at which it would have no track for its
// written stay, and those at which it couldn't run on to the next station.
pub data Stage { may_wait: Bool, no_track: List<Span>, no_way_on: List<Span> }

// This is more than any allowance.
const too_long = day

pub type Plan {
  pub readonly stages: List<Stage>,
  pub readonly allowance: Allowance,
  // For each departure, the least that it has to wait in all, if that's within the allowance.
  totals: List<Int>,
  // For each stage where it may wait, and each time at which it gets there, how long it does.
  waits: List<List<Int>>,
}

// This works back from the end of the run, since the first chance to leave a stop may lead to a
// station where the extra can't wait long enough.
pub fn Plan.new(take stages: List<Stage>, allowance: Allowance) -> Plan {
  var totals = List.filled(day, 0), waits = List.filled(stages.size, List<Int>())
  for at, stage in reverse stages {
    spans.fill(edit totals, stage.no_way_on, too_long)
    if stage.may_wait {
      (totals, waits[at]) = wait_for_way_on(stage.no_track, totals, allowance)
    } else {
      spans.fill(edit totals, stage.no_track, too_long)
    }
  }

  Plan { stages, allowance, totals, waits }
}

// `onward` has the totals from leaving a stop. Returns those from reaching it, and the waits there.
// Leaving at the first time that leads to the end is best: a later run can't get ahead of that one.
fn wait_for_way_on(
  no_track: [Span],
  onward: [Int],
  allowance: Allowance,
) -> (List<Int>, List<Int>) {
  waits = spans.seconds_until(onward.map(total => total <= allowance))
  until_full = spans.seconds_until(spans.covered(no_track))
  totals = List.filled_by(day, time => {
    wait = waits[time]
    if wait < until_full[time] { wait + onward[clock.after(time, wait)] } else { too_long }
  })

  (totals, waits)
}

// Returns none if the departure doesn't fit.
pub fn Plan.total_wait(self, departure: Time) -> Int? {
  if @totals[departure] <= @allowance { @totals[departure] } else { none }
}

// Returns how long the extra has waited in all as it reaches each call, and as it leaves the last.
pub fn Plan.waited(self, departure: Time) -> List<Int> {
  require @total_wait(departure) is not none

  var waited: List<Int> = [0]
  for at, stage in @stages {
    wait = if stage.may_wait { @waits[at][clock.after(departure, waited[at])] } else { 0 }
    waited.push(waited[at] + wait)
  }

  waited
}
