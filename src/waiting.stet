// Works out how long the extra has to wait at each stop, for every second at which it could depart.
//
// A time here is always a departure. An extra that leaves at 06:00 and then waits five minutes runs
// on like one that left at 06:05, so from that stop on its time is 06:05.
part proofs/waiting

import ./clock { Time, day }
import ./spans { Span, cover }
import ./timetable { Allowance }

// What's in the extra's way at one of its calls: the times at which it would have no track for its
// written stay, and those at which it couldn't run on to the next station.
pub data Stage { may_wait: Bool, no_track: List<Span>, no_way_on: List<Span> }

pub spec fn later(time: Int, seconds: Int) -> Time { (time + seconds).floor_mod(day) }

// Whether the extra, having got here at `time`, can wait just this long and then run on.
pub spec fn Stage.allows(self, time: Time, wait: Int) -> Bool {
  (wait == 0 or wait > 0 and @may_wait)
    and (every second in 0..day {
      if cover(@no_track, second) { clock.elapsed(time, second) > wait }
    })
    and not cover(@no_way_on, later(time, wait))
}

// Whether some choice of waits, of no more than `spare` in all, gets it from this stage to the end.
pub spec fn can_finish(stages: [Stage], at: Int, time: Time, spare: Int) -> Bool {
  decreases stages.size - at

  if not (0 <= at < stages.size) { return spare >= 0 }
  any wait in 0..=spare {
    stages[at].allows(time, wait) and can_finish(stages, at + 1, later(time, wait), spare - wait)
  }
}

// Whether these waits get it from end to end. They're in the form that `Plan.waited` returns.
pub spec fn is_way(waited: [Int], departure: Time, stages: [Stage]) -> Bool {
  waited.size == stages.size + 1 and waited[0] == 0 and every at, stage in stages {
    stage.allows(later(departure, waited[at]), waited[at + 1] - waited[at])
  }
}

// This is more than any allowance.
const too_long = day

pub type Plan {
  pub readonly stages: List<Stage>,
  pub readonly allowance: Allowance,
  // For each departure, the least that it has to wait in all, if that's within the allowance.
  totals: List<Int>,
  // For each stage where it may wait, and each time at which it gets there, how long it does.
  waits: List<List<Int>>,
}
  claim are_least(@totals, @stages, 0, @allowance)
  claim @waits.size == @stages.size and every at, stage in @stages {
    if stage.may_wait { are_first_chances(@waits[at], @stages, at, @allowance) }
  }

// This works back from the end of the run, since the first chance to leave a stop may lead to a
// station where the extra can't wait long enough.
pub fn Plan.new(take stages: List<Stage>, allowance: Allowance) -> Plan {
  claim result.stages == old stages and result.allowance == allowance

  var totals = List.filled(day, 0), waits = List.filled(stages.size, List<Int>())
  for at, stage in reverse stages {
    invariant are_least(totals, stages, at, allowance)

    spec beyond = totals
    spans.fill(edit totals, stage.no_way_on, too_long)
    if stage.may_wait {
      spec onward = totals
      (totals, waits[at]) = wait_for_way_on(stage.no_track, totals, allowance)
      proof least_at_stop(stages, at, allowance, beyond, onward, waits[at], totals)
    } else {
      spans.fill(edit totals, stage.no_track, too_long)
    }
  }

  Plan { stages, allowance, totals, waits }
}

// `onward` has the totals from leaving a stop. Returns those from reaching it, and the waits there.
// Leaving at the first time that leads to the end is best: a later run can't get ahead of that one.
fn wait_for_way_on(
  no_track: [Span],
  onward: [Int],
  allowance: Allowance,
) -> (List<Int>, List<Int>) {
  require onward.size == day
  claim are_worked_out(result.0, result.1, no_track, onward, allowance)

  waits = spans.seconds_until(onward.map(total => total <= allowance))
  until_full = spans.seconds_until(spans.covered(no_track))
  totals = List.filled_by(day, time => {
    wait = waits[time]
    if wait < until_full[time] { wait + onward[clock.after(time, wait)] } else { too_long }
  })

  (totals, waits)
}

// Returns none if the departure doesn't fit.
pub fn Plan.total_wait(self, departure: Time) -> Int? {
  claim if result is some(total) { 0 <= total <= @allowance }
  claim every spare in 0..=@allowance {
    can_finish(@stages, 0, departure, spare) == (result is some(total) and total <= spare)
  }

  if @totals[departure] <= @allowance { @totals[departure] } else { none }
}

// Returns how long the extra has waited in all as it reaches each call, and as it leaves the last.
pub fn Plan.waited(self, departure: Time) -> List<Int> {
  require @total_wait(departure) is not none
  claim result == @way(departure, @stages.size)

  var waited: List<Int> = [0]
  for at, stage in @stages {
    wait = if stage.may_wait { @waits[at][clock.after(departure, waited[at])] } else { 0 }
    waited.push(waited[at] + wait)
  }

  waited
}

// What `waited` has after this many stages.
pub spec fn Plan.way(self, departure: Time, count: Int) -> [Int] {
  claim if 0 <= count <= @stages.size { result.size == count + 1 }

  if not (0 < count <= @stages.size) { return [0] }
  before = @way(departure, count - 1)
  before + [before[count - 1] + @wait_at(count - 1, later(departure, before[count - 1]))]
}

spec fn Plan.wait_at(self, at: Int, time: Time) -> Int {
  if @stages.get(at)?.may_wait == true { @waits.get(at)?.get(time) else 0 } else { 0 }
}
