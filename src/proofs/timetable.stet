// How a run's times on the clock follow from its waits, and its waits from its times.
part of timetable

// Whether these are the written train's calls, if it leaves at `time` and waits like this.
pub spec fn are_delayed(calls: [Call], written: Train, time: Time, waited: [Int]) -> Bool {
  delay = time - written.departure()
  calls.size == written.calls.size and waited.size == calls.size + 1 and every at, call in calls {
    call.station == written.calls[at].station
      and call.arrives == (written.calls[at].arrives + delay + waited[at]).floor_mod(clock.day)
      and call.leaves == (written.calls[at].leaves + delay + waited[at + 1]).floor_mod(clock.day)
  }
}

proof fn keeps_its_times(written: Train, calls: [Call], time: Time, waited: [Int]) {
  require written.can_wait(waited) and are_delayed(calls, written, time, waited)
  claim is_run(calls, written.direction) and calls[0].leaves == time
  claim every run: Train {
    if run.calls == calls and run.number == written.number and run.direction == written.direction {
      run.runs_like(written, waited[calls.size]) and run.has_waited(waited, written)
    }
  } by {
    prove every at in 0..=calls.size { run.waited_before(at, written) == waited[at] }
  }

  prove every at, call in calls {
    call.standing_time() == written.calls[at].standing_time() + waited[at + 1] - waited[at]
  }

  prove every at in 1..calls.size {
    clock.elapsed(calls[at - 1].leaves, calls[at].arrives)
      == clock.elapsed(written.calls[at - 1].leaves, written.calls[at].arrives)
  }
}

pub proof fn has_a_run(written: Train, time: Time, waited: [Int]) {
  require written.can_wait(waited)
  claim any run: Train {
    run.departure() == time
      and run.runs_like(written, waited[written.calls.size])
      and run.has_waited(waited, written)
  }

  spec delay = time - written.departure()
  spec calls = range_list(0, written.calls.size).map(at => delayed_call(written, at, delay, waited))
  prove are_delayed(calls, written, time, waited)
  keeps_its_times(written, calls, time, waited)
  spec run = Train { ..written, calls }
  prove run.departure() == time
    and run.runs_like(written, waited[written.calls.size])
    and run.has_waited(waited, written)
}

spec fn delayed_call(written: Train, at: Int, delay: Int, waited: [Int]) -> Call {
  call = written.calls.get(at) else written.calls[0]
  Call {
    station: call.station,
    arrives: (call.arrives + delay + (waited.get(at) else 0)).floor_mod(clock.day),
    leaves: (call.leaves + delay + (waited.get(at + 1) else 0)).floor_mod(clock.day),
  }
}

pub spec fn waits_of(run: Train, written: Train) -> [Int] {
  claim run.has_waited(result, written)

  range_list(0, written.calls.size + 1).map(at => run.waited_before(at, written))
}

pub proof fn is_delayed_by_its_waits(run: Train, written: Train, allowance: Int, waited: [Int]) {
  require run.runs_like(written, allowance) and run.has_waited(waited, written)
  claim written.can_wait(waited) and are_delayed(run.calls, written, run.departure(), waited)
  claim every at in 0..run.calls.size { run.wait_at(at, written) == waited[at + 1] - waited[at] }

  // Running times are kept, so each call's delay follows from that of the call before it.
  prove every at in 0..run.calls.size { is_delayed_at(run, written, at) } by {
    // This is an induction over the calls up to `at`.
    delays_add_up(run, written, allowance, at)
  }
}

spec fn is_delayed_at(run: Train, written: Train, at: Int) -> Bool {
  call = run.calls.get(at) else return false
  due = written.calls.get(at) else return false
  delay = run.departure() - written.departure()
  call.arrives == (due.arrives + delay + run.waited_before(at, written)).floor_mod(clock.day)
    and call.leaves
      == (due.leaves + delay + run.waited_before(at + 1, written)).floor_mod(clock.day)
}

proof fn delays_add_up(run: Train, written: Train, allowance: Int, at: Int) {
  require run.runs_like(written, allowance) and 0 <= at < run.calls.size
  decreases at
  claim is_delayed_at(run, written, at)

  if at > 0 { delays_add_up(run, written, allowance, at - 1) }
}

pub proof fn waits_only_grow(written: Train, waited: [Int], from: Int, to: Int) {
  require written.can_wait(waited) and 0 <= from <= to <= written.calls.size
  decreases to
  claim waited[from] <= waited[to]

  if from < to { waits_only_grow(written, waited, from, to - 1) }
}

// So a step of one second rules out no run, and leaves every answer as it is with no step.
pub proof fn every_second_is_round(train: Train) { claim train.is_round(1) }

// A round time of the written train is still round just if the departure that it goes with is.
proof fn moves_in_step(due: Time, departure: Time, time: Time, waited: Int, step: Step) {
  require clock.is_on_step(due, step) and clock.is_on_step(departure, step)
  claim clock.is_on_step((due + (time - departure) + waited).floor_mod(clock.day), step)
    == clock.is_on_step((time + waited).floor_mod(clock.day), step)
}

// Whether, having waited this long, it runs on like a train that departed at a round time.
pub spec fn is_in_step(run: Train, waited: Int, step: Step) -> Bool {
  clock.is_on_step((run.departure() + waited).floor_mod(clock.day), step)
}

proof fn call_moves_in_step(
  run: Train,
  written: Train,
  allowance: Int,
  waited: [Int],
  at: Int,
  step: Step,
) {
  require run.runs_like(written, allowance) and run.has_waited(waited, written)
  require written.is_round(step) and 0 <= at < run.calls.size
  claim run.is_round_at(at, step)
    == if at == 0 or at == run.calls.size - 1 or written.stops_at(at) {
      is_in_step(run, waited[at], step) and is_in_step(run, waited[at + 1], step)
    }

  is_delayed_by_its_waits(run, written, allowance, waited)
  if at == 0 or at == run.calls.size - 1 or written.stops_at(at) {
    moves_in_step(written.calls[at].arrives, written.departure(), run.departure(), waited[at], step)
    moves_in_step(
      written.calls[at].leaves,
      written.departure(),
      run.departure(),
      waited[at + 1],
      step,
    )
  }
}

// Whether it leaves at a round time wherever it can choose when to.
pub spec fn leaves_in_step(
  run: Train,
  written: Train,
  allowance: Int,
  waited: [Int],
  step: Step,
) -> Bool {
  waited.size == written.calls.size + 1 and every at in 0..written.calls.size {
    if at == 0 or allowance > 0 and written.stops_at(at) { is_in_step(run, waited[at + 1], step) }
  }
}

proof fn keeps_in_step(
  run: Train,
  written: Train,
  allowance: Int,
  waited: [Int],
  at: Int,
  step: Step,
) {
  require written.can_wait(waited) and waited[written.calls.size] <= allowance
  require leaves_in_step(run, written, allowance, waited, step) and 0 <= at <= written.calls.size
  decreases at
  claim is_in_step(run, waited[at], step)

  if at > 0 {
    keeps_in_step(run, written, allowance, waited, at - 1, step)
    waits_only_grow(written, waited, 0, at - 1)
  }
}

pub proof fn stays_round(run: Train, written: Train, allowance: Int, waited: [Int], step: Step) {
  require run.runs_like(written, allowance) and run.has_waited(waited, written)
  require written.is_round(step)
  claim run.is_round(step) == leaves_in_step(run, written, allowance, waited, step)

  if leaves_in_step(run, written, allowance, waited, step) {
    prove every at in 0..run.calls.size { run.is_round_at(at, step) } by {
      call_moves_in_step(run, written, allowance, waited, at, step)
      keeps_in_step(run, written, allowance, waited, at, step)
    }
  }

  if run.is_round(step) {
    prove every at in 0..written.calls.size {
      if at == 0 or written.stops_at(at) { is_in_step(run, waited[at + 1], step) }
    } by {
      call_moves_in_step(run, written, allowance, waited, at, step)
    }
  }
}
