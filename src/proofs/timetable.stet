// How a run's times on the clock follow from its waits, and its waits from its times.
part of timetable

// Whether these are the written train's calls, if it leaves at `time` and waits like this.
pub spec fn are_delayed(calls: [Call], written: Train, time: Time, waited: [Int]) -> Bool {
  delay = time - written.departure()
  calls.size == written.calls.size and waited.size == calls.size + 1 and every at, call in calls {
    call.station == written.calls[at].station
      and call.arrives == (written.calls[at].arrives + delay + waited[at]).floor_mod(clock.day)
      and call.leaves == (written.calls[at].leaves + delay + waited[at + 1]).floor_mod(clock.day)
  }
}

proof fn keeps_its_times(written: Train, calls: [Call], time: Time, waited: [Int]) {
  require written.can_wait(waited) and are_delayed(calls, written, time, waited)
  claim is_run(calls, written.direction) and calls[0].leaves == time
  claim every run: Train {
    if run.calls == calls and run.number == written.number and run.direction == written.direction {
      run.runs_like(written, waited[calls.size]) and run.has_waited(waited, written)
    }
  } by {
    prove every at in 0..=calls.size { run.waited_before(at, written) == waited[at] }
  }

  prove every at, call in calls {
    call.standing_time() == written.calls[at].standing_time() + waited[at + 1] - waited[at]
  }

  prove every at in 1..calls.size {
    clock.elapsed(calls[at - 1].leaves, calls[at].arrives)
      == clock.elapsed(written.calls[at - 1].leaves, written.calls[at].arrives)
  }
}

pub proof fn has_a_run(written: Train, time: Time, waited: [Int]) {
  require written.can_wait(waited)
  claim any run: Train {
    run.departure() == time
      and run.runs_like(written, waited[written.calls.size])
      and run.has_waited(waited, written)
  }

  spec delay = time - written.departure()
  spec calls = range_list(0, written.calls.size).map(at => delayed_call(written, at, delay, waited))
  prove are_delayed(calls, written, time, waited)
  keeps_its_times(written, calls, time, waited)
  spec run = Train { ..written, calls }
  prove run.departure() == time
    and run.runs_like(written, waited[written.calls.size])
    and run.has_waited(waited, written)
}

spec fn delayed_call(written: Train, at: Int, delay: Int, waited: [Int]) -> Call {
  call = written.calls.get(at) else written.calls[0]
  Call {
    station: call.station,
    arrives: (call.arrives + delay + (waited.get(at) else 0)).floor_mod(clock.day),
    leaves: (call.leaves + delay + (waited.get(at + 1) else 0)).floor_mod(clock.day),
  }
}

pub spec fn waits_of(run: Train, written: Train) -> [Int] {
  claim run.has_waited(result, written)

  range_list(0, written.calls.size + 1).map(at => run.waited_before(at, written))
}

pub proof fn is_delayed_by_its_waits(run: Train, written: Train, allowance: Int, waited: [Int]) {
  require run.runs_like(written, allowance) and run.has_waited(waited, written)
  claim written.can_wait(waited) and are_delayed(run.calls, written, run.departure(), waited)
  claim every at in 0..run.calls.size { run.wait_at(at, written) == waited[at + 1] - waited[at] }

  prove every at in 0..run.calls.size { is_delayed_at(run, written, at) } by {
    delays_add_up(run, written, allowance, at)
  }
}

spec fn is_delayed_at(run: Train, written: Train, at: Int) -> Bool {
  call = run.calls.get(at) else return false
  due = written.calls.get(at) else return false
  delay = run.departure() - written.departure()
  call.arrives == (due.arrives + delay + run.waited_before(at, written)).floor_mod(clock.day)
    and call.leaves
      == (due.leaves + delay + run.waited_before(at + 1, written)).floor_mod(clock.day)
}

proof fn delays_add_up(run: Train, written: Train, allowance: Int, at: Int) {
  require run.runs_like(written, allowance) and 0 <= at < run.calls.size
  decreases at
  claim is_delayed_at(run, written, at)

  if at > 0 { delays_add_up(run, written, allowance, at - 1) }
}

pub proof fn waits_only_grow(written: Train, waited: [Int], from: Int, to: Int) {
  require written.can_wait(waited) and 0 <= from <= to <= written.calls.size
  decreases to
  claim waited[from] <= waited[to]

  if from < to { waits_only_grow(written, waited, from, to - 1) }
}
