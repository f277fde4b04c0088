// Why the plan finds a way whenever there is one, and why no other way is ever ahead of it.
part of waiting

spec fn are_least(totals: [Int], stages: [Stage], at: Int, allowance: Int) -> Bool {
  totals.size == day and every time in 0..day {
    totals[time] >= 0 and every spare in 0..=allowance {
      can_finish(stages, at, time, spare) == (totals[time] <= spare)
    }
  }
}

// Whether leaving this stage at this time can lead to the end.
spec fn leads_on(stages: [Stage], at: Int, time: Time, allowance: Int) -> Bool {
  stages.get(at) is some(stage)
    and not cover(stage.no_way_on, time)
    and can_finish(stages, at + 1, time, allowance)
}

spec fn is_first_chance(stages: [Stage], at: Int, time: Time, wait: Int, allowance: Int) -> Bool {
  0 <= wait <= day
    and (wait == day or leads_on(stages, at, later(time, wait), allowance))
    and every other in 0..day {
      if leads_on(stages, at, other, allowance) { wait <= clock.elapsed(time, other) }
    }
}

spec fn are_first_chances(waits: [Int], stages: [Stage], at: Int, allowance: Int) -> Bool {
  opaque
  waits.size == day
    and every time in 0..day { is_first_chance(stages, at, time, waits[time], allowance) }
}

// What `wait_for_way_on` gives for one time.
spec fn is_worked_out(
  time: Time,
  total: Int,
  wait: Int,
  no_track: [Span],
  onward: [Int],
  allowance: Int,
) -> Bool {
  has_track = every second in 0..day {
    if cover(no_track, second) { clock.elapsed(time, second) > wait }
  }

  onward.size == day
    and 0 <= wait <= day
    and (wait == day or onward[later(time, wait)] <= allowance)
    and (every other in 0..day {
      if onward[other] <= allowance { wait <= clock.elapsed(time, other) }
    })
    and total == if wait < day and has_track { wait + onward[later(time, wait)] } else { too_long }
}

spec fn are_worked_out(
  totals: [Int],
  waits: [Int],
  no_track: [Span],
  onward: [Int],
  allowance: Int,
) -> Bool {
  totals.size == day and waits.size == day and every time in 0..day {
    is_worked_out(time, totals[time], waits[time], no_track, onward, allowance)
  }
}

proof fn more_is_no_worse(stages: [Stage], at: Int, time: Time, spare: Int, more: Int) {
  require 0 <= at and spare <= more
  decreases stages.size - at
  claim if can_finish(stages, at, time, spare) { can_finish(stages, at, time, more) }

  if at < stages.size {
    prove every wait in 0..=spare {
      if stages[at].allows(time, wait)
          and can_finish(stages, at + 1, later(time, wait), spare - wait) {
        can_finish(stages, at, time, more)
      }
    } by {
      more_is_no_worse(stages, at + 1, later(time, wait), spare - wait, more - wait)
    }
  }
}

// If a run that's `lead` seconds ahead of another can finish at all, it can finish no later. Where
// it would fall behind, it leaves with the other one.
proof fn ahead_is_no_worse(
  stages: [Stage],
  at: Int,
  time: Time,
  any_spare: Int,
  lead: Int,
  spare: Int,
) {
  require 0 <= at and 0 <= lead
  require can_finish(stages, at, time, any_spare)
    and can_finish(stages, at, later(time, lead), spare)
  decreases stages.size - at
  claim can_finish(stages, at, time, lead + spare)

  if at < stages.size {
    prove every wait in 0..=any_spare {
      if stages[at].allows(time, wait)
          and can_finish(stages, at + 1, later(time, wait), any_spare - wait) {
        can_finish(stages, at, time, lead + spare)
      }
    } by {
      prove every other in 0..=spare {
        if stages[at].allows(later(time, lead), other)
            and can_finish(stages, at + 1, later(later(time, lead), other), spare - other) {
          can_finish(stages, at, time, lead + spare)
        }
      } by {
        if wait <= lead + other {
          ahead_is_no_worse(
            stages,
            at + 1,
            later(time, wait),
            any_spare - wait,
            lead + other - wait,
            spare - other,
          )
        }
      }
    }
  }
}

proof fn first_chance_is_best(
  stages: [Stage],
  at: Int,
  time: Time,
  wait: Int,
  spare: Int,
  allowance: Allowance,
) {
  require 0 <= at < stages.size and spare <= allowance and can_finish(stages, at, time, spare)
  require if stages[at].may_wait {
    is_first_chance(stages, at, time, wait, allowance)
  } else {
    wait == 0
  }

  claim stages[at].allows(time, wait)
    and can_finish(stages, at + 1, later(time, wait), spare - wait)

  prove every other in 0..=spare {
    if stages[at].allows(time, other)
        and can_finish(stages, at + 1, later(time, other), spare - other) {
      stages[at].allows(time, wait) and can_finish(stages, at + 1, later(time, wait), spare - wait)
    }
  } by {
    if stages[at].may_wait {
      more_is_no_worse(stages, at + 1, later(time, other), spare - other, allowance)
      ahead_is_no_worse(stages, at + 1, later(time, wait), allowance, other - wait, spare - other)
    }
  }
}

proof fn least_at_stop(
  stages: [Stage],
  at: Int,
  allowance: Allowance,
  beyond: [Int],
  onward: [Int],
  waits: [Int],
  totals: [Int],
) {
  require 0 <= at < stages.size and stages[at].may_wait
  require are_least(beyond, stages, at + 1, allowance)
  require onward.size == day and every time in 0..day {
    onward[time] == if cover(stages[at].no_way_on, time) { too_long } else { beyond[time] }
  }

  require are_worked_out(totals, waits, stages[at].no_track, onward, allowance)
  claim are_least(totals, stages, at, allowance) and are_first_chances(waits, stages, at, allowance)

  prove every time in 0..day {
    totals[time] >= 0 and every spare in 0..=allowance {
      can_finish(stages, at, time, spare) == (totals[time] <= spare)
    }
  } by {
    prove every spare in 0..=allowance {
      can_finish(stages, at, time, spare) == (totals[time] <= spare)
    } by {
      if can_finish(stages, at, time, spare) {
        first_chance_is_best(stages, at, time, waits[time], spare, allowance)
      }
    }
  }
}

pub proof fn finishes_unhindered(stages: [Stage], from: Int, time: Time) {
  require 0 <= from <= stages.size
  decreases stages.size - from
  claim can_finish(stages, from, time, 0) == every at in from..stages.size {
    not cover(stages[at].no_track, time) and not cover(stages[at].no_way_on, time)
  }

  if from < stages.size { finishes_unhindered(stages, from + 1, time) }
}

pub proof fn a_way_finishes(
  waited: [Int],
  departure: Time,
  stages: [Stage],
  at: Int,
  allowance: Int,
) {
  require is_way(waited, departure, stages) and 0 <= at <= stages.size
  require waited[stages.size] <= allowance
  decreases stages.size - at
  claim can_finish(stages, at, later(departure, waited[at]), allowance - waited[at])

  if at < stages.size { a_way_finishes(waited, departure, stages, at + 1, allowance) }
}

// Whether each wait so far is the plan's own, and its stage allows it.
spec fn is_prompt(waited: [Int], departure: Time, plan: Plan, count: Int) -> Bool {
  0 <= count <= plan.stages.size
    and waited.size == count + 1
    and waited[0] == 0
    and (every at in 0..=count { waited[at] >= 0 })
    and every at in 0..count {
      waited[at + 1] - waited[at] == plan.wait_at(at, later(departure, waited[at]))
        and plan.stages[at].allows(later(departure, waited[at]), waited[at + 1] - waited[at])
    }
}

proof fn waits_for_first_chance(plan: Plan, at: Int, time: Time) {
  require 0 <= at < plan.stages.size
  claim if plan.stages[at].may_wait {
    is_first_chance(plan.stages, at, time, plan.wait_at(at, time), plan.allowance)
  } else {
    plan.wait_at(at, time) == 0
  }
}

proof fn way_so_far(plan: Plan, departure: Time, spare: Int, count: Int) {
  require 0 <= count <= plan.stages.size
  require spare <= plan.allowance and can_finish(plan.stages, 0, departure, spare)
  decreases count

  spec waited = plan.way(departure, count)
  claim is_prompt(waited, departure, plan, count)
  claim can_finish(plan.stages, count, later(departure, waited[count]), spare - waited[count])

  if count > 0 {
    way_so_far(plan, departure, spare, count - 1)
    spec before = plan.way(departure, count - 1)
    spec time = later(departure, before[count - 1])
    spec wait = plan.wait_at(count - 1, time)
    first_chance_is_best(
      plan.stages,
      count - 1,
      time,
      wait,
      spare - before[count - 1],
      plan.allowance,
    )
  }
}

pub proof fn finds_a_way(plan: Plan, departure: Time, spare: Int) {
  require spare <= plan.allowance and can_finish(plan.stages, 0, departure, spare)

  spec waited = plan.way(departure, plan.stages.size)
  claim is_way(waited, departure, plan.stages) and waited[plan.stages.size] <= spare

  way_so_far(plan, departure, spare, plan.stages.size)
}

// A way that left a stop sooner would have been a first chance that the plan passed up.
pub proof fn no_way_is_ahead(plan: Plan, departure: Time, other: [Int], at: Int) {
  require is_way(other, departure, plan.stages) and other[plan.stages.size] <= plan.allowance
  require 0 <= at <= plan.stages.size
  decreases at

  spec waited = plan.way(departure, plan.stages.size)
  claim waited[at] <= other[at]

  a_way_finishes(other, departure, plan.stages, 0, plan.allowance)
  way_so_far(plan, departure, plan.allowance, plan.stages.size)
  if at > 0 {
    no_way_is_ahead(plan, departure, other, at - 1)
    spec time = later(departure, waited[at - 1])
    spec leaves = later(departure, other[at])
    a_way_finishes(other, departure, plan.stages, at, plan.allowance)
    more_is_no_worse(plan.stages, at, leaves, plan.allowance - other[at], plan.allowance)
    waits_for_first_chance(plan, at - 1, time)
  }
}
