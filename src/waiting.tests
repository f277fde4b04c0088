fn span(start: Time, length: Int) -> Span { Span { start, length } }

fn stop(no_track: [Span], no_way_on: [Span]) -> Stage {
  Stage { may_wait: true, no_track, no_way_on }
}

test "the extra waits until the line is clear, if the allowance is enough" {
  plan = Plan([stop([], [span(day - 10, 30)])], 25)
  expect plan.total_wait(day - 11) == 0
  expect plan.total_wait(day - 6) is none
  expect plan.waited(day - 5) == [0, 25]
  expect plan.waited(19) == [0, 1]
}

test "it needs a track for all of its wait" {
  plan = Plan([stop([span(110, 1)], [span(100, 30)])], 60)
  expect plan.total_wait(each(100, 110)) is none
  expect plan.total_wait(111) == 19
}

test "it waits as late in its run as it can, but earlier if there'd be no track" {
  expect Plan([stop([], []), stop([], [span(100, 30)])], 60).waited(100) == [0, 0, 30]
  expect Plan([stop([], []), stop([span(110, 5)], [span(100, 30)])], 60).waited(100) == [0, 15, 30]
}

// Generated obstacles are crowded into the seconds round midnight.
type Few = Int where 0 <= it <= 7
data Sketch { may_wait: Bool, no_track: Few?, no_way_on: [(Few, Few); 2] }

fn stage_from(sketch: Sketch) -> Stage {
  Stage {
    may_wait: sketch.may_wait,
    no_track: if sketch.no_track is some(at) { [span(clock.after(0, 3 * at - 9), 1)] } else { [] },
    no_way_on: sketch.no_way_on.map(((at, more)) => span(clock.after(0, 3 * at - 9), 1 + more / 2)),
  }
}

// Tries every choice of waits, and returns those that fit, in the form that `Plan.waited` has.
fn all_runs(stages: [Stage], departure: Time, allowance: Int) -> List<List<Int>> {
  var runs: List<List<Int>> = [[0]]
  for at, stage in stages {
    var longer = List<List<Int>>()
    for run in runs {
      for waited in run[at]..=(if stage.may_wait { allowance } else { run[at] }) {
        time = clock.after(departure, waited)
        if stage.no_track.any(full => full.covers(time)) { break }
        if not stage.no_way_on.any(busy => busy.covers(time)) { longer.push(run + [waited]) }
      }
    }

    runs = longer
  }

  runs
}

test "of all the runs that fit, it takes the one that leaves every stop earliest" (
  sketches: [Sketch; 4],
  allowance: Few,
) {
  set_time_limit(120s)
  stages = sketches.map(stage_from)
  plan = Plan(stages, allowance)
  for seconds in -12..18 {
    departure = clock.after(0, seconds)
    runs = all_runs(stages, departure, allowance)
    expect plan.total_wait(departure) == runs.map(run => run[stages.size]).min()
    if runs.is_empty() { continue }
    waited = plan.waited(departure)
    expect runs.has(waited)
    for at, seconds_waited in waited { expect runs.all(run => seconds_waited <= run[at]) }
  }
}
