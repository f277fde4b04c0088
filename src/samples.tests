// Timetables for the tests.
import ./clock
import ./reader
import ./timetable { Timetable }

pub const line = """
  headway 3m
  station 0 Ash
  station 30 Birch passing 1
  station 60 Cedar
  station 90 Dale

  """

// Reads trains on the line above. A semicolon stands for a line break.
pub fn with_trains(trains: Str) -> Timetable { reader.parse(line + trains.replace(";", "\n")) }

// Generated trains are crowded into the minutes round midnight, so that ties and near misses are
// common.
type Few = Int where 0 <= it <= 7
type Start = Int where -40 <= it <= 40
pub data Step { stands: Few, runs: Few }
pub data Plan { start: Start, is_up: Bool, skips: Few, first: Step, rest: List<Step> }
pub data Rules { headway: Few, clearance: Few, has_passing_track: [Bool; 4] }

pub fn line_text(rules: Rules) -> Text {
  var text = "headway {rules.headway + 1}s\nclearance {rules.clearance + 1}s\n"
  for at, has_one in rules.has_passing_track {
    text.add("station {at} S{at} passing {if has_one { 1 } else { 0 }}\n")
  }

  text
}

// Writes the lines that go under a `train` or an `extra`.
pub fn calls_text(plan: Plan, departure: Int) -> Text {
  var steps: List<Step> = [plan.first], text = "", time = departure - plan.first.stands
  steps.extend(plan.rest.first_items(2 - plan.skips % 3))
  steps.push(plan.first)
  for at, step in steps {
    reached = plan.skips % 3 + at
    arrives = clock.time_text(clock.after(0, time))
    leaves = clock.time_text(clock.after(0, time + step.stands))
    text.add("{arrives} {leaves} S{if plan.is_up { 3 - reached } else { reached }}\n")
    time += step.stands + 1 + 3 * step.runs
  }

  text
}
