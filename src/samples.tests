// Timetables for the tests.
import ./clock
import ./reader
import ./timetable { Timetable }

pub const short_line = """
  headway 3m
  station 0 Ash
  station 30 Birch passing 1
  station 60 Cedar

  """
pub const line = short_line + "station 90 Dale\n"
pub const line_passing_twice = line.replace("Cedar", "Cedar passing 1")

pub const express = "train 101 Express; 06:10 Ash; 06:30 Cedar;"
pub const stopping_calls = "06:00 Ash; 06:15 06:16 Birch; 06:31 Cedar"

pub const two_up_trains =
  line_passing_twice + "train 201; 08:10 Dale; 08:40 Ash; train 203; 08:30 Dale; 09:00 Ash;"

pub const up_calls = "07:58 Dale; 08:15 08:16 Cedar; 08:36 08:37 Birch; 08:52 Ash"

pub const example: [u8] = embed "../examples/late-evening.txt"

// In the tests' timetables, a semicolon stands for a line break.
pub fn in_lines(text: Str) -> Text { text.replace(";", "\n") }

pub fn parse(text: Str) -> Timetable { reader.parse(in_lines(text)) }

pub fn with_trains(trains: Str) -> Timetable { parse(line + trains) }

// Generated trains are crowded into the minutes round midnight, so that ties and near misses are
// common.
type Few = Int where 0 <= it <= 7
type Start = Int where -40 <= it <= 40
pub data Pace { stands: Few, runs: Few }
pub data Journey { start: Start, is_up: Bool, skips: Few, first: Pace, rest: List<Pace> }
pub data Rules { headway: Few, clearance: Few, has_passing_track: [Bool; 4] }

pub fn line_text(rules: Rules) -> Text {
  var text = "headway {rules.headway + 1}s\nclearance {rules.clearance + 1}s\n"
  for at, has_one in rules.has_passing_track {
    text.add("station {at} S{at} passing {if has_one { 1 } else { 0 }}\n")
  }

  text
}

// Writes the lines that go under a `train` or an `extra`.
pub fn calls_text(journey: Journey, departure: Int) -> Text {
  var paces: List<Pace> = [journey.first], text = "", time = departure - journey.first.stands
  paces.extend(journey.rest.first_items(2 - journey.skips % 3))
  paces.push(journey.first)
  for at, pace in paces {
    reached = journey.skips % 3 + at
    arrives = clock.time_text(clock.after(0, time))
    leaves = clock.time_text(clock.after(0, time + pace.stands))
    text.add("{arrives} {leaves} S{if journey.is_up { 3 - reached } else { reached }}\n")
    time += pace.stands + 1 + 3 * pace.runs
  }

  text
}
