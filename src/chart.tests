import ./findings
import ./frame { Point }
import ./reader
import ./samples { stopping_calls }

fn chart_of(trains: Str, view: View = View {}) -> Text {
  timetable = samples.with_trains(trains)
  svg(timetable, findings.about(timetable), view)
}

const night_train = "train N1; 23:45 Ash; 00:15 Dale;"
const whole_day = View { shown: Span { start: 0, length: clock.day } }

test "the chart shows the hours in which trains run, even across midnight" {
  chart = chart_of(night_train)
  expect chart.count("<polyline") == 1
  expect chart.contains(">23:40<") and chart.contains(">00:20<")
  expect not chart.contains(">23:35<") and not chart.contains(">00:25<")
}

test "on a whole day, a train that runs through midnight is drawn at both edges" {
  expect chart_of(night_train, whole_day).count("<polyline") == 2
}

test "each piece of a train has its number" {
  expect chart_of(night_train).count(">N1</text>") == 1
  expect chart_of(night_train, whole_day).count(">N1</text>") == 2
}

test "a line with no trains is drawn for a whole day" { expect chart_of("").contains(">12:00<") }

test "names can't put markup in the chart" {
  chart = chart_of("title <script>&; train <script> <script>; 06:00 Ash; 06:30 Dale")
  expect not chart.contains("<script") and chart.contains("&lt;script&gt;&amp;")
}

const overtaken = night_train + "train N2; 23:48 Ash; 23:52 Birch"

test "a conflict is circled, and explained below" {
  chart = chart_of(overtaken)
  expect chart.count(`<circle class="conflict" cx`) == 1
  expect chart.contains(
    ">1. 23:50:00, Ash to Birch, km 15: N2 overtakes N1 on the same track</text>"
  )
  expect not chart_of(night_train).contains("<circle")
}

test "a chart of part of the day counts the conflicts that it leaves out" {
  chart = chart_of(overtaken, View { shown: Span { start: 0, length: clock.hour } })
  expect chart.contains("Outside the times shown: 1 conflict.")
}

test "a conflict at both edges of a whole day is circled twice, but listed and counted once" {
  trains = "train A; 23:58 Ash; 00:08 Birch; train B; 00:00 Ash; 00:20 Birch"
  chart = chart_of(trains, whole_day)
  expect chart.count(`<circle class="conflict" cx`) == 2
  expect chart.count("short of the headway</text>") == 1
  expect not chart.contains("Outside the times shown")
}

test "the hours that are shown take in the extra, even if it's far from the other trains" {
  expect chart_of(night_train + "extra X; 04:00 Ash; 04:30 Dale").contains(">X</text>")
}

test "every conflict is circled, even if there are too many to list" {
  var trains = ""
  for at in 0..50 {
    trains.add("train T{at}; 06:{at.zero_pad(2)} Ash; 07:{at.zero_pad(2)} Birch;")
  }

  chart = chart_of(trains)
  expect chart.count(`<circle class="conflict" cx`) == 98
  expect chart.contains("And 58 more")
}

test "the extra is drawn where it next fits, beside its windows" {
  chart = chart_of(night_train + "extra X; 23:44 Ash; 00:14 Dale")

  // The one window comes in at the left and goes out at the right.
  expect chart.count("<polygon") == 2
  expect chart.contains(">X</text>") and chart.contains(">X at 23:48:00<")
  expect chart.contains(">23:48:00 to 23:42:00<")
}

test "an extra that never fits is neither shaded nor drawn" {
  chart = chart_of(
    "clearance 12h; train A; 06:00 Cedar; 06:10 Dale; extra X; 12:00 12:01 Cedar; 12:10 Dale"
  )
  expect not chart.contains("<polygon") and chart.count("<polyline") == 1
  expect chart.contains("leave Cedar at any time of day")
}

test "windows with waits have a colour of their own, which the key names" {
  express = "train A; 06:10 Ash; 06:30 Cedar; extra X;"
  chart = chart_of(express + "wait 10m;" + stopping_calls)
  expect chart.count(`<polygon class="window waiting"`) == 1 and chart.contains(".window.waiting")
  expect chart.contains(">Room for X<") and chart.contains(">Room for X if it waits<")
  expect not chart_of(express + stopping_calls).contains("wait")
  expect chart_of(express + "wait 1s;" + stopping_calls) == chart_of(express + stopping_calls)
}

test "a window's label doesn't run out of the plot" {
  timetable = reader.parse(samples.example.utf8_lossy())
  found = findings.about(timetable)
  expect svg(timetable, found, View {}).contains(">23:38:00 to 23:52:07</text></g>")

  // Only two minutes of the window are shown, which is no room for its label.
  until_23_40 = Span { start: 22 * clock.hour, length: 100 * clock.minute }
  cut_short = svg(timetable, found, View { shown: until_23_40 })
  expect not cut_short.contains(">23:38:00 to 23:52:07</text></g>")
  for number in ["701", "101", "301", "703", "103", "102", "702", "104", "302", "X1"] {
    expect cut_short.contains(">{number}</text></g>")
  }
}

const both_ways_at_cedar = """
  train A; 06:00 Birch; 06:15 06:25 Cedar; 06:40 Dale; train B; 06:10 Birch; 06:30 Dale
  train C; 06:06 Dale; 06:16 06:18 Cedar; 06:28 Birch
  train D; 06:10 Dale; 06:20 06:21 Cedar; 06:31 Birch
  """

const a_second_apart =
  "train A; 06:00 Birch; 06:15 06:20 Cedar; 06:40 Dale; train B; 06:09 Birch; 06:30:58 Dale"

// Returns the middle of the baseline of a circle's number.
fn place_of(number: Int, chart: Str) -> Point {
  (before, _) = chart.cut_text(">{number}</text></g>")
  [.., x, _, y, _] = before.split('"').list() else panic("a number has a place")
  Point { x: x.to_float() else panic("x is a number"), y: y.to_float() else panic("y is a number") }
}

test "an overtake is drawn over a lesser conflict at its spot, and their numbers are apart" {
  chart = chart_of(each(both_ways_at_cedar, a_second_apart))
  circles_drawn = chart.split_text(`<circle class="conflict" cx`)[1..]
  expect circles_drawn.size == 2 and circles_drawn[1].contains(circles.colour_of(:overtake))
  (first, second) = (place_of(1, chart), place_of(2, chart))
  expect max((first.x - second.x).abs(), (first.y - second.y).abs()) >= 12.0
}

test "a name that's been moved is joined to its line in both margins" {
  timetable = reader.parse("""
    headway 3m
    station 0 A
    station 470 B
    station 480 C
    station 484 D
    station 486 E
    station 490 F
    station 492 G
    train 1
    06:00 A
    08:00 08:10 C
    08:20 G
    """)
  chart = svg(timetable, findings.about(timetable), View {})
  joins = chart.lines().filter(line => line.starts_with("<line class='join'"))

  // The first and last names stay level. C's line is at 736.88, which is level with F's name.
  expect joins.size == 10
  expect joins.count(join => join.contains("y1='736.88'") and join.contains("y2='688'")) == 2
  expect not chart_of(night_train).contains("class='join'")
}
