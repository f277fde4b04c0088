// Writes the findings as plain text.
import printf
import unicode
import ./clock { Step }
import ./findings { Findings, Room }
import ./reader
import ./spans { Span }
import ./timetable { Timetable, Train }
import ./windows { Window }

pub fn text(timetable: Timetable, findings: Findings) -> Text {
  var report = line(timetable.title) + line(summary(timetable, findings))
  if not findings.marks.is_empty() {
    var rows = List<List<Text>>()
    for at, mark in findings.marks {
      rows.push(["{at + 1}", clock.time_text(mark.spot.time), mark.location, mark.reasons[0].words])
      for reason in mark.reasons[1..] { rows.push(["", "", "", reason.words]) }
    }

    report += "\n" + unicode.format_table(rows, [:right])
  }

  if findings.room is some(room) {
    report += "\n" + line(room_summary(timetable, room))
    for window in room.windows { report += line("  {window_text(window)}") }
  }

  report
}

// Names come from the timetable, and mustn't be able to control a terminal.
fn line(words: Str) -> Text { printf.replace_control_chars(words) + "\n" }

pub fn summary(timetable: Timetable, findings: Findings) -> Text {
  trains = timetable.trains.size.with_noun("train", "trains")
  marks = findings.marks.size
  conflicts = if marks == 0 { "no conflicts" } else { marks.with_noun("conflict", "conflicts") }
  "{trains}, headway {clock.length_text(timetable.headway)}, {conflicts}"
}

pub fn room_summary(timetable: Timetable, room: Room) -> Text {
  extra = room.runs.extra
  next_fit = room.next_fit else return no_room(timetable, extra)
  wanted = clock.time_text(extra.departure())
  verdict = if next_fit.departure() == extra.departure() {
    "It fits at {wanted}"
  } else {
    "It doesn't fit at {wanted}, and next fits at {clock.time_text(next_fit.departure())}"
  }

  wait = next_fit.span().length - extra.span().length
  waiting = if wait > 0 { ", waiting {clock.length_text(wait)}" } else { "" }
  count = room.windows.size.with_noun("window", "windows")
  origin = timetable.stations[extra.calls[0].station].name
  "Extra train {extra.number} can leave {origin} in {count}. {verdict}{waiting}."
}

pub fn no_room(timetable: Timetable, extra: Train, step: Step = 1) -> Text {
  origin = timetable.stations[extra.calls[0].station].name
  caveat = if step > 1 { " Only round times were tried." } else { "" }
  "Extra train {extra.number} can't leave {origin} at any time of day.{caveat}"
}

pub fn window_text(window: Window) -> Text {
  times = departures_text(window.departures)
  if not window.has_to_wait() { return times }
  "{times}  least wait {clock.length_text(window.least_wait)} at {clock.time_text(window.least_at)}"
}

// Both ends of a window are times at which the extra can leave.
pub fn departures_text(departures: Span) -> Text {
  if departures.length == clock.day { return "at any time" }
  if departures.length == 1 { return "{clock.time_text(departures.start)} exactly" }
  "{clock.time_text(departures.start)} to {clock.time_text(departures.last())}"
}

// Writes a run of the extra as a timetable's lines. Its names are as they were written, even with
// control characters, or it couldn't be read back.
pub fn path_lines(run: Train, extra: Train, timetable: Timetable) -> List<Text> {
  var lines: List<Text> = ["train {run.number} {run.class}".trim_end()]
  for at, call in run.calls {
    name = timetable.stations[call.station].name
    var times = clock.time_text(call.arrives)
    if call.leaves != call.arrives or reader.starts_like_time(name) {
      times += " {clock.time_text(call.leaves)}"
    }

    wait = run.wait_at(at, extra)
    comment = if wait > 0 { " # waits {clock.length_text(wait)}" } else { "" }
    lines.push("  {times} {name}{comment}")
  }

  lines
}
