// Writes the findings as plain text.
import printf
import unicode
import ./clock
import ./findings { Findings, Room }
import ./spans { Span }
import ./timetable { Timetable }

pub fn text(timetable: Timetable, findings: Findings) -> Text {
  var report = line(timetable.title) + line(summary(timetable, findings))
  if not findings.marks.is_empty() {
    var rows = List<List<Text>>()
    for at, mark in findings.marks {
      rows.push(["{at + 1}", clock.time_text(mark.spot.time), mark.location, mark.reasons[0].words])
      for reason in mark.reasons[1..] { rows.push(["", "", "", reason.words]) }
    }

    report += "\n" + unicode.format_table(rows, [:right])
  }

  if findings.room is some(room) {
    report += "\n" + line(room_summary(timetable, room))
    for window in room.windows { report += line("  {window_text(window)}") }
  }

  report
}

// Names come from the timetable, and mustn't be able to control a terminal.
fn line(words: Str) -> Text { printf.replace_control_chars(words) + "\n" }

pub fn summary(timetable: Timetable, findings: Findings) -> Text {
  trains = timetable.trains.size.with_noun("train", "trains")
  marks = findings.marks.size
  conflicts = if marks == 0 { "no conflicts" } else { marks.with_noun("conflict", "conflicts") }
  "{trains}, headway {clock.length_text(timetable.headway)}, {conflicts}"
}

pub fn room_summary(timetable: Timetable, room: Room) -> Text {
  name = "Extra train {room.extra.number}"
  origin = timetable.stations[room.extra.calls[0].station].name
  next_fit = room.next_fit else return "{name} can't leave {origin} at any time of day."
  wanted = clock.time_text(room.extra.departure())
  verdict = if next_fit.departure() == room.extra.departure() {
    "It fits at {wanted}."
  } else {
    "It doesn't fit at {wanted}, and next fits at {clock.time_text(next_fit.departure())}."
  }

  "{name} can leave {origin} in {room.windows.size.with_noun("window", "windows")}. {verdict}"
}

// Both ends of a window are times at which the extra can leave.
pub fn window_text(window: Span) -> Text {
  if window.length == clock.day { return "at any time" }
  if window.length == 1 { return "{clock.time_text(window.start)} exactly" }
  "{clock.time_text(window.start)} to {clock.time_text(window.last())}"
}
