// These tests put damaged input through the reader, the report and the chart.
import ./chart { View }
import ./findings
import ./reader
import ./report
import ./samples { example }

// Changes one byte of the example, or cuts it off there.
test "a damaged timetable is refused or drawn, and never crashes" (position: u16, new_byte: u8?) {
  set_time_limit(120s)
  var input = copy example
  index = Int(position) % input.size
  if new_byte is some(byte) { input[index] = byte } else { input.truncate(index) }
  timetable = reader.parse(input.utf8_lossy()) catch _ { return }
  found = findings.about(timetable)
  expect report.text(timetable, found).contains("headway")
  expect chart.svg(timetable, found, View {}).ends_with("</svg>\n")
}
