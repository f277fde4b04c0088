// Draws a timetable and its findings as an SVG page: the title and the key, the plot, and the
// notes.
import markup
import ./captions { KeyEntry, Section, margin }
import ./circles { Circle }
import ./clock
import ./findings { Findings, Room }
import ./fonts { Font }
import ./frame { Frame, Scale, px }
import ./marks { Kind }
import ./plot { Plot }
import ./report
import ./shading
import ./spans { Span }
import ./timetable { Timetable, Train }

// What's left out is chosen to suit the timetable.
pub data View { shown: Span? = none, scale: Scale? = none }

const style: Html = embed "style.html"
const waiting_style: Html = embed "waiting-style.html"

// Reds are kept for conflicts, and green and yellow for the extra train.
const palette: List<Text> = [
  "#1f5fb4", "#2f3845", "#8046c0", "#96701a", "#0f8fae", "#7c8799", "#6b4635",
]

pub fn svg(timetable: Timetable, findings: Findings, view: View) -> Text {
  frame = Frame(timetable.stations, view.shown else busy_hours(timetable, findings), view.scale)
  colours = class_colours(timetable.trains)
  drawn = Plot(frame, timetable.trains, colours, findings)

  (key, key_width) = captions.draw_key(key_entries(colours, findings))
  title_width = Font.title.width_of(timetable.title) + 2.0 * margin
  page_width = max(frame.outer_right(), max(key_width, title_width)).ceil()
  sections = note_sections(timetable, findings, drawn.circled)
  (notes, page_height) = captions.draw_notes(sections, frame.bottom() + 44.0, page_width)

  (width, height) = (px(page_width), px(page_height))
  page: Html = """
    <svg xmlns="http://www.w3.org/2000/svg" width="{width}" height="{height}" viewBox="0 0 {width} {height}">
    <title>{timetable.title}</title>
    {styles_for(findings)}<rect width="100%" height="100%" fill="#fff"/>
    <clipPath id="plot"><rect x="{px(frame.left)}" y="0" width="{px(frame.width)}" height="{height}"/></clipPath>
    <text class="title" x="{px(margin)}" y="38">{timetable.title}</text>
    <text class="summary" x="{px(margin)}" y="58">{report.summary(timetable, findings)}</text>
    {key}{drawn.draw()}{notes}</svg>

    """
  page.xml()
}

fn styles_for(findings: Findings) -> List<Html> {
  has_waits = findings.room is some(room) and room.windows.any(window => window.has_to_wait())
  if has_waits { [style, waiting_style] } else { [style] }
}

// Returns the time in which trains run, with a little to spare, and from one ten minutes to
// another.
fn busy_hours(timetable: Timetable, findings: Findings) -> Span {
  step = 10 * clock.minute
  var running = timetable.trains.map(train => train.span())
  if findings.room is some(room) { running.push((room.next_fit else room.runs.extra).span()) }
  busy = spans.around(running)
  start = (busy.start - clock.minute).floor_div(step) * step
  length = (busy.start + busy.length + clock.minute - start).round_up(step)
  if length >= clock.day { return Span { start: 0, length: clock.day } }
  Span { start: clock.after(0, start), length }
}

fn class_colours(trains: [Train]) -> Map<Text, Text> {
  var colours = Map<Text, Text>()
  for train in trains {
    if not colours.has(train.class) { colours[train.class] = palette[colours.size % palette.size] }
  }

  colours
}

fn note_sections(timetable: Timetable, findings: Findings, circled: [Circle]) -> List<Section> {
  conflicts = Section { heading: "Conflicts", lines: circles.notes(circled, findings.marks.size) }
  if findings.room is some(room) { [conflicts, room_notes(timetable, room)] } else { [conflicts] }
}

fn room_notes(timetable: Timetable, room: Room) -> Section {
  var lines: List<Text> = [report.room_summary(timetable, room)]
  if not room.windows.is_empty() {
    lines.push(room.windows.map(window => report.window_text(window)).join(", "))
  }

  Section { heading: "Room for one more", lines }
}

fn key_entries(colours: Map<Text, Text>, findings: Findings) -> List<KeyEntry> {
  var entries = List<KeyEntry>()
  for class, colour in colours {
    if class.is_empty() { continue }
    entries.push(KeyEntry {
      sample: "<path class='train' stroke='{colour}' d='M0 0h22'/>",
      words: class,
    })
  }

  for kind in Kind.all {
    if not findings.marks.any(mark => mark.kind == kind) { continue }
    sample: Html =
      "<circle class='conflict' cx='14' r='7' fill='none' stroke='{circles.colour_of(kind)}'/>"
    entries.push(KeyEntry { sample, words: circles.name_of(kind) })
  }

  if findings.room is some(room) and room.next_fit is some(extra) {
    if room.windows.any(window => not window.has_to_wait()) {
      entries.push(band_key("window", "Room for {extra.number}"))
    }

    if room.windows.any(window => window.has_to_wait()) {
      entries.push(band_key("window waiting", "Room for {extra.number} if it waits"))
    }

    entries.push(KeyEntry {
      sample: "<path class='train extra' stroke='{shading.colour}' d='M0 0h22'/>",
      words: "{extra.number} at {clock.time_text(extra.departure())}",
    })
  }

  entries + [
    KeyEntry { sample: "<path class='passing' d='M0 0h22'/>", words: "Passing tracks" },
    KeyEntry { sample: "<path class='plain' d='M0 0h22'/>", words: "No passing track" },
  ]
}

fn band_key(class: Str, words: Str) -> KeyEntry {
  KeyEntry { sample: "<path class='{class}' d='M0 -6h14l8 12h-14z'/>", words }
}
