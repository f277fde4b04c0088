// Draws a timetable and its findings as an SVG picture.
import markup
import ./areas { Area }
import ./captions { KeyEntry, Section, margin }
import ./circles { Circle }
import ./clock
import ./findings { Findings, Room }
import ./fonts { Font }
import ./frame { Frame, Point, Scale, points_text, px }
import ./grid
import ./labels { Layout }
import ./marks { Kind }
import ./names
import ./numbering
import ./report
import ./shading { Band }
import ./spans { Span }
import ./timetable { Timetable, Train }

// What's left out is chosen to suit the timetable.
pub data View { shown: Span? = none, scale: Scale? = none }

const style: Html = embed "style.html"
const waiting_style: Html = embed "waiting-style.html"

// Reds are kept for conflicts, and green and yellow for the extra train.
const palette: List<Text> = [
  "#1f5fb4", "#2f3845", "#8046c0", "#96701a", "#0f8fae", "#7c8799", "#6b4635",
]

// A train's number is drawn in the plain font, but measured in the small one. The estimate is
// generous enough that digits still fit, and a wider one would move numbers to other places.
const train_number_font = Font.small

// One day's run of a train.
data Run { number: Text, colour: Text, points: List<Point> }

pub fn svg(timetable: Timetable, findings: Findings, view: View) -> Text {
  frame = Frame(timetable.stations, view.shown else busy_hours(timetable, findings), view.scale)
  colours = class_colours(timetable.trains)
  runs = timetable.trains.flat_map(train => runs_of(train, colours[train.class], frame))
  circled = circles.in_frame(findings.marks, frame)
  numbers = numbering.places(circled, frame)
  bands = findings.room.map(room => shading.in_frame(room, frame)) else []
  extra_runs = findings.room?.next_fit.map(extra => runs_of(extra, shading.colour, frame)) else []

  (key, key_width) = captions.draw_key(key_entries(colours, findings))
  title_width = Font.title.width_of(timetable.title) + 2.0 * margin
  page_width = max(frame.outer_right(), max(key_width, title_width)).ceil()
  var sections: List<Section> = [
    Section { heading: "Conflicts", lines: circles.notes(circled, findings.marks.size) },
  ]
  if findings.room is some(room) { sections.push(room_notes(timetable, room)) }
  (notes, page_height) = captions.draw_notes(sections, frame.bottom() + 44.0, page_width)
  (width, height) = (px(page_width), px(page_height))

  has_waits = findings.room is some(room) and room.windows.any(window => window.has_to_wait())
  styles: List<Html> = if has_waits { [style, waiting_style] } else { [style] }
  page: Html = """
    <svg xmlns="http://www.w3.org/2000/svg" width="{width}" height="{height}" viewBox="0 0 {width} {height}">
    <title>{timetable.title}</title>
    {styles}<rect width="100%" height="100%" fill="#fff"/>
    <clipPath id="plot"><rect x="{px(frame.left)}" y="0" width="{px(frame.width)}" height="{height}"/></clipPath>
    <text class="title" x="{px(margin)}" y="38">{timetable.title}</text>
    <text class="summary" x="{px(margin)}" y="58">{report.summary(timetable, findings)}</text>
    {key}<g id="windows" clip-path="url(#plot)">
    {bands.map(band => band.draw())}</g>
    {grid.draw(frame)}<g id="extra" clip-path="url(#plot)">
    {extra_runs.map(run => draw_run(run, "train extra"))}</g>
    <g id="trains" clip-path="url(#plot)">
    {runs.map(run => draw_run(run, "train"))}</g>
    <g id="labels">
    {draw_labels(runs + extra_runs, bands, circled, numbers.filter_map(place => place), frame)}</g>
    <g id="conflicts">
    {List.filled_by(circled.size, at => circled[at].draw(numbers[at]))}</g>
    {notes}</svg>

    """
  page.xml()
}

// Returns the time in which trains run, with a little to spare, and from one ten minutes to
// another.
fn busy_hours(timetable: Timetable, findings: Findings) -> Span {
  step = 10 * clock.minute
  var running = timetable.trains.map(train => train.span())
  if findings.room is some(room) { running.push((room.next_fit else room.runs.extra).span()) }
  busy = spans.around(running)
  start = (busy.start - clock.minute).floor_div(step) * step
  length = (busy.start + busy.length + clock.minute - start).round_up(step)
  if length >= clock.day { return Span { start: 0, length: clock.day } }
  Span { start: clock.after(0, start), length }
}

fn class_colours(trains: [Train]) -> Map<Text, Text> {
  var colours = Map<Text, Text>()
  for train in trains {
    if not colours.has(train.class) { colours[train.class] = palette[colours.size % palette.size] }
  }

  colours
}

fn runs_of(train: Train, colour: Str, frame: Frame) -> List<Run> {
  span = train.span()
  frame.showings(span.start, span.length - 1)
    .map(start => Run { number: train.number, colour, points: frame.path(train, start) })
}

fn draw_run(run: Run, class: Str) -> Html {
  "<polyline class='{class}' stroke='{run.colour}' points='{points_text(run.points)}'><title>{run.number}</title></polyline>\n"
}

// Trains choose their places first, since their numbers matter most.
fn draw_labels(
  runs: [Run],
  bands: [Band],
  circled: [Circle],
  number_places: [Area],
  frame: Frame,
) -> List<Html> {
  var layout = Layout(frame.left, frame.right()), parts = List<Html>()
  for run in runs { layout.avoid_line(run.points) }
  for band in bands { layout.avoid_line([band.opens, band.closes]) }
  for circle in circled { layout.avoid_area(circle.square(circles.label_reach)) }
  for area in number_places + names.on_plot(frame) { layout.avoid_area(area) }
  for area in names.in_margins(frame) { layout.avoid_margin(area) }
  for run in runs {
    label = layout.place(run.points, train_number_font.width_of(run.number)) else continue
    parts.push(label.draw(run.number, run.colour, "number"))
  }

  for band in bands {
    middle = band.middle else continue
    words = report.departures_text(band.window.departures)
    label = layout.place(middle, Font.small.width_of(words), inside: frame.plot()) else continue
    parts.push(label.draw(words, band.label_colour(), band.class("times")))
  }

  parts
}

fn room_notes(timetable: Timetable, room: Room) -> Section {
  var lines: List<Text> = [report.room_summary(timetable, room)]
  if not room.windows.is_empty() {
    lines.push(room.windows.map(window => report.window_text(window)).join(", "))
  }

  Section { heading: "Room for one more", lines }
}

fn key_entries(colours: Map<Text, Text>, findings: Findings) -> List<KeyEntry> {
  var entries = List<KeyEntry>()
  for class, colour in colours {
    if class.is_empty() { continue }
    entries.push(KeyEntry {
      sample: "<path class='train' stroke='{colour}' d='M0 0h22'/>",
      words: class,
    })
  }

  for kind in Kind.all {
    if not findings.marks.any(mark => mark.kind == kind) { continue }
    sample: Html =
      "<circle class='conflict' cx='14' r='7' fill='none' stroke='{circles.colour_of(kind)}'/>"
    entries.push(KeyEntry { sample, words: circles.name_of(kind) })
  }

  if findings.room is some(room) and room.next_fit is some(extra) {
    if room.windows.any(window => not window.has_to_wait()) {
      entries.push(band_key("window", "Room for {extra.number}"))
    }

    if room.windows.any(window => window.has_to_wait()) {
      entries.push(band_key("window waiting", "Room for {extra.number} if it waits"))
    }

    entries.push(KeyEntry {
      sample: "<path class='train extra' stroke='{shading.colour}' d='M0 0h22'/>",
      words: "{extra.number} at {clock.time_text(extra.departure())}",
    })
  }

  entries + [
    KeyEntry { sample: "<path class='passing' d='M0 0h22'/>", words: "Passing tracks" },
    KeyEntry { sample: "<path class='plain' d='M0 0h22'/>", words: "No passing track" },
  ]
}

fn band_key(class: Str, words: Str) -> KeyEntry {
  KeyEntry { sample: "<path class='{class}' d='M0 -6h14l8 12h-14z'/>", words }
}
