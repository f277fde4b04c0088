// Draws a timetable and its findings as an SVG picture.
import markup
import ./clock
import ./findings { Findings }
import ./frame { Frame, Point, Scale, points_text, px, text_width }
import ./grid
import ./labels { Layout }
import ./report
import ./spans { Span }
import ./timetable { Timetable, Train }

// What's left out is chosen to suit the timetable.
pub data View { shown: Span? = none, scale: Scale? = none }

const style: Html = embed "style.html"

// Red is kept for conflicts, and green for the extra train.
const palette: List<Text> = [
  "#1f5fb4", "#2f3845", "#8a46b5", "#a8690c", "#0f8fae", "#c0508f", "#7d5a44",
]

const page_margin = 24.0

// One day's run of a train.
data Run { number: Text, colour: Text, points: List<Point> }

pub fn svg(timetable: Timetable, findings: Findings, view: View) -> Text {
  frame = Frame(timetable.stations, view.shown else busy_hours(timetable, findings), view.scale)
  colours = class_colours(timetable.trains)
  runs = timetable.trains.flat_map(train => runs_of(train, colours[train.class], frame))
  lines = runs.map(run => draw_run(run, "train"))
  var layout = Layout(frame.left, frame.right())
  for run in runs { layout.avoid_line(run.points) }
  var numbers = List<Html>()
  for run in runs { numbers.push(draw_label(edit layout, run, "number")) }

  (key, key_end) = draw_key(colours)
  width = px(
    [
      frame.right() + frame.left,
      key_end,
      text_width(timetable.title, 22.0) + 2.0 * page_margin,
    ].max() else never
  )
  height = px(frame.bottom() + 48.0)

  page: Html = """
    <svg xmlns="http://www.w3.org/2000/svg" width="{width}" height="{height}" viewBox="0 0 {width} {height}">
    <title>{timetable.title}</title>
    {style}<rect width="100%" height="100%" fill="#fff"/>
    <clipPath id="plot"><rect x="{px(frame.left)}" y="0" width="{px(frame.width)}" height="{height}"/></clipPath>
    <text class="title" x="{px(page_margin)}" y="38">{timetable.title}</text>
    <text class="summary" x="{px(page_margin)}" y="58">{report.summary(timetable, findings)}</text>
    {key}{grid.draw(frame)}<g id="trains" clip-path="url(#plot)">
    {lines}</g>
    <g id="labels">
    {numbers}</g>
    </svg>

    """
  page.xml()
}

// Returns the time in which trains run, with a little to spare, and from one ten minutes to
// another.
fn busy_hours(timetable: Timetable, findings: Findings) -> Span {
  step = 10 * clock.minute
  var running = timetable.trains.map(train => train.span())
  if findings.room is some(room) { running.push((room.next_fit else room.extra).span()) }
  busy = spans.around(running)
  start = (busy.start - clock.minute).floor_div(step) * step
  length = (busy.start + busy.length + clock.minute - start).round_up(step)
  if length >= clock.day { return Span { start: 0, length: clock.day } }
  Span { start: clock.after(0, start), length }
}

fn class_colours(trains: [Train]) -> Map<Text, Text> {
  var colours = Map<Text, Text>()
  for train in trains {
    if not colours.has(train.class) { colours[train.class] = palette[colours.size % palette.size] }
  }

  colours
}

fn runs_of(train: Train, colour: Str, frame: Frame) -> List<Run> {
  span = train.span()
  frame.showings(span.start, span.length - 1)
    .map(start => Run { number: train.number, colour, points: frame.path(train, start) })
}

fn draw_run(run: Run, class: Str) -> Html {
  "<polyline class='{class}' stroke='{run.colour}' points='{points_text(run.points)}'><title>{run.number}</title></polyline>\n"
}

fn draw_label(edit layout: Layout, run: Run, class: Str) -> Html {
  label = layout.place(run.points, text_width(run.number, 12.0)) else return ""
  transform = "translate({px(label.at.x)} {px(label.at.y)}) rotate({px(label.degrees)})"
  "<g transform='{transform}'><text class='{class}' fill='{run.colour}' y='-4'>{run.number}</text></g>\n"
}

// Returns a row that explains the chart, and where it ends.
fn draw_key(colours: Map<Text, Text>) -> (List<Html>, F64) {
  var entries = List<(Html, Text)>()
  for class, colour in colours {
    if class.is_empty() { continue }
    entries.push(("<path class='train' stroke='{colour}' d='M0 0h22'/>", class))
  }

  entries.push(("<path class='passing' d='M0 0h22'/>", "Station with passing tracks"))
  entries.push(("<path class='plain' d='M0 0h22'/>", "With none"))

  var parts = List<Html>(), x = page_margin
  for (sample, words) in entries {
    parts.push(
      "<g transform='translate({px(x)} 76)'>{sample}<text x='28' y='4'>{words}</text></g>\n"
    )
    x += 42.0 + text_width(words, 11.0)
  }

  (parts, x)
}
