// Reads the text of a timetable. README.md describes the format.
import unicode
import ./clock { Time }
import ./timetable {
  Allowance, Call, Direction, Kilometres, Margin, Station, Timetable, Train, are_in_order,
  are_on_line, goes_forward, is_run, keep_to_line, leads_to,
}

// `line` is none if something is missing from the timetable as a whole.
pub data Mistake { line: Int?, message: Text }

// A line that starts with one of these ends the train above it.
type Keyword = title | headway | clearance | station | train | extra

// A `wait` line, which can't be checked until the extra's stops have been read.
data Wait { line: Int, allowance: Allowance }

// A train whose calls are still being read.
type Draft {
  line: Int,
  is_extra: Bool,
  number: Text,
  class: Text,
  wait: Wait? = none,
  calls: List<Call> = [],
}
  claim is_run(@calls, direction_so_far(@calls))

// A train that has only one call so far may yet go either way.
spec fn direction_so_far(calls: [Call]) -> Direction {
  if calls.size >= 2 { direction_between(calls[0], calls[1]) } else { :down }
}

type Reader {
  line: Int = 0,
  title: Text? = none,
  headway: Margin? = none,
  clearance: Margin? = none,
  stations: List<Station> = [],
  numbers: Set<Text> = Set(),
  trains: List<Train> = [],
  extra: Train? = none,
  allowance: Allowance = 0,
  draft: Draft? = none,
}
  claim if @extra is some(train) { train.can_spend(@allowance) }
  claim are_in_order(@stations) and keep_to_line(@trains, @extra, @stations.size)
  claim if @draft is some(draft) { are_on_line(draft.calls, @stations.size) }

pub fn parse(text: Str) -> Timetable {
  var reader = Reader {}
  with_lf = text.trim_prefix("\u{feff}").replace("\r\n", "\n").replace("\r", "\n")
  for index, line in with_lf.lines() {
    reader.line = index + 1
    reader.read_line(words_before_comment(line))
  }

  reader.finish_train()
  headway = reader.headway
    else fail Mistake { line: none, message: "there's no headway, such as `headway 3m`" }
  if reader.stations.size < 2 {
    fail Mistake { line: none, message: "a line needs at least two stations" }
  }

  Timetable(
    title: reader.title else "Train graph",
    headway,
    clearance: reader.clearance else headway,
    stations: reader.stations,
    trains: reader.trains,
    extra: reader.extra,
    allowance: reader.allowance,
  )
}

// A # starts a comment at the start of a line or when it stands alone, so "Yard #2" is a name.
fn words_before_comment(line: Str) -> List<Str> {
  if unicode.trim(line).starts_with("#") { return [] }
  var words = unicode.words(line)
  if words.find("#") is some(at) { words.truncate(at) }
  words
}

// A # that isn't before a digit may have been meant to start a comment.
fn has_stray_hash(word: Str) -> Bool {
  word.split('#').list()[1..].any(after => after.is_empty() or not after[0].is_digit())
}

fn Reader.mistake(self, message: Str) -> Mistake { Mistake { line: @line, message } }

fn Reader.read_line(edit self, words: [Str]) {
  first = words.first() else return
  if words.first_where(has_stray_hash) is some(word) {
    fail @mistake("if `{word}` starts a comment, the # needs a space on each side")
  }

  if first[0].is_digit() { return @read_call(words) }
  if first == "wait" { return @read_wait(words[1..]) }
  keyword = Keyword.from_name(first) else fail @mistake(
    "expected title, headway, clearance, station, train, extra or a time, but found `{first}`"
  )

  @finish_train()
  rest = words[1..]
  match keyword {
    :title => {
      if @title is not none { fail @mistake("the title is given twice") }
      @title = rest.join(" ")
    }
    :headway => @headway = @read_margin(first, @headway, rest)
    :clearance => @clearance = @read_margin(first, @clearance, rest)
    :station => @read_station(rest)
    :train => @start_train(rest, is_extra: false)
    :extra => @start_train(rest, is_extra: true)
  }
}

fn Reader.read_margin(self, name: Str, earlier: Int?, words: [Str]) -> Margin {
  if earlier is not none { fail @mistake("the {name} is given twice") }
  if words is [word]
      and clock.parse_length(word) is some(seconds)
      and Margin.of(seconds) is some(margin) {
    return margin
  }

  fail @mistake("expected a {name} from 1s to 12h, such as 3m, 150s or 2m30s")
}

fn Reader.read_station(edit self, words: [Str]) {
  usage = "expected `station KM NAME` or `station KM NAME passing TRACKS`"
  if words.size < 2 { fail @mistake(usage) }
  metres = parse_metres(words[0])
    else fail @mistake("`{words[0]}` isn't a distance in km, with up to three decimals")

  var name_end = words.size, passing_tracks: Size = 0
  if words.find("passing") is some(at) {
    if at == 1 or at != words.size - 2 { fail @mistake(usage) }
    passing_tracks = parse_count(words[at + 1])
      else fail @mistake("`{words[at + 1]}` isn't a number of passing tracks")
    name_end = at
  }

  name = words[1..name_end].join(" ")
  if stray_passing(name) is some(word) {
    fail @mistake("`{word}` looks like passing tracks, which end the line, as in `passing 1`")
  }

  if @stations.any(station => station.name == name) { fail @mistake("{name} is listed twice") }
  if @stations.last() is some(previous) and previous.metres >= metres {
    fail @mistake("{name} has to be further along the line than {previous.name}")
  }

  @stations.push(Station { name, metres, passing_tracks })
}

// Returns the word of a name that has `passing` with a digit next, spaces and punctuation aside.
// The digit may be in a later word, so the whole name is searched. Its words are one space apart,
// so the spaces before a `passing` count the words before it.
fn stray_passing(name: Str) -> Str? {
  parts = name.lower_ascii().split_text("passing")
  var words_before = 0
  for at in 1..parts.size {
    words_before += parts[at - 1].count(" ")
    if has_digit_next(parts[at]) { return unicode.words(name)[words_before] }
  }

  none
}

fn has_digit_next(text: Str) -> Bool {
  (_, next) = unicode.split_prefix_where(text, letter => {
    letter.is_space() or unicode.is_punctuation_or_symbol(letter)
  })

  not next.is_empty() and next[0].is_digit()
}

fn parse_metres(word: Str) -> Size? { Size.of((try Kilometres.read(word)).units) }

fn parse_count(word: Str) -> Size? { Size.of(try word.parse_digits(10)) }

// A word looks like a time if it starts with a digit and has a colon. Returns what's before the
// colon, which in a real time is the hour.
fn hour_part(word: Str) -> Str? {
  (hour, some(_)) = word.cut(':') else return none
  if not hour.is_empty() and hour[0].is_digit() { hour } else { none }
}

// After a call's first time, such words are read as its second, even if a station has that name.
// That includes `1A:2`, so a mistyped time is refused as a time, and not as an unknown station.
pub fn starts_like_time(words: Str) -> Bool { hour_part(words.cut(' ').0) is not none }

// Whether a word of a train's own line looks like the start of a call or a wait. No time is
// expected there, and `1A:2` may well be a train's number, so the hour has to be all digits.
fn belongs_below(word: Str) -> Bool {
  hour_part(word) is some(hour) and hour.bytes.all(byte => byte.is_digit())
    or word.equals_no_case_ascii("wait")
}

fn Reader.start_train(edit self, words: [Str], is_extra: Bool) {
  number = words.first() else fail @mistake("a train needs a number")
  if words.first_where(belongs_below) is some(word) {
    fail @mistake("`{word}` can't be in a number or a class: a time or a wait needs its own line")
  }

  if is_extra and @extra is not none { fail @mistake("there can be only one extra train") }
  if @numbers.has(number) { fail @mistake("there's already a train {number}") }
  @numbers.add(number)
  @draft = Draft { line: @line, is_extra, number, class: words[1..].join(" ") }
}

fn Reader.read_wait(edit self, words: [Str]) {
  if not (@draft is some(draft) and draft.is_extra and draft.calls.is_empty()) {
    fail @mistake("a `wait` has to come next after the `extra` line")
  }

  wait = Wait { line: @line, allowance: @read_margin("wait", @draft?.wait?.allowance, words) }
  if edit @draft is some(extra) { extra.wait = wait }
}

fn Reader.finish_train(edit self) {
  Draft { line, is_extra, number, class, wait, calls } = @draft.take() else return
  if calls.size < 2 {
    fail Mistake { line, message: "train {number} needs at least two stations" }
  }

  train = Train(number, class, direction_between(calls[0], calls[1]), calls)
  if not is_extra { return @trains.push(train) }
  if wait is some(given) { check_wait(given, train, @stations) }
  @allowance = wait?.allowance else 0
  @extra = train
}

fn check_wait(wait: Wait, extra: Train, stations: [Station]) {
  claim if succeeds { extra.can_spend(wait.allowance) }

  var has_stop = false
  for at, call in extra.calls {
    if not extra.stops_at(at) { continue }
    has_stop = true
    if call.standing_time() + wait.allowance >= clock.day / 2 {
      message = "this wait could make the stop at {stations[call.station].name} 12 hours or more"
      fail Mistake { line: wait.line, message }
    }
  }

  if not has_stop {
    message = "{extra.number} has no stop to wait at, between its first station and its last"
    fail Mistake { line: wait.line, message }
  }
}

fn direction_between(from: Call, to: Call) -> Direction {
  if from.station < to.station { :down } else { :up }
}

fn Reader.read_call(edit self, words: [Str]) {
  draft = @draft else fail @mistake("a time has to come under a `train` or an `extra`")
  call = @parse_call(words)
  if draft.calls is [first, second, ..]
      and draft.calls.last() is some(previous)
      and previous.station != call.station
      and direction_between(previous, call) != direction_between(first, second) {
    fail @mistake("train {draft.number} turns back here, so the rest needs a number of its own")
  }

  passed = if draft.calls.last() is some(previous) { @calls_between(previous, call) } else { [] }
  if edit @draft is some(growing) { growing.calls += passed + [call] }
}

fn Reader.parse_call(self, words: [Str]) -> Call {
  claim if succeeds {
    result.station < @stations.size and goes_forward(result.arrives, result.leaves)
  }

  time_count = if words.size > 1 and starts_like_time(words[1]) { 2 } else { 1 }
  arrives = @parse_time(words[0])
  leaves = @parse_time(words[time_count - 1])
  @check_order(arrives, leaves)

  name = words[time_count..].join(" ")
  if name.is_empty() { fail @mistake("expected a station after the time") }
  station = @stations.find_where(known => known.name == name)
    else fail @mistake("no station named {name} is listed above")
  Call { station, arrives, leaves }
}

fn Reader.parse_time(self, word: Str) -> Time {
  clock.parse_time(word) else fail @mistake("`{word}` isn't a time from 00:00 to 23:59:59")
}

fn Reader.check_order(self, first: Time, second: Time) {
  claim succeeds == goes_forward(first, second)

  if clock.elapsed(first, second) >= clock.day / 2 {
    fail @mistake(
      "{clock.time_text(second)} is before {clock.time_text(first)}, or 12 hours or more after it"
    )
  }
}

// Whether the train doesn't stop, and is within half a second of where a steady speed puts it.
spec fn is_on_time(call: Call, from: Call, to: Call, stations: [Station]) -> Bool {
  start = stations.get(from.station) else return false
  here = stations.get(call.station) else return false
  end = stations.get(to.station) else return false
  call.arrives == call.leaves
    and is_nearest(
      clock.elapsed(from.leaves, call.arrives),
      clock.elapsed(from.leaves, to.arrives) * (here.metres - start.metres).abs(),
      (end.metres - start.metres).abs(),
    )
}

spec fn is_nearest(whole_number: Int, numerator: Int, denominator: Int) -> Bool {
  -denominator < 2 * (whole_number * denominator - numerator) <= denominator
}

// Returns the stations that a train passes between two calls.
fn Reader.calls_between(self, from: Call, to: Call) -> List<Call> {
  proved require from.station < @stations.size and to.station < @stations.size
  spec direction = direction_between(from, to)
  claim if succeeds {
    is_run(result, direction)
      and are_on_line(result, @stations.size)
      and leads_to(from, result.first() else to, direction)
      and leads_to(result.last() else from, to, direction)
  }

  claim if succeeds {
    every call in result { is_on_time(call, from, to, @stations) }
  }

  if from.station == to.station {
    fail @mistake("the train is already at {@stations[to.station].name}")
  }

  @check_order(from.leaves, to.arrives)
  seconds = clock.elapsed(from.leaves, to.arrives)
  whole_way = @metres_between(from.station, to.station)
  var passed = List<Call>(), station = from.station, seconds_so_far = 0
  loop {
    spec latest = passed.last() else from

    invariant min(from.station, to.station) <= station <= max(from.station, to.station)
    invariant station != to.station and latest.station == station
    invariant 0 <= seconds_so_far <= seconds
      and latest.leaves == clock.after(from.leaves, seconds_so_far)
    invariant is_run(passed, direction) and are_on_line(passed, @stations.size)
    invariant every call in passed { is_on_time(call, from, to, @stations) }
    invariant if passed.first() is some(first) { leads_to(from, first, direction) }

    station += direction_between(from, to).step
    reached = seconds_to_cover(@metres_between(from.station, station), whole_way, seconds)
    if reached <= seconds_so_far {
      fail @mistake("the train would reach {@stations[station].name} in no time at all")
    }

    if station == to.station { return passed }
    time = clock.after(from.leaves, reached)
    passed.push(Call { station, arrives: time, leaves: time })
    seconds_so_far = reached
  }
}

// Returns how long a train takes for `metres`, if it takes `seconds` for the whole way.
fn seconds_to_cover(metres: Int, whole_way: Int, seconds: Int) -> Int {
  require 0 < metres <= whole_way and seconds >= 0
  claim 0 <= result <= seconds and if metres == whole_way { result == seconds }
  claim is_nearest(result, seconds * metres, whole_way)

  seconds.mul_div(metres, whole_way, :half_up) else never
}

fn Reader.metres_between(self, first: Size, second: Size) -> Int {
  (@stations[first].metres - @stations[second].metres).abs()
}
