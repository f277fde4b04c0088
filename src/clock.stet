// Times on a 24-hour clock, in whole seconds. The timetable repeats every day, so a time has no
// date, and all arithmetic goes round at midnight.

pub const minute = 60
pub const hour = 3600
pub const day = 86_400

// Seconds since midnight.
pub type Time = Int where 0 <= it < day

// The seconds between round times. It divides a minute, so they keep in step across midnight.
pub type Step = Int where 1 <= it <= minute and minute % it == 0

pub spec fn is_on_step(time: Int, step: Step) -> Bool {
  opaque
  time.floor_mod(step) == 0
}

pub fn is_round(time: Time, step: Step) -> Bool {
  claim result == is_on_step(time, step)

  time % step == 0
}

// Returns how long it is from `from` until the clock next shows `to`.
pub fn elapsed(from: Time, to: Time) -> Int {
  claim 0 <= result < day
  claim from + result == to or from + result == to + day

  if to >= from { to - from } else { to + day - from }
}

// Returns the time that's `seconds` after `time`, or before it if they're negative.
pub fn after(time: Time, seconds: Int) -> Time { (time + seconds).floor_mod(day) }

// Reads HH:MM or HH:MM:SS. The hour may have one digit.
pub fn parse_time(text: Str) -> Time? {
  (hours, rest) = text.cut(':')
  (minutes, seconds) = (try rest).cut(':')
  if hours.size > 2 { return none }
  Time.of(
    (try number_below(hours, 24)) * hour
      + (try sixtieths(minutes)) * minute
      + (try sixtieths(seconds else "00"))
  )
}

fn sixtieths(digits: Str) -> Int? {
  if digits.size == 2 { number_below(digits, 60) } else { none }
}

fn number_below(digits: Str, limit: Int) -> Int? {
  number = try Int.of(try digits.parse_digits(10))
  if number < limit { number } else { none }
}

// Writes HH:MM:SS.
pub fn time_text(time: Time) -> Text { "{minute_text(time)}:{(time % minute).zero_pad(2)}" }

// Writes HH:MM.
pub fn minute_text(time: Time) -> Text {
  "{(time / hour).zero_pad(2)}:{(time % hour / minute).zero_pad(2)}"
}

table Unit | letter: u8 | length: Int {
  hours    | 'h'        | hour
  minutes  | 'm'        | minute
  seconds  | 's'        | 1
}

// Reads a length of time such as 3m, 150s or 2m30s, and returns its seconds.
pub fn parse_length(text: Str) -> Int? {
  if text.is_empty() { return none }
  var rest = text, total = 0
  for unit in Unit.all {
    if rest.cut(unit.letter) is (digits, some(remainder)) {
      count = try Int.of(try digits.parse_digits(10))
      total = try total.checked_add(try count.checked_mul(unit.length))
      rest = remainder
    }
  }

  if rest.is_empty() { total } else { none }
}

// Writes a length of time as `parse_length` reads it.
pub fn length_text(seconds: Int) -> Text {
  require seconds >= 0

  var text = "", left = seconds
  for unit in Unit.all {
    if left >= unit.length { text.add("{left / unit.length}{Char(unit.letter)}") }
    left %= unit.length
  }

  if text.is_empty() { "0s" } else { text }
}
