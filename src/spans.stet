// Stretches of the day, and which seconds they cover between them.
import ./clock { Step, Time, day }

// A span may run on past midnight. One that lasts a day or more covers every second.
pub data Span { start: Time, length: Int } where length >= 1

pub fn Span.covers(self, time: Time) -> Bool { clock.elapsed(@start, time) < @length }

pub fn Span.last(self) -> Time { clock.after(@start, @length - 1) }

pub spec fn cover(spans: [Span], time: Time) -> Bool {
  any span in spans { span.covers(time) }
}

// Returns the stretches that none of the spans covers.
pub fn gaps(spans: [Span]) -> List<Span> {
  claim every time in 0..day { cover(result, time) == not cover(spans, time) }

  runs(depths(spans).map(depth => depth == 0))
}

// Returns the stretches that more than `limit` of the spans cover at once.
pub fn deeper_than(spans: [Span], limit: Int) -> List<Span> {
  claim every time in 0..day {
    cover(result, time) == (spans.count(span => span.covers(time)) > limit)
  }

  runs(depths(spans).map(depth => depth > limit))
}

// Returns the stretches from each round time to the next, without either.
pub fn between_steps(step: Step) -> List<Span> {
  claim every time in 0..day { cover(result, time) == not clock.is_on_step(time, step) }

  runs(List.filled_by(day, time => not clock.is_round(time, step)))
}

// Returns whether any span covers each second of the day.
pub fn covered(spans: [Span]) -> List<Bool> {
  claim result.size == day and every time in 0..day { result[time] == cover(spans, time) }

  depths(spans).map(depth => depth > 0)
}

// `values` has one for each second of the day. Replaces those that the spans cover.
pub fn fill(edit values: List<Int>, spans: [Span], value: Int) {
  require values.size == day
  claim values.size == day and every time in 0..day {
    values[time] == if cover(spans, time) { value } else { (old values)[time] }
  }

  for span in spans {
    end = span.start + min(span.length, day)
    for time in span.start..min(end, day) { values[time] = value }
    for time in 0..end - day { values[time] = value }
  }
}

pub spec fn is_next(time: Time, seconds: Int, is_chosen: [Bool]) -> Bool {
  is_chosen.size == day
    and 0 <= seconds <= day
    and (seconds == day or is_chosen[(time + seconds).floor_mod(day)])
    and every other in 0..day {
      if is_chosen[other] { seconds <= clock.elapsed(time, other) }
    }
}

// Returns how long it is from each second of the day to the next that's chosen, or a day if none
// is.
pub fn seconds_until(is_chosen: [Bool]) -> List<Int> {
  require is_chosen.size == day
  claim result.size == day and every time in 0..day { is_next(time, result[time], is_chosen) }

  var until = List.filled(day, day)
  var next = day + (is_chosen.find(true) else return until)
  for time in reverse 0..day {
    invariant time <= next < time + day and is_chosen[next % day]
    invariant every second in 0..day {
      if is_chosen[second] {
        next <= if second >= time { second } else { second + day }
      }
    }

    if is_chosen[time] { next = time }
    until[time] = next - time
  }

  until
}

// Returns how many spans cover each second of the day.
fn depths(spans: [Span]) -> List<Int> {
  claim result.size == day
  claim every time in 0..day { result[time] == spans.count(span => span.covers(time)) }

  var counts = List.filled(day, 0)
  for span in spans {
    end = span.start + min(span.length, day)
    count_up(edit counts, span.start, min(end, day))
    count_up(edit counts, 0, end - day)
  }

  counts
}

fn count_up(edit counts: List<Int>, from: Size, to: Int) {
  require to <= counts.size
  claim counts.size == (old counts).size
  claim every at in 0..counts.size {
    counts[at] == (old counts)[at] + if from <= at < to { 1 } else { 0 }
  }

  for at in from..to { counts[at] += 1 }
}

// Returns each unbroken run of chosen seconds, in order of its start.
pub fn runs(is_chosen: [Bool]) -> List<Span> {
  require is_chosen.size == day
  claim every time in 0..day { cover(result, time) == is_chosen[time] }

  var found = List<Span>(), start = 0
  for time in 0..day {
    invariant 0 <= start <= time and every second in start..time { is_chosen[second] }
    invariant every second in 0..day {
      cover(found, second) == (second < start and is_chosen[second])
    }

    if is_chosen[time] { continue }
    if start < time { found.push(Span { start, length: time - start }) }
    start = time + 1
  }

  if start == day { return found }

  // The last run reaches midnight, so it goes on into the first if that starts there.
  if found.first() is some(first) and first.start == 0 {
    return found[1..] + [Span { start, length: day - start + first.length }]
  }

  found + [Span { start, length: day - start }]
}

// Returns the shortest span that holds them all, or the day from midnight if they leave no gap.
pub fn around(spans: [Span]) -> Span {
  if gaps(spans).max_by(gap => gap.length) is some(longest) and longest.length < day {
    return Span { start: clock.after(longest.start, longest.length), length: day - longest.length }
  }

  Span { start: 0, length: day }
}
