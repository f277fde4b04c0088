fn span(start: Time, length: Int) -> Span { Span { start, length } }

test "the gaps between spans are whole, even across midnight" {
  expect gaps([span(100, 50), span(120, 10), span(151, 9)]) == [span(150, 1), span(160, day - 60)]
  expect gaps([span(day - 10, 30)]) == [span(20, day - 30)]
  expect gaps([span(0, 30)]) == [span(30, day - 30)]
  expect gaps([span(day - 30, 30)]) == [span(0, day - 30)]
}

test "no spans leave the whole day, and one of a day or more leaves nothing" {
  expect gaps([]) == [span(0, day)]
  expect gaps([span(500, each(day, 3 * day))]).is_empty()
}

test "spans overlap across midnight" {
  both = [span(day - 10, 30), span(day - 5, 10)]
  expect deeper_than(both, 1) == [span(day - 5, 10)]
  expect deeper_than(both, 1)[0].last() == 4
  expect deeper_than(both, 2).is_empty()
}

test "the span around others leaves out the longest gap" {
  expect around([span(100, 50), span(day - 100, 10)]) == span(day - 100, 250)
  expect around([]) == span(0, day)
  expect around([span(500, day)]) == span(0, day)
}
