test "time goes round at midnight" {
  expect elapsed(day - 60, 60) == 120
  expect elapsed(60, 60) == 0
  expect after(day - 1, 1) == 0
  expect after(0, -1) == day - 1
}

test "times are read with or without seconds" {
  expect parse_time("6:05") == 6 * 3600 + 300
  expect parse_time("23:59:59") == 86_399
}

test "what isn't a time is refused" {
  text =
    each("", "6", "24:00", "06:60", "06:5", "06:00:60", "06:00:", "-1:00", "006:00", "1:00:00:00")
  expect parse_time(text) is none
}

test "a time reads back" (time: Time) { expect parse_time(time_text(time)) == time }

test "lengths are read and written in hours, minutes and seconds" {
  expect parse_length("150s") == 150
  expect length_text(150) == "2m30s"
  expect length_text(3601) == "1h1s"
}

test "what isn't a length is refused" {
  text = each("", "3", "m", "2.5m", "30s2m", "2m30", "-3m", "9223372036854775807h")
  expect parse_length(text) is none
}

test "a length reads back" (seconds: Size) { expect parse_length(length_text(seconds)) == seconds }
