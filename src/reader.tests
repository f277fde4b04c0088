import server/scenarios { CommandResult }
import ./main { run_on, with_tool }
import ./samples { express, short_line, stopping_calls }

const line = """
  headway 3m
  station 0 Ash
  station 10.5 Birch Cross passing 2
  station 42 Cedar

  """

fn calls_text(train: Train) -> Text {
  train.calls
    .map(call => "{call.station} {clock.time_text(call.arrives)} {clock.time_text(call.leaves)}")
    .join(", ")
}

fn refusal(text: Str) -> Text {
  _ = parse(text) catch e { return "{e.line else 0}: {e.message}" }
  "accepted"
}

test "stations, settings and trains are read" {
  read_in = parse(
    line + """
      title The  Test line  # This is a comment.
      #So is this.
      train 7 night sleeper
        23:50 Ash
        23:59:30 00:01 Birch Cross
        00:20 Cedar
      """
  )
  expect read_in.title == "The Test line"
  expect (read_in.headway, read_in.clearance) == (180, 180)
  expect read_in.stations[1] == Station { name: "Birch Cross", metres: 10_500, passing_tracks: 2 }
  expect read_in.stations[2].passing_tracks == 0
  train = read_in.trains[0]
  expect train.number == "7" and train.class == "night sleeper" and train.direction == :down
  expect calls_text(train) == "0 23:50:00 23:50:00, 1 23:59:30 00:01:00, 2 00:20:00 00:20:00"
}

test "a station that's left out is passed at a steady speed, to the nearest second" {
  read_in = parse(line + "extra X\n23:50 Cedar\n00:10:01 Ash")
  expect read_in.trains.is_empty()
  extra = read_in.extra else panic("there's an extra")
  expect extra.direction == :up
  expect calls_text(extra) == "2 23:50:00 23:50:00, 1 00:05:01 00:05:01, 0 00:10:01 00:10:01"
}

test "a passing time that falls on half a second is rounded up, in either direction" {
  expect calls_text(parse(line + "train 1\n23:59:59 Ash\n00:00:01 Cedar").trains[0])
    == "0 23:59:59 23:59:59, 1 00:00:00 00:00:00, 2 00:00:01 00:00:01"
  expect calls_text(parse(line + "train 1\n06:00 Cedar\n06:00:06 Ash").trains[0])
    == "2 06:00:00 06:00:00, 1 06:00:05 06:00:05, 0 06:00:06 06:00:06"
}

test "a stop or a run can last until just under 12 hours" {
  start = line + "train 1\n06:00 Ash\n"
  expect refusal(start + each("17:59:59 Cedar", "06:10 18:09:59 Cedar")) == "accepted"
  expect refusal(start + each("18:00 Cedar", "06:10 18:10 Cedar"))
    .ends_with("12 hours or more after it")
}

test "a train needs a second for the last stretch too" {
  expect refusal(line + "train 1\n06:00 Cedar\n06:00:02 Ash")
    == "7: the train would reach Ash in no time at all"
}

test "a file from Windows is read" {
  expect parse("\u{feff}" + line.replace("\n", "\r\n")) == parse(line)
}

test "a passing track that's commented out without a space isn't counted" {
  expect refusal(line + "station 50 Elm #was passing 1")
    == "5: if `#was` starts a comment, the # needs a space on each side"
}

test "however a comment is spaced, it changes nothing or its line is refused" {
  plain = line + "station 50 Elm\ntitle A line\ntrain 1\n06:00 Ash\n06:10 Cedar\n"
  var rows = plain.lines().map(row => "{row}")
  at = each(0..rows.size)
  rows[at] += each(" # ", " #", "# ", "#", " ## ", "\t#\t")
    + each("", "passing 1", "was passing 1", "see #2")
  commented = parse(rows.join("\n")) catch mistake {
    expect mistake.line == at + 1 and not rows[at].contains(" # ")
    return
  }

  expect commented == parse(plain)
}

test "a # before a digit is part of a name" {
  read_in = parse(line + "station 50 Yard #2 passing 1\ntrain #7\n06:00 Ash\n06:30 Yard #2 # Late.")
  expect read_in.stations[3] == Station { name: "Yard #2", metres: 50_000, passing_tracks: 1 }
  expect read_in.trains[0].number == "#7"
}

test "what's missing is named" {
  expect refusal("") == "0: there's no headway, such as `headway 3m`"
  expect refusal("headway 1s\nstation 0 A") == "0: a line needs at least two stations"
}

test "a mistake in the line is refused with its line number" {
  expect refusal(line + "headway 2m") == "5: the headway is given twice"
  expect refusal(line + "title A\ntitle B") == "6: the title is given twice"
  expect refusal(line + "clearance {each("0s", "13h", "3", "3m 2s", "")}")
    == "5: expected a clearance from 1s to 12h, such as 3m, 150s or 2m30s"
  expect refusal(line + "station 50 Ash") == "5: Ash is listed twice"
  expect refusal(line + "station 42 Elm") == "5: Elm has to be further along the line than Cedar"
  expect refusal(line + "station -1 Elm")
    == "5: `-1` isn't a distance in km, with up to three decimals"
  expect refusal(line + "station 50 Elm passing -1") == "5: `-1` isn't a number of passing tracks"
  expect refusal(line + "station 50 {each("", "passing 1", "Elm passing")}")
    == "5: expected `station KM NAME` or `station KM NAME passing TRACKS`"
  expect refusal(line + "tram 1").starts_with("5: expected title, headway,")
}

test "a mistake in a train is refused with its line number" {
  start = line + "train 1\n06:00 Ash\n"
  expect refusal(line + "06:00 Ash") == "5: a time has to come under a `train` or an `extra`"
  expect refusal(line + "train") == "5: a train needs a number"
  expect refusal(start) == "5: train 1 needs at least two stations"
  expect refusal(start + "06:10") == "7: expected a station after the time"
  expect refusal(start + "06:10 Elm") == "7: no station named Elm is listed above"
  expect refusal(start + "06:10 Ash") == "7: the train is already at Ash"
  expect refusal(start + "06:70 Cedar") == "7: `06:70` isn't a time from 00:00 to 23:59:59"
  expect refusal(start + "06:10 1A:2 Cedar") == "7: `1A:2` isn't a time from 00:00 to 23:59:59"
  expect refusal(start + "05:59 Cedar")
    == "7: 05:59:00 is before 06:00:00, or 12 hours or more after it"
  expect refusal(start + "06:10 06:09 Cedar")
    == "7: 06:09:00 is before 06:10:00, or 12 hours or more after it"
  expect refusal(start + "06:00:01 Cedar")
    == "7: the train would reach Birch Cross in no time at all"
  expect refusal(start + "06:10 Cedar\n06:20 Ash")
    == "8: train 1 turns back here, so the rest needs a number of its own"
  expect refusal(start + "06:10 Cedar\nextra 1") == "8: there's already a train 1"
  expect refusal(line + "extra X\n06:00 Ash\n06:10 Cedar\nextra Y")
    == "8: there can be only one extra train"
}

const stopping = "06:00 Ash\n06:10 06:11 Birch Cross\n06:30 Cedar\n"

test "a wait comes next after the extra, and is written like a headway" {
  expect parse(line + "extra X\n" + stopping).allowance == 0
  wait = each("wait 2m30s\n", "# Not too long.\n\n  wait 150s # At most.\n")
  expect parse(line + "extra X\n" + wait + stopping + "train 1\n" + stopping).allowance == 150
  expect refusal(line + "extra X\nwait {each("0s", "13h", "3", "3m 2s", "")}\n" + stopping)
    == "6: expected a wait from 1s to 12h, such as 3m, 150s or 2m30s"
  expect refusal(line + "extra X\nwait 1m\nwait 1m\n" + stopping) == "7: the wait is given twice"
}

test "a wait anywhere else is refused with its own line number" {
  var rows = (line + "train 1\n" + stopping + "extra X\n" + stopping).lines().map(row => "{row}")
  at = each(0..=rows.size)
  is_in_place = at > 0 and rows[at - 1] == "extra X"
  rows.insert(at, "wait 5m")
  expect refusal(rows.join("\n"))
    == if is_in_place {
      "accepted"
    } else {
      "{at + 1}: a `wait` has to come next after the `extra` line"
    }
}

test "a wait needs a stop, and standing at either end isn't one" {
  middle = each("", "06:10 Birch Cross\n", "06:10 06:10 Birch Cross\n")
  expect refusal(line + "extra X\nwait 5m\n05:50 06:00 Ash\n{middle}06:30 06:40 Cedar")
    == "6: X has no stop to wait at, between its first station and its last"
}

test "a wait can make a stop last until just under 12 hours" {
  calls = "20:00 06:00 Ash\n06:10 06:11 Birch Cross\n06:30 16:30 Cedar"
  expect refusal(line + "extra X\nwait 11h58m59s\n" + calls) == "accepted"
  expect refusal(line + "extra X\nwait 11h59m\n" + calls)
    == "6: this wait could make the stop at Birch Cross 12 hours or more"
}

fn is_refused_at(text: Str, line_number: Int, word: Str) -> Bool {
  said = refusal(text)
  said.starts_with("{line_number}: ") and said.contains("`{word}`")
}

const every_kind_of_line = line + "title A\ntrain 1\n" + stopping + "extra X\nwait 5m\n" + stopping

test "a line that's run on to a train's own is refused there" {
  var rows =
    every_kind_of_line.replace("train 1", "train 1 {each("", "Fast")}").lines().map(row => "{row}")
  at = rows.find_where(row => row.starts_with("train")) else panic("there's a train")
  joined = each(at, at + 4)
  next = rows.remove(joined + 1)
  rows[joined] += " {next}"
  expect is_refused_at(rows.join("\n"), joined + 1, next.cut(' ').0)
}

test "no word of a train's line is like a time or a wait, but a comment's may be" {
  (word, is_slip) = each(
    ("06:01", true),
    ("6:", true),
    ("123:x", true),
    ("wait", true),
    ("WAIT", true),
    ("wAit", true),
    ("Waiting", false),
    ("await", false),
    ("1A:2", false),
    (":30", false),
    ("0601", false),
  )
  start = line + each("train", "extra")
  text = start + each(" {word}", " 1 {word}", " 1 Night {word} Stock") + "\n" + stopping
  expect if is_slip { is_refused_at(text, 5, word) } else { refusal(text) == "accepted" }
  expect refusal("{start} 1 # {word}\n{stopping}") == "accepted"
}

test "however a passing track is written, it's counted or its line is refused" {
  before = each("Elm ", "Elm", "Elm (", "Passing Loop ", "Überpassing-Süd ")
  passing = each("passing", "Passing", "PASSING", "passinG")
  between = each(" ", "", "=", ": ", " = ", " #", " +", "\u{a0}", " – ", "_")
  text = line + "station 50 {before}{passing}{between}2"
  read_in = parse(text) catch mistake {
    expect mistake.line == 5
    expect mistake.message.contains(passing)
    return
  }

  expect read_in.stations[3].passing_tracks == 2
}

test "a name may have `passing` in it, if no digit comes next" {
  name = each("Passing Loop 2", "2 Passing", "Passings 2", "Passing É 2", "Bypassing -")
  expect parse(line + "station 50 {name}").stations[3].name == name
  expect parse(line + "station 50 {name} passing 1").stations[3].passing_tracks == 1
  expect is_refused_at(line + "station 50 {name} Passing 1 passing 1", 5, "Passing")
}

test "an unknown word is blamed, wherever its line is" {
  var rows = every_kind_of_line.lines().map(row => "{row}")
  at = each(0..=rows.size)
  word = each("Wait", "Train", "Ash", "O6:10")
  rows.insert(at, "{word} 10m")
  expect is_refused_at(rows.join("\n"), at + 1, word)
}

test "a slip isn't taken as a class or a name, or blamed on the line above" with scenarios {
  plain_line = short_line.replace(" passing 1", "")
  train_a = "train A; 06:00 Ash; 06:20 Cedar;"
  slips: List<(Text, Text, Int, Text)> = [
    ("check", plain_line + train_a + "train B 06:01 Ash; 06:14 Birch; 06:24 Cedar", 8, "06:01"),
    ("path", short_line + express + "extra X1 Stopping wait 10m;" + stopping_calls, 8, "wait"),
    ("chart", short_line.replace("passing", "Passing") + train_a, 3, "Passing"),
    ("check", short_line + express + "extra X1 Stopping; Wait 10m;" + stopping_calls, 9, "Wait"),
  ]
  (command, timetable, line_number, word) = slips[each(0..slips.size)]
  with_tool(() => {
    refused = run_on("{command} -", timetable)
    expect refused.exit_code == 2 and refused.stdout == ""
    expect refused.stderr.contains("input:{line_number}: ") and refused.stderr.contains("`{word}`")
  })
}

test "a train whose lines end in a lone CR is read" with scenarios {
  timetable = "headway 3m\r\nstation 0 Ash\r\nstation 30 Passing Loop 2\n"
    + "# Down\rtrain A Waiting Stock\r  06:00 Ash\r  06:10 Passing Loop 2\n"
    + "train B\n  06:01 Ash\n  06:15 Passing Loop 2\n"
  stdout = """
    Train graph
    2 trains, headway 3m, 1 conflict

    1  06:01:00  Ash  B leaves 1m behind A, 2m short of the headway

    """
  with_tool(() => {
    expect run_on("check -", timetable) == CommandResult { exit_code: 1, stdout }
  })
}

type LineEnd = lf | cr_lf | cr

test "any mix of line ends gives the same timetable and line numbers" (ends: [LineEnd; 20]) {
  plain = "# Down\n\n" + every_kind_of_line + "# Up\n\n\n"
  var mixed = ""
  for at, row in plain.lines() {
    mixed += row
    mixed += match ends[at] {
      :lf if not mixed.ends_with("\r") => "\n"  // After a CR, it would be half of one line end.
      :lf | :cr_lf => "\r\n"
      :cr => "\r"
    }
  }

  expect refusal(mixed + "tram").starts_with("{plain.lines().size + 1}: ")
  expect parse(mixed) == parse(plain)
}

test "what only looks like a line end is a space, and a comment runs on past it" {
  space = each("\u{c}", "\u{b}", "\u{85}", "\u{2028}", "\u{2029}")
  train = "train A\n" + stopping
  expect parse(line + "# Withdrawn:{space}train B\n" + train.replace(" ", space))
    == parse(line + train)
}
