# Train graph with headways

This program helps a planner to check a rail timetable, and to find room in it for one more train. It
draws the timetable as an SVG chart, with time across the page and stations down it, so that each
train is a slanted line with its number along the slope.

You give it the stations, the trains' times and the **headway**, which is the least time allowed
between one train and the next on the same track. It circles each **conflict**, where a train runs too
close, finds no free track at a station, or overtakes where it can't.

You may also describe an **extra**, which is a train that you'd like to add. A **window** is a span of
departure times at which the extra would conflict with nothing. The chart shades each window along the
extra's whole run: green, or yellow if it would have to wait to be overtaken.

## A first run

This timetable is in examples/short-line.txt:

    title A short line
    headway 3m                     # Or 150s, or 2m30s.

    station  0    Ash
    station 30.5  Birch Cross  passing 1
    station 60    Cedar

    train 701 Stopping             # A number, and optionally a class, which sets its colour.
      23:45           Ash
      23:56 00:00:30  Birch Cross  # It arrives, and it leaves.
      00:14           Cedar

    train 101 Express
      23:53  Ash
      00:05  Cedar

    extra X1                       # The train to find room for.
      23:50  Ash
      00:05  Cedar

From the project's folder, build the program, which writes tmp/main, and draw the chart. Then open
tmp/short-line.svg in a browser.

    stet build
    tmp/main chart examples/short-line.txt --out tmp/short-line.svg

`check` lists the same conflicts and windows as text:

    $ tmp/main check examples/short-line.txt
    A short line
    2 trains, headway 3m, 1 conflict

    1  00:00:30  Birch Cross  701 leaves 1m24s behind 101, 1m36s short of the headway

    Extra train X1 can leave Ash in 1 window. It doesn't fit at 23:50:00, and next fits at 00:02:00.
      00:02:00 to 23:42:00

The express overtakes 701 at Birch Cross, and 701 follows it out too soon. If 701 leaves at 00:02:30,
there's no conflict. The window runs from just after midnight until late the next evening.

`path` prints the extra's run at the first departure that fits, ready to paste in place of the extra:

    $ tmp/main path examples/short-line.txt
    train X1
      00:02:00 Ash
      00:09:38 Birch Cross
      00:17:00 Cedar

## Options and exit codes

These commands use a busier timetable:

    tmp/main chart examples/late-evening.txt --from 23:50 --to 00:20 --scale 30 > tmp/midnight.svg
    tmp/main path examples/late-evening.txt --at 23:00 --round 30s

`chart` shows the hours in which trains run, unless you give `--from` and `--to`. The same time for
both shows a whole day. `--scale` is in pixels for each minute. `path` looks from the extra's written
departure on, or from `--at`, and `--round` is described under "Round times". All three commands read
standard input if the timetable is `-`.

`chart --out FILE` replaces a file only if it's empty or begins with `<svg`, as a chart does.
Otherwise it says that it would overwrite the file, leaves it untouched and exits with 2. It also
writes to a pipe or a device, such as `/dev/stdout`.

The exit code is 1 if `check` finds a conflict or `path` finds no room, 2 for a mistake in the
timetable or the command, and 3 if the output can't be written. `chart` exits with 0 even if there are
conflicts. `path` needs a timetable with an extra.

## The timetable

A timetable is a text file like the one above.

- Stations come first, in order of their distance in km. `passing 1` gives each direction one passing
  track beside its main one, so that a train can be overtaken there.
- A train may run either way, over any part of the line, but it can't turn back. It passes a station
  that has one time. It also passes those that are left out, at a steady speed.
- Times run on through midnight, and every train runs every day.
- The extra keeps its running times, and its stopping times unless it has a `wait`. It's tried at
  every second of the day, and drawn dashed at the first time that fits, from its written departure on.
- `clearance 1m` sets how long a station's track stays taken after a train leaves. Without that line,
  it's the headway.
- A line ends with LF, CR LF or a lone CR, in any mix. A form feed, a vertical tab, U+0085, U+2028 and
  U+2029 count as spaces, so a comment runs on past one.
- A `#` starts a comment at the start of a line, or when it stands alone. Before a digit it's part of
  a name, as in `Yard #2`. Anywhere else it's refused.

So that a slip isn't taken as a class or a name, these are refused, with their line and the word at
fault:

- On a `train` or `extra` line, comments aside, a word that starts with digits and a colon, or is
  `wait` in any letter case. The class `Waiting Stock` is accepted.
- In a station's name, `passing` in any letter case with a digit next, spaces and punctuation aside, as
  in `Passing 1`, `passing=1` and `passing1`. The station `Passing Loop 2` is accepted.
- A line that starts with an unknown word, such as `Wait`. It's blamed, and not the train that it
  interrupts.

## What's a conflict

The line has one track for each direction, so only trains that run the same way can conflict.
Single-track and four-track sections can't be described.

| Circle | Conflict |
|-|-|
| Too close | A train leaves a station, or arrives at one, less than the headway after another. |
| No free track | A train comes to a station while its main track and all its passing tracks are taken. |
| Impossible overtake | A train passes another between stations, or at a station with no passing track. |

## Letting the extra wait

A `wait` line gives the extra an allowance of time to wait for other trains:

    extra X1 Stopping
      wait 10m                     # This comes next after `extra`, and is written like a headway.
      06:00        Ash
      06:15 06:16  Birch Cross
      06:31        Cedar

The extra may then stand longer than written, by up to that much in all. It waits only at its stops,
which are the stations between its first and last where it leaves later than it arrives, and it holds
a track while it does. A `wait` is refused if there's no stop, or if it could make one last 12 hours
or more.

Of the runs that fit from one departure, the extra takes the one that leaves every stop earliest. A
window is a longest span of departures that all fit without waiting, or that all fit only by waiting.
`check` gives the second kind its least total wait, and its first departure with that wait:

    05:57:00 to 06:02:00  least wait 5m at 06:02:00

`chart` shades it yellow along the runs that its departures take. The band parts where they go each
side of a train, and narrows to a line where they all wait for the same one. `path` shows the waits:

    train X1 Stopping
      06:00:00 Ash
      06:15:00 06:23:00 Birch Cross # waits 7m
      06:38:00 Cedar

## Round times

`path --round STEP` has the extra leave its first station and each of its stops at round times, which
are a whole number of steps after midnight. The step is written like a headway, and must divide a
minute evenly, as `15s`, `30s` and `1m` do.

Times are rounded up, and no further than it takes to fit. With `1m`, a departure at 06:13:20 moves on
to 06:14:00, and a wait until 06:23:20 lasts until 06:24:00. The longer wait counts against the
allowance. Later times follow, so a wait further on may get shorter. Times at stations that the extra
only passes keep their odd seconds, and `--at` needn't be round.

The times written for the extra at its first and last stations and at its stops must be round already.
If one isn't, the step is refused, and the first such station is named. `check` and `chart` don't take
`--round`.

## Where the chart is crowded

A circle is always centred on its place and time. Where circles overlap, the more serious is on top: an
impossible overtake, then no free track, then too close. Their numbers are set apart, each in its
circle's colour.

A number has 42 places to choose from, in up to four rows above and below its circle's centre, and
three columns to each side. The most serious choose first, and may lie on a lesser conflict's ring. A
number is left out only if each of its places is taken by a margin, or by the ring or number of a
conflict that's at least as serious. Its circle is still drawn, with the number in its tooltip, and a
larger `--scale` gives more room.

Stations' lines are always to scale. Names that would overlap are moved apart, and each that's been
moved is joined to its own line by a thin stroke, in both margins.

A window's label lies inside the plot, or is left out. Every train keeps its number.

## What's proved, and what's tested

Stet's compiler proves the following for every timetable that's accepted, to the second and across
midnight. src/safety.stet, src/meaning.stet and src/windows.stet define the terms.

- **The timetable.** Its stations are in order of distance. Each train has a time at every station on
  its run, keeps to one direction, and takes at least a second from one to the next. Two trains are
  compared wherever they run the same way over the same ground. A passing time that's worked out is
  the nearest second at a steady speed. No `wait` can make a stop 12 hours long.
- **The conflicts.** Every train that's too close, every overtake between stations and every train
  that finds no free track is found, and nothing else is. A close train is paired with the one just
  ahead of it, and a train with no track with one that's in its way. The extra isn't counted here.
- **The marks,** which are the numbered conflicts. Each conflict has a mark at its place and second,
  and no mark is made up. A train with no free track may be marked only as too close, if keeping the
  headway would mend both.
- **The overtakes.** An impossible overtake is marked as one, between stations or at a station with no
  passing track. The exception is two trains that change order by running from one station to the
  next in the very same seconds. They're marked at both stations, but not as an overtake.
- **The circles.** A mark gets a circle wherever the chart shows its time, and nothing else gets one.
  Each circle is given its mark's number, and they're put in order with the most serious last. Drawing
  them in that order, and finding room for their numbers, is only tested.
- **The exit code.** If `check` can read the timetable and print its report, it exits with 0 exactly
  if all trains on a track stay a headway apart and each finds a free track at each station.
  Otherwise it exits with 1. The extra isn't counted, so 0 doesn't mean that there's room for it.
- **The windows.** A departure is in a window if, and only if, it fits. That means that some waits
  within the allowance keep the extra a headway from every train between stations, and give it a free
  track for all of its time at each station. A window is said to need a wait exactly if its
  departures don't fit without one. Its least wait is the shortest that any of them needs, and is
  given with the first departure that needs no more.
- **The extra's run.** If any departure fits, the one that's chosen is the first that does, from the
  written one or `--at` on. The run keeps the running times, shortens no stop, waits only at stops,
  stays within the allowance, and conflicts with nothing at its new times. No run that fits from that
  departure leaves any station sooner, or arrives sooner.
- **Round times.** With `--round`, the run's times at its first and last stations and its stops are
  round. It keeps all the rules for the extra's run, and is the earliest of the round runs that fit.
  `--round 1s` changes no run. If a written time should be round and isn't, no run is printed, and
  the first station with such a time is found.

The proofs start at the timetable as it was read, and stop short of the text and the picture that are
written. These are only tested:

- That the timetable that's read is the one that was written, that a good one is accepted, and that a
  mistake is refused with its line number. Also which of the extra's stations count as its stops.
- The words and times that are printed for conflicts, windows and waits, and their order. Also that
  conflicts at one spot share a mark, and that a window isn't split in two.
- That `path` prints the run that was chosen, that it's accepted with no new conflict when it's pasted
  back, and `path`'s exit code. Also reading the step, and the message that refuses one.
- Which files `--out` may replace. It's proved only that a chart isn't saved unless that check passed.
- Turning times and distances into pixels, and writing the SVG. That covers drawing and colouring the
  circles, the shaded bands and where they part, the lines of the trains and the extra, their numbers,
  the windows' labels, the grid and the strokes that join names to it.

`stet prove` checks the proofs, and `stet test --scripts` runs the tests. Those in src/ sit beside the
code that they test, and those in src/commands/ run whole commands. The scripts in test/ run the built
program, and need python3. What they share is in test/helpers/.

| Script | What it does |
|-|-|
| read_back.py | It reads back the report and four charts of each of 300 random timetables, some with stations left out or with runs of over a day. It compares them with a separate, slow model, which is helpers/railway.py. |
| waits.py | It does the same for 74 with a `wait`, and pastes their paths back. |
| rounding.py | It compares `path --round` with the model on 250 more. |
| lettering.py | It checks that names have room on the page. |
| legibility.py | It measures what covers what on 600 crowded charts. |
| run.sh | It tries real files, links, pipes and a terminal. |
| large.sh | It runs a thousand trains through 50 stations. |

It isn't proved that the program never stops on a bug: indexes and arithmetic are checked as it runs.

A thousand trains through 50 stations take a second or two, with `wait 2h` or without. The time grows
with the square of the number of trains. A `wait` takes 0.7 MB of memory for each of the extra's
stops, or up to twice that with `--round`. Its chart grows with each place where a band parts, so it
can be very large if there are hundreds of stops or the headway is only a few seconds.
