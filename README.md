# Train graph with headways

Draws a rail timetable as an SVG chart, with time across the page and stations down it. Each train
is a slanted line with its number along the slope. Conflicts are circled, and the departures at which
one more train would fit are shaded green along its whole run.

    stet build    # writes tmp/main
    tmp/main chart examples/late-evening.txt --out tmp/evening.svg
    tmp/main chart examples/late-evening.txt --from 23:50 --to 00:20 --scale 30 > tmp/midnight.svg
    tmp/main check examples/late-evening.txt

`chart` shows the hours in which trains run, unless you give `--from` and `--to`. The same time for
both shows a whole day. `--scale` is in pixels for each minute. `check` lists the conflicts and the
windows as text. Both read standard input if the timetable is `-`.

The exit code is 1 if `check` finds a conflict, 2 for a mistake in the timetable or the command, and
3 if the output can't be written.

## The timetable

    title A short line
    headway 3m                     # Or 150s, or 2m30s.

    station  0    Ash
    station 30.5  Birch Cross  passing 1
    station 60    Cedar

    train 701 Stopping             # A number, and optionally a class, which sets its colour.
      23:45           Ash
      23:56 00:02:30  Birch Cross  # It arrives, and it leaves.
      00:14           Cedar

    train 101 Express
      23:53  Ash
      00:05  Cedar

    extra X1                       # The train to find room for.
      23:50  Ash
      00:05  Cedar

- Stations come first, in order of their distance in km. `passing 1` gives each direction one track
  beside its main one.
- A train may run either way, over any part of the line. It passes a station that has one time. It
  also passes those that are left out, at a steady speed.
- Times run on through midnight, and every train runs every day.
- The extra keeps its running and stopping times, and is tried at every second of the day. It's drawn
  dashed at the first time that fits, from its written departure on.
- `clearance 1m` sets how long a station's track stays taken after a train leaves. Without that line,
  it's the headway.
- A `#` starts a comment at the start of a line, or when it stands alone. Before a digit it's part of
  a name, as in `Yard #2`. Anywhere else it's refused.

## What's a conflict

The line has one track for each direction, so only trains that run the same way can conflict.

| Circle | Conflict |
|-|-|
| Too close | A train leaves a station, or arrives at one, less than the headway after another. |
| No free track | A train comes to a station while its main track and all its passing tracks are taken. |
| Impossible overtake | A train passes another between stations, or at a station with no passing track. |

## What's proved, and what's tested

These are proved for every timetable that's accepted, to the second and across midnight.
src/safety.stet and src/meaning.stet define the terms.

- **The timetable.** Its stations are in order of distance. Each train has a time at every station on
  its run, keeps to one direction, and takes at least a second from one to the next. So two trains
  are held to share a track exactly where they run the same way over the same ground. A passing time
  that's worked out is the nearest second at a steady speed.
- **The searches.** Every train that's too close, every overtake between stations and every train that
  finds no free track is found, and nothing else is. A close train is paired with the one just ahead
  of it, and a train with no track with one that's in its way.
- **The marks,** which are the numbered conflicts. Each conflict that's found has a mark at its place
  and second, and no mark is made up. An impossible overtake is always marked as one, between
  stations or at a station with no passing track, even if the trains are there in the same second.
  Two conflicts can be called something else. Trains that change order by running a whole stretch in
  the very same seconds are marked at both its ends, but not as an overtake. And a missing track is
  left as "too close" where keeping the headway would mend both.
- **The circles.** A mark gets a circle with its number wherever the chart shows its time, and
  nothing else gets one.
- **The exit code.** If `check` can read the timetable and print its report, it exits with 0 exactly
  if all trains on a track stay a headway apart and each finds a free track at each station.
  Otherwise it exits with 1.
- **The windows.** A departure is in a window if, and only if, the extra stays a headway from every
  train on each stretch between stations, and has a free track for all of its time at each station.
- **The extra.** If any departure fits, the extra is moved to the first that does, from its written
  one on. It keeps its running and stopping times, and conflicts with nothing at its new times.

The proofs start at the timetable as it was read, and stop short of the text that's printed. These
are only tested:

- That the timetable that's read is the one that was written, that a good one is accepted, and that a
  mistake is refused with its line number.
- The words for conflicts and windows, including the time at which a track is free, and their order.
  Also that conflicts at one spot share a mark, and that a window isn't split in two.
- Turning times and distances into pixels, and writing the SVG. That covers the circles' colours, the
  shaded bands, the lines of the trains and the extra, their numbers and the grid.

test/model.py runs the built program on 300 random timetables, some with stations left out or with
runs of over a day. It reads back each report, and the chart in four views, and compares them with a
separate model. test/lettering.py checks that names have room on the page. Both need python3.

It isn't proved that the program never stops on a bug: indexes and arithmetic are checked as it runs.

A thousand trains through 50 stations take a second or two. The time grows with the square of the
number of trains.
