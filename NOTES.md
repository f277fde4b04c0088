# Notes

## Rules that must always hold
1. Every conflict is flagged, and nothing else is. That's each train that runs less than the headway
   behind another, to the whole second and across midnight, each overtake between stations on the same
   track, and each train that finds every track of a station taken. So nobody overtakes unflagged where
   there's no passing track, and a train that's exactly a headway behind isn't too close.
2. No conflict is lost on its way to the circles or the exit code, and a lesser one never covers a more
   serious one's ring or number, or takes the room for that number. An impossible overtake is always
   shown as one, unless the two trains run a whole stretch in the very same seconds.
3. A departure is in a window if and only if waits within the allowance let the extra conflict with
   nothing along its whole run, to the second and across midnight. A window is shaded along the runs
   that its departures take and nowhere else, so no band lies across an overtaking train between
   stations.
4. The extra is drawn and printed at the first departure that fits. Its run keeps the running times,
   shortens no stop, waits only at stops and stays within the allowance. No run that fits from that
   departure leaves any stop sooner, or arrives sooner. With `--round`, only those runs count whose
   times at the first and last stations and the stops are all round.
5. What `path` prints, pasted in place of the extra, is accepted and adds no conflict.
6. A mistake in the timetable is refused with its line number, and never drawn as something else. A
   train that's accepted has a time at every station on its run, in one direction, and at least a second
   apart.
7. Saving a chart never destroys a timetable, finished or not.
8. A station's name is level with its own line or joined to it, and distances stay to scale.

## Other rules

### The timetable
- Times have no dates, so a stop, or a run between two listed stations, has to be under 12 hours. A
  longer one is refused as a time that goes backward. A headway, a clearance or a wait is from 1s to 12h.
- A passing time that falls on half a second is rounded up.
- No two trains have the same number, and no two stations the same name.
- In a station's name, `passing` with a digit next is refused even at the end of a longer word, as in
  `Birchpassing 1`. Symbols such as `=` and `+` count as punctuation, and the digits are 0 to 9.
- Blank lines and comments may come between `extra` and `wait`.

### Conflicts
- Any train may use any of its direction's tracks at a station, even a train that doesn't stop.
- A train takes a track at its first and last stations too, for the times that are written and the
  clearance after them. The headway applies to its leaving the first and arriving at the last.
- A train that comes after another and is gone before it overtakes it, even at its first or last
  station, and even at the end of the line. Of two trains that reach a station in the same second, the
  one that left the last station later was behind. Of two that leave in the same second, the one that
  reaches the next station first is ahead.
- A train with no free track is told when enough of the trains that are there will be clear to free
  one. It isn't told of it if it's too close behind a train that doesn't stop there, the station has
  no passing track, and keeping the headway would mend both. Of two in the same second, one is told.
- Conflicts at the same place, in the same direction and second, share a circle and count as one. The
  circle has the colour of the most serious.
- Conflicts are numbered from the end of the day's longest break in service, the same way in the chart
  and in `check`. The chart lists the first 40 that it shows, and counts the rest.

### Windows and paths
- Both ends of a window are times at which the extra can leave. Conflicts among the other trains don't
  close a window, unless the extra would be part of one.
- A window's first departure with its least wait is counted from the window's start, even across
  midnight. A window that lasts all day starts at 00:00:00.
- If a time that's rounded up would cause a conflict, or a wait beyond the allowance, `path --round`
  goes on to the next round run that fits. If there's none it exits with 1, even if a run with odd
  seconds would fit, and adds that only round times were tried. The allowance needn't be round.
- `path` writes both times at a station whose name starts like a time, such as `1:2 Junction`, even if
  they're the same. With one, the name would be read as the second.

### The chart
- Circles are all one size, so a lesser ring at the very same point can't be seen. Its number can.
- Where a wide chart names the stations again among the trains, a moved name is joined to its line too.
  Labels and numbers keep off those names and strokes if they have somewhere else to go.
- A train's number that would lie on a name or a stroke in a margin is moved in from its line, just on
  to the plot, unless the plot is narrower than the number.
- There are seven colours for classes, so the eighth class has the colour of the first.

### Output
- `check` replaces a name's control characters, and marks that change the direction of text, with
  U+FFFD. `path` does that only on a terminal, so that a file or a pipe can be pasted back.
- If `--out` is a standard stream's own name, such as `/dev/stdout`, and the shell has sent that stream
  to a file, the chart is added to the file unless it's a finished timetable. A link to such a name
  counts as the file.
