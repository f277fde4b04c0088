# Notes

## Open questions about the spec
- **Which trains are on "the same track"?** We take the line to be double track, with one track for
  each direction. Trains that run in opposite directions never conflict. Single-track and four-track
  sections can't be described.
- **Does the headway hold on a station's own tracks?** We chose the safer reading: a track is free
  one headway after a train has left it. A timetable can set another time with `clearance`.
- **What is a passing track?** One more track at a station, for each direction. Any train may use any
  of its direction's tracks, even a train that doesn't stop.
- **Does the timetable repeat?** We take it that every train runs every day, the extra one too. That's
  what puts 23:59 and 00:01 two minutes apart.
- **Can a train overtake at its first or last station?** We say so, if it comes after another and is
  gone before it, even at the end of the line. It could be called "no free track" instead.
- **Can trains overtake by running side by side?** If two run a whole stretch in the very same seconds
  and come out in the other order, both its ends are circled, but neither as an overtake.

## Rules that must always hold
1. A train that runs less than the headway behind another is flagged, to the whole second, and across
   midnight too. One that's exactly a headway behind isn't.
2. An overtake between stations on the same track is always flagged.
3. A train that finds every track of a station taken is flagged, so nobody overtakes where there's no
   passing track.
4. Nothing is flagged that isn't a conflict.
5. A departure is shaded only if the extra train conflicts with nothing along its whole run, and every
   such departure is shaded.
6. A mistake in the timetable is refused with its line number, and never drawn as something else.
7. No conflict is lost on its way to the circles or the exit code, and an impossible overtake is
   always shown as one, unless the two trains run a whole stretch in the very same seconds.
8. A train has a time at every station on its run, in one direction, and at least a second apart.
9. The extra is drawn at the first departure that fits, with its own running and stopping times.

## Other rules
- Times have no dates, so a stop, or a run between two listed stations, has to be under 12 hours. A
  longer one is refused as a time that goes backward. A headway or a clearance is from 1s to 12h.
- A passing time is rounded to the nearest second, and half a second is rounded up.
- A train can't turn back, and no two trains or stations have the same number or name.
- A train takes a track at its first and last stations too, for the times that are written and the
  clearance after them. The headway applies to its leaving the first and arriving at the last.
- A train that's too close to several others is named with the one just ahead of it.
- Of two trains that reach a station in the same second, the one that left the last station later was
  behind. Of two that leave in the same second, the one that reaches the next station first is ahead.
- A train with no free track is told when enough of the trains that are there will be clear to free
  one. It isn't told of it if it's too close behind a train that doesn't stop there, the station has
  no passing track, and keeping the headway would mend both. Of two in the same second, one is told.
- Conflicts at the same place, in the same direction and second, share a circle and count as one. The
  circle has the colour of the most serious.
- Conflicts are numbered from the end of the day's longest break in service, the same way in the chart
  and in `check`. The chart lists the first 40 that it shows, and counts the rest.
- There are seven colours for classes, so the eighth class has the colour of the first.
- Both ends of a window are times at which the extra can leave. Conflicts among the other trains don't
  close a window, unless the extra would be part of one.
- `chart` exits with 0 even if there are conflicts, and refuses to save over any file that holds a
  timetable.
