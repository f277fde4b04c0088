// All that the program works out about a timetable, which the report and the chart both show.
import ./clock { Time }
import ./conflicts
import ./marks { Mark }
import ./meaning
import ./safety
import ./spans { Span }
import ./timetable { Timetable, Train }
import ./windows

// `next_fit` is the extra, moved to the first time that fits from its written departure on.
pub data Room { extra: Train, windows: List<Span>, next_fit: Train? }

// Marks and windows are in order of time, from the end of the day's longest break in service.
pub data Findings { marks: List<Mark>, room: Room? }

// Whether the extra fits from end to end, if it leaves at this time.
spec fn fits_at(time: Time, extra: Train, timetable: Timetable) -> Bool {
  delay = time - extra.departure()
  safety.legs_fit(extra.legs(timetable.trains.size), delay, timetable.traffic())
    and safety.stays_fit(extra.stays(timetable.trains.size), delay, timetable.traffic())
}

// The windows are the times that fit, and the extra is moved to the first of them if there's one.
// There it conflicts with nothing, at the very times that it's drawn with.
spec fn is_right(room: Room, timetable: Timetable) -> Bool {
  (every time in 0..clock.day {
    spans.cover(room.windows, time) == fits_at(time, room.extra, timetable)
  })
    and if room.next_fit is some(moved) {
      moved.runs_like(room.extra)
        and fits_at(moved.departure(), moved, timetable)
        and is_first_from(room.extra.departure(), moved.departure(), room.windows)
    } else {
      room.windows.is_empty()
    }
}

spec fn is_first_from(wanted: Time, chosen: Time, windows: [Span]) -> Bool {
  spans.cover(windows, chosen) and every time in 0..clock.day {
    if spans.cover(windows, time) { clock.elapsed(wanted, chosen) <= clock.elapsed(wanted, time) }
  }
}

pub fn about(timetable: Timetable) -> Findings {
  spec legs = timetable.legs()
  spec stays = timetable.stays()
  claim meaning.account_for(result.marks, conflicts.find(timetable), timetable)
  claim result.marks.is_empty() == safety.is_safe(timetable.traffic())

  claim match (result.room, timetable.extra) {
    (some(room), some(extra)) => room.extra == extra and is_right(room, timetable)
    (none, none) => true
    else => false
  }

  // An impossible overtake is always marked as one, whatever else is wrong there.
  claim every fast in legs {
    every slow in legs {
      if safety.share_a_track(fast, slow) and safety.gets_ahead(fast, slow) {
        any mark in result.marks {
          mark.kind == :overtake
            and meaning.is_at_crossing(mark.spot, fast, slow, timetable.stations)
        }
      }
    }
  }

  claim every coming in stays {
    every standing in stays {
      if safety.passes_through(coming, standing, timetable.stations) {
        any mark in result.marks {
          mark.kind == :overtake and meaning.is_at_arrival(mark.spot, coming)
        }
      }
    }
  }

  day_starts = spans.around(timetable.trains.map(train => train.span())).start
  Findings {
    marks: marks.for_conflicts(timetable, conflicts.find(timetable), day_starts),
    room: timetable.extra.map(extra => room_for(extra, timetable, day_starts)),
  }
}

fn room_for(extra: Train, timetable: Timetable, day_starts: Time) -> Room {
  claim result.extra == extra and is_right(result, timetable)

  found = windows.find(timetable, extra)
  next_fit = next_departure(found, extra.departure()).map(time => extra.departing_at(time))
  proof if next_fit is some(moved) {
    safety.fits_once_moved(
      extra,
      moved,
      moved.departure() - extra.departure(),
      timetable.trains.size,
      timetable.traffic(),
    )
  }

  Room {
    extra,
    windows: found.sorted_by(window => clock.elapsed(day_starts, window.last())),
    next_fit,
  }
}

fn next_departure(found: [Span], wanted: Time) -> Time? {
  claim (result is none) == found.is_empty()
  claim if result is some(time) { is_first_from(wanted, time, found) }

  if found.any(window => window.covers(wanted)) { return wanted }
  (try found.min_by(window => clock.elapsed(wanted, window.start))).start
}
