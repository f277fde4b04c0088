// All that the program works out about a timetable, which the report and the chart both show.
import ./clock { Time }
import ./conflicts
import ./marks { Mark }
import ./meaning
import ./safety
import ./spans { Span }
import ./timetable { Timetable, Train }
import ./windows

// `next_fit` is the extra, moved to the first time that fits from its written departure on.
pub data Room { extra: Train, windows: List<Span>, next_fit: Train? }

// Marks and windows are in order of time, from the end of the day's longest break in service.
pub data Findings { marks: List<Mark>, room: Room? }

pub fn about(timetable: Timetable) -> Findings {
  spec legs = timetable.legs()
  spec stays = timetable.stays()
  claim meaning.account_for(result.marks, conflicts.find(timetable), timetable)
  claim result.marks.is_empty() == safety.is_safe(timetable.traffic())

  // An impossible overtake is always marked as one, whatever else is wrong there.
  claim every fast in legs {
    every slow in legs {
      if safety.share_a_track(fast, slow) and safety.gets_ahead(fast, slow) {
        any mark in result.marks {
          mark.kind == :overtake
            and meaning.is_at_crossing(mark.spot, fast, slow, timetable.stations)
        }
      }
    }
  }

  claim every coming in stays {
    every standing in stays {
      if safety.passes_through(coming, standing, timetable.stations) {
        any mark in result.marks {
          mark.kind == :overtake and meaning.is_at_arrival(mark.spot, coming)
        }
      }
    }
  }

  day_starts = spans.around(timetable.trains.map(train => train.span())).start
  Findings {
    marks: marks.for_conflicts(timetable, conflicts.find(timetable), day_starts),
    room: timetable.extra.map(extra => room_for(extra, timetable, day_starts)),
  }
}

fn room_for(extra: Train, timetable: Timetable, day_starts: Time) -> Room {
  found = windows.find(timetable, extra)
  Room {
    extra,
    windows: found.sorted_by(window => clock.elapsed(day_starts, window.last())),
    next_fit: next_departure(found, extra.departure()).map(time => extra.departing_at(time)),
  }
}

fn next_departure(found: [Span], wanted: Time) -> Time? {
  claim (result is none) == found.is_empty()
  claim if result is some(time) { spans.cover(found, time) }

  if found.any(window => window.covers(wanted)) { return wanted }
  (try found.min_by(window => clock.elapsed(wanted, window.start))).start
}
