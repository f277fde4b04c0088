// All that the program works out about a timetable, which the report and the chart both show.
import ./clock { Time }
import ./conflicts
import ./marks { Mark }
import ./meaning
import ./safety
import ./spans
import ./timetable { Timetable, Traffic, Train }
import ./windows { Runs, Window }

// `next_fit` is the extra's run at the first departure that fits, from its written one on.
pub data Room { runs: Runs, windows: List<Window>, next_fit: Train? }

// Marks and windows are in order of time, from the end of the day's longest break in service.
pub data Findings { marks: List<Mark>, room: Room? }

// The windows are the times that fit, and the extra is moved to the first of them if there's one.
// There it conflicts with nothing, at the very times that it's drawn with.
spec fn is_right(room: Room, traffic: Traffic) -> Bool {
  extra = room.runs.extra
  windows.are_right(room.windows, extra, traffic)
    and windows.is_first_fit(room.next_fit, extra.departure(), extra, traffic)
}

pub fn about(timetable: Timetable) -> Findings {
  spec legs = timetable.legs()
  spec stays = timetable.stays()
  claim meaning.account_for(result.marks, conflicts.find(timetable), timetable)
  claim result.marks.is_empty() == safety.is_safe(timetable.traffic())

  claim match (result.room, timetable.extra) {
    (some(room), some(extra)) => room.runs.extra == extra and is_right(room, timetable.traffic())
    (none, none) => true
    else => false
  }

  // An impossible overtake is always marked as one, whatever else is wrong there.
  claim every fast in legs {
    every slow in legs {
      if safety.share_a_track(fast, slow) and safety.gets_ahead(fast, slow) {
        any mark in result.marks {
          mark.kind == :overtake
            and meaning.is_at_crossing(mark.spot, fast, slow, timetable.stations)
        }
      }
    }
  }

  claim every coming in stays {
    every standing in stays {
      if safety.passes_through(coming, standing, timetable.stations) {
        any mark in result.marks {
          mark.kind == :overtake and meaning.is_at_arrival(mark.spot, coming)
        }
      }
    }
  }

  found = conflicts.find(timetable)

  // This is the part of `flags_fully` that the claim on overtakes needs.
  prove every fast in legs {
    every slow in legs {
      if safety.share_a_track(fast, slow) and safety.gets_ahead(fast, slow) {
        found.between_stations.has(:overtake(fast, slow))
      }
    }
  }

  day_starts = spans.around(timetable.trains.map(train => train.span())).start
  Findings {
    marks: marks.for_conflicts(timetable, found, day_starts),
    room: timetable.extra.map(extra => room_for(extra, timetable, day_starts)),
  }
}

fn room_for(extra: Train, timetable: Timetable, day_starts: Time) -> Room {
  proved require timetable.extra == extra
  claim result.runs.extra == extra and is_right(result, timetable.traffic())

  runs = Runs(timetable, extra)
  found = runs.windows().sorted_by(window => clock.elapsed(day_starts, window.departures.last()))
  next_fit = runs.first_from(extra.departure())
  Room { runs, windows: found, next_fit }
}
