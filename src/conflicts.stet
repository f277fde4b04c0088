// Finds the conflicts between the trains of a timetable.
import ./clock { Time }
import ./safety
import ./timetable { Leg, Margin, Station, Stay, Timetable }

pub type End = leaving | arriving

// A train that's too close to several is flagged once, with the one that's just ahead of it.
pub type Conflict = too_close(end: End, behind: Leg, ahead: Leg) | overtake(fast: Leg, slow: Leg)

// A train that finds every track of a station taken. Of the trains that are there, `holder` is the
// one whose leaving frees a track. `overtaken` is one that it passes with no passing track.
pub data NoTrack { stay: Stay, holder: Stay, overtaken: Stay? }

pub data Conflicts { between_stations: List<Conflict>, at_stations: List<NoTrack> }

pub fn Conflicts.is_empty(self) -> Bool { @between_stations.is_empty() and @at_stations.is_empty() }

pub fn End.time_of(self, leg: Leg) -> Time {
  claim result == if self is :leaving { leg.leaves } else { leg.arrives }

  match self {
    :leaving => leg.leaves
    :arriving => leg.arrives
  }
}

// Returns how many seconds one train is behind another at this end of their legs.
pub fn End.gap(self, behind: Leg, ahead: Leg) -> Int {
  clock.elapsed(@time_of(ahead), @time_of(behind))
}

spec fn is_too_close(end: End, behind: Leg, ahead: Leg, headway: Int) -> Bool {
  safety.share_a_track(behind, ahead)
    and safety.is_within(end.time_of(ahead), end.time_of(behind), headway)
}

spec fn is_overtake(fast: Leg, slow: Leg) -> Bool {
  safety.share_a_track(fast, slow) and safety.gets_ahead(fast, slow)
}

spec fn is_just_ahead(end: End, behind: Leg, ahead: Leg, legs: [Leg]) -> Bool {
  every other in legs {
    if safety.share_a_track(behind, other) { end.gap(behind, ahead) <= end.gap(behind, other) }
  }
}

spec fn flags_as_too_close(found: [Conflict], end: End, leg: Leg) -> Bool {
  any conflict in found {
    conflict is :too_close(where_at, behind, _) and where_at == end and behind == leg
  }
}

// Whether `found` has all that `leg` does wrong by coming from behind another.
spec fn flags_fully(found: [Conflict], leg: Leg, legs: [Leg], headway: Int) -> Bool {
  opaque
  every other in legs {
    (if is_overtake(leg, other) { found.has(:overtake(leg, other)) })
      and (if is_too_close(:leaving, leg, other, headway) {
        flags_as_too_close(found, :leaving, leg)
      })
      and (if is_too_close(:arriving, leg, other, headway) {
        flags_as_too_close(found, :arriving, leg)
      })
  }
}

spec fn is_real(conflict: Conflict, legs: [Leg], headway: Int) -> Bool {
  match conflict {
    :too_close(end, behind, ahead) => legs.has(behind)
      and legs.has(ahead)
      and is_too_close(end, behind, ahead, headway)
      and is_just_ahead(end, behind, ahead, legs)
    :overtake(fast, slow) => legs.has(fast) and legs.has(slow) and is_overtake(fast, slow)
  }
}

pub spec fn overtakes_are_real(found: [Conflict]) -> Bool {
  every conflict in found {
    if conflict is :overtake(fast, slow) { safety.gets_ahead(fast, slow) }
  }
}

spec fn flags_stay(found: [NoTrack], stay: Stay) -> Bool {
  any each in found { each.stay == stay }
}

// Whether it names a train that's in the way, and one that's overtaken if any is.
spec fn names_others(
  conflict: NoTrack,
  stays: [Stay],
  stations: [Station],
  clearance: Int,
) -> Bool {
  NoTrack { stay, holder, overtaken } = conflict
  stays.has(holder)
    and safety.is_in_the_way(holder, stay, stay.arrives, clearance)
    and if overtaken is some(standing) {
      stays.has(standing) and safety.passes_through(stay, standing, stations)
    } else {
      every other in stays { not safety.passes_through(stay, other, stations) }
    }
}

// A conflict shows on the day that both trains leave, or with one of them a day earlier or later.
proof fn is_unsafe(behind: Leg, ahead: Leg, headway: Margin) {
  claim if is_overtake(behind, ahead)
      or is_too_close(:leaving, behind, ahead, headway)
      or is_too_close(:arriving, behind, ahead, headway) {
    not safety.clears(behind, 0, ahead, headway)
  }

  prove if safety.clears(behind, 0, ahead, headway) {
    safety.keep_apart(ahead, behind, 0 * clock.day, headway)
      and safety.keep_apart(ahead, behind, 1 * clock.day, headway)
      and safety.keep_apart(ahead, behind, -1 * clock.day, headway)
      and safety.keep_apart(ahead, behind, 2 * clock.day, headway)
  }
}

pub fn find(timetable: Timetable) -> Conflicts {
  spec legs = timetable.legs()
  spec stays = timetable.stays()

  // Between stations, every conflict is flagged, and nothing else is.
  claim every leg in legs {
    flags_fully(result.between_stations, leg, legs, timetable.headway)
  }

  claim every conflict in result.between_stations { is_real(conflict, legs, timetable.headway) }

  // The same goes for trains that find no track, and each is given with a train that's in its way.
  claim every stay in stays {
    flags_stay(result.at_stations, stay)
      == safety.finds_no_track(stay, stays, timetable.stations, timetable.clearance)
  }

  claim every each in result.at_stations {
    stays.has(each.stay) and names_others(each, stays, timetable.stations, timetable.clearance)
  }

  // Nothing is flagged exactly if the timetable is safe. `check`'s exit code rests on this.
  claim result.is_empty() == safety.is_safe(timetable.traffic())

  // If nothing is flagged, no train arrives while another stands at a station that has no passing
  // track. That follows from `is_safe`. It stays because it states the harm without safety.stet's
  // count of tracks, so it would catch a slip that was made both there and in the code.
  claim if result.is_empty() {
    every standing in stays {
      every coming in stays {
        if standing.place == coming.place
            and standing.train != coming.train
            and timetable.stations[coming.place.station].passing_tracks == 0 {
          clock.elapsed(standing.arrives, coming.arrives) > standing.standing_time()
        }
      }
    }
  }

  found = Conflicts {
    between_stations: between_stations(timetable.legs(), timetable.headway),
    at_stations: at_stations(timetable.stays(), timetable.stations, timetable.clearance),
  }

  // With nothing flagged, the trains keep apart. With anything flagged, the first is unsafe.
  prove if found.is_empty() {
    every first in legs {
      every second in legs {
        every days: Int {
          if safety.share_a_track(first, second) {
            safety.keep_apart(first, second, days * clock.day, timetable.headway)
          }
        }
      }
    }
  }

  proof {
    match found.between_stations.first() {
      some(:too_close(_, behind, ahead)) | some(:overtake(behind, ahead)) =>
        is_unsafe(behind, ahead, timetable.headway)
      none => {}
    }
  }

  found
}

fn between_stations(legs: [Leg], headway: Margin) -> List<Conflict> {
  claim every conflict in result { is_real(conflict, legs, headway) }
  claim every leg in legs { flags_fully(result, leg, legs, headway) }

  tracks = legs.group_by(leg => leg.from)
  var found = List<Conflict>()
  for at, leg in legs {
    invariant every done in legs[..at] { flags_fully(found, done, legs, headway) }

    track = tracks[leg.from]
    prove every other in legs { track.has(other) == (other.from == leg.from) }
    found += on_track(leg, track, headway)
  }

  found
}

// Returns the conflicts in which `leg` is the one that comes from behind.
fn on_track(leg: Leg, track: [Leg], headway: Margin) -> List<Conflict> {
  proved require track.has(leg), every other in track { other.from == leg.from }
  claim every conflict in result { is_real(conflict, track, headway) }
  claim flags_fully(result, leg, track, headway)

  var found = List<Conflict>()
  if too_close_ahead(leg, track, :leaving, headway) is some(ahead) {
    found.push(:too_close(:leaving, leg, ahead))
  }

  if too_close_ahead(leg, track, :arriving, headway) is some(ahead) {
    found.push(:too_close(:arriving, leg, ahead))
  }

  found + track.filter(other => overtakes(leg, other)).map(slow => Conflict.overtake(leg, slow))
}

// Returns the train that's just ahead of this one, if it's less than a headway ahead.
fn too_close_ahead(leg: Leg, track: [Leg], end: End, headway: Margin) -> Leg? {
  proved require every other in track { other.from == leg.from }
  claim if result is some(ahead) {
    track.has(ahead)
      and is_too_close(end, leg, ahead, headway)
      and is_just_ahead(end, leg, ahead, track)
  }

  claim if result is none {
    every other in track { not is_too_close(end, leg, other, headway) }
  }

  var nearest: Leg? = none
  for other in track {
    if other.train == leg.train or end.gap(leg, other) >= headway { continue }
    if nearest is some(best) and end.gap(leg, best) <= end.gap(leg, other) { continue }
    nearest = other
  }

  nearest
}

fn overtakes(fast: Leg, slow: Leg) -> Bool {
  claim result == (fast.train != slow.train and safety.gets_ahead(fast, slow))

  lag = clock.elapsed(slow.leaves, fast.leaves)
  fast.train != slow.train and lag > 0 and lag + fast.running_time() < slow.running_time()
}

fn at_stations(stays: [Stay], stations: [Station], clearance: Margin) -> List<NoTrack> {
  claim every stay in stays { stay.place.station < stations.size }
  claim every each in result {
    stays.has(each.stay) and safety.finds_no_track(each.stay, stays, stations, clearance)
  }

  claim every each in result { names_others(each, stays, stations, clearance) }
  claim every stay in stays {
    if safety.finds_no_track(stay, stays, stations, clearance) { flags_stay(result, stay) }
  }

  places = stays.group_by(stay => stay.place)
  var found = List<NoTrack>()
  for stay in stays {
    invariant every each in found {
      stays.has(each.stay) and safety.finds_no_track(each.stay, stays, stations, clearance)
    }

    invariant every each in found { names_others(each, stays, stations, clearance) }

    holders = places[stay.place].filter(
      other => other.train != stay.train and time_to_clear(other, stay.arrives, clearance) > 0
    )
    prove holders.size
      == stays.count(other => safety.is_in_the_way(other, stay, stay.arrives, clearance))
    passing_tracks = stations[stay.place.station].passing_tracks
    if holders.size > passing_tracks {
      found.push(no_track_for(stay, holders, passing_tracks, clearance))
    }
  }

  found
}

// There may be more holders than tracks, and then the first to leave doesn't free one.
fn no_track_for(
  stay: Stay,
  take holders: List<Stay>,
  passing_tracks: Size,
  clearance: Margin,
) -> NoTrack {
  require holders.size > passing_tracks
  claim result.stay == stay and (old holders).has(result.holder)
  claim if result.overtaken is some(standing) {
    passing_tracks == 0 and (old holders).has(standing) and passes(stay, standing)
  } else {
    passing_tracks > 0 or every other in old holders { not passes(stay, other) }
  }

  // Every track is taken until the holder is clear, and then one isn't.
  claim {
    spec wait = time_to_clear(result.holder, stay.arrives, clearance)
    (old holders).count(other => time_to_clear(other, stay.arrives, clearance) >= wait)
        > passing_tracks
      and (old holders).count(other => time_to_clear(other, stay.arrives, clearance) > wait)
        <= passing_tracks
  }

  overtaken: Stay? = if passing_tracks == 0 {
    holders.first_where(other => passes(stay, other))
  } else {
    none
  }

  holders.sort_by_int(other => time_to_clear(other, stay.arrives, clearance))
  NoTrack { stay, holder: holders[holders.size - 1 - passing_tracks], overtaken }
}

// Whether the train would be gone before one that was there first. A tie is settled by the next
// stretch of track on that side.
fn passes(stay: Stay, other: Stay) -> Bool {
  lag = clock.elapsed(other.arrives, stay.arrives)
  lead = other.standing_time() - lag - stay.standing_time()
  was_behind = lag > 0 or is_quicker(stay.run_in, other.run_in)
  gets_ahead = lead > 0 or lead == 0 and is_quicker(stay.run_out, other.run_out)
  was_behind and gets_ahead
}

fn is_quicker(run: Int?, other: Int?) -> Bool {
  (run, other) is (some(seconds), some(other_seconds)) and seconds < other_seconds
}

// Returns how much longer the train keeps its track, which is 0 or less if it has none at `time`.
fn time_to_clear(stay: Stay, time: Time, clearance: Margin) -> Int {
  stay.holding_time(clearance) - clock.elapsed(stay.arrives, time)
}
