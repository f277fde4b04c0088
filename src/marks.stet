// Puts conflicts into a planner's words, with one mark for each spot on the chart that has any.
import ./clock { Time }
import ./conflicts { Conflict, Conflicts, End, NoTrack }
import ./meaning { account_for, is_true_to_reasons, tells_of, tells_of_no_track, tells_of_stay }
import ./safety
import ./timetable { Leg, Place, Station, Timetable, kilometres_text }

// These are in order of how serious they are.
pub type Kind = too_close | no_track | overtake

// `metres_on` is how far beyond the station it is, in the direction of travel.
pub data Spot { place: Place, metres_on: Int, time: Time }

// What `train` does wrong to `other`. Both are positions in the timetable's trains.
pub data Reason { spot: Spot, kind: Kind, train: Size, other: Size, words: Text }

// `kind` is the most serious of the mark's reasons.
pub data Mark { spot: Spot, metres: Int, location: Text, kind: Kind, reasons: List<Reason> }

// One train too close behind another at a station.
data Closeness { spot: Spot, behind: Size, ahead: Size, gap: Int }

pub fn Mark.words(self) -> Text { @reasons.map(reason => reason.words).join("; ") }

// Returns the marks in order of time, counting from `day_starts`.
pub fn for_conflicts(timetable: Timetable, found: Conflicts, day_starts: Time) -> List<Mark> {
  proved require conflicts.overtakes_are_real(found.between_stations)
  claim account_for(result, found, timetable)
  claim result.is_empty() == found.is_empty()

  var marks = by_spot(reasons_for(timetable, found), timetable.stations)
  marks.sort_by(mark => (clock.elapsed(day_starts, mark.spot.time), mark.metres))
  marks
}

fn by_spot(reasons: [Reason], stations: [Station]) -> List<Mark> {
  claim every reason in reasons {
    any mark in result { mark.reasons.has(reason) }
  }

  claim every mark in result {
    is_true_to_reasons(mark, stations) and every reason in mark.reasons { reasons.has(reason) }
  }

  var marks = List<Mark>()
  for spot, here in take reasons.group_by(reason => reason.spot) {
    marks.push(mark_at(spot, here, stations))
  }

  marks
}

fn mark_at(spot: Spot, take reasons: List<Reason>, stations: [Station]) -> Mark {
  require reasons.size > 0
  proved require every reason in reasons { reason.spot == spot }
  claim result.spot == spot
    and result.reasons == old reasons
    and is_true_to_reasons(result, stations)

  station = stations[spot.place.station]
  step = spot.place.direction.step
  metres = station.metres + step * spot.metres_on
  location = if spot.metres_on == 0 {
    station.name
  } else {
    "{station.name} to {stations[spot.place.station + step].name}, km {kilometres_text(metres)}"
  }

  kind = (reasons.max_by(reason => Int(reason.kind)) else never).kind
  Mark { spot, metres, location, kind, reasons }
}

fn reasons_for(timetable: Timetable, found: Conflicts) -> List<Reason> {
  proved require conflicts.overtakes_are_real(found.between_stations)
  claim every conflict in found.between_stations {
    any reason in result { tells_of(reason, conflict, timetable.stations) }
  }

  claim every conflict in found.at_stations {
    any reason in result { tells_of_stay(reason, conflict, timetable) }
  }

  claim every reason in result { meaning.is_among(reason, found, timetable.stations) }

  verbs = closeness_verbs(found.between_stations)
  closeness_reasons(timetable, verbs)
    + overtake_reasons(timetable, found.between_stations)
    + no_track_reasons(timetable, found.at_stations, verbs)
}

spec fn stands_for(closeness: Closeness, conflict: Conflict) -> Bool {
  conflict is :too_close(end, behind, ahead)
    and meaning.is_at_end(closeness.spot, end, behind)
    and closeness.behind == behind.train
    and closeness.ahead == ahead.train
    and closeness.gap == end.gap(behind, ahead)
}

spec fn says(reason: Reason, closeness: Closeness) -> Bool {
  reason.kind == :too_close
    and reason.spot == closeness.spot
    and reason.train == closeness.behind
    and reason.other == closeness.ahead
}

// If neither train stops, one is too close as it arrives and as it leaves, which is said once.
fn closeness_verbs(found: [Conflict]) -> Map<Closeness, Text> {
  claim every conflict in found {
    if conflict is :too_close(_, _, _) {
      any closeness, _ in result { stands_for(closeness, conflict) }
    }
  }

  claim every closeness, _ in result {
    any conflict in found { stands_for(closeness, conflict) }
  }

  var verbs = Map<Closeness, Text>()
  for conflict in found {
    :too_close(end, behind, ahead) = conflict else continue
    closeness = closeness_of(end, behind, ahead)
    verb = if end is :leaving { "leaves" } else { "arrives" }
    verbs[closeness] = if verbs.has(closeness) { "passes" } else { verb }
  }

  verbs
}

fn closeness_of(end: End, behind: Leg, ahead: Leg) -> Closeness {
  place = if end is :leaving { behind.from } else { behind.to() }
  spot = Spot { place, metres_on: 0, time: end.time_of(behind) }
  Closeness { spot, behind: behind.train, ahead: ahead.train, gap: end.gap(behind, ahead) }
}

// Trains in the same second are each flagged for the other, which is also said once.
fn is_said(closeness: Closeness, verbs: Map<Closeness, Text>) -> Bool {
  is_repeat = closeness.gap == 0
    and closeness.behind < closeness.ahead
    and verbs.has(Closeness { ..closeness, behind: closeness.ahead, ahead: closeness.behind })
  verbs.has(closeness) and not is_repeat
}

fn closeness_reasons(timetable: Timetable, verbs: Map<Closeness, Text>) -> List<Reason> {
  claim every closeness, _ in verbs {
    if is_said(closeness, verbs) {
      any reason in result { says(reason, closeness) }
    }
  }

  claim every reason in result {
    any closeness, _ in verbs { says(reason, closeness) }
  }

  var reasons = List<Reason>()
  for closeness, verb in verbs {
    if is_said(closeness, verbs) { reasons.push(closeness_reason(timetable, closeness, verb)) }
  }

  reasons
}

fn closeness_reason(timetable: Timetable, closeness: Closeness, verb: Str) -> Reason {
  claim says(result, closeness)

  Closeness { spot, behind, ahead, gap } = closeness
  when = if gap == 0 { "in the same second as" } else { "{clock.length_text(gap)} behind" }
  short = clock.length_text(timetable.headway - gap)
  words = "{timetable.trains[behind].number} {verb} {when} {timetable.trains[ahead].number}, {short} short of the headway"
  Reason { spot, kind: :too_close, train: behind, other: ahead, words }
}

fn overtake_reasons(timetable: Timetable, found: [Conflict]) -> List<Reason> {
  proved require conflicts.overtakes_are_real(found)
  claim every conflict in found {
    if conflict is :overtake(_, _) {
      any reason in result { tells_of(reason, conflict, timetable.stations) }
    }
  }

  claim every reason in result {
    any conflict in found { tells_of(reason, conflict, timetable.stations) }
  }

  var reasons = List<Reason>()
  for conflict in found {
    if conflict is :overtake(fast, slow) { reasons.push(overtake_reason(timetable, fast, slow)) }
  }

  reasons
}

fn overtake_reason(timetable: Timetable, fast: Leg, slow: Leg) -> Reason {
  proved require safety.gets_ahead(fast, slow)
  claim tells_of(result, :overtake(fast, slow), timetable.stations)

  // The lines cross at the share of the leg in which the fast train makes up its lag.
  lag = clock.elapsed(slow.leaves, fast.leaves)
  gains = slow.running_time() - fast.running_time()
  length = (
    timetable.stations[slow.to().station].metres - timetable.stations[slow.from.station].metres
  ).abs()
  spot = Spot {
    place: slow.from,
    metres_on: share_of(length, lag, gains),
    time: clock.after(slow.leaves, share_of(slow.running_time(), lag, gains)),
  }

  words = "{timetable.trains[fast.train].number} overtakes {timetable.trains[slow.train].number} on the same track"
  Reason { spot, kind: :overtake, train: fast.train, other: slow.train, words }
}

// This rounds up, so that a crossing is never put at the station that the trains have left.
fn share_of(whole: Int, part: Int, parts: Int) -> Int {
  claim if parts > 0 { meaning.rounds_up_to(result, whole * part, parts) }

  whole.mul_div(part, parts, :ceiling) else panic("an overtaking train gains more than it lags")
}

fn no_track_reasons(
  timetable: Timetable,
  found: [NoTrack],
  verbs: Map<Closeness, Text>,
) -> List<Reason> {
  claim every conflict in found {
    meaning.headway_would_mend(conflict, timetable)
        and is_said(closeness_to_holder(conflict), verbs)
      or any reason in result { tells_of_no_track(reason, conflict) }
  }

  claim every reason in result {
    any conflict in found { tells_of_no_track(reason, conflict) }
  }

  var reasons = List<Reason>()
  for conflict in found {
    if not is_explained_by(conflict, verbs, timetable) {
      reasons.push(no_track_reason(timetable, conflict))
    }
  }

  reasons
}

fn spot_of(conflict: NoTrack) -> Spot {
  Spot { place: conflict.stay.place, metres_on: 0, time: conflict.stay.arrives }
}

// Following a train too closely through a station also leaves no track. That isn't news, as long as
// keeping the headway would mend both.
fn is_explained_by(conflict: NoTrack, verbs: Map<Closeness, Text>, timetable: Timetable) -> Bool {
  timetable.stations[conflict.stay.place.station].passing_tracks == 0
    and conflict.overtaken is none
    and conflict.holder.standing_time() == 0
    and timetable.clearance <= timetable.headway
    and is_said(closeness_to_holder(conflict), verbs)
}

fn closeness_to_holder(conflict: NoTrack) -> Closeness {
  NoTrack { stay, holder, .. } = conflict
  gap = clock.elapsed(holder.arrives, stay.arrives)
  Closeness { spot: spot_of(conflict), behind: stay.train, ahead: holder.train, gap }
}

fn no_track_reason(timetable: Timetable, conflict: NoTrack) -> Reason {
  claim tells_of_no_track(result, conflict)

  NoTrack { stay, holder, overtaken } = conflict
  spot = spot_of(conflict)
  coming = timetable.trains[stay.train].number
  if overtaken is some(standing) {
    words = "{coming} overtakes {timetable.trains[standing.train].number} with no passing track"
    return Reason { spot, kind: :overtake, train: stay.train, other: standing.train, words }
  }

  holding = timetable.trains[holder.train].number
  free_at = clock.time_text(clock.after(holder.leaves, timetable.clearance))
  words = "{coming} finds no free track until {holding} is clear at {free_at}"
  Reason { spot, kind: :no_track, train: stay.train, other: holder.train, words }
}
