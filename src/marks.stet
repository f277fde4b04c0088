// Puts conflicts into a planner's words, with one mark for each spot on the chart that has any.
import ./clock { Time }
import ./conflicts { Conflict, Conflicts, End, NoTrack }
import ./timetable { Leg, Place, Station, Timetable, kilometres_text }

// These are in order of how serious they are.
pub type Kind = too_close | no_track | overtake

// `metres_on` is how far beyond the station it is, in the direction of travel.
pub data Spot { place: Place, metres_on: Int, time: Time }

// What `train` does wrong to `other`. Both are positions in the timetable's trains.
pub data Reason { spot: Spot, kind: Kind, train: Size, other: Size, words: Text }

// `kind` is the most serious of the mark's reasons.
pub data Mark { spot: Spot, metres: Int, location: Text, kind: Kind, reasons: List<Reason> }

// One train too close behind another at a station.
data Closeness { spot: Spot, behind: Size, ahead: Size, gap: Int }

pub fn Mark.words(self) -> Text { @reasons.map(reason => reason.words).join("; ") }

// Returns the marks in order of time, counting from `day_starts`.
pub fn for_conflicts(timetable: Timetable, found: Conflicts, day_starts: Time) -> List<Mark> {
  var marks = List<Mark>()
  for spot, reasons in take reasons_for(timetable, found).group_by(reason => reason.spot) {
    marks.push(mark_at(spot, reasons, timetable.stations))
  }

  marks.sort_by(mark => (clock.elapsed(day_starts, mark.spot.time), mark.metres))
  marks
}

fn mark_at(spot: Spot, take reasons: List<Reason>, stations: [Station]) -> Mark {
  require reasons.size > 0

  station = stations[spot.place.station]
  step = spot.place.direction.step
  metres = station.metres + step * spot.metres_on
  location = if spot.metres_on == 0 {
    station.name
  } else {
    "{station.name} to {stations[spot.place.station + step].name}, km {kilometres_text(metres)}"
  }

  kind = (reasons.max_by(reason => Int(reason.kind)) else never).kind
  Mark { spot, metres, location, kind, reasons }
}

fn reasons_for(timetable: Timetable, found: Conflicts) -> List<Reason> {
  verbs = closeness_verbs(found.between_stations)
  closeness_reasons(timetable, verbs)
    + overtake_reasons(timetable, found.between_stations)
    + no_track_reasons(timetable, found.at_stations, verbs)
}

// If neither train stops, one is too close as it arrives and as it leaves, which is said once.
fn closeness_verbs(found: [Conflict]) -> Map<Closeness, Text> {
  var verbs = Map<Closeness, Text>()
  for conflict in found {
    :too_close(end, behind, ahead) = conflict else continue
    closeness = closeness_of(end, behind, ahead)
    verb = if end is :leaving { "leaves" } else { "arrives" }
    verbs[closeness] = if verbs.has(closeness) { "passes" } else { verb }
  }

  verbs
}

fn closeness_of(end: End, behind: Leg, ahead: Leg) -> Closeness {
  place = if end is :leaving { behind.from } else { behind.to() }
  spot = Spot { place, metres_on: 0, time: end.time_of(behind) }
  Closeness { spot, behind: behind.train, ahead: ahead.train, gap: end.gap(behind, ahead) }
}

// Trains in the same second are each flagged for the other, which is also said once.
fn is_said(closeness: Closeness, verbs: Map<Closeness, Text>) -> Bool {
  is_repeat = closeness.gap == 0
    and closeness.behind < closeness.ahead
    and verbs.has(Closeness { ..closeness, behind: closeness.ahead, ahead: closeness.behind })
  verbs.has(closeness) and not is_repeat
}

fn closeness_reasons(timetable: Timetable, verbs: Map<Closeness, Text>) -> List<Reason> {
  var reasons = List<Reason>()
  for closeness, verb in verbs {
    if is_said(closeness, verbs) { reasons.push(closeness_reason(timetable, closeness, verb)) }
  }

  reasons
}

fn closeness_reason(timetable: Timetable, closeness: Closeness, verb: Str) -> Reason {
  Closeness { spot, behind, ahead, gap } = closeness
  when = if gap == 0 { "in the same second as" } else { "{clock.length_text(gap)} behind" }
  short = clock.length_text(timetable.headway - gap)
  words = "{timetable.trains[behind].number} {verb} {when} {timetable.trains[ahead].number}, {short} short of the headway"
  Reason { spot, kind: :too_close, train: behind, other: ahead, words }
}

fn overtake_reasons(timetable: Timetable, found: [Conflict]) -> List<Reason> {
  var reasons = List<Reason>()
  for conflict in found {
    if conflict is :overtake(fast, slow) { reasons.push(overtake_reason(timetable, fast, slow)) }
  }

  reasons
}

fn overtake_reason(timetable: Timetable, fast: Leg, slow: Leg) -> Reason {
  // The lines cross at the share of the leg in which the fast train makes up its lag.
  lag = clock.elapsed(slow.leaves, fast.leaves)
  gains = slow.running_time() - fast.running_time()
  length = (
    timetable.stations[slow.to().station].metres - timetable.stations[slow.from.station].metres
  ).abs()
  spot = Spot {
    place: slow.from,
    metres_on: share_of(length, lag, gains),
    time: clock.after(slow.leaves, share_of(slow.running_time(), lag, gains)),
  }

  words = "{timetable.trains[fast.train].number} overtakes {timetable.trains[slow.train].number} on the same track"
  Reason { spot, kind: :overtake, train: fast.train, other: slow.train, words }
}

// This rounds up, so that a crossing is never put at the station that the trains have left.
fn share_of(whole: Int, part: Int, parts: Int) -> Int {
  whole.mul_div(part, parts, :ceiling) else panic("an overtaking train gains more than it lags")
}

fn no_track_reasons(
  timetable: Timetable,
  found: [NoTrack],
  verbs: Map<Closeness, Text>,
) -> List<Reason> {
  var reasons = List<Reason>()
  for conflict in found {
    if not is_explained_by(conflict, verbs, timetable) {
      reasons.push(no_track_reason(timetable, conflict))
    }
  }

  reasons
}

fn spot_of(conflict: NoTrack) -> Spot {
  Spot { place: conflict.stay.place, metres_on: 0, time: conflict.stay.arrives }
}

// Following a train too closely through a station also leaves no track. That isn't news, as long as
// keeping the headway would mend both.
fn is_explained_by(conflict: NoTrack, verbs: Map<Closeness, Text>, timetable: Timetable) -> Bool {
  NoTrack { stay, holder, overtaken } = conflict
  gap = clock.elapsed(holder.arrives, stay.arrives)
  timetable.stations[stay.place.station].passing_tracks == 0
    and overtaken is none
    and holder.standing_time() == 0
    and timetable.clearance <= timetable.headway
    and is_said(
      Closeness { spot: spot_of(conflict), behind: stay.train, ahead: holder.train, gap },
      verbs,
    )
}

fn no_track_reason(timetable: Timetable, conflict: NoTrack) -> Reason {
  NoTrack { stay, holder, overtaken } = conflict
  spot = spot_of(conflict)
  coming = timetable.trains[stay.train].number
  if overtaken is some(standing) {
    words = "{coming} overtakes {timetable.trains[standing.train].number} with no passing track"
    return Reason { spot, kind: :overtake, train: stay.train, other: standing.train, words }
  }

  holding = timetable.trains[holder.train].number
  free_at = clock.time_text(clock.after(holder.leaves, timetable.clearance))
  words = "{coming} finds no free track until {holding} is clear at {free_at}"
  Reason { spot, kind: :no_track, train: stay.train, other: holder.train, words }
}
