// Puts conflicts into a planner's words, with one mark for each spot on the chart that has any.
import ./clock { Time }
import ./conflicts { Conflict, Conflicts, End, NoTrack }
import ./timetable { Leg, Place, Timetable, kilometres_text }

// These are in order of how serious they are.
pub type Kind = too_close | no_track | overtake

// `kind` is the most serious of the mark's reasons.
pub data Mark { time: Time, metres: Int, location: Text, kind: Kind, reasons: List<Text> }

// `metres_on` is how far beyond the station it is, in the direction of travel.
data Spot { place: Place, metres_on: Int, time: Time }

// One train too close behind another at a station.
data Closeness { spot: Spot, behind: Size, ahead: Size, gap: Int }

type Marks { by_spot: Map<Spot, Mark> = Map() }

// Returns the marks in order of time, counting from `day_starts`.
pub fn for_conflicts(timetable: Timetable, found: Conflicts, day_starts: Time) -> List<Mark> {
  var marks = Marks {}
  verbs = closeness_verbs(found.between_stations)
  for closeness, verb in verbs { marks.add_closeness(timetable, closeness, verb) }
  for conflict in found.between_stations {
    if conflict is :overtake(fast, slow) { marks.add_overtake(timetable, fast, slow) }
  }

  for each in found.at_stations {
    if not is_explained_by(each, verbs, timetable) { marks.add_no_track(timetable, each) }
  }

  marks.by_spot.values().sorted_by(mark => (clock.elapsed(day_starts, mark.time), mark.metres))
}

// If neither train stops, one is too close as it arrives and as it leaves, which is said once.
fn closeness_verbs(found: [Conflict]) -> Map<Closeness, Text> {
  var verbs = Map<Closeness, Text>()
  for conflict in found {
    :too_close(end, behind, ahead) = conflict else continue
    gap = end.gap(behind, ahead)

    // Trains in the same second are each flagged for the other, which is also said once.
    if gap == 0 and behind.train < ahead.train { continue }
    (place, verb) = match end {
      End.leaving => (behind.from, "leaves")
      End.arriving => (behind.to(), "arrives")
    }

    spot = Spot { place, metres_on: 0, time: end.time_of(behind) }
    closeness = Closeness { spot, behind: behind.train, ahead: ahead.train, gap }
    verbs[closeness] = if verbs.has(closeness) { "passes" } else { verb }
  }

  verbs
}

fn spot_of(conflict: NoTrack) -> Spot {
  Spot { place: conflict.stay.place, metres_on: 0, time: conflict.stay.arrives }
}

// Following a train too closely through a station also leaves no track. That isn't news, as long as
// keeping the headway would mend both.
fn is_explained_by(conflict: NoTrack, verbs: Map<Closeness, Text>, timetable: Timetable) -> Bool {
  NoTrack { stay, holder, overtaken } = conflict
  gap = clock.elapsed(holder.arrives, stay.arrives)
  timetable.stations[stay.place.station].passing_tracks == 0
    and overtaken is none
    and holder.standing_time() == 0
    and timetable.clearance <= timetable.headway
    and verbs.has(Closeness {
      spot: spot_of(conflict),
      behind: stay.train,
      ahead: holder.train,
      gap,
    })
}

fn Marks.add_closeness(edit self, timetable: Timetable, closeness: Closeness, verb: Str) {
  behind = timetable.trains[closeness.behind].number
  ahead = timetable.trains[closeness.ahead].number
  when = if closeness.gap == 0 {
    "in the same second as"
  } else {
    "{clock.length_text(closeness.gap)} behind"
  }

  short = clock.length_text(timetable.headway - closeness.gap)
  @add(
    timetable,
    closeness.spot,
    :too_close,
    "{behind} {verb} {when} {ahead}, {short} short of the headway",
  )
}

fn Marks.add_overtake(edit self, timetable: Timetable, fast: Leg, slow: Leg) {
  // The lines cross at the share of the leg in which the fast train makes up its lag.
  lag = clock.elapsed(slow.leaves, fast.leaves)
  gains = slow.running_time() - fast.running_time()
  length = (
    timetable.stations[slow.to().station].metres - timetable.stations[slow.from.station].metres
  ).abs()
  spot = Spot {
    place: slow.from,
    metres_on: share_of(length, lag, gains),
    time: clock.after(slow.leaves, share_of(slow.running_time(), lag, gains)),
  }

  reason = "{timetable.trains[fast.train].number} overtakes {timetable.trains[slow.train].number} on the same track"
  @add(timetable, spot, :overtake, reason)
}

// This rounds up, so that a crossing is never put at the station that the trains have left.
fn share_of(whole: Int, part: Int, parts: Int) -> Int {
  whole.mul_div(part, parts, :ceiling) else panic("an overtaking train gains more than it lags")
}

fn Marks.add_no_track(edit self, timetable: Timetable, conflict: NoTrack) {
  NoTrack { stay, holder, overtaken } = conflict
  coming = timetable.trains[stay.train].number
  if overtaken is some(standing) {
    return @add(
      timetable,
      spot_of(conflict),
      :overtake,
      "{coming} overtakes {timetable.trains[standing.train].number} with no passing track",
    )
  }

  holding = timetable.trains[holder.train].number
  free_at = clock.time_text(clock.after(holder.leaves, timetable.clearance))
  @add(
    timetable,
    spot_of(conflict),
    :no_track,
    "{coming} finds no free track until {holding} is clear at {free_at}",
  )
}

fn Marks.add(edit self, timetable: Timetable, spot: Spot, kind: Kind, reason: Str) {
  edit mark = @by_spot.get_or_insert_by(spot, () => blank_mark(timetable, spot, kind))
  if Int(kind) > Int(mark.kind) { mark.kind = kind }
  mark.reasons.push(reason)
}

fn blank_mark(timetable: Timetable, spot: Spot, kind: Kind) -> Mark {
  station = timetable.stations[spot.place.station]
  step = spot.place.direction.step
  metres = station.metres + step * spot.metres_on
  location = if spot.metres_on == 0 {
    station.name
  } else {
    "{station.name} to {timetable.stations[spot.place.station + step].name}, km {kilometres_text(metres)}"
  }

  Mark { time: spot.time, metres, location, kind, reasons: [] }
}
