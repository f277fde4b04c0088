// A line, its trains and its rules, as the planner supplied them.
part proofs/timetable

import ./clock { Step, Time }
import ./spans { Span }

// A headway or a clearance, in seconds. Trains repeat daily, so none can be over 12 hours apart.
pub type Margin = Int where 1 <= it <= clock.day / 2

// How many seconds the extra may wait in all, beyond the stops that it's written with.
pub type Allowance = Int where 0 <= it <= clock.day / 2

pub type Kilometres = Decimal(3)

pub fn kilometres_text(metres: Int) -> Text {
  Kilometres.units(metres).text().without_trailing_zeros()
}

// A station has `passing_tracks` for each direction, beside that direction's main track.
pub data Station { name: Text, metres: Size, passing_tracks: Size }

// Down is the order in which the stations are listed, which is also down the page.
pub table Direction | step: Int {
  down              | 1
  up                | -1
}

// A train that doesn't stop at the station arrives and leaves in the same second.
pub data Call { station: Size, arrives: Time, leaves: Time }

pub fn Call.standing_time(self) -> Int { clock.elapsed(@arrives, @leaves) }

// Times have no dates, so a step of half a day or more can't be told from a step backward.
pub spec fn goes_forward(from: Time, to: Time) -> Bool { clock.elapsed(from, to) < clock.day / 2 }

// Whether `to` is at the very next station, and at least a second later.
pub spec fn leads_to(from: Call, to: Call, direction: Direction) -> Bool {
  to.station == from.station + direction.step
    and to.arrives != from.leaves
    and goes_forward(from.leaves, to.arrives)
}

pub spec fn is_run(calls: [Call], direction: Direction) -> Bool {
  (every call in calls { goes_forward(call.arrives, call.leaves) })
    and every at in 1..calls.size { leads_to(calls[at - 1], calls[at], direction) }
}

pub spec fn are_on_line(calls: [Call], station_count: Int) -> Bool {
  every call in calls { call.station < station_count }
}

pub spec fn are_in_order(stations: [Station]) -> Bool {
  every far in 0..stations.size {
    every near in 0..far { stations[near].metres < stations[far].metres }
  }
}

pub type Train {
  pub readonly number: Text,
  pub readonly class: Text,
  pub readonly direction: Direction,
  pub readonly calls: List<Call>,
} where calls.size >= 2
  // A train has a call at every station on its run, in order, including those that it passes. So
  // each leg is one stretch of track, and no train can get by another unseen.
  claim is_run(@calls, @direction)

pub fn Train.new(number: Str, class: Str, direction: Direction, take calls: List<Call>) -> Train {
  require calls.size >= 2
  proved require is_run(calls, direction)

  Train { number, class, direction, calls }
}

// A stop is a station between the train's first and last, where it leaves later than it arrives.
pub fn Train.stops_at(self, at: Int) -> Bool {
  0 < at < @calls.size - 1 and @calls[at].leaves != @calls[at].arrives
}

// Whether its times here are round, or needn't be because it only passes.
pub spec fn Train.is_round_at(self, at: Int, step: Step) -> Bool {
  call = @calls.get(at) else return false
  if at == 0 or at == @calls.size - 1 or call.arrives != call.leaves {
    clock.is_on_step(call.arrives, step) and clock.is_on_step(call.leaves, step)
  }
}

pub spec fn Train.is_round(self, step: Step) -> Bool {
  every at in 0..@calls.size { @is_round_at(at, step) }
}

// Returns the first call with a time that isn't round, apart from those that the train only passes.
pub fn Train.first_not_round(self, step: Step) -> Call? {
  claim (result is none) == @is_round(step)
  claim if result is some(found) {
    any at, call in @calls {
      call == found
        and not @is_round_at(at, step)
        and every before in 0..at { @is_round_at(before, step) }
    }
  }

  for at, call in @calls {
    if 0 < at < @calls.size - 1 and not @stops_at(at) { continue }
    if not (clock.is_round(call.arrives, step) and clock.is_round(call.leaves, step)) {
      return call
    }
  }

  none
}

// Whether each stop would still be under half a day, if the whole allowance were spent there.
pub spec fn Train.can_spend(self, allowance: Int) -> Bool {
  every at, call in @calls {
    if @stops_at(at) { call.standing_time() + allowance < clock.day / 2 }
  }
}

pub type Timetable {
  pub readonly title: Text,
  pub readonly headway: Margin,
  // How long a station's track stays taken after a train has left it.
  pub readonly clearance: Margin,
  pub readonly stations: List<Station>,
  pub readonly trains: List<Train>,
  pub readonly extra: Train?,
  pub readonly allowance: Allowance,
}
  claim if @extra is some(train) { train.can_spend(@allowance) }
  claim @stations.size >= 2 and are_in_order(@stations)
  claim keep_to_line(@trains, @extra, @stations.size)

pub spec fn keep_to_line(trains: [Train], extra: Train?, station_count: Int) -> Bool {
  (every train in trains { are_on_line(train.calls, station_count) })
    and if extra is some(train) { are_on_line(train.calls, station_count) }
}

pub fn Timetable.new(
  title: Str,
  headway: Margin,
  clearance: Margin,
  take stations: List<Station>,
  take trains: List<Train>,
  take extra: Train?,
  allowance: Allowance,
) -> Timetable {
  proved require stations.size >= 2 and are_in_order(stations)
  proved require keep_to_line(trains, extra, stations.size)
  proved require if extra is some(train) { train.can_spend(allowance) }

  Timetable { title, headway, clearance, stations, trains, extra, allowance }
}

// One direction's side of a station.
pub data Place { station: Size, direction: Direction }

// A train's run from one station to the next. Legs that are from the same place share a track.
// `train` is a position in the timetable's trains.
pub data Leg { train: Size, from: Place, leaves: Time, arrives: Time }

pub fn Leg.running_time(self) -> Int { clock.elapsed(@leaves, @arrives) }

pub fn Leg.to(self) -> Place {
  Place { ..@from, station: @from.station + @from.direction.step }
}

pub fn Train.departure(self) -> Time { @calls[0].leaves }

// Returns the time from its arrival at its first station until it leaves its last.
pub fn Train.span(self) -> Span {
  standing = @stays(0).sum(stay => stay.standing_time())
  running = @legs(0).sum(leg => leg.running_time())
  Span { start: @calls[0].arrives, length: standing + running + 1 }
}

// Returns how much longer this run stands at a call than the train that's written.
pub fn Train.wait_at(self, at: Size, written: Train) -> Int {
  @calls[at].standing_time() - written.calls[at].standing_time()
}

// How long this run has waited in all when it reaches a call.
pub spec fn Train.waited_before(self, at: Int, written: Train) -> Int {
  if not (0 < at <= min(@calls.size, written.calls.size)) { return 0 }
  @waited_before(at - 1, written) + @wait_at(at - 1, written)
}

// Whether it's the same train with the same running times, which shortens no stop, waits only at
// its stops, and waits no more than the allowance in all.
pub spec fn Train.runs_like(self, written: Train, allowance: Int) -> Bool {
  @number == written.number
    and @direction == written.direction
    and @calls.size == written.calls.size
    and (every at, call in @calls {
      call.station == written.calls[at].station
        and @wait_at(at, written) >= 0
        and (@wait_at(at, written) == 0 or written.stops_at(at))
    })
    and (every at in 1..@calls.size {
      clock.elapsed(@calls[at - 1].leaves, @calls[at].arrives)
        == clock.elapsed(written.calls[at - 1].leaves, written.calls[at].arrives)
    })
    and @waited_before(@calls.size, written) <= allowance
}

// `waited` is how long it has waited in all as it reaches each call, and as it leaves the last.
pub spec fn Train.can_wait(self, waited: [Int]) -> Bool {
  waited.size == @calls.size + 1 and waited[0] == 0 and every at, call in @calls {
    wait = waited[at + 1] - waited[at]
    wait == 0 or wait > 0 and @stops_at(at) and call.standing_time() + wait < clock.day / 2
  }
}

pub spec fn Train.has_waited(self, waited: [Int], written: Train) -> Bool {
  waited.size == written.calls.size + 1
    and every at, so_far in waited { @waited_before(at, written) == so_far }
}

pub fn Train.departing_at(self, time: Time, waited: [Int]) -> Train {
  proved require @can_wait(waited)
  claim result.departure() == time and result.runs_like(self, waited[@calls.size])
  claim result.has_waited(waited, self)

  delay = time - @departure()
  calls = List.filled_by(@calls.size, at => Call {
    station: @calls[at].station,
    arrives: clock.after(@calls[at].arrives, delay + waited[at]),
    leaves: clock.after(@calls[at].leaves, delay + waited[at + 1]),
  })

  proof keeps_its_times(self, calls, time, waited)
  Train { ..self, calls }
}

pub fn Train.legs(self, train: Size) -> List<Leg> {
  claim result.size == @calls.size - 1
  claim every at, leg in result {
    leg.train == train
      and leg.from == Place { station: @calls[at].station, direction: @direction }
      and leg.leaves == @calls[at].leaves
      and leg.arrives == @calls[at + 1].arrives
  }

  claim every at, leg in result {
    leg.to().station == @calls[at + 1].station and 1 <= leg.running_time() < clock.day / 2
  }

  List.filled_by(@calls.size - 1, at => Leg {
    train,
    from: Place { station: @calls[at].station, direction: @direction },
    leaves: @calls[at].leaves,
    arrives: @calls[at + 1].arrives,
  })
}

// Returns the legs of every train but the extra.
pub fn Timetable.legs(self) -> List<Leg> {
  claim every index, train in @trains {
    every leg in train.legs(index) { result.has(leg) }
  }

  claim every leg in result {
    leg.train < @trains.size and @trains[leg.train].legs(leg.train).has(leg)
  }

  var legs = List<Leg>()
  for index, train in @trains { legs += train.legs(index) }
  legs
}

// A train's time at a station, however short. `train` is as in a Leg. `run_in` and `run_out` are
// the running times of the legs on each side, which are none at the ends of its run.
pub data Stay {
  train: Size,
  place: Place,
  arrives: Time,
  leaves: Time,
  run_in: Int?,
  run_out: Int?,
}

pub fn Stay.standing_time(self) -> Int { clock.elapsed(@arrives, @leaves) }

// Returns how many seconds the train keeps a track for, from the second in which it arrives.
pub fn Stay.holding_time(self, clearance: Margin) -> Int { @standing_time() + clearance }

pub fn Train.stays(self, train: Size) -> List<Stay> {
  claim result.size == @calls.size
  claim every at, stay in result {
    stay.train == train
      and stay.place == Place { station: @calls[at].station, direction: @direction }
      and stay.arrives == @calls[at].arrives
      and stay.leaves == @calls[at].leaves
      and stay.run_in == @running_time_from(at - 1)
      and stay.run_out == @running_time_from(at)
  }

  List.filled_by(@calls.size, at => Stay {
    train,
    place: Place { station: @calls[at].station, direction: @direction },
    arrives: @calls[at].arrives,
    leaves: @calls[at].leaves,
    run_in: @running_time_from(at - 1),
    run_out: @running_time_from(at),
  })
}

fn Train.running_time_from(self, at: Int) -> Int? {
  if 0 <= at < @calls.size - 1 {
    clock.elapsed(@calls[at].leaves, @calls[at + 1].arrives)
  } else {
    none
  }
}

// Returns the stays of every train but the extra.
pub fn Timetable.stays(self) -> List<Stay> {
  // A stay that was listed twice would take two tracks.
  claim result.size == @trains.sum(train => train.calls.size)
  claim every index, train in @trains {
    every stay in train.stays(index) { result.has(stay) }
  }

  claim every stay in result {
    stay.train < @trains.size and @trains[stay.train].stays(stay.train).has(stay)
  }

  var stays = List<Stay>()
  for index, train in @trains { stays += train.stays(index) }
  stays
}

// All that an extra train has to fit around, how long it may wait to do so, and the step that its
// times keep to.
pub data Traffic {
  legs: List<Leg>,
  stays: List<Stay>,
  stations: List<Station>,
  headway: Margin,
  clearance: Margin,
  allowance: Allowance,
  step: Step,
}

pub fn Timetable.traffic(self, step: Step = 1) -> Traffic {
  claim result.legs == @legs() and result.stays == @stays() and result.stations == @stations
  claim result.headway == @headway and result.clearance == @clearance
  claim result.allowance == @allowance and result.step == step

  Traffic {
    legs: @legs(),
    stays: @stays(),
    stations: @stations,
    headway: @headway,
    clearance: @clearance,
    allowance: @allowance,
    step,
  }
}
