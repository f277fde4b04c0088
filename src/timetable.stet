// A line, its trains and its rules, as the planner supplied them.
import ./clock { Time }

// A headway or a clearance, in seconds. Trains repeat daily, so none can be over 12 hours apart.
pub type Margin = Int where 1 <= it <= clock.day / 2

// A station has `passing_tracks` for each direction, beside that direction's main track.
pub data Station { name: Text, metres: Size, passing_tracks: Size }

// Down is the order in which the stations are listed, which is also down the page.
pub table Direction | step: Int {
  down              | 1
  up                | -1
}

// A train that doesn't stop at the station arrives and leaves in the same second.
pub data Call { station: Size, arrives: Time, leaves: Time }

// `calls` has every station on the train's run, in order, including those that it passes.
pub data Train { number: Text, class: Text, direction: Direction, calls: List<Call> }
  where calls.size >= 2

pub data Timetable {
  title: Text,
  headway: Margin,
  clearance: Margin,  // How long a station's track stays taken after a train has left it.
  stations: List<Station>,
  trains: List<Train>,
  extra: Train?,
}
