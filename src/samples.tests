// Timetables for the tests.
import ./reader
import ./timetable { Timetable }

pub const line = """
  headway 3m
  station 0 Ash
  station 30 Birch passing 1
  station 60 Cedar
  station 90 Dale

  """

// Reads trains on the line above. A semicolon stands for a line break.
pub fn with_trains(trains: Str) -> Timetable { reader.parse(line + trains.replace(";", "\n")) }
