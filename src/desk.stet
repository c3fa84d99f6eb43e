// All that the server keeps: the stations along the route, and their readings.
import bytes { Bytes }
import time
import server/state_machine
import ./history { Filing, History }
import ./names { Name }
import ./readings { Reading }
import ./refusal { Refusal }
import ./surveys { Status, status_of }

pub const max_stations = 100_000

// A distance along the route, in meters from its start.
pub type Position = Int where 0 <= it <= 100_000_000

pub type Station {
  pub readonly position: Position,
  pub readonly history: History,
  pub readonly status: Status,
}
  // A station's mark is never out of date.
  claim @status == status_of(@history.surveys)

fn Station.new(position: Position, take past: History) -> Station {
  status = status_of(past.surveys)
  Station { position, history: past, status }
}

pub type Desk { pub readonly stations: Map<Name, Station> = Map() }
  // No command removes a station, or loses or changes one of its readings.
  claim every method except [restore] { keeps_readings(old self, self) }

spec fn keeps_readings(was: Desk, now: Desk) -> Bool {
  every name, station in was.stations {
    now.stations.has(name) and every date: time.Date {
      every reading: Reading {
        if station.history.holds(date, reading) { now.stations[name].history.holds(date, reading) }
      }
    }
  }
}

pub spec fn Desk.holds(self, name: Name, date: time.Date, reading: Reading) -> Bool {
  @stations.get(name) is some(station) and station.history.holds(date, reading)
}

// This is none for a station that isn't registered.
pub spec fn Desk.position_of(self, name: Name) -> Position? { @stations.get(name)?.position }

pub fn new() -> Desk {
  claim result.stations.is_empty()

  Desk {}
}

pub type Placement = added | moved | unchanged

pub spec fn Desk.placement_for(self, name: Name, position: Position) -> Placement {
  match @position_of(name) {
    none => :added
    some(known) => if known == position { :unchanged } else { :moved }
  }
}

// Registers a station, or corrects its position.
pub fn Desk.place(edit self, name: Name, position: Position) -> Placement {
  // It's refused only if the station is new and the desk is full, and then nothing changes.
  claim fails == (not (old @stations).has(name) and (old @stations).size >= max_stations)
  claim if fails {
    fails Refusal.too_many_stations and identical(self, old self)
  }

  claim if succeeds {
    @position_of(name) == position and result == (old self).placement_for(name, position)
  }

  // A new station has no readings, a moved one keeps its own, and no other station changes.
  claim if succeeds {
    @stations[name].history.surveys
      == if (old @stations).get(name) is some(station) { station.history.surveys } else { [] }
  }

  claim every other: Name {
    other == name or @stations.get(other) == (old @stations).get(other)
  }

  if edit @stations.get(name) is some(station) {
    if station.position == position { return :unchanged }
    station.position = position
    return :moved
  }

  if @stations.size >= max_stations { fail Refusal.too_many_stations }
  @stations[name] = Station(position, history.new())
  :added
}

// What a crew is told about a reading. `status` is the station's, with all that's been filed.
pub data Receipt { filing: Filing, reading: Reading, status: Status }

pub fn Desk.file(
  edit self,
  name: Name,
  date: time.Date,
  reading: Reading,
  today: time.Date,
) -> Receipt {
  // A crew gets a receipt only for a reading that's on record at the station that it named.
  claim if succeeds {
    @stations.get(name) is some(station)
      and station.history.holds(date, reading)
      and result.status == station.status
  }

  // A crew's first reading for a date is always stored, if it could be real and there's room.
  claim if (old @stations).get(name) is some(station)
      and not station.history.has_filed(date, reading.crew)
      and date <= today
      and station.history.reading_count() < history.max_readings {
    succeeds and result.filing is :stored
  }

  // Filing it again changes nothing, and no filing changes another station.
  claim if (old @stations).get(name) is some(station)
      and station.history.has_filed(date, reading.crew) {
    @stations == old @stations and succeeds == station.history.holds(date, reading)
  }

  claim if fails or result.filing is :duplicate { @stations == old @stations }
  claim every other: Name {
    other == name or @stations.get(other) == (old @stations).get(other)
  }

  // The station gains this reading and no other, and stays where it is.
  claim if succeeds {
    every day: time.Date {
      every other: Reading {
        @holds(name, day, other)
          == ((old self).holds(name, day, other) or (day == date and other == reading))
      }
    }
  }

  claim @position_of(name) == (old self).position_of(name)

  edit station = @stations.get(name) else fail Refusal.unknown_station
  filing = station.history.file(date, reading, today)

  // A late reading can land anywhere in the history, so all of it is judged again.
  station.status = status_of(station.history.surveys)
  Receipt { filing, reading, status: station.status }
}

// The engine reads each snapshot back, and stops the server if it lacks the memory for a row.
const max_row_readings = 100

// A row of a snapshot. A station with a long history has several.
pub data SavedStation {
  name: Name,
  position: Position,
  history: History,
  is_continuation: Bool = false,  // It adds to the history in the rows before it.
}

pub SavedStation is Bytes

spec fn rows_hold(rows: [SavedStation], name: Name, date: time.Date, reading: Reading) -> Bool {
  any row in rows { row.name == name and row.history.holds(date, reading) }
}

fn Station.rows(self, name: Name) -> List<SavedStation> {
  claim result.size > 0
  claim every at in 0..result.size {
    result[at].name == name
      and result[at].position == @position
      and result[at].is_continuation == (at > 0)
  }

  claim every date: time.Date {
    every reading: Reading {
      rows_hold(result, name, date, reading) == @history.holds(date, reading)
    }
  }

  var rows = List<SavedStation>()
  parts = @history.split(max_row_readings)
  for at, part in parts {
    invariant rows.size == at
    invariant every i in 0..at {
      rows[i]
        == SavedStation { name, position: @position, history: parts[i], is_continuation: i > 0 }
    }

    rows.push(SavedStation { name, position: @position, history: part, is_continuation: at > 0 })
  }

  rows
}

pub Desk is state_machine.InRows {
  Row = SavedStation

  fn each_row(self, save: fn(take SavedStation)) {
    for name, station in @stations {
      for row in take station.rows(name) { save(row) }
    }
  }

  fn restore(edit self, row: SavedStation) {
    if row.is_continuation {
      edit station = @stations.get(row.name) else panic("a station's first row is missing")
      station.history.join(row.history)
      station.status = status_of(station.history.surveys)
    } else {
      @stations[row.name] = Station(row.position, row.history)
    }
  }
}

// Saves a snapshot of a desk and loads it into a new one, as the engine does for a restart. Only
// the proof needs this.
pub fn reloaded(saved: Desk) -> Desk {
  // **Snapshots.** Every station comes back with the same position, readings and status.
  claim result.stations == saved.stations

  var loaded = new()
  spec var done: [SavedStation] = []
  saved.each_row(row => {
    // The new desk has the stations, positions and readings of the rows that are done.
    invariant every name: Name {
      loaded.stations.has(name) == done.any(each => each.name == name)
    }

    invariant if are_rows_of(saved, done) {
      every name, station in loaded.stations { saved.position_of(name) == station.position }
    }

    invariant if are_rows_of(saved, done) {
      every name: Name {
        every date: time.Date {
          every reading: Reading {
            loaded.holds(name, date, reading) == rows_hold(done, name, date, reading)
          }
        }
      }
    }

    spec earlier = done
    loaded.restore(row)
    spec done = done + [row]
    prove if are_rows_of(saved, done) { are_rows_of(saved, earlier) }
  })

  // Those are the saved desk's, and the same readings make the same history.
  prove done == saved.stations.entry_list().flat_map(entry => entry.value.rows(entry.key))
  proof rows_describe(saved, saved.stations.size)
  prove every name, station in saved.stations { loaded.stations.get(name) == station } by {
    history.arrival_order_is_ignored(station.history, loaded.stations[name].history)
  }

  loaded
}

// Each row has its station's position, and only a station's first row starts it afresh.
spec fn are_rows_of(saved: Desk, rows: [SavedStation]) -> Bool {
  every later in 0..rows.size {
    saved.position_of(rows[later].name) == rows[later].position and every earlier in 0..later {
      rows[earlier].name != rows[later].name or rows[later].is_continuation
    }
  }
}

// The rows of the first `count` stations have just those stations, and just their readings.
proof fn rows_describe(saved: Desk, count: Int) {
  spec entries = saved.stations.entry_list()[..count]
  spec rows = entries.flat_map(entry => entry.value.rows(entry.key))

  require 0 <= count <= saved.stations.size
  require every entry in entries { entry.value.rows(entry.key) returns _ }

  claim are_rows_of(saved, rows)
  claim every name: Name {
    rows.any(each => each.name == name) == entries.any(each => each.key == name)
  }

  claim every name: Name {
    every date: time.Date {
      every reading: Reading {
        rows_hold(rows, name, date, reading)
          == (entries.any(each => each.key == name) and saved.holds(name, date, reading))
      }
    }
  }

  if count > 0 { rows_describe(saved, count - 1) }
}

// A row reads back from its bytes as it was written.
pub proof fn row_reads_back(row: SavedStation) {
  claim bytes.try_decode<SavedStation>(bytes.encode(row)) == row
}
