// Saves the desk as rows, and restores it from them.
part of desk

// The engine reads each snapshot back, and stops the server if it lacks the memory for a row.
const max_row_readings = 100

// A row of a snapshot. A station with a long history has several, and then one for each line of
// its audit.
pub data SavedStation {
  name: Name,
  position: Position,
  history: History,
  is_continuation: Bool = false,  // It adds to the station in the rows before it.
  voiding: Voiding? = none,       // If a row has this, its history is empty.
}

pub SavedStation is Bytes

spec fn rows_hold(rows: [SavedStation], name: Name, date: time.Date, reading: Reading) -> Bool {
  any row in rows { row.name == name and row.history.holds(date, reading) }
}

fn Station.rows(self, name: Name) -> List<SavedStation> {
  claim result.size > 0
  claim every at in 0..result.size {
    result[at].name == name
      and result[at].position == @position
      and result[at].is_continuation == (at > 0)
  }

  claim every date: time.Date {
    every reading: Reading {
      rows_hold(result, name, date, reading) == @history.holds(date, reading)
    }
  }

  var rows = List<SavedStation>()
  parts = @history.split(max_row_readings)
  for at, part in parts {
    invariant rows.size == at
    invariant every i in 0..at {
      rows[i]
        == SavedStation { name, position: @position, history: parts[i], is_continuation: i > 0 }
    }

    rows.push(SavedStation { name, position: @position, history: part, is_continuation: at > 0 })
  }

  rows
}

fn Station.audit_row(self, name: Name, voiding: Voiding) -> SavedStation {
  SavedStation { name, position: @position, history: history.new(), is_continuation: true, voiding }
}

fn Station.restore_more(edit self, row: SavedStation) {
  if row.voiding is some(voiding) {
    if @history.has(voiding.date, voiding.reading) { panic("a voided reading still stands") }
    @audit.push(voiding)
  } else {
    if not @audit.is_empty() { panic("a station's readings came after its audit") }
    @history.join(row.history)
    @status = status_of(@history.surveys)
  }
}

pub Desk is state_machine.InRows {
  Row = SavedStation

  fn each_row(self, save: fn(take SavedStation)) {
    for name, station in @stations {
      for row in take station.rows(name) { save(row) }

      // These are made one at a time, since a full memory has no room for a copy of a long audit.
      for voiding in station.audit { save(station.audit_row(name, voiding)) }
    }
  }

  fn restore(edit self, row: SavedStation) {
    if row.is_continuation {
      edit station = @stations.get(row.name) else panic("a station's first row is missing")
      station.restore_more(row)
    } else {
      @stations[row.name] = Station(row.position, row.history)
    }
  }
}

// Saves a snapshot of a desk and loads it into a new one, as the engine does for a restart. Only
// the proof needs this.
pub fn reloaded(saved: Desk) -> Desk {
  // **Snapshots.** Every station comes back with the same position, readings and status.
  claim result.stations == saved.stations

  var loaded = new()
  spec var done: [SavedStation] = []
  saved.each_row(row => {
    // The new desk has the stations, positions and readings of the rows that are done.
    invariant every name: Name {
      loaded.stations.has(name) == done.any(each => each.name == name)
    }

    invariant if are_rows_of(saved, done) {
      every name, station in loaded.stations { saved.position_of(name) == station.position }
    }

    invariant if are_rows_of(saved, done) {
      every name: Name {
        every date: time.Date {
          every reading: Reading {
            loaded.holds(name, date, reading) == rows_hold(done, name, date, reading)
          }
        }
      }
    }

    loaded.restore(row)
    spec done = done + [row]
  })

  // Those are the saved desk's, and the same readings make the same history.
  prove done == saved.stations.entry_list().flat_map(entry => entry.value.rows(entry.key))
  proof rows_describe(saved, saved.stations.size)
  prove every name, station in saved.stations { loaded.stations.get(name) == station } by {
    history.arrival_order_is_ignored(station.history, loaded.stations[name].history)
  }

  loaded
}

// Each row has its station's position, and only a station's first row starts it afresh.
spec fn are_rows_of(saved: Desk, rows: [SavedStation]) -> Bool {
  every later in 0..rows.size {
    saved.position_of(rows[later].name) == rows[later].position and every earlier in 0..later {
      rows[earlier].name != rows[later].name or rows[later].is_continuation
    }
  }
}

// The rows of the first `count` stations have just those stations, and just their readings.
proof fn rows_describe(saved: Desk, count: Int) {
  spec entries = saved.stations.entry_list()[..count]
  spec rows = entries.flat_map(entry => entry.value.rows(entry.key))

  require 0 <= count <= saved.stations.size
  require every entry in entries { entry.value.rows(entry.key) returns _ }

  claim are_rows_of(saved, rows)
  claim every name: Name {
    rows.any(each => each.name == name) == entries.any(each => each.key == name)
  }

  claim every name: Name {
    every date: time.Date {
      every reading: Reading {
        rows_hold(rows, name, date, reading)
          == (entries.any(each => each.key == name) and saved.holds(name, date, reading))
      }
    }
  }

  if count > 0 { rows_describe(saved, count - 1) }
}

// A row reads back from its bytes as it was written.
pub proof fn row_reads_back(row: SavedStation) {
  claim bytes.try_decode<SavedStation>(bytes.encode(row)) == row
}
