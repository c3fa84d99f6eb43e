// Saves the desk as rows, and restores it from them.
part of desk

// The engine reads each snapshot back, and stops the server if it lacks the memory for a row.
const max_row_readings = 100

// A row of a snapshot. A station with a long history has several, and then one for each line of
// its audit. After the stations, there's one for each name that a renamed station has had.
pub data SavedStation {
  name: Name,
  position: Position,
  history: History,
  is_continuation: Bool = false,  // It adds to the station in the rows before it.
  voiding: Voiding? = none,       // If a row has this, its history is empty.
  first_name: Name? = none,       // If a row has this, it only says whose `name` is.
}

pub SavedStation is Bytes { is_saved = true }

fn history_rows(name: Name, station: Station) -> List<SavedStation> {
  claim result.size > 0
  claim every at in 0..result.size {
    result[at].name == name
      and result[at].position == station.position
      and result[at].is_continuation == (at > 0)
      and result[at].voiding is none
      and result[at].first_name is none
      and every earlier in 0..at { are_apart(result[earlier].history, result[at].history) }
  }

  claim every date: time.Date {
    every reading: Reading {
      rows_hold(result, name, date, reading) == station.history.holds(date, reading)
    }
  }

  var rows = List<SavedStation>()
  parts = history_parts.split(station.history, max_row_readings)
  spec all_parts = parts
  for at, part in take parts {
    invariant rows.size == at
    invariant every i in 0..at {
      rows[i] == SavedStation {
        name,
        position: station.position,
        history: all_parts[i],
        is_continuation: i > 0,
      }
    }

    rows.push(SavedStation {
      name,
      position: station.position,
      history: part,
      is_continuation: at > 0,
    })
  }

  rows
}

fn audit_row(name: Name, station: Station, voiding: Voiding) -> SavedStation {
  SavedStation {
    name,
    position: station.position,
    history: history.new(),
    is_continuation: true,
    voiding,
  }
}

fn name_row(name: Name, first_name: Name) -> SavedStation {
  SavedStation { name, position: 0, history: history.new(), first_name }
}

pub Desk is state_machine.InRows {
  Row = SavedStation

  fn each_row(self, save: fn(take SavedStation)) {
    for name, station in @stations {
      for row in take history_rows(name, station) { save(row) }

      // These are made one at a time, since a full memory has no room for a copy of a long audit.
      for voiding in station.audit { save(audit_row(name, station, voiding)) }
    }

    for name, first_name in @owners { save(name_row(name, first_name)) }
  }

  fn restore(edit self, row: SavedStation) {
    if row.first_name is some(first_name) {
      keep_name(edit @owners, row.name, first_name)
    } else if row.is_continuation {
      edit station = @stations.get(row.name) else panic("a station's first row is missing")
      match row.voiding {
        some(voiding) => station.restore_audit_line(voiding)
        none => station.restore_history(row.history)
      }
    } else {
      room.reserve_by_eighths(edit @stations)
      @stations[row.name] = Station(row.position, row.history)
    }
  }
}
