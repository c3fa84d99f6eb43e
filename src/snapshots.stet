// Saves the desk as rows, and restores it from them. snapshots_proof.stet proves that it comes back
// whole.
part of desk

// The engine reads each snapshot back, and stops the server if it lacks the memory for a row.
const max_row_readings = 100

// One thing that a snapshot says about a name.
pub data SnapshotRow { name: Name, content: RowContent }

// Each station's rows come in the order of these cases. The owners follow all of the stations.
pub type RowContent =
  | station(position: Position, first_part: History)
  | more_history(part: History)
  | audit_line(voiding: Voiding)
  | owner(owner: Name)

pub SnapshotRow is Bytes {
  is_saved = true
  version = 2

  fn upgrade(take old: SnapshotRowV1) -> SnapshotRow { old.upgraded() }
}

pub Desk is state_machine.InRows {
  Row = SnapshotRow

  fn each_row(self, save: fn(take SnapshotRow)) {
    for name, station in @stations {
      for row in take history_rows(name, station) { save(row) }

      // These are made one at a time, since a full memory has no room for a copy of a long audit.
      for voiding in station.audit { save(SnapshotRow { name, content: :audit_line(voiding) }) }
    }

    for name, owner in @owners { save(SnapshotRow { name, content: :owner(owner) }) }
  }

  fn restore(edit self, row: SnapshotRow) {
    match row.content {
      :station(position, first_part) => {
        room.reserve_by_eighths(edit @stations)
        @stations[row.name] = Station(position, first_part)
      }
      :more_history(part) => {
        edit station = @stations.get(row.name) else panic("a station's first row is missing")
        station.restore_history(part)
      }
      :audit_line(voiding) => {
        edit station = @stations.get(row.name) else panic("a station's first row is missing")
        station.restore_audit_line(voiding)
      }
      :owner(owner) => keep_name(edit @owners, row.name, owner)
    }
  }
}

// Returns a station's first row, and the rest of its history.
fn history_rows(name: Name, station: Station) -> List<SnapshotRow> {
  claim are_history_rows(result, name, station)

  var rows = List<SnapshotRow>()
  parts = history_parts.split(station.history, max_row_readings)
  spec all_parts = parts
  for at, part in take parts {
    invariant rows.size == at
    invariant every i in 0..at {
      rows[i] == history_row(name, station.position, all_parts[i], i)
    }

    rows.push(history_row(name, station.position, part, at))
  }

  rows
}

fn history_row(name: Name, position: Position, take part: History, at: Int) -> SnapshotRow {
  SnapshotRow {
    name,
    content: if at == 0 { :station(position, part) } else { :more_history(part) },
  }
}
