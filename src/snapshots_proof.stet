// The proof that a snapshot loads whole. The server runs nothing in this file. Its functions only
// call `each_row` and `restore` as the engine does, so that claims can be made about the two
// together.
part of desk

// Saves a snapshot of a desk and loads it into a new one, as the engine does for a restart.
pub fn reloaded(saved: Desk) -> Desk {
  // **Snapshots.** A desk's own rows pass every check, and every station comes back with the same
  // position, readings, audit, status and old names.
  claim never panics
  claim terminates
  claim result == saved

  (rows, name_rows) = snapshot_of(saved)
  var loaded = new()
  for at, row in rows {
    // The new desk has the stations, positions, readings and audits of the rows that are done.
    invariant every name: Name {
      loaded.stations.has(name) == rows[..at].any(each => each.name == name)
    }

    invariant loaded.owners.is_empty()
    invariant every name, station in loaded.stations { saved.position_of(name) == station.position }
    invariant every name: Name { loaded.audit_of(name) == audit_in(rows[..at], name) }
    invariant every name: Name {
      every date: time.Date {
        every reading: Reading {
          loaded.holds(name, date, reading) == rows_hold(rows[..at], name, date, reading)
        }
      }
    }

    proof row_can_follow(saved, rows, at)
    prove if row.is_continuation { are_apart(loaded.stations[row.name].history, row.history) }

    // A voided reading is in no row's history, so it can't stand in the new desk.
    prove if row.voiding is some(line) { not rows_hold(rows, row.name, line.date, line.reading) }
    prove if row.voiding is some(line) {
      not rows_hold(rows[..at], row.name, line.date, line.reading)
    }

    prove if row.voiding is some(line) { not loaded.holds(row.name, line.date, line.reading) }
    restore_in_turn(edit loaded, row)
  }

  // Those are the saved desk's, and the same readings make the same history.
  prove every name, station in saved.stations { loaded.stations.get(name) == station } by {
    history.arrival_order_is_ignored(station.history, loaded.stations[name].history)
  }

  restore_names(edit loaded, name_rows, saved.owners)
  loaded
}

// This is `restore`, for all the rows of names.
fn restore_names(edit loaded: Desk, rows: [SavedStation], owners: Map<Name, Name>) {
  proved require loaded.owners.is_empty() and rows == rows_of_names(owners)
  claim never panics
  claim loaded.owners == owners and loaded.stations == old loaded.stations

  for at, row in rows {
    invariant loaded.stations == old loaded.stations
    invariant every name: Name {
      loaded.owners.get(name)
        == if owners.entry_list()[..at].any(each => each.key == name) {
          owners.get(name)
        } else {
          none
        }
    }

    loaded.restore(row)
  }
}

// This is `restore`, for a station's row that follows from the ones before it.
fn restore_in_turn(edit loaded: Desk, row: SavedStation) {
  proved require row.first_name is none
  proved require if row.is_continuation {
    loaded.stations.get(row.name) is some(station) and match row.voiding {
      some(line) => not station.history.holds(line.date, line.reading)
      none => station.audit.is_empty() and are_apart(station.history, row.history)
    }
  }

  claim never panics
  claim loaded.owners == old loaded.owners
  claim every name: Name {
    name == row.name or loaded.stations.get(name) == (old loaded.stations).get(name)
  }

  claim loaded.stations.get(row.name) is some(station)
    and if row.is_continuation {
      station.position == (old loaded.stations)[row.name].position and match row.voiding {
        some(line) => station.history == (old loaded.stations)[row.name].history
          and station.audit == (old loaded.stations)[row.name].audit + [Box.of(line)]
        none => station.audit.is_empty() and every date: time.Date {
          every reading: Reading {
            station.history.holds(date, reading)
              == ((old loaded).holds(row.name, date, reading) or row.history.holds(date, reading))
          }
        }
      }
    } else {
      station.position == row.position
        and station.history == row.history
        and station.audit.is_empty()
    }

  loaded.restore(row)
}

// Returns the rows that the engine would be given: the stations', and then the names'.
fn snapshot_of(saved: Desk) -> (List<SavedStation>, List<SavedStation>) {
  claim never panics
  claim are_rows_of(saved, result.0) and result.1 == rows_of_names(saved.owners)
  claim every name: Name {
    result.0.any(each => each.name == name) == saved.stations.has(name)
  }

  claim every name: Name { audit_in(result.0, name) == saved.audit_of(name) }
  claim every name: Name {
    every date: time.Date {
      every reading: Reading {
        rows_hold(result.0, name, date, reading) == saved.holds(name, date, reading)
      }
    }
  }

  var rows = List<SavedStation>()
  saved.each_row(row => rows.push(row))
  spec station_rows = saved.stations.entry_list().flat_map(rows_of_entry)
  prove rows == station_rows + rows_of_names(saved.owners)
  name_rows = rows.split_off(rows.size - saved.owners.size)
  prove rows == station_rows
  proof rows_describe(saved, saved.stations.size)
  (rows, name_rows)
}

spec fn rows_hold(rows: [SavedStation], name: Name, date: time.Date, reading: Reading) -> Bool {
  any row in rows { row.name == name and row.history.holds(date, reading) }
}

spec fn rows_of_names(owners: Map<Name, Name>) -> [SavedStation] {
  owners.entry_list().map(entry => name_row(entry.key, entry.value))
}

spec fn rows_of_entry(entry: MapEntry<Name, Station>) -> [SavedStation] {
  history_rows(entry.key, entry.value)
    + entry.value.audit.map(line => audit_row(entry.key, entry.value, line))
}

spec fn audit_in(rows: [SavedStation], name: Name) -> [Box<Voiding>] {
  rows.flat_map(row => if row.name == name and row.voiding is some(line) {
    [Box.of(line)]
  } else {
    []
  })
}

// Each row is true of its station, and a station's rows are in the order that `restore` needs.
spec fn are_rows_of(saved: Desk, rows: [SavedStation]) -> Bool {
  every later in 0..rows.size {
    is_true_of(saved, rows[later])
      and (not rows[later].is_continuation
        or (later > 0 and rows[later - 1].name == rows[later].name))
      and every earlier in 0..later { may_precede(rows[earlier], rows[later]) }
  }
}

spec fn is_true_of(saved: Desk, row: SavedStation) -> Bool {
  saved.position_of(row.name) == row.position
    and row.first_name is none
    and if row.voiding is some(line) {
      row.is_continuation
        and row.history.surveys.is_empty()
        and not saved.holds(row.name, line.date, line.reading)
    }
}

spec fn may_precede(earlier: SavedStation, later: SavedStation) -> Bool {
  if earlier.name == later.name {
    later.is_continuation
      and are_apart(earlier.history, later.history)
      and (earlier.voiding is none or later.voiding is not none)
  }
}

// What the rows before a row mean for it.
proof fn row_can_follow(saved: Desk, rows: [SavedStation], at: Int) {
  require are_rows_of(saved, rows), 0 <= at < rows.size

  spec row = rows[at]
  claim is_true_of(saved, row)
  claim row.is_continuation == rows[..at].any(each => each.name == row.name)
  claim if row.voiding is none { audit_in(rows[..at], row.name).is_empty() }
  claim every each in rows[..at] {
    each.name != row.name or are_apart(each.history, row.history)
  }
}

// The rows of the first `count` stations have just those stations, and just their records.
proof fn rows_describe(saved: Desk, count: Int) {
  spec entries = saved.stations.entry_list()[..count]
  spec rows = entries.flat_map(rows_of_entry)

  require 0 <= count <= saved.stations.size
  require every entry in entries { history_rows(entry.key, entry.value) returns _ }

  claim are_rows_of(saved, rows)
  claim every name: Name {
    rows.any(each => each.name == name) == entries.any(each => each.key == name)
  }

  claim every name: Name {
    audit_in(rows, name)
      == if entries.any(each => each.key == name) { saved.audit_of(name) } else { [] }
  }

  claim every name: Name {
    every date: time.Date {
      every reading: Reading {
        rows_hold(rows, name, date, reading)
          == (entries.any(each => each.key == name) and saved.holds(name, date, reading))
      }
    }
  }

  if count > 0 {
    rows_describe(saved, count - 1)
    last = entries[count - 1]
    earlier = saved.stations.entry_list()[..count - 1].flat_map(rows_of_entry)
    first_rows = history_rows(last.key, last.value)
    audit_rows = last.value.audit.map(line => audit_row(last.key, last.value, line))
    prove rows == earlier + first_rows + audit_rows
    prove every name: Name {
      audit_in(rows, name)
        == audit_in(earlier, name) + if name == last.key { last.value.audit } else { [] }
    } by {
      audit_rows_give_audit(last.value, last.key, last.value.audit, name)
      prove audit_in(first_rows, name).is_empty()
      prove audit_in(rows, name)
        == audit_in(earlier, name) + audit_in(first_rows, name) + audit_in(audit_rows, name)
    }
  }
}

proof fn audit_rows_give_audit(
  station: Station,
  own_name: Name,
  lines: [Box<Voiding>],
  name: Name,
) {
  claim audit_in(lines.map(line => audit_row(own_name, station, line)), name)
    == if name == own_name { lines } else { [] }
}

// A row reads back from its bytes as it was written.
pub proof fn row_reads_back(row: SavedStation) {
  claim bytes.try_decode<SavedStation>(bytes.encode(row)) == row
}
