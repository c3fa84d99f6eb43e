// The proof that a snapshot loads whole. The server runs nothing in this file. Its functions only
// call `each_row` and `restore` as the engine does, so that a claim can be about both together.
part of desk

// A row reads back from its bytes as it was written.
pub proof fn row_reads_back(row: SnapshotRow) {
  claim bytes.try_decode<SnapshotRow>(bytes.encode(row)) == row
}

// Stands for a restart, in which the engine saves a desk's rows and loads them into a new one.
pub fn after_restart(saved: Desk) -> Desk {
  // **Snapshots.** A desk's own rows pass every check, and every station comes back with the same
  // position, readings, audit, status and old names.
  claim never panics
  claim terminates
  claim result == saved

  (rows, owner_rows) = snapshot_of(saved)
  var loaded = new()
  for at, row in rows {
    // The new desk has the stations, positions, readings and audits of the rows that are done.
    invariant every name: Name {
      loaded.stations.has(name) == rows[..at].any(each => each.name == name)
    }

    invariant loaded.owners.is_empty()
    invariant every name, station in loaded.stations { saved.position_of(name) == station.position }
    invariant every name: Name { loaded.audit_of(name) == audit_in(rows[..at], name) }
    invariant every name: Name {
      every date: time.Date {
        every reading: Reading {
          loaded.holds(name, date, reading) == rows_hold(rows[..at], name, date, reading)
        }
      }
    }

    proof row_can_follow(saved, rows, at)
    prove if row.content is :more_history(part) {
      are_apart(loaded.stations[row.name].history, part)
    }

    // A voided reading is in no row's history, so it can't stand in the new desk.
    prove if row.content is :audit_line(line) {
      not rows_hold(rows, row.name, line.date, line.reading)
    }

    prove if row.content is :audit_line(line) {
      not rows_hold(rows[..at], row.name, line.date, line.reading)
    }

    prove if row.content is :audit_line(line) {
      not loaded.holds(row.name, line.date, line.reading)
    }

    step_of_restart(edit loaded, row)
  }

  // Those are the saved desk's, and the same readings make the same history.
  prove every name, station in saved.stations { loaded.stations.get(name) == station } by {
    history.arrival_order_is_ignored(station.history, loaded.stations[name].history)
  }

  prove loaded.stations == saved.stations
  for at, row in owner_rows {
    invariant loaded.stations == saved.stations
    invariant every name: Name {
      loaded.owners.get(name)
        == if saved.owners.entry_list()[..at].any(each => each.key == name) {
          saved.owners.get(name)
        } else {
          none
        }
    }

    step_of_restart(edit loaded, row)
  }

  loaded
}

// This is just `restore`. The engine calls that with any row, so it can't require one that fits.
fn step_of_restart(edit loaded: Desk, row: SnapshotRow) {
  proved require fits(loaded, row)
  claim never panics
  claim gains_row(old loaded, loaded, row)

  loaded.restore(row)
}

// Returns the rows that the engine would be given: the stations', and then the owners'.
fn snapshot_of(saved: Desk) -> (List<SnapshotRow>, List<SnapshotRow>) {
  claim never panics
  claim are_rows_of(saved, result.0) and result.1 == rows_of_owners(saved.owners)
  claim every name: Name {
    result.0.any(each => each.name == name) == saved.stations.has(name)
  }

  claim every name: Name { audit_in(result.0, name) == saved.audit_of(name) }
  claim every name: Name {
    every date: time.Date {
      every reading: Reading {
        rows_hold(result.0, name, date, reading) == saved.holds(name, date, reading)
      }
    }
  }

  var rows = List<SnapshotRow>()
  saved.each_row(row => rows.push(row))
  spec station_rows = saved.stations.entry_list().flat_map(rows_of_entry)
  prove rows == station_rows + rows_of_owners(saved.owners)
  owner_rows = rows.split_off(rows.size - saved.owners.size)
  prove rows == station_rows
  proof rows_describe(saved, saved.stations.size)
  (rows, owner_rows)
}

// The row passes all of `restore`'s checks.
spec fn fits(loaded: Desk, row: SnapshotRow) -> Bool {
  match row.content {
    :station(_, _) | :owner(_) => true
    :more_history(part) => loaded.stations.get(row.name) is some(station)
      and station.audit.is_empty()
      and are_apart(station.history, part)
    :audit_line(line) => loaded.stations.get(row.name) is some(station)
      and not station.history.holds(line.date, line.reading)
  }
}

// The desk has gained what this row says, and nothing else has changed.
spec fn gains_row(was: Desk, now: Desk, row: SnapshotRow) -> Bool {
  if row.content is :owner(owner) {
    return now.stations == was.stations and every name: Name {
      now.owners.get(name) == if name == row.name { owner } else { was.owners.get(name) }
    }
  }

  now.owners == was.owners
    and (every name: Name {
      name == row.name or now.stations.get(name) == was.stations.get(name)
    })
    and now.stations.get(row.name) is some(station)
    and match row.content {
      :station(position, part) =>
        station.position == position and station.history == part and station.audit.is_empty()
      :more_history(part) => was.position_of(row.name) == station.position
        and station.audit == was.audit_of(row.name)
        and every date: time.Date {
          every reading: Reading {
            station.history.holds(date, reading)
              == (was.holds(row.name, date, reading) or part.holds(date, reading))
          }
        }
      :audit_line(line) => was.position_of(row.name) == station.position
        and was.stations.get(row.name)?.history == station.history
        and station.audit == was.audit_of(row.name) + [Box.of(line)]
      :owner(_) => false
    }
}

spec fn rows_of_owners(owners: Map<Name, Name>) -> [SnapshotRow] {
  owners.entry_list().map(entry => SnapshotRow { name: entry.key, content: :owner(entry.value) })
}

spec fn rows_of_audit(name: Name, lines: [Box<Voiding>]) -> [SnapshotRow] {
  lines.map(line => SnapshotRow { name, content: :audit_line(line) })
}

spec fn rows_of_entry(entry: MapEntry<Name, Station>) -> [SnapshotRow] {
  history_rows(entry.key, entry.value) + rows_of_audit(entry.key, entry.value.audit)
}

// The part of a history that a row has, which is empty for the other kinds of row.
spec fn part_in(row: SnapshotRow) -> History {
  match row.content {
    :station(_, part) | :more_history(part) => part
    :audit_line(_) | :owner(_) => history.new()
  }
}

spec fn rows_hold(rows: [SnapshotRow], name: Name, date: time.Date, reading: Reading) -> Bool {
  any row in rows { row.name == name and part_in(row).holds(date, reading) }
}

spec fn audit_in(rows: [SnapshotRow], name: Name) -> [Box<Voiding>] {
  rows.flat_map(row => if row.name == name and row.content is :audit_line(line) {
    [Box.of(line)]
  } else {
    []
  })
}

// The first row has the station's position, and each of its readings is in just one row.
spec fn are_history_rows(rows: [SnapshotRow], name: Name, station: Station) -> Bool {
  rows.size > 0
    and (every at in 0..rows.size {
      rows[at].name == name
        and rows[at] == history_row(name, station.position, part_in(rows[at]), at)
        and every earlier in 0..at { are_apart(part_in(rows[earlier]), part_in(rows[at])) }
    })
    and every date: time.Date {
      every reading: Reading {
        rows_hold(rows, name, date, reading) == station.history.holds(date, reading)
      }
    }
}

// Each row is true of its station, and a station's rows are in the order that `restore` needs.
spec fn are_rows_of(saved: Desk, rows: [SnapshotRow]) -> Bool {
  every later in 0..rows.size {
    is_true_of(saved, rows[later])
      and (rows[later].content is :station(_, _)
        or (later > 0 and rows[later - 1].name == rows[later].name))
      and every earlier in 0..later { may_precede(rows[earlier], rows[later]) }
  }
}

spec fn is_true_of(saved: Desk, row: SnapshotRow) -> Bool {
  saved.stations.has(row.name) and match row.content {
    :station(position, _) => saved.position_of(row.name) == position
    :more_history(_) => true
    :audit_line(line) => not saved.holds(row.name, line.date, line.reading)
    :owner(_) => false
  }
}

spec fn may_precede(earlier: SnapshotRow, later: SnapshotRow) -> Bool {
  if earlier.name == later.name {
    later.content is not :station(_, _)
      and are_apart(part_in(earlier), part_in(later))
      and (earlier.content is not :audit_line(_) or later.content is :audit_line(_))
  }
}

// What the rows before a row mean for it.
proof fn row_can_follow(saved: Desk, rows: [SnapshotRow], at: Int) {
  require are_rows_of(saved, rows), 0 <= at < rows.size

  spec row = rows[at]
  claim is_true_of(saved, row)
  claim (row.content is not :station(_, _)) == rows[..at].any(each => each.name == row.name)
  claim if row.content is not :audit_line(_) { audit_in(rows[..at], row.name).is_empty() }
  claim every each in rows[..at] {
    each.name != row.name or are_apart(part_in(each), part_in(row))
  }
}

// The rows of the first `count` stations have just those stations, and just their records.
proof fn rows_describe(saved: Desk, count: Int) {
  spec entries = saved.stations.entry_list()[..count]
  spec rows = entries.flat_map(rows_of_entry)

  require 0 <= count <= saved.stations.size
  require every entry in entries { history_rows(entry.key, entry.value) returns _ }

  claim are_rows_of(saved, rows)
  claim every name: Name {
    rows.any(each => each.name == name) == entries.any(each => each.key == name)
  }

  claim every name: Name {
    audit_in(rows, name)
      == if entries.any(each => each.key == name) { saved.audit_of(name) } else { [] }
  }

  claim every name: Name {
    every date: time.Date {
      every reading: Reading {
        rows_hold(rows, name, date, reading)
          == (entries.any(each => each.key == name) and saved.holds(name, date, reading))
      }
    }
  }

  if count > 0 {
    rows_describe(saved, count - 1)
    last = entries[count - 1]
    earlier = saved.stations.entry_list()[..count - 1].flat_map(rows_of_entry)
    first_rows = history_rows(last.key, last.value)
    audit_rows = rows_of_audit(last.key, last.value.audit)
    prove rows == earlier + first_rows + audit_rows
    prove every name: Name {
      audit_in(rows, name)
        == audit_in(earlier, name) + if name == last.key { last.value.audit } else { [] }
    } by {
      audit_rows_give_audit(last.key, last.value.audit, name)
      prove audit_in(first_rows, name).is_empty()
      prove audit_in(rows, name)
        == audit_in(earlier, name) + audit_in(first_rows, name) + audit_in(audit_rows, name)
    }
  }
}

proof fn audit_rows_give_audit(own_name: Name, lines: [Box<Voiding>], name: Name) {
  claim audit_in(rows_of_audit(own_name, lines), name) == if name == own_name { lines } else { [] }
}
