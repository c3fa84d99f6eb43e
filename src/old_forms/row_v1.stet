// Reads the first version of a snapshot's row, where one record stood for all four kinds.
part of desk

data SnapshotRowV1 {
  name: Name,
  position: Position,
  history: History,
  is_continuation: Bool = false,  // It adds to the station in the rows before it.
  voiding: Voiding? = none,       // If a row has this, its history is empty.
  first_name: Name? = none,       // If a row has this, it only gives the owner of `name`.
}

pub SnapshotRowV1 is Bytes

fn SnapshotRowV1.upgraded(take self) -> SnapshotRow {
  SnapshotRowV1 { name, position, history: part, is_continuation, voiding, first_name } = take self
  if first_name is some(owner) { return SnapshotRow { name, content: :owner(owner) } }
  if not is_continuation {
    return SnapshotRow { name, content: :station(position, part) }
  }

  if voiding is some(line) { return SnapshotRow { name, content: :audit_line(line) } }
  SnapshotRow { name, content: :more_history(part) }
}
