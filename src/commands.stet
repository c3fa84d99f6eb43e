// The commands that change the desk. Each is logged before it's answered, and run again after a
// restart, so its result may depend only on the desk and on what the command holds.
import bytes { Bytes }
import time
import server/state_machine
import ./audit { Voiding }
import ./desk { Desk, Placement, Receipt, Renaming, Ruling }
import ./history { History }
import ./names { Name }
import ./queries { Inquiry, Outcome }
import ./readings { Reading }
import ./refusal { Refusal }
import ./stations { Position }

pub shared port Engine = state_machine.Machine<Desk, Command, Inquiry, Answer, Refusal, Outcome>

pub type Command =
  | place(name: Name, position: Position)
  | file(name: Name, date: time.Date, reading: Reading, today: time.Date)
  | void(name: Name, voiding: Voiding)  // A correction is one command, so it's never half done.
  | rename(old_name: Name, new_name: Name)

pub Command is Bytes

// A restart reads each command from the log as it was written.
pub proof fn command_reads_back(command: Command) {
  claim bytes.try_decode<Command>(bytes.encode(command)) == command
}

pub type Answer = placed(Placement) | filed(Receipt) | ruled(Ruling) | named(Renaming)

spec fn files(command: Command, name: Name, date: time.Date, reading: Reading) -> Bool {
  command is :file(station, day, filed, _) and station == name and day == date and filed == reading
}

spec fn voids(command: Command, name: Name, date: time.Date, reading: Reading) -> Bool {
  command is :void(station, voiding)
    and station == name
    and voiding.date == date
    and voiding.reading == reading
}

// The command gives this reading in place of one that stands.
spec fn corrects_to(
  command: Command,
  was: Desk,
  name: Name,
  date: time.Date,
  reading: Reading,
) -> Bool {
  command is :void(station, voiding)
    and station == name
    and was.holds(name, voiding.date, voiding.reading)
    and stations.is_correction_to(voiding, date, reading)
}

// Where a name's records are after a command. A rename trades its two names, so the old one is left
// as the new one was, with no station.
spec fn name_after(command: Command, has_succeeded: Bool, name: Name) -> Name {
  match command {
    :rename(old_name, new_name) if has_succeeded and name == old_name => new_name
    :rename(old_name, new_name) if has_succeeded and name == new_name => old_name
    else => name
  }
}

pub fn execute(edit state: Desk, command: Command) -> Answer {
  // A panic here would end the server. The exception is a count of readings that overflows an Int,
  // which would take more of them than memory can hold.
  claim never panics except [History.reading_count]

  // These seven cover every command, including any that's added later.
  claim if fails { state == old state }

  // **Readings.** Only the one that's named stops standing, and the desk gains only the one that it
  // confirms. A correction does both or neither.
  claim every name: Name {
    every date: time.Date {
      every reading: Reading {
        state.holds(name_after(command, succeeds, name), date, reading)
          == (((old state).holds(name, date, reading)
              and not (succeeds and voids(command, name, date, reading)))
            or (succeeds and files(command, name, date, reading))
            or (succeeds and corrects_to(command, old state, name, date, reading)))
      }
    }
  }

  // **Audits.** Voiding a reading that stands adds that request as the last line. Nothing else
  // changes an audit, so a retry leaves the first engineer, reason and time.
  claim every name: Name {
    if succeeds
        and command is :void(station, voiding)
        and station == name
        and (old state).holds(name, voiding.date, voiding.reading) {
      state.audit_of(name) == (old state).audit_of(name) + [Box.of(voiding)]
    } else {
      state.audit_of(name_after(command, succeeds, name)) == (old state).audit_of(name)
    }
  }

  // Whatever arrives later, a reading that an engineer has struck out never counts again.
  claim every name: Name {
    every date: time.Date {
      every reading: Reading {
        if (old state).is_voided(name, date, reading)
            or (succeeds and voids(command, name, date, reading)) {
          state.is_voided(name_after(command, succeeds, name), date, reading)
            and not state.holds(name_after(command, succeeds, name), date, reading)
        }
      }
    }
  } by {
    desk.nothing_voided_stands(state)
    cases command
  }

  // **Positions.** A station is only added or moved by a request to place that station.
  claim every name: Name {
    state.position_of(name_after(command, succeeds, name))
      == if succeeds and command is :place(placed, position) and placed == name {
        position
      } else {
        (old state).position_of(name)
      }
  }

  // **Names.** Each stays with its station, and only a command that gives a name takes it up.
  claim every name: Name {
    state.owner_of(name) == match command {
      :place(placed, _) if succeeds and placed == name and (old state).owner_of(name) is none =>
        name
      :rename(old_name, new_name) if succeeds and new_name == name => (old state).owner_of(old_name)
      else => (old state).owner_of(name)
    }
  }

  // Whatever was renamed, a request under a name that a station has had reaches it or no station.
  // With the claims above, a retry then finds all that the station has stored or voided.
  claim if (old state).tells_stations_apart() {
    state.tells_stations_apart() and every station, _ in old state.stations {
      every name, _ in state.stations {
        if (old state).owner_of(name) == (old state).owner_of(station) {
          name == name_after(command, succeeds, station)
        }
      }
    }
  }

  // A station is always placed if its name is free and there's room, and the answer says what
  // became of it.
  claim if command is :place(name, position) {
    if not (old state).stations.has(name) and (old state).owner_of(name) is not none {
      fails Refusal.name_taken
    } else if (old state).stations.has(name) or (old state).stations.size < desk.max_stations {
      succeeds and result == :placed((old state).placement_for(name, position))
    } else {
      fails Refusal.too_many_stations
    }
  }

  // **Renames.** One is refused just when there's no such station, or another has had the new name.
  claim if command is :rename(old_name, new_name) {
    if not (old state).stations.has(old_name) {
      fails Refusal.unknown_station
    } else if new_name == old_name {
      succeeds and result == :named(:unchanged) and state == old state
    } else if (old state).stations.has(new_name)
        or ((old state).owner_of(new_name) is some(owner)
          and (old state).owner_of(old_name) != owner) {
      fails Refusal.name_taken
    } else {
      succeeds and result == :named(:renamed) and not state.stations.has(old_name)
    }
  }

  // An engineer is shown the same history and audit under the new name as under the old.
  claim if succeeds and command is :rename(old_name, new_name) {
    queries.look_up(state, :history(new_name)) == queries.look_up(old state, :history(old_name))
      and queries.look_up(state, :audit(new_name)) == queries.look_up(old state, :audit(old_name))
  }

  // A reading is confirmed unless there's a reason to refuse it, and the refusal gives a true one.
  claim if command is :file(name, date, reading, today) {
    if (old state).stations.get(name) is some(station) {
      succeeds == station.accepts(date, reading, today)
        and if fails Refusal(reason) { station.is_true_refusal(reason, date, reading, today) }
    } else {
      fails Refusal.unknown_station
    }
  }

  // The receipt has that reading, whether it was there already, and the station's status now.
  claim if succeeds and command is :file(name, date, reading, _) {
    result is :filed(receipt)
      and receipt.reading == reading
      and (receipt.filing is :duplicate) == (old state).holds(name, date, reading)
      and receipt.status == state.stations[name].status
  }

  // Filing a reading again changes nothing, and no filing changes another station.
  claim if command is :file(name, date, reading, _) {
    (not (old state).holds(name, date, reading) or state == old state) and every other: Name {
      other == name or state.stations.get(other) == (old state).stations.get(other)
    }
  }

  // A voiding gets the first refusal that applies. If none does, the answer says what was done, and
  // has the station's status now.
  claim if command is :void(name, voiding) {
    if (old state).stations.get(name) is some(station) {
      match station.refusal_for(voiding) {
        some(due) => fails Refusal(reason) and reason == due
        none => succeeds
          and result is :ruled(ruling)
          and station.answers_with(voiding, ruling.amendment)
          and ruling.status == state.stations[name].status
      }
    } else {
      fails Refusal.unknown_station
    }
  }

  match command {
    :place(name, position) => :placed(state.place(name, position))
    :file(name, date, reading, today) => :filed(state.file(name, date, reading, today))
    :void(name, voiding) => :ruled(state.void(name, voiding))
    :rename(old_name, new_name) => :named(state.rename(old_name, new_name))
  }
}
