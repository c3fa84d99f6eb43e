// All that the server keeps: the stations along the route, and the names that they have had.
part snapshots, snapshots_proof, old_forms/row_v1

import bytes { Bytes }
import time
import server/state_machine
import ./audit { Voiding }
import ./history { History }
import ./history_parts { are_apart }
import ./names { Name }
import ./readings { Reading }
import ./refusal { Refusal }
import ./room
import ./stations { Amendment, Filing, Position, Station }
import ./surveys { Status }

pub const max_stations = 100_000

pub type Desk {
  pub readonly stations: Map<Name, Station> = Map(),
  // The owner of each name that a renamed station has had, its present one included. An owner is a
  // station, which is known for good by the name that it was registered under.
  pub readonly owners: Map<Name, Name> = Map(),
}
  // No command removes a station, or loses or changes a line of its audit. A reading that stops
  // standing is in the audit. A station that loses its name is whole under one that was free.
  claim every method except [restore] { keeps_readings(old self, self) }
  // No command lets a name pass from one station to another.
  claim every method except [restore] { keeps_names(old self, self) }

// The owner of any name, which is none if no station has ever had it.
pub spec fn Desk.owner_of(self, name: Name) -> Name? {
  if @owners.get(name) is some(owner) { return owner }
  if @stations.has(name) { name } else { none }
}

spec fn keeps_names(was: Desk, now: Desk) -> Bool {
  every name: Name {
    was.owner_of(name) is none or now.owner_of(name) == was.owner_of(name)
  }
}

// No two stations are the same owner, and the name that an owner is known by is itself kept. A new
// desk is like that, and every command and restart keeps it so.
pub spec fn Desk.tells_stations_apart(self) -> Bool {
  (every _, owner in @owners { @owners.has(owner) }) and every one, _ in @stations {
    every other, _ in @stations { one == other or @owner_of(one) != @owner_of(other) }
  }
}

spec fn keeps_readings(was: Desk, now: Desk) -> Bool {
  was.stations.size <= now.stations.size and every name, station in was.stations {
    if now.stations.has(name) {
      station.audit.is_prefix_of(now.stations[name].audit) and every date: time.Date {
        every reading: Reading {
          if station.history.holds(date, reading) {
            now.stations[name].history.holds(date, reading)
              or now.stations[name].is_voided(date, reading)
          }
        }
      }
    } else {
      any new_name, renamed in now.stations {
        renamed == station and not was.stations.has(new_name)
      }
    }
  }
}

pub spec fn Desk.holds(self, name: Name, date: time.Date, reading: Reading) -> Bool {
  @stations.get(name) is some(station) and station.history.holds(date, reading)
}

pub spec fn Desk.is_voided(self, name: Name, date: time.Date, reading: Reading) -> Bool {
  @stations.get(name) is some(station) and station.is_voided(date, reading)
}

pub proof fn nothing_voided_stands(state: Desk) {
  claim every name: Name {
    every date: time.Date {
      every reading: Reading {
        not (state.is_voided(name, date, reading) and state.holds(name, date, reading))
      }
    }
  }
}

pub spec fn Desk.audit_of(self, name: Name) -> [Box<Voiding>] {
  if @stations.get(name) is some(station) { station.audit } else { [] }
}

// This is none for a station that isn't registered.
pub spec fn Desk.position_of(self, name: Name) -> Position? { @stations.get(name)?.position }

pub fn new() -> Desk {
  claim result.stations.is_empty() and result.owners.is_empty()

  Desk {}
}

pub type Placement = added | moved | unchanged

pub spec fn Desk.placement_for(self, name: Name, position: Position) -> Placement {
  match @position_of(name) {
    none => :added
    some(known) => if known == position { :unchanged } else { :moved }
  }
}

// Registers a station, or corrects its position.
pub fn Desk.place(edit self, name: Name, position: Position) -> Placement {
  // Only a new station is refused, for an old name or a full desk, and then nothing changes.
  claim fails
    == (not (old @stations).has(name)
      and ((old @owners).has(name) or (old @stations).size >= max_stations))
  claim if fails { identical(self, old self) }
  claim identical(@owners, old @owners)

  claim if succeeds {
    @position_of(name) == position and result == (old self).placement_for(name, position)
  }

  // A new station has no readings, a moved one keeps its own, and no other station changes.
  claim if succeeds {
    @stations[name].history.surveys
        == if (old @stations).get(name) is some(station) { station.history.surveys } else { [] }
      and @audit_of(name) == (old self).audit_of(name)
  }

  claim every other: Name {
    other == name or @stations.get(other) == (old @stations).get(other)
  }

  if edit @stations.get(name) is some(station) {
    if station.position == position { return :unchanged }
    station.move_to(position)
    return :moved
  }

  if @owners.has(name) { fail Refusal.name_taken }
  if @stations.size >= max_stations { fail Refusal.too_many_stations }
  room.reserve_by_eighths(edit @stations)
  @stations[name] = Station(position, history.new())
  :added
}

pub type Renaming = renamed | unchanged

// Gives a station a name that no other has had.
pub fn Desk.rename(edit self, old_name: Name, new_name: Name) -> Renaming {
  claim if succeeds and result is :renamed {
    @stations.get(new_name) == (old @stations).get(old_name) and not @stations.has(old_name)
  } else {
    identical(self, old self)
  }

  // No other station changes, not even one that has the name that was asked for.
  claim every other, station in old @stations {
    other == old_name or @stations.get(other) == station
  }

  claim @stations.size == (old @stations).size

  if not @stations.has(old_name) { fail Refusal.unknown_station }
  if new_name == old_name { return :unchanged }
  if @stations.has(new_name) { fail Refusal.name_taken }

  owner = copy (@owners.get(old_name) else old_name)
  if @owners.get(new_name) is some(other) and other != owner { fail Refusal.name_taken }
  keep_name(edit @owners, old_name, owner)
  keep_name(edit @owners, new_name, owner)

  // The station is moved, since there may be no memory for a copy of its records.
  station = @stations.swap_remove(old_name) else panic("the station was just found")
  @stations[new_name] = station
  :renamed
}

fn keep_name(edit owners: Map<Name, Name>, name: Name, owner: Name) {
  if not owners.has(name) { room.reserve_by_doubling(edit owners) }
  owners[name] = owner
}

// What a crew is told about a reading. `status` is the station's, with all that's been filed.
pub data Receipt { filing: Filing, reading: Reading, status: Status }

pub fn Desk.file(
  edit self,
  name: Name,
  date: time.Date,
  reading: Reading,
  today: time.Date,
) -> Receipt {
  edit station = @stations.get(name) else fail Refusal.unknown_station
  filing = station.file(date, reading, today)
  Receipt { filing, reading, status: station.status }
}

// What an engineer is told about a voiding. `status` is the station's now.
pub data Ruling { amendment: Amendment, status: Status }

// Voids a reading, and stores its correction if it has one.
pub fn Desk.void(edit self, name: Name, voiding: Voiding) -> Ruling {
  edit station = @stations.get(name) else fail Refusal.unknown_station
  amendment = station.void(voiding)
  Ruling { amendment, status: station.status }
}
