// All that the server keeps: the stations along the route.
import bytes { Bytes }
import server/state_machine
import ./names { Name }
import ./refusal { Refusal }

const max_stations = 100_000

// A distance along the route, in meters from its start.
pub type Position = Int where 0 <= it <= 100_000_000

pub type Station { pub readonly position: Position }

pub type Desk { pub readonly stations: Map<Name, Station> = Map() }

pub fn new() -> Desk { Desk {} }

pub type Placement = added | moved | unchanged

// Registers a station, or corrects its position.
pub fn Desk.place(edit self, name: Name, position: Position) -> Placement {
  if edit @stations.get(name) is some(station) {
    if station.position == position { return :unchanged }
    station.position = position
    return :moved
  }

  if @stations.size >= max_stations { fail Refusal.too_many_stations }
  @stations[name] = Station { position }
  :added
}

// A snapshot has one of these for each station.
pub data SavedStation { name: Name, position: Position }
pub SavedStation is Bytes

pub Desk is state_machine.InRows {
  Row = SavedStation

  fn each_row(self, save: fn(take SavedStation)) {
    for name, station in @stations { save(SavedStation { name, position: station.position }) }
  }

  fn restore(edit self, row: SavedStation) {
    @stations[row.name] = Station { position: row.position }
  }
}
