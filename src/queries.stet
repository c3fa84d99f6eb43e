// The questions that engineers ask. They only read the desk, so they aren't logged.
import ./desk { Desk, Station }
import ./names { Name }

pub type Query = history(name: Name)

pub type Report = history(Station?)

pub fn look_up(state: Desk, query: Query) -> Report {
  match query {
    :history(name) => :history(state.stations.get(name))
  }
}
