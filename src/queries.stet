// The questions that engineers ask. They only read the desk, so they aren't logged.
import time
import ./desk { Desk, Position, Station }
import ./names { Name }
import ./surveys { Status }

pub type Query = history(name: Name) | deficient(one_end: Position, other_end: Position)

pub type Report = history(Station?) | deficient(List<Finding>)

pub data Finding { name: Name, position: Position, last_survey: time.Date, status: Status }

pub fn look_up(state: Desk, query: Query) -> Report {
  match query {
    :history(name) => :history(state.stations.get(name))
    :deficient(one_end, other_end) => :deficient(deficient_between(state, one_end, other_end))
  }
}

spec fn needs_attention(station: Station, one_end: Position, other_end: Position) -> Bool {
  station.status is :deficient(_)
    and (one_end <= station.position <= other_end or other_end <= station.position <= one_end)
}

// Lists the deficient stations in a segment, in their order along the route.
fn deficient_between(state: Desk, one_end: Position, other_end: Position) -> List<Finding> {
  // No deficient station is left out, and no other is listed.
  claim every name, station in state.stations {
    if needs_attention(station, one_end, other_end) { result.any(each => each.name == name) }
  }

  claim every finding in result {
    state.stations.get(finding.name) is some(station)
      and needs_attention(station, one_end, other_end)
      and finding.position == station.position
      and finding.status == station.status
  }

  start = min(one_end, other_end)
  end = max(one_end, other_end)
  var findings = List<Finding>()
  for name, station in state.stations {
    if station.status is :deficient(_) and start <= station.position <= end {
      latest = station.history.surveys.last() else panic("only a survey makes a station deficient")
      findings.push(Finding {
        name,
        position: station.position,
        last_survey: latest.date,
        status: station.status,
      })
    }
  }

  findings.sort_by(each => (each.position, each.name[..]))
  findings
}
