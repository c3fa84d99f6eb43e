// The questions that engineers ask. They only read the desk, so they aren't logged.
import time
import ./audit { Voiding }
import ./desk { Desk }
import ./history { History }
import ./names { Name }
import ./stations { Position, Station }
import ./surveys { Status }

pub type Query =
  | history(name: Name)
  | audit(name: Name)
  | deficient(one_end: Position, other_end: Position)

pub type Report = history(StationHistory?) | audit(List<Box<Voiding>>?) | deficient(List<Finding>)

// This isn't a whole Station, since HISTORY reserves no memory for a copy of the audit.
pub data StationHistory { position: Position, history: History }

pub data Finding { name: Name, position: Position, last_survey: time.Date, status: Status }

// A query, and the number of lines that its caller has found the memory for.
pub data Inquiry { query: Query, max_lines: Int }

pub type Outcome = ready(Report) | too_long(line_count: Int)

// Makes the report if it fits, and otherwise says how long it would be.
pub fn look_up_if_fits(state: Desk, inquiry: Inquiry) -> Outcome {
  // A panic here would end the server. See `commands.execute` for the exception.
  claim never panics except [History.reading_count]

  // A report is never longer than its caller has room for, and one that fits is never held back.
  claim match result {
    :ready(report) =>
      report == look_up(state, inquiry.query) and lines_in(report) <= inquiry.max_lines
    :too_long(count) =>
      count == lines_in(look_up(state, inquiry.query)) and count > inquiry.max_lines
  }

  line_count = match inquiry.query {
    :history(name) => state.stations.get(name)?.history.reading_count() else 0
    :audit(name) => state.stations.get(name)?.audit.size else 0
    :deficient(one_end, other_end) =>
      state.stations.count((_, station) => is_listed(station, one_end, other_end))
  }

  if line_count > inquiry.max_lines {
    :too_long(line_count)
  } else {
    :ready(look_up(state, inquiry.query))
  }
}

// The number of lines that follow a report's first.
spec fn lines_in(report: Report) -> Int {
  match report {
    :history(some(station)) => station.history.surveys.sum(survey => survey.readings.size)
    :audit(some(lines)) => lines.size
    :history(none) | :audit(none) => 0
    :deficient(findings) => findings.size
  }
}

pub fn look_up(state: Desk, query: Query) -> Report {
  // A panic here would end the server.
  claim never panics

  // A history or an audit is that of the station that was named, if there is one.
  claim if query is :history(name) {
    result is :history(found)
      and found?.position == state.position_of(name)
      and found?.history == state.stations.get(name)?.history
  }

  claim if query is :audit(name) {
    result is :audit(found) and found == state.stations.get(name)?.audit
  }

  // **Segments.** A listing has each deficient station between the two ends that were asked about,
  // once, and no other.
  claim if query is :deficient(one_end, other_end) {
    result is :deficient(findings)
      and leaves_none_out(findings, state, one_end, other_end)
      and every finding in findings { belongs(finding, state, one_end, other_end) }
      and has_no_repeats(findings)
      and is_along_route(findings)
      and findings.size
        == state.stations.count((_, each) => needs_attention(each, one_end, other_end))
  }

  match query {
    :history(name) => {
      station = state.stations.get(name) else return :history(none)
      :history(StationHistory { position: station.position, history: station.history })
    }
    :audit(name) => :audit(state.stations.get(name)?.audit)
    :deficient(one_end, other_end) => :deficient(deficient_between(state, one_end, other_end))
  }
}

spec fn needs_attention(station: Station, one_end: Position, other_end: Position) -> Bool {
  station.status is :deficient(_)
    and (one_end <= station.position <= other_end or other_end <= station.position <= one_end)
}

spec fn leaves_none_out(
  findings: [Finding],
  state: Desk,
  one_end: Position,
  other_end: Position,
) -> Bool {
  every name, station in state.stations {
    if needs_attention(station, one_end, other_end) { findings.any(each => each.name == name) }
  }
}

// The finding's station needs attention, and all that it says of that station is true.
spec fn belongs(finding: Finding, state: Desk, one_end: Position, other_end: Position) -> Bool {
  state.stations.get(finding.name) is some(station)
    and needs_attention(station, one_end, other_end)
    and finding.position == station.position
    and finding.status == station.status
    and station.history.surveys.last()?.date() == finding.last_survey
}

spec fn has_no_repeats(findings: [Finding]) -> Bool {
  every later in 0..findings.size {
    every earlier in 0..later { findings[earlier].name != findings[later].name }
  }
}

// Stations that share a position are in order of name.
spec fn is_along_route(findings: [Finding]) -> Bool {
  every i in 1..findings.size {
    (findings[i - 1].position, findings[i - 1].name) <= (findings[i].position, findings[i].name)
  }
}

fn is_listed(station: Station, one_end: Position, other_end: Position) -> Bool {
  station.status is :deficient(_)
    and min(one_end, other_end) <= station.position <= max(one_end, other_end)
}

// Lists the deficient stations in a segment, in their order along the route.
fn deficient_between(state: Desk, one_end: Position, other_end: Position) -> List<Finding> {
  claim leaves_none_out(result, state, one_end, other_end)
  claim every finding in result { belongs(finding, state, one_end, other_end) }
  claim has_no_repeats(result)
  claim is_along_route(result)
  claim result.size == state.stations.count((_, each) => needs_attention(each, one_end, other_end))

  var findings = List<Finding>()
  for name, station in state.stations {
    // No station that's still to come is listed yet, so none is listed twice.
    invariant every finding in findings { not _rest.has(finding.name) }

    if is_listed(station, one_end, other_end) {
      latest = station.history.surveys.last() else panic("only a survey makes a station deficient")
      findings.push(Finding {
        name,
        position: station.position,
        last_survey: latest.date(),
        status: station.status,
      })
    }
  }

  findings.sort_by(each => (each.position, each.name[..]))
  findings
}
