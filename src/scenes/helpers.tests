// What the scenes share. A scene runs the real main on a simulated network, disk and clock. It
// starts on 2027-03-01, just after 09:00 UTC.
import server/scenarios { kill, send_sigterm, start, wait, write_bytes }
import ../main
import ../model { Entry }

pub fn with_server(scenario: fn()) {
  scenarios.run(main.main, settings: ["--listen", "127.0.0.1:8090"], scenario)
}

// The same, for a server that has the station TS-1.
pub fn with_station(scenario: fn()) {
  with_server(() => {
    expect ask("setup", "STATION TS-1 500") == "OK added"
    scenario()
  })
}

// The model's reply to `HISTORY TS-1`.
pub fn history_of(entries: [Entry]) -> Text { model.history(500, entries).trim_suffix("\n") }

// Sends a request on the named connection, which stays open. Returns the reply without the newline
// that has to end it, or an empty text if there was no reply.
pub fn ask(connection: Str, request: Str) -> Text {
  reply = write_bytes(connection, "{request}\n", 10s).bytes().utf8_lossy()
  expect reply.is_empty() or reply.ends_with("\n")
  reply.trim_suffix("\n")
}

// Sends each request in turn on one connection, and expects its reply. There " | " parts the lines,
// and TIME stands for a time.
pub fn converse(connection: Str, exchanges: [(Str, Str)]) {
  for (request, reply) in exchanges {
    expect model.without_times(ask(connection, request)).replace("\n", " | ") == reply
  }
}

// Kills the server and starts it, and then stops it cleanly and starts it. So the first start runs
// the logged commands, and the second loads a snapshot. After each, `check` gets a new connection.
pub fn after_each_restart(check: fn(Str)) {
  for ending in ["kill", "stop"] {
    if ending == "kill" { kill() } else { send_sigterm() }
    wait(5s)  // If a start took an audit's times from the clock, they would now differ.
    start([])
    check(ending)
  }
}

// The replies to a station's HISTORY and AUDIT.
pub data Records { history: Text, audit: Text }

pub const no_station: Records = Records {
  history: "ERR unknown_station",
  audit: "ERR unknown_station",
}

pub fn Records.without_times(self) -> Records {
  Records { ..self, audit: model.without_times(@audit) }
}

pub fn records(connection: Str, station: Str) -> Records {
  Records {
    history: ask(connection, "HISTORY {station}"),
    audit: ask(connection, "AUDIT {station}"),
  }
}

pub fn all_records(connection: Str, stations: [Str]) -> List<Records> {
  stations.map(station => records(connection, station))
}
