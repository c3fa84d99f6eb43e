// These tests run the real main on a simulated network, disk and clock. It starts on 2027-03-01,
// just after 09:00 UTC.
import server/scenarios { checkpoint, power_loss, send_sigterm, start, write_bytes }

with scenarios

fn with_server(scenario: fn()) {
  scenarios.run(main, settings: ["--listen", "127.0.0.1:8090"], scenario)
}

// Sends a request on the named connection, which stays open. Returns the reply, which is empty if
// there wasn't one.
fn ask(connection: Str, request: Str) -> Text {
  write_bytes(connection, "{request}\n", 10s).bytes().utf8_lossy().trim_end()
}

test "a station is registered once, and can be moved" {
  with_server(() => {
    expect ask("a", "STATION TS-1 500") == "OK added"
    expect ask("b", "station ts-1 500\r") == "OK unchanged"
    expect ask("a", "STATION TS-1 0") == "OK moved"
    expect ask("a", "STATION TS-1 0") == "OK unchanged"
  })
}

test "a wrong value is refused, and the connection stays open" {
  with_server(() => {
    expect ask("a", "STATION TS#1 5") == "ERR bad_station"
    for position in ["-1", "1.5", "100000001", "99999999999999999999"] {
      expect ask("a", "STATION TS-1 {position}") == "ERR bad_position"
    }

    expect ask("a", "STATION TS-1 100000000") == "OK added"
  })
}

test "a line that isn't a request closes the connection, and later lines aren't run" {
  line = each("HELLO", "", "STATION TS-1", "STATION TS-1 5 6", "x".repeat(2000))
  with_server(() => {
    reply = write_bytes("stranger", "{line}\nSTATION TS-1 5\n", 1s)
    expect reply.bytes() == "ERR bad_request\n"
    expect reply.is_closed()
    expect ask("a", "STATION TS-1 5") == "OK added"
  })
}

test "a station outlasts a power failure and a shutdown" {
  with_server(() => {
    expect ask("a", "STATION TS-1 500") == "OK added"
    power_loss()
    start([])
    expect ask("b", "STATION TS-1 500") == "OK unchanged"
    send_sigterm()
    start([])
    expect ask("c", "STATION TS-1 500") == "OK unchanged"
  })
}

test "a shutdown doesn't wait for an idle client" {
  with_server(() => {
    expect ask("a", "STATION TS-1 500") == "OK added"
    since = checkpoint()
    send_sigterm()
    expect since.exit_codes() == [0]
    elapsed_ms = checkpoint().at - since.at
    expect elapsed_ms < 1000
  })
}
