// Fills the built server's memory until it refuses every change, and checks that it still gives
// reports, stops cleanly and starts again. A scene can't do that, since it has no memory limit.
import exec
import net
import ./harness {
  Client, Crews, date, first_port, long_name, longest_reason, memory_limit, start_server,
  stop_cleanly,
}

const station_count = 5000
const reading_count = 20_000
const crew_count = 200
const short_audit_size = 200

fn start_small_server(port: net.Port) -> exec.Child { start_server(port, memory_limit("64M")) }

fn failure(station: Int, day: Int) -> Text {
  "FILE {long_name(station)} {date(day)} {long_name(station % crew_count)} ZINC 100000"
}

// Station 0 gets the longest history that there can be. LAST gets the longest audit, and is loaded
// when memory is at its fullest. The others then fail day after day, until there's no room.
fn fill(port: net.Port) {
  var crews = Crews(port, crew_count), client = Client(port)
  crews.send_all(List.filled_by(station_count, i => "STATION {long_name(i)} {i}"), "OK added")
  crews.send_all(List.filled_by(reading_count, day => failure(0, day)), "OK stored")

  for station in ["SPARE", "SHORT", "LAST"] { client.check("STATION {station} 0", "OK added") }
  client.check("FILE SPARE {date(0)} N CSE 0", "OK stored 0 fail deficient 0/2")
  crews.give_long_audit("SHORT", short_audit_size)
  crews.give_long_audit("LAST", reading_count)

  fail_until_full(crews)
  correct_until_full(edit client)
  client.check("RENAME LAST OTHER", "ERR no_room")
}

// This closes the crews' connections.
fn fail_until_full(take crews: Crews) {
  for day in 0..reading_count {
    failures = List.filled_by(station_count - 1, i => failure(i + 1, day))
    if crews.send(failures, "OK stored") < failures.size { return }
  }

  panic("the memory never filled")
}

// The crews' connections may have left a little room as they closed.
fn correct_until_full(edit client: Client) {
  for potential in 0..reading_count {
    reading = "{date(0)} N CSE {potential}"
    reply = client.ask("CORRECT SPARE {reading} CSE {potential + 1} KIM {longest_reason}")
    if reply == "ERR no_room" {
      client.check("HISTORY SPARE", "OK 1 0 deficient 0/2")
      return client.expect_line("{reading} {potential} fail deficient 0/2")
    }

    if not reply.starts_with("OK corrected") { panic("a correction got \"{reply}\"") }
  }

  panic("corrections never filled the memory")
}

// A full server has about 1% of its memory to spare, and has to give any report that fits in that.
fn check_reports(port: net.Port) {
  var client = Client(port)
  for last in 1..=1000 { check_listing(edit client, last) }
  client.check("AUDIT SHORT", "OK {short_audit_size}")
  for _ in 0..short_audit_size { _ = client.next_line() }

  // A short report isn't held up by an engineer who is waiting for one that doesn't fit.
  var waiting = Client(port)
  waiting.send("HISTORY {long_name(0)}")
  for station in 1..station_count { check_history(edit client, station) }
  client.check("HISTORY LAST", "OK 0 0 unsurveyed")
  client.check("AUDIT {long_name(0)}", "OK 0")
}

fn check_listing(edit client: Client, last: Int) {
  client.check("DEFICIENT 1 {last}", "OK {last}")
  for station in 1..=last { client.expect_start("{long_name(station)} {station} ") }
}

fn check_history(edit client: Client, station: Int) {
  heading = client.ask("HISTORY {long_name(station)}")
  ["OK", count, _, "deficient", "0/2"] = heading.words().list() else panic("got \"{heading}\"")
  crew = station % crew_count
  for day in 0..(count.to_int() else panic("got \"{heading}\"")) {
    client.expect_line("{date(day)} {long_name(crew)} ZINC 100000 98900 fail deficient 0/2")
  }
}

fn main() {
  port = first_port()
  first = start_small_server(port)
  fill(port)
  check_reports(port)
  stop_cleanly(first)

  second = start_small_server(port)
  check_reports(port)
  stop_cleanly(second)
}
