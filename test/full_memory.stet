// Fills the built server's memory with readings, and checks that it still works. A scene can't do
// that, since it has no memory limit. The test runner sets PORT.
import exec
import net
import settings
import tasks
import ./harness {
  Client, date, give_long_audit, longest_reason, memory_limit, name, start_server, stop_cleanly,
}

const station_count = 5000
const reading_count = 20_000
const crew_count = 200
const short_audit_size = 200

fn start_small_server(port: net.Port) -> exec.Child { start_server(port, memory_limit("64M")) }

// Station 0 gets the longest history that there can be. LAST gets the longest audit, and is loaded
// when memory is at its fullest. The others then fail day after day, until there's no room.
fn fill(port: net.Port) {
  _ = tasks.map_index(crew_count, crew => {
    var client = Client(port)
    for station in crew..station_count by crew_count {
      client.check("STATION {name(station)} {station}", "OK added")
    }
  })

  _ = tasks.map_index(crew_count, crew => {
    var client = Client(port)
    for day in crew..reading_count by crew_count {
      client.check("FILE {name(0)} {date(day)} {name(0)} ZINC 100000", "OK stored")
    }
  })

  var client = Client(port)
  for station in ["SPARE", "SHORT", "LAST"] { client.check("STATION {station} 0", "OK added") }
  client.check("FILE SPARE {date(0)} N CSE 0", "OK stored")
  give_long_audit(port, "SHORT", short_audit_size)
  give_long_audit(port, "LAST", reading_count)

  _ = tasks.map_index(crew_count, crew => fail_until_full(port, crew))
  correct_until_full(edit client)
  client.check("RENAME LAST OTHER", "ERR no_room")
}

// The crews' connections may have left a little room as they closed.
fn correct_until_full(edit client: Client) {
  for potential in 0..reading_count {
    reading = "{date(0)} N CSE {potential}"
    reply = client.ask("CORRECT SPARE {reading} CSE {potential + 1} KIM {longest_reason}")
    if reply == "ERR no_room" {
      client.check("HISTORY SPARE", "OK 1 ")
      return client.expect_line("{reading} ")
    }

    if not reply.starts_with("OK corrected") { panic("a correction got \"{reply}\"") }
  }

  panic("corrections never filled the memory")
}

fn fail_until_full(port: net.Port, crew: Int) {
  var client = Client(port)
  for day in 0..reading_count {
    for station in crew + 1..station_count by crew_count {
      reply = client.ask("FILE {name(station)} {date(day)} {name(crew)} ZINC 100000")
      if reply == "ERR no_room" { return }
      if not reply.starts_with("OK stored") { panic("a new reading got \"{reply}\"") }
    }
  }

  panic("the memory never filled")
}

// A full server has about 1% of its memory to spare, and has to give any report that fits in that.
fn check_reports(port: net.Port) {
  var client = Client(port)
  for last in 1..=1000 { check_listing(edit client, last) }
  client.check("AUDIT SHORT", "OK {short_audit_size}")
  for _ in 0..short_audit_size { _ = client.next_line() }

  // A short report isn't held up by an engineer who is waiting for one that doesn't fit.
  var waiting = Client(port)
  waiting.send("HISTORY {name(0)}")
  for station in 1..station_count { check_history(edit client, station) }
  client.check("HISTORY LAST", "OK 0 0 unsurveyed")
  client.check("AUDIT {name(0)}", "OK 0")
}

fn check_listing(edit client: Client, last: Int) {
  client.check("DEFICIENT 1 {last}", "OK {last}")
  for station in 1..=last { client.expect_line("{name(station)} {station} ") }
}

fn check_history(edit client: Client, station: Int) {
  heading = client.ask("HISTORY {name(station)}")
  ["OK", count, _, "deficient", "0/2"] = heading.words().list() else panic("got \"{heading}\"")
  crew = (station - 1) % crew_count
  for day in 0..(count.to_int() else panic("got \"{heading}\"")) {
    client.expect_line("{date(day)} {name(crew)} ZINC 100000 98900 fail deficient 0/2")
  }
}

fn main() {
  port = settings.port("PORT") else panic("PORT isn't set")
  first = start_small_server(port)
  fill(port)
  check_reports(port)
  stop_cleanly(first)

  second = start_small_server(port)
  check_reports(port)
  stop_cleanly(second)
}
