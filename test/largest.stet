// Fills the built server to its limits over many connections, renames every station, and checks its
// largest replies before and after each kind of restart. The test runner sets PROGRAM and PORT.
import exec
import net
import settings
import tasks
import ./harness { Client, date, name, start_server, stop_cleanly }

const station_count = 100_000
const reading_count = 20_000
const crew_count = 200

fn first_name(station: Int) -> Text { name(station_count + station) }

// Every station fails once, and station 0 goes on failing every day.
fn fill(port: net.Port) {
  _ = tasks.map_index(crew_count, crew => {
    var client = Client(port)
    for station in crew..station_count by crew_count {
      client.check("STATION {first_name(station)} {(station_count - station) * 1000}", "OK added")
      client.check("FILE {first_name(station)} {date(0)} {name(crew)} ZINC 100000", "OK stored")
    }
  })

  _ = tasks.map_index(crew_count, crew => {
    var client = Client(port)
    for day in crew + 1..reading_count by crew_count {
      client.check("FILE {first_name(0)} {date(day)} {name(0)} ZINC 100000", "OK stored")
    }
  })
}

fn rename_all(port: net.Port) {
  _ = tasks.map_index(crew_count, crew => {
    var client = Client(port)
    for station in crew..station_count by crew_count {
      client.check("RENAME {first_name(station)} {name(station)}", "OK renamed")
    }
  })
}

fn check_full(port: net.Port) {
  var client = Client(port)
  client.check("STATION EXTRA 0", "ERR too_many_stations")
  client.check("STATION {first_name(0)} 0", "ERR name_taken")
  client.check("RENAME {name(0)} {first_name(station_count - 1)}", "ERR name_taken")
  client.check("FILE {name(0)} {date(0)} EXTRA CSE -900", "ERR too_many_readings")
  client.check("HISTORY {first_name(0)}", "ERR unknown_station")

  client.check("HISTORY {name(0)}", "OK {reading_count} 100000000 deficient 0/2")
  for day in 0..reading_count {
    client.expect_line("{date(day)} {name(0)} ZINC 100000 98900 fail deficient 0/2")
  }

  client.check("DEFICIENT 0 100000000", "OK {station_count}")
  for station in reverse 0..station_count {
    client.expect_line("{name(station)} {(station_count - station) * 1000} ")
  }
}

fn main() {
  port = settings.port("PORT") else panic("PORT isn't set")
  first = start_server(port)
  fill(port)
  rename_all(port)
  check_full(port)
  _ = exec.stop(first, :kill, 10s)

  // The first of these starts replays the log, and the second loads a snapshot of everything.
  for _ in 0..2 {
    server = start_server(port)
    check_full(port)
    stop_cleanly(server)
  }
}
