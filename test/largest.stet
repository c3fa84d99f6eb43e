// Fills the built server to its limits over many connections, renames every station, and checks its
// largest replies before and after each kind of restart.
import net
import ./harness { Client, Crews, after_each_restart, date, first_port, long_name, start_server }

const station_count = 100_000
const reading_count = 20_000
const crew_count = 200

fn old_name(station: Int) -> Text { long_name(station_count + station) }

// Every station fails once, and station 0 goes on failing every day.
fn fill(edit crews: Crews) {
  crews.send_all(
    List.filled_by(station_count, i => "STATION {old_name(i)} {(station_count - i) * 1000}"),
    "OK added",
  )
  crews.send_all(List.filled_by(station_count, i => failure(i, day: 0)), "OK stored")
  crews.send_all(List.filled_by(reading_count - 1, i => failure(0, day: i + 1)), "OK stored")
}

fn failure(station: Int, day: Int) -> Text {
  "FILE {old_name(station)} {date(day)} {long_name(station % crew_count)} ZINC 100000"
}

fn rename_all(edit crews: Crews) {
  crews.send_all(
    List.filled_by(station_count, i => "RENAME {old_name(i)} {long_name(i)}"),
    "OK renamed",
  )
}

fn check_full(port: net.Port) {
  var client = Client(port)
  client.check("STATION EXTRA 0", "ERR too_many_stations")
  client.check("STATION {old_name(0)} 0", "ERR name_taken")
  client.check("RENAME {long_name(0)} {old_name(station_count - 1)}", "ERR name_taken")
  client.check("FILE {long_name(0)} {date(0)} EXTRA CSE -900", "ERR too_many_readings")
  client.check("HISTORY {old_name(0)}", "ERR unknown_station")

  client.check("HISTORY {long_name(0)}", "OK {reading_count} 100000000 deficient 0/2")
  for day in 0..reading_count {
    client.expect_line("{date(day)} {long_name(0)} ZINC 100000 98900 fail deficient 0/2")
  }

  client.check("DEFICIENT 0 100000000", "OK {station_count}")
  for station in reverse 0..station_count {
    client.expect_start("{long_name(station)} {(station_count - station) * 1000} ")
  }
}

fn main() {
  port = first_port()
  server = start_server(port)
  var crews = Crews(port, crew_count)
  fill(edit crews)
  rename_all(edit crews)
  check_full(port)
  after_each_restart(port, server, () => check_full(port))
}
