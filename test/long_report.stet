// Asks the built server for a report that its memory has no room for.
import net
import ./harness {
  Client, Crews, date, file_surveys, first_port, memory_limit, start_server, stop_cleanly, survey,
}

const station_count = 40_000

fn check_listing(port: net.Port, last: Int, day: Int) {
  var client = Client(port)
  client.check("DEFICIENT 0 {last}", "OK {min(last + 1, station_count)}")
  for i in 0..min(last + 1, station_count) {
    client.expect_line("TS-{i} {i} {date(day)} deficient 0/2")
  }
}

fn main() {
  port = first_port()
  server = start_server(port, memory_limit("64M"))
  file_surveys(port, station_count, 5, potential: -700)
  check_listing(port, 100_000, 4)

  var crews = Crews(port)
  for day in 5..9 { crews.send_all(survey(station_count, day, potential: -700)) }

  var engineer = Client(port)
  began = Clock.monotonic()
  engineer.check("DEFICIENT 0 100000", "ERR report_too_long")
  if Clock.monotonic() - began > 35s { panic("the engineer waited too long") }
  engineer.check("DEFICIENT 0 0", "OK 1")
  check_listing(port, 1, 8)

  // The server wasn't full.
  crews = Crews(port)
  crews.send_all(survey(station_count, 9, potential: -700))
  stop_cleanly(server)
}
