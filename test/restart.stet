// Checks that the built server keeps its records through a kill and through a clean stop.
import ./harness { Client, first_port, kill, start_server, stop_cleanly }

fn main() {
  port = first_port()
  var server = start_server(port), client = Client(port)
  client.check("STATION TS-1 500", "OK added")
  client.check("FILE TS-1 2020-01-01 ANN CSE -700", "OK stored -700 fail deficient 0/2")

  kill(server)
  server = start_server(port)
  client = Client(port)
  client.check("STATION TS-1 500", "OK unchanged")
  client.check("FILE TS-1 2020-02-01 ANN SCE -800", "OK stored -870 pass deficient 1/2 SCE")

  stop_cleanly(server)
  server = start_server(port)
  client = Client(port)
  client.check("STATION TS-1 500", "OK unchanged")
  client.check("FILE TS-1 2020-02-01 ANN SCE -800", "OK duplicate -870 pass deficient 1/2 SCE")
  client.check("FILE TS-1 2020-03-01 ANN SCE -800", "OK stored -870 pass compliant")
  stop_cleanly(server)
}
