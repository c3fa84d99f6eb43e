// Checks that a server whose records nearly fill its memory goes on answering after a crash, a
// failed write and a STATION that doesn't fit. Each of those once left it answering nobody.
import exec
import io
import net
import ./harness {
  Client, Crews, check_answers, file_surveys, first_port, folder, kill, memory_limit, registrations,
  start_server, stop_cleanly, survey,
}

// 3,000 stations of 120 surveys take about three quarters of the room that there is at 64 MB.
fn crash_and_fail_a_write(port: net.Port) {
  var server = start_server(port, memory_limit("64M"))
  file_surveys(port, 3000, 120)
  for _ in 0..2 {
    kill(server)
    server = start_server(port, memory_limit("64M"))
    check_answers(port, 120)
    var client = Client(port)
    client.check("FILE TS-5 1970-01-01 N CSE -900", "OK duplicate -900 pass compliant")
  }

  // The engine undoes a failed write by loading its log again.
  kill(server)
  sizes = io.list_names(folder(port)).map(file => io.read("{folder(port)}/{file}").size)
  size = sizes.max() else panic("there are no records")
  no_growth = exec.ResourceLimit { resource: :file_size, soft: size, hard: size }
  server = start_server(port, memory_limit("64M"), [no_growth])

  // A reading that's filed again takes no memory, but it's logged.
  var crews = Crews(port), day = 0
  while crews.send(survey(3000, day)) == 3000 {
    day += 1
    if day == 120 { panic("no write failed") }
  }

  check_answers(port, 120)
  kill(server)
}

// Files 62 surveys at each of `surveyed` stations, and returns how many more stations then fit.
fn register_until_full(port: net.Port, surveyed: Int) -> Int {
  server = start_server(port, memory_limit("64M"))
  file_surveys(port, surveyed, 62)
  var crews = Crews(port), added = 0
  for first in surveyed..100_000 by 100 { added += crews.send(registrations(first, first + 100)) }
  check_answers(port, 62)
  stop_cleanly(server)
  added
}

fn main() {
  port = first_port()
  crash_and_fail_a_write(port)

  // The fault was found with 5,600 surveyed stations, after 79,615 more had fitted. It mustn't be
  // cured by holding much less than that, so 70,000 have to fit.
  if register_until_full(port + 1, 5600) < 70_000 { panic("too few stations fit") }

  // All the rest now fit beside 5,600, so it takes 6,400 for a STATION to find no room.
  if register_until_full(port + 2, 6400) == 100_000 - 6400 { panic("the memory never filled") }
}
