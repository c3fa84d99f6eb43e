// Checks that a clean restart keeps the room for readings, in two workloads where it once didn't.
// room_in_drawn_workloads.stet looks for others.
import net
import ./harness {
  Crews, check_answers, file_surveys, first_port, memory_limit, registrations, start_server,
  stop_cleanly, survey,
}

// Without a restart, there's room for well over eight more days.
fn file_after_a_clean_stop(port: net.Port) {
  first = start_server(port, memory_limit("64M"))
  file_surveys(port, 3000, 120)
  stop_cleanly(first)

  second = start_server(port, memory_limit("64M"))
  var crews = Crews(port)
  for day in 120..128 { crews.send_all(survey(3000, day)) }
  check_answers(port, 128)
  stop_cleanly(second)
}

// Returns how many days' surveys fit. The stations are registered once old names have taken much
// of the memory, and loaded before them.
fn room_after_renames(port: net.Port, restarts: Bool) -> Int {
  var server = start_server(port, memory_limit("36M")), crews = Crews(port)
  crews.send_all(List.filled_by(1000, i => "STATION A-{i}/0 0"))
  for round in 0..100 {
    crews.send_all(List.filled_by(1000, i => "RENAME A-{i}/{round} A-{i}/{round + 1}"))
  }

  for first in 0..65_000 by 1000 { crews.send_all(registrations(first, first + 1000)) }
  if restarts {
    stop_cleanly(server)
    server = start_server(port, memory_limit("36M"))
    crews = Crews(port)
  }

  var day = 0
  while crews.send(survey(1000, day)) == 1000 { day += 1 }
  stop_cleanly(server)
  day
}

fn main() {
  port = first_port()
  file_after_a_clean_stop(port)
  days = room_after_renames(port + 1, restarts: false)
  if room_after_renames(port + 2, restarts: true) < days * 9 / 10 { panic("a restart took room") }
}
