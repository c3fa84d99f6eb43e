// Checks that a server whose records nearly fill its memory goes on answering, and keeps its room.
import exec
import io
import net
import ./harness {
  Client, Crews, date, file_surveys, first_port, folder, kill, memory_limit, registrations,
  start_server, stop_cleanly, survey,
}

fn check_answers(port: net.Port, day_count: Int) {
  var client = Client(port)
  client.check("HISTORY TS-5", "OK {day_count} 5 compliant")
  for day in 0..day_count {
    client.expect_line("{date(day)} N CSE -900 -900 pass compliant")
  }

  client.check("DEFICIENT 0 10", "OK 0")
}

fn crash_and_fail_a_write(port: net.Port) {
  var server = start_server(port, memory_limit("64M"))
  file_surveys(port, 3000, 120)
  for _ in 0..2 {
    kill(server)
    server = start_server(port, memory_limit("64M"))
    check_answers(port, 120)
    var client = Client(port)
    client.check("FILE TS-5 1970-01-01 N CSE -900", "OK duplicate -900 pass compliant")
  }

  // The engine undoes a failed write by loading its log again.
  kill(server)
  sizes = io.list_names(folder(port)).map(file => io.read("{folder(port)}/{file}").size)
  size = sizes.max() else panic("there are no records")
  no_growth = exec.ResourceLimit { resource: :file_size, soft: size, hard: size }
  server = start_server(port, memory_limit("64M"), [no_growth])

  // A reading that's filed again takes no memory, but it's logged.
  var crews = Crews(port), day = 0
  while crews.send(survey(3000, day)) == 3000 {
    day += 1
    if day == 120 { panic("no write failed") }
  }

  check_answers(port, 120)
  kill(server)
}

// Returns how many more stations fit.
fn register_until_full(port: net.Port, surveyed: Int) -> Int {
  server = start_server(port, memory_limit("64M"))
  file_surveys(port, surveyed, 62)
  var crews = Crews(port), added = 0
  for first in surveyed..100_000 by 100 { added += crews.send(registrations(first, first + 100)) }
  check_answers(port, 62)
  stop_cleanly(server)
  added
}

fn file_after_a_clean_stop(port: net.Port) {
  first = start_server(port, memory_limit("64M"))
  file_surveys(port, 3000, 120)
  stop_cleanly(first)

  second = start_server(port, memory_limit("64M"))
  var crews = Crews(port)
  for day in 120..128 { crews.send_all(survey(3000, day)) }
  check_answers(port, 128)
  stop_cleanly(second)
}

// The stations are registered once old names have taken much of the memory, and loaded before them.
fn room_after_renames(port: net.Port, restarts: Bool) -> Int {
  var server = start_server(port, memory_limit("36M")), crews = Crews(port)
  crews.send_all(List.filled_by(1000, i => "STATION A-{i}/0 0"))
  for round in 0..100 {
    crews.send_all(List.filled_by(1000, i => "RENAME A-{i}/{round} A-{i}/{round + 1}"))
  }

  for first in 0..65_000 by 1000 { crews.send_all(registrations(first, first + 1000)) }
  if restarts {
    stop_cleanly(server)
    server = start_server(port, memory_limit("36M"))
    crews = Crews(port)
  }

  var day = 0
  while crews.send(survey(1000, day)) == 1000 { day += 1 }
  stop_cleanly(server)
  day
}

fn main() {
  port = first_port()
  crash_and_fail_a_write(port)
  if register_until_full(port + 1, 5600) < 70_000 { panic("too few stations fit") }
  if register_until_full(port + 2, 6400) == 100_000 - 6400 { panic("the memory never filled") }
  file_after_a_clean_stop(port + 3)
  days = room_after_renames(port + 4, restarts: false)
  if room_after_renames(port + 5, restarts: true) < days * 9 / 10 { panic("a restart took room") }
}
