// Voids and corrects readings at full stations on the built server, and checks the longest audit
// before and after a rename and each kind of restart.
import net
import ./harness { Client, Crews, after_each_restart, first_port, longest_reason, start_server }

const reading_count = 20_000
const crew_count = 200

// Station E gets a pass under each of 20,000 crews' names, and the first is then voided.
fn void_at_full_station(port: net.Port) {
  var client = Client(port), crews = Crews(port, crew_count)
  client.check("STATION E 0", "OK added")
  crews.send_all(
    List.filled_by(reading_count, i => "FILE E 2026-01-05 C{i + 1} CSE -900"),
    "OK stored",
  )
  client.check("CORRECT E 2026-01-05 C1 CSE -900 CSE -800 KIM slip", "ERR too_many_readings")
  client.check("VOID E 2026-01-05 C1 CSE -900 KIM slip", "OK voided compliant")
}

// `surveyed` is the name that station E has now, and `audited` is F's.
fn check_full(port: net.Port, surveyed: Str, audited: Str) -> List<Text> {
  var client = Client(port)
  client.check("FILE {surveyed} 2026-01-05 C1 CSE -800", "ERR too_many_readings")
  client.check("FILE {surveyed} 2026-01-05 C1 CSE -900", "ERR voided")
  client.check("FILE {audited} 2026-01-05 C1 CSE -900", "ERR too_many_readings")
  client.check("HISTORY {audited}", "OK 0 0 unsurveyed")

  client.check("AUDIT {audited}", "OK {reading_count}")
  lines = List.filled_by(reading_count, _ => client.next_line())
  if Set.of(lines).size != reading_count or not lines.all(line => line.ends_with(longest_reason)) {
    panic("the audit has a wrong line")
  }

  lines
}

fn main() {
  port = first_port()
  server = start_server(port)
  void_at_full_station(port)
  var client = Client(port), crews = Crews(port, crew_count)
  client.check("STATION F 0", "OK added")
  crews.give_long_audit("F", reading_count)
  audit = check_full(port, "E", "F")

  client.check("RENAME E TS-30", "OK renamed")
  client.check("FILE TS-30 2026-02-02 N CSE -900", "ERR too_many_readings")
  client.check("RENAME F TS-31", "OK renamed")
  if check_full(port, "TS-30", "TS-31") != audit { panic("a rename changed the audit") }

  after_each_restart(port, server, () => {
    if check_full(port, "TS-30", "TS-31") != audit { panic("a restart changed the audit") }
  })
}
