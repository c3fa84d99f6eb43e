// Starts the built server on the records in earlier_records/. A server whose snapshots had rows of
// version 1 left them at a clean stop. They have readings, audits and an old name.
import io
import net
import ./harness { Client, after_each_restart, first_port, folder, start_server }

const saved_files = embed "earlier_records/"

fn check_report(edit client: Client, request: Str, lines: [Str]) {
  client.send(request)
  for line in lines { client.expect_line(line) }
}

fn check_records(port: net.Port) {
  var client = Client(port)
  check_report(edit client, "HISTORY R2", [
    "OK 4 5100 deficient 1/2 CSE",
    "2024-01-08 N CSE -849 -849 fail deficient 0/2",
    "2024-02-29 N ZINC 250 -850 pass deficient 1/2 ZINC",
    "2024-03-25 N CSE -900 -900 pass deficient 1/2 CSE",
    "2024-03-25 S CSE -900 -900 pass deficient 1/2 CSE",
  ])

  check_report(edit client, "AUDIT R2", [
    "OK 2",
    "2027-01-07T20:12:27Z KIM 2024-03-25 S SSC -850 -900 pass corrected CSE -900 Wrong column",
    "2027-01-07T20:12:27Z KIM 2024-02-29 N CSE -850 -850 pass corrected ZINC 250 Wrong column",
  ])

  check_report(edit client, "HISTORY R3", [
    "OK 1 5300 deficient 0/2",
    "2024-05-20 N CSE -700 -700 fail deficient 0/2",
  ])

  check_report(edit client, "AUDIT R3", [
    "OK 1",
    "2027-01-07T20:12:27Z R1 2024-04-22 R1 SCE -779 -849 fail voided Dry electrode",
  ])

  check_report(edit client, "DEFICIENT 5000 6000", [
    "OK 2",
    "R2 5100 2024-03-25 deficient 1/2 CSE",
    "R3 5300 2024-05-20 deficient 0/2",
  ])

  client.check("STATION R1 5100", "ERR name_taken")
  client.check("FILE R2 2024-02-29 N CSE -850", "ERR voided")
  client.check("RENAME R2 R1", "OK renamed")
  client.check("RENAME R1 R2", "OK renamed")
}

fn main() {
  port = first_port()
  io.make_folders(folder(port))
  for (name, contents) in saved_files { io.save("{folder(port)}/{name}", contents) }

  server = start_server(port)
  check_records(port)
  after_each_restart(port, server, () => check_records(port))
}
