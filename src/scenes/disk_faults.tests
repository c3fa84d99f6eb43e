// Commands that the disk has no room for, or fails to sync.
import server/scenarios { power_loss, set_disk_fault, start, wait }
import ./helpers { all_records, ask, with_station }
import ./samples { station_b, with_setup }

with scenarios

test "a reading that doesn't fit on the disk is refused, and can be filed later" {
  with_station(() => {
    set_disk_fault(:full)
    expect ask("a", "FILE TS-1 2027-01-01 ANN CSE -700") == "ERR no_room"
    expect ask("b", "HISTORY TS-1") == "OK 0 500 unsurveyed"
    set_disk_fault(:ok)
    wait(10s)
    expect ask("a", "FILE TS-1 2027-01-01 ANN CSE -700") == "OK stored -700 fail deficient 0/2"
  })
}

test "a reading that the disk fails to sync isn't confirmed, and filing it again stores it once" {
  with_station(() => {
    set_disk_fault(:error)
    expect ask("a", "FILE TS-1 2027-01-01 ANN CSE -700") == "ERR try_again"
    set_disk_fault(:ok)
    wait(10s)
    expect ask("b", "FILE TS-1 2027-01-01 ANN CSE -700").starts_with("OK")
    power_loss()
    start([])
    expect ask("c", "HISTORY TS-1")
      == "OK 1 500 deficient 0/2\n2027-01-01 ANN CSE -700 -700 fail deficient 0/2"
  })
}

// Sends a command in two runs, and then mends the disk. In one the disk is full, so these stations
// mustn't change. In the other its syncs fail, so the command may or may not have been carried out.
fn send_while_the_disk_fails(command: Str, stations: [Str]) {
  if each(true, false) {
    before = all_records("a", stations)
    set_disk_fault(:full)
    expect ask("a", command) == "ERR no_room"
    expect all_records("a", stations) == before
  } else {
    set_disk_fault(:error)
    expect ask("a", command) == "ERR try_again"
  }

  set_disk_fault(:ok)
  wait(10s)
}

test "a voiding that doesn't fit on the disk changes nothing, and one that isn't synced can be retried" {
  with_setup(station_b, () => {
    request = each(
      "VOID B 2026-03-02 N CSE -90 KIM slip",
      "CORRECT B 2026-03-02 N CSE -90 CSE -91 KIM slip",
    )
    send_while_the_disk_fails(request, ["B"])

    expect ask("b", request).starts_with("OK")
    power_loss()
    start([])
    expect ask("c", "AUDIT B").starts_with("OK 2\n")
  })
}

test "a rename that doesn't fit on the disk changes nothing, and one that isn't synced can be retried" {
  with_setup(station_b, () => {
    before = all_records("a", ["B", "NEW"])
    send_while_the_disk_fails("RENAME B NEW", ["B", "NEW"])

    was_done = all_records("b", ["NEW", "B"]) == before
    expect ask("b", "RENAME B NEW") == if was_done { "ERR unknown_station" } else { "OK renamed" }
    power_loss()
    start([])
    expect all_records("c", ["NEW", "B"]) == before
  })
}
