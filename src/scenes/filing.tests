// STATION and FILE.
import server/scenarios { move_clock }
import ./helpers { ask, converse, with_server, with_station }

with scenarios

test "a station is registered once, and can be moved" {
  with_server(() => {
    expect ask("a", "STATION TS-1 500") == "OK added"
    expect ask("b", "station ts-1 500\r") == "OK unchanged"
    expect ask("a", "STATION TS-1 0") == "OK moved"
    expect ask("a", "STATION TS-1 0") == "OK unchanged"
  })
}

test "a station fails, and recovers after two surveys with one type of electrode" {
  with_station(() => {
    expect ask("a", "FILE TS-1 2027-01-01 ANN CSE -850") == "OK stored -850 pass compliant"
    expect ask("a", "FILE TS-1 2027-01-02 ANN ZINC +251") == "OK stored -849 fail deficient 0/2"
    expect ask("a", "FILE TS-1 2027-01-03 ANN SCE -780") == "OK stored -850 pass deficient 1/2 SCE"
    expect ask("b", "FILE TS-1 2027-01-04 BO SSC -810") == "OK stored -860 pass deficient 1/2 SSC"
    expect ask("a", "FILE TS-1 2027-01-05 ANN SSC -800") == "OK stored -850 pass compliant"
  })
}

test "a reading that's filed again isn't a second survey, however it's spelled" {
  with_station(() => {
    expect ask("a", "FILE TS-1 2027-01-01 ANN CSE -700") == "OK stored -700 fail deficient 0/2"
    expect ask("a", "FILE TS-1 2027-01-02 ANN CSE -900") == "OK stored -900 pass deficient 1/2 CSE"
    expect ask("b", "file ts-1  2027-01-02 Ann cse -0900")
      == "OK duplicate -900 pass deficient 1/2 CSE"
    expect ask("a", "FILE TS-1 2027-01-01 ANN SCE -900") == "ERR conflict CSE -700"
  })
}

test "a late reading takes its place by date" {
  with_station(() => {
    expect ask("a", "FILE TS-1 2027-01-05 ANN CSE -900") == "OK stored -900 pass compliant"
    expect ask("b", "FILE TS-1 2027-01-02 BO CSE -700") == "OK stored -700 fail deficient 1/2 CSE"
    expect ask("b", "FILE TS-1 2027-01-01 BO CSE -900") == "OK stored -900 pass deficient 1/2 CSE"
    expect ask("b", "FILE TS-1 2027-01-03 BO CSE -900") == "OK stored -900 pass compliant"
    expect ask("b", "FILE TS-1 2027-01-04 BO SCE -900") == "OK stored -970 pass deficient 1/2 CSE"
  })
}

test "a date is accepted once it has begun somewhere" {
  with_station(() => {
    expect ask("a", "FILE TS-1 9999-12-31 ANN CSE -900") == "ERR future_date"
    expect ask("a", "FILE TS-1 2027-03-02 ANN CSE -900") == "ERR future_date"
    move_clock(1h)
    expect ask("a", "FILE TS-1 2027-03-02 ANN CSE -900") == "OK stored -900 pass compliant"
  })
}

test "a reading with a wrong value is refused" {
  with_station(() => {
    expect ask("a", "FILE TS-2 2027-01-01 ANN CSE -900") == "ERR unknown_station"
    expect ask("a", "FILE TS-1 2027-02-29 ANN CSE -900") == "ERR bad_date"
    expect ask("a", "FILE TS-1 2027-01-01 ANN! CSE -900") == "ERR bad_crew"
    expect ask("a", "FILE TS-1 2027-01-01 ANN IRON -900") == "ERR bad_electrode"
    for potential in ["-0.9", "-849.6", "-900mV", "-100001", "100001", "-99999999999999999999"] {
      expect ask("a", "FILE TS-1 2027-01-01 ANN CSE {potential}") == "ERR bad_potential"
    }

    expect ask("a", "FILE TS-1 2027-01-01 ANN ZINC -100000") == "OK stored -101100 pass compliant"
  })
}

test "FILE blames its first wrong value, before it looks for the station" {
  with_server(() => converse("a", [
    ("FILE Z! 2026-02-30 N! IRON x", "ERR bad_station"),
    ("FILE Z 2026-02-30 N! IRON x", "ERR bad_date"),
    ("FILE Z 9999-01-01 N! IRON x", "ERR bad_crew"),
    ("FILE Z 9999-01-01 N IRON x", "ERR bad_electrode"),
    ("FILE Z 9999-01-01 N CSE x", "ERR bad_potential"),
    ("FILE Z 9999-01-01 N CSE -900", "ERR unknown_station"),
  ]))
}

test "a second crew's pass with another electrode takes back that day's recovery" {
  with_server(() => converse("a", [
    ("STATION R1 5100", "OK added"),
    ("FILE R1 2024-01-08 N CSE -849", "OK stored -849 fail deficient 0/2"),
    ("FILE R1 2024-02-29 N CSE -850", "OK stored -850 pass deficient 1/2 CSE"),
    ("FILE R1 2024-03-25 N CSE -900", "OK stored -900 pass compliant"),
    ("FILE R1 2024-03-25 S SSC -850", "OK stored -900 pass deficient 0/2"),
    ("DEFICIENT 6000 5000", "OK 1 | R1 5100 2024-03-25 deficient 0/2"),
  ]))
}
