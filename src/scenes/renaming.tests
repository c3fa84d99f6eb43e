// RENAME, and the names that stations give up.
import server/scenarios { write_bytes }
import ./helpers {
  after_each_restart, all_records, ask, converse, no_station, records, with_server, with_station,
}
import ./samples { four_names, four_stations, station_b, station_r1, with_setup }

with scenarios

test "a station's records go with its name, and what was voided stays voided" {
  with_setup(station_b, () => {
    before = records("a", "B")
    history = [
      "OK 3 200 deficient 0/2",
      "2026-01-05 N CSE -700 -700 fail deficient 0/2",
      "2026-02-02 N CSE -900 -900 pass deficient 1/2 CSE",
      "2026-03-02 N CSE -90 -90 fail deficient 0/2",
    ].join(" | ")

    converse("a", [
      ("RENAME B TS-14", "OK renamed"),
      ("HISTORY TS-14", history),
      ("AUDIT TS-14", "OK 1 | TIME KIM 2026-03-02 N CSE -9000 -9000 pass voided Typing slip"),
      ("HISTORY B", "ERR unknown_station"),
    ])

    expect records("a", "TS-14") == before
    converse("a", [
      ("FILE TS-14 2026-03-02 N CSE -9000", "ERR voided"),
      ("FILE TS-14 2026-03-02 N CSE -90", "OK duplicate -90 fail deficient 0/2"),
      ("VOID B 2026-03-02 N CSE -90 KIM slip", "ERR unknown_station"),
      ("RENAME B TS-14", "ERR unknown_station"),
    ])
  })
}

test "a station that needed one more pass still needs just that one after a rename" {
  with_setup(station_b, () => converse("a", [
    ("RENAME B TS-14", "OK renamed"),
    ("FILE TS-14 2026-04-06 N CSE -900", "OK stored -900 pass deficient 1/2 CSE"),
    ("rename ts-14 ts-14a", "OK renamed"),
    ("FILE TS-14 2026-05-04 N CSE -900", "ERR unknown_station"),
    ("FILE TS-14A 2026-05-04 N CSE -900", "OK stored -900 pass compliant"),
    ("VOID TS-14A 2026-04-06 N CSE -900 KIM Wrong station", "OK voided deficient 1/2 CSE"),
  ]))
}

// B becomes TS-14A, with a pass and a voiding under its new names, and is at `deficient 1/2 CSE`.
const b_renamed_twice: List<Str> = four_stations + [
  "RENAME B TS-14",
  "FILE TS-14 2026-04-06 N CSE -900",
  "RENAME TS-14 TS-14A",
  "FILE TS-14A 2026-05-04 N CSE -900",
  "VOID TS-14A 2026-04-06 N CSE -900 KIM Wrong station",
]

const ts_14a_line: Str = "TS-14A 100 2026-05-04 deficient 1/2 CSE"
const ts_20_line: Str = "TS-20 100 2026-03-02 deficient 0/2"

test "stations that share a position are listed by their new names" {
  with_setup(b_renamed_twice, () => converse("a", [
    ("STATION TS-14A 100", "OK moved"),
    ("DEFICIENT 0 1000", "OK 2 | A 100 2026-03-02 deficient 0/2 | {ts_14a_line}"),
    ("RENAME A TS-20", "OK renamed"),
    ("DEFICIENT 0 1000", "OK 2 | {ts_14a_line} | {ts_20_line}"),
  ]))
}

test "renamed stations are the same after a kill and after a clean stop, times and all" {
  with_setup(b_renamed_twice, () => {
    // The refused renames are logged too, and run again after the kill.
    converse("a", [
      ("STATION TS-14A 100", "OK moved"),
      ("RENAME A TS-20", "OK renamed"),
      ("RENAME C c", "OK unchanged"),
      ("RENAME Z Y", "ERR unknown_station"),
      ("RENAME Z Z", "ERR unknown_station"),
      ("RENAME Z C", "ERR unknown_station"),
      ("RENAME C d", "ERR name_taken"),
      ("FILE D 2026-01-05 S+2 SCE -779", "OK stored -849 fail deficient 0/2"),
    ])

    names = four_names + ["TS-14", "TS-14A", "TS-20"]
    before = all_records("before", names)
    after_each_restart(connection => {
      expect all_records(connection, names) == before
      converse(connection, [
        ("AUDIT A", "ERR unknown_station"),
        (
          "DEFICIENT 0 1000",
          "OK 3 | {ts_14a_line} | {ts_20_line} | D 400 2026-01-05 deficient 0/2",
        ),
      ])
    })
  })
}

test "a rename that's refused changes nothing" {
  with_setup(four_stations, () => {
    before = all_records("before", four_names)
    converse("a", [
      ("RENAME C c", "OK unchanged"),
      ("RENAME Z Y", "ERR unknown_station"),
      ("RENAME Z Z", "ERR unknown_station"),
      ("RENAME Z C", "ERR unknown_station"),
      ("RENAME C d", "ERR name_taken"),
      ("RENAME Z Y!", "ERR bad_station"),
      ("RENAME C! Y", "ERR bad_station"),
      ("RENAME C {"Y".repeat(65)}", "ERR bad_station"),
    ])

    reply = write_bytes("a", "RENAME C TS 21\n", 1s)
    expect reply.bytes() == "ERR bad_request\n" and reply.is_closed()
    expect ask("b", each("RENAME", "RENAME C")) == "ERR bad_request"
    expect all_records("after", four_names) == before
  })
}

test "a rename may give any name, but not as a first line that's also a web browser's" {
  with_station(() => {
    name = each("HTTP/1.1", "HTTP/2.0", "/", "X".repeat(64))
    expect ask("setup", "RENAME TS-1 {name}") == "OK renamed"
    expect ask("first", "RENAME {name} /A") == "OK renamed"

    reply = write_bytes("browser", "RENAME /A HTTP/1.1\r\n", 1s)
    expect reply.bytes().is_empty() and reply.is_closed()
    expect ask("lower-case", "rename /a http/1.1") == "OK renamed"
  })
}

test "a line's tags can't be shifted along or swapped" {
  with_setup(four_stations, () => {
    before = all_records("a", four_names)
    converse("a", [
      ("RENAME D E", "OK renamed"),
      ("RENAME C D", "ERR name_taken"),
      ("RENAME C F", "OK renamed"),
      ("RENAME E C", "ERR name_taken"),
      ("RENAME D G", "ERR unknown_station"),
      ("STATION C 7", "ERR name_taken"),
    ])

    expect all_records("a", ["A", "B", "F", "E"]) == before
    expect all_records("a", ["C", "D"]) == [no_station, no_station]
  })
}

test "an old name is closed to every request, but is free for a crew or an engineer" {
  correction = "CORRECT R1 2024-02-29 N CSE -850 ZINC 250 KIM Wrong column"
  with_setup(station_r1 + [correction], () => converse("a", [
    ("RENAME R1 R2", "OK renamed"),
    (correction, "ERR unknown_station"),
    ("AUDIT R1", "ERR unknown_station"),
    ("RENAME R1 R3", "ERR unknown_station"),
    ("STATION R3 5300", "OK added"),  // The refused rename didn't take up its new name.
    ("FILE R3 2024-04-22 R1 SCE -779", "OK stored -849 fail deficient 0/2"),
    ("VOID R3 2024-04-22 R1 SCE -779 R1 Dry electrode", "OK voided unsurveyed"),
  ]))
}

const p1_listing: Str = "OK 1 | P1 2100 2026-03-02 deficient 0/2"

test "a crew's retry under an old name can't clear another station" {
  with_server(() => converse("a", [
    ("STATION P1 2100", "OK added"),
    ("STATION P2 2200", "OK added"),
    ("FILE P1 2026-03-02 N CSE -700", "OK stored -700 fail deficient 0/2"),
    ("FILE P2 2026-04-06 N CSE -900", "OK stored -900 pass compliant"),
    ("FILE P2 2026-05-04 N CSE -900", "OK stored -900 pass compliant"),
    ("RENAME P2 P3", "OK renamed"),
    ("rename p1 p2", "ERR name_taken"),
    ("FILE P2 2026-04-06 N CSE -900", "ERR unknown_station"),
    ("FILE P2 2026-05-04 N CSE -900", "ERR unknown_station"),
    ("DEFICIENT 2000 3000", p1_listing),
  ]))
}

test "a batch that's sent again after a rename doesn't make a second station" {
  with_setup(["STATION P1 2100", "FILE P1 2026-03-02 N CSE -700"], () => converse("a", [
    ("STATION Q 2500", "OK added"),
    ("FILE Q 2026-04-06 N CSE -90", "OK stored -90 fail deficient 0/2"),
    ("CORRECT Q 2026-04-06 N CSE -90 CSE -900 KIM Lost a zero", "OK corrected -900 pass compliant"),
    ("RENAME Q Q1", "OK renamed"),
    ("STATION Q 2500", "ERR name_taken"),
    ("STATION Q x", "ERR bad_position"),
    ("FILE Q 2026-04-06 N CSE -90", "ERR unknown_station"),
    ("DEFICIENT 2000 3000", p1_listing),
  ]))
}

test "every old name follows its station, which may take one back, even after a kill or a stop" {
  setup: List<Str> = [
    "STATION P1 2100",
    "STATION P2 2200",
    "RENAME P2 P3",
    "STATION Q 2500",
    "FILE Q 2026-04-06 N CSE -90",
    "CORRECT Q 2026-04-06 N CSE -90 CSE -900 KIM Lost a zero",
    "RENAME Q Q1",
  ]

  with_setup(setup, () => {
    converse("a", [
      ("RENAME Q1 Q2", "OK renamed"),
      ("RENAME P3 Q", "ERR name_taken"),
      ("RENAME Z Q", "ERR unknown_station"),
      ("RENAME Q Q", "ERR unknown_station"),
      ("RENAME Q2 Q", "OK renamed"),
      ("FILE Q 2026-04-06 N CSE -90", "ERR voided"),
      ("STATION Q 2500", "OK unchanged"),
      ("STATION Q1 2500", "ERR name_taken"),
    ])

    after_each_restart(connection => converse(connection, [
      ("STATION P2 2200", "ERR name_taken"),
      ("RENAME P1 Q2", "ERR name_taken"),
      ("RENAME P3 P2", "OK renamed"),
      ("RENAME P2 P3", "OK renamed"),
    ]))
  })
}
