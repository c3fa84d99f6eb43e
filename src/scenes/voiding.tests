// VOID, CORRECT and AUDIT.
import server/scenarios { move_clock }
import ./helpers { after_each_restart, all_records, ask, converse, with_server }
import ./samples {
  four_names, four_stations, station_a, station_b, station_d, station_r1, with_setup,
}

with scenarios

test "a correction stands like a filed reading, and no retry undoes it" {
  with_server(() => {
    first_line = "TIME KIM 2026-03-02 N CSE 900 900 fail corrected CSE -900 Lost minus sign"
    second_line = "TIME LEE 2026-03-02 N CSE -900 -900 pass corrected SSC -790 Field book, p. 12"
    converse("a", [
      ("STATION A 100", "OK added"),
      ("FILE A 2026-03-02 N CSE 900", "OK stored 900 fail deficient 0/2"),
      (
        "correct a 2026-03-02 n cse 900 cse -900 kim Lost   minus sign",
        "OK corrected -900 pass compliant",
      ),
      ("HISTORY A", "OK 1 100 compliant | 2026-03-02 N CSE -900 -900 pass compliant"),
      ("AUDIT A", "OK 1 | {first_line}"),
      ("FILE A 2026-03-02 N CSE 900", "ERR voided"),
      ("FILE A 2026-03-02 N CSE -900", "OK duplicate -900 pass compliant"),
      ("FILE A 2026-03-02 N CSE -910", "ERR conflict CSE -900"),
      (
        "CORRECT A 2026-03-02 N CSE -900 SSC -790 LEE Field book, p. 12",
        "OK corrected -840 fail deficient 0/2",
      ),
      ("CORRECT A 2026-03-02 N CSE 900 CSE -900 LEE again", "OK duplicate deficient 0/2"),
      ("AUDIT A", "OK 2 | {first_line} | {second_line}"),
    ])
  })
}

test "a correction that keeps the converted potential can still change the status, by its electrode" {
  history = [
    "OK 4 5100 deficient 1/2 CSE",
    "2024-01-08 N CSE -849 -849 fail deficient 0/2",
    "2024-02-29 N ZINC 250 -850 pass deficient 1/2 ZINC",
    "2024-03-25 N CSE -900 -900 pass deficient 1/2 CSE",
    "2024-03-25 S CSE -900 -900 pass deficient 1/2 CSE",
  ].join(" | ")

  with_setup(station_r1, () => converse("a", [
    (
      "CORRECT R1 2024-03-25 S SSC -850 CSE -900 KIM Wrong column",
      "OK corrected -900 pass compliant",
    ),
    (
      "CORRECT R1 2024-02-29 N CSE -850 ZINC 250 KIM Wrong column",
      "OK corrected -850 pass deficient 1/2 CSE",
    ),
    ("HISTORY R1", history),
  ]))
}

test "voiding a false pass makes the station that it cleared deficient again" {
  with_server(() => converse("b", [
    ("STATION B 200", "OK added"),
    ("FILE B 2026-01-05 N CSE -700", "OK stored -700 fail deficient 0/2"),
    ("FILE B 2026-02-02 N CSE -900", "OK stored -900 pass deficient 1/2 CSE"),
    ("FILE B 2026-03-02 N CSE -9000", "OK stored -9000 pass compliant"),
    ("VOID B 2026-03-02 N CSE -9000 KIM Typing slip", "OK voided deficient 1/2 CSE"),
    ("DEFICIENT 150 250", "OK 1 | B 200 2026-02-02 deficient 1/2 CSE"),
    ("FILE B 2026-03-02 N CSE -90", "OK stored -90 fail deficient 0/2"),
    ("VOID B 2026-03-02 N CSE -9000 LEE again", "OK duplicate deficient 0/2"),
    ("FILE B 2026-03-02 N CSE -9000", "ERR voided"),
  ]))
}

test "a voided survey no longer comes between two others" {
  with_server(() => converse("c", [
    ("STATION C 300", "OK added"),
    ("FILE C 2026-01-05 N CSE -700", "OK stored -700 fail deficient 0/2"),
    ("FILE C 2026-02-02 N CSE -900", "OK stored -900 pass deficient 1/2 CSE"),
    ("FILE C 2026-03-02 N ZINC 200", "OK stored -900 pass deficient 1/2 ZINC"),
    ("FILE C 2026-04-06 N CSE -900", "OK stored -900 pass deficient 1/2 CSE"),
    ("VOID C 2026-03-02 N ZINC 200 KIM Wrong station", "OK voided compliant"),
  ]))
}

test "an audit is in the order of the voidings, and a station can lose all of its surveys" {
  with_server(() => {
    first_line = "TIME KIM 2026-01-05 S SCE -779 -849 fail voided Dry electrode"
    second_line = "TIME KIM 2026-01-05 N SCE -780 -850 pass voided Broken lead"
    converse("d", [
      ("STATION D 400", "OK added"),
      ("AUDIT D", "OK 0"),
      ("FILE D 2026-01-05 N SCE -780", "OK stored -850 pass compliant"),
      ("FILE D 2026-01-05 S SCE -779", "OK stored -849 fail deficient 0/2"),
      ("VOID D 2026-01-05 S SCE -779 KIM Dry electrode", "OK voided compliant"),
      ("VOID D 2026-01-05 N SCE -780 KIM Broken lead", "OK voided unsurveyed"),
      ("HISTORY D", "OK 0 400 unsurveyed"),
      ("AUDIT D", "OK 2 | {first_line} | {second_line}"),
    ])
  })
}

test "a retry leaves the first time, and a move leaves the audit" {
  with_setup(station_d, () => {
    first = ask("a", "AUDIT D")
    move_clock(each(-48h, 48h))
    converse("a", [
      ("VOID D 2026-01-05 S SCE -779 LEE again", "OK duplicate unsurveyed"),
      ("STATION D 5", "OK moved"),
    ])

    expect ask("a", "audit d") == first
  })
}

test "VOID blames its first wrong value, and has to match all of a reading's" {
  with_setup(station_b, () => {
    converse("a", [
      ("VOID Z! 2026-02-30 N! IRON x K!M", "ERR bad_station"),
      ("VOID Z 2026-02-30 N! IRON x K!M", "ERR bad_date"),
      ("VOID Z 2026-03-02 N! IRON x K!M", "ERR bad_crew"),
      ("VOID Z 2026-03-02 N IRON x K!M", "ERR bad_electrode"),
      ("VOID Z 2026-03-02 N CSE x K!M", "ERR bad_potential"),
      ("VOID Z 2026-03-02 N CSE -90 K!M", "ERR bad_engineer"),
      ("VOID Z 2026-03-02 N CSE -90 KIM", "ERR bad_reason"),
      ("VOID Z 2026-03-02 N CSE -90 KIM slip", "ERR unknown_station"),
      ("VOID B 9999-03-02 N CSE -90 KIM slip", "ERR unknown_reading"),
      ("VOID B 2026-03-02 S CSE -90 KIM slip", "ERR unknown_reading"),
      ("VOID B 2026-03-02 N SCE -90 KIM slip", "ERR unknown_reading"),
      ("VOID B 2026-03-02 N CSE -91 KIM slip", "ERR unknown_reading"),
      ("VOID B 2026-03-02 N CSE -90", "ERR bad_request"),
    ])
  })
}

// These are refused at the sample stations A and B.
const refusals: List<(Str, Str)> = [
  ("VOID B 2026-03-02 N CSE -90 KIM", "ERR bad_reason"),
  ("AUDIT Z!", "ERR bad_station"),
  ("AUDIT Z", "ERR unknown_station"),
  ("VOID A 2026-03-02 N CSE 900 KIM slip", "ERR voided"),
  ("CORRECT A 2026-03-02 N CSE 900 CSE -901 KIM slip", "ERR voided"),
  ("CORRECT B 2026-03-02 N CSE -91 CSE -9000 KIM slip", "ERR unknown_reading"),
  ("CORRECT B 2026-03-02 N CSE -9000 CSE -90 KIM slip", "ERR voided"),
  ("CORRECT B 2026-03-02 N CSE -9000 CSE -9000 KIM slip", "ERR voided"),
  ("CORRECT B 2026-03-02 N CSE -90 CSE -9000 KIM slip", "ERR voided"),
  ("CORRECT B 2026-03-02 N CSE -90 CSE -90 KIM slip", "ERR no_change"),
]

test "CORRECT gives the first refusal that applies" {
  // A has had its first correction, or both.
  with_setup(station_a[..each(3, 4)] + station_b, () => {
    converse("a", refusals)
    converse("a", [
      ("CORRECT Z 2026-03-02 N CSE x IRON x K!M", "ERR bad_potential"),
      ("CORRECT Z 2026-03-02 N CSE -90 IRON x K!M", "ERR bad_electrode"),
      ("CORRECT Z 2026-03-02 N CSE -90 CSE 100001 K!M", "ERR bad_potential"),
      ("CORRECT Z 2026-03-02 N CSE -90 CSE -900 K!M", "ERR bad_engineer"),
      ("CORRECT Z 2026-03-02 N CSE -90 CSE -900 KIM", "ERR bad_reason"),
      ("CORRECT Z 2026-03-02 N CSE -90 CSE -900 KIM slip", "ERR unknown_station"),
      ("CORRECT B 2026-03-02 N CSE -90 CSE -900", "ERR bad_request"),
    ])
  })
}

test "a reason has 1 to 200 printable characters, once its gaps are single spaces" {
  with_setup(station_b, () => {
    request = "VOID B 2026-03-02 N CSE -90 KIM"
    for reason in [
      " \t ",
      "x".repeat(201),
      "x ".repeat(101),
      "café",
      "a\u{7f}",
      "a\u{1b}[2J",
      "\0",
    ] {
      expect ask("a", "{request} {reason}") == "ERR bad_reason"
    }

    // The listener mustn't take a connection's first line for a web browser's.
    reason = each("~", "x".repeat(200), "!" + "x \t ".repeat(100), "/ HTTP/1.1")
    expect ask("first", "{request} {reason}") == "OK voided deficient 1/2 CSE"
    expect ask("a", "AUDIT B").ends_with(" fail voided {reason.replace(" \t ", " ").trim_end()}")
  })
}

test "a failure that's put back under a marked name joins its date's survey, and the audit stays" {
  with_setup(station_d, () => {
    audit = ask("a", "AUDIT D")
    expect ask("a", "FILE D 2026-01-05 N+2 SCE -780") == "OK stored -850 pass compliant"
    expect ask("b", "FILE D 2026-01-05 S+2 SCE -779") == "OK stored -849 fail deficient 0/2"

    expect ask("a", "FILE D 2026-01-05 S SCE -779") == "ERR voided"
    expect ask("a", "AUDIT D") == audit
    expect ask("a", "HISTORY D") == """
      OK 2 400 deficient 0/2
      2026-01-05 N+2 SCE -780 -850 pass deficient 0/2
      2026-01-05 S+2 SCE -779 -849 fail deficient 0/2
      """
  })
}

test "histories and audits are the same after a kill and after a clean stop, times and all" {
  with_setup(four_stations, () => {
    converse("a", refusals)  // A refused command is logged too, and run again after the kill.
    converse("a", [
      ("CORRECT A 2026-03-02 N CSE 900 CSE -900 LEE again", "OK duplicate deficient 0/2"),
      ("VOID B 2026-03-02 N CSE -9000 LEE again", "OK duplicate deficient 0/2"),
      ("FILE B 2026-03-02 N CSE -9000", "ERR voided"),
    ])

    before = all_records("before", four_names)
    after_each_restart(connection => {
      expect all_records(connection, four_names) == before
      converse(connection, [
        ("FILE D 2026-01-05 S SCE -779", "ERR voided"),
        (
          "DEFICIENT 0 1000",
          "OK 2 | A 100 2026-03-02 deficient 0/2 | B 200 2026-03-02 deficient 0/2",
        ),
      ])
    })
  })
}
