// These tests run the real main on a simulated network, disk and clock. It starts on 2027-03-01,
// just after 09:00 UTC.
import server/scenarios {
  checkpoint, close, kill, move_clock, power_loss, send_sigterm, set_disk_fault, start, wait,
  write_bytes,
}
import ./scenes/helpers {
  all_records, ask, converse, history_of, no_station, with_server, with_station,
}

with scenarios

const lost_sign_line: Str =
  "TIME KIM 2026-03-02 N CSE 900 900 fail corrected CSE -900 Lost minus sign"

fn correct_a_lost_sign() {
  converse("a", [
    ("STATION A 100", "OK added"),
    ("FILE A 2026-03-02 N CSE 900", "OK stored 900 fail deficient 0/2"),
    (
      "correct a 2026-03-02 n cse 900 cse -900 kim Lost   minus sign",
      "OK corrected -900 pass compliant",
    ),
    ("HISTORY A", "OK 1 100 compliant | 2026-03-02 N CSE -900 -900 pass compliant"),
    ("AUDIT A", "OK 1 | {lost_sign_line}"),
  ])
}

fn retry_and_correct_again() {
  second_line = "TIME LEE 2026-03-02 N CSE -900 -900 pass corrected SSC -790 Field book, p. 12"
  converse("a", [
    ("FILE A 2026-03-02 N CSE 900", "ERR voided"),
    ("FILE A 2026-03-02 N CSE -900", "OK duplicate -900 pass compliant"),
    ("FILE A 2026-03-02 N CSE -910", "ERR conflict CSE -900"),
    (
      "CORRECT A 2026-03-02 N CSE -900 SSC -790 LEE Field book, p. 12",
      "OK corrected -840 fail deficient 0/2",
    ),
    ("CORRECT A 2026-03-02 N CSE 900 CSE -900 LEE again", "OK duplicate deficient 0/2"),
    ("AUDIT A", "OK 2 | {lost_sign_line} | {second_line}"),
  ])
}

test "a correction stands like a filed reading, and no retry undoes it" {
  with_server(() => {
    correct_a_lost_sign()
    retry_and_correct_again()
  })
}

fn void_a_false_pass() {
  converse("b", [
    ("STATION B 200", "OK added"),
    ("FILE B 2026-01-05 N CSE -700", "OK stored -700 fail deficient 0/2"),
    ("FILE B 2026-02-02 N CSE -900", "OK stored -900 pass deficient 1/2 CSE"),
    ("FILE B 2026-03-02 N CSE -9000", "OK stored -9000 pass compliant"),
    ("VOID B 2026-03-02 N CSE -9000 KIM Typing slip", "OK voided deficient 1/2 CSE"),
    ("DEFICIENT 150 250", "OK 1 | B 200 2026-02-02 deficient 1/2 CSE"),
    ("FILE B 2026-03-02 N CSE -90", "OK stored -90 fail deficient 0/2"),
    ("VOID B 2026-03-02 N CSE -9000 LEE again", "OK duplicate deficient 0/2"),
    ("FILE B 2026-03-02 N CSE -9000", "ERR voided"),
  ])
}

test "voiding a false pass makes the station that it cleared deficient again" {
  with_server(void_a_false_pass)
}

fn void_a_survey_between_two() {
  converse("c", [
    ("STATION C 300", "OK added"),
    ("FILE C 2026-01-05 N CSE -700", "OK stored -700 fail deficient 0/2"),
    ("FILE C 2026-02-02 N CSE -900", "OK stored -900 pass deficient 1/2 CSE"),
    ("FILE C 2026-03-02 N ZINC 200", "OK stored -900 pass deficient 1/2 ZINC"),
    ("FILE C 2026-04-06 N CSE -900", "OK stored -900 pass deficient 1/2 CSE"),
    ("VOID C 2026-03-02 N ZINC 200 KIM Wrong station", "OK voided compliant"),
  ])
}

test "a voided survey no longer comes between two others" { with_server(void_a_survey_between_two) }

fn void_both_crews() {
  first_line = "TIME KIM 2026-01-05 S SCE -779 -849 fail voided Dry electrode"
  second_line = "TIME KIM 2026-01-05 N SCE -780 -850 pass voided Broken lead"
  converse("d", [
    ("STATION D 400", "OK added"),
    ("AUDIT D", "OK 0"),
    ("FILE D 2026-01-05 N SCE -780", "OK stored -850 pass compliant"),
    ("FILE D 2026-01-05 S SCE -779", "OK stored -849 fail deficient 0/2"),
    ("VOID D 2026-01-05 S SCE -779 KIM Dry electrode", "OK voided compliant"),
    ("VOID D 2026-01-05 N SCE -780 KIM Broken lead", "OK voided unsurveyed"),
    ("HISTORY D", "OK 0 400 unsurveyed"),
    ("AUDIT D", "OK 2 | {first_line} | {second_line}"),
  ])
}

test "an audit is in the order of the voidings, and a station can lose all of its surveys" {
  with_server(void_both_crews)
}

test "a retry leaves the first time, and a move leaves the audit" {
  with_server(() => {
    void_both_crews()
    first = ask("a", "AUDIT D")
    move_clock(each(-48h, 48h))
    converse("a", [
      ("VOID D 2026-01-05 S SCE -779 LEE again", "OK duplicate unsurveyed"),
      ("STATION D 5", "OK moved"),
    ])

    expect ask("a", "audit d") == first
  })
}

test "VOID blames its first wrong value, and has to match all of a reading's" {
  with_server(() => {
    void_a_false_pass()
    converse("a", [
      ("VOID Z! 2026-02-30 N! IRON x K!M", "ERR bad_station"),
      ("VOID Z 2026-02-30 N! IRON x K!M", "ERR bad_date"),
      ("VOID Z 2026-03-02 N! IRON x K!M", "ERR bad_crew"),
      ("VOID Z 2026-03-02 N IRON x K!M", "ERR bad_electrode"),
      ("VOID Z 2026-03-02 N CSE x K!M", "ERR bad_potential"),
      ("VOID Z 2026-03-02 N CSE -90 K!M", "ERR bad_engineer"),
      ("VOID Z 2026-03-02 N CSE -90 KIM", "ERR bad_reason"),
      ("VOID Z 2026-03-02 N CSE -90 KIM slip", "ERR unknown_station"),
      ("VOID B 9999-03-02 N CSE -90 KIM slip", "ERR unknown_reading"),
      ("VOID B 2026-03-02 S CSE -90 KIM slip", "ERR unknown_reading"),
      ("VOID B 2026-03-02 N SCE -90 KIM slip", "ERR unknown_reading"),
      ("VOID B 2026-03-02 N CSE -91 KIM slip", "ERR unknown_reading"),
      ("VOID B 2026-03-02 N CSE -90", "ERR bad_request"),
    ])
  })
}

fn refuse_corrections() {
  converse("a", [
    ("VOID B 2026-03-02 N CSE -90 KIM", "ERR bad_reason"),
    ("AUDIT Z!", "ERR bad_station"),
    ("AUDIT Z", "ERR unknown_station"),
    ("VOID A 2026-03-02 N CSE 900 KIM slip", "ERR voided"),
    ("CORRECT A 2026-03-02 N CSE 900 CSE -901 KIM slip", "ERR voided"),
    ("CORRECT B 2026-03-02 N CSE -91 CSE -9000 KIM slip", "ERR unknown_reading"),
    ("CORRECT B 2026-03-02 N CSE -9000 CSE -90 KIM slip", "ERR voided"),
    ("CORRECT B 2026-03-02 N CSE -9000 CSE -9000 KIM slip", "ERR voided"),
    ("CORRECT B 2026-03-02 N CSE -90 CSE -9000 KIM slip", "ERR voided"),
    ("CORRECT B 2026-03-02 N CSE -90 CSE -90 KIM slip", "ERR no_change"),
  ])
}

test "CORRECT gives the first refusal that applies" {
  with_server(() => {
    correct_a_lost_sign()
    void_a_false_pass()
    refuse_corrections()
    converse("a", [
      ("CORRECT Z 2026-03-02 N CSE x IRON x K!M", "ERR bad_potential"),
      ("CORRECT Z 2026-03-02 N CSE -90 IRON x K!M", "ERR bad_electrode"),
      ("CORRECT Z 2026-03-02 N CSE -90 CSE 100001 K!M", "ERR bad_potential"),
      ("CORRECT Z 2026-03-02 N CSE -90 CSE -900 K!M", "ERR bad_engineer"),
      ("CORRECT Z 2026-03-02 N CSE -90 CSE -900 KIM", "ERR bad_reason"),
      ("CORRECT Z 2026-03-02 N CSE -90 CSE -900 KIM slip", "ERR unknown_station"),
      ("CORRECT B 2026-03-02 N CSE -90 CSE -900", "ERR bad_request"),
    ])
  })
}

test "a reason has 1 to 200 printable characters, once its gaps are single spaces" {
  with_server(() => {
    void_a_false_pass()
    request = "VOID B 2026-03-02 N CSE -90 KIM"
    for reason in [
      " \t ",
      "x".repeat(201),
      "x ".repeat(101),
      "café",
      "a\u{7f}",
      "a\u{1b}[2J",
      "\0",
    ] {
      expect ask("a", "{request} {reason}") == "ERR bad_reason"
    }

    // The listener mustn't take a connection's first line for a web browser's.
    reason = each("~", "x".repeat(200), "!" + "x \t ".repeat(100), "/ HTTP/1.1")
    expect ask("first", "{request} {reason}") == "OK voided deficient 1/2 CSE"
    expect ask("a", "AUDIT B").ends_with(" fail voided {reason.replace(" \t ", " ").trim_end()}")
  })
}

// Leaves stations A to D, each with an audit.
fn void_and_correct_at_four_stations() {
  correct_a_lost_sign()
  retry_and_correct_again()
  void_a_false_pass()
  void_a_survey_between_two()
  void_both_crews()
  refuse_corrections()
}

test "histories and audits are the same after a kill and after a clean stop, times and all" {
  with_server(() => {
    void_and_correct_at_four_stations()
    before = all_records("before", ["A", "B", "C", "D"])

    for ending in ["kill", "stop"] {
      wait(5s)
      if ending == "kill" { kill() } else { send_sigterm() }
      start([])
      expect all_records(ending, ["A", "B", "C", "D"]) == before
      converse(ending, [
        ("FILE D 2026-01-05 S SCE -779", "ERR voided"),
        (
          "DEFICIENT 0 1000",
          "OK 2 | A 100 2026-03-02 deficient 0/2 | B 200 2026-03-02 deficient 0/2",
        ),
      ])
    }
  })
}

fn put_back_a_failure() {
  converse("b", [("FILE D 2026-01-05 S+2 SCE -779", "OK stored -849 fail deficient 0/2")])
}

test "a failure that's put back under a marked name joins its date's survey, and the audit stays" {
  with_server(() => {
    void_both_crews()
    audit = ask("a", "AUDIT D")
    expect ask("a", "FILE D 2026-01-05 N+2 SCE -780") == "OK stored -850 pass compliant"
    put_back_a_failure()

    expect ask("a", "FILE D 2026-01-05 S SCE -779") == "ERR voided"
    expect ask("a", "AUDIT D") == audit
    expect ask("a", "HISTORY D") == """
      OK 2 400 deficient 0/2
      2026-01-05 N+2 SCE -780 -850 pass deficient 0/2
      2026-01-05 S+2 SCE -779 -849 fail deficient 0/2
      """
  })
}
