// Reads request lines and writes replies. README.md describes the protocol.
import time
import ./audit { Correction, Reason, Voiding }
import ./commands { Answer, Command }
import ./desk { Ruling }
import ./names { Name }
import ./queries { Finding, Query, Report, StationHistory }
import ./readings { Electrode, Millivolts, Reading }
import ./refusal { Refusal }
import ./stations { Position }
import ./surveys { Status }
import ./wording

// Crews date their surveys by local time, which is at most this far ahead of UTC.
const max_zone_offset = 14h

pub type Request = command(Command) | query(Query)

// Returns none for a line that isn't a request, and fails if just one of its values is wrong.
pub fn parse(line: [u8], now: Moment) -> Request? {
  // A line is read as the request that it spells, and as no other.
  spec words = line.utf8_lossy().upper_ascii().word_list()
  spec typed = line.utf8_lossy().word_list()
  claim every command: Command {
    (succeeds and result == :command(command)) == wording.is_command(words, typed, now, command)
  }

  claim every query: Query {
    (succeeds and result == :query(query)) == wording.is_query(words, query)
  }

  // A value is blamed only if it's wrong, by the limits in README.md. A voiding's is its first.
  claim if fails Refusal(reason) {
    wording.has_wrong_value(words, reason) or wording.first_fault_in_voiding(words, typed) == reason
  }

  claim never panics

  text = line.utf8_lossy()
  proof capitals_keep_words(text)
  prove every word in words { word == word.upper_ascii() }
  match text.upper_ascii().words().list() {
    ["STATION", name, position] => :command(:place(parse_station(name), parse_position(position)))
    ["RENAME", old_name, new_name] =>
      :command(:rename(parse_station(old_name), parse_station(new_name)))
    ["FILE", name, date, crew, electrode, potential] => :command(
      :file(
        parse_station(name),
        parse_date(date),
        parse_reading(crew, electrode, potential),
        time.date(now + max_zone_offset),
      )
    )
    ["VOID", name, date, crew, electrode, potential, engineer, ..] => :command(
      :void(parse_station(name), Voiding {
        date: parse_date(date),
        reading: parse_reading(crew, electrode, potential),
        correction: none,
        engineer: parse_engineer(engineer),
        reason: parse_reason(text, first_word: 7),
        voided_at: now,
      })
    )
    [
      "CORRECT",
      name,
      date,
      crew,
      electrode,
      potential,
      new_electrode,
      new_potential,
      engineer,
      ..,
    ] => :command(:void(parse_station(name), Voiding {
      date: parse_date(date),
      reading: parse_reading(crew, electrode, potential),
      correction: Correction {
        electrode: parse_electrode(new_electrode),
        potential: parse_potential(new_potential),
      },
      engineer: parse_engineer(engineer),
      reason: parse_reason(text, first_word: 9),
      voided_at: now,
    }))
    ["HISTORY", name] => :query(:history(parse_station(name)))
    ["AUDIT", name] => :query(:audit(parse_station(name)))
    ["DEFICIENT", from, to] => :query(:deficient(parse_position(from), parse_position(to)))
    else => none
  }
}

// A reason starts at the same word, whether or not the line is in capitals.
proof fn capitals_keep_words(text: [u8]) {
  decreases text.size
  claim text.upper_ascii().word_list().size == text.word_list().size

  start = text.word_start(0)
  if start < text.size {
    end = text.word_end(start + 1)
    capitals_keep_words(text[end..])
  }
}

fn parse_station(word: Str) -> Name { names.parse(word) else fail Refusal.bad_station }

fn parse_position(word: Str) -> Position {
  meters = word.to_int() else fail Refusal.bad_position
  Position.of(meters) else fail Refusal.bad_position
}

fn parse_date(word: Str) -> time.Date { time.Date.parse(word) else fail Refusal.bad_date }

fn parse_reading(crew: Str, electrode: Str, potential: Str) -> Reading {
  Reading {
    crew: names.parse(crew) else fail Refusal.bad_crew,
    electrode: parse_electrode(electrode),
    potential: parse_potential(potential),
  }
}

fn parse_electrode(word: Str) -> Electrode {
  claim every used: Electrode {
    if word == wording.electrode(used) { succeeds and result == used }
  }

  claim if succeeds and word == word.upper_ascii() { word == wording.electrode(result) }

  Electrode.from_name(word.lower_ascii()) else fail Refusal.bad_electrode
}

fn parse_potential(word: Str) -> Millivolts {
  millivolts = word.to_int() else fail Refusal.bad_potential
  Millivolts.of(millivolts) else fail Refusal.bad_potential
}

fn parse_engineer(word: Str) -> Name { names.parse(word) else fail Refusal.bad_engineer }

// A reason is the rest of the line, in the case that it was typed.
fn parse_reason(line: Str, first_word: Size) -> Reason {
  spec rest = wording.joined_from(line.word_list(), first_word)
  claim if wording.is_reason(rest) { succeeds and result == rest } else { fails Refusal.bad_reason }
  claim every reason: Reason {
    if rest == reason { succeeds }
  }

  Reason.of(line.words().list()[first_word..].join(" ")) else fail Refusal.bad_reason
}

pub fn format_answer(answer: Answer) -> Text {
  claim if answer is :placed(placement) { result == wording.placement(placement) }
  claim if answer is :filed(receipt) { result == wording.receipt(receipt) }
  claim if answer is :ruled(ruling) { result == wording.ruling(ruling) }
  claim if answer is :named(renaming) { result == wording.renaming(renaming) }

  match answer {
    :placed(placement) => "OK {placement.name}\n"
    :filed(receipt) =>
      "OK {receipt.filing.name} {format_verdict(receipt.reading)} {format_status(receipt.status)}\n"
    :ruled(ruling) => format_ruling(ruling)
    :named(renaming) => "OK {renaming.name}\n"
  }
}

fn format_ruling(ruling: Ruling) -> Text {
  amendment = match ruling.amendment {
    :voided => "voided"
    :corrected(reading) => "corrected {format_verdict(reading)}"
    :duplicate => "duplicate"
  }

  "OK {amendment} {format_status(ruling.status)}\n"
}

pub fn format_report(report: Report) -> Text {
  claim if report is :history(some(station)) { result == wording.history(station) }
  claim if report is :audit(some(lines)) { result == wording.audit(lines) }
  claim if report is :history(none) | :audit(none) { result == wording.refusal(:unknown_station) }
  claim if report is :deficient(findings) { result == wording.listing(findings) }

  match report {
    :history(some(station)) => format_history(station)
    :audit(some(lines)) => format_audit(lines)
    :history(none) | :audit(none) => format_refusal(:unknown_station)
    :deficient(findings) => format_findings(findings)
  }
}

// Each reading's line ends with the status that its survey left the station in.
fn format_history(station: StationHistory) -> Text {
  claim result == wording.history(station)

  past = station.history.surveys
  standing = format_status(surveys.status_of(past))
  var reply = "OK {station.history.reading_count()} {station.position} {standing}\n"
  var status = Status.unsurveyed
  for at, survey in past {
    // The surveys so far are written, and the status is the one that they give.
    invariant status == surveys.status_by_rule(past, at)
    invariant reply == wording.history_heading(station) + wording.survey_lines(past, at)

    status = status.after(survey)

    // This survey's lines get the status that includes it.
    prove status == surveys.status_by_rule(past, at + 1)

    spec earlier = reply
    for i, reading in survey.readings {
      invariant reply
        == earlier
          + survey.readings[..i].flat_map(each => wording.reading_line(survey.date(), each, status))

      reply.add("{survey.date()} {reading.crew} {format_measurement(reading)} ")
      reply.add("{format_verdict(reading)} {format_status(status)}\n")
    }
  }

  reply
}

fn format_audit(lines: [Box<Voiding>]) -> Text {
  claim result == wording.audit(lines)

  var reply = "OK {lines.size}\n"
  for line in lines { reply.add(format_voiding(line)) }
  reply
}

fn format_voiding(line: Voiding) -> Text {
  claim result == wording.audit_line(line)

  voided_at = time.Timestamp.of(line.voided_at).format_fixed(0)
  reading = line.reading
  taken = "{line.date} {reading.crew} {format_measurement(reading)} {format_verdict(reading)}"
  change = match line.new_reading() {
    none => "voided"
    some(corrected) => "corrected {format_measurement(corrected)}"
  }

  "{voided_at} {line.engineer} {taken} {change} {line.reason}\n"
}

fn format_findings(findings: [Finding]) -> Text {
  claim result == wording.listing(findings)

  var reply = "OK {findings.size}\n"
  spec heading = reply
  for at, each in findings {
    invariant reply == heading + findings[..at].flat_map(wording.finding_line)

    reply.add("{each.name} {each.position} {each.last_survey} {format_status(each.status)}\n")
  }

  reply
}

pub fn format_refusal(reason: Refusal) -> Text {
  // A refusal can't be taken for a confirmation.
  claim result.starts_with("ERR ")
  claim result == wording.refusal(reason)

  description = match reason {
    :bad_station => "bad_station"
    :bad_position => "bad_position"
    :bad_date => "bad_date"
    :bad_crew => "bad_crew"
    :bad_electrode => "bad_electrode"
    :bad_potential => "bad_potential"
    :bad_engineer => "bad_engineer"
    :bad_reason => "bad_reason"
    :unknown_station => "unknown_station"
    :name_taken => "name_taken"
    :unknown_reading => "unknown_reading"
    :voided => "voided"
    :no_change => "no_change"
    :too_many_stations => "too_many_stations"
    :too_many_readings => "too_many_readings"
    :future_date => "future_date"
    :conflict(stored) => "conflict {format_measurement(stored)}"
  }

  "ERR {description}\n"
}

// Why a line gets neither an answer nor a refusal from the desk.
pub type Trouble = bad_request | no_room | try_again | report_too_long

// These take no memory, since they may have to be sent when there's none.
pub fn format_trouble(trouble: Trouble) -> Str {
  claim result == wording.trouble(trouble)

  match trouble {
    :bad_request => "ERR bad_request\n"
    :no_room => "ERR no_room\n"
    :try_again => "ERR try_again\n"
    :report_too_long => "ERR report_too_long\n"
  }
}

fn format_electrode(electrode: Electrode) -> Text { electrode.name.upper_ascii() }

fn format_measurement(reading: Reading) -> Text {
  claim result == wording.measurement(reading)

  "{format_electrode(reading.electrode)} {reading.potential}"
}

fn format_verdict(reading: Reading) -> Text {
  claim result == wording.verdict(reading)

  verdict = if reading.passes() { "pass" } else { "fail" }
  "{reading.converted()} {verdict}"
}

fn format_status(status: Status) -> Text {
  claim result == wording.status(status)

  match status {
    :unsurveyed => "unsurveyed"
    :compliant => "compliant"
    :deficient(none) => "deficient 0/2"
    :deficient(some(electrode)) => "deficient 1/2 {format_electrode(electrode)}"
  }
}
