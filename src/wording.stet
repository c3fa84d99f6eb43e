// The requests and replies as README.md words them, for the claims in protocol.stet and talk.stet.
// Keep them apart from the code that reads and writes the text, so that one slip can't change both.
import error
import time
import ./audit { Voiding }
import ./commands { Command }
import ./desk { Placement, Receipt, Renaming, Ruling }
import ./protocol { Trouble }
import ./queries { Finding, Query, StationHistory }
import ./readings { Electrode, Millivolts, Reading }
import ./refusal { Refusal }
import ./stations { Position }
import ./surveys { Status, Survey, status_by_rule }

pub spec fn electrode(used: Electrode) -> [u8] {
  match used {
    :cse => "CSE"
    :sce => "SCE"
    :ssc => "SSC"
    :zinc => "ZINC"
  }
}

pub spec fn status(standing: Status) -> [u8] {
  match standing {
    :unsurveyed => "unsurveyed"
    :compliant => "compliant"
    :deficient(none) => "deficient 0/2"
    :deficient(some(used)) => "deficient 1/2 " + electrode(used)
  }
}

pub spec fn measurement(reading: Reading) -> [u8] {
  electrode(reading.electrode) + " " + signed_decimal(reading.potential)
}

pub spec fn verdict(reading: Reading) -> [u8] {
  signed_decimal(reading.converted()) + if reading.passes() { " pass" } else { " fail" }
}

pub spec fn placement(given: Placement) -> [u8] {
  match given {
    :added => "OK added\n"
    :moved => "OK moved\n"
    :unchanged => "OK unchanged\n"
  }
}

pub spec fn renaming(given: Renaming) -> [u8] {
  match given {
    :renamed => "OK renamed\n"
    :unchanged => "OK unchanged\n"
  }
}

pub spec fn refusal(reason: Refusal) -> [u8] {
  match reason {
    :bad_station => "ERR bad_station\n"
    :bad_position => "ERR bad_position\n"
    :bad_date => "ERR bad_date\n"
    :bad_crew => "ERR bad_crew\n"
    :bad_electrode => "ERR bad_electrode\n"
    :bad_potential => "ERR bad_potential\n"
    :bad_engineer => "ERR bad_engineer\n"
    :bad_reason => "ERR bad_reason\n"
    :unknown_station => "ERR unknown_station\n"
    :name_taken => "ERR name_taken\n"
    :unknown_reading => "ERR unknown_reading\n"
    :voided => "ERR voided\n"
    :no_change => "ERR no_change\n"
    :too_many_stations => "ERR too_many_stations\n"
    :too_many_readings => "ERR too_many_readings\n"
    :future_date => "ERR future_date\n"
    :conflict(stored) => "ERR conflict " + measurement(stored) + "\n"
  }
}

pub spec fn trouble(met: Trouble) -> [u8] {
  match met {
    :bad_request => "ERR bad_request\n"
    :no_room => "ERR no_room\n"
    :try_again => "ERR try_again\n"
    :report_too_long => "ERR report_too_long\n"
  }
}

// Only status 507, a full disk or memory, says that the command changed nothing.
pub spec fn engine_failure(cause: error.Error) -> [u8] {
  if cause.status == 507 { trouble(:no_room) } else { trouble(:try_again) }
}

pub spec fn receipt(given: Receipt) -> [u8] {
  opening: [u8] = if given.filing is :stored { "OK stored " } else { "OK duplicate " }
  opening + verdict(given.reading) + " " + status(given.status) + "\n"
}

pub spec fn ruling(given: Ruling) -> [u8] {
  match given.amendment {
    :voided => "OK voided " + status(given.status) + "\n"
    :corrected(reading) => "OK corrected " + verdict(reading) + " " + status(given.status) + "\n"
    :duplicate => "OK duplicate " + status(given.status) + "\n"
  }
}

pub spec fn reading_line(date: time.Date, reading: Reading, standing: Status) -> [u8] {
  taken = time.date_text(date) + " " + reading.crew + " " + measurement(reading)
  taken + " " + verdict(reading) + " " + status(standing) + "\n"
}

// The lines of the first `count` surveys. Each ends with the status that its survey left.
pub spec fn survey_lines(past: [Box<Survey>], count: Int) -> [u8] {
  survey = past.get(count - 1) else return []
  survey_lines(past, count - 1) + survey.readings.flat_map(
    reading => reading_line(survey.date(), reading, status_by_rule(past, count))
  )
}

pub spec fn history_heading(station: StationHistory) -> [u8] {
  past = station.history.surveys
  count = signed_decimal(past.sum(survey => survey.readings.size))
  standing = status(status_by_rule(past, past.size))
  "OK " + count + " " + signed_decimal(station.position) + " " + standing + "\n"
}

pub spec fn history(station: StationHistory) -> [u8] {
  history_heading(station) + survey_lines(station.history.surveys, station.history.surveys.size)
}

pub spec fn audit_line(line: Voiding) -> [u8] {
  who = time.timestamp_text(time.seconds_and_nanos(line.voided_at).0, "", 0) + " " + line.engineer
  taken = time.date_text(line.date) + " " + line.reading.crew + " " + measurement(line.reading)
  change: [u8] = match line.correction {
    none => "voided"
    some(new) => "corrected " + electrode(new.electrode) + " " + signed_decimal(new.potential)
  }

  who + " " + taken + " " + verdict(line.reading) + " " + change + " " + line.reason + "\n"
}

pub spec fn audit(lines: [Box<Voiding>]) -> [u8] {
  "OK " + signed_decimal(lines.size) + "\n" + lines.flat_map(audit_line)
}

pub spec fn finding_line(finding: Finding) -> [u8] {
  place = finding.name + " " + signed_decimal(finding.position)
  place + " " + time.date_text(finding.last_survey) + " " + status(finding.status) + "\n"
}

pub spec fn listing(findings: [Finding]) -> [u8] {
  "OK " + signed_decimal(findings.size) + "\n" + findings.flat_map(finding_line)
}

// These words, in capitals, ask for this command if they arrive at `now`. `typed` has them in the
// case that they came in.
pub spec fn is_command(words: [[u8]], typed: [[u8]], now: Moment, command: Command) -> Bool {
  match command {
    :place(name, position) =>
      words is ["STATION", station, meters] and station == name and parsed_int(meters) == position
    :rename(old_name, new_name) =>
      words is ["RENAME", from, to] and from == old_name and to == new_name
    :file(name, date, reading, today) => words is ["FILE", station, day, crew, used, millivolts]
      and station == name
      and time.parsed_date(day) == date
      and crew == reading.crew
      and used == electrode(reading.electrode)
      and parsed_int(millivolts) == reading.potential
      and today == time.date_of(now + 14h)
    :void(name, voiding) => words is [_, station, day, crew, used, millivolts, ..]
      and station == name
      and time.parsed_date(day) == voiding.date
      and crew == voiding.reading.crew
      and used == electrode(voiding.reading.electrode)
      and parsed_int(millivolts) == voiding.reading.potential
      and voiding.voided_at == now
      and match voiding.correction {
        none => words[0] == "VOID" and is_signed_at(words, typed, 6, voiding)
        some(new) => words is ["CORRECT", _, _, _, _, _, new_used, new_millivolts, ..]
          and new_used == electrode(new.electrode)
          and parsed_int(new_millivolts) == new.potential
          and is_signed_at(words, typed, 8, voiding)
      }
  }
}

// The word at `at` is the voiding's engineer, and the rest are its reason.
spec fn is_signed_at(words: [[u8]], typed: [[u8]], at: Int, voiding: Voiding) -> Bool {
  words.get(at) == voiding.engineer and joined_from(typed, at + 1) == voiding.reason
}

pub spec fn joined_from(typed: [[u8]], at: Int) -> [u8] {
  if 0 <= at < typed.size { typed[at..].join(" ") } else { "" }
}

pub spec fn is_query(words: [[u8]], query: Query) -> Bool {
  match query {
    :history(name) => words is ["HISTORY", station] and station == name
    :audit(name) => words is ["AUDIT", station] and station == name
    :deficient(one_end, other_end) => words is ["DEFICIENT", from, to]
      and parsed_int(from) == one_end
      and parsed_int(to) == other_end
  }
}

spec fn is_name(word: [u8]) -> Bool {
  1 <= word.size <= 64
    and every c in word { c is 'A'..='Z' | '0'..='9' | '-' | '_' | '.' | '+' | '/' }
}

spec fn is_between(word: [u8], least: Int, most: Int) -> Bool {
  parsed_int(word) is some(number) and least <= number <= most
}

// These words, in capitals, are a request in which the value that `reason` blames isn't valid.
pub spec fn has_wrong_value(words: [[u8]], reason: Refusal) -> Bool {
  match reason {
    :bad_station => (words is ["STATION" | "FILE" | "HISTORY" | "AUDIT", station, ..]
        and not is_name(station))
      or (words is ["RENAME", from, to] and not (is_name(from) and is_name(to)))
    :bad_position => (words is ["STATION", _, meters] and not is_between(meters, 0, 100_000_000))
      or (words is ["DEFICIENT", from, to]
        and not (is_between(from, 0, 100_000_000) and is_between(to, 0, 100_000_000)))
    :bad_date => words is ["FILE", _, day, _, _, _] and time.parsed_date(day) is none
    :bad_crew => words is ["FILE", _, _, crew, _, _] and not is_name(crew)
    :bad_electrode => words is ["FILE", _, _, _, used, _]
      and every each: Electrode { used != electrode(each) }
    :bad_potential =>
      words is ["FILE", _, _, _, _, millivolts] and not is_between(millivolts, -100_000, 100_000)
    else => false
  }
}

spec fn fault_in_measurement(used: [u8], millivolts: [u8]) -> Refusal? {
  if every each: Electrode { used != electrode(each) } { return :bad_electrode }
  if is_between(millivolts, -100_000, 100_000) { none } else { :bad_potential }
}

pub spec fn is_reason(text: [u8]) -> Bool {
  1 <= text.size <= 200 and every c in text { 32 <= c <= 126 }
}

// If these words are a VOID or a CORRECT, this is the refusal for its leftmost invalid value.
pub spec fn first_fault_in_voiding(words: [[u8]], typed: [[u8]]) -> Refusal? {
  [verb, station, day, crew, used, millivolts, ..] = words else return none
  engineer_at = if verb == "CORRECT" { 8 } else { 6 }
  if verb is not "VOID" | "CORRECT" or words.size <= engineer_at { return none }

  if not is_name(station) { return :bad_station }
  if time.parsed_date(day) is none { return :bad_date }
  if not is_name(crew) { return :bad_crew }
  if fault_in_measurement(used, millivolts) is some(fault) { return fault }
  if verb == "CORRECT" and fault_in_measurement(words[6], words[7]) is some(fault) { return fault }
  if not is_name(words[engineer_at]) { return :bad_engineer }
  if is_reason(joined_from(typed, engineer_at + 1)) { none } else { :bad_reason }
}
