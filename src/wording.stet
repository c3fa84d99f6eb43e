// The replies as README.md words them, for the claims in protocol.stet. They share no code with the
// functions that write the replies, so that one slip can't change both.
import time
import ./desk { Receipt, Station }
import ./queries { Finding }
import ./readings { Electrode, Reading }
import ./surveys { Status, Survey, status_by_rule }

spec fn electrode(used: Electrode) -> [u8] {
  match used {
    :cse => "CSE"
    :sce => "SCE"
    :ssc => "SSC"
    :zinc => "ZINC"
  }
}

pub spec fn status(standing: Status) -> [u8] {
  match standing {
    :unsurveyed => "unsurveyed"
    :compliant => "compliant"
    :deficient(none) => "deficient 0/2"
    :deficient(some(used)) => "deficient 1/2 " + electrode(used)
  }
}

pub spec fn measurement(reading: Reading) -> [u8] {
  electrode(reading.electrode) + " " + signed_decimal(reading.potential)
}

pub spec fn verdict(reading: Reading) -> [u8] {
  signed_decimal(reading.converted()) + if reading.passes() { " pass" } else { " fail" }
}

pub spec fn receipt(given: Receipt) -> [u8] {
  opening: [u8] = if given.filing is :stored { "OK stored " } else { "OK duplicate " }
  opening + verdict(given.reading) + " " + status(given.status) + "\n"
}

pub spec fn reading_line(date: time.Date, reading: Reading, standing: Status) -> [u8] {
  taken = time.date_text(date) + " " + reading.crew + " " + measurement(reading)
  taken + " " + verdict(reading) + " " + status(standing) + "\n"
}

// The lines of the first `count` surveys. Each ends with the status that its survey left.
pub spec fn survey_lines(past: [Survey], count: Int) -> [u8] {
  survey = past.get(count - 1) else return []
  survey_lines(past, count - 1) + survey.readings.flat_map(
    reading => reading_line(survey.date, reading, status_by_rule(past, count))
  )
}

pub spec fn history_heading(station: Station) -> [u8] {
  past = station.history.surveys
  count = signed_decimal(past.sum(survey => survey.readings.size))
  standing = status(status_by_rule(past, past.size))
  "OK " + count + " " + signed_decimal(station.position) + " " + standing + "\n"
}

pub spec fn history(station: Station) -> [u8] {
  history_heading(station) + survey_lines(station.history.surveys, station.history.surveys.size)
}

pub spec fn finding_line(finding: Finding) -> [u8] {
  place = finding.name + " " + signed_decimal(finding.position)
  place + " " + time.date_text(finding.last_survey) + " " + status(finding.status) + "\n"
}

pub spec fn listing(findings: [Finding]) -> [u8] {
  "OK " + signed_decimal(findings.size) + "\n" + findings.flat_map(finding_line)
}
