// A station's surveys, and the status that they give it.
import time
import ./readings { Electrode, Reading }

// All of a station's readings from one date. Nothing says which came first, so they count as one.
// `day` takes a third of a Date's memory.
pub data Survey { day: time.DayNumber, readings: List<Box<Reading>> } where readings.size > 0

pub fn Survey.new(date: time.Date, readings: [Reading]) -> Survey {
  require readings.size > 0
  claim result.date() == date

  Survey { day: date.day_number(), readings: readings.map(each => Box.of(each)) }
}

pub fn Survey.date(self) -> time.Date { time.Date.from_day_number(@day) }

// `first_pass` is the electrode of the one survey that counts toward recovery so far, if any does.
pub type Status = unsurveyed | compliant | deficient(first_pass: Electrode?)

pub spec fn has_failed(survey: Survey) -> Bool { survey.readings.any(each => not each.passes()) }

pub spec fn has_passed_with(survey: Survey, electrode: Electrode) -> Bool {
  survey.readings.all(each => each.passes() and each.electrode == electrode)
}

// The survey at `at` and the one before it both met the criterion, with one type of electrode.
pub spec fn recovers_at(surveys: [Box<Survey>], at: Int) -> Bool {
  1 <= at < surveys.size
    and has_passed_with(surveys[at - 1], surveys[at].readings[0].electrode)
    and has_passed_with(surveys[at], surveys[at].readings[0].electrode)
}

// One of the first `count` surveys failed, and none of them has recovered from that.
pub spec fn has_open_failure(surveys: [Box<Survey>], count: Int) -> Bool {
  any failed in 0..min(count, surveys.size) {
    has_failed(surveys[failed])
      and every later in failed + 1..count { not recovers_at(surveys, later) }
  }
}

// The status that the rules give a station after its first `count` surveys.
pub spec fn status_by_rule(surveys: [Box<Survey>], count: Int) -> Status {
  latest = surveys.get(count - 1) else return :unsurveyed
  if not has_open_failure(surveys, count) { return :compliant }

  electrode = latest.readings[0].electrode
  if has_passed_with(latest, electrode) { :deficient(electrode) } else { :deficient(none) }
}

// Returns the status after one more survey.
pub fn Status.after(self, survey: Survey) -> Status {
  if survey.readings.any(each => not each.passes()) { return :deficient(none) }
  :deficient(first_pass) = self else return :compliant

  electrode = survey.readings[0].electrode
  if survey.readings.any(each => each.electrode != electrode) { return :deficient(none) }
  if first_pass == electrode { :compliant } else { :deficient(electrode) }
}

// Returns the status that these surveys give a station. They're in order of date.
pub fn status_of(surveys: [Box<Survey>]) -> Status {
  // **Recovery.** A station is deficient from a failure until two consecutive surveys pass with the
  // same type of electrode, and at no other time.
  claim (result is :deficient(_)) == has_open_failure(surveys, surveys.size)
  claim (result is :unsurveyed) == surveys.is_empty()

  // **The count.** It's 1/2 just when the latest survey passed with one type, which it names.
  claim result == status_by_rule(surveys, surveys.size)

  // A pipe that was just found unprotected is never shown as safe, nor after only one more survey.
  claim every at in max(surveys.size - 2, 0)..surveys.size {
    if has_failed(surveys[at]) { result is :deficient(_) }
  }

  var status = Status.unsurveyed
  for at, survey in surveys {
    // The status so far follows the rule.
    invariant status == status_by_rule(surveys, at)

    status = status.after(survey)
  }

  status
}

// A crew is never sent out with the wrong electrode. At 1/2 the next survey clears the station just
// when it passes with the type that's named, and at 0/2 no single survey does.
pub proof fn count_foretells_recovery(surveys: [Box<Survey>], next: Int) {
  require 0 <= next < surveys.size
  claim if status_of(surveys[..next]) is :deficient(first_pass) {
    (status_of(surveys[..next + 1]) is :compliant)
      == (first_pass is some(named) and has_passed_with(surveys[next], named))
  }
}
