// A station's surveys, and the status that they give it.
import bytes { Bytes }
import time
import ./readings { Electrode, Reading }

// All of a station's readings from one date. Nothing says which came first, so they count as one.
pub data Survey { date: time.Date, readings: List<Reading> } where readings.size > 0
pub Survey is Bytes

// `first_pass` is the electrode of the one survey that counts toward recovery so far, if any does.
pub type Status = unsurveyed | compliant | deficient(first_pass: Electrode?)

pub spec fn has_failed(survey: Survey) -> Bool { survey.readings.any(each => not each.passes()) }

pub spec fn has_passed_with(survey: Survey, electrode: Electrode) -> Bool {
  survey.readings.all(each => each.passes() and each.electrode == electrode)
}

// The survey at `at` and the one before it both met the criterion, with one type of electrode.
pub spec fn recovers_at(surveys: [Survey], at: Int) -> Bool {
  1 <= at < surveys.size
    and has_passed_with(surveys[at - 1], surveys[at].readings[0].electrode)
    and has_passed_with(surveys[at], surveys[at].readings[0].electrode)
}

// One of the first `count` surveys failed, and none of them has recovered from that.
pub spec fn has_open_failure(surveys: [Survey], count: Int) -> Bool {
  any failed in 0..min(count, surveys.size) {
    has_failed(surveys[failed])
      and every later in failed + 1..count { not recovers_at(surveys, later) }
  }
}

// Returns the status after one more survey.
pub fn Status.after(self, survey: Survey) -> Status {
  if survey.readings.any(each => not each.passes()) { return :deficient(none) }
  :deficient(first_pass) = self else return :compliant

  electrode = survey.readings[0].electrode
  if survey.readings.any(each => each.electrode != electrode) { return :deficient(none) }
  if first_pass == electrode { :compliant } else { :deficient(electrode) }
}

// Returns the status that these surveys give a station. They're in order of date.
pub fn status_of(surveys: [Survey]) -> Status {
  // **Recovery.** A station is deficient from a failure until two consecutive surveys pass with the
  // same type of electrode, and at no other time.
  claim (result is :deficient(_)) == has_open_failure(surveys, surveys.size)
  claim (result is :unsurveyed) == surveys.is_empty()

  // A pipe that was just found unprotected is never shown as safe, nor after only one more survey.
  claim every at in max(surveys.size - 2, 0)..surveys.size {
    if has_failed(surveys[at]) { result is :deficient(_) }
  }

  var status = Status.unsurveyed
  for at, survey in surveys {
    // The status so far follows the rule, and remembers how the last survey passed.
    invariant (status is :deficient(_)) == has_open_failure(surveys, at)
    invariant if status is :deficient(first_pass) {
      every electrode: Electrode {
        (first_pass == electrode) == has_passed_with(surveys[at - 1], electrode)
      }
    }

    status = status.after(survey)
  }

  status
}
