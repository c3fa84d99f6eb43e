// Splits a long history into parts that are small enough for a snapshot's rows, and joins them
// again.
import time
import ./history { History, is_in }
import ./readings { Reading }
import ./surveys { Survey }

spec fn is_among(surveys: [Box<Survey>], date: time.Date, reading: Reading) -> Bool {
  any survey in surveys { survey.date() == date and is_in(survey.readings, reading) }
}

pub spec fn any_holds(parts: [History], date: time.Date, reading: Reading) -> Bool {
  any part in parts { part.holds(date, reading) }
}

// No crew has a reading in both for the same date, so they can be joined.
pub spec fn are_apart(a: History, b: History) -> Bool {
  every date: time.Date {
    every ours: Reading {
      every theirs: Reading {
        if a.holds(date, ours) and b.holds(date, theirs) { ours.crew != theirs.crew }
      }
    }
  }
}

pub spec fn are_all_apart(parts: [History]) -> Bool {
  every later in 0..parts.size {
    every earlier in 0..later { are_apart(parts[earlier], parts[later]) }
  }
}

// Returns a history in parts of at most `max_size` readings. There's always at least one.
pub fn split(whole: History, max_size: Int) -> List<History> {
  require max_size > 0
  claim never panics
  claim result.size > 0
  claim are_all_apart(result)
  claim every date: time.Date {
    every reading: Reading {
      whole.holds(date, reading) == any_holds(result, date, reading)
    }
  }

  var parts = List<History>(), part = history.new(), size = 0
  for at, survey in whole.surveys {
    // The parts have the readings that are done, and no others.
    invariant every date: time.Date {
      every each: Reading {
        (any_holds(parts, date, each) or part.holds(date, each))
          == is_among(whole.surveys[..at], date, each)
      }
    }

    for i, reading in survey.readings {
      // No reading is in two parts, or `join` would refuse it.
      invariant are_all_apart(parts) and every each in parts { are_apart(each, part) }
      invariant every date: time.Date {
        every each: Reading {
          (any_holds(parts, date, each) or part.holds(date, each))
            == (is_among(whole.surveys[..at], date, each)
              or (date == survey.date() and is_in(survey.readings[..i], each)))
        }
      }

      if size == max_size {
        parts.push(replace(edit part, history.new()))
        size = 0
      }

      proof crew_is_new(whole, at, i)
      proof history.has_not_filed(part, survey.date(), reading.crew)
      prove every each in parts { not each.has_filed(survey.date(), reading.crew) } by {
        history.has_not_filed(each, survey.date(), reading.crew)
      }

      part.insert(survey.date(), reading)
      size += 1
    }
  }

  parts.push(part)
  parts
}

// Adds the next part to a history that is being put back together.
pub fn join(edit whole: History, part: History) {
  claim every date: time.Date {
    every reading: Reading {
      whole.holds(date, reading) == ((old whole).holds(date, reading) or part.holds(date, reading))
    }
  }

  for at, survey in part.surveys {
    // It has gained the readings that are done, and no others.
    invariant every date: time.Date {
      every each: Reading {
        whole.holds(date, each)
          == ((old whole).holds(date, each) or is_among(part.surveys[..at], date, each))
      }
    }

    for i, reading in survey.readings {
      invariant every date: time.Date {
        every each: Reading {
          whole.holds(date, each)
            == ((old whole).holds(date, each)
              or is_among(part.surveys[..at], date, each)
              or (date == survey.date() and is_in(survey.readings[..i], each)))
        }
      }

      proof crew_is_new(part, at, i)
      prove if are_apart(old whole, part) { not whole.has_filed(survey.date(), reading.crew) }
      whole.insert(survey.date(), reading)
    }
  }
}

// Nothing before a reading has its date and its crew.
proof fn crew_is_new(past: History, at: Int, i: Int) {
  require 0 <= at < past.surveys.size, 0 <= i < past.surveys[at].readings.size

  spec survey = past.surveys[at]
  claim past.holds(survey.date(), survey.readings[i])
  claim every each: Reading { not is_among(past.surveys[..at], survey.date(), each) }
  claim every each in survey.readings[..i] { each.crew != survey.readings[i].crew }
}
