// The standing readings of one station, grouped into surveys.
part old_forms/history_v1

import bytes { Bytes }
import time
import ./names { Name }
import ./readings { Reading }
import ./room
import ./surveys { Survey }

pub type History { pub readonly surveys: List<Box<Survey>> = [] }
  // The surveys are in order of date, whenever they were filed, and no date has two.
  claim every i in 1..@surveys.size { @surveys[i - 1].date() < @surveys[i].date() }
  // No crew has two readings in one survey.
  claim every survey in @surveys {
    every i in 1..survey.readings.size { survey.readings[i - 1].crew < survey.readings[i].crew }
  }

pub fn new() -> History { History {} }

pub spec fn is_in(readings: [Box<Reading>], reading: Reading) -> Bool {
  any each in readings { each.value == reading }
}

pub spec fn History.holds(self, date: time.Date, reading: Reading) -> Bool {
  any survey in @surveys { survey.date() == date and is_in(survey.readings, reading) }
}

pub spec fn History.has_filed(self, date: time.Date, crew: Str) -> Bool {
  any survey in @surveys {
    survey.date() == date and survey.readings.any(each => each.crew == crew)
  }
}

pub fn History.reading_count(self) -> Int {
  // The limit is on readings, however they're grouped.
  claim result == @surveys.flat_map(survey => survey.readings).size
  claim result == @surveys.sum(survey => survey.readings.size)

  // This isn't a `sum`, so that claims can except its overflow without excepting every other sum's.
  var count = 0
  for survey in @surveys { count += survey.readings.size }
  count
}

// Puts a crew's only reading for a date in its place.
pub fn History.insert(edit self, date: time.Date, reading: Reading) {
  claim every day: time.Date {
    every other: Reading {
      @holds(day, other) == ((old self).holds(day, other) or (day == date and other == reading))
    }
  }

  at = @surveys.partition_point(each => each.date() < date)
  if at < @surveys.size and @surveys[at].date() == date {
    edit taken = @surveys[at].readings
    place = taken.partition_point(each => each.crew < reading.crew)
    if place < taken.size and taken[place].crew == reading.crew { panic("a reading came twice") }
    room.reserve_one(edit taken)
    taken.insert(place, Box.of(reading))
  } else {
    room.reserve_one(edit @surveys)
    @surveys.insert(at, Box.of(Survey(date, [reading])))
  }
}

// Takes a reading out. If it was the only one for its date, that's no longer a survey.
pub fn History.remove(edit self, date: time.Date, reading: Reading) {
  proved require @holds(date, reading)
  claim never panics
  claim every day: time.Date {
    every other: Reading {
      @holds(day, other)
        == ((old self).holds(day, other) and not (day == date and other == reading))
    }
  }

  at = @surveys.partition_point(each => each.date() < date)
  prove at < @surveys.size and @surveys[at].date() == date
  proof survey_has_its_day(self, at)
  place = @surveys[at].readings.find_where(each => each.value == reading)
    else panic("the survey lacks that reading")
  if @surveys[at].readings.size == 1 {
    _ = @surveys.remove(at)
  } else {
    _ = @surveys[at].readings.remove(place)
    proof survey_has_its_day(self, at)
  }
}

pub fn History.has(self, date: time.Date, reading: Reading) -> Bool {
  claim result == @holds(date, reading)

  @find(date, reading.crew) == reading
}

// Returns what a crew has filed for a date.
pub fn History.find(self, date: time.Date, crew: Str) -> Reading? {
  claim if result is some(found) { found.crew == crew and @holds(date, found) }
  claim every reading: Reading {
    if reading.crew == crew and @holds(date, reading) { result == reading }
  }

  // These are binary searches, since a restart looks for every reading that's in an audit.
  survey = try @surveys.get(@surveys.partition_point(each => each.date() < date))
  found = try survey.readings.get(survey.readings.partition_point(each => each.crew < crew))
  if survey.date() == date and found.crew == crew { found } else { none }
}

spec fn hold_the_same(a: History, b: History) -> Bool {
  every date: time.Date {
    every reading: Reading { a.holds(date, reading) == b.holds(date, reading) }
  }
}

// Two histories that hold the same readings have the same surveys, and so give the same status,
// whatever order those readings arrived in and however often.
pub proof fn arrival_order_is_ignored(a: History, b: History) {
  require hold_the_same(a, b)
  claim a.surveys == b.surveys

  // Each has all of the other's surveys.
  prove every at in 0..a.surveys.size { b.surveys.has(a.surveys[at]) } by {
    survey_is_in_both(a, b, at)
  }

  // The same holds the other way round, so as both are sorted by date, they're equal.
  prove every at in 0..b.surveys.size { a.surveys.has(b.surveys[at]) } by {
    survey_is_in_both(b, a, at)  // This mirrors the step above.
  }

  same_members_sorted(a.surveys, b.surveys, (x, y) => x.date() < y.date())
}

proof fn survey_is_in_both(a: History, b: History, at: Int) {
  require hold_the_same(a, b), 0 <= at < a.surveys.size
  claim b.surveys.has(a.surveys[at])

  // No survey is empty, so the other history has one with this date.
  ours = a.surveys[at]
  prove a.holds(ours.date(), ours.readings[0]) and b.holds(ours.date(), ours.readings[0])
  found = b.surveys.find_where(survey => survey.date() == ours.date()) else return

  survey_has_its_day(a, at)
  survey_has_its_day(b, found)
  same_members_sorted(ours.readings, b.surveys[found].readings, (x, y) => x.crew < y.crew)
}

// A survey has all the readings of its date, since no other survey has that date.
proof fn survey_has_its_day(past: History, at: Int) {
  require 0 <= at < past.surveys.size
  claim every reading: Reading {
    past.holds(past.surveys[at].date(), reading) == is_in(past.surveys[at].readings, reading)
  }
}

// With a reading taken out, its crew has none for that date.
pub proof fn has_one_per_crew(past: History, date: time.Date, reading: Reading) {
  require past.holds(date, reading)
  claim every other: Reading {
    if other.crew == reading.crew and past.holds(date, other) { other == reading }
  }
}

pub proof fn has_not_filed(past: History, date: time.Date, crew: Name) {
  require every reading: Reading { not past.holds(date, reading) or reading.crew != crew }
  claim not past.has_filed(date, crew)
}
