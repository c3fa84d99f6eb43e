import ./surveys { Survey }

fn day(number: time.DayNumber) -> time.Date { time.Date.from_day_number(number) }

const today: time.Date = time.Date { year: 2027, month: 3, day: 1 }
const by_ann: Reading = Reading { crew: "ANN", electrode: :cse, potential: -900 }
const by_bo: Reading = Reading { crew: "BO", electrode: :cse, potential: -700 }

test "a reading that's filed again is stored once, and other values are refused" {
  var station = Station(0, history.new())
  expect station.file(day(1), by_ann, today) == :stored
  expect station.file(day(1), by_ann, today) == :duplicate

  changed = each(Reading { ..by_ann, potential: -901 }, Reading { ..by_ann, electrode: :sce })
  expect station.file(day(1), changed, today) fails :conflict(stored) and stored == by_ann
  expect station.history.surveys == [Box.of(Survey(day(1), [by_ann]))]
}

test "readings are sorted by date and crew, whatever order they arrive in" {
  var station = Station(0, history.new())
  for (number, reading) in [(3, by_bo), (1, by_bo), (3, by_ann), (2, by_ann)] {
    expect station.file(day(number), reading, today) == :stored
  }

  expect station.history.surveys == [
    Box.of(Survey(day(1), [by_bo])),
    Box.of(Survey(day(2), [by_ann])),
    Box.of(Survey(day(3), [by_ann, by_bo])),
  ]
}

test "a future date is refused, but a stored reading is confirmed even if the clock goes back" {
  var station = Station(0, history.new())
  expect station.file(day(2), by_ann, day(1)) fails :future_date
  expect station.file(day(2), by_ann, day(2)) == :stored
  expect station.file(day(2), by_ann, day(1)) == :duplicate
}

test "a full station refuses a new reading, and still confirms an old one" {
  var past = history.new()
  for number in 0..max_readings - 1 { past.insert(day(number), by_ann) }

  var station = Station(0, past)
  expect station.file(today, by_ann, today) == :stored
  expect station.file(today, by_bo, today) fails :too_many_readings
  expect station.file(today, by_ann, today) == :duplicate
}

test "voided readings count toward the limit" {
  var station = Station(0, history.new())
  for number in 0..max_readings - 1 {
    station.restore_audit_line(Voiding {
      date: day(number),
      reading: by_ann,
      correction: none,
      engineer: "KIM",
      reason: "slip",
      voided_at: Moment.epoch(),
    })
  }

  expect station.file(today, by_ann, today) == :stored
  expect station.file(today, by_bo, today) fails :too_many_readings
}
