fn day(number: time.DayNumber) -> time.Date { time.Date.from_day_number(number) }

const today: time.Date = time.Date { year: 2027, month: 3, day: 1 }
const by_ann: Reading = Reading { crew: "ANN", electrode: :cse, potential: -900 }
const by_bo: Reading = Reading { crew: "BO", electrode: :cse, potential: -700 }

test "a reading that's filed again is stored once, and other values are refused" {
  var history = new()
  expect history.file(day(1), by_ann, today) == :stored
  expect history.file(day(1), by_ann, today) == :duplicate

  changed = each(Reading { ..by_ann, potential: -901 }, Reading { ..by_ann, electrode: :sce })
  expect history.file(day(1), changed, today) fails :conflict(stored) and stored == by_ann
  expect history.surveys == [Box.of(Survey(day(1), [by_ann]))]
}

test "readings are sorted by date and crew, whatever order they arrive in" {
  var history = new()
  for (number, reading) in [(3, by_bo), (1, by_bo), (3, by_ann), (2, by_ann)] {
    expect history.file(day(number), reading, today) == :stored
  }

  expect history.surveys == [
    Box.of(Survey(day(1), [by_bo])),
    Box.of(Survey(day(2), [by_ann])),
    Box.of(Survey(day(3), [by_ann, by_bo])),
  ]
}

test "a future date is refused, but a stored reading is confirmed even if the clock goes back" {
  var history = new()
  expect history.file(day(2), by_ann, day(1)) fails :future_date
  expect history.file(day(2), by_ann, day(2)) == :stored
  expect history.file(day(2), by_ann, day(1)) == :duplicate
}

test "a full history refuses a new reading, and still confirms an old one" {
  var history = History {
    surveys: List.filled_by(max_readings - 1, i => Box.of(Survey(day(i), [by_ann]))),
  }

  expect history.file(today, by_ann, today) == :stored
  expect history.file(today, by_bo, today) fails :too_many_readings
  expect history.file(today, by_ann, today) == :duplicate
}

test "a date whose readings are all removed is no survey" {
  var history = new()
  for (number, reading) in [(1, by_ann), (1, by_bo), (2, by_ann)] {
    expect history.file(day(number), reading, today) == :stored
  }

  history.remove(day(1), by_ann)
  expect history.surveys[0] == Box.of(Survey(day(1), [by_bo]))
  history.remove(day(1), by_bo)
  expect history.surveys == [Box.of(Survey(day(2), [by_ann]))]
}

test "voided readings count toward the limit" {
  var history = new()
  expect history.file(today, by_ann, today, voided_count: max_readings - 1) == :stored
  expect history.file(today, by_bo, today, voided_count: max_readings - 1) fails :too_many_readings
}
