fn day(number: time.DayNumber) -> time.Date { time.Date.from_day_number(number) }

const by_ann: Reading = Reading { crew: "ANN", electrode: :cse, potential: -900 }
const by_bo: Reading = Reading { crew: "BO", electrode: :cse, potential: -700 }

test "a date whose readings are all removed is no survey" {
  var history = new()
  for (number, reading) in [(1, by_ann), (1, by_bo), (2, by_ann)] {
    history.insert(day(number), reading)
  }

  history.remove(day(1), by_ann)
  expect history.surveys[0] == Box.of(Survey(day(1), [by_bo]))
  history.remove(day(1), by_bo)
  expect history.surveys == [Box.of(Survey(day(2), [by_ann]))]
}
