fn pass(electrode: Electrode) -> Reading { Reading { crew: "A", electrode, potential: -900 } }

fn miss(electrode: Electrode) -> Reading { Reading { crew: "A", electrode, potential: 300 } }

// Each list of readings is one day's survey.
fn status_after(days: List<List<Reading>>) -> Status {
  var surveys = List<Box<Survey>>()
  for day, taken in days {
    surveys.push(Box.of(Survey(time.Date.from_day_number(day), taken)))
  }

  status_of(surveys)
}

test "a station that has never failed is compliant from its first survey" {
  expect status_after([]) == :unsurveyed
  expect status_after([[pass(:cse)]]) == :compliant
  expect status_after([[pass(:cse)], [pass(:zinc)], [pass(:cse), pass(:sce)]]) == :compliant
}

test "recovery takes two passes with one type, which needn't be the type that failed" {
  expect status_after([[pass(:cse)], [miss(:cse)]]) == :deficient(none)
  expect status_after([[miss(:cse)], [pass(:cse)]]) == :deficient(:cse)
  expect status_after([[miss(:cse)], [pass(:ssc)], [pass(:ssc)]]) == :compliant
}

test "a pass with another type is the first of a new count" {
  expect status_after([[miss(:cse)], [pass(:cse)], [pass(:sce)]]) == :deficient(:sce)
  expect status_after([[miss(:cse)], [pass(:cse)], [pass(:sce)], [pass(:cse)]]) == :deficient(:cse)
  expect status_after([[miss(:cse)], [pass(:cse)], [pass(:sce)], [pass(:sce)]]) == :compliant
}

test "a failure restarts the count" {
  expect status_after([[miss(:cse)], [pass(:cse)], [miss(:cse)], [pass(:cse)]]) == :deficient(:cse)
}

test "readings from one day are one survey" {
  expect status_after([[miss(:cse)], [pass(:cse), pass(:cse)]]) == :deficient(:cse)
  expect status_after([[miss(:cse), pass(:cse), pass(:cse)]]) == :deficient(none)
  expect status_after([[pass(:cse), miss(:cse)]]) == :deficient(none)
  expect status_after([[miss(:cse)], [pass(:cse)], [pass(:cse), pass(:sce)]]) == :deficient(none)
}
