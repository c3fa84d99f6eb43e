test "each electrode passes at its limit, and fails one millivolt short of it" {
  limits: List<(Electrode, Millivolts)> = [(:cse, -850), (:sce, -780), (:ssc, -800), (:zinc, 250)]
  for (electrode, potential) in limits {
    reading = Reading { crew: "A", electrode, potential }
    expect reading.converted() == -850
    expect reading.passes()
    expect not Reading { ..reading, potential: potential + 1 }.passes()
  }
}

test "a reading that has lost its minus sign fails" {
  expect not Reading { crew: "A", electrode: each(Electrode.all), potential: 900 }.passes()
}
