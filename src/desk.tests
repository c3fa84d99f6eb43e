import codec
import sim
import tasks
import ./audit { Correction, Reason }
import ./readings { Millivolts }

type SurveyCount = Int where 0 <= it <= 400
type CrewCount = Int where 1 <= it <= 400
type VoidedStep = Int where 1 <= it <= 4

const today: time.Date = time.Date { year: 2027, month: 3, day: 1 }

fn long_name(number: Int) -> Name {
  Name.of(number.zero_pad(64)) else panic("digits make a name")
}

// Adds a station that's surveyed on many dates, and by many crews on one of them.
fn add_station(edit state: Desk, name: Name, survey_count: SurveyCount, crew_count: CrewCount) {
  _ = state.place(name, survey_count)
  for day in 0..survey_count {
    crews_that_day = if day == survey_count / 2 { crew_count } else { 1 }
    for number in 0..crews_that_day {
      reading = Reading { crew: long_name(number), electrode: :cse, potential: i32(-848 - day % 5) }
      _ = state.file(name, time.Date.from_day_number(day), reading, today)
    }
  }
}

fn longest_voiding(date: time.Date, reading: Reading) -> Voiding {
  reason = Reason.of("x".repeat(200)) else panic("200 letters make a reason")
  Voiding {
    date,
    reading,
    correction: none,
    engineer: long_name(0),
    reason,
    voided_at: date.start_of_day(),
  }
}

fn correcting(reading: Reading, potential: Millivolts) -> Voiding {
  correction = Correction { electrode: reading.electrode, potential }
  Voiding { ..longest_voiding(today, reading), correction }
}

// Voids one reading in every `step`, starting from the latest date.
fn void_some(edit state: Desk, name: Name, step: Int) {
  past = copy state.stations[name].history.surveys
  voidings =
    past.flat_map(survey => survey.readings.map(each => longest_voiding(survey.date(), each)))
  for i, voiding in voidings.reversed() {
    if i % step == 0 { expect state.void(name, voiding).amendment == :voided }
  }
}

test "a reading is voided once, and can't be filed again" {
  failure = Reading { crew: "ANN", electrode: :cse, potential: -700 }
  voiding = longest_voiding(today, failure)
  var state = new()
  expect state.void("A", voiding) fails :unknown_station
  _ = state.place("A", 0)
  expect state.void("A", voiding) fails :unknown_reading
  _ = state.file("A", today, failure, today)

  expect state.void("A", voiding) == Ruling { amendment: :voided, status: :unsurveyed }
  expect state.void("A", Voiding { ..voiding, engineer: "LEE" }).amendment == :duplicate
  expect state.stations["A"].audit == [Box.of(voiding)]

  // That's so even if the clock has gone back.
  expect state.file("A", today, failure, each(today, time.Date.from_day_number(0))) fails :voided
}

test "a correction counts toward the limit, and is refused for that only after all else" {
  failure = Reading { crew: "ANN", electrode: :cse, potential: -700 }
  others = List.filled_by(stations.max_readings - 2, i => Reading { ..failure, crew: long_name(i) })
  var past = history.new(), state = new()
  for reading in others { past.insert(today, reading) }
  state.stations["A"] = Station(0, past)
  _ = state.file("A", today, failure, today)

  second = Reading { ..failure, potential: -701 }
  expect state.void("A", correcting(failure, -701)).amendment == :corrected(second)
  expect state.void("A", correcting(second, -702)) fails :too_many_readings
  expect state.void("A", correcting(second, -701)) fails :no_change
  expect state.void("A", correcting(second, -700)) fails :voided
  expect state.void("A", correcting(failure, -701)).amendment == :duplicate
}

test "a renamed station is the same station, and the others are left alone" {
  var state = new()
  for name in [long_name(1), long_name(2), long_name(3)] {
    add_station(edit state, name, 3 + state.stations.size, 2)
    void_some(edit state, name, 2)
  }

  before = copy state.stations
  old_name = long_name(each(1..=3))
  expect state.rename(old_name, "NEW") == :renamed
  expect state.stations.size == 3 and not state.stations.has(old_name)
  for name, station in before {
    expect state.stations[if name == old_name { "NEW" } else { name }] == station
  }
}

test "a rename never takes another station's name, even if that one has no readings" {
  var state = new()
  add_station(edit state, "A", 3, 2)
  add_station(edit state, "B", each(0, 2), 1)
  before = copy state.stations

  expect state.rename("A", "B") fails :name_taken
  expect state.rename("B", "A") fails :name_taken
  expect state.rename("Z", each("A", "Y", "Z")) fails :unknown_station
  expect state.rename("A", "A") == :unchanged
  expect state.stations == before
}

// A server that's nearly full still takes commands, and has no room for a second copy of a station.
test "renaming a station again and again takes no memory for its records" {
  var saved = new()
  add_station(edit saved, long_name(0), 400, 400)
  void_some(edit saved, long_name(0), 2)

  records_size = bytes.memory_size(saved) else panic("a desk can be measured")
  expect tasks.isolated(tasks.Limits { memory: records_size * 125 / 100 }, () => {
    var state = copy saved
    for number in 0..10_000 {
      _ = state.rename(long_name(number % 3), long_name((number + 1) % 3))
    }

    state.stations.keys()
  }) == [long_name(10_000 % 3)]
}

// The engine reads a snapshot back row by row, even when memory is nearly full.
test "a snapshot's rows are small, however long the histories and audits that they bring back" (
  sizes: [(SurveyCount, CrewCount); 2],
  voided_step: VoidedStep?,
) {
  var saved = new(), loaded = new()
  add_station(edit saved, "A", sizes[0].0, sizes[0].1)
  add_station(edit saved, "B", sizes[1].0, sizes[1].1)
  if voided_step is some(step) { void_some(edit saved, "A", step) }
  for number in 0..sizes[0].0 {
    _ = saved.rename("B", long_name(number))
    _ = saved.rename(long_name(number), "B")
  }

  saved.each_row(row => {
    expect bytes.memory_size(row) is some(size) and size <= 32 << 10
    loaded.restore(bytes.try_decode<SnapshotRow>(bytes.encode(row)) else panic("unreadable"))
  })

  expect loaded == saved
}

// The build from before old names were kept wrote these.
const earlier_rows: List<Text> = [
  "85df30cb765684aecb45dd414100e0818687a3022b083b9f3aa7fa0aa103124c31e095f01aa0860142424fc0a434"
    + "01a203124c31e095f03a9f860143414e4ec0a43439830342424fc0a43402a103124c31e095f02442424fc0654807",
  "85df30cb765684aecb45dd414101862b08553e254bc579dc85baa60282124c95f024c06548434b494d83124c31e0"
    + "95f00542424fc0a4340044736c69708186876007",
]

test "a snapshot from before the records were boxed still loads" {
  var expected = new(), loaded = new()
  _ = expected.place("A", 7)
  slip = Reading { crew: "BO", electrode: :zinc, potential: 5 }
  for (day, reading) in [
    (-719_528, Reading { ..slip, potential: 100_000 }),
    (1, Reading { ..slip, crew: "ANN", potential: -100_000 }),
    (1, Reading { ..slip, potential: -900 }),
    (2, slip),
  ] {
    _ = expected.file("A", time.Date.from_day_number(day), reading, today)
  }

  _ = expected.void("A", Voiding {
    date: time.Date.from_day_number(2),
    reading: slip,
    correction: Correction { electrode: :cse, potential: -5 },
    engineer: "KIM",
    reason: "slip",
    voided_at: Moment.epoch(),
  })

  for row in earlier_rows {
    saved = codec.from_hex(row) else panic("that's hex")
    loaded.restore(bytes.try_decode<SnapshotRow>(saved) else panic("unreadable"))
  }

  expect loaded == expected
}

// test/earlier_records.stet loads the other three kinds of row.
test "a row of version 1 that adds to a history is still read as that" {
  var part = history.new()
  part.insert(time.Date.from_day_number(3), Reading {
    crew: "BO",
    electrode: :sce,
    potential: -800,
  })

  saved = codec.from_hex(
    "86df30cb765684aecb7ed145dd414101e082000086870261823b9fb2c56183124c31e095f0391f0342424fc07ac3"
      + "03e007"
  ) else panic("that's hex")

  expect bytes.try_decode<SnapshotRow>(saved)
    == SnapshotRow { name: "A", content: :more_history(part) }
}

// Otherwise a server whose memory was full would need more than it has to start again.
test "a loaded desk takes little more memory than its records" {
  (survey_count, crew_count) = each((201, 1), (1, 201))
  var saved = new()
  for number in 0..100 {
    add_station(edit saved, long_name(number), survey_count, crew_count)
  }

  if each(false, true) {
    for number in 0..100 { void_some(edit saved, long_name(number), 1) }
  }

  records_size = bytes.memory_size(saved) else panic("a desk can be measured")
  limits = tasks.Limits { memory: records_size * 115 / 100 }
  expect tasks.isolated(limits, () => {
    var loaded = new()
    saved.each_row(row => loaded.restore(row))
    loaded.stations.size
  }) == 100
}

test "a snapshot can't make a voided reading stand, whichever row comes first" {
  failure = Reading { crew: "ANN", electrode: :cse, potential: -700 }
  var saved = new(), loaded = new()
  _ = saved.place("A", 0)
  loaded.restore(history_rows("A", saved.stations["A"])[0])

  _ = saved.file("A", today, failure, today)
  rows = [
    SnapshotRow { name: "A", content: :more_history(saved.stations["A"].history) },
    SnapshotRow { name: "A", content: :audit_line(longest_voiding(today, failure)) },
  ]

  first = each(0, 1)
  loaded.restore(rows[first])
  sim.allow_panics(1)
  expect tasks.isolated(() => {
    var damaged = copy loaded
    damaged.restore(rows[1 - first])
  }) fails
}
