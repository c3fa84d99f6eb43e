import tasks

type SurveyCount = Int where 0 <= it <= 400
type CrewCount = Int where 1 <= it <= 400

const today: time.Date = time.Date { year: 2027, month: 3, day: 1 }

fn long_name(number: Int) -> Name {
  Name.of(number.zero_pad(64)) else panic("digits make a name")
}

// Adds a station that's surveyed on many dates, and by many crews on one of them.
fn add_station(edit state: Desk, name: Name, survey_count: SurveyCount, crew_count: CrewCount) {
  _ = state.place(name, survey_count)
  for day in 0..survey_count {
    crews_that_day = if day == survey_count / 2 { crew_count } else { 1 }
    for number in 0..crews_that_day {
      reading = Reading { crew: long_name(number), electrode: :cse, potential: -848 - day % 5 }
      _ = state.file(name, time.Date.from_day_number(day), reading, today)
    }
  }
}

// The engine reads a snapshot back row by row, even when memory is nearly full.
test "a snapshot's rows are small, however long the histories that they bring back" (
  sizes: [(SurveyCount, CrewCount); 2],
) {
  var saved = new(), loaded = new()
  add_station(edit saved, "A", sizes[0].0, sizes[0].1)
  add_station(edit saved, "B", sizes[1].0, sizes[1].1)

  saved.each_row(row => {
    expect bytes.memory_size(row) is some(size) and size <= 32 << 10
    loaded.restore(bytes.try_decode<SavedStation>(bytes.encode(row)) else panic("unreadable"))
  })

  expect loaded.stations == saved.stations
}

// Otherwise a server whose memory was full would need more than it has to start again.
test "a loaded desk takes little more memory than its records" {
  (survey_count, crew_count) = each((201, 1), (1, 201))
  var saved = new()
  for number in 0..100 {
    add_station(edit saved, long_name(number), survey_count, crew_count)
  }

  records_size = bytes.memory_size(saved) else panic("a desk can be measured")
  limits = tasks.Limits { memory: records_size * 115 / 100 }
  expect tasks.isolated(limits, () => reloaded(saved).stations.size) == 100
}
