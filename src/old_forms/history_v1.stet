// A history's saved form has had two versions, and this reads the first.
part of history

pub History is Bytes {
  version = 2

  fn upgrade(take old: HistoryV1) -> History {
    History { surveys: old.surveys.map(each => Box.of(Survey(each.date, each.readings))) }
  }
}

// A history as it was saved before its records were boxed.
type HistoryV1 { surveys: List<SurveyV1> = [] }
  claim every i in 1..@surveys.size { @surveys[i - 1].date < @surveys[i].date }
  claim every survey in @surveys {
    every i in 1..survey.readings.size { survey.readings[i - 1].crew < survey.readings[i].crew }
  }

data SurveyV1 { date: time.Date, readings: List<Reading> } where readings.size > 0

pub HistoryV1 is Bytes
pub SurveyV1 is Bytes
