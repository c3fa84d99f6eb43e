// These tests take request lines through the parser and the rules, with no network or disk.
import ./commands
import ./desk { Desk }
import ./model { Entry }
import ./queries

fn reply_to(edit state: Desk, line: [u8]) -> Text {
  now = time.Date { year: 2027, month: 3, day: 1 }.start_of_day()
  {
    match parse(line, now) else return "not a request" {
      :command(command) => format_answer(commands.execute(edit state, command))
      :query(query) => format_report(queries.look_up(state, query))
    }
  } catch reason {
    format_refusal(reason)
  }
}

// There are few of each thing, so that filings often share a station, a date or a crew.
type Day = Int where 1 <= it <= 6
type Crew = ann | bo
type Site = near | far

table Sample | electrode: Str | potential: Int {
  cse_pass   | "CSE"          | -850
  cse_high   | "CSE"          | -1200
  cse_fail   | "CSE"          | -849
  sce_pass   | "SCE"          | -780
  ssc_fail   | "SSC"          | -799
  zinc_pass  | "ZINC"         | 250
}

data Upload { site: Site, day: Day, crew: Crew, sample: Sample }

test "every reply agrees with the model" (uploads: List<Upload>) {
  var state = desk.new(), filed: List<List<Entry>> = [[], []]
  for site in Site.all {
    expect reply_to(edit state, "STATION {site.name} {Int(site)}") == "OK added\n"
  }

  for Upload { site, day, crew, sample } in uploads {
    entry = Entry {
      day,
      crew: crew.name.upper_ascii(),
      electrode: sample.electrode,
      potential: sample.potential,
    }

    expect reply_to(edit state, "FILE {site.name} {entry.words()}")
      == model.file(edit filed[Int(site)], entry)

    var findings = List<Text>()
    for position, entries in filed {
      name = Site.all[position].name.upper_ascii()
      expect reply_to(edit state, "HISTORY {name}") == model.history(position, entries)

      status = model.status(entries)
      if status.starts_with("deficient") and entries.map(each => each.day).max() is some(latest) {
        findings.push("{name} {position} 2027-01-0{latest} {status}\n")
      }
    }

    expect reply_to(edit state, "DEFICIENT 0 1") == "OK {findings.size}\n{findings.join("")}"
  }
}

test "any bytes in place of one word get a reply of one line" (junk: List<u8>) {
  var state = desk.new()
  expect reply_to(edit state, "STATION TS-1 0") == "OK added\n"

  var words: List<List<u8>> =
    "FILE TS-1 2027-01-01 ANN CSE -900".words().map(word => copy word.bytes)
  words[each(0..6)] = junk
  expect reply_to(edit state, words.join(" ")).lines().size == 1
}
