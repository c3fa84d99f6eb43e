// These tests take request lines through the parser and the rules, with no network or disk.
import ./commands
import ./desk { Desk }
import ./model
import ./queries
import ./steps { Exchange, Meters, Sample, Site, Step, Target, Upload }

fn reply_to(edit state: Desk, line: [u8]) -> Text {
  now = time.Date { year: 2027, month: 3, day: 1 }.start_of_day() + 9h
  {
    match parse(line, now) else return "not a request" {
      :command(command) => format_answer(commands.execute(edit state, command))
      :query(query) => format_report(queries.look_up(state, query))
    }
  } catch reason {
    format_refusal(reason)
  }
}

fn check(edit state: Desk, exchange: Exchange) {
  expect model.without_times(reply_to(edit state, exchange.request)) == exchange.reply
}

fn check_steps(taken: [Step]) {
  var state = desk.new(), route = model.new_route()
  for step in steps.first_steps + taken {
    check(edit state, steps.take_step(edit route, step))
    for question in steps.overview(route) { check(edit state, question) }
  }
}

test "every reply agrees with the model" (uploads: List<Upload>) {
  check_steps(uploads.map(upload => Step.file(upload)))
}

test "every reply agrees with the model while stations are moved and renamed, and readings are voided" (
  taken: List<Step>,
) {
  check_steps(taken)
}

// With one reading to start from, these often retry each other, or ask for values that were voided.
test "every reply agrees with the model while one reading is put right again and again" (
  changes: List<(u8, Sample?)>,
) {
  upload = Upload { site: :near, day: 1, crew: :ann, sample: :cse_fail }
  check_steps(
    [Step.file(upload)] + changes.flat_map(((pick, sample)) => {
      target = Target { upload, pick }
      change = if sample is some(new) { Step.correct(target, new) } else { Step.void(target) }
      [change, Step.file(Upload { ..upload, sample: Sample.all[Int(pick) / 7 % Sample.all.size] })]
    })
  )
}

test "any segment's listing agrees with the model" (
  positions: [Meters; 3],
  samples: [Sample; 3],
  ends: [Meters; 2],
) {
  var state = desk.new(), route = model.new_route(), marks = copy ends[..]
  for i, site in Site.all {
    check(edit state, steps.take_step(edit route, :place(site, positions[i])))
    check(edit state, steps.take_step(edit route, :file(Upload {
      site,
      day: 1,
      crew: :ann,
      sample: samples[i],
    })))

    // A segment may end at a station, or a meter to either side of it.
    for offset in -1..=1 {
      if Meters.of(positions[i] + offset) is some(mark) { marks.push(mark) }
    }
  }

  for one_end in marks {
    for other_end in marks { check(edit state, steps.segment(route, one_end, other_end)) }
  }
}

test "any bytes in place of one word get a reply of one line" (junk: List<u8>) {
  var state = desk.new()
  expect reply_to(edit state, "STATION TS-1 0") == "OK added\n"

  var words: List<List<u8>> =
    "FILE TS-1 2027-01-01 ANN CSE -900".words().map(word => copy word.bytes)
  words[each(0..6)] = junk
  expect reply_to(edit state, words.join(" ")).lines().size == 1
}

test "any bytes in place of one word of a correction add at most one printable line to the audit" (
  junk: List<u8>,
) {
  var state = desk.new()
  _ = reply_to(edit state, "STATION TS-1 0")
  _ = reply_to(edit state, "FILE TS-1 2027-01-01 ANN CSE 900")

  var words: List<List<u8>> =
    "CORRECT TS-1 2027-01-01 ANN CSE 900 CSE -900 KIM slip".words().map(word => copy word.bytes)
  words[each(0..10)] = junk
  reply = reply_to(edit state, words.join(" "))
  expect reply.lines().size == 1

  shown = reply_to(edit state, "AUDIT TS-1")
  expect shown.lines().size == if reply.starts_with("OK") { 2 } else { 1 }
  expect shown.bytes.all(c => c is ' '..='~' | '\n')
}

test "an audit's time is in UTC, without the fraction of a second" {
  var state = desk.new()
  now = time.parse("2027-01-07T14:20:05.999+01:00") else panic("that's a time")
  for line in ["STATION A 0", "FILE A 2027-01-01 N CSE 9", "VOID A 2027-01-01 N CSE 9 KIM slip"] {
    :command(command) = parse(line, now) else panic("that's a command")
    _ = commands.execute(edit state, command)
  }

  expect reply_to(edit state, "AUDIT A")
    == "OK 1\n2027-01-07T13:20:05Z KIM 2027-01-01 N CSE 9 9 fail voided slip\n"
}
