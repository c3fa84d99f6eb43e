// Crews file at the same time with the real main, while the simulation reorders its tasks, kills it
// and breaks its disk. An engineer keeps asking for the station's history meanwhile.
import sim
import tasks
import server/scenarios { power_loss, send_sigterm, set_disk_fault, start, wait, write_bytes }
import ../model { Entry }
import ./helpers { Records, all_records, ask, history_of, no_station, records, with_station }

// What the clients have been told so far.
shared port Witness = Told { confirm, confirmed, see, is_by_the_rules }

type Told { confirmed_entries: List<Entry> = [], has_kept_the_rules: Bool = true }

fn Told.confirm(edit self, entry: Entry) { @confirmed_entries.push(entry) }

fn Told.confirmed(self) -> List<Entry> { @confirmed_entries }

// The history has to have no reading twice and to have lost none, and each status in it has to
// follow the rule.
fn Told.see(edit self, history: Str, confirmed_before: [Entry]) {
  shown = entries_in(history)
  if not confirmed_before.all(entry => shown.has(entry)) or history != history_of(shown) {
    @has_kept_the_rules = false
  }

  @confirmed_entries += shown  // To show a reading is to confirm it.
}

fn Told.is_by_the_rules(self) -> Bool { @has_kept_the_rules }

// Returns those of the crews' readings that a history shows, each of them once.
fn entries_in(history: Str) -> List<Entry> {
  all_entries.filter(entry => history.contains(entry.words()))
}

// In the end the station has passed three times since it failed, and is still deficient because the
// electrode changed. Until Bo's reading arrives, Ann's two passes are consecutive.
const all_entries: List<Entry> = [
  Entry { day: 1, crew: "ANN", electrode: "CSE", potential: -700 },
  Entry { day: 2, crew: "ANN", electrode: "CSE", potential: -900 },
  Entry { day: 3, crew: "BO", electrode: "ZINC", potential: 200 },
  Entry { day: 4, crew: "ANN", electrode: "CSE", potential: -910 },
]

with scenarios, Witness = Told {}

// The same as `with_station`, and every step checks the histories that engineers have seen.
fn with_witness(scenario: fn()) {
  with_station(() => always(() => Witness.is_by_the_rules(), scenario))
}

// Returns the reply's first two words, such as "OK stored".
fn file(connection: Str, entry: Entry) -> Text {
  reply = ask(connection, "FILE TS-1 {entry.words()}")
  if reply.starts_with("OK") { Witness.confirm(entry) }
  reply.words().list().first_items(2).join(" ")
}

// Returns whether the engineer got a history.
fn watch(connection: Str) -> Bool {
  confirmed_before = Witness.confirmed()
  reply = ask(connection, "HISTORY TS-1")
  if reply is "" | "ERR try_again" { return false }
  Witness.see(reply, confirmed_before)
  true
}

test "the rule holds at every step while crews file each reading twice at once" {
  with_witness(() => {
    replies = simulate(only: [], () => tasks.map_index(2 * all_entries.size, i => {
      wait(Duration.from_ms(Sim.below(2) * 300))
      reply = file("crew-{i}", all_entries[i / 2])
      expect watch("engineer-{i}")
      reply
    }))

    for pair in replies.chunks(2) { expect pair.sorted() == ["OK duplicate", "OK stored"] }
    expect ask("last", "DEFICIENT 0 500") == "OK 1\nTS-1 500 2027-01-04 deficient 1/2 CSE"
  })
}

test "when a crew files two values for one survey at once, just one is stored" {
  with_witness(() => {
    potentials = [-700, -900]
    replies = simulate(only: [], () => tasks.map(potentials, potential => {
      ask("crew{potential}", "FILE TS-1 2027-01-01 ANN CSE {potential}")
    }))

    winner =
      replies.find_where(reply => reply.starts_with("OK stored")) else panic("none was stored")
    expect replies[1 - winner] == "ERR conflict CSE {potentials[winner]}"
    entry = Entry { day: 1, crew: "ANN", electrode: "CSE", potential: potentials[winner] }
    expect ask("engineer", "HISTORY TS-1") == history_of([entry])
  })
}

test "whatever fails, a confirmed reading is kept, and filing again completes the history" {
  with_witness(() => {
    simulate(() => {
      _ = tasks.map_index(all_entries.size, i => {
        _ = file("crew-{i}", all_entries[i])
        watch("engineer-{i}")
      })
    })

    expect watch("after")
    for entry in all_entries { expect file("after", entry) is "OK stored" | "OK duplicate" }

    power_loss()
    start([])
    expect ask("last", "HISTORY TS-1") == history_of(all_entries)
  })
}

test "whatever fails as a shutdown takes its snapshot, no reading is lost" {
  with_witness(() => {
    // A second crew's failure shares its date with a pass.
    entries = all_entries + [Entry { day: 4, crew: "BO", electrode: "CSE", potential: -849 }]
    for entry in entries { expect file("crew", entry) == "OK stored" }
    simulate(() => {
      send_sigterm()
      start([])
    })

    expect ask("last", "HISTORY TS-1") == history_of(entries)
  })
}

test "however a connection is ended, its client gets just the replies to its requests, in order" {
  with_witness(() => {
    var filed = List<Entry>()
    replies = all_entries.map(entry => model.file(edit filed, entry))
    requests = all_entries.map(entry => "FILE TS-1 {entry.words()}\n").join("")

    // The end comes before, among or after the replies.
    set_disk_fault(:slow(700ms))
    var heard = write_bytes("crew", requests, 1ms).bytes().utf8_lossy()
    wait(each(0ms, 1s, 2s, 5s))
    ending = each("shutdown", "power", "silence")
    match ending {
      "shutdown" => send_sigterm()
      "power" => power_loss()
      else => wait(70s)
    }

    heard += write_bytes("crew", "", 1s).bytes().utf8_lossy()
    due = if ending == "power" { heard.lines().size } else { replies.size }
    expect heard == replies.first_items(due).join("")
  })
}

const slip: Entry = Entry { day: 1, crew: "ANN", electrode: "CSE", potential: 900 }

fn correct_slip(connection: Str, potential: Int) -> Text {
  ask(connection, "CORRECT TS-1 {slip.words()} CSE {potential} KIM Lost sign")
}

// The records once the slip has been corrected, without their times.
fn corrected_records(potential: Int) -> Records {
  line = "TIME KIM {slip.words()} 900 fail corrected CSE {potential} Lost sign"
  Records { history: history_of([Entry { ..slip, potential }]), audit: "OK 1\n{line}" }
}

test "when engineers correct one reading at once as its crew retries, just one correction is made" {
  with_witness(() => {
    expect file("crew", slip) == "OK stored"
    (first, second, retry, seen) = simulate(
      only: [],
      () => tasks.all(
        () => correct_slip("kim", -900),
        () => correct_slip("lee", -950),
        () => file("crew", slip),
        () => ask("auditor", "HISTORY TS-1"),
      ),
    )

    (winner, potential, loser) = if first.starts_with("OK") {
      (first, -900, second)
    } else {
      (second, -950, first)
    }

    expect winner == "OK corrected {potential} pass compliant" and loser == "ERR voided"
    expect retry is "OK duplicate" | "ERR voided"
    expect seen == history_of([slip]) or seen == corrected_records(potential).history
    expect records("last", "TS-1").without_times() == corrected_records(potential)
  })
}

test "whatever fails, a correction is whole or not made, and sending it again makes it once" {
  with_witness(() => {
    expect file("crew", slip) == "OK stored"
    (reply, _) =
      simulate(() => tasks.all(() => correct_slip("kim", -900), () => file("crew", slip)))

    found = records("after", "TS-1").without_times()
    if reply.starts_with("OK") or found == corrected_records(-900) {
      expect found == corrected_records(-900)
      expect correct_slip("after", -900) == "OK duplicate compliant"
    } else {
      expect found == Records { history: history_of([slip]), audit: "OK 0" }
      expect correct_slip("after", -900) == "OK corrected -900 pass compliant"
    }

    power_loss()
    start([])
    expect records("last", "TS-1").without_times() == corrected_records(-900)
  })
}

test "whatever fails as a shutdown takes its snapshot, a voided reading stays voided" {
  with_witness(() => {
    expect file("crew", slip) == "OK stored"
    expect correct_slip("kim", -900) == "OK corrected -900 pass compliant"
    simulate(() => {
      send_sigterm()
      start([])
    })

    expect file("last", slip) == "ERR voided"
    expect records("last", "TS-1").without_times() == corrected_records(-900)
  })
}

// The same as `with_witness`, once the slip has been filed and corrected.
fn with_corrected_station(scenario: fn()) {
  with_witness(() => {
    expect file("crew", slip) == "OK stored"
    expect correct_slip("kim", -900) == "OK corrected -900 pass compliant"
    scenario()
  })
}

test "when a station is given two names at once as a crew files, it gets one and loses nothing" {
  with_corrected_station(() => {
    (first, second, filing) = simulate(
      only: [],
      () => tasks.all(
        () => ask("kim", "RENAME TS-1 A"),
        () => ask("lee", "RENAME TS-1 B"),
        () => file("crew", all_entries[1]),
      ),
    )

    expect [first, second].sorted() == ["ERR unknown_station", "OK renamed"]
    expect filing is "OK stored" | "ERR unknown_station"
    var entries: List<Entry> = [Entry { ..slip, potential: -900 }]
    if filing == "OK stored" { entries.push(all_entries[1]) }

    (winner, loser) = if first == "OK renamed" { ("A", "B") } else { ("B", "A") }
    expect records("last", winner).without_times()
      == Records { ..corrected_records(-900), history: history_of(entries) }
    for name in ["TS-1", loser] { expect records("last", name) == no_station }
  })
}

test "when two stations are given one name at once, just one gets it, and both keep their records" {
  with_corrected_station(() => {
    expect ask("setup", "STATION TS-2 7") == "OK added"
    names: List<Str> = ["TS-1", "TS-2"]
    before = all_records("setup", names)
    replies = simulate(only: [], () => tasks.map(names, name => ask(name, "RENAME {name} NEW")))

    expect replies.sorted() == ["ERR name_taken", "OK renamed"]
    for i, name in names {
      expect records("last", if replies[i] == "OK renamed" { "NEW" } else { name }) == before[i]
    }
  })
}

test "whatever fails, a station has one of its two names, and the new one if that was confirmed" {
  with_corrected_station(() => {
    (reply, _) =
      simulate(() => tasks.all(() => ask("kim", "RENAME TS-1 NEW"), () => file("crew", slip)))

    // A reply mustn't get ahead of the disk.
    power_loss()
    start([])

    kept = corrected_records(-900)
    found = all_records("after", ["TS-1", "NEW"]).map(each => each.without_times())
    if reply.starts_with("OK") or found[0] == no_station {
      expect found == [no_station, kept]
      expect ask("after", "RENAME TS-1 NEW") == "ERR unknown_station"
      expect ask("after", "STATION TS-1 500") == "ERR name_taken"
    } else {
      expect found == [kept, no_station]
      expect ask("after", "RENAME TS-1 NEW") == "OK renamed"
    }
  })
}

test "when a station is renamed as another asks for its name, the other never gets it" {
  with_corrected_station(() => {
    expect ask("setup", "STATION TS-2 7") == "OK added"
    requests = ["RENAME TS-1 NEW", "RENAME TS-2 TS-1", "STATION TS-1 500"]
    replies = simulate(only: [], () => tasks.map_index(3, i => ask("client-{i}", requests[i])))

    expect replies[..2] == ["OK renamed", "ERR name_taken"]
    expect replies[2] is "OK unchanged" | "ERR name_taken"
    expect records("last", "TS-1") == no_station
  })
}

test "whatever fails as a shutdown takes its snapshot, a station keeps its new name and its old ones" {
  with_corrected_station(() => {
    // The log then has a rename that would take it from B, if just that were run a second time.
    for request in ["RENAME TS-1 B", "RENAME B A", "RENAME A B"] {
      expect ask("kim", request).starts_with("OK")
    }

    simulate(() => {
      send_sigterm()
      start([])
    })

    expect records("last", "B").without_times() == corrected_records(-900)
    for name in ["TS-1", "A"] {
      expect records("last", name) == no_station
      expect ask("last", "STATION {name} 7") == "ERR name_taken"
    }
  })
}
