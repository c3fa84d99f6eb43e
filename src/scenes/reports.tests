// HISTORY and DEFICIENT.
import tasks
import server/scenarios
import ../model { Entry }
import ./helpers { ask, history_of, with_server, with_station }

with scenarios

test "a history lists each reading once, by date, with the status after its survey" {
  with_station(() => {
    expect ask("engineer", "HISTORY TS-2") == "ERR unknown_station"
    expect ask("engineer", "HISTORY TS-1") == "OK 0 500 unsurveyed"
    for reading in [
      "2027-01-03 BO ZINC 200",
      "2027-01-01 BO CSE -700",
      "2027-01-02 ANN ZINC 100",
      "2027-01-01 ANN SSC -900",
      "2027-01-03 BO ZINC 200",
    ] {
      expect ask("crew", "FILE TS-1 {reading}").starts_with("OK")
    }

    expect ask("engineer", "STATION TS-1 550") == "OK moved"
    expect ask("engineer", "history ts-1") == """
      OK 4 550 compliant
      2027-01-01 ANN SSC -900 -950 pass deficient 0/2
      2027-01-01 BO CSE -700 -700 fail deficient 0/2
      2027-01-02 ANN ZINC 100 -1000 pass deficient 1/2 ZINC
      2027-01-03 BO ZINC 200 -900 pass compliant
      """
  })
}

test "a segment lists its deficient stations along the route, with both ends included" {
  with_server(() => {
    for station in ["E 301", "D 300", "C 100", "B 100", "A 99", "GOOD 200", "NEW 200"] {
      expect ask("engineer", "STATION {station}") == "OK added"
    }

    for name in ["A", "B", "C", "D", "E"] {
      expect ask("crew", "FILE {name} 2027-01-01 ANN CSE -700").starts_with("OK stored")
    }

    for name in ["C", "GOOD"] {
      expect ask("crew", "FILE {name} 2027-02-01 ANN SCE -800").starts_with("OK stored")
    }

    expect ask("engineer", each("DEFICIENT 100 300", "DEFICIENT 300 100")) == """
      OK 3
      B 100 2027-01-01 deficient 0/2
      C 100 2027-02-01 deficient 1/2 SCE
      D 300 2027-01-01 deficient 0/2
      """
    expect ask("engineer", "DEFICIENT 101 299") == "OK 0"
    expect ask("engineer", "DEFICIENT -1 299") == "ERR bad_position"

    // One station recovers, and another turns out to be somewhere else.
    expect ask("crew", "FILE C 2027-02-02 ANN SCE -800") == "OK stored -870 pass compliant"
    expect ask("engineer", "STATION B 5000") == "OK moved"
    expect ask("engineer", "DEFICIENT 100 100") == "OK 0"
    expect ask("engineer", "DEFICIENT 5000 5000") == "OK 1\nB 5000 2027-01-01 deficient 0/2"
  })
}

// Past 120 lines, the server finds the memory for a report and then asks the engine again.
test "a long report is whole, even if it grows while it's being asked for" {
  with_station(() => {
    entries = List.filled_by(140, i => Entry {
      day: 1,
      crew: i.zero_pad(3),
      electrode: "CSE",
      potential: -700,
    })

    filings = entries.map(entry => "FILE TS-1 {entry.words()}")
    _ = ask("crew", filings[..119].join("\n"))
    for count in 119..=121 {
      expect ask("engineer", "HISTORY TS-1") == history_of(entries[..count])
      _ = ask("crew", filings[count])
    }

    replies = simulate(
      only: [],
      () => tasks.map(
        ["HISTORY TS-1", filings[122..].join("\n")],
        request => ask("client-{request.size}", request),
      ),
    )
    shown = replies[0].lines().size - 1
    expect shown >= 122 and replies[0] == history_of(entries[..shown])
  })
}
