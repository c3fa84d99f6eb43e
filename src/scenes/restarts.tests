// Starts, and the stations and readings that outlast them.
import server/scenarios { checkpoint, power_loss, send_sigterm, start }
import ../main
import ./helpers { ask, with_server, with_station }

with scenarios

test "with DATA_THERE, a folder that has no records isn't taken for a new one" {
  scenarios.run(main.main, autostart: false, settings: ["--listen", "127.0.0.1:8090"], () => {
    since = checkpoint()
    start(["DATA_THERE=1"])
    expect since.exit_codes() == [2]
  })
}

test "a station outlasts a power failure and a shutdown" {
  with_server(() => {
    expect ask("a", "STATION TS-1 500") == "OK added"
    power_loss()
    start([])
    expect ask("b", "STATION TS-1 500") == "OK unchanged"
    send_sigterm()
    start([])
    expect ask("c", "STATION TS-1 500") == "OK unchanged"
  })
}

test "the readings and the count outlast a power failure and a shutdown" {
  with_station(() => {
    expect ask("a", "FILE TS-1 2027-01-01 ANN CSE -700") == "OK stored -700 fail deficient 0/2"
    power_loss()
    start([])
    expect ask("b", "FILE TS-1 2027-01-02 ANN CSE -900") == "OK stored -900 pass deficient 1/2 CSE"
    send_sigterm()
    start([])
    expect ask("c", "FILE TS-1 2027-01-01 ANN CSE -700")
      == "OK duplicate -700 fail deficient 1/2 CSE"
    expect ask("c", "FILE TS-1 2027-01-03 ANN CSE -900") == "OK stored -900 pass compliant"
  })
}

test "every crew's reading of a day outlasts a restart, at every station" {
  with_server(() => {
    for request in [
      "STATION TS-1 500",
      "STATION NEW 0",
      "STATION FAR 7",
      "FILE TS-1 2027-01-01 CY SSC -900",
      "FILE TS-1 2027-01-01 BO CSE -700",
      "FILE TS-1 2027-01-01 ANN SCE -900",
      "FILE FAR 0000-01-01 ANN ZINC 100000",
      "FILE FAR 2027-03-01 ANN ZINC -100000",
      "STATION FAR 100000000",
    ] {
      expect ask("before", request).starts_with("OK")
    }

    // A shutdown leaves a snapshot, and a power failure leaves the commands.
    if each(true, false) { send_sigterm() } else { power_loss() }
    start([])

    expect ask("after", "HISTORY TS-1") == """
      OK 3 500 deficient 0/2
      2027-01-01 ANN SCE -900 -970 pass deficient 0/2
      2027-01-01 BO CSE -700 -700 fail deficient 0/2
      2027-01-01 CY SSC -900 -950 pass deficient 0/2
      """
    expect ask("after", "HISTORY FAR") == """
      OK 2 100000000 deficient 1/2 ZINC
      0000-01-01 ANN ZINC 100000 98900 fail deficient 0/2
      2027-03-01 ANN ZINC -100000 -101100 pass deficient 1/2 ZINC
      """
    expect ask("after", "HISTORY NEW") == "OK 0 0 unsurveyed"
  })
}
