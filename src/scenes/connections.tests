// How lines are read, and when a connection ends.
import server/scenarios { checkpoint, close, send_sigterm, write_bytes }
import ./helpers { ask, with_server, with_station }
import ./samples { with_setup }

with scenarios

test "a wrong value is refused, and the connection stays open" {
  with_server(() => {
    expect ask("a", "STATION TS#1 5") == "ERR bad_station"
    for position in ["-1", "1.5", "100000001", "99999999999999999999"] {
      expect ask("a", "STATION TS-1 {position}") == "ERR bad_position"
    }

    expect ask("a", "STATION TS-1 100000000") == "OK added"
  })
}

test "a line that isn't a request closes the connection, and later lines aren't run" {
  line = each("HELLO", "", "STATION TS-1", "STATION TS-1 5 6", "x".repeat(2000))
  with_server(() => {
    reply = write_bytes("stranger", "{line}\nSTATION TS-1 5\n", 1s)
    expect reply.bytes() == "ERR bad_request\n"
    expect reply.is_closed()
    expect ask("a", "STATION TS-1 5") == "OK added"
  })
}

test "a blank line ends a batch, and only the readings before it are filed" {
  with_setup(["STATION R3 5300"], () => {
    batch = "FILE R3 2024-05-20 N CSE -700\n\nFILE R3 2024-06-17 N CSE -900\n"
    reply = write_bytes("crew", batch, 1s)
    expect reply.bytes() == "OK stored -700 fail deficient 0/2\nERR bad_request\n"
    expect reply.is_closed()
    expect ask("engineer", "HISTORY R3")
      == "OK 1 5300 deficient 0/2\n2024-05-20 N CSE -700 -700 fail deficient 0/2"
  })
}

test "a line may have 1,024 bytes, and no more" {
  with_server(() => {
    expect ask("a", "STATION TS-1 5".pad_end(1025)) == "ERR bad_request"
    expect ask("b", "STATION TS-1 5".pad_end(1024)) == "OK added"
  })
}

test "a line that's cut off by a lost connection isn't filed" {
  with_station(() => {
    expect write_bytes("a", "FILE TS-1 2027-01-01 ANN CSE -90", 1s).bytes().is_empty()
    close("a")
    expect ask("b", "FILE TS-1 2027-01-01 ANN CSE -900") == "OK stored -900 pass compliant"
  })
}

test "requests that are sent together are run and answered in order" {
  with_server(() => {
    filing = "FILE TS-1 2027-01-01 ANN CSE -700"
    expect ask(
      "a",
      [filing, "STATION TS-1 5", "DEFICIENT 0 5", filing, filing, "DEFICIENT 0 5"].join("\n"),
    ) == """
      ERR unknown_station
      OK added
      OK 0
      OK stored -700 fail deficient 0/2
      OK duplicate -700 fail deficient 0/2
      OK 1
      TS-1 5 2027-01-01 deficient 0/2
      """
  })
}

test "a connection is closed after a minute of silence" {
  with_station(() => {
    expect not write_bytes("setup", "", 55s).is_closed()
    expect write_bytes("setup", "", 10s).is_closed()
  })
}

test "a shutdown doesn't wait for an idle client" {
  with_server(() => {
    expect ask("a", "STATION TS-1 500") == "OK added"
    since = checkpoint()
    send_sigterm()
    expect since.exit_codes() == [0]
    elapsed_ms = checkpoint().at - since.at
    expect elapsed_ms < 1000
  })
}

test "a shutdown doesn't take back a confirmation" {
  with_station(() => {
    expect ask("a", "FILE TS-1 2027-01-01 ANN CSE -700") == "OK stored -700 fail deficient 0/2"
    send_sigterm()
    rest = write_bytes("a", "", 1s)
    expect rest.bytes().utf8_lossy() == "" and rest.is_closed()
  })
}
