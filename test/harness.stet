// What the scripts share: a way to start the built server, and a client for it. The test runner
// sets PROGRAM.
import exec
import net
import streams
import tasks
import time

pub type Client { socket: net.Conn, lines: streams.LineReader }

pub fn Client.new(port: net.Port) -> Client {
  Client { socket: net.connect("127.0.0.1", port), lines: streams.LineReader.new(1024) }
}

pub fn Client.next_line(edit self) -> Text {
  has_line = tasks.limit_waits(45s, () => @socket.next_line(edit @lines))
  if not has_line { panic("the server closed the connection") }
  @lines.line().utf8_lossy()
}

pub fn Client.send(edit self, request: Str) { @socket.add("{request}\n") }

// Returns the first line of the reply.
pub fn Client.ask(edit self, request: Str) -> Text {
  @send(request)
  @next_line()
}

pub fn Client.expect_line(edit self, expected: Str) {
  line = @next_line()
  if not line.starts_with(expected) { panic("got \"{line}\", and not \"{expected}\"") }
}

pub fn Client.check(edit self, request: Str, expected: Str) {
  @send(request)
  @expect_line(expected)
}

// Many connections, whose requests share the server's waits for its disk.
pub type Crews { clients: List<Client> }

pub fn Crews.new(port: net.Port) -> Crews {
  Crews { clients: List.filled_by(50, _ => Client(port)) }
}

// Sends the commands, roughly in order, and returns how many got `OK`. The others have to get
// `ERR no_room`.
pub fn Crews.send(edit self, commands: [Text]) -> Int {
  step = @clients.size
  for first, edit client in @clients {
    var lines = ""
    for at in first..commands.size by step { lines.add("{commands[at]}\n") }
    client.socket.add(lines)
  }

  var confirmed = 0
  for at, command in commands {
    reply = @clients[at % step].next_line()
    if reply.starts_with("OK") {
      confirmed += 1
    } else if reply != "ERR no_room" {
      panic("\"{command}\" got \"{reply}\"")
    }
  }

  confirmed
}

pub fn Crews.send_all(edit self, commands: [Text]) {
  if @send(commands) < commands.size { panic("no room for \"{commands[0]}\" or those after it") }
}

pub fn registrations(first: Int, end: Int) -> List<Text> {
  List.filled_by(end - first, i => "STATION TS-{first + i} {first + i}")
}

pub fn survey(station_count: Int, day: Int, potential: Int = -900) -> List<Text> {
  List.filled_by(station_count, i => "FILE TS-{i} {date(day)} N CSE {potential}")
}

// Registers the stations, and surveys them all on each day in turn.
pub fn file_surveys(port: net.Port, station_count: Int, day_count: Int, potential: Int = -900) {
  var crews = Crews(port)
  crews.send_all(registrations(0, station_count))
  for day in 0..day_count { crews.send_all(survey(station_count, day, potential)) }
}

// Returns a name of the greatest length.
pub fn name(number: Int) -> Text { number.zero_pad(64) }

pub fn date(day: Int) -> time.Date { time.Date.from_day_number(day) }

pub const longest_reason: Text = "x".repeat(200)

// Leaves a station with `count` of the longest audit lines and no standing reading. Each of 200
// crews has one reading corrected again and again, and then voided.
pub fn give_long_audit(port: net.Port, station: Str, count: Int) {
  _ = tasks.map_index(200, crew => {
    var client = Client(port)
    reading = "{station} {date(0)} {name(crew)} ZINC"
    signature = "{name(crew)} {longest_reason}"
    last = -100_000 + count / 200 - 1
    client.check("FILE {reading} -100000", "OK stored")
    for potential in -100_000..last {
      client.check("CORRECT {reading} {potential} ZINC {potential + 1} {signature}", "OK corrected")
    }

    client.check("VOID {reading} {last} {signature}", "OK voided")
  })
}

// Each port has its own records, so that a script can run several servers.
pub fn folder(port: net.Port) -> Path { "data-{port}" }

pub fn memory_limit(size: Setting) -> List<exec.EnvVar> {
  [exec.EnvVar { name: "STET_MEMORY", value: size }]
}

pub fn start_server(
  port: net.Port,
  settings: List<exec.EnvVar> = [],
  limits: List<exec.ResourceLimit> = [],
) -> exec.Child {
  program = Env.get("PROGRAM") else panic("PROGRAM isn't set")
  command = exec.any_program(program, ["--listen", "127.0.0.1:{port}", "--data", "{folder(port)}"])
  start = exec.Start { output: :pipe, error: :inherit, settings, limits }
  :started(server) = exec.start(command, start) else panic("the server didn't start")
  if Exec.stream(server, :output)?.next() is none { panic("the server didn't start") }
  server
}

pub fn stop_cleanly(take server: exec.Child) {
  if exec.stop(server, :term, 60s) is not :exited(0) { panic("the server didn't stop cleanly") }
}
