// What the scripts share: ways to start and stop the built server, and clients for it. The test
// runner sets PROGRAM and PORT.
import exec
import net
import settings
import streams
import tasks
import time

pub type Client { socket: net.Conn, lines: streams.LineReader }

pub fn Client.new(port: net.Port) -> Client {
  Client { socket: net.connect("127.0.0.1", port), lines: streams.LineReader.new(1024) }
}

pub fn Client.next_line(edit self) -> Text {
  has_line = tasks.limit_waits(45s, () => @socket.next_line(edit @lines))
  if not has_line { panic("the server closed the connection") }
  @lines.line().utf8_lossy()
}

pub fn Client.send(edit self, request: Str) { @socket.add("{request}\n") }

// Returns the first line of the reply.
pub fn Client.ask(edit self, request: Str) -> Text {
  @send(request)
  @next_line()
}

pub fn Client.expect_line(edit self, expected: Str) {
  line = @next_line()
  if line != expected { panic("got \"{line}\", and not \"{expected}\"") }
}

pub fn Client.expect_start(edit self, start: Str) {
  line = @next_line()
  if not line.starts_with(start) {
    panic("got \"{line}\", which doesn't start with \"{start}\"")
  }
}

// Sends a request, and expects the first line of its reply.
pub fn Client.check(edit self, request: Str, expected: Str) {
  @send(request)
  @expect_line(expected)
}

// Many connections, whose requests share the server's waits for its disk.
pub type Crews { clients: List<Client> }

pub fn Crews.new(port: net.Port, count: Int = 50) -> Crews {
  Crews { clients: List.filled_by(count, _ => Client(port)) }
}

// Sends the commands, roughly in order, and returns how many got a reply that starts with
// `confirmation`. The others have to get `ERR no_room`.
pub fn Crews.send(edit self, commands: [Text], confirmation: Str = "OK") -> Int {
  step = @clients.size
  for first, edit client in @clients {
    var lines = ""
    for at in first..commands.size by step { lines.add("{commands[at]}\n") }
    client.socket.add(lines)
  }

  var confirmed = 0
  for at, command in commands {
    reply = @clients[at % step].next_line()
    if reply.starts_with(confirmation) {
      confirmed += 1
    } else if reply != "ERR no_room" {
      panic("\"{command}\" got \"{reply}\"")
    }
  }

  confirmed
}

pub fn Crews.send_all(edit self, commands: [Text], confirmation: Str = "OK") {
  if @send(commands, confirmation) < commands.size {
    panic("no room for \"{commands[0]}\" or those after it")
  }
}

pub fn registrations(first: Int, end: Int) -> List<Text> {
  List.filled_by(end - first, i => "STATION TS-{first + i} {first + i}")
}

pub fn survey(station_count: Int, day: Int, potential: Int = -900) -> List<Text> {
  List.filled_by(station_count, i => "FILE TS-{i} {date(day)} N CSE {potential}")
}

// Registers the stations, and surveys them all on each day in turn.
pub fn file_surveys(port: net.Port, station_count: Int, day_count: Int, potential: Int = -900) {
  var crews = Crews(port)
  crews.send_all(registrations(0, station_count))
  for day in 0..day_count { crews.send_all(survey(station_count, day, potential)) }
}

// Checks the reports of a server that has had `day_count` passing surveys.
pub fn check_answers(port: net.Port, day_count: Int) {
  var client = Client(port)
  client.check("HISTORY TS-5", "OK {day_count} 5 compliant")
  for day in 0..day_count {
    client.expect_line("{date(day)} N CSE -900 -900 pass compliant")
  }

  client.check("DEFICIENT 0 10", "OK 0")
}

// Returns a name of the greatest length.
pub fn long_name(number: Int) -> Text { number.zero_pad(64) }

pub fn date(day: Int) -> time.Date { time.Date.from_day_number(day) }

pub const longest_reason: Text = "x".repeat(200)

// Leaves a station with `count` of the longest audit lines and no standing reading. Each crew has
// one reading corrected again and again, and then voided, so their number has to divide `count`.
pub fn Crews.give_long_audit(edit self, station: Str, count: Int) {
  require count % @clients.size == 0

  names = List.filled_by(@clients.size, long_name)
  taken = "{station} {date(0)}"
  last = -100_000 + count / names.size - 1
  @send_all(names.map(crew => "FILE {taken} {crew} ZINC -100000"), "OK stored")
  for potential in -100_000..last {
    change = "ZINC {potential} ZINC {potential + 1}"
    @send_all(
      names.map(crew => "CORRECT {taken} {crew} {change} {crew} {longest_reason}"),
      "OK corrected",
    )
  }

  @send_all(
    names.map(crew => "VOID {taken} {crew} ZINC {last} {crew} {longest_reason}"),
    "OK voided",
  )
}

// A script may use the next few ports as well.
pub fn first_port() -> net.Port { settings.port("PORT") else panic("PORT isn't set") }

// Each port has its own records, so that a script can run several servers.
pub fn folder(port: net.Port) -> Path { "data-{port}" }

pub fn memory_limit(size: Setting) -> List<exec.EnvVar> {
  [exec.EnvVar { name: "STET_MEMORY", value: size }]
}

pub fn start_server(
  port: net.Port,
  variables: List<exec.EnvVar> = [],
  limits: List<exec.ResourceLimit> = [],
) -> exec.Child {
  program = Env.get("PROGRAM") else panic("PROGRAM isn't set")
  command = exec.any_program(program, ["--listen", "127.0.0.1:{port}", "--data", "{folder(port)}"])
  start = exec.Start { output: :pipe, error: :inherit, settings: variables, limits }
  :started(server) = exec.start(command, start) else panic("the server didn't start")
  if Exec.stream(server, :output)?.next() is none { panic("the server didn't start") }
  server
}

pub fn stop_cleanly(take server: exec.Child) {
  if exec.stop(server, :term, 60s) is not :exited(0) { panic("the server didn't stop cleanly") }
}

pub fn kill(take server: exec.Child) { _ = exec.stop(server, :kill, 10s) }

// Kills the server, and runs `check` after each of two starts. The first replays the log, and the
// second loads a snapshot of everything.
pub fn after_each_restart<E>(port: net.Port, take running: exec.Child, check: fn() fails E) {
  kill(running)
  for _ in 0..2 {
    server = start_server(port)
    check()
    stop_cleanly(server)
  }
}
