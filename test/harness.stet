// What the scripts share: a way to start the built server, and a client for it. The test runner
// sets PROGRAM.
import exec
import net
import streams
import tasks
import time

pub type Client { socket: net.Conn, lines: streams.LineReader }

pub fn Client.new(port: net.Port) -> Client {
  Client { socket: net.connect("127.0.0.1", port), lines: streams.LineReader.new(1024) }
}

pub fn Client.next_line(edit self) -> Text {
  if not @socket.next_line(edit @lines) { panic("the server closed the connection") }
  @lines.line().utf8_lossy()
}

pub fn Client.send(edit self, request: Str) { @socket.add("{request}\n") }

// Returns the first line of the reply.
pub fn Client.ask(edit self, request: Str) -> Text {
  @send(request)
  @next_line()
}

pub fn Client.expect_line(edit self, expected: Str) {
  line = @next_line()
  if not line.starts_with(expected) { panic("got \"{line}\", and not \"{expected}\"") }
}

pub fn Client.check(edit self, request: Str, expected: Str) {
  @send(request)
  @expect_line(expected)
}

// Returns a name of the greatest length.
pub fn name(number: Int) -> Text { number.zero_pad(64) }

pub fn date(day: Int) -> time.Date { time.Date.from_day_number(day) }

pub const longest_reason: Text = "x".repeat(200)

// Leaves a station with `count` of the longest audit lines and no standing reading. Each of 200
// crews has one reading corrected again and again, and then voided.
pub fn give_long_audit(port: net.Port, station: Str, count: Int) {
  _ = tasks.map_index(200, crew => {
    var client = Client(port)
    reading = "{station} {date(0)} {name(crew)} ZINC"
    signature = "{name(crew)} {longest_reason}"
    last = -100_000 + count / 200 - 1
    client.check("FILE {reading} -100000", "OK stored")
    for potential in -100_000..last {
      client.check("CORRECT {reading} {potential} ZINC {potential + 1} {signature}", "OK corrected")
    }

    client.check("VOID {reading} {last} {signature}", "OK voided")
  })
}

pub fn start_server(port: net.Port, settings: List<exec.EnvVar> = []) -> exec.Child {
  program = Env.get("PROGRAM") else panic("PROGRAM isn't set")
  command = exec.any_program(program, ["--listen", "127.0.0.1:{port}"])
  :started(server) = exec.start(command, exec.Start { output: :pipe, error: :inherit, settings })
    else panic("the server didn't start")
  if Exec.stream(server, :output)?.next() is none { panic("the server didn't start") }
  server
}

pub fn stop_cleanly(take server: exec.Child) {
  if exec.stop(server, :term, 60s) is not :exited(0) { panic("the server didn't stop cleanly") }
}
