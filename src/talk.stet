// Handles one connection: it reads each line, and replies once what the reply reports is on disk.
import error
import net
import server/listener
import server/state_machine
import ./commands { Answer, Command, Engine }
import ./desk { Desk }
import ./protocol
import ./queries { Query, Report }
import ./refusal { Refusal }

const max_line_size = 1024

// A report's size isn't known until it's made, so each one waits until the largest would fit.
const max_report_memory = 32 << 20

pub const options: listener.Options = listener.Options { shutdown_timeout: 30s }

pub fn handle_connection(edit connection: listener.Connection) {
  loop {
    connection.mark_idle()  // A shutdown doesn't wait for a connection that is between requests.
    line = connection.read_line(max_line_size)

    // The client may be speaking some other protocol, so its later lines mustn't be run.
    reply = respond(edit connection, line) else return connection.send("ERR bad_request\n")
    connection.send(reply)
    connection.flush()  // The next request may wait for the disk.
  }
}

// Returns none for a line that isn't a request.
fn respond(edit connection: listener.Connection, line: [u8]) -> Text? {
  // The engine is asked just what the client asked.
  claim before protocol.parse(asked, now) {
    asked == line and last Clock.now returned time and time == now
  }

  claim before state_machine.execute<Desk, Command, Query, Answer>(_, command) {
    last protocol.parse returned some(request) and request == :command(command)
  }

  claim before state_machine.look_up<Desk, Command, Query, Answer, Refusal, Report>(_, query) {
    last protocol.parse returned some(request) and request == :query(query)
  }

  // Any reply but an error is the engine's own answer, which it gives once the change is on disk.
  claim if succeeds and result is some(reply) and not reply.starts_with("ERR ") {
    (last state_machine.execute<Desk, Command, Query, Answer> returned answer
        and reply == protocol.format_answer(answer))
      or (last state_machine.look_up<Desk, Command, Query, Answer, Refusal, Report> returned report
        and reply == protocol.format_report(report))
  }

  {
    match try protocol.parse(line, Clock.now()) {
      :command(command) => protocol.format_answer(state_machine.execute(Engine, command))
      :query(query) => {
        connection.reserve_memory(max_report_memory)
        protocol.format_report(state_machine.look_up(Engine, query))
      }
    }
  } catch e {
    match e {
      Refusal(reason) => protocol.format_refusal(reason)
      error.Error { status: 507, .. } => "ERR no_room\n"
      error.Error(_) => "ERR try_again\n"
      listener.EndReason(reason) => fail reason
    }
  }
}

pub fn send_goodbye(socket: net.Conn, reason: listener.EndReason) {
  match reason {
    :full | :draining => _ = Net.write(socket, "ERR try_again\n")
    :too_long => _ = Net.write(socket, "ERR bad_request\n")
    :idle | :stopped(_) | :closed | :aborted => {}
  }
}
