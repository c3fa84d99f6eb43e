// Handles one connection: it reads each line, and replies once what the reply reports is on disk.
import error
import net
import server/listener
import server/state_machine
import ./commands { Answer, Command, Engine }
import ./desk { Desk }
import ./protocol
import ./queries { Inquiry, Outcome, Query, Report }
import ./refusal { Refusal }
import ./wording

const max_line_size = 1024

// The engine's errors have HTTP's statuses. It gives this one, Insufficient Storage, if the disk or
// the memory had no room for a command, which then had no effect. Other errors leave that unknown.
const no_room_status = 507

// This is under 64 KB, which the listener grants without a wait.
const short_report_memory = 60 << 10

pub const options: listener.Options = listener.Options { shutdown_timeout: 30s }

pub fn handle_connection(edit connection: listener.Connection) {
  // Each line is run as it was read, and only once the one before it has had its reply.
  claim before respond(_, asked) {
    last listener.Connection.read_line returned line
      and asked == line
      and listener.Connection.read_line.calls.size == listener.Connection.send.calls.size + 1
      and respond.calls.size == listener.Connection.send.calls.size
      and respond never returned none
  }

  // The client gets that line's whole reply.
  claim before listener.Connection.send(_, sent) {
    last respond returned reply and sent == (reply else wording.trouble(:bad_request))
  }

  loop {
    // Every line so far has been run and answered.
    invariant listener.Connection.read_line.calls.size == listener.Connection.send.calls.size
    invariant respond.calls.size == listener.Connection.send.calls.size

    connection.mark_idle()  // A shutdown doesn't wait for a connection that is between requests.
    line = connection.read_line(max_line_size)

    // The client may be speaking some other protocol, so its later lines mustn't be run.
    reply = respond(edit connection, line)
      else return connection.send(protocol.format_trouble(:bad_request))
    connection.send(reply)
    connection.flush()  // The next request may wait for the disk.
  }
}

// Returns none for a line that isn't a request.
fn respond(edit connection: listener.Connection, line: [u8]) -> Text? {
  // The engine is asked just what the client asked.
  claim before protocol.parse(asked, now) {
    asked == line and last Clock.now returned time and time == now
  }

  claim before run_command(command) {
    last protocol.parse returned some(request) and request == :command(command)
  }

  claim before run_inquiry(inquiry) {
    last protocol.parse returned some(request) and request == :query(inquiry.query)
  }

  claim never uses state_machine.execute except [run_command]
  claim never uses state_machine.look_up except [run_inquiry]

  // Any reply but an error is the engine's own answer, which it gives once the change is on disk.
  claim if succeeds and result is some(reply) and not reply.starts_with("ERR ") {
    (last run_command returned answer and reply == protocol.format_answer(answer))
      or (last run_inquiry returned outcome
        and outcome is :ready(report)
        and reply == protocol.format_report(report))
  }

  // A command's answer or refusal is passed on, so an error never hides a change that was made.
  claim every run_command returned answer { succeeds and result == protocol.format_answer(answer) }

  claim every run_command failed problem {
    succeeds and result is some(reply) and match problem {
      Refusal(reason) => reply == wording.refusal(reason)
      error.Error(cause) => reply == wording.engine_failure(cause)
    }
  }

  claim every protocol.parse failed reason {
    succeeds and result is some(reply) and reply == wording.refusal(reason)
  }

  claim every fetch_report returned report { succeeds and result == protocol.format_report(report) }

  // Want of memory never ends the connection, whose goodbye would tell the client to try again. The
  // client is told that its report is too long, and is told so for no other reason.
  claim if fails listener.EndReason(reason) { reason is not :full }
  claim (succeeds and result is some(reply) and reply == wording.trouble(:report_too_long))
    == (listener.Connection.reserve_memory failed :full)

  // A valid request is never turned down untried, and no command is run twice.
  claim after protocol.parse returned some(:command(_)) { run_command.calls.size == 1 }

  claim after protocol.parse returned some(:query(_)) { fetch_report called }

  {
    match try protocol.parse(line, Clock.now()) {
      :command(command) => protocol.format_answer(run_command(command))
      :query(query) => protocol.format_report(fetch_report(edit connection, query))
    }
  } catch e {
    match e {
      Refusal(reason) => protocol.format_refusal(reason)
      error.Error(problem) if problem.status == no_room_status => protocol.format_trouble(:no_room)
      error.Error(_) => protocol.format_trouble(:try_again)
      listener.EndReason(:full) => protocol.format_trouble(:report_too_long)
      listener.EndReason(reason) => fail reason
    }
  }
}

// The engine is only called by these two, which pass on just what they're given and what it
// answers. So other claims can name them, and needn't spell out the engine's type arguments.
fn run_command(take command: Command) -> Answer {
  claim before state_machine.execute<Desk, Command>(_, sent) { sent == old command }
  claim state_machine.execute.calls.size == 1
  claim every state_machine.execute<Desk, Command, Inquiry, Answer> returned answer {
    succeeds and result == answer
  }

  claim if succeeds { state_machine.execute returned _ }
  claim never uses state_machine.look_up

  state_machine.execute(Engine, command)
}

fn run_inquiry(take inquiry: Inquiry) -> Outcome {
  claim before state_machine.look_up<Desk, Command, Inquiry>(_, sent) { sent == old inquiry }
  claim if succeeds {
    last state_machine.look_up<Desk, Command, Inquiry, Answer, Refusal, Outcome> returned outcome
      and result == outcome
  }

  claim never uses state_machine.execute

  state_machine.look_up(Engine, inquiry)
}

// A report's copy of the records and its text take this much, as measured with the longest names.
table memory_per_line(query: Query) -> Int {
  :history(_)      => 512
  :audit(_)        => 1280
  :deficient(_, _) => 320
}

// Waits for as much memory as this report needs, which only the engine can tell.
fn fetch_report(edit connection: listener.Connection, query: Query) -> Report {
  // The engine never makes a report that there's no memory for.
  claim before run_inquiry(inquiry) {
    last listener.Connection.reserve_memory(_, size) returned _
      and size >= inquiry.max_lines * memory_per_line(query)
  }

  claim never uses state_machine.look_up except [run_inquiry]

  var max_lines = short_report_memory / memory_per_line(query)
  loop {
    connection.reserve_memory(max_lines * memory_per_line(query))
    match take run_inquiry(Inquiry { query, max_lines }) {
      :ready(report) => return report
      :too_long(line_count) => max_lines = line_count + line_count / 16  // It may grow meanwhile.
    }
  }
}

// A shutdown ends a connection between requests, when there's nothing to reply to.
pub fn send_goodbye(socket: net.Conn, reason: listener.EndReason) {
  match reason {
    :full => _ = Net.write(socket, protocol.format_trouble(:try_again))
    :too_long => _ = Net.write(socket, protocol.format_trouble(:bad_request))
    :idle | :draining | :stopped(_) | :closed | :aborted => {}
  }
}
