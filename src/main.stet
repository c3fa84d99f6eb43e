// survey-desk --listen HOST:PORT [--data DIR]
//
// Keeps the readings of a pipeline's test stations. README.md describes the protocol.
import cli
import error
import net
import system
import server/listener
import server/state_machine
import ./commands { Engine }
import ./desk
import ./queries
import ./talk

data Options is cli.Cli {
  listen: net.Address,  // where crews and engineers connect
  data: cli.File?,      // the folder that holds the records (data by default)
}

fn serve(address: net.Address) {
  has_listened = listener.serve(
    address.host,
    address.port,
    talk.options,
    port => Console.line("listening on {address.line_with_port(port)}"),
    connection => talk.handle_connection(edit connection),
    talk.send_goodbye,
  )
  if not has_listened { fail error.other("the listener didn't start") }
}

fn main() {
  system.private_file_modes()  // so that this machine's other users can't read what it saves
  options = cli.read<Options>("survey-desk")
  folder: Path = options.data?.path() else "data"
  with Engine = state_machine.new() {
    state_machine.run(
      Engine,
      folder,
      desk.new,
      execute: commands.execute,
      look_up: queries.look_up_if_fits,
      serve: () => serve(options.listen),
    )
  }
}
