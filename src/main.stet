// patterns --listen HOST:PORT
//
// Turns rhythm patterns into timed notes, with one stream for each voice. README.md describes the
// protocol.

import cli
import net
import tasks
import server/listener
import ./ensemble { Stage }
import ./talk

data Options is cli.Cli {
  listen: net.Address,  // where players and performers connect
}

// The exit code is 2 for a bad option, and 1 for any other failure.
fn main() {
  Options { listen: address } = cli.read<Options>("patterns")
  with Stage = ensemble.new() {
    has_listened = listener.serve(
      address.host,
      address.port,
      talk.options(),
      port => Console.line("listening on {address.line_with_port(port)}"),
      connection => talk.handle_connection(edit connection),
      talk.send_goodbye,
    )
    if not has_listened { tasks.quit(1) }
  }
}
