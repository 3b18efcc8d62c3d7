// patterns --listen HOST:PORT
//
// Turns rhythm patterns into timed notes, with one stream for each voice. README.md describes the
// protocol.

import cli
import net
import tasks
import server/listener
import ./commands
import ./ensemble { Ensemble, Stage }
import ./talk

// Only the command that's meant to can have the ensemble do each of these. So a claim that the
// command makes about one covers all of its calls.
claim never uses Ensemble.open except [commands.open]
claim never uses Ensemble.close except [commands.close]
claim never uses Ensemble.grant except [commands.credit]
claim never uses Ensemble.set except [commands.set_or_cue]
claim never uses Ensemble.show except [commands.show]
claim never uses Ensemble.cancel except [commands.cancel, commands.clear]
claim never uses Ensemble.clear_next except [commands.clear]

data Options is cli.Cli {
  listen: net.Address,  // where players and performers connect
}

// The exit code is 2 for a bad option, and 1 for any other failure.
fn main() {
  Options { listen: address } = cli.read<Options>("patterns")
  with Stage = ensemble.new() {
    has_listened = listener.serve(
      address.host,
      address.port,
      talk.options(),
      port => Console.line("listening on {address.line_with_port(port)}"),
      connection => talk.handle_connection(edit connection),
      talk.send_goodbye,
    )
    if not has_listened { tasks.quit(1) }
  }
}
