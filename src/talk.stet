// Handles one connection: it reads each line, carries out the call, and sends the replies.
import net
import shared_state
import tasks
import server/listener
import ./calls { ClientId }
import ./ensemble { Stage }
import ./name { Name }
import ./protocol { Command }
import ./refusal { Refusal }

const max_line_size = 4096

// The tag of a line that doesn't answer any call.
const no_tag = "*"

pub const options: listener.Options = listener.Options {
  read_timeout: 60s,
  shutdown_timeout: 4s,
  files_per_connection: 0,
  limits: tasks.Limits { cpu: :per_slice(10s), memory: 16 << 20 },
}

// However the connection ends, even in a panic, dropping this closes the client's voices.
unique type Client { id: ClientId } cleanup leave(id)

fn leave(client: ClientId) {
  shared_state.change(Stage, (stage, tx) => stage.leave(edit tx, client))
}

pub fn handle_connection(edit connection: listener.Connection) {
  connection.mark_idle()
  first_line = connection.read_line(max_line_size).utf8_lossy()

  // A client that doesn't begin with a command may be speaking some other protocol. Later mistakes
  // only get an ERR, since closing the connection would silence its voices.
  if not protocol.is_command(first_line) {
    return refuse(edit connection, no_tag, :unknown_command)
  }

  client = Client { id: shared_state.change(Stage, (stage, _) => stage.join()) }
  connection.idle_timeout = forever  // Performers pause to listen. TCP keepalive drops a dead one.
  answer(edit connection, client.id, first_line)
  loop {
    connection.mark_idle()
    line = connection.read_line(max_line_size) catch :too_long {
      refuse_long_line(edit connection)
      continue
    }

    answer(edit connection, client.id, line.utf8_lossy())
  }
}

fn answer(edit connection: listener.Connection, client: ClientId, line: Str) {
  if line.is_blank() { return }
  tag = protocol.tag_of(line) else return refuse(edit connection, no_tag, :unknown_command)
  run(edit connection, client, tag, protocol.parse_command(line)) catch Refusal(refusal) {
    refuse(edit connection, tag, refusal)
  }
}

fn run(edit connection: listener.Connection, client: ClientId, tag: Str, command: Command) {
  match command {
    :open(voice, first_bar) => {
      bar = shared_state.change(Stage, (stage, _) => stage.open(client, voice, first_bar))
      connection.send("{tag} OK {bar}\n")
    }
    :credit(voice, amount) => {
      end = shared_state.change(Stage, (stage, _) => stage.grant(client, voice, amount))
      stream(client, voice)
      connection.send("{tag} OK {end}\n")
    }
    :close(voice) => {
      shared_state.change(Stage, (stage, tx) => stage.close(edit tx, client, voice))
      connection.send("{tag} OK\n")
    }
  }
}

// Spends all of a voice's credit. It goes a bar at a time, so that other clients get their turn
// during a long grant.
fn stream(client: ClientId, voice: Name) {
  while shared_state.change(Stage, (stage, tx) => stage.advance(edit tx, client, voice))
      is not none {
    if not tasks.yield_now() { fail listener.EndReason.aborted }
  }
}

fn refuse(edit connection: listener.Connection, tag: Str, refusal: Refusal) {
  connection.send("{tag} ERR {refusal.describe()}\n")
}

fn refuse_long_line(edit connection: listener.Connection) {
  tag = protocol.tag_of(connection.buffered().first_items(max_line_size).utf8_lossy())
  connection.skip_line()
  refuse(edit connection, tag else no_tag, :line_too_long)
}

// The listener calls this whenever a connection ends, unless handle_connection returned normally.
pub fn send_goodbye(socket: net.Conn, reason: listener.EndReason) {
  why = match reason {
    :full => "the server is full"
    :draining => "the server is shutting down"
    :idle => "no whole line arrived in time"
    :too_long => "the first line is too long"
    :stopped(_) | :closed | :aborted => return
  }

  _ = Net.write(socket, "{no_tag} BYE {why}\n")
}
