// Handles one connection: it reads each line, and passes on its command or refuses it.
import net
import shared_state
import server/listener
import ./budget
import ./calls { ClientId }
import ./commands
import ./ensemble { Ensemble, Stage }
import ./link
import ./protocol
import ./refusal { Refusal }

const max_line_size = 8192

// The tag of a line that doesn't answer any call.
const no_tag = "*"

pub fn options() -> listener.Options {
  listener.Options { ..budget.listener_options(), read_timeout: 60s, shutdown_timeout: 4s }
}

// However the connection ends, even in a panic, dropping this closes the client's voices.
unique type Client { id: ClientId } cleanup leave(id)

fn leave(client: ClientId) {
  claim before Ensemble.leave(_, _, leaver) { leaver == client }
  claim last Ensemble.leave returned true
  claim last shared_state.change<Ensemble, Bool>(_, _) returned true

  while not shared_state.change(Stage, (stage, tx) => stage.leave(edit tx, client)) {}
}

pub fn handle_connection(edit connection: listener.Connection) {
  // A connection only ever acts as the client that it joined as.
  claim before answer(_, id, _) { last Ensemble.join returned joined and id == joined }

  connection.mark_idle()
  first_line = connection.read_line(max_line_size).utf8_lossy()

  // A client that doesn't begin with a command may be speaking some other protocol. Later mistakes
  // only get an ERR, since closing the connection would silence its voices.
  if not protocol.is_command(first_line) {
    return refuse(edit connection, no_tag, :unknown_command)
  }

  client = Client { id: shared_state.change(Stage, (stage, _) => stage.join()) }
  connection.idle_timeout = forever  // Performers pause to listen.
  var its_link = link.watch(connection.socket)
  answer(edit connection, client.id, first_line)
  loop {
    commands.send_finished_calls(edit connection, client.id)
    connection.mark_idle()
    line = next_line(edit connection, client.id) catch :too_long {
      refuse_long_line(edit connection)
      continue
    }

    text = line?.utf8_lossy() else continue
    its_link.note_line(text)
    began = Clock.monotonic()
    answer(edit connection, client.id, text)
    if its_link.is_found_lost(Clock.monotonic() - began) { fail listener.EndReason.closed }
  }
}

// Returns none if one of the client's calls finishes before a line arrives.
fn next_line(edit connection: listener.Connection, client: ClientId) -> List<u8>? {
  connection.read_line_or(max_line_size, calls.notify_for(client), () => has_finished_call(client))
}

fn has_finished_call(client: ClientId) -> Bool {
  shared_state.read(Stage, stage => stage.has_finished_call(client))
}

fn answer(edit connection: listener.Connection, client: ClientId, line: Str) {
  // A call only acts as this client.
  claim before Ensemble.open(_, player, _, _) { player == client }
  claim before Ensemble.grant(_, player, _, _) { player == client }
  claim before Ensemble.advance(_, _, player, _) { player == client }
  claim before Ensemble.close(_, _, player, _) { player == client }
  claim Ensemble.leave never called

  // A line changes nothing unless all of it has been read without a mistake.
  claim before shared_state.change(_, _) { protocol.parse_command(line) returned _ }

  // A line that has been read is carried out once, as it was read.
  claim before commands.run(_, _, _, command) {
    last protocol.parse_command(line) returned asked and identical(command, asked)
  }

  claim commands.run.calls.size <= 1
  claim protocol.parse_command never returned _ or commands.run called

  if line.is_blank() { return }
  tag = protocol.tag_of(line) else return refuse(edit connection, no_tag, :unknown_command)
  commands.run(edit connection, client, tag, protocol.parse_command(line)) catch Refusal(refusal) {
    refuse(edit connection, tag, refusal)
  }
}

fn refuse(edit connection: listener.Connection, tag: Str, refusal: Refusal) {
  connection.send("{tag} ERR {refusal.describe()}\n")
}

fn refuse_long_line(edit connection: listener.Connection) {
  tag = protocol.tag_of(connection.buffered().first_items(max_line_size).utf8_lossy())
  connection.skip_line()
  refuse(edit connection, tag else no_tag, :line_too_long)
}

// The listener calls this whenever a connection ends, unless handle_connection returned normally.
pub fn send_goodbye(socket: net.Conn, reason: listener.EndReason) {
  why = match reason {
    :full => "the server is full"
    :draining => "the server is shutting down"
    :idle => "no whole line arrived in time"
    :too_long => "the first line is too long"
    :stopped(_) | :closed | :aborted => return
  }

  _ = Net.write(socket, "{no_tag} BYE {why}\n")
}
