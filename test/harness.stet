// Starts the built server for a script, and talks to it over real sockets. The program's path is in
// PROGRAM, and a free port is in PORT.
import exec
import net
import settings
import unix
import server/listener

pub const max_line_size = 8192
pub const no_room = "ERR limit the server has no room for more patterns"

pub type Client { socket: net.Conn, pub connection: listener.Connection }

pub fn Client.new(port: net.Port) -> Client {
  socket = net.connect("127.0.0.1", port)
  connection = listener.wrap_outgoing(socket.id(), 60s)
  Client { socket, connection }
}

pub fn Client.send(edit self, line: Str) { @connection.send("{line}\n") }

// Reads as far as the next line that isn't a note, which has to be `expected`. Returns the number
// of notes before it.
pub fn Client.read_to(edit self, expected: Str) -> Int {
  var notes = 0
  loop {
    line = @connection.read_line(4 * max_line_size)
    if line == expected.bytes { return notes }
    if not line.contains(" NOTE ") { panic("expected {expected}, but got {line.utf8_lossy()}") }
    notes += 1
  }
}

pub fn Client.call(edit self, line: Str, expected: Str) {
  @send(line)
  if @read_to(expected) != 0 { panic("{line} got notes") }
}

pub fn Client.expect_line(edit self, expected: Str) {
  line = @connection.read_line(4 * max_line_size)
  if line != expected.bytes { panic("expected {expected}, but got {line.utf8_lossy()}") }
}

pub fn Client.expect_reply(edit self, line: Str, reply: [Str]) {
  @send(line)
  for expected in reply { @expect_line(expected) }
}

pub fn Client.disconnect(self) { Net.close(@socket) }

// Closes the sending side, once all that has been sent is on its way.
pub fn Client.stop_sending(edit self) {
  @connection.flush()
  Net.shutdown(@socket)
}

pub fn Client.expect_end(edit self) {
  line = @connection.read_line(4 * max_line_size) catch :closed { return }
  panic("expected the connection to end, but got {line.utf8_lossy()}")
}

// Returns the first line of the reply.
pub fn Client.ask(edit self, line: Str) -> Text {
  @send(line)
  @connection.read_line(max_line_size).utf8_lossy()
}

// Returns false if the server's memory is full. Otherwise the edit has to wait for `bar`.
pub fn Client.try_set(edit self, voice: Str, pattern: Str, bar: Int) -> Bool {
  reply = @ask("2 SET {voice} = {pattern}")
  if reply == "2 {no_room}" { return false }
  if reply != "2 WAIT {bar}" { panic("got {reply}") }
  true
}

pub fn with_server<E>(memory: Setting = "128M", check: fn(net.Port) fails E) {
  program = Env.get("PROGRAM") else panic("PROGRAM isn't set")
  port = settings.port("PORT") else panic("PORT isn't set")
  command = exec.any_program(program, ["--listen", "127.0.0.1:{port}"])
  start = exec.Start {
    output: :pipe,
    error: :inherit,
    settings: [exec.EnvVar { name: "STET_MEMORY", value: memory }],
  }

  :started(server) = exec.start(command, start) else panic("the server didn't start")
  if Exec.stream(server, :output)?.next() is none { panic("the server didn't start") }

  check(port)

  // On Windows, :term is a kill.
  stopped = exec.stop(server, :term, 10s)
  if stopped is not :exited(0) and Process.system() is not :windows {
    panic("the server didn't stop cleanly")
  }
}
