// Checks the built server at the largest sizes that it allows, and in what only real sockets show.
import net
import tasks
import ./harness { Client, max_line_size, with_server }

// Plays a pattern in the last bars of time, where the numbers are largest.
fn check_pattern(edit client: Client, pattern: Str, bars: Int, notes_per_bar: Int) {
  first = 1_000_000_000 - bars
  client.call("1 OPEN solo {first}", "1 OK {first}")
  client.call("2 SET solo = {pattern}", "2 WAIT {first}")
  client.send("3 CREDIT solo {bars}")
  notes = client.read_to("2 OK {first}") + client.read_to("3 OK 1000000000")
  if notes != bars * notes_per_bar { panic("{pattern.first_bytes(20)} had {notes} notes") }
  client.call("4 CLOSE solo", "4 OK")
}

fn check_largest_patterns(port: net.Port) {
  var client = Client(port)
  room = max_line_size - "2 SET solo = ".size
  check_pattern(edit client, "a*9999", 1024, 9999)
  check_pattern(edit client, "a(4999,9999)", 16, 4999)
  check_pattern(edit client, "{"s".repeat(32)}*4999, {"t".repeat(32)}*4997", 16, 9996)
  check_pattern(edit client, "a" + " a".repeat(room / 2), 16, room / 2 + 1)
  check_pattern(edit client, "a" + "*1".repeat(room / 2), 16, 1)
}

// Opens as many voices as the server allows, and has a performer switch each player's at once.
fn check_most_voices(port: net.Port) {
  var players = List.filled_by(16, _ => Client(port)), performer = Client(port)
  for p, edit player in players {
    for v in 0..256 { player.call("1 OPEN {p}.{v}", "1 OK 0") }
    player.call("2 OPEN extra", "2 ERR limit too many voices are open")
    parts = List.filled_by(256, v => "{p}.{v} = bd(3,8), hh*8")
    performer.call("set-{p} SET {parts.join(";")}", "set-{p} WAIT 0")
  }

  performer.call("1 OPEN extra", "1 ERR limit too many voices are open")
  tasks.each(edit players, (p, player) => {
    for v in 0..256 { player.send("3 CREDIT {p}.{v} 4") }
    for _ in 0..256 {
      if player.read_to("3 OK 4") != 44 { panic("player {p} got the wrong notes") }
    }
  })

  finished = List.filled_by(16, _ => performer.connection.read_line(max_line_size).utf8_lossy())
  if finished.sorted() != List.filled_by(16, p => "set-{p} OK 0").sorted() {
    panic("the edits finished with {finished}")
  }
}

fn check_most_connections(port: net.Port, most: Int) {
  var clients = List<Client>()
  for n in 0..=most {
    var client = Client(port)
    client.call("1 OPEN v{n} 0", if n < most { "1 OK 0" } else { "* BYE the server is full" })
    clients.push(client)
  }
}

// A long credit lets other clients in between its bars, even if it never has to wait for its
// socket. Work takes no time on the simulated network, so only the built server can show this.
fn check_busy_player(port: net.Port) {
  var player = Client(port), performer = Client(port)
  player.call("1 OPEN busy 0", "1 OK 0")
  performer.call("1 SET busy = ~*9999", "1 WAIT 0")
  for _ in 0..256 { player.send("2 CREDIT busy 1024") }
  player.connection.flush()
  _ = performer.read_to("1 OK 0")

  // A new voice starts at the busy one's next bar, which should seldom be the end of a credit.
  bars = List.filled_by(8, v => {
    reply = performer.ask("2 OPEN new{v}")
    reply.trim_prefix("2 OK ").to_int() else panic("got {reply}")
  })

  if bars.all(bar => bar % 1024 == 0) { panic("others only got in at bars {bars}") }

  performer.send("3 SET busy = ~")
  performer.connection.flush()
  for credit in 1..=256 { _ = player.read_to("2 OK {credit * 1024}") }
}

// A client that closes its sending side gets its replies, and then has disconnected. A scene can't
// close just one side.
fn check_half_closing(port: net.Port) {
  var client = Client(port), other = Client(port)
  client.send("1 OPEN drums\n2 SET drums = bd\n3 CREDIT drums 1\n4 SET drums = sn")
  client.stop_sending()
  for line in ["1 OK 0", "2 WAIT 0", "3 NOTE drums 0 1 bd", "2 OK 0", "3 OK 1", "4 WAIT 1"] {
    client.expect_line(line)
  }

  client.expect_end()
  other.call("1 OPEN drums", "1 OK 0")
}

fn main() {
  with_server(port => check_largest_patterns(port))
  with_server(port => check_most_voices(port))
  with_server("64M", port => check_most_connections(port, 56))
  with_server(port => check_busy_player(port))
  with_server(port => check_half_closing(port))
}
