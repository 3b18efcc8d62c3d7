// Checks the built server over real sockets, at the largest sizes that it allows. The program's
// path is in PROGRAM, and a free port is in PORT.
import exec
import net
import settings
import tasks
import unix
import server/listener

const max_line_size = 8192

type Client { socket: net.Conn, connection: listener.Connection }

fn Client.new(port: net.Port) -> Client {
  socket = net.connect("127.0.0.1", port)
  connection = listener.wrap_outgoing(socket.id(), 60s)
  Client { socket, connection }
}

fn Client.send(edit self, line: Str) { @connection.send("{line}\n") }

// Reads as far as the next line that isn't a note, which has to be `expected`. Returns the number
// of notes before it.
fn Client.read_to(edit self, expected: Str) -> Int {
  var notes = 0
  loop {
    line = @connection.read_line(4 * max_line_size)
    if line == expected.bytes { return notes }
    if not line.contains(" NOTE ") { panic("expected {expected}, but got {line.utf8_lossy()}") }
    notes += 1
  }
}

fn Client.call(edit self, line: Str, expected: Str) {
  @send(line)
  if @read_to(expected) != 0 { panic("{line} got notes") }
}

// Returns the first line of the reply.
fn Client.ask(edit self, line: Str) -> Text {
  @send(line)
  @connection.read_line(max_line_size).utf8_lossy()
}

// Returns false if the server's memory is full. Otherwise the edit has to wait for `bar`.
fn Client.try_set(edit self, voice: Str, pattern: Str, bar: Int) -> Bool {
  reply = @ask("2 SET {voice} = {pattern}")
  if reply == "2 ERR limit the server has no room for more patterns" { return false }
  if reply != "2 WAIT {bar}" { panic("got {reply}") }
  true
}

// Plays a pattern in the last bars of time, where the numbers are largest.
fn check_pattern(edit client: Client, pattern: Str, bars: Int, notes_per_bar: Int) {
  first = 1_000_000_000 - bars
  client.call("1 OPEN solo {first}", "1 OK {first}")
  client.call("2 SET solo = {pattern}", "2 WAIT {first}")
  client.send("3 CREDIT solo {bars}")
  notes = client.read_to("2 OK {first}") + client.read_to("3 OK 1000000000")
  if notes != bars * notes_per_bar { panic("{pattern.first_bytes(20)} had {notes} notes") }
  client.call("4 CLOSE solo", "4 OK")
}

fn check_largest_patterns(port: net.Port) {
  var client = Client(port)
  room = max_line_size - "2 SET solo = ".size
  check_pattern(edit client, "a*9999", 1024, 9999)
  check_pattern(edit client, "a(4999,9999)", 16, 4999)
  check_pattern(edit client, "{"s".repeat(32)}*4999, {"t".repeat(32)}*4997", 16, 9996)
  check_pattern(edit client, "a" + " a".repeat(room / 2), 16, room / 2 + 1)
  check_pattern(edit client, "a" + "*1".repeat(room / 2), 16, 1)
}

// Opens as many voices as the server allows, and has a performer switch each player's at once.
fn check_most_voices(port: net.Port) {
  var players = List.filled_by(16, _ => Client(port)), performer = Client(port)
  for p, edit player in players {
    for v in 0..256 { player.call("1 OPEN {p}.{v}", "1 OK 0") }
    player.call("2 OPEN extra", "2 ERR limit too many voices are open")
    parts = List.filled_by(256, v => "{p}.{v} = bd(3,8), hh*8")
    performer.call("set-{p} SET {parts.join(";")}", "set-{p} WAIT 0")
  }

  performer.call("1 OPEN extra", "1 ERR limit too many voices are open")
  tasks.each(edit players, (p, player) => {
    for v in 0..256 { player.send("3 CREDIT {p}.{v} 4") }
    for _ in 0..256 {
      if player.read_to("3 OK 4") != 44 { panic("player {p} got the wrong notes") }
    }
  })

  finished = List.filled_by(16, _ => performer.connection.read_line(max_line_size).utf8_lossy())
  if finished.sorted() != List.filled_by(16, p => "set-{p} OK 0").sorted() {
    panic("the edits finished with {finished}")
  }
}

fn check_most_connections(port: net.Port, most: Int) {
  var clients = List<Client>()
  for n in 0..=most {
    var client = Client(port)
    client.call("1 OPEN v{n} 0", if n < most { "1 OK 0" } else { "* BYE the server is full" })
    clients.push(client)
  }
}

// Opens voices and gives them long patterns, until the server refuses one.
fn fill_memory(edit client: Client) {
  pattern = "a ".repeat(4000)
  for v in 0..256 {
    client.call("1 OPEN full{v} 0", "1 OK 0")
    if not client.try_set("full{v}", pattern, 0) { return }
  }

  panic("the server's memory never filled")
}

// Once patterns have filled the server's memory, it refuses more, and what's there still plays.
fn check_full_memory(port: net.Port) {
  var client = Client(port)
  fill_memory(edit client)
  client.send("3 CREDIT full0 1")
  notes = client.read_to("2 OK 0") + client.read_to("3 OK 1")
  if notes != 4000 { panic("a full server sent {notes} notes") }
}

// A long credit lets other clients in between its bars, even if it never has to wait for its
// socket. Work takes no time on the simulated network, so only the built server can show this.
fn check_busy_player(port: net.Port) {
  var player = Client(port), performer = Client(port)
  player.call("1 OPEN busy 0", "1 OK 0")
  performer.call("1 SET busy = ~*9999", "1 WAIT 0")
  for _ in 0..256 { player.send("2 CREDIT busy 1024") }
  player.connection.flush()
  _ = performer.read_to("1 OK 0")

  // A new voice starts at the busy one's next bar, which should seldom be the end of a credit.
  bars = List.filled_by(8, v => {
    reply = performer.ask("2 OPEN new{v}")
    reply.trim_prefix("2 OK ").to_int() else panic("got {reply}")
  })

  if bars.all(bar => bar % 1024 == 0) { panic("others only got in at bars {bars}") }

  performer.send("3 SET busy = ~")
  performer.connection.flush()
  for credit in 1..=256 { _ = player.read_to("2 OK {credit * 1024}") }
}

// Six players of 256 voices each, whose names are short enough for one SET to have them all.
type Crowd { players: List<Client>, names: List<Text> }

fn Crowd.new(port: net.Port) -> Crowd {
  letters = "abcdefghijklmnopqrstuvwxyzABCDEFGHIJKLMNOPQRSTUVWXYZ".char_list()
  names = List.filled_by(6 * 256, n => "{letters[n / letters.size]}{letters[n % letters.size]}")
  var players = List.filled_by(6, _ => Client(port))
  for n, name in names { players[n / 256].call("1 OPEN {name} 0", "1 OK 0") }
  Crowd { players, names }
}

// Leaves 256 calls unfinished, each of which names the whole crowd and waits only for one of the
// soloist's voices. Together they're larger than a connection's memory.
fn make_wide_calls(crowd: Crowd, edit soloist: Client, edit performer: Client) {
  everyone = crowd.names.map(name => "{name}=a").join(";")
  for v in 0..256 {
    soloist.call("1 OPEN solo{v} 0", "1 OK 0")
    performer.call("{v} SET solo{v}=a;{everyone}", "{v} WAIT 0")
  }

  performer.call("last SET {everyone}", "last WAIT 0")
}

// Reads the answers to those calls, in any order.
fn expect_wide_calls_missed(crowd: Crowd, edit performer: Client, outcome: Str) {
  others = crowd.names.map(name => "{name}=replaced").join(" ")
  answers = List.filled_by(256, _ => performer.connection.read_line(4 * max_line_size).utf8_lossy())
  expected = List.filled_by(256, v => "{v} MISSED 0 solo{v}={outcome} {others}")
  if answers.sorted() != expected.sorted() { panic("the wide calls weren't each {outcome} once") }
}

// However much is waiting for a player, its voices close and the calls finish when it disconnects.
fn check_leaving_wide_calls(port: net.Port) {
  crowd = Crowd(port)
  var soloist = Client(port), performer = Client(port)
  make_wide_calls(crowd, edit soloist, edit performer)
  _ = take soloist
  expect_wide_calls_missed(crowd, edit performer, "closed")
  performer.call("1 OPEN solo0 0", "1 OK 0")
}

// An edit that would replace too much at once is refused. It changes nothing, its caller stays
// connected, and the same voices can be switched a few at a time.
fn check_replacing_wide_calls(port: net.Port) {
  crowd = Crowd(port)
  var soloist = Client(port), performer = Client(port)
  make_wide_calls(crowd, edit soloist, edit performer)
  parts = List.filled_by(256, v => "solo{v}=b")
  soloist.call("2 SET {parts.join(";")}", "2 ERR limit that would replace too many edits at once")
  for some_parts in parts.chunks(16) { soloist.call("3 SET {some_parts.join(";")}", "3 WAIT 0") }
  expect_wide_calls_missed(crowd, edit performer, "replaced")
}

// Opens the voice `solo`, and has as many calls wait for it as can. Each is for a different bar,
// names the whole crowd, and waits for no other voice. They're tagged with their bars.
fn queue_wide_calls(port: net.Port, crowd: Crowd, edit soloist: Client, edit performer: Client) {
  everyone = crowd.names.map(name => "{name}=a").join(";")
  soloist.call("1 OPEN solo 0", "1 OK 0")
  performer.call("1 OPEN lead 0", "1 OK 0")
  for bar in 0..16 {
    performer.call("{bar} SET solo=a*9999;lead=~;{everyone}", "{bar} WAIT {bar}")
    performer.call("move CREDIT lead 1", "move OK {bar + 1}")

    // The crowd's edits are replaced as it goes, so that a small server has room for them.
    var guest = Client(port)
    guest.call("1 SET {everyone}", "1 WAIT 0")
  }
}

// The tag, the name and the sound are as long as they can be, and so are the times.
const long_tag = "t".repeat(32)
const long_sound = "s".repeat(32)
const late_bar = 999_990_000

// A player whose one voice has the longest bars that there are to send.
type LoudPlayer { client: Client, voice: Text, bar: Int = late_bar }

// Returns none if the server has no room for another connection, or for its pattern.
fn join_loudly(port: net.Port, number: Int) -> LoudPlayer? {
  var client = Client(port)
  voice = number.zero_pad(32)
  reply = client.ask("1 OPEN {voice} {late_bar}")
  if reply == "* BYE the server is full" { return none }
  if reply != "1 OK {late_bar}" { panic("got {reply}") }

  if not client.try_set(voice, "{long_sound}*9999", late_bar) { return none }
  LoudPlayer { client, voice }
}

// Grants far more credit than its socket has room for, and reads nothing. The further calls fill
// the connection's input as well.
fn LoudPlayer.stall(edit self) {
  @client.connection.send("{long_tag} CREDIT {@voice} 1024\n".repeat(400))
  @client.connection.flush()
}

fn LoudPlayer.play_bar(edit self) {
  @client.send("{long_tag} CREDIT {@voice} 1")
  var notes = if @bar == late_bar { @client.read_to("2 OK {late_bar}") } else { 0 }
  @bar += 1
  notes += @client.read_to("{long_tag} OK {@bar}")
  if notes != 9999 { panic("bar {@bar - 1} had {notes} notes") }
}

fn expect_connected(edit asker: Client, players: [LoudPlayer]) {
  for player in players {
    asker.call("3 OPEN {player.voice}", "3 ERR already-open {player.voice} has a player")
  }
}

// Whatever the server lets in, it can carry. With all the connections and patterns that it accepts,
// and all but a few of its players stalled, those few can still play and close their voices, and
// nobody is disconnected.
fn check_stalled_players(port: net.Port, at_least: Int) {
  crowd = Crowd(port)
  var soloist = Client(port), performer = Client(port), filler = Client(port)
  queue_wide_calls(port, crowd, edit soloist, edit performer)

  var others = List<LoudPlayer>()
  while join_loudly(port, others.size) is some(other) { others.push(other) }
  if others.size < at_least {
    panic("the server only had room for {others.size} more players")
  }

  var player = others.remove(0)
  fill_memory(edit filler)

  for edit other in others {
    other.stall()
    player.play_bar()
  }

  soloist.call("2 CLOSE solo", "2 OK")
  expect_connected(edit soloist, others)
}

// Takes every connection, pattern and voice that the server still has room for, and has all of the
// new players in the middle of their longest bars. That's when they hold the most memory.
fn fill_server(port: net.Port, edit filler: Client) -> List<LoudPlayer> {
  var others = List<LoudPlayer>()
  while join_loudly(port, others.size) is some(other) { others.push(other) }
  fill_memory(edit filler)
  for edit other in others {
    for v in 0..256 {
      reply = other.client.ask("1 OPEN {other.voice[4..]}.{v.zero_pad(3)} 0")
      if reply == "1 ERR limit too many voices are open" { break }
      if reply != "1 OK 0" { panic("got {reply}") }
    }
  }

  for edit other in others { other.stall() }
  for edit other in others { _ = other.client.connection.read_line(max_line_size) }
  others
}

// Every way that a voice's waiting edits can end without a SET.
type Ending = disconnect | close | play

// A full server only refuses what would add to it. Everything else still works, even where it costs
// the most and at the busiest moment, and nobody is disconnected.
fn check_ending_on_full_server(port: net.Port, ending: Ending) {
  crowd = Crowd(port)
  var soloist = Client(port), performer = Client(port), filler = Client(port)
  queue_wide_calls(port, crowd, edit soloist, edit performer)
  others = fill_server(port, edit filler)
  match ending {
    :disconnect => { _ = take soloist }
    :close => soloist.call("2 CLOSE solo", "2 OK")
    :play => {
      soloist.send("2 CREDIT solo 16")
      if soloist.read_to("2 OK 16") != 16 * 9999 { panic("a full server lost some notes") }
      soloist.call("3 CLOSE solo", "3 OK")
    }
  }

  outcome = if ending is :play { "playing" } else { "closed" }
  replaced = crowd.names.map(name => "{name}=replaced").join(" ")
  for bar in 0..16 {
    _ = performer.read_to("{bar} MISSED {bar} solo={outcome} lead=playing {replaced}")
  }

  performer.call("1 OPEN solo 0", "1 OK 0")
  expect_connected(edit performer, others)
}

fn with_server<E>(memory: Setting = "128M", check: fn(net.Port) fails E) {
  program = Env.get("PROGRAM") else panic("PROGRAM isn't set")
  port = settings.port("PORT") else panic("PORT isn't set")
  command = exec.any_program(program, ["--listen", "127.0.0.1:{port}"])
  start = exec.Start {
    output: :pipe,
    error: :inherit,
    settings: [exec.EnvVar { name: "STET_MEMORY", value: memory }],
  }

  :started(server) = exec.start(command, start) else panic("the server didn't start")
  if Exec.stream(server, :output)?.next() is none { panic("the server didn't start") }

  check(port)

  // On Windows, :term is a kill.
  stopped = exec.stop(server, :term, 10s)
  if stopped is not :exited(0) and Process.system() is not :windows {
    panic("the server didn't stop cleanly")
  }
}

fn main() {
  with_server(port => check_largest_patterns(port))
  with_server(port => check_most_voices(port))
  with_server("64M", port => check_most_connections(port, 56))
  with_server(port => check_full_memory(port))
  with_server(port => check_busy_player(port))
  with_server("256M", port => check_leaving_wide_calls(port))
  with_server("256M", port => check_replacing_wide_calls(port))
  memories: List<Setting> = ["20M", "32M", "48M", "64M", "128M"]
  for memory in memories {
    for ending in Ending.all {
      with_server(memory, port => check_ending_on_full_server(port, ending))
    }
  }

  with_server("48M", port => check_stalled_players(port, at_least: 24))
  with_server("72M", port => check_stalled_players(port, at_least: 48))
}
