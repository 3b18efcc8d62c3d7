// Checks the built server when its memory, or a connection's, is full.
import net
import ./harness { Client, max_line_size, with_server }

// Opens voices and gives them long patterns, until the server refuses one.
fn fill_memory(edit client: Client) {
  pattern = "a ".repeat(4000)
  for v in 0..256 {
    client.call("1 OPEN full{v} 0", "1 OK 0")
    if not client.try_set("full{v}", pattern, 0) { return }
  }

  panic("the server's memory never filled")
}

// Once patterns have filled the server's memory, it refuses more, and what's there still plays.
fn check_full_memory(port: net.Port) {
  var client = Client(port)
  fill_memory(edit client)
  client.send("3 CREDIT full0 1")
  notes = client.read_to("2 OK 0") + client.read_to("3 OK 1")
  if notes != 4000 { panic("a full server sent {notes} notes") }
}

// Six players of 256 voices each, whose names are short enough for one SET to have them all.
type Crowd { players: List<Client>, names: List<Text> }

fn Crowd.new(port: net.Port) -> Crowd {
  letters = "abcdefghijklmnopqrstuvwxyzABCDEFGHIJKLMNOPQRSTUVWXYZ".char_list()
  names = List.filled_by(6 * 256, n => "{letters[n / letters.size]}{letters[n % letters.size]}")
  var players = List.filled_by(6, _ => Client(port))
  for n, name in names { players[n / 256].call("1 OPEN {name} 0", "1 OK 0") }
  Crowd { players, names }
}

// Leaves 256 calls unfinished, each of which names the whole crowd and waits only for one of the
// soloist's voices. Together they're larger than a connection's memory.
fn make_wide_calls(crowd: Crowd, edit soloist: Client, edit performer: Client) {
  everyone = crowd.names.map(name => "{name}=a").join(";")
  for v in 0..256 {
    soloist.call("1 OPEN solo{v} 0", "1 OK 0")
    performer.call("{v} SET solo{v}=a;{everyone}", "{v} WAIT 0")
  }

  performer.call("last SET {everyone}", "last WAIT 0")
}

// Reads the answers to those calls, in any order.
fn expect_wide_calls_missed(crowd: Crowd, edit performer: Client, outcome: Str) {
  others = crowd.names.map(name => "{name}=replaced").join(" ")
  answers = List.filled_by(256, _ => performer.connection.read_line(4 * max_line_size).utf8_lossy())
  expected = List.filled_by(256, v => "{v} MISSED 0 solo{v}={outcome} {others}")
  if answers.sorted() != expected.sorted() { panic("the wide calls weren't each {outcome} once") }
}

// However much is waiting for a player, its voices close and the calls finish when it disconnects.
fn check_leaving_wide_calls(port: net.Port) {
  crowd = Crowd(port)
  var soloist = Client(port), performer = Client(port)
  make_wide_calls(crowd, edit soloist, edit performer)
  _ = take soloist
  expect_wide_calls_missed(crowd, edit performer, "closed")
  performer.call("1 OPEN solo0 0", "1 OK 0")
}

// An edit that would replace too much at once is refused. It changes nothing, its caller stays
// connected, and the same voices can be switched a few at a time.
fn check_replacing_wide_calls(port: net.Port) {
  crowd = Crowd(port)
  var soloist = Client(port), performer = Client(port)
  make_wide_calls(crowd, edit soloist, edit performer)
  parts = List.filled_by(256, v => "solo{v}=b")
  soloist.call("2 SET {parts.join(";")}", "2 ERR limit that would replace too many edits at once")
  for some_parts in parts.chunks(16) { soloist.call("3 SET {some_parts.join(";")}", "3 WAIT 0") }
  expect_wide_calls_missed(crowd, edit performer, "replaced")
}

// Opens the voice `solo`, and has as many calls wait for it as can. Each is for a different bar,
// names the whole crowd, and waits for no other voice. They're tagged with their bars.
fn queue_wide_calls(port: net.Port, crowd: Crowd, edit soloist: Client, edit performer: Client) {
  everyone = crowd.names.map(name => "{name}=a").join(";")
  soloist.call("1 OPEN solo 0", "1 OK 0")
  performer.call("1 OPEN lead 0", "1 OK 0")
  for bar in 0..16 {
    performer.call("{bar} SET solo=a*9999;lead=~;{everyone}", "{bar} WAIT {bar}")
    performer.call("move CREDIT lead 1", "move OK {bar + 1}")

    // The crowd's edits are replaced as it goes, so that a small server has room for them.
    var guest = Client(port)
    guest.call("1 SET {everyone}", "1 WAIT 0")
  }
}

// The tag, the name and the sound are as long as they can be, and so are the times.
const long_tag = "t".repeat(32)
const long_sound = "s".repeat(32)
const late_bar = 999_990_000

// Returns a client whose one voice is at the late bar, so that others can be opened there. It has
// to be the server's first voice.
fn open_late_voice(port: net.Port) -> Client {
  var client = Client(port)
  client.call("1 OPEN late {late_bar}", "1 OK {late_bar}")
  client
}

// A player whose one voice has the longest bars that there are to send.
type LoudPlayer { client: Client, voice: Text, bar: Int = late_bar }

// Returns none if the server has no room for another connection, or for its pattern.
fn join_loudly(port: net.Port, number: Int) -> LoudPlayer? {
  var client = Client(port)
  voice = number.zero_pad(32)
  reply = client.ask("1 OPEN {voice} {late_bar}")
  if reply == "* BYE the server is full" { return none }
  if reply != "1 OK {late_bar}" { panic("got {reply}") }

  if not client.try_set(voice, "{long_sound}*9999", late_bar) { return none }
  LoudPlayer { client, voice }
}

// Grants far more credit than its socket has room for, and reads nothing. The further calls fill
// the connection's input as well.
fn LoudPlayer.stall(edit self) {
  @client.connection.send("{long_tag} CREDIT {@voice} 1024\n".repeat(400))
  @client.connection.flush()
}

fn LoudPlayer.play_bar(edit self) {
  @client.send("{long_tag} CREDIT {@voice} 1")
  var notes = if @bar == late_bar { @client.read_to("2 OK {late_bar}") } else { 0 }
  @bar += 1
  notes += @client.read_to("{long_tag} OK {@bar}")
  if notes != 9999 { panic("bar {@bar - 1} had {notes} notes") }
}

fn expect_connected(edit asker: Client, players: [LoudPlayer]) {
  for player in players {
    asker.call("3 OPEN {player.voice}", "3 ERR already-open {player.voice} has a player")
  }
}

// Whatever the server lets in, it can carry. With all the connections and patterns that it accepts,
// and all but a few of its players stalled, those few can still play and close their voices, and
// nobody is disconnected.
fn check_stalled_players(port: net.Port, at_least: Int) {
  var filler = open_late_voice(port)
  crowd = Crowd(port)
  var soloist = Client(port), performer = Client(port)
  queue_wide_calls(port, crowd, edit soloist, edit performer)

  var others = List<LoudPlayer>()
  while join_loudly(port, others.size) is some(other) { others.push(other) }
  if others.size < at_least {
    panic("the server only had room for {others.size} more players")
  }

  var player = others.remove(0)
  fill_memory(edit filler)

  for edit other in others {
    other.stall()
    player.play_bar()
  }

  soloist.call("2 CLOSE solo", "2 OK")
  expect_connected(edit soloist, others)
}

// Takes every connection, pattern and voice that the server still has room for, and has all of the
// new players in the middle of their longest bars. That's when they hold the most memory.
fn fill_server(port: net.Port, edit filler: Client) -> List<LoudPlayer> {
  var others = List<LoudPlayer>()
  while join_loudly(port, others.size) is some(other) { others.push(other) }
  fill_memory(edit filler)
  for edit other in others {
    for v in 0..256 {
      reply = other.client.ask("1 OPEN {other.voice[4..]}.{v.zero_pad(3)} 0")
      if reply == "1 ERR limit too many voices are open" { break }
      if reply != "1 OK 0" { panic("got {reply}") }
    }
  }

  for edit other in others { other.stall() }
  for edit other in others { _ = other.client.connection.read_line(max_line_size) }
  others
}

// Every way that a voice's waiting edits can end without a SET.
type Ending = disconnect | close | play

// A full server only refuses what would add to it. Everything else still works, even where it costs
// the most and at the busiest moment, and nobody is disconnected.
fn check_ending_on_full_server(port: net.Port, ending: Ending) {
  var filler = open_late_voice(port)
  crowd = Crowd(port)
  var soloist = Client(port), performer = Client(port)
  queue_wide_calls(port, crowd, edit soloist, edit performer)
  others = fill_server(port, edit filler)
  match ending {
    :disconnect => { _ = take soloist }
    :close => soloist.call("2 CLOSE solo", "2 OK")
    :play => {
      soloist.send("2 CREDIT solo 16")
      if soloist.read_to("2 OK 16") != 16 * 9999 { panic("a full server lost some notes") }
      soloist.call("3 CLOSE solo", "3 OK")
    }
  }

  outcome = if ending is :play { "playing" } else { "closed" }
  replaced = crowd.names.map(name => "{name}=replaced").join(" ")
  for bar in 0..16 {
    _ = performer.read_to("{bar} MISSED {bar} solo={outcome} lead=playing {replaced}")
  }

  performer.call("1 OPEN solo 0", "1 OK 0")
  expect_connected(edit performer, others)
}

fn main() {
  with_server(port => check_full_memory(port))
  with_server("256M", port => check_leaving_wide_calls(port))
  with_server("256M", port => check_replacing_wide_calls(port))
  memories: List<Setting> = ["20M", "32M", "48M", "64M", "128M"]
  for memory in memories {
    for ending in Ending.all {
      with_server(memory, port => check_ending_on_full_server(port, ending))
    }
  }

  with_server("48M", port => check_stalled_players(port, at_least: 24))
  with_server("72M", port => check_stalled_players(port, at_least: 48))
}
