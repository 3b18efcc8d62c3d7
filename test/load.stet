// The loads that a script can put on the built server, to fill it in each way that there is.
import net
import tasks
import ./harness { Client, max_line_size }

// Opens voices and gives them long patterns, until the server refuses one.
pub fn fill_memory(edit client: Client) {
  pattern = "a ".repeat(4000)
  for v in 0..256 {
    client.call("1 OPEN full{v} 0", "1 OK 0")
    if not client.try_set("full{v}", pattern, 0) { return }
  }

  panic("the server's memory never filled")
}

// Opens voices and gives them ever shorter patterns, until not even one step fits. Returns their
// names. Each has begun bar 0, so its pattern is playing or it's silent.
pub fn fill_to_the_brim(edit player: Client) -> List<Text> {
  var names = List<Text>()
  for steps in [4000, 400, 40, 4, 1] {
    loop {
      name = "full{names.size}"
      names.push(name)
      player.call("1 OPEN {name} 0", "1 OK 0")
      has_room = player.try_set(name, "a ".repeat(steps), 0)
      player.send("3 CREDIT {name} 1/2")
      if has_room { _ = player.read_to("2 OK 0") }
      _ = player.read_to("3 OK 1/2")
      if not has_room { break }
    }
  }

  names
}

// The server is full to the brim. The drums play `bd` and stand at 11/2, the bass plays `c2` and
// stands at 5, and the performer's call 1 has cued `sn` in the drums for bar 8.
pub data Duo { player: Client, performer: Client }

pub fn Duo.new(port: net.Port) -> Duo {
  var player = Client(port), performer = Client(port)
  player.call("0 OPEN drums 0", "0 OK 0")
  player.call("0 OPEN bass 0", "0 OK 0")
  performer.call("0 SET drums = bd; bass = c2", "0 WAIT 0")
  for (voice, time) in [("drums", "11/2"), ("bass", "5")] {
    player.send("0 CREDIT {voice} {time}")
    _ = player.read_to("0 OK {time}")
  }

  performer.expect_line("0 OK 0")
  performer.call("1 CUE 8 drums = sn", "1 WAIT 8")
  _ = fill_to_the_brim(edit player)
  Duo { player, performer }
}

const letters = "abcdefghijklmnopqrstuvwxyzABCDEFGHIJKLMNOPQRSTUVWXYZ0123456789._-"

// The shortest names that there are, and as many as one line has room for.
pub const shortest_names: List<Text> = List.filled_by(1640, n => {
  last = Char(letters[n % letters.size])
  if n < letters.size { "{last}" } else { "{Char(letters[n / letters.size])}{last}" }
})

// Lists the parts of an edit, as in `a=~;b=~`, or its outcomes, as in `a=replaced b=replaced`.
pub fn each_is(voices: [Text], what: Str, separator: Str) -> Text {
  voices.map(voice => "{voice}={what}").join(separator)
}

// Six players of 256 voices each, whose names are short enough for one SET to have them all.
pub type Crowd { players: List<Client>, pub names: List<Text> }

pub fn Crowd.new(port: net.Port) -> Crowd {
  names = copy shortest_names.last_items(6 * 256)
  var players = List.filled_by(6, _ => Client(port))
  for n, name in names { players[n / 256].call("1 OPEN {name} 0", "1 OK 0") }
  Crowd { players, names }
}

// Opens the voice `solo`, and has as many calls wait for it as can. Each is for a different bar,
// names the whole crowd, and waits for no other voice. They're tagged with their bars.
pub fn queue_wide_calls(
  port: net.Port,
  crowd: Crowd,
  edit soloist: Client,
  edit performer: Client,
) {
  everyone = each_is(crowd.names, "a", ";")
  soloist.call("1 OPEN solo 0", "1 OK 0")
  performer.call("1 OPEN lead 0", "1 OK 0")
  for bar in 0..16 {
    performer.call("{bar} SET solo=a*9999;lead=~;{everyone}", "{bar} WAIT {bar}")
    performer.call("move CREDIT lead 1", "move OK {bar + 1}")

    // The crowd's edits are replaced as it goes, so that a small server has room for them.
    var guest = Client(port)
    guest.call("1 SET {everyone}", "1 WAIT 0")
    guest.call("2 CANCEL {crowd.names[0]} 0", "2 OK")
  }
}

// Follows those calls with as many cues, which are as wide, for bars 16 to 31.
pub fn queue_wide_cues(port: net.Port, crowd: Crowd, edit performer: Client) {
  everyone = each_is(crowd.names, "a", ";")
  var guest = Client(port)
  for bar in 16..32 {
    performer.call("{bar} CUE {bar} solo=a*9999;lead=~;{everyone}", "{bar} WAIT {bar}")
    performer.call("move CREDIT lead 1", "move OK {bar + 1}")
    guest.call("1 CUE {bar} {everyone}", "1 WAIT {bar}")
    guest.call("2 CANCEL {crowd.names[0]} {bar}", "2 OK")
    _ = guest.read_to("1 MISSED {bar} {each_is(crowd.names, "cancelled", " ")}")
  }
}

// The tag, the name and the sound are as long as they can be, and so are the times.
pub const long_tag = "t".repeat(32)
const long_sound = "s".repeat(32)
pub const late_bar = 999_990_000

// Returns a client whose one voice is at the late bar, so that others can be opened there. It has
// to be the server's first voice.
pub fn open_late_voice(port: net.Port) -> Client {
  var client = Client(port)
  client.call("1 OPEN late {late_bar}", "1 OK {late_bar}")
  client
}

// A player whose one voice has the longest bars that there are to send.
pub type LoudPlayer { pub client: Client, voice: Text, bar: Int = late_bar }

// Returns none if the server has no room for another connection, or for its pattern.
pub fn join_loudly(port: net.Port, number: Int) -> LoudPlayer? {
  var client = Client(port)
  voice = number.zero_pad(32)
  reply = client.ask("1 OPEN {voice} {late_bar}")
  if reply == "* BYE the server is full" { return none }
  if reply != "1 OK {late_bar}" { panic("got {reply}") }

  if not client.try_set(voice, "{long_sound}*9999", late_bar) { return none }
  LoudPlayer { client, voice }
}

// Grants far more credit than its socket has room for, and reads nothing. The further calls fill
// the connection's input as well.
pub fn LoudPlayer.stall(edit self) {
  @client.connection.send("{long_tag} CREDIT {@voice} 1024\n".repeat(400))
  @client.connection.flush()
}

pub fn LoudPlayer.play_bar(edit self) {
  @client.send("{long_tag} CREDIT {@voice} 1")
  var notes = if @bar == late_bar { @client.read_to("2 OK {late_bar}") } else { 0 }
  @bar += 1
  notes += @client.read_to("{long_tag} OK {@bar}")
  if notes != 9999 { panic("bar {@bar - 1} had {notes} notes") }
}

pub fn expect_connected(edit asker: Client, players: [LoudPlayer]) {
  for player in players {
    asker.call("3 OPEN {player.voice}", "3 ERR already-open {player.voice} has a player")
  }
}

// Opens as many voices at `bar` as the server lets this player have, and returns their names.
pub fn LoudPlayer.open_spare_voices(edit self, bar: Int) -> List<Text> {
  var names = List<Text>()
  for v in 0..256 {
    name = "{@voice[4..]}.{v.zero_pad(3)}"
    reply = @client.ask("1 OPEN {name} {bar}")
    if reply == "1 ERR limit too many voices are open" { break }
    if reply != "1 OK {bar}" { panic("got {reply}") }
    names.push(name)
  }

  names
}

// Takes every connection, pattern and voice that the server still has room for, and has all of the
// new players in the middle of their longest bars. That's when they hold the most memory.
pub fn fill_server(port: net.Port, edit filler: Client) -> List<LoudPlayer> {
  var others = List<LoudPlayer>()
  while join_loudly(port, others.size) is some(other) { others.push(other) }
  fill_memory(edit filler)
  for edit other in others { _ = other.open_spare_voices(0) }
  for edit other in others { other.stall() }
  for edit other in others { _ = other.client.connection.read_line(max_line_size) }
  others
}

// Sends a rest to each of these voices, which all stand at `bar`, and reads only the WAITs.
pub fn send_rests(edit performer: Client, voices: [Text], bar: Int) {
  for some_voices in voices.chunks(256) {
    for voice in some_voices { performer.send("{long_tag} SET {voice} = ~") }
    for _ in some_voices { performer.expect_line("{long_tag} WAIT {bar}") }
  }
}

// Each player silences these voices, which stand at bar 0 and at the late bar, and then stalls.
// The next replaces its rests, and `last` replaces the last one's, so each is owed all its answers.
pub fn stall_with_rests_owed(
  edit players: [LoudPlayer],
  edit last: Client,
  early: [Text],
  late: [Text],
) {
  for edit player in players {
    send_rests(edit player.client, early, 0)
    send_rests(edit player.client, late, late_bar)
    player.stall()
    _ = tasks.sleep(250ms)  // Its socket fills, and from then on its answers have to wait.
  }

  send_rests(edit last, early, 0)
  send_rests(edit last, late, late_bar)
}

// Loud players have every connection that's left, and share as many voices as one line can name.
// Those stand at bar 0. The first `already_open` of them belong to some other player.
pub data Band { performer: Client, players: List<LoudPlayer>, names: List<Text> }

pub fn Band.new(port: net.Port, take performer: Client, already_open: Size = 0) -> Band {
  var players = List<LoudPlayer>()
  while join_loudly(port, players.size) is some(player) { players.push(player) }

  names = copy shortest_names
  for n in already_open..names.size {
    players[n % players.size].client.call("1 OPEN {names[n]} 0", "1 OK 0")
  }

  Band { performer, players, names }
}

// Fills the server, and stalls each player with answers owed for `silenced` and the spare voices.
pub fn Band.fill_and_stall(edit self, silenced: [Text]) {
  var spares = List<Text>()
  fill_memory(edit @performer)
  for edit player in @players { spares.append(player.open_spare_voices(late_bar)) }
  stall_with_rests_owed(edit @players, edit @performer, silenced, spares)
}
