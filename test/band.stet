// Builds a full server with stalled players, which always takes these steps:
// 1. `open_late_voice` connects the first client, and then the check connects any of its own.
// 2. A `Band` of loud players takes every connection that's left.
// 3. `Band.fill` takes all the room for patterns, and then for voices.
// 4. The players stall.
//
// The checks differ in which calls are waiting before step 3, and in what the players are owed when
// they stall. One that needs a player to keep reading takes it out of the band before step 4.
import net
import tasks
import ./harness { Client, max_line_size }
import ./load { each_is, fill_memory, shortest_names }

// The tag, the name and the sound are as long as they can be, and so are the times.
pub const long_tag = "t".repeat(32)
const long_sound = "s".repeat(32)
pub const late_bar = 999_990_000

// Returns a client whose one voice is at the late bar, so that others can be opened there. It has
// to be the server's first voice.
pub fn open_late_voice(port: net.Port) -> Client {
  var client = Client(port)
  client.call("1 OPEN late {late_bar}", "1 OK {late_bar}")
  client
}

// A player whose one voice has the longest bars that there are to send.
pub type LoudPlayer { client: Client, voice: Text, bar: Int = late_bar }

// Returns none if the server has no room for another connection, or for its pattern.
fn join_loudly(port: net.Port, number: Int) -> LoudPlayer? {
  var client = Client(port)
  voice = number.zero_pad(32)
  reply = client.ask("1 OPEN {voice} {late_bar}")
  if reply == "* BYE the server is full" { return none }
  if reply != "1 OK {late_bar}" { panic("got {reply}") }

  if not client.try_set(voice, "{long_sound}*9999", late_bar) { return none }
  LoudPlayer { client, voice }
}

// Grants far more credit than its socket has room for, and reads nothing. The further calls fill
// the connection's input as well.
pub fn LoudPlayer.stall(edit self) {
  @client.connection.send("{long_tag} CREDIT {@voice} 1024\n".repeat(400))
  @client.connection.flush()
}

pub fn LoudPlayer.play_bar(edit self) {
  @client.send("{long_tag} CREDIT {@voice} 1")
  var notes = if @bar == late_bar { @client.read_to("2 OK {late_bar}") } else { 0 }
  @bar += 1
  notes += @client.read_to("{long_tag} OK {@bar}")
  if notes != 9999 { panic("bar {@bar - 1} had {notes} notes") }
}

pub fn expect_connected(edit asker: Client, players: [LoudPlayer]) {
  for player in players {
    asker.call("3 OPEN {player.voice}", "3 ERR already-open {player.voice} has a player")
  }
}

// Opens as many voices at the late bar as the server lets this player have, and returns their
// names.
fn LoudPlayer.open_spare_voices(edit self) -> List<Text> {
  var names = List<Text>()
  for v in 0..256 {
    name = "{@voice[4..]}.{v.zero_pad(3)}"
    reply = @client.ask("1 OPEN {name} {late_bar}")
    if reply == "1 ERR limit too many voices are open" { break }
    if reply != "1 OK {late_bar}" { panic("got {reply}") }
    names.push(name)
  }

  names
}

// Sends a rest to each of these voices, which all stand at `bar`, and reads only the WAITs.
pub fn send_rests(edit performer: Client, voices: [Text], bar: Int) {
  for some_voices in voices.chunks(256) {
    for voice in some_voices { performer.send("{long_tag} SET {voice} = ~") }
    for _ in some_voices { performer.expect_line("{long_tag} WAIT {bar}") }
  }
}

// The performer is the client that has the late voice. It never stalls.
pub type Band { pub performer: Client, pub players: List<LoudPlayer>, spares: List<Text> = [] }

pub fn Band.new(port: net.Port, take performer: Client) -> Band {
  var players = List<LoudPlayer>()
  while join_loudly(port, players.size) is some(player) { players.push(player) }
  Band { performer, players }
}

// Opens these voices at bar 0, shared among the players.
pub fn Band.share(edit self, voices: [Text]) {
  for n, voice in voices {
    @players[n % @players.size].client.call("1 OPEN {voice} 0", "1 OK 0")
  }
}

// Has the performer cue all of the shortest names for bars 1 to `last`, with the bars as tags.
pub fn Band.cue_everyone(edit self, pattern: Str, last: Int) {
  everyone = each_is(shortest_names, pattern, ";")
  for bar in 1..=last {
    @performer.call("{bar} CUE {bar} {everyone}", "{bar} WAIT {bar}")
  }
}

// The performer fills the memory with patterns, and the players open spare voices while they can.
pub fn Band.fill(edit self) {
  fill_memory(edit @performer)
  for edit player in @players { @spares.append(player.open_spare_voices()) }
}

// Leaves every player in the middle of its longest bar, which is when it's busiest. It's owed
// nothing but notes.
pub fn Band.stall_at_once(edit self) {
  for edit player in @players { player.stall() }
  for edit player in @players { _ = player.client.connection.read_line(max_line_size) }
}

// Each player silences the spare voices and these, which stand at bar 0, and then stalls. The next
// replaces its rests, and the performer replaces the last one's, so each is owed all its answers.
pub fn Band.stall_with_rests_owed(edit self, voices: [Text]) {
  for edit player in @players {
    send_rests(edit player.client, voices, 0)
    send_rests(edit player.client, @spares, late_bar)
    player.stall()
    _ = tasks.sleep(250ms)  // Its socket fills, and from then on its answers have to wait.
  }

  send_rests(edit @performer, voices, 0)
  send_rests(edit @performer, @spares, late_bar)
}
