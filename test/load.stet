// The loads of patterns and of wide calls that a script can put on the built server. band.stet adds
// stalled players.
import net
import ./harness { Client }

// Opens voices and gives them long patterns, until the server refuses one.
pub fn fill_memory(edit client: Client) {
  pattern = "a ".repeat(4000)
  for v in 0..256 {
    client.call("1 OPEN full{v} 0", "1 OK 0")
    if not client.try_set("full{v}", pattern, 0) { return }
  }

  panic("the server's memory never filled")
}

// Opens voices and gives them ever shorter patterns, until not even one step fits. Returns their
// names. Each has begun bar 0, so its pattern is playing or it's silent.
pub fn fill_to_the_brim(edit player: Client) -> List<Text> {
  var names = List<Text>()
  for steps in [4000, 400, 40, 4, 1] {
    loop {
      name = "full{names.size}"
      names.push(name)
      player.call("1 OPEN {name} 0", "1 OK 0")
      has_room = player.try_set(name, "a ".repeat(steps), 0)
      player.send("3 CREDIT {name} 1/2")
      if has_room { _ = player.read_to("2 OK 0") }
      _ = player.read_to("3 OK 1/2")
      if not has_room { break }
    }
  }

  names
}

// The server is full to the brim. The drums play `bd` and stand at 11/2, the bass plays `c2` and
// stands at 5, and the performer's call 1 has cued `sn` in the drums for bar 8.
pub data Duo { player: Client, performer: Client }

pub fn Duo.new(port: net.Port) -> Duo {
  var player = Client(port), performer = Client(port)
  player.call("0 OPEN drums 0", "0 OK 0")
  player.call("0 OPEN bass 0", "0 OK 0")
  performer.call("0 SET drums = bd; bass = c2", "0 WAIT 0")
  for (voice, time) in [("drums", "11/2"), ("bass", "5")] {
    player.send("0 CREDIT {voice} {time}")
    _ = player.read_to("0 OK {time}")
  }

  performer.expect_line("0 OK 0")
  performer.call("1 CUE 8 drums = sn", "1 WAIT 8")
  _ = fill_to_the_brim(edit player)
  Duo { player, performer }
}

const letters = "abcdefghijklmnopqrstuvwxyzABCDEFGHIJKLMNOPQRSTUVWXYZ0123456789._-"

// The shortest names that there are, and as many as one line has room for.
pub const shortest_names: List<Text> = List.filled_by(1640, n => {
  last = Char(letters[n % letters.size])
  if n < letters.size { "{last}" } else { "{Char(letters[n / letters.size])}{last}" }
})

// Lists the parts of an edit, as in `a=~;b=~`, or its outcomes, as in `a=replaced b=replaced`.
pub fn each_is(voices: [Text], what: Str, separator: Str) -> Text {
  voices.map(voice => "{voice}={what}").join(separator)
}

// Six players of 256 voices each, whose names are short enough for one SET to have them all. The
// players are only kept so that their voices stay open.
pub type Crowd { players: List<Client>, pub names: List<Text> }

pub fn Crowd.new(port: net.Port) -> Crowd {
  names = copy shortest_names.last_items(6 * 256)
  var players = List.filled_by(6, _ => Client(port))
  for n, name in names { players[n / 256].call("1 OPEN {name} 0", "1 OK 0") }
  Crowd { players, names }
}

// Wide calls wait for the soloist's voice, `solo`. Each is for a different bar, names the whole
// crowd, and waits for no other voice. The caller has tagged them with their bars.
pub data Solo { crowd: Crowd, soloist: Client, caller: Client, calls: Int = 16 }

// Queues as many SETs as can wait, for bars 0 to 15.
pub fn Solo.new(port: net.Port) -> Solo {
  crowd = Crowd(port)
  var soloist = Client(port), caller = Client(port)
  everyone = each_is(crowd.names, "a", ";")
  soloist.call("1 OPEN solo 0", "1 OK 0")
  caller.call("1 OPEN lead 0", "1 OK 0")
  for bar in 0..16 {
    caller.call("{bar} SET solo=a*9999;lead=~;{everyone}", "{bar} WAIT {bar}")
    caller.call("move CREDIT lead 1", "move OK {bar + 1}")

    // The crowd's edits are replaced as it goes, so that a small server has room for them.
    var guest = Client(port)
    guest.call("1 SET {everyone}", "1 WAIT 0")
    guest.call("2 CANCEL {crowd.names[0]} 0", "2 OK")
  }

  Solo { crowd, soloist, caller }
}

// Follows those with as many cues, for bars 16 to 31.
pub fn Solo.add_cues(edit self, port: net.Port) {
  everyone = each_is(@crowd.names, "a", ";")
  var guest = Client(port)
  for bar in 16..32 {
    @caller.call("{bar} CUE {bar} solo=a*9999;lead=~;{everyone}", "{bar} WAIT {bar}")
    @caller.call("move CREDIT lead 1", "move OK {bar + 1}")
    guest.call("1 CUE {bar} {everyone}", "1 WAIT {bar}")
    guest.expect_reply("2 CANCEL {@crowd.names[0]} {bar}", [
      "2 OK",
      "1 MISSED {bar} {each_is(@crowd.names, "cancelled", " ")}",
    ])
  }

  @calls = 32
}

// Reads the answer to each of the calls, in which `solo` has this outcome.
pub fn Solo.expect_answers(edit self, outcome: Str) {
  replaced = each_is(@crowd.names, "replaced", " ")
  for bar in 0..@calls {
    @caller.expect_line("{bar} MISSED {bar} solo={outcome} lead=playing {replaced}")
  }
}
