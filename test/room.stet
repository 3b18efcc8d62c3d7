// Checks that the room that a pattern took on a full server can be used again.
import net
import tasks
import ./harness { Client, with_server }

const voices_per_player = 256

// Voices `v0`, `v1` and so on have played a bar of `pattern`, until the server refused one more.
type Choir { players: List<Client>, performer: Client, pattern: Text, size: Int }

fn Choir.new(port: net.Port, pattern: Str) -> Choir {
  var choir = Choir { players: [], performer: Client(port), pattern, size: 0 }
  loop {
    v = choir.size
    if v % voices_per_player == 0 { choir.players.push(Client(port)) }
    choir.player_of(v).call("1 OPEN v{v} 0", "1 OK 0")
    if not choir.performer.try_set("v{v}", pattern, 0) { return choir }
    choir.play(v, 0)
    choir.size += 1
  }
}

fn Choir.player_of(self, v: Int) -> edit Client { @players[v / voices_per_player] }

// Plays the bar that the performer's edit of this voice is waiting for.
fn Choir.play(edit self, v: Int, bar: Int) {
  @player_of(v).send("3 CREDIT v{v} 1")
  _ = @player_of(v).read_to("3 OK {bar + 1}")
  @performer.expect_line("2 OK {bar}")
}

type Ending = rest | close

// Ends the pattern of a voice that stands at bar 1, and leaves it silent at bar 2.
fn Choir.end(edit self, v: Int, ending: Ending) {
  match ending {
    :rest => {
      @performer.call("2 SET v{v} = ~", "2 WAIT 1")
      @play(v, 1)
    }
    :close => {
      @player_of(v).call("4 CLOSE v{v}", "4 OK")
      @player_of(v).call("1 OPEN v{v} 2", "1 OK 2")
    }
  }
}

// The voices that stay are in between those that go, so no large stretch of memory is freed.
fn check_alternate_voices(port: net.Port, at_least: Int, ending: Ending, pause: Duration) {
  var choir = Choir(port, "bd ".repeat(400))
  if choir.size < at_least { panic("a fresh server only held {choir.size} patterns") }

  for v in 0..300 by 2 { choir.end(v, ending) }
  _ = tasks.sleep(pause)
  choir.performer.call("5 SET v0 = bd", "5 WAIT 2")

  var restored = 0
  for v in 0..300 by 2 {
    if not choir.performer.try_set("v{v}", choir.pattern, 2) { continue }
    if v == 0 { choir.performer.expect_line("5 MISSED 2 v0=replaced") }
    restored += 1
  }

  if restored < 135 {
    panic("only {restored} of the 150 patterns could be put back")
  }
}

fn main() {
  // A fresh server has to hold nine tenths of 549, 1,114 and 2,257.
  sizes: List<(Setting, Int)> = [("64M", 495), ("128M", 1003), ("256M", 2032)]
  for (memory, at_least) in sizes {
    for ending in Ending.all {
      with_server(memory, port => check_alternate_voices(port, at_least, ending, pause: 0s))
    }
  }

  for ending in Ending.all {
    with_server("256M", port => check_alternate_voices(port, 2032, ending, pause: 5s))
  }
}
