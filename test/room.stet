// Checks that the room that a pattern took on a full server can be used again.
import net
import tasks
import ./band { Band, expect_connected, open_late_voice }
import ./harness { Client, no_room, with_server }
import ./load { shortest_names }

const voices_per_player = 256

// Voices `v0`, `v1` and so on have played a bar of `pattern`, until the server refused one more.
type Choir { players: List<Client>, performer: Client, pattern: Text, size: Int }

fn Choir.new(port: net.Port, pattern: Str) -> Choir {
  var choir = Choir { players: [], performer: Client(port), pattern, size: 0 }
  loop {
    v = choir.size
    if v % voices_per_player == 0 { choir.players.push(Client(port)) }
    choir.player_of(v).call("1 OPEN v{v} 0", "1 OK 0")
    if not choir.performer.try_set("v{v}", pattern, 0) { return choir }
    choir.play(v, 0)
    choir.size += 1
  }
}

fn Choir.player_of(self, v: Int) -> edit Client { @players[v / voices_per_player] }

// Plays the bar that the performer's edit of this voice is waiting for.
fn Choir.play(edit self, v: Int, bar: Int) {
  @player_of(v).send("3 CREDIT v{v} 1")
  _ = @player_of(v).read_to("3 OK {bar + 1}")
  @performer.expect_line("2 OK {bar}")
}

type Ending = rest | close

// Ends the pattern of a voice that stands at `bar`, and leaves it silent at the next.
fn Choir.end(edit self, v: Int, bar: Int, ending: Ending) {
  match ending {
    :rest => {
      @performer.call("2 SET v{v} = ~", "2 WAIT {bar}")
      @play(v, bar)
    }
    :close => {
      @player_of(v).call("4 CLOSE v{v}", "4 OK")
      @player_of(v).call("1 OPEN v{v} {bar + 1}", "1 OK {bar + 1}")
    }
  }
}

// The voices that stay are in between those that go, so no large stretch of memory is freed.
fn check_alternate_voices(port: net.Port, at_least: Int, ending: Ending, pause: Duration) {
  var choir = Choir(port, "bd ".repeat(400))
  if choir.size < at_least { panic("a fresh server only held {choir.size} patterns") }

  for v in 0..300 by 2 { choir.end(v, 1, ending) }
  _ = tasks.sleep(pause)
  choir.performer.call("5 SET v0 = bd", "5 WAIT 2")

  var restored = 0
  for v in 0..300 by 2 {
    if not choir.performer.try_set("v{v}", choir.pattern, 2) { continue }
    if v == 0 { choir.performer.expect_line("5 MISSED 2 v0=replaced") }
    restored += 1
  }

  if restored < 135 {
    panic("only {restored} of the 150 patterns could be put back")
  }
}

// Every pattern that's ended can be put back, however few or many go, and however often. The server
// is then about as full as it was.
fn check_putting_back(port: net.Port, pattern: Str) {
  var choir = Choir(port, pattern), bars = List.filled(choir.size, 1)
  for ending in Ending.all {
    for gap in [choir.size, 7, 2, 1] {
      for v in 0..choir.size by gap { choir.end(v, bars[v], ending) }
      for v in 0..choir.size by gap {
        if not choir.performer.try_set("v{v}", pattern, bars[v] + 1) {
          panic("v{v} couldn't have {pattern.first_bytes(20)} back, with a gap of {gap}")
        }

        choir.play(v, bars[v] + 1)
        bars[v] += 2
      }
    }
  }

  for v in 0..=choir.size / 10 + 1 {
    if not choir.performer.try_set("v{v}", pattern, bars[v]) { return }
  }

  panic("the server took over a tenth more of {pattern.first_bytes(20)}")
}

// The answers that stalled players are owed don't take the room that a pattern leaves.
fn check_among_stalled_players(port: net.Port) {
  var band = Band(port, open_late_voice(port))
  band.share(shortest_names)
  band.fill()
  band.stall_with_rests_owed(shortest_names)
  band.performer.expect_reply("x CLOSE full0", ["x OK", "2 MISSED 0 full0=closed"])
  band.performer.call("y SET full1 = {"a ".repeat(4000)}", "y WAIT 0")
  band.performer.expect_line("2 MISSED 0 full1=replaced")
  expect_connected(edit band.performer, band.players)
}

// Each size of pattern leaves gaps that are too small for the next. Those mustn't add up to the
// memory that players need.
fn check_gaps(port: net.Port) {
  var band = Band(port, open_late_voice(port))
  band.share(shortest_names)
  var unused = shortest_names.flat_map(name => List.filled_by(16, bar => (copy name, bar + 1)))
  for steps in [4, 10, 25, 60, 150, 400, 1000, 4000] {
    var cued = List<(Text, Int)>()
    while unused.pop() is some((name, bar)) {
      reply = band.performer.ask("1 CUE {bar} {name} = {"a ".repeat(steps)}")
      if reply == "1 {no_room}" { break }
      if reply != "1 WAIT {bar}" { panic("got {reply}") }
      cued.push((name, bar))
    }

    for n, (name, bar) in cued {
      if n % 8 == 0 { continue }
      band.performer.expect_reply("2 CANCEL {name} {bar}", [
        "2 OK",
        "1 MISSED {bar} {name}=cancelled",
      ])
      unused.push((name, bar))
    }
  }

  var player = band.players.remove(0)
  band.fill()
  band.stall_with_rests_owed(shortest_names)
  player.play_bar()
  expect_connected(edit band.performer, band.players)
}

fn main() {
  for (step, count) in [
    ("bd ", 40),
    ("a ", 4000),
    ("~", 8000),
    ("{"s".repeat(32)} ", 100),
    ("<a b c>", 200),
    ("[a,b]*2 ", 100),
    ("a(1,1) ", 1000),
  ] {
    with_server("32M", port => check_putting_back(port, step.repeat(count)))
  }

  with_server("32M", port => check_among_stalled_players(port))
  with_server("28M", port => check_gaps(port))

  // A fresh server has to hold nine tenths of 549, 1,114 and 2,257.
  sizes: List<(Setting, Int)> = [("64M", 495), ("128M", 1003), ("256M", 2032)]
  for (memory, at_least) in sizes {
    for ending in Ending.all {
      with_server(memory, port => check_alternate_voices(port, at_least, ending, pause: 0s))
    }
  }

  for ending in Ending.all {
    with_server("256M", port => check_alternate_voices(port, 2032, ending, pause: 5s))
  }
}
